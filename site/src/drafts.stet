// Readings that have been typed and not yet recorded. They're kept while the tester looks at other
// wires, but not past a test or a repair of their own wire, which would make them out of date.
import ./rules/cable { Cable }
import ./rules/log
import ./rules/sheet { Sheet }

var sheets = Map<Text, Sheet>()

pub fn key_for(id: Str, it: Cable, wire: Size) -> Text {
  "{id} {it.schedule.wires[wire].label} {log.latest(it.entries, wire) else -1}"
}

pub fn get(key: Str) -> Sheet { @sheets.get(key) else Sheet {} }

pub fn set(key: Str, typed: Sheet) { @sheets[key] = typed }
