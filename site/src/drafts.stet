// Readings that have been typed and not yet recorded. They're kept while the tester looks at other
// wires, but not past a test or a repair of their own wire, or a change of the requirement to a
// higher voltage, which would make them out of date.
import ./rules/cable { Cable }
import ./rules/log
import ./rules/sheet { Sheet }

var sheets = Map<Text, Sheet>()

pub fn key_for(id: Str, it: Cable, wire: Size) -> Text {
  (latest, start) = (log.latest_of_any(it.entries, wire) else -1, log.requirement_start(it.entries))
  "{id} {it.schedule.wires[wire].label} {latest} {start}"
}

pub fn get(key: Str) -> Sheet { @sheets.get(key) else Sheet {} }

pub fn set(key: Str, typed: Sheet) { @sheets[key] = typed }
