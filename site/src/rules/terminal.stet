// A terminal on a row of them, such as B7 or TB2-14.
import json { Json }

// A row's name is kept in capitals, so that b7 and B7 can't pass for two terminals.
pub type Row = Text where it.size <= 8 and it.bytes.all(c => c is 'A'..='Z' | '0'..='9')
pub type Number = Int where 0 <= it <= 9999

pub data Terminal { row: Row, number: Number }
pub Terminal is Json

const digits = ascii_set("0123456789")
const separators = ascii_set("-/:. ")

// Reads a terminal as people write it. A bare number is taken to be on `usual_row`.
pub fn parse(typed: Str, usual_row: Row = "") -> Terminal? {
  text = typed.trim().upper_ascii()
  number_start = start_of_run(text.bytes, digits)
  row_end = start_of_run(text.bytes[..number_start], separators)
  if row_end == 0 and number_start > 0 { return none }

  number = try Number.of(try text[number_start..].to_int())
  row = if row_end == 0 { usual_row } else { try Row.of(text[..row_end]) }
  Terminal { row, number }
}

// Returns where the run of these bytes at the end of `bytes` starts.
fn start_of_run(bytes: [u8], set: AsciiSet) -> Size {
  last_other = bytes.find_last_where(byte => not set.has(byte)) else return 0
  last_other + 1
}

pub fn Terminal.name(self) -> Text {
  needs_dash = @row.bytes.last()?.is_digit() else false
  if needs_dash { "{@row}-{@number}" } else { "{@row}{@number}" }
}

// Returns the terminal that's `steps` further along the same row.
pub fn Terminal.along(self, steps: Int) -> Terminal? {
  Terminal { row: @row, number: try Number.of(try @number.checked_add(steps)) }
}

// Returns each terminal once, in the order that they stand on their rows.
pub fn in_order(terminals: [Terminal]) -> List<Terminal> {
  var distinct = List<Terminal>()
  for terminal in terminals {
    if not distinct.has(terminal) { distinct.push(terminal) }
  }

  distinct.sort_by(terminal => (terminal.row[..], terminal.number))
  distinct
}
