// One wire's readings as they're typed, and the Reading that they make.
import json { Json }
import ./limits { Hundredths, Megohms, Ohms }
import ./reading { ContinuityPart, Insulation, InsulationPart, Part, Reading }
import ./schedule { Schedule }
import ./terminal { Row, Terminal }
import ./terms
import ./wording

pub data Sheet {
  found: Text = "",
  resistance: Text = "",
  to_ground: Text = "",
  to_wires: Text = "",
  note: Text = "",
}

pub table Field | hint: Str {
  found         | "Give each terminal that it comes out at, as in TB2-14 or B5, B6. If there’s none, say none."
  resistance    | "Give the resistance in ohms, to two decimal places at most."
  to_ground     | "Give the insulation to ground in megohms, as in 850 or >999."
  to_wires      | "Give the insulation to the other wires in megohms, as in 850 or >999."
}

// Which parts the form asks for.
pub table Choice | label: Str   | parts: List<Part>          | first_field: Field {
  both           | "Both"       | [:continuity, :insulation] | :found
  continuity     | "Continuity" | [:continuity]              | :found
  insulation     | "Insulation" | [:insulation]              | :to_ground
}

pub Choice is Json

pub const no_terminal = "none"

// Writes in the parts that the reading has, and leaves the rest as it was typed.
pub fn Sheet.filled_with(self, measured: Reading) -> Sheet {
  var filled = self
  if measured.continuity is some(path) {
    names = path.found.map(far => far.name())
    filled.found = if names.is_empty() { no_terminal } else { names.join(", ") }
    filled.resistance = if path.resistance is some(ohms) { "{ohms}" } else { "" }
  }

  if measured.insulation is some(values) {
    filled.to_ground = wording.megohms(values.to_ground)
    filled.to_wires = wording.megohms(values.to_wires)
  }

  filled
}

// A blank doesn't count, so that a skipped field is never recorded as a broken wire.
pub fn Sheet.says_broken(self) -> Bool {
  @found.trim().lower_ascii() is "none" | "nowhere" | "open"
}

// Reads just the chosen parts, and fails with the first of their fields that can't be read.
pub fn Sheet.read(self, plan: Schedule, wire: Size, choice: Choice = :both) -> Reading {
  require wire < plan.wires.size
  claim if succeeds {
    every part: Part { terms.has_part(result, part) == choice.parts.has(part) }
  }

  usual_row = row_of_bare_numbers(plan, wire)
  match choice {
    :both => Reading { continuity: @continuity(usual_row), insulation: @insulation() }
    :continuity => Reading { continuity: @continuity(usual_row) }
    :insulation => Reading { insulation: @insulation() }
  }
}

pub fn Sheet.reading(self, plan: Schedule, wire: Size, choice: Choice = :both) -> Reading? {
  @read(plan, wire, choice: choice) catch _ { return none }
}

// A terminal with no row can only be typed as a bare number, so if the schedule has one, that's
// what such a number means.
fn row_of_bare_numbers(plan: Schedule, wire: Size) -> Row {
  if plan.wires.any(other => other.far.row.is_empty()) { "" } else { plan.wires[wire].far.row }
}

fn Sheet.continuity(self, usual_row: Row) -> ContinuityPart {
  if @says_broken() { return ContinuityPart { found: [], resistance: none } }
  found = read_terminals(@found, usual_row) else fail Field.found
  ContinuityPart { found, resistance: some(read_ohms(@resistance) else fail Field.resistance) }
}

fn Sheet.insulation(self) -> InsulationPart {
  to_ground = read_insulation(@to_ground) else fail Field.to_ground
  to_wires = read_insulation(@to_wires) else fail Field.to_wires
  InsulationPart { to_ground, to_wires }
}

fn read_terminals(typed: Str, usual_row: Row) -> List<Terminal>? {
  var found = List<Terminal>(), has_borrowed_row = false
  for word in typed.replace(",", " ").replace("+", " ").words() {
    far = try terminal.parse(word, usual_row)
    if terminal.parse(word) != far { has_borrowed_row = true }
    found.push(far)
  }

  // Beside another row, a bare number could be on either, as in "C5, 6" or "TB2 14".
  if has_borrowed_row and found.any(far => far.row != usual_row) { return none }
  if found.is_empty() { none } else { terminal.in_order(found) }
}

pub fn read_ohms(typed: Str) -> Ohms? { Ohms.of(try read_number(typed)) }

fn read_insulation(typed: Str) -> Insulation? {
  number = typed.trim().strip_prefix(">") else typed
  megohms = try Megohms.of(try read_number(number))
  Insulation { megohms, is_off_scale: typed.has('>') }
}

// A comma may be the decimal mark. Three places are refused, since 1,000 could be either number.
fn read_number(typed: Str) -> Hundredths? {
  text = typed.trim().replace(",", ".")
  if not text.bytes.all(c => c is '0'..='9' | '.') { return none }
  (whole, fraction) = text.cut('.')
  if fraction is some(places) and not (1 <= places.size <= 2) { return none }
  Hundredths.read(if whole.is_empty() and fraction is not none { "0{text}" } else { text })
}
