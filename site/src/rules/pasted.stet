// Reads a wiring schedule that has been copied from a spreadsheet.
import csv
import ./schedule { Label, Wire }
import ./terminal

pub data BadLine { number: Int }

// `heading` is the first row, if that was left out.
pub data Paste { wires: List<Wire> = [], heading: Text? = none }

data Row { line: Int, cells: List<Text> }

// Each line has a wire's label, its near terminal, its far terminal, and perhaps its circuit. The
// cells are separated by tabs, or else by commas.
pub fn parse(text: Str) -> Paste {
  sort_out(rows(text, if text.has('\t') { '\t' } else { ',' }))
}

fn sort_out(all: [Row]) -> Paste {
  claim if succeeds { result.size() == all.count(row => not row.is_blank()) }

  var found = Paste {}
  for at, row in all {
    invariant found.size() == all[..at].count(earlier => not earlier.is_blank())

    if row.is_blank() { continue }
    if at == 0 and is_heading(row.cells) {
      found.heading = row.cells.filter(cell => not cell.is_empty()).join(", ")
    } else {
      found.wires.push(wire_from(row.cells) else fail BadLine { number: row.line })
    }
  }

  found
}

// How many rows are accounted for.
spec fn Paste.size(self) -> Int {
  @wires.size + if @heading is none { 0 } else { 1 }
}

fn Row.is_blank(self) -> Bool { @cells.all(cell => cell.is_empty()) }

// Quotes may carry a cell over several lines. But a spreadsheet copies a ditto mark or an inch mark
// as it is, so if that reading fails or would swallow a row, each line is read by itself.
fn rows(text: Str, separator: csv.Separator) -> List<Row> {
  var by_line = List<Row>()
  for index, line in text.lines() {
    if not line.is_empty() {
      by_line.push(Row { line: index + 1, cells: cells_of(line, separator) })
    }
  }

  quoted = quoted_rows(text, separator) else return by_line
  is_lossy = count_wires(quoted) < count_wires(by_line) or hides_a_row(quoted, by_line)
  if is_lossy { by_line } else { quoted }
}

// Whether a line that has the columns of a row has become part of a wire above it. The end of a
// quoted cell may have more columns after it, and isn't a row.
fn hides_a_row(quoted: [Row], by_line: [Row]) -> Bool {
  first_wire = quoted.first_where(row => wire_from(row.cells) is not none) else return false
  starts = Set.of(quoted.map(row => row.line))
  by_line.any(row => {
    row.line > first_wire.line
      and not starts.has(row.line)
      and row.cells is [first, _, _, ..]
      and not (first.size > 1 and first.ends_with(`"`))
  })
}

fn cells_of(line: Str, separator: csv.Separator) -> List<Text> {
  if quoted_rows(line, separator) is some([row]) { return row.cells }
  line.split(separator).list().map(cell => Text(cell.trim()))
}

// Returns none if the quotes don't pair up.
fn quoted_rows(text: Str, separator: csv.Separator) -> List<Row>? {
  var reader = csv.reader(text, separator), found = List<Row>()
  while reader.next() catch _ { return none } {
    found.push(Row { line: reader.line, cells: reader.row.map(cell => Text(cell.trim())) })
  }

  found
}

fn count_wires(found: [Row]) -> Int { found.count(row => wire_from(row.cells) is not none) }

// A wire's line has digits in it, so one with a slip is reported, and not dropped as a heading.
fn is_heading(cells: [Text]) -> Bool {
  not cells.any(cell => cell.bytes.any(byte => byte.is_digit()))
}

fn wire_from(cells: [Text]) -> Wire? {
  [label, near, far, ..] = cells else return none
  Wire {
    label: try Label.of(label),
    near: try terminal.parse(near),
    far: try terminal.parse(far),
    circuit: cells[3..].filter(cell => not cell.is_empty()).join(", "),
  }
}
