// Reads a wiring schedule that has been copied from a spreadsheet.
import csv
import ./schedule { Label, Wire }
import ./terminal

pub data BadLine { number: Int }

data Row { line: Int, cells: List<Text> }

// Each line has a wire's label, its near terminal, its far terminal, and perhaps its circuit. The
// cells are separated by tabs, or else by commas.
pub fn wires(text: Str) -> List<Wire> {
  var found = List<Wire>(), is_first = true
  for row in rows(text, if text.has('\t') { '\t' } else { ',' }) {
    cells = row.cells
    is_skipped = cells.all(cell => cell.is_empty()) or (is_first and is_heading(cells))
    if not is_skipped {
      found.push(wire_from(cells) else fail BadLine { number: row.line })
    }

    is_first = false
  }

  found
}

// Quotes may carry a cell over several lines. But a spreadsheet copies a ditto mark or an inch mark
// as it is, so if that reading fails or would swallow a wire, each line is read by itself.
fn rows(text: Str, separator: csv.Separator) -> List<Row> {
  var by_line = List<Row>()
  for index, line in text.lines() {
    if not line.is_empty() {
      by_line.push(Row { line: index + 1, cells: cells_of(line, separator) })
    }
  }

  quoted = quoted_rows(text, separator) else return by_line
  if count_wires(quoted) < count_wires(by_line) { by_line } else { quoted }
}

fn cells_of(line: Str, separator: csv.Separator) -> List<Text> {
  if quoted_rows(line, separator) is some([row]) { return row.cells }
  line.split(separator).list().map(cell => Text(cell.trim()))
}

// Returns none if the quotes don't pair up.
fn quoted_rows(text: Str, separator: csv.Separator) -> List<Row>? {
  var reader = csv.reader(text, separator), found = List<Row>()
  while reader.next() catch _ { return none } {
    found.push(Row { line: reader.line, cells: reader.row.map(cell => Text(cell.trim())) })
  }

  found
}

fn count_wires(found: [Row]) -> Int { found.count(row => wire_from(row.cells) is not none) }

// A wire's line has digits in it, so one with a slip is reported, and not dropped as a heading.
fn is_heading(cells: [Text]) -> Bool {
  not cells.any(cell => cell.bytes.any(byte => byte.is_digit()))
}

fn wire_from(cells: [Text]) -> Wire? {
  [label, near, far, ..] = cells else return none
  Wire {
    label: try Label.of(label),
    near: try terminal.parse(near),
    far: try terminal.parse(far),
    circuit: cells[3..].filter(cell => not cell.is_empty()).join(", "),
  }
}
