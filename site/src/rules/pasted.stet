// Reads a wiring schedule that has been copied from a spreadsheet.
import csv
import ./schedule { Label, Wire }
import ./terminal

pub data BadLine { number: Int }

// Each line has a wire's label, its near terminal, its far terminal, and perhaps its circuit. The
// cells are separated by tabs, or else by commas.
pub fn wires(text: Str) -> List<Wire> {
  var reader = csv.reader(text, if text.has('\t') { '\t' } else { ',' })
  var found = List<Wire>(), is_first = true
  while reader.next() catch error { fail BadLine { number: error.line } } {
    cells = reader.row.map(cell => Text(cell.trim()))
    is_skipped = cells.all(cell => cell.is_empty()) or (is_first and is_heading(cells))
    if not is_skipped {
      found.push(wire_from(cells) else fail BadLine { number: reader.line })
    }

    is_first = false
  }

  found
}

// A wire's line has digits in it, so one with a slip is reported, and not dropped as a heading.
fn is_heading(cells: [Text]) -> Bool {
  not cells.any(cell => cell.bytes.any(byte => byte.is_digit()))
}

fn wire_from(cells: [Text]) -> Wire? {
  [label, near, far, ..] = cells else return none
  Wire {
    label: try Label.of(label),
    near: try terminal.parse(near),
    far: try terminal.parse(far),
    circuit: cells[3..].filter(cell => not cell.is_empty()).join(", "),
  }
}
