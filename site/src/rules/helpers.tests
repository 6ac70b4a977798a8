import ./schedule { Schedule, Wire }
import ./terminal { Terminal }

pub fn at(name: Str) -> Terminal { terminal.parse(name) else panic("that's not a terminal") }

// Returns a schedule whose wires go from A1, A2 and so on to these far terminals.
pub fn schedule_to(far_names: Str) -> Schedule {
  var wires = List<Wire>()
  for name in far_names.words() {
    number = wires.size + 1
    wires.push(Wire { label: "{number}", near: at("A{number}"), far: at(name) })
  }

  Schedule { wires }
}
