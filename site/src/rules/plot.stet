// Lays out the wiring diagram. Each `y` is in pixels from its top.
import ./diagnosis
import ./reading { Fault }
import ./schedule { Post }
import ./survey { Standing, Survey }
import ./terminal { Terminal }

const pitch = 36

// A spare terminal is one that a wire was found on, though the schedule doesn't use it.
pub data Pin { terminal: Terminal, y: Int, is_spare: Bool, is_shared: Bool }

// One wire's way through the cable. `found_ys` has each terminal that it was found on.
pub data Lane {
  key wire: Size,
  standing: Standing,
  faults: List<Fault>,
  near_y: Int,
  y: Int,
  intended_y: Int,
  found_ys: List<Int>,
}

// Each contact has the lanes of some wires that are touching.
pub data Plot {
  height: Int,
  near: List<Pin>,
  far: List<Pin>,
  lanes: List<Lane>,
  contacts: List<List<Int>>,
}

pub fn Plot.new(now: Survey) -> Plot {
  wires = now.schedule.wires
  found = now.schedule.positions().flat_map(wire => now.found(wire))
  near_strip = terminal.in_order(wires.map(wire => wire.near))
  far_strip = terminal.in_order(wires.map(wire => wire.far) + found)
  height = max(wires.size, far_strip.size) * pitch
  (near, far) = (pins(now, :near, near_strip), pins(now, :far, far_strip))

  lanes = now.schedule.positions().map(wire => Lane {
    wire,
    standing: now.standing(wire),
    faults: now.faults(wire),
    near_y: y_of(near, wires[wire].near),
    y: y_at(wire),
    intended_y: y_of(far, wires[wire].far),
    found_ys: now.found(wire).map(landed => y_of(far, landed)),
  })

  contacts = diagnosis.touching_groups(now).map(touch => touch.wires.map(wire => lanes[wire].y))
  Plot { height, near, far, lanes, contacts }
}

// Lanes and pins are on the same lines, so a wire that goes straight through is drawn straight.
fn y_at(line: Size) -> Int { line * pitch + pitch / 2 }

fn pins(now: Survey, end: schedule.End, strip: [Terminal]) -> List<Pin> {
  List.filled_by(strip.size, line => {
    scheduled = now.schedule.wires_on(Post { end, terminal: strip[line] }).size
    Pin { terminal: strip[line], y: y_at(line), is_spare: scheduled == 0, is_shared: scheduled > 1 }
  })
}

fn y_of(strip: [Pin], place: Terminal) -> Int {
  strip.first_where(pin => pin.terminal == place)?.y else panic("each terminal has a pin")
}
