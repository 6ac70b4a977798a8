// The wiring schedule, which says where each wire is meant to go.
import json { Json }
import unicode
import ./terminal { Terminal }

pub type Label = Text where not it.is_blank(), "can't be blank"

// The tester works from the near end, and looks for each wire at the far end.
pub type End = near | far

// A terminal at one end of the cable. The two ends may use the same names.
pub data Post { end: End, terminal: Terminal }

pub data Wire { label: Label, circuit: Text = "", near: Terminal, far: Terminal }

// `shared` has the terminals that the schedule says may take more than one wire. Elsewhere, a wire
// is known by its position in `wires`.
pub data Schedule { wires: List<Wire> = [], shared: List<Post> = [] }
pub Schedule is Json

pub fn Wire.post(self, end: End) -> Post {
  Post { end, terminal: if end == :near { @near } else { @far } }
}

pub fn Schedule.positions(self) -> List<Size> {
  claim result.size == @wires.size and every wire in 0..@wires.size { result[wire] == wire }

  List.filled_by(@wires.size, position => position)
}

// Returns the positions of the wires that are scheduled on a terminal.
pub fn Schedule.wires_on(self, post: Post) -> List<Size> {
  @positions().filter(at => @wires[at].post(post.end) == post)
}

// Returns the terminals that have several wires, though the schedule doesn't say that they may.
pub fn Schedule.clashes(self) -> List<Post> {
  @crowded_posts().filter(post => not @shared.has(post))
}

fn Schedule.crowded_posts(self) -> List<Post> {
  var counts = Map<Post, Int>()
  for end in End.all {
    for wire in @wires { counts.get_or_insert(wire.post(end), 0) += 1 }
  }

  counts.keys().filter(post => counts.get(post) != 1)
}

pub fn Schedule.repeated_labels(self) -> List<Text> {
  var seen = Set<Text>(), repeated = List<Text>()
  for wire in @wires {
    key = unicode.name_key(wire.label)
    if seen.has(key) and not repeated.has(wire.label) { repeated.push(wire.label) }
    seen.add(key)
  }

  repeated
}

// Whether testing can begin.
pub fn Schedule.is_ready(self) -> Bool {
  not @wires.is_empty() and @shares_only_as_declared() and @repeated_labels().is_empty()
}

pub fn Schedule.shares_only_as_declared(self) -> Bool {
  every later in 0..@wires.size {
    every earlier in 0..later {
      @may_meet(@wires[earlier], @wires[later], :near)
        and @may_meet(@wires[earlier], @wires[later], :far)
    }
  }
}

fn Schedule.may_meet(self, a: Wire, b: Wire, end: End) -> Bool {
  a.post(end) != b.post(end) or @shared.has(a.post(end))
}

// A terminal stops being shared once it's down to one wire, so that a later slip on it is caught.
pub fn Schedule.with_wires(self, take wires: List<Wire>) -> Schedule {
  var changed = Schedule { wires, shared: @shared }
  crowded = changed.crowded_posts()
  changed.shared.retain(post => crowded.has(post))
  changed
}

// Returns `count` more wires, on consecutive terminals, or none if a row would run out of numbers.
pub fn Schedule.next_run(self, count: Size, near: Terminal, far: Terminal) -> List<Wire>? {
  highest = @wires.filter_map(wire => u16.of(try wire.label.to_int())).max() else 0
  var run = List<Wire>()
  for step in 0..count {
    label = "{Int(highest) + step + 1}"
    run.push(Wire { label, near: try near.along(step), far: try far.along(step) })
  }

  run
}
