// A plain model of the two passes, written from the rules in README.md. It keeps each wire's state
// as it goes, and never looks at a log.
import ./cable { Cable, Refusal }
import ./certificate
import ./helpers { at, by, cable_to, continuity_at, insulated, retest, set_volts }
import ./reading { Reading }
import ./survey { Standing }

// Wire n is scheduled to terminal n.
type Position = Int where 0 <= it <= 2
type Landing = own | at(Position) | nowhere

type Step =
  | ring_out(wire: Position, Landing, has_note: Bool)
  | insulate(wire: Position, is_leaky: Bool, has_note: Bool)
  | both(wire: Position, Landing, is_leaky: Bool, has_note: Bool)
  | repair(Position)
  | raise_requirement

type Steps = List<Step> where it.size <= 24
type State = never_done | to_redo | good | bad

// `continuity_entry` and `insulation_entry` are the numbers of each part's latest entry.
data Wire {
  continuity: State = :never_done,
  insulation: State = :never_done,
  found: Int? = none,
  last_found: Int? = none,
  continuity_entry: Int? = none,
  insulation_entry: Int? = none,
}

data Model { wires: List<Wire>, entries: Int = 0, told: Set<Int> = Set() }

fn Model.intruders(self, wire: Int) -> List<Int> {
  [0, 1, 2].filter(other => other != wire and @wires[other].found == wire)
}

fn Model.standing(self, wire: Int) -> Standing {
  parts = [@wires[wire].continuity, @wires[wire].insulation]
  if parts.has(:bad) { return :failed }
  if parts.has(:to_redo) { return :reopened }
  if parts[0] == :good and not @intruders(wire).is_empty() { return :on_hold }
  [Standing.untested, Standing.part_tested, Standing.accepted][parts.count(part => part == :good)]
}

fn Model.keep(edit self, entry: Int?) {
  if entry is some(number) { _ = @told.add(number) }
}

// Returns false if the entry is refused for want of a note.
fn Model.test(edit self, wire: Int, landing: Landing?, is_leaky: Bool?, has_note: Bool) -> Bool {
  was = copy @wires[wire]
  var now = was, is_told = has_note
  if landing is some(place) {
    now.found = terminal_of(wire, place)
    if now.found is not none { now.last_found = now.found }
    (now.continuity, now.continuity_entry) =
      (if now.found == wire { :good } else { :bad }, @entries)
    is_told = is_told or now.continuity == :bad or was.continuity != :never_done
  }

  if is_leaky is some(leaks) {
    (now.insulation, now.insulation_entry) = (if leaks { :bad } else { :good }, @entries)
    is_told = is_told or leaks or was.insulation != :never_done
  }

  changes = [(was.continuity, now.continuity), (was.insulation, now.insulation)]
  if changes.has((:bad, :good)) and not has_note { return false }
  if landing is not none { @keep(was.continuity_entry) }
  if is_leaky is not none { @keep(was.insulation_entry) }
  if is_told { @keep(@entries) }
  @wires[wire] = now
  @entries += 1
  true
}

fn Model.repair(edit self, worked: Int) {
  terminals = [0, 1, 2].map(wire => [wire, @wires[wire].last_found else wire])
  handled = [0, 1, 2].filter(wire => terminals[wire].any(far => terminals[worked].has(far)))
  touched = [0, 1, 2].filter(wire => {
    is_good = @wires[wire].continuity == :good and @wires[wire].insulation != :bad
    handled.has(wire) or (is_good and @intruders(wire).any(other => handled.has(other)))
  })

  for wire in touched {
    was = copy @wires[wire]
    for entry in [was.continuity_entry, was.insulation_entry] { @keep(entry) }
    @wires[wire] = Wire { continuity: :to_redo, insulation: :to_redo, last_found: was.last_found }
  }

  @keep(@entries)
  @entries += 1
}

fn Model.raise_requirement(edit self) {
  for wire in 0..3 {
    @keep(copy @wires[wire].insulation_entry)
    if @wires[wire].insulation == :good { @wires[wire].insulation = :to_redo }
  }

  @keep(@entries)
  @entries += 1
}

fn terminal_of(wire: Int, landing: Landing) -> Int? {
  match landing {
    :own => wire
    :at(far) => far
    :nowhere => none
  }
}

fn record_in_each(
  edit it: Cable,
  edit model: Model,
  wire: Position,
  landing: Landing?,
  is_leaky: Bool?,
  has_note: Bool,
) {
  names = landing.map(place => terminal_of(wire, place).map(far => "B{far + 1}") else "")
  measured = Reading {
    continuity: names.map(found => continuity_at(found))?.continuity,
    insulation: is_leaky.map(
      leaks => insulated(to_wires: if leaks { 20 } else { 800 })
    )?.insulation,
  }

  note = if has_note { "Probed" } else { "" }
  if model.test(wire, landing, is_leaky, has_note) {
    retest(edit it, wire, measured, "Ana", note: note)
  } else {
    expect retest(edit it, wire, measured, "Ana", note: note) fails Refusal.needs_reason
  }
}

test "verdicts, due parts, notes and the certificate's story agree with the model" (steps: Steps) {
  set_time_limit(120s)
  var it = cable_to("B1 B2 B3"), model = Model { wires: List.filled(3, Wire {}) }
  for step in steps {
    match step {
      :ring_out(wire, landing, has_note) =>
        record_in_each(edit it, edit model, wire, landing, none, has_note)
      :insulate(wire, is_leaky, has_note) =>
        record_in_each(edit it, edit model, wire, none, is_leaky, has_note)
      :both(wire, landing, is_leaky, has_note) =>
        record_in_each(edit it, edit model, wire, landing, is_leaky, has_note)
      :repair(wire) => {
        it.record_repair([wire], by("Ben"), "Remade")
        model.repair(wire)
      }
      :raise_requirement => {
        set_volts(edit it, it.limits().test_volts + 100, :requirement_changed)
        model.raise_requirement()
      }
    }

    now = it.survey()
    for wire, expected in model.wires {
      expect now.standing(wire) == model.standing(wire)
      expect now.due(wire).has(:continuity) == (expected.continuity is :never_done | :to_redo)
      expect now.due(wire).has(:insulation) == (expected.insulation is :never_done | :to_redo)
    }

    expect certificate.story(it)
      == List.filled_by(model.entries, at => at).filter(at => model.told.has(at))
  }
}
