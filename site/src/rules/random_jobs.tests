// Draws whole jobs at random, with every kind of entry.
import json
import ./cable { Cable }
import ./certificate
import ./diagnosis
import ./explain
import ./helpers {
  by, cable_to, continuity_at, found_at, insulated, respell, retest, set_length, set_volts, sign_as,
}
import ./history
import ./log { WhyHigher }

// There are few of each, so that wires often land on each other's terminals, and repairers often
// try to verify.
type Position = Int where 0 <= it <= 2
type Name = ana | ben | benjamin | cy

type Step =
  | find(wire: Position, landings: (Bool, Bool, Bool), Name)
  | find_sound(wire: Position, Name)
  | find_all_sound(Name)
  | ring_out(wire: Position, landing: Position, Name)
  | insulate(wire: Position, is_leaky: Bool, Name)
  | repair(wires: (Position, Position), Name)
  | correct(is_longer: Bool, Name)
  | set_volts(is_higher: Bool, WhyHigher?, Name)
  | sign(Name)
  | correct_name(wrong: Name, right: Name, Name)

type Steps = List<Step> where it.size <= 16

fn take_step(edit it: Cable, step: Step) {
  match step {
    :find(wire, (first, second, third), name) => {
      landings = [(first, "B1"), (second, "B2"), (third, "B3")].filter(pair => pair.0)
      measured = found_at(landings.map(pair => pair.1).join(" "))
      retest(edit it, wire, measured, name.name, note: "Probed")
    }
    :find_sound(wire, name) => retest(edit it, wire, found_at("B{wire + 1}"), name.name)
    :find_all_sound(name) => for wire in 0..3 {
      retest(edit it, wire, found_at("B{wire + 1}"), name.name, note: "Probed")
    }
    :ring_out(wire, landing, name) =>
      retest(edit it, wire, continuity_at("B{landing + 1}"), name.name, note: "Probed")
    :insulate(wire, is_leaky, name) => {
      measured = insulated(to_ground: if is_leaky { 20 } else { 900 })
      retest(edit it, wire, measured, name.name, note: "Probed")
    }
    :repair((a, b), name) => it.record_repair([a, b], by(name.name), "Remade")
    :correct(is_longer, name) => set_length(edit it, if is_longer { 900 } else { 500 }, name.name)
    :set_volts(is_higher, why, name) =>
      set_volts(edit it, if is_higher { 1000 } else { 500 }, why, name: name.name)
    :sign(name) => sign_as(edit it, name.name)
    :correct_name(wrong, right, name) => respell(edit it, wrong.name, right.name, name: name.name)
  }
}

test "whatever is recorded can be saved, loaded, diagnosed and told" (steps: Steps) {
  set_time_limit(120s)
  var it = cable_to("B1 B2 B3")
  for step in steps {
    take_step(edit it, step) catch _ { continue }
    expect json.try_decode<Cable>(json.encode(it)) == it
    now = it.survey()
    expect diagnosis.findings(now).all(finding => not explain.detail(now, finding).is_blank())
  }

  told = certificate.story(it).map(at => history.line(it, at))
  expect told.filter(line => line.kind is :fault | :repair | :respelling)
    == history.lines(it).filter(line => line.kind is :fault | :repair | :respelling)
}

test "a changed requirement reopens each wire that has insulation and hasn't failed, and keeps the diagnosis" (
  steps: Steps,
) {
  set_time_limit(120s)
  var it = cable_to("B1 B2 B3")
  it.record_test(0, found_at("B1"), by("Di"))
  for step in steps {
    take_step(edit it, step) catch _ { continue }
  }

  before = it.survey()
  set_volts(edit it, 2500, :requirement_changed, name: "Di")
  expect it.survey().standings() == [0, 1, 2].map(wire => {
    was = before.standing(wire)
    if was != :failed and before.insulation(wire) is not none { :reopened } else { was }
  })

  expect diagnosis.findings(it.survey()) == diagnosis.findings(before)
}
