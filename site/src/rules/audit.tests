import json
import ./cable { Cable }
import ./certificate
import ./diagnosis
import ./explain
import ./helpers { by, cable_to, found_at, retest, sign_as, usual_limits, word_of }
import ./history

// There are few of each, so that wires often land on each other's terminals, and repairers often
// try to verify.
type Position = Int where 0 <= it <= 2
type Name = ana | ben | benjamin | cy

type Step =
  | find(wire: Position, landings: (Bool, Bool, Bool), Name)
  | find_sound(wire: Position, Name)
  | find_all_sound(Name)
  | repair(wires: (Position, Position), Name)
  | correct(is_longer: Bool, Name)
  | sign(Name)

type Steps = List<Step> where it.size <= 16

fn take_step(edit it: Cable, step: Step) {
  match step {
    :find(wire, (first, second, third), name) => {
      landings = [(first, "B1"), (second, "B2"), (third, "B3")].filter(pair => pair.0)
      measured = found_at(landings.map(pair => pair.1).join(" "))
      retest(edit it, wire, measured, name.name, note: "Probed")
    }
    :find_sound(wire, name) => retest(edit it, wire, found_at("B{wire + 1}"), name.name)
    :find_all_sound(name) => for wire in 0..3 {
      retest(edit it, wire, found_at("B{wire + 1}"), name.name, note: "Probed")
    }
    :repair((a, b), name) => it.record_repair([a, b], by(name.name), "Remade")
    :correct(is_longer, name) => {
      limits = Limits { ..usual_limits, length: if is_longer { 900 } else { 500 } }
      it.correct_limits(limits, by(name.name), "Measured", confirmed: word_of(name.name, it))
    }
    :sign(name) => sign_as(edit it, name.name)
  }
}

test "whatever is recorded can be saved, loaded, diagnosed and told" (steps: Steps) {
  set_time_limit(120s)
  var it = cable_to("B1 B2 B3")
  for step in steps {
    take_step(edit it, step) catch _ { continue }
    expect json.try_decode<Cable>(json.encode(it)) == it
    now = it.survey()
    expect diagnosis.findings(now).all(finding => not explain.detail(now, finding).is_blank())
  }

  told = certificate.story(it).map(at => history.line(it, at))
  expect told.filter(line => line.kind is :fault | :repair)
    == history.lines(it).filter(line => line.kind is :fault | :repair)
}
