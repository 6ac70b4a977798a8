import ./helpers {
  at, by, found_at, schedule_to, evidence_of, surveyed, usual_limits, without_insulation,
}
import ./log { Event, Repair, Test }

fn after(events: [Event]) -> Survey {
  stamp = by("Ana")
  Survey(schedule_to("B1 B2"), usual_limits, events.map(event => Entry { stamp, event }))
}

fn tested(wire: Size, names: Str) -> Event { :test(Test { wire, reading: found_at(names) }) }

test "only a result from after the last repair counts" {
  repair = Event.repair(Repair { worked_on: [0], reopened: [0] })
  expect after([]).standings() == [:untested, :untested]
  expect after([tested(0, "B1"), tested(1, "B2"), repair]).standings() == [:reopened, :accepted]
  expect after([repair, tested(0, "B1"), tested(1, "B2")]).is_complete()
  expect after([tested(0, "B1"), tested(0, "")]).standings() == [:failed, :untested]
}

test "readings are judged by the latest limits" {
  longer = Event.new_limits(Limits { ..usual_limits, length: 900 })
  expect after([tested(0, "B1"), longer]).faults(0) == [:low_resistance]
}

test "a good wire is on hold while another is found on its terminal" {
  expect surveyed("B1 B2 B3", ["B1", "B1", "B3"]).standings() == [:on_hold, :failed, :accepted]
  expect surveyed("B1 B2", ["B1", "B1 B2"]).standings() == [:on_hold, :failed]
}

test "wires that are scheduled on one terminal each need their own result" {
  expect surveyed("B1 B1", ["B1", "?"]).standings() == [:accepted, :untested]
  expect surveyed("B1 B1", ["B1", "B1"]).is_complete()
}

test "a cable with no wires is never complete" { expect not surveyed("", []).is_complete() }

test "a repair disturbs the wires on the same terminals, and no others" {
  expect surveyed("B1 B2 B3", ["B2", "?", "B3"]).disturbed_by([0]) == [0, 1]
  expect surveyed("B1 B2 B3", ["B1", "B2", "B1"]).disturbed_by([0]) == [0, 2]
  expect surveyed("B1 B2 B3", ["B9", "B2", "B9"]).disturbed_by([2]) == [0, 2]
  expect surveyed("B1 B2 B1", ["B1", "B2", "B1"]).disturbed_by([0]) == [0, 2]

  var joined_near = surveyed("B1 B2 B3", ["B1", "B2", "B3"])
  joined_near.schedule.wires[2].near = at("A2")
  expect joined_near.disturbed_by([1]) == [1, 2]
}

test "a repair reopens a wire that it would otherwise take off hold" {
  expect surveyed("B1 B2 B3", ["B2", "B2", "B1"]).disturbed_by([2]) == [0, 1, 2]
}

test "a wire with one part is part tested, unless it fails or is held" {
  var now = without_insulation(surveyed("B1 B2 B3 B4 B5", ["B1", "B2", "B2", "?", "B4"]))
  now.evidence[3].insulation = evidence_of(found_at("B4")).insulation
  expect now.standings() == [:part_tested, :on_hold, :failed, :part_tested, :failed]
}

test "a repair frees a held wire that has good continuity, unless its insulation has failed" {
  var now = without_insulation(surveyed("B1 B2 B3", ["B1", "B1", "B2"]))
  now.evidence[0].insulation = each(Known<InsulationPart>.untested, Known<InsulationPart>.reopened)
  expect now.disturbed_by([2]) == [0, 1, 2]
  now.evidence[0] = evidence_of(found_at("B1", to_ground: 20))
  expect now.disturbed_by([2]) == [1, 2]
}
