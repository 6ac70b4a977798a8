import ./helpers { at, schedule_to }

test "two wires on a terminal clash until the schedule says that it's shared" {
  var plan = schedule_to("B1 B2 B1")
  post = Post { end: :far, terminal: at("B1") }
  expect plan.clashes() == [post] and plan.wires_on(post) == [0, 2]
  expect not plan.is_ready()

  plan.shared.push(post)
  expect plan.clashes().is_empty() and plan.is_ready()
}

test "sharing a name at the other end doesn't count" {
  expect schedule_to("A2 A1").is_ready()
  shared: List<Post> = [Post { end: :near, terminal: at("B1") }]
  expect not Schedule { ..schedule_to("B1 B1"), shared }.is_ready()
}

test "a terminal that's down to one wire is no longer shared" {
  plan = Schedule { ..schedule_to("B1 B1"), shared: [Post { end: :far, terminal: at("B1") }] }
  expect plan.with_wires(schedule_to("B1 B1 B2").wires).shared == plan.shared
  expect plan.with_wires(schedule_to("B1 B2").wires).shared.is_empty()
}

test "an empty schedule isn't ready, and nor is one that uses a label twice" {
  expect not Schedule {}.is_ready()
  var plan = schedule_to("B1 B2")
  (plan.wires[0].label, plan.wires[1].label) = ("1a", "1A")
  expect plan.repeated_labels() == ["1A"] and not plan.is_ready()
}

test "a run numbers its wires on from the highest" {
  run = schedule_to("B1 B2").next_run(2, at("A3"), at("C7")) else panic("it fits")
  names = run.map(wire => "{wire.label} {wire.near.name()} {wire.far.name()}")
  expect names == ["3 A3 C7", "4 A4 C8"]
  expect Schedule {}.next_run(2, at("A1"), at("B9999")) is none
}

type Few = Int where 1 <= it <= 4

test "clashes are listed just when they stop testing" (ends: List<(Few, Few)>, shares: List<Few>) {
  plan = Schedule {
    wires: ends.map(((near, far)) => Wire { label: "w", near: at("A{near}"), far: at("A{far}") }),
    shared: shares.map(number => Post { end: :far, terminal: at("A{number}") }),
  }

  expect plan.clashes().is_empty() == plan.shares_only_as_declared()
}
