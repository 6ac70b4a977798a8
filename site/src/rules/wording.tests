import ./helpers { at, schedule_to }

test "insulation is written as a meter shows it" {
  expect insulation(Insulation { megohms: 1000, is_off_scale: true }) == ">1000 MΩ"
  expect insulation(Insulation { megohms: 0.50 }) == "0.5 MΩ"
  expect insulation(Insulation { megohms: 0 }) == "0 MΩ"
}

test "a long run of wires is given as a range" {
  plan = schedule_to("B1 B2 B3 B4 B5 B6 B7 B8")
  expect wires_named(plan, [1]) == "wire 2"
  expect wires_named(plan, [0, 1, 2, 4, 5, 6, 7]) == "wires 1, 2, 3 and 5 to 8"
  expect wires_named(plan, [0, 1, 2, 3, 5]) == "wires 1 to 4 and 6"
}

fn labeled(names: Str) -> Schedule {
  var plan = schedule_to("B1 B2 B3 B4 B5 B6 B7 B8")
  for wire, label in names.words().list() { plan.wires[wire].label = label }
  plan
}

test "a range doesn't take in wires that are listed elsewhere in the schedule" {
  expect wires_named(labeled("Ω08 Ω09 Ω10 Ω11 X12"), [0, 1, 2, 3, 4]) == "wires Ω08 to Ω11 and X12"
  expect wires_named(labeled("1 3 5 7 2 4 6 8"), [0, 1, 2, 3]) == "wires 1, 3, 5 and 7"
  expect wires_named(labeled("1 2 9 4 5 6 7 3"), [0, 1, 2, 3, 4, 5, 6])
    == "wires 1, 2, 9 and 4 to 7"
}

// Someone who reads "5 to 8" counts from 5 to 8, and doesn't look at the order of the schedule.
fn as_read(said: Str, prefix: Str) -> List<Text> {
  var names = List<Text>()
  for part in said.replace(" and ", ", ").split_text(", ") {
    (first, last) = part.cut_text(" to {prefix}")
    if first.strip_prefix(prefix)?.to_int() is some(from) and last?.to_int() is some(to) {
      for number in from..=to { names.push("{prefix}{number}") }
    } else {
      names.push(part)
    }
  }

  names
}

type Skip = Int where 0 <= it <= 2

test "whatever the labels, a list of wires reads as just those wires" (
  drawn: List<(Skip, Bool)>,
  is_reversed: Bool,
) {
  (prefix, suffix) = each(("", ""), ("W", ""), ("", "a"))
  var plan = Schedule {}, wires = List<Size>(), number = 0
  for wire, (skip, is_listed) in drawn {
    number += 1 + skip / 2
    plan.wires.push(Wire { label: "{prefix}{number}{suffix}", near: at("A1"), far: at("B1") })
    if is_listed or skip == 0 { wires.push(wire) }
  }

  if wires.is_empty() { return }
  if is_reversed { plan.wires.reverse() }
  expect as_read(labels(plan, wires), prefix) == wires.map(wire => plan.wires[wire].label)
}
