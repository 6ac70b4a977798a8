// Writes wires, terminals and readings as a tester would.
import unicode
import ./limits { Hundredths, Limits }
import ./reading { ContinuityPart, Fault, Insulation, InsulationPart }
import ./schedule { Post, Schedule, Wire }
import ./terminal { Terminal }

// Gives "a", "a and b" or "a, b and c".
pub fn listed(items: [Text]) -> Text {
  match items {
    [] => ""
    [only] => only
    else => "{items[..items.size - 1].join(", ")} and {items[items.size - 1]}"
  }
}

// Four or more labels that count up by one are given as a range, such as "5 to 12" or "W1 to W4".
pub fn labels(plan: Schedule, wires: [Size]) -> Text {
  names: List<Text> = wires.map(wire => plan.wires[wire].label)
  var parts = List<Text>(), start = 0
  for end in 1..=names.size {
    if end < names.size and counts_on(names[end - 1], names[end]) { continue }
    run = names[start..end]
    if run.size < 4 { parts += run } else { parts.push("{run[0]} to {run[run.size - 1]}") }
    start = end
  }

  listed(parts)
}

fn counts_on(label: Str, next: Str) -> Bool {
  numbered(label) is some((prefix, number)) and numbered(next) == some((prefix, number + 1))
}

// Splits a label that ends in a number, such as W12.
fn numbered(label: Str) -> (Text, Int)? {
  start = (label.bytes.find_last_where(byte => not byte.is_digit()) else -1) + 1
  (Text(label[..start]), Int(try u32.of(try label[start..].to_int())))
}

// Gives "wire 3" or "wires 3 and 4".
pub fn wires_named(plan: Schedule, wires: [Size]) -> Text {
  "{if wires.size == 1 { "wire" } else { "wires" }} {labels(plan, wires)}"
}

pub fn wire_title(wire: Wire) -> Text {
  if wire.circuit.is_blank() { "Wire {wire.label}" } else { "Wire {wire.label} · {wire.circuit}" }
}

// Returns the wire that has just this label, or else that the page calls this.
pub fn wire_called(plan: Schedule, typed: Str) -> Size? {
  key = unicode.name_key(typed)
  plan.wires.find_where(wire => unicode.name_key(wire.label) == key)
    else plan.wires.find_where(wire => {
      unicode.name_key("Wire {wire.label}") == key or unicode.name_key(wire_title(wire)) == key
    })
}

pub fn capitalized(text: Str) -> Text {
  first = text.first_bytes(1)
  first.upper_ascii() + text[first.size..]
}

pub fn post_name(post: Post) -> Text { "{post.end.name} terminal {post.terminal.name()}" }

pub fn terminals(found: [Terminal]) -> Text {
  if found.is_empty() { "nowhere" } else { listed(found.map(far => far.name())) }
}

// Leaves off the zeros after the point, as a meter does for a large reading.
pub fn short_number(number: Hundredths) -> Text {
  text = "{number}"
  text.strip_suffix(".00") else text.strip_suffix("0") else text
}

// These two give a phrase for each reading.
pub fn continuity_part(measured: ContinuityPart) -> List<Text> {
  ohms = measured.resistance else return ["open circuit"]
  ["at {terminals(measured.found)}", "{ohms} Ω"]
}

pub fn insulation_part(measured: InsulationPart) -> List<Text> {
  ["{insulation(measured.to_ground)} to ground", "{insulation(measured.to_wires)} to other wires"]
}

pub fn insulation(measured: Insulation) -> Text { "{megohms(measured)} MΩ" }

pub fn megohms(measured: Insulation) -> Text {
  "{if measured.is_off_scale { ">" } else { "" }}{short_number(measured.megohms)}"
}

pub fn band(limits: Limits) -> Text { "{limits.band().low} to {limits.band().high} Ω" }

pub fn faults(found: [Fault]) -> Text { found.map(fault => fault.label.lower_ascii()).join(", ") }

pub fn insulation_limit(limits: Limits) -> Text {
  "{short_number(limits.least_insulation)} MΩ or more at {limits.test_volts} V"
}
