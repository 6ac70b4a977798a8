// Puts a finding into words: what's wrong, how that's known, and what usually mends it.
import ./diagnosis { Cause, Finding }
import ./placement
import ./survey { Survey }
import ./terminal { Terminal }
import ./wording { capitalized, labels, short_number, terminals, wires_named }

// Why a wire with good readings needs a retest, though it hasn't been repaired.
pub const outdated =
  "The requirement changed to a higher test voltage, so insulation from before that can’t pass."

pub fn title(now: Survey, finding: Finding) -> Text {
  (first, count) = (finding.wires[0], finding.wires.size)
  subject = capitalized(wires_named(now.schedule, finding.wires))
  match finding.cause {
    :crossed_pairs => "Two pairs are swapped"
    :swapped => "{subject} are swapped"
    :shifted(_, is_whole) => "{shifted_part(now, first, is_whole)} is shifted by one terminal"
    :doubled => crowding(now, now.intended(first))
    :misplaced => "{subject} is on the wrong terminal"
    :touching if count == 1 => "{subject} is touching another terminal"
    :touching => "{subject} are touching"
    :broken => "{subject} is broken"
    :wrong_length(length) => "The cable reads like {length.with_commas()} m"
    :high_resistance => "{subject} has too much resistance"
    :low_resistance => "{subject} has too little resistance"
    :leaks_to_ground => "{subject} leaks to ground"
    :leaks_to_wires if count == 1 => "{subject} leaks to another wire"
    :leaks_to_wires => "{subject} leak to other wires"
    :out_of_range if count == 1 => "{subject} is out of the meter’s range"
    :out_of_range => "{subject} are out of the meter’s range"
  }
}

pub fn detail(now: Survey, finding: Finding) -> Text {
  (wires, first) = (finding.wires, finding.wires[0])
  match finding.cause {
    :crossed_pairs => crossing_detail(now, wires)
    :swapped => wires.map(wire => whereabouts(now, wire)).join(" ")
    :shifted(steps, _) => shift_detail(now, wires, steps)
    :doubled => hold_detail(now, wires)
    :misplaced => whereabouts(now, first) + next_to_test(now, first)
    :touching => "{terminals(all_found(now, wires))} are joined. Look for a stray strand."
    :broken => "It doesn't come out anywhere. Check both ends before you suspect the cable."
    :wrong_length(_) => "The wires agree with each other. Check the length and the conductor size."
    :high_resistance => "{resistance_detail(now, first)} Look for a loose or corroded joint."
    :low_resistance => "{resistance_detail(now, first)} Look for a link that was left in."
    :leaks_to_ground => "{below_limit(now)} Look for water or a nick in the sheath."
    :leaks_to_wires => "{below_limit(now)} Wires may be touching through damaged insulation."
    :out_of_range => "The range ended under the limit of {short_number(now.limits.least_insulation)} MΩ, so it can’t show a pass. Test again on a higher range."
  }
}

// The usual repair, as a start for the repairer's own account of it.
pub table remedy(cause: Cause) -> Str {
  :crossed_pairs                      => "Moved both pairs to their own terminals"
  :swapped                            => "Swapped the wires back"
  :shifted(_, _)                      => "Moved each wire back to its own terminal"
  :doubled or :misplaced              => "Moved the stray wire to its own terminal"
  :touching                           => "Separated the wires and terminated them again"
  :broken                             => "Mended the break"
  :wrong_length(_)                    => "Replaced the cable"
  :high_resistance                    => "Cleaned and remade the joint"
  :low_resistance                     => "Removed the second path"
  :leaks_to_ground or :leaks_to_wires => "Dried and restored the insulation"
  :out_of_range                       => ""
}

// A shared terminal has more wires on it than any one finding does.
fn crowding(now: Survey, far: Terminal) -> Text {
  count = now.schedule.positions().count(wire => now.is_found_at(wire, far))
  "{far.name()} has {count} wires on it"
}

fn crossing_detail(now: Survey, wires: [Size]) -> Text {
  subject = capitalized(wires_named(now.schedule, wires[..2]))
  "{subject} have changed places with {labels(now.schedule, wires[2..])}."
}

fn hold_detail(now: Survey, wires: [Size]) -> Text {
  (held, strays) = (wires_named(now.schedule, wires[..1]), wires_named(now.schedule, wires[1..]))
  state = if now.standing(wires[0]) == :on_hold { "is on hold" } else { "can't pass" }
  "It's meant for {held}, which {state} until {strays} can be cleared from it."
}

fn all_found(now: Survey, wires: [Size]) -> List<Terminal> {
  terminal.in_order(wires.flat_map(wire => now.found(wire)))
}

fn whereabouts(now: Survey, wire: Size) -> Text {
  subject = capitalized(wires_named(now.schedule, [wire]))
  "{subject} comes out at {terminals(now.found(wire))} instead of {now.intended(wire).name()}."
}

fn shifted_part(now: Survey, wire: Size, is_whole_row: Bool) -> Text {
  row = now.intended(wire).row
  name = if row.is_empty() { "the row" } else { "row {row}" }
  if is_whole_row { capitalized(name) } else { "Part of {name}" }
}

fn shift_detail(now: Survey, wires: [Size], steps: Int) -> Text {
  moved = wires.filter(wire => placement.landing(now, wire) == now.intended(wire).along(steps))
  wrapped = wires.filter(wire => not moved.has(wire))
  subject = capitalized(wires_named(now.schedule, moved))
  side = if steps > 0 { "higher" } else { "lower" }
  example = whereabouts(now, wrapped.first() else moved[0])
  "{subject} are each one number {side} than they should be. {example}"
}

// The wire whose terminal has been taken is the one that tells a swap from a shift.
fn next_to_test(now: Survey, wire: Size) -> Text {
  owner = now.schedule.positions().first_where(other => {
    now.is_found_at(wire, now.intended(other)) and now.continuity(other) is none
  }) else return ""

  " Test {wires_named(now.schedule, [owner])} next, to see whether they're swapped."
}

fn resistance_detail(now: Survey, wire: Size) -> Text {
  ohms = now.continuity(wire)?.resistance else panic("a finding about resistance has a reading")
  "{ohms} Ω would suit {now.limits.length_for(ohms).with_commas()} m of cable, and this one is {now.limits.length.with_commas()} m."
}

fn below_limit(now: Survey) -> Text {
  "The insulation is under the limit of {short_number(now.limits.least_insulation)} MΩ."
}
