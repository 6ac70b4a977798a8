// The log in words. Each test is told as it was judged at the time, so that changing the limits
// later doesn't hide a fault.
import ./authors
import ./cable { Cable }
import ./diagnosis
import ./explain
import ./limits { Limits }
import ./log { Repair, Stamp, Test, WhyHigher }
import ./reading { Part, Reading }
import ./terms
import ./wording

pub type Kind = pass | fault | repair | limits_correction | signature | respelling

// `number` counts the log's entries from 1, and `stamp` has the name as it's spelled now.
pub data Line { number: Int, stamp: Stamp, kind: Kind, title: Text, detail: Text, note: Text }

pub fn lines(it: Cable) -> List<Line> { List.filled_by(it.entries.size, at => line(it, at)) }

pub fn line(it: Cable, at: Size) -> Line {
  require at < it.entries.size
  claim result.stamp.at == it.entries[at].stamp.at and result.note == it.entries[at].note
  claim result.stamp.by == terms.name_shown(it.entries, at)
  claim match it.entries[at].event {
    :test(done) => result.kind == if is_pass(it, at, done) { :pass } else { :fault }
    :repair(_) => result.kind == :repair
    :new_limits(_) | :higher_voltage(_, _) => result.kind == :limits_correction
    :sign_off => result.kind == :signature
    :respelling(fix) => result.kind == :respelling
      and result.detail == "From “{fix.wrong.name}” to “{fix.right.name}”."
  }

  entry = it.entries[at]
  (kind, title, detail) = match entry.event {
    :test(done) => tell_test(it, at, done)
    :repair(repair) => tell_repair(it, at, repair)
    :new_limits(limits) => (:limits_correction, "Limits corrected", change(it, at, limits))
    :higher_voltage(limits, why) =>
      (:limits_correction, "Limits corrected", "{change(it, at, limits)} {statement(why, limits)}")
    :sign_off => (
      :signature,
      if at + 1 < it.entries.size { "Signed, and later reopened" } else { "Signed" },
      "",
    )
    :respelling(fix) =>
      (:respelling, "Name corrected", "From “{fix.wrong.name}” to “{fix.right.name}”.")
  }

  stamp = Stamp { ..entry.stamp, by: authors.shown(it.entries, at) }
  Line { number: at + 1, stamp, kind, title, detail, note: entry.note }
}

spec fn is_pass(it: Cable, at: Size, done: Test) -> Bool {
  terms.is_passing_reading(done.reading, it.schedule.wires[done.wire].far, it.limits_before(at))
}

fn tell_test(it: Cable, at: Size, done: Test) -> (Kind, Text, Text) {
  wire = it.schedule.wires[done.wire]
  faults = done.reading.faults(wire.far, it.limits_before(at))
  outcome = if faults.is_empty() { "passed" } else { "failed" }
  parts = Part.all.filter(part => done.reading.has(part))
  repeated = parts.filter(part => log.latest(it.entries[..at], done.wire, part) is not none)
  why = if faults.is_empty() { "" } else { ": {wording.faults(faults)}" }
  kind: Kind = if faults.is_empty() { :pass } else { :fault }
  (kind, "Wire {wire.label} {outcome}{occasion(parts, repeated)}{why}", readings(done.reading))
}

// Says which parts an entry has, unless it has both, and which of them are retests.
fn occasion(parts: [Part], repeated: [Part]) -> Text {
  match (parts.size, repeated.size) {
    (1, 0) => " {parts[0].name}"
    (1, _) => " a retest of {parts[0].name}"
    (_, 0) => ""
    (_, 1) => " ({repeated[0].name} retested)"
    (_, _) => " a retest"
  }
}

fn readings(measured: Reading) -> Text {
  var said = List<Text>()
  if measured.continuity is some(path) {
    said.push("Continuity: {wording.continuity_part(path).join(", ")}.")
  }

  if measured.insulation is some(values) {
    said.push("Insulation: {wording.insulation_part(values).join(", ")}.")
  }

  said.join(" ")
}

fn tell_repair(it: Cable, at: Size, repair: Repair) -> (Kind, Text, Text) {
  before = it.survey_after(at)
  addressed = diagnosis.findings(before)
    .filter(finding => finding.wires.any(wire => repair.worked_on.has(wire)))
  causes = addressed.map(finding => "{explain.title(before, finding)}. ").join("")
  (
    :repair,
    "Repaired {wording.wires_named(it.schedule, repair.worked_on)}",
    "{causes}Reopened {wording.wires_named(it.schedule, repair.reopened)}.",
  )
}

fn change(it: Cable, at: Size, limits: Limits) -> Text {
  "From {told(it.limits_before(at))}. To {told(limits)}."
}

fn statement(why: WhyHigher, limits: Limits) -> Text {
  match why {
    :setup_was_wrong =>
      "The setup was wrong, and the insulation readings were taken at {limits.test_volts} V."
    :requirement_changed => "The requirement has changed to {limits.test_volts} V, so no earlier insulation result can pass."
  }
}

fn told(limits: Limits) -> Text {
  conductor = "{limits.length.with_commas()} m at {wording.short_number(limits.ohms_per_km)} Ω/km"
  "{conductor}, {wording.band(limits)}, {wording.insulation_limit(limits)}"
}
