// Chooses what goes on the certificate: each wire's result, and the story of how it got there.
import ./cable { Cable }
import ./log { Test }
import ./reading { Part }
import ./terms

// Returns the positions of the entries that the certificate tells in full.
pub fn story(it: Cable) -> List<Size> {
  // Every fault, repair and retest is told.
  claim every at in 0..it.entries.size {
    if is_fault_repair_or_retest(it, at) { result.has(at) }
  }

  // So is all insulation that a changed requirement has outdated.
  claim every at in 0..it.entries.size {
    if it.entries[at].event is :test(done) and has_outdated_insulation(it, at, done) {
      result.has(at)
    }
  }

  // So is every correction of a name.
  claim every at in 0..it.entries.size {
    if it.entries[at].event is :respelling(_) { result.has(at) }
  }

  // Nothing else is told of a wire that simply passed each part, however far apart they were.
  claim every at in result {
    if it.entries[at].event is :test(done) {
      is_fault_repair_or_retest(it, at)
        or has_outdated_insulation(it, at, done)
        or not is_all_current(it, at, done)
        or not it.entries[at].note.is_empty()
    }
  }

  // Whatever is left out is on the certificate anyway, as a wire's result or as the signature.
  claim every at in 0..it.entries.size {
    result.has(at) or match it.entries[at].event {
      :test(done) => is_all_current(it, at, done)
      :sign_off => at == it.entries.size - 1
      :repair(_) | :new_limits(_) | :higher_voltage(_, _) | :respelling(_) => false
    }
  }

  // Each is told once, in the order that it happened.
  claim every at in result { at < it.entries.size }
  claim every place in 1..result.size { result[place - 1] < result[place] }

  var told = List<Size>()
  for at in 0..it.entries.size {
    if not is_routine(it, at) { told.push(at) }
  }

  told
}

// A routine entry is the standing signature, or a wire's only test of each part that it has, which
// passed without remark and isn't outdated.
fn is_routine(it: Cable, at: Size) -> Bool {
  entry = it.entries[at]
  match entry.event {
    :test(done) => entry.note.is_empty()
      and done.reading.passes(it.schedule.wires[done.wire].far, it.limits_before(at))
      and (done.reading.insulation is none or at >= log.requirement_start(it.entries))
      and Part.all.all(part => not done.reading.has(part) or is_only_test(it, at, done.wire, part))
    :sign_off => at == it.entries.size - 1
    :repair(_) | :new_limits(_) | :higher_voltage(_, _) | :respelling(_) => false
  }
}

fn is_only_test(it: Cable, at: Size, wire: Size, part: Part) -> Bool {
  log.latest(it.entries, wire, part) == at and log.latest(it.entries[..at], wire, part) is none
}

spec fn is_all_current(it: Cable, at: Size, done: Test) -> Bool {
  every part: Part {
    if terms.has_part(done.reading, part) { terms.is_current_test(it.entries, at, done.wire, part) }
  }
}

spec fn has_outdated_insulation(it: Cable, at: Size, done: Test) -> Bool {
  terms.has_part(done.reading, :insulation) and terms.predates_requirement(it.entries, at)
}

spec fn is_fault_repair_or_retest(it: Cable, at: Size) -> Bool {
  match it.entries[at].event {
    :test(done) => not terms.is_passing_reading(
      done.reading,
      it.schedule.wires[done.wire].far,
      it.limits_before(at),
    )
      or any part: Part {
        terms.has_part(done.reading, part)
          and it.entries[..at].any(earlier => terms.is_about(earlier, done.wire, part))
      }
    :repair(_) => true
    :new_limits(_) | :higher_voltage(_, _) | :sign_off | :respelling(_) => false
  }
}
