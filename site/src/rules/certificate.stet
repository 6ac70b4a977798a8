// Chooses what goes on the certificate: each wire's result, and the story of how it got there.
import ./cable { Cable }
import ./log
import ./reading
import ./terms

// Returns the positions of the entries that the certificate tells in full.
pub fn story(it: Cable) -> List<Size> {
  // Every fault, repair and retest is told.
  claim every at in 0..it.entries.size {
    if is_fault_repair_or_retest(it, at) { result.has(at) }
  }

  // So is every result that a changed requirement has outdated.
  claim every at in 0..it.entries.size {
    if it.entries[at].event is :test(_) and terms.is_outdated(it.entries, at) { result.has(at) }
  }

  // Whatever is left out is on the certificate anyway, as a wire's result or as the signature.
  claim every at in 0..it.entries.size {
    result.has(at) or match it.entries[at].event {
      :test(done) => terms.is_current_test(it.entries, at, done.wire)
      :sign_off => at == it.entries.size - 1
      :repair(_) | :new_limits(_) | :higher_voltage(_, _) => false
    }
  }

  // Each is told once, in the order that it happened.
  claim every at in result { at < it.entries.size }
  claim every place in 1..result.size { result[place - 1] < result[place] }

  var told = List<Size>()
  for at in 0..it.entries.size {
    if not is_routine(it, at) { told.push(at) }
  }

  told
}

// A routine entry is a wire's only test, which passed without remark and isn't outdated, or the
// standing signature.
fn is_routine(it: Cable, at: Size) -> Bool {
  entry = it.entries[at]
  match entry.event {
    :test(done) => entry.note.is_empty()
      and done.reading.passes(it.schedule.wires[done.wire].far, it.limits_before(at))
      and at >= log.requirement_start(it.entries)
      and log.latest(it.entries, done.wire) == at
      and log.latest(it.entries[..at], done.wire) is none
    :sign_off => at == it.entries.size - 1
    :repair(_) | :new_limits(_) | :higher_voltage(_, _) => false
  }
}

spec fn is_fault_repair_or_retest(it: Cable, at: Size) -> Bool {
  match it.entries[at].event {
    :test(done) => not reading.is_good(
      done.reading,
      it.schedule.wires[done.wire].far,
      it.limits_before(at),
    ) or it.entries[..at].any(earlier => terms.is_about(earlier, done.wire))
    :repair(_) => true
    :new_limits(_) | :higher_voltage(_, _) | :sign_off => false
  }
}
