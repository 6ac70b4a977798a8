// The lemmas behind the claims about repairs.
import ./limits { Limits }
import ./log { Entry, Repair }
import ./schedule { Schedule }
import ./survey { Evidence, Survey }
import ./terms

const wiped = Evidence { continuity: :reopened, insulation: :reopened }

pub spec fn is_after_repair(after: Survey, before: Survey, worked_on: [Size]) -> Bool {
  after.schedule == before.schedule
    and after.limits == before.limits
    and every wire in 0..before.evidence.size {
      after.evidence[wire]
          == if terms.is_touched(before, worked_on, wire) { wiped } else { before.evidence[wire] }
        and (terms.is_touched(before, worked_on, wire)
          or after.is_outdated[wire] == before.is_outdated[wire])
    }
}

// Adding a repair to the log changes the evidence for its own wires, and nothing else.
pub proof fn only_reopens(
  plan: Schedule,
  limits: Limits,
  earlier: [Entry],
  later: [Entry],
  repair: Repair,
) {
  require later.size == earlier.size + 1 and later[..earlier.size] == earlier
  require later[earlier.size].event == :repair(repair)

  spec (before, after) = (Survey(plan, limits, earlier), Survey(plan, limits, later))
  claim after.limits == before.limits
  claim every wire in 0..plan.wires.size {
    after.evidence[wire] == if repair.reopened.has(wire) { wiped } else { before.evidence[wire] }
  }

  claim every wire in 0..plan.wires.size {
    repair.reopened.has(wire) or after.is_outdated[wire] == before.is_outdated[wire]
  }
}

// If a reading that held a wire back has been wiped out, that wire was reopened along with it.
pub proof fn accepts_nothing(after: Survey, before: Survey, worked_on: [Size], wire: Size) {
  require wire < before.evidence.size and worked_on.all(worked => worked < before.evidence.size)
  require is_after_repair(after, before, worked_on)
  claim if after.standing(wire) == :accepted { before.standing(wire) == :accepted }

  if after.standing(wire) != :accepted { return }

  // A wire that was disturbed would be waiting for a retest.
  prove not terms.is_touched(before, worked_on, wire)

  // An intruder would either still be there, or have had this wire reopened with it.
  prove every other in 0..before.evidence.size { not before.intrudes(other, wire) }
}

// Going by where wires were last seen never lets a repair touch fewer of them.
pub proof fn sightings_only_add(now: Survey, worked_on: [Size], wire: Size) {
  require wire < now.evidence.size and worked_on.all(worked => worked < now.evidence.size)
  claim if terms.is_touched(now.without_sightings(), worked_on, wire) {
    terms.is_touched(now, worked_on, wire)
  }
}
