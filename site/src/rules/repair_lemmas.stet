// The lemmas on what a repair or a signature does to the survey.
import ./limits { Limits }
import ./log { Entry, Repair }
import ./schedule { Schedule }
import ./survey { Evidence, Standing, Survey }
import ./terms

const wiped = Evidence { continuity: :reopened, insulation: :reopened }

pub spec fn is_after_repair(after: Survey, before: Survey, worked_on: [Size]) -> Bool {
  after.schedule == before.schedule
    and after.limits == before.limits
    and every wire in 0..before.evidence.size {
      after.evidence[wire]
          == if terms.is_touched(before, worked_on, wire) { wiped } else { before.evidence[wire] }
        and (terms.is_touched(before, worked_on, wire)
          or after.is_outdated[wire] == before.is_outdated[wire])
    }
}

// Adding a repair to the log changes the evidence for its own wires, and nothing else.
pub proof fn only_reopens(
  plan: Schedule,
  limits: Limits,
  earlier: [Entry],
  later: [Entry],
  repair: Repair,
) {
  require later.size == earlier.size + 1 and later[..earlier.size] == earlier
  require later[earlier.size].event == :repair(repair)

  spec (before, after) = (Survey(plan, limits, earlier), Survey(plan, limits, later))
  claim after.limits == before.limits
  claim every wire in 0..plan.wires.size {
    after.evidence[wire] == if repair.reopened.has(wire) { wiped } else { before.evidence[wire] }
  }

  claim every wire in 0..plan.wires.size {
    repair.reopened.has(wire) or after.is_outdated[wire] == before.is_outdated[wire]
  }
}

// Adding a signature to the log leaves the survey as it was.
pub proof fn signing_changes_nothing(
  plan: Schedule,
  limits: Limits,
  earlier: [Entry],
  later: [Entry],
) {
  require later.size == earlier.size + 1 and later[..earlier.size] == earlier
  require later[earlier.size].event == :sign_off
  claim Survey(plan, limits, later) == Survey(plan, limits, earlier)
}

// A wire that a repair doesn't touch has the same wires on its terminal, if that matters to it.
pub proof fn keeps_standing(after: Survey, before: Survey, worked_on: [Size], wire: Size) {
  require wire < before.evidence.size and worked_on.all(worked => worked < before.evidence.size)
  require is_after_repair(after, before, worked_on)
  claim after.standing(wire)
    == if terms.is_touched(before, worked_on, wire) {
      Standing.reopened
    } else {
      before.standing(wire)
    }

  if terms.is_touched(before, worked_on, wire) { return }

  // An intruder would either still be there, or have had this wire reopened with it.
  prove terms.is_held(after, wire) == terms.is_held(before, wire)
}

// Going by where wires were last seen never lets a repair touch fewer of them.
pub proof fn sightings_only_add(now: Survey, worked_on: [Size], wire: Size) {
  require wire < now.evidence.size and worked_on.all(worked => worked < now.evidence.size)
  claim if terms.is_touched(now.without_sightings(), worked_on, wire) {
    terms.is_touched(now, worked_on, wire)
  }
}
