// Typed names can't show that Bob isn't Robert, so whoever verifies a repair has to say so. It
// isn't saved.
import ./person { Person }

// `by` has said that they're none of these repairers.
pub data Confirmation { by: Person? = none, repairers: List<Person> = [] }

pub fn Confirmation.covers(self, who: read Person?, repairers: [Person]) -> Bool {
  repairers.all(repairer => @by == who and @repairers.has(repairer))
}

// Returns the confirmation after `who` has given or taken back their word about these repairers.
// What the same person said of others still stands.
pub fn Confirmation.answered(
  self,
  who: read Person?,
  repairers: [Person],
  is_given: Bool,
) -> Confirmation {
  claim every other: Person {
    result.covers(who, [other])
      == if repairers.has(other) { is_given } else { @covers(who, [other]) }
  }

  var covered = @repairers.filter(known => @by == who and not repairers.has(known))
  if is_given { covered += repairers }
  Confirmation { by: who, repairers: covered }
}
