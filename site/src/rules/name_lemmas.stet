// The lemmas behind the claims about names, and who is barred.
import ./log { Entry }
import ./person { Person }
import ./terms

// An entry that corrects no name leaves the others' spellings alone, so only its own name matters.
pub proof fn stays_independent(earlier: [Entry], later: [Entry], entry: Entry) {
  require later == earlier + [entry] and entry.event is not :respelling(_)
  require terms.is_independent(earlier) and terms.is_at_arms_length(earlier, entry)
  claim terms.is_independent(later)
}

// Names that may be one person's stay so, whatever is added to the log.
pub proof fn links_only_add(earlier: [Entry], later: [Entry], entry: Entry) {
  require later == earlier + [entry]
  claim every x: Person {
    every y: Person {
      if terms.may_be_one(earlier, x, y) { terms.may_be_one(later, x, y) }
    }
  }
}
