// The part of a form that keeps repairers out: a name, a warning if it's barred, and a box to
// confirm being none of them. A form makes one `checker`, and draws the three views where they suit
// it.
import ../rules/authors
import ../rules/barring
import ../rules/cable { Cable, Refusal }
import ../rules/confirmation { Confirmation }
import ../rules/log { Stamp }
import ../rules/person { Person }
import ../rules/wording
import ../store
import ./name_field { NameField }

// `subject` is what was repaired, and `deed` is what its repairers can't do.
pub table Job    | label: Str     | field_id: HtmlName | subject: Str | deed: Str {
  testing        | "Tested by"    | "tester"           | "this wire"  | "test it"
  signing        | "Signed by"    | "signer"           | "this cable" | "sign"
  setting_limits | "Corrected by" | "corrector"        | "this cable" | "correct its limits"
}

const box_id: HtmlName = "not-a-repairer"

// Whoever is filling in a form for this job, on one wire or else on the whole cable.
pub helper checker(id: Text, it: Cable, doing: Job, wire: Size? = none, first_name: Text = "") {
  // A tester's name and word serve a run of results, so the store keeps those. Each signature and
  // correction asks afresh.
  var own_name = first_name
  var own_word = Confirmation {}
  pub live job = doing
  pub live name = if doing == :testing { store.tester(id) } else { @own_name }
  live confirmed = if doing == :testing { store.confirmation(id) } else { @own_word }

  pub live who = Person.named(@name)

  pub live repairers = if wire is some(one) {
    authors.repairers_of(it.entries, [one])
  } else {
    authors.repairers(it.entries)
  }

  pub live barred_by = if @who is some(named) {
    barring.barred_by(it.entries, named, wire: wire)
  } else {
    none
  }

  pub live has_confirmed = @confirmed.covers(@who, @repairers)

  pub fn set_name(typed: Str) {
    if doing == :testing { return store.set_tester(id, typed) }
    (@own_name, @own_word) = (typed, Confirmation {})
  }

  pub fn confirm(is_given: Bool) {
    word = @confirmed.answered(@who, @repairers, is_given)
    if doing == :testing { store.set_confirmation(id, word) } else { @own_word = word }
  }

  // Returns none if no name has been given.
  pub fn stamp() -> Stamp? { store.stamp(@name) }

  // Makes an entry, and returns the reason if it's refused. The keyboard goes to the box if that
  // has still to be ticked.
  pub fn enter(make_entry: fn(edit Cable, Confirmation) fails Refusal) -> Text? {
    if not @has_confirmed { Window.focus(box_id) }
    word = copy @confirmed
    store.change(id, (edit saved) => make_entry(edit saved, word))
  }
}

pub view CheckerName(it: Cable, person: checker, on.input) {
  <NameField
    label={person.job.label}
    id={person.job.field_id}
    it={it}
    name={person.name}
    on.input={
      person.set_name(value)
      on.input()
    }
  />
}

// Warns that the name will be refused, since it's close to a repairer's or is linked to one.
pub view BarWarning(person: checker) {
  who = person.who else return
  repairer = person.barred_by else return

  <p class="alert warning too-close">
    "{repairer.name} repaired {person.job.subject}, so someone else has to {person.job.deed}. "
    if repairer.may_be(who) {
      "Two people with such close names are only told apart if each has something of their own, "
      "such as a badge number, so the repair has to have been recorded with one too."
    } else {
      "That goes for any spelling that a correction has linked to theirs, too."
    }
  </p>
}

// Lists the repairers, with a box to confirm being none of them. It goes at the end of a form, away
// from the name's suggestions.
pub view RepairersBox(person: checker, on.change) {
  if person.repairers.is_empty() { return }
  <fieldset class="repairers">
    <legend>
      "{wording.capitalized(person.job.subject)} was repaired by "
      for place, repairer in person.repairers key place {
        if place > 0 { ", " }
        <q>{repairer.name}</q>
      }
    </legend>
    <label>
      <input
        type="checkbox"
        id={box_id}
        checked={person.has_confirmed}
        on.change={
          person.confirm(checked)
          on.change()
        }
      />
      "I’m not anyone named here"
    </label>
  </fieldset>
}
