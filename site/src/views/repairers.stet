// Tells the person whose name is in a form who made the repairs. `subject` is what was repaired.
import ../rules/barring
import ../rules/cable { Cable }
import ../rules/confirmation { Confirmation }
import ../rules/person { Person }
import ../rules/wording

const box_id: HtmlName = "not-a-repairer"

// Warns that this name will be refused. `job` is what it's barred from, on one wire or on the
// cable.
pub view CloseName(it: Cable, wire: Size? = none, subject: Str, job: Str, name: Str) {
  who = Person.named(name) else return
  repairer = barring.barred_by(it.entries, who, wire: wire) else return

  <p class="alert warning too-close">
    "{repairer.name} repaired {subject}, so someone else has to {job}. "
    if repairer.may_be(who) {
      "Two people with such close names are only told apart if each has something of their own, "
      "such as a badge number, so the repair has to have been recorded with one too."
    } else {
      "That goes for any spelling that a correction has linked to theirs, too."
    }
  </p>
}

// Lists the repairers, with a box to confirm being none of them. It goes at the end of a form, away
// from the name's suggestions.
pub view Repairers(
  repairers: [Person],
  subject: Str,
  name: Str,
  confirmed: Confirmation,
  on.confirm: Confirmation,
) {
  live who = Person.named(name)

  if repairers.is_empty() { return }
  <fieldset class="repairers">
    <legend>
      "{wording.capitalized(subject)} was repaired by "
      for place, repairer in repairers key place {
        if place > 0 { ", " }
        <q>{repairer.name}</q>
      }
    </legend>
    <label>
      <input
        type="checkbox"
        id={box_id}
        checked={confirmed.covers(@who, repairers)}
        on.change={on.confirm(confirmed.answered(@who, repairers, checked))}
      />
      "I’m not anyone named here"
    </label>
  </fieldset>
}

// Takes the keyboard to the box, if it has still to be ticked.
pub fn focus_if_needed(confirmed: Confirmation, who: Person, repairers: [Person]) {
  if not confirmed.covers(who, repairers) { Window.focus(box_id) }
}
