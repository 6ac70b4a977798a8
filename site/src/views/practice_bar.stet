// Says how to use the practice cable, and can do its routine tests.
import widgets/dialog
import widgets/toasts
import ../rules/authors
import ../rules/barring
import ../rules/cable { Cable }
import ../rules/practice
import ../rules/survey { Survey }
import ../rules/wording
import ../store

pub view PracticeBar(id: Text, it: Cable, now: Survey) {
  action test_the_rest() {
    skip if running

    stamp =
      store.stamp(store.tester(id)) else return toasts.show("Say who is testing.", kind: :warning)
    repairers = authors.repairers_of(it.entries, now.due_wires())
    is_barred = now.due_wires().any(wire => barring.is_barred_from_wire(it.entries, stamp.by, wire))
    if not is_barred and not store.confirmation(id).covers(stamp.by, repairers) {
      names = wording.listed(repairers.map(repairer => "“{repairer.name}”"))
      if not await dialog.confirm(
        "These wires were repaired by {names}",
        accept: "I’m none of them",
      ) {
        return
      }

      store.set_confirmation(id, store.confirmation(id).answered(stamp.by, repairers, true))
    }

    confirmed = store.confirmation(id)
    refusal = store.change(id, saved => practice.test_due_wires(edit saved, stamp, confirmed))
    if refusal is some(message) { toasts.show(message, kind: :warning) }
  }

  <aside class="alert primary practice">
    <span>
      <b>"Practice. "</b>
      "Press Read meter to measure a wire. Record a repair for each fault, and the meter will show it mended."
    </span>
    <button class="small" disabled={now.due_wires().is_empty()} on.click={test_the_rest()}>
      "Test the rest for me"
    </button>
  </aside>
}
