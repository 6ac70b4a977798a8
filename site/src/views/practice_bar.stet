// Says how to use the practice cable, and can do its routine tests.
import widgets/toasts
import ../rules/practice
import ../rules/survey { Survey }
import ../store

pub view PracticeBar(id: Text, now: Survey) {
  fn test_the_rest() {
    stamp =
      store.stamp(store.tester(id)) else return toasts.show("Say who is testing.", kind: :warning)
    refusal = store.change(id, saved => practice.test_open_wires(edit saved, stamp))
    if refusal is some(message) { toasts.show(message, kind: :warning) }
  }

  <aside class="alert primary practice">
    <span>
      <b>"Practice. "</b>
      "Press Read meter to measure a wire. Record a repair for each fault, and the meter will show it mended."
    </span>
    <button class="small" disabled={now.open_wires().is_empty()} on.click={test_the_rest()}>
      "Test the rest for me"
    </button>
  </aside>
}
