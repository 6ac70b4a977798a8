// Changes a cable's length and limits. They're simply set until testing begins, and are corrected
// after that. It's one dialog, so that what's typed stays if another tab begins the testing.
import ../rules/cable { Cable }
import ../rules/limits { Limits }
import ../rules/log { WhyHigher }
import ../store
import ./cable_fields { LimitsFields }
import ./form_dialog { FormDialog }
import ./correction_fields { CorrectionFields, limits_correction }

pub view LimitsDialog(id: Text, it: Cable, on.close) {
  var problem: Text? = none
  live correction = limits_correction(id, it)

  fn save(limits: Limits, why_higher: WhyHigher?) {
    @problem = if limits == it.limits() {
      none
    } else if it.entries.is_empty() {
      store.change(id, saved => saved.set_first_limits(limits))
    } else {
      @correction.record(limits, why_higher)
    }

    if @problem is none { on.close() }
  }

  // allow(unchecked-edit): A field that isn't typed in follows another tab's change.
  <FormDialog
    title="Length and limits"
    accept="Save"
    problem={@problem}
    on.submit={save(form)}
    on.close={on.close()}
  >
    <LimitsFields limits={it.limits()} on.volts={@correction.propose_volts(value)}/>
    if not it.entries.is_empty() {
      <CorrectionFields it={it} correction={@correction} on.answer={@problem = none}/>
    }
  </FormDialog>
}
