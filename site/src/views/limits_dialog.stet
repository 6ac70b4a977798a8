// Changes a cable's length and limits.
import ../rules/cable { Cable }
import ../rules/limits { Limits }
import ../rules/log { WhyHigher }
import ../store
import ./cable_fields { LimitsFields }
import ./checker { BarWarning, CheckerName, RepairersBox, checker }
import ./form_dialog { FormDialog }

pub view LimitsDialog(id: Text, it: Cable, on.close) {
  var reason = ""

  // This is none until a test voltage has been typed.
  var volts: Int? = none
  var problem: Text? = none
  live corrector = checker(id, it, :setting_limits, first_name: store.tester(id))

  fn save(limits: Limits, why_higher: WhyHigher?) {
    // The form reads more spellings of a number than `to_int` does.
    @volts = limits.test_volts
    @problem = if limits == it.limits() { none } else { change_to(limits, why_higher) }
    if @problem is none { on.close() }
  }

  fn change_to(limits: Limits, why_higher: WhyHigher?) -> Text? {
    if it.entries.is_empty() {
      return store.change(id, saved => saved.set_first_limits(limits))
    }

    stamp = @corrector.stamp() else return "Say who is correcting the limits."
    why = copy @reason
    @corrector.enter(
      (saved, confirmed) => saved.correct_limits(
        limits,
        stamp,
        why.trim(),
        confirmed: confirmed,
        why_higher: why_higher,
      )
    )
  }

  // allow(unchecked-edit): A field that isn't typed in follows another tab's change.
  <FormDialog
    title="Length and limits"
    accept="Save"
    problem={@problem}
    on.submit={save(form)}
    on.close={on.close()}
  >
    <LimitsFields limits={it.limits()} on.volts={@volts = value.replace(",", "").trim().to_int()}/>
    if @volts is some(typed) and it.needs_choice(typed) {
      <VoltageChoice on.choose={@problem = none}/>
    }
    if not it.entries.is_empty() {
      <p class="alert warning">
        "Every result will be judged again, and the certificate will show this change."
        if it.signer() is not none { " It will have to be signed again." }
      </p>
      <CheckerName it={it} person={@corrector}/>
      <BarWarning person={@corrector}/>
      <label>"Note" <input placeholder="Why they’re changing" value={edit @reason}/></label>
      <RepairersBox person={@corrector} on.change={@problem = none}/>
    }
  </FormDialog>
}

// Neither is picked in advance, since a wrong guess would certify readings at a voltage that they
// weren't taken at, or throw good ones away.
view VoltageChoice(on.choose) {
  <fieldset class="stack" style.gap="0.4rem" on.change={on.choose()}>
    <legend>"Why is the test voltage going up?"</legend>
    for why in WhyHigher.all {
      <label><input type="radio" name="why_higher" value={why.name}/>{choice(why)}</label>
    }
  </fieldset>
}

table choice(why: WhyHigher) -> Str {
  :setup_was_wrong     => "The setup was wrong, and the insulation readings were taken at the new voltage. The results stand."
  :requirement_changed => "The requirement has changed. No insulation result so far can pass again, but continuity stands."
}
