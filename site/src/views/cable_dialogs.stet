// The dialogs that change a cable's details and its limits.
import ../rules/cable { Cable, Details }
import ../rules/limits { Limits }
import ../store
import ./cable_fields { DetailsFields, LimitsFields }
import ./form_dialog { FormDialog }
import ./name_field { NameField }

pub view DetailsDialog(id: Text, it: Cable, on.close) {
  var problem: Text? = none

  fn save(details: Details) {
    @problem = store.change(id, saved => saved.set_details(details))
    if @problem is none { on.close() }
  }

  // allow(unchecked-edit): A field that isn't typed in follows another tab's change.
  <FormDialog
    title="Cable details"
    accept="Save"
    problem={@problem}
    on.submit={save(form)}
    on.close={on.close()}
  >
    <DetailsFields details={it.details}/>
  </FormDialog>
}

pub view LimitsDialog(id: Text, it: Cable, on.close) {
  var name = store.tester(id)
  var reason = ""
  var problem: Text? = none

  fn save(limits: Limits) {
    @problem = if limits == it.limits() { none } else { change_to(limits) }
    if @problem is none { on.close() }
  }

  fn change_to(limits: Limits) -> Text? {
    if it.entries.is_empty() {
      return store.change(id, saved => saved.set_first_limits(limits))
    }

    stamp = store.stamp(@name) else return "Say who is correcting the limits."
    why = copy @reason
    store.change(id, saved => saved.correct_limits(limits, stamp, why.trim()))
  }

  // allow(unchecked-edit): A field that isn't typed in follows another tab's change.
  <FormDialog
    title="Length and limits"
    accept="Save"
    problem={@problem}
    on.submit={save(form)}
    on.close={on.close()}
  >
    <LimitsFields limits={it.limits()}/>
    if not it.entries.is_empty() {
      <p class="alert warning">
        "Every result will be judged again, and the certificate will show this change."
        if it.signer() is not none { " It will have to be signed again." }
      </p>
      <NameField label="Corrected by" id="corrector" it={it} name={@name} on.input={@name = value}/>
      <label>"Note" <input placeholder="Why they’re changing" value={edit @reason}/></label>
    }
  </FormDialog>
}
