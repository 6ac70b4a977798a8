// The dialogs that change a cable's details and its limits.
import ../rules/cable { Cable, Details }
import ../rules/confirmation { Confirmation }
import ../rules/limits { Limits }
import ../rules/log
import ../store
import ./cable_fields { DetailsFields, LimitsFields }
import ./form_dialog { FormDialog }
import ./name_field { NameField }
import ./repairers { CloseName, Repairers, focus_if_needed }

pub view DetailsDialog(id: Text, it: Cable, on.close) {
  var problem: Text? = none

  fn save(details: Details) {
    @problem = store.change(id, saved => saved.set_details(details))
    if @problem is none { on.close() }
  }

  // allow(unchecked-edit): A field that isn't typed in follows another tab's change.
  <FormDialog
    title="Cable details"
    accept="Save"
    problem={@problem}
    on.submit={save(form)}
    on.close={on.close()}
  >
    <DetailsFields details={it.details}/>
  </FormDialog>
}

pub view LimitsDialog(id: Text, it: Cable, on.close) {
  var name = store.tester(id)
  var confirmed = Confirmation {}
  var reason = ""
  var problem: Text? = none
  live repaired_by = log.repairers(it.entries)

  fn save(limits: Limits) {
    @problem = if limits == it.limits() { none } else { change_to(limits) }
    if @problem is none { on.close() }
  }

  fn change_to(limits: Limits) -> Text? {
    if it.entries.is_empty() {
      return store.change(id, saved => saved.set_first_limits(limits))
    }

    stamp = store.stamp(@name) else return "Say who is correcting the limits."
    (why, said) = (copy @reason, copy @confirmed)
    focus_if_needed(said, stamp.by, @repaired_by)
    store.change(id, saved => saved.correct_limits(limits, stamp, why.trim(), confirmed: said))
  }

  // allow(unchecked-edit): A field that isn't typed in follows another tab's change.
  <FormDialog
    title="Length and limits"
    accept="Save"
    problem={@problem}
    on.submit={save(form)}
    on.close={on.close()}
  >
    <LimitsFields limits={it.limits()}/>
    if not it.entries.is_empty() {
      <p class="alert warning">
        "Every result will be judged again, and the certificate will show this change."
        if it.signer() is not none { " It will have to be signed again." }
      </p>
      <NameField
        label="Corrected by"
        id="corrector"
        it={it}
        name={@name}
        on.input={(@name, @confirmed) = (value, Confirmation {})}
      />
      <CloseName
        repairers={@repaired_by}
        subject="this cable"
        job="correct its limits"
        name={@name}
      />
      <label>"Note" <input placeholder="Why they’re changing" value={edit @reason}/></label>
      <Repairers
        repairers={@repaired_by}
        subject="this cable"
        name={@name}
        confirmed={@confirmed}
        on.confirm={(@confirmed, @problem) = (value, none)}
      />
    }
  </FormDialog>
}
