// Changes a cable's details.
import ../rules/cable { Cable, Details }
import ../store
import ./cable_fields { DetailsFields }
import ./form_dialog { FormDialog }

pub view DetailsDialog(id: Text, it: Cable, on.close) {
  var problem: Text? = none

  fn save(details: Details) {
    @problem = store.change(id, saved => saved.set_details(details))
    if @problem is none { on.close() }
  }

  // allow(unchecked-edit): A field that isn't typed in follows another tab's change.
  <FormDialog
    title="Cable details"
    accept="Save"
    problem={@problem}
    on.submit={save(form)}
    on.close={on.close()}
  >
    <DetailsFields details={it.details}/>
  </FormDialog>
}
