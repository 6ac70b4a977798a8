// Starts a cable from its details and its limits. Its schedule comes next.
import router
import ../rules/cable { Cable, Details }
import ../rules/limits { Limits }
import ../store
import ./cable_fields { DetailsFields, LimitsFields }
import ./form_dialog { FormDialog }

pub view NewCableDialog(on.close) {
  fn create(details: Details, limits: Limits) {
    id = store.add(Cable(details, limits))
    router.push("/?cable={id}&step=setup")
  }

  <FormDialog
    title="New cable"
    accept="Create cable"
    problem={none}
    on.submit={create(form)}
    on.close={on.close()}
  >
    <DetailsFields details={none}/>
    <h3>"Limits " <small class="muted">"Check these against your project’s."</small></h3>
    <LimitsFields limits={none}/>
  </FormDialog>
}
