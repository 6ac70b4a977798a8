// What's settled before testing: the details, the limits and the wiring schedule.
import ../rules/cable { Cable }
import ./details_dialog { DetailsDialog }
import ./facts { DetailsList, LimitsList }
import ./limits_dialog { LimitsDialog }
import ./schedule_editor { ScheduleEditor }

type Editing = nothing | details | limits

pub view Setup(id: Text, it: Cable, on.done) {
  var editing = Editing.nothing

  <div class="setup">
    <div class="stack">
      <section class="card">
        <header>
          <h2>"Details"</h2>
          if it.signer() is none {
            <button class="small" aria-label="Edit details" on.click={@editing = :details}>
              "Edit"
            </button>
          }
        </header>
        <DetailsList details={it.details}/>
      </section>
      <section class="card">
        <header>
          <h2>"Length and limits"</h2>
          <button class="small" aria-label="Edit limits" on.click={@editing = :limits}>
            "Edit"
          </button>
        </header>
        <LimitsList limits={it.limits()}/>
      </section>
    </div>
    <ScheduleEditor id={id} it={it} on.done={on.done()}/>
  </div>
  match @editing {
    :details => <DetailsDialog id={id} it={it} on.close={@editing = :nothing}/>
    :limits => <LimitsDialog id={id} it={it} on.close={@editing = :nothing}/>
    :nothing => {}
  }
}
