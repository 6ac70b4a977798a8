// Records a repair, having first shown which tests it will reopen.
import ../rules/cable { Cable }
import ../rules/survey { Survey }
import ../rules/wording
import ../store
import ./form_dialog { FormDialog }
import ./name_field { NameField }
import ./wire_picker { WirePicker, wire_choice }

// What the dialog starts out with.
pub data Proposal { wires: List<Size> = [], work: Text = "" }

// `on.record` gets the wires that were reopened.
pub view RepairDialog(
  id: Text,
  it: Cable,
  now: Survey,
  proposal: Proposal,
  on.record: List<Size>,
  on.close,
) {
  var work = proposal.work

  // This starts blank, since the tester is often not the one who made the repair.
  var repairer = ""
  var problem: Text? = none
  live worked_on = wire_choice(now.schedule, proposal.wires)
  live reopened = now.disturbed_by(@worked_on.wires)

  fn record() {
    stamp = store.stamp(@repairer) else {
      @problem = "Say who made the repair."
      return Window.focus("repairer")
    }

    if not @worked_on.search.is_blank() {
      @problem = "Pick “{@worked_on.search.trim()}” from the list of wires, or clear it."
      return Window.focus(wire_picker.field_id)
    }

    (wires, account, affected) = (copy @worked_on.wires, copy @work, copy @reopened)
    @problem = store.change(id, saved => saved.record_repair(wires, stamp, account.trim()))
    if @problem is none { on.record(affected) }
  }

  <FormDialog
    title="Record a repair"
    accept="Record repair"
    problem={@problem}
    on.submit={record()}
    on.input={@problem = none}
    on.close={on.close()}
  >
    <NameField
      label="Repaired by"
      id="repairer"
      it={it}
      name={@repairer}
      on.input={@repairer = value}
    />
    <WirePicker choice={@worked_on}/>
    <label>"What was done" <textarea value={edit @work}></textarea></label>
    if not @reopened.is_empty() {
      <p class="alert warning reopens">
        "This reopens {wording.wires_named(now.schedule, @reopened)}, for someone else to test."
        if @reopened.size > @worked_on.wires.size {
          " That includes the others on the same terminals."
        }
        if it.signer() is not none { " It also takes the signature off the certificate." }
      </p>
    }
  </FormDialog>
}
