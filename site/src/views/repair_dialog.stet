// Records a repair, having first shown which tests it will reopen.
import text_search
import widgets/combobox { MultiSelect, Option }
import ../rules/cable { Cable }
import ../rules/schedule { Schedule }
import ../rules/survey { Survey }
import ../rules/wording
import ../store
import ./form_dialog { FormDialog }
import ./name_field { NameField }

// What the dialog starts out with.
pub data Proposal { wires: List<Size> = [], work: Text = "" }

// `on.record` gets the wires that were reopened.
pub view RepairDialog(
  id: Text,
  it: Cable,
  now: Survey,
  proposal: Proposal,
  on.record: List<Size>,
  on.close,
) {
  // These are labels and not positions, since another tab can remove a wire until testing begins.
  var chosen: List<Text> = proposal.wires.map(wire => now.schedule.wires[wire].label)
  var search = ""
  var work = proposal.work

  // This starts blank, since the tester is often not the one who made the repair.
  var repairer = ""
  var problem: Text? = none
  live worked_on: List<Size> =
    @chosen.filter_map(label => now.schedule.wires.find_where(wire => wire.label == label))
  live reopened = now.disturbed_by(@worked_on)

  fn record() {
    stamp = store.stamp(@repairer) else {
      @problem = "Say who made the repair."
      return Window.focus("repairer")
    }

    if not @search.is_blank() {
      @problem = "Pick “{@search.trim()}” from the list of wires, or clear it."
      return Window.focus("worked-on")
    }

    (wires, account, affected) = (copy @worked_on, copy @work, copy @reopened)
    @problem = store.change(id, saved => saved.record_repair(wires, stamp, account.trim()))
    if @problem is none { on.record(affected) }
  }

  <FormDialog
    title="Record a repair"
    accept="Record repair"
    problem={@problem}
    on.submit={record()}
    on.input={@problem = none}
    on.close={on.close()}
  >
    <NameField
      label="Repaired by"
      id="repairer"
      it={it}
      name={@repairer}
      on.input={@repairer = value}
    />
    <WirePicker
      plan={now.schedule}
      wires={@worked_on}
      search={edit @search}
      on.change={@chosen = value}
    />
    <label>"What was done" <textarea value={edit @work}></textarea></label>
    if not @reopened.is_empty() {
      <p class="alert warning reopens">
        "This reopens {wording.wires_named(now.schedule, @reopened)}, for someone else to test."
        if @reopened.size > @worked_on.size { " That includes the others on the same terminals." }
        if it.signer() is not none { " It also takes the signature off the certificate." }
      </p>
    }
  </FormDialog>
}

// `on.change` gets the chosen wires' labels.
view WirePicker(plan: Schedule, wires: [Size], edit search: Text, on.change: List<Text>) {
  live options =
    plan.wires.map(wire => Option { value: wire.label, label: wording.wire_title(wire) })

  // Enter picks the first, so the wire that's named comes before those that mention it.
  live offered: List<Option> = {
    named = wording.wire_called(plan, @search)
    others = plan.positions()
      .filter(wire => wire != named and text_search.contains(@options[wire].label, @search))
      .map(wire => @options[wire])
    match named {
      some(wire) if wires.has(wire) => [already_chosen(@options[wire])] + others
      some(wire) => [@options[wire]] + others
      none => others
    }
  }

  <div class="field">
    <label for="worked-on">"Wires worked on"</label>
    <MultiSelect
      id="worked-on"
      chosen={wires.filter_map(wire => @options.get(wire))}
      options={@offered}
      on.search={@search = value}
      on.change={on.change(
        @options.filter(option => value.has(option)).map(option => option.value)
      )}
    />
  </div>
}

// The list leaves out a chosen wire, so this takes its place. It's no wire's option, so picking it
// only clears the text.
fn already_chosen(wire: Option) -> Option {
  Option { value: "", label: "{wire.label} (already chosen)" }
}
