// Picks the wires that a repair worked on. Other files only see them as positions in the schedule.
import text_search
import widgets/combobox { MultiSelect, Option }
import ../rules/schedule { Schedule, Wire }
import ../rules/wording

pub const field_id: HtmlName = "worked-on"

// A line of the list. That leaves out a chosen wire, so a reminder stands in for one that's named
// again, or else Enter would pick another. Picking the reminder only clears the text.
type Line = wire | reminder

fn option_for(wire: Wire, line: Line) -> Option {
  title = wording.wire_title(wire)
  Option {
    value: "{line.name} {wire.label}",
    label: if line == :reminder { "{title} (already chosen)" } else { title },
  }
}

pub helper wire_choice(plan: Schedule, first: List<Size>) {
  // These are labels and not positions, since another tab can remove a wire until testing begins.
  var labels: List<Text> = first.map(wire => plan.wires[wire].label)
  pub var search = ""

  pub live wires: List<Size> =
    @labels.filter_map(label => plan.wires.find_where(wire => wire.label == label))

  live options = plan.wires.map(wire => option_for(wire, :wire))
  pub live chosen: List<Option> = @wires.map(wire => @options[wire])

  // Enter picks the first, so the wire that's named comes before those that mention it.
  pub live offered: List<Option> = {
    named = wording.wire_called(plan, @search)
    others = plan.positions()
      .filter(wire => wire != named and text_search.contains(@options[wire].label, @search))
      .map(wire => @options[wire])
    match named {
      some(wire) if @wires.has(wire) => [option_for(plan.wires[wire], :reminder)] + others
      some(wire) => [@options[wire]] + others
      none => others
    }
  }

  pub fn set_search(typed: Str) { @search = typed }

  pub fn choose(picked: [Option]) {
    @labels = plan.positions()
      .filter(wire => picked.has(@options[wire]))
      .map(wire => plan.wires[wire].label)
  }
}

pub view WirePicker(choice: wire_choice) {
  <div class="field">
    <label for={field_id}>"Wires worked on"</label>
    <MultiSelect
      id={field_id}
      chosen={choice.chosen}
      options={choice.offered}
      on.search={choice.set_search(value)}
      on.change={choice.choose(value)}
    />
  </div>
}
