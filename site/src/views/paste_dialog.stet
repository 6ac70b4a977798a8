// Adds wires from rows that were copied out of a spreadsheet.
import ../rules/pasted
import ../rules/schedule { Wire }
import ./form_dialog { FormDialog }

pub view PasteDialog(on.add: List<Wire>, on.close) {
  var text = ""
  var problem: Text? = none

  fn add() {
    wires = pasted.wires(@text) catch line {
      @problem = "Line {line.number} needs a wire, a near terminal and a far terminal."
      return
    }

    if wires.is_empty() { @problem = "There are no wires in that." } else { on.add(wires) }
  }

  <FormDialog
    title="Paste a schedule"
    accept="Add these wires"
    problem={@problem}
    on.submit={add()}
    on.input={@problem = none}
    on.close={on.close()}
  >
    <label>
      "Rows"
      <textarea
        aria-label="Rows"
        placeholder="1, A1, B1, Signal 4 red\n2, A2, B2, Signal 4 yellow"
        style.min-height="10rem"
        style.max-height="50vh"
        value={edit @text}
      ></textarea>
      <small>
        "The columns are the wire, its near terminal, its far terminal and its circuit."
      </small>
    </label>
  </FormDialog>
}
