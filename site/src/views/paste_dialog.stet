// Adds wires from rows that were copied out of a spreadsheet.
import ../rules/pasted { Paste }
import ./form_dialog { FormDialog }

pub view PasteDialog(on.add: Paste, on.close) {
  var text = ""
  var problem: Text? = none

  fn add() {
    found = pasted.parse(@text) catch line {
      @problem = "Line {line.number} needs a wire, a near terminal and a far terminal."
      return
    }

    if not found.wires.is_empty() { return on.add(found) }
    @problem = if found.heading is some(row) {
      "There are no wires in that. “{row}” was taken for a heading."
    } else {
      "There are no wires in that."
    }
  }

  <FormDialog
    title="Paste a schedule"
    accept="Add these wires"
    problem={@problem}
    on.submit={add()}
    on.input={@problem = none}
    on.close={on.close()}
  >
    <label>
      "Rows"
      <textarea
        aria-label="Rows"
        placeholder="1, A1, B1, Signal 4 red\n2, A2, B2, Signal 4 yellow"
        style.min-height="10rem"
        style.max-height="50vh"
        value={edit @text}
      ></textarea>
      <small>
        "The columns are the wire, its near terminal, its far terminal and its circuit."
      </small>
    </label>
  </FormDialog>
}
