// Adds wires to the schedule, as a run on consecutive terminals or from a spreadsheet.
import ../rules/schedule { End, Schedule, Wire }
import ../rules/terminal
import ./paste_dialog { PasteDialog }

// This only catches a slip of the finger. A larger cable can have several runs.
const longest_run = 200

fn next_terminal(wires: [Wire], end: End, otherwise: Str) -> Text {
  last = wires.last() else return otherwise
  last.post(end).terminal.along(1)?.name() else ""
}

// `on.leave_out` gets a pasted row that was taken for a heading.
pub view AddWires(plan: Schedule, on.add: List<Wire>, on.leave_out: Text) {
  var count = if plan.wires.is_empty() { "12" } else { "1" }
  var near = next_terminal(plan.wires, :near, "A1")
  var far = next_terminal(plan.wires, :far, "B1")
  var is_pasting = false
  var problem: Text? = none

  fn add() {
    size = @count.trim().to_int() else 0
    if not (1 <= size <= longest_run) {
      @problem = "Add from 1 to {longest_run} wires at a time."
    } else if terminal.parse(@near) is some(from)
        and terminal.parse(@far) is some(to)
        and plan.next_run(size, from, to) is some(run) {
      (@count, @near, @far) = ("1", next_terminal(run, :near, ""), next_terminal(run, :far, ""))
      on.add(run)
    } else {
      @problem = "Give the first terminal at each end, such as A1 or TB2-14."
    }
  }

  <form aria-label="Add a run of wires" on.submit={add()} on.input={@problem = none}>
    <label>"How many" <input inputmode="numeric" value={edit @count}/></label>
    <label>"First near" <input autocapitalize="characters" value={edit @near}/></label>
    <label>"First far" <input autocapitalize="characters" value={edit @far}/></label>
    <button>"Add wires"</button>
    <button type="button" class="ghost" on.click={@is_pasting = true}>
      "Paste from a spreadsheet"
    </button>
  </form>
  if @is_pasting {
    <PasteDialog
      on.add={
        @is_pasting = false
        if value.heading is some(row) { on.leave_out(row) }
        on.add(value.wires)
      }
      on.close={@is_pasting = false}
    />
  }
  if @problem is some(message) { <p class="alert danger" role="alert">{message}</p> }
}
