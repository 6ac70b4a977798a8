// The wiring schedule, which is edited like a spreadsheet until the first result is recorded.
import browser
import fields
import icons { Icon }
import extra/data_table
import extra/data_table/clipboard_text
import extra/data_table/grid
import widgets/toasts
import ../rules/cable { Cable }
import ../rules/schedule { Label, Schedule, Wire }
import ../rules/terminal
import ../store
import ./add_wires { AddWires }
import ./schedule_checks { ScheduleChecks }

type TerminalName = Text
  where terminal.parse(it) is not none, "must be a terminal, such as B7 or TB2-14"

data Row { position: Size, label: Label, circuit: Text, near: TerminalName, far: TerminalName }
Row is fields.Fields

fn row_for(plan: Schedule, position: Size) -> Row {
  Wire { label, circuit, near, far } = plan.wires[position]
  Row { position, label, circuit, near: near.name(), far: far.name() }
}

// A bare number stays on the row that the terminal was on.
fn edited(wire: Wire, row: Row) -> Wire {
  near = terminal.parse(row.near, wire.near.row) else panic("the row's type checks its terminals")
  far = terminal.parse(row.far, wire.far.row) else panic("the row's type checks its terminals")
  Wire { label: row.label.trim(), circuit: row.circuit.trim(), near, far }
}

// The grid reads two ditto marks as the quotes round one cell, which swallows the rows between
// them.
fn joins_lines(pasted: Str) -> Bool {
  clipboard_text.read(pasted).any(cells => cells.any(cell => cell.has('\n')))
}

pub view ScheduleEditor(id: Text, it: Cable, on.done) {
  live plan = it.schedule
  live is_open = it.entries.is_empty()
  live rows = @plan.positions().map(position => row_for(@plan, position))
  live columns = [
    data_table.column("label", "Wire", sortable: false, width: 80),
    data_table.column("near", "Near terminal", sortable: false, width: 130),
    data_table.column("far", "Far terminal", sortable: false, width: 130),
    data_table.column("circuit", "Circuit", sortable: false),
  ]
  live table = data_table.table(
    @rows,
    row => "{row.position}",
    @columns,
    is_paged: false,
    selectable: @is_open,
  )
  live cursor = grid.cursor(@table, can_edit: (_, _) => @is_open, on.edit: apply(value))

  // The wires that any ticks and any unfinished edit were made on.
  var known_wires = it.schedule.wires

  // Those only know a wire by its position, so they go if it could now be another wire's.
  task drop_ticks_and_edit {
    restart on @plan.wires

    if @plan.wires.size < @known_wires.size or @plan.wires[..@known_wires.size] != @known_wires {
      @table.clear_selection()
      if @cursor.editing is not none { @cursor.cancel() }
    }

    @known_wires = @plan.wires
  }

  fn save(next: Schedule) {
    if store.change(id, saved => saved.set_schedule(next)) is some(refusal) {
      toasts.show(refusal, kind: :error)
    }
  }

  fn apply(edits: [grid.Edit<Row>]) {
    var wires = @plan.wires
    for change in edits {
      if edit wires.get(change.after.position) is some(wire) { wire = edited(wire, change.after) }
    }

    // An edit leaves each wire where it was.
    @known_wires = wires
    save(@plan.with_wires(wires))
  }

  // This has to hear a paste before the grid does. One into a cell's own field is just typing.
  fn check_paste(paste: ClipboardEvent) {
    if not @is_open or paste.target?.as<Element>()?.id == @cursor.editor_id { return }
    if not joins_lines(paste.clipboard_data?.get_data("text/plain") else return) { return }
    paste.prevent_default()
    paste.stop_propagation()
    toasts.show(
      "Nothing was pasted, since quotes would join two of its lines. Write out any ditto marks, and keep each cell to one line.",
      kind: :error,
      duration: 10s,
    )
  }

  fn remove_selected() {
    ticked = @table.selected_rows().map(row => row.position)
    kept = @plan.positions().filter(position => not ticked.has(position))
    save(@plan.with_wires(kept.map(position => @plan.wires[position])))
  }

  <section class="card stack">
    <header>
      <h2>
        "Wiring schedule " <small class="muted">{@rows.size.with_noun("wire", "wires")}</small>
      </h2>
      if @is_open and not @table.selected.is_empty() {
        <button class="danger" on.click={remove_selected()}>
          "Remove {@table.selected.size.with_noun("wire", "wires")}"
        </button>
      }
      if @is_open {
        <button class="primary" disabled={not @plan.is_ready()} on.click={on.done()}>
          "Start testing"<Icon name={icons.arrow_right}/>
        </button>
      }
    </header>
    if @is_open {
      <AddWires
        plan={@plan}
        on.add={save(@plan.with_wires(@plan.wires + value))}
        on.leave_out={store.add_heading(id, value)}
      />
      for row in store.headings(id) key row {
        <Heading row={row} on.dismiss={store.dismiss_heading(id, row)}/>
      }
    }
    <ScheduleChecks plan={@plan} is_open={@is_open} on.change={save(value)}/>
    <grid.Grid
      table={@table}
      cursor={@cursor}
      label="Wiring schedule"
      empty="No wires yet. Add a run of them above."
      style.max-height="65vh"
      on.mount={element.on_paste(paste => check_paste(paste), capture: true)}
    />
    <small class="muted">
      if @is_open {
        "Double-click a cell, or just type, to change it. The first result locks the schedule."
      } else {
        "The schedule is locked, since results have been recorded against it. To revise it, copy the setup to a new cable."
      }
    </small>
  </section>
}

view Heading(row: Str, on.dismiss) {
  <p class="alert warning left-out" role="alert">
    <span>
      <q>{row}</q>
      " has no digits, so it was taken for a heading and left out. If it’s a wire, add it with numbered terminals."
    </span>
    <button class="small" aria-label="Dismiss “{row}”" on.click={on.dismiss()}>"Dismiss"</button>
  </p>
}
