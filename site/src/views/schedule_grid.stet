// The schedule's wires in a grid, which is edited like a spreadsheet.
import browser
import fields
import extra/data_table
import extra/data_table/grid
import ../rules/schedule { Label, Schedule, Wire }
import ../rules/terminal
import ./paste_guard

type TerminalName = Text
  where terminal.parse(it) is not none, "must be a terminal, such as B7 or TB2-14"

data Row { position: Size, label: Label, circuit: Text, near: TerminalName, far: TerminalName }
Row is fields.Fields

fn row_for(plan: Schedule, position: Size) -> Row {
  Wire { label, circuit, near, far } = plan.wires[position]
  Row { position, label, circuit, near: near.name(), far: far.name() }
}

// A bare number stays on the row that the terminal was on.
fn edited(wire: Wire, row: Row) -> Wire {
  near = terminal.parse(row.near, wire.near.row) else panic("the row's type checks its terminals")
  far = terminal.parse(row.far, wire.far.row) else panic("the row's type checks its terminals")
  Wire { label: row.label.trim(), circuit: row.circuit.trim(), near, far }
}

// `on.change` gets all of the wires, as an edit or a removal leaves them.
pub helper wire_grid(plan: Schedule, can_edit: Bool, on.change: List<Wire>) {
  live rows = plan.positions().map(position => row_for(plan, position))

  live columns = [
    data_table.column("label", "Wire", sortable: false, width: 80),
    data_table.column("near", "Near terminal", sortable: false, width: 130),
    data_table.column("far", "Far terminal", sortable: false, width: 130),
    data_table.column("circuit", "Circuit", sortable: false),
  ]

  pub live table = data_table.table(
    @rows,
    row => "{row.position}",
    @columns,
    is_paged: false,
    selectable: can_edit,
  )

  pub live cursor = grid.cursor(@table, can_edit: (_, _) => can_edit, on.edit: apply(value))

  var last_wires = plan.wires

  // The wires as an edit here has left them, until they come back in `plan`.
  var own_edit: List<Wire>? = none

  // Ticks and an unfinished edit only know a wire by its position, so they go if that could now be
  // another wire's. An edit here leaves each wire where it was, and so does adding more.
  task drop_ticks_and_edit {
    restart on plan.wires

    known = @own_edit.take() else copy @last_wires
    if plan.wires.size < known.size or plan.wires[..known.size] != known {
      @table.clear_selection()
      if @cursor.editing is not none { @cursor.cancel() }
    }

    @last_wires = plan.wires
  }

  fn apply(edits: [grid.Edit<Row>]) {
    var wires = plan.wires
    for change in edits {
      if edit wires.get(change.after.position) is some(wire) { wire = edited(wire, change.after) }
    }

    @own_edit = wires
    on.change(wires)
  }

  pub fn remove_ticked() {
    ticked = @table.selected_rows().map(row => row.position)
    kept = plan.positions().filter(position => not ticked.has(position))
    on.change(kept.map(position => plan.wires[position]))
  }

  pub fn check_paste(paste: ClipboardEvent) {
    if can_edit { paste_guard.refuse_joined_lines(paste, @cursor.editor_id) }
  }
}

pub view RemoveTicked(wires: wire_grid) {
  if wires.table.selected.is_empty() { return }
  <button class="danger" on.click={wires.remove_ticked()}>
    "Remove {wires.table.selected.size.with_noun("wire", "wires")}"
  </button>
}

pub view ScheduleGrid(wires: wire_grid) {
  <grid.Grid
    table={wires.table}
    cursor={wires.cursor}
    label="Wiring schedule"
    empty="No wires yet. Add a run of them above."
    style.max-height="65vh"
    on.mount={element.on_paste(paste => wires.check_paste(paste), capture: true)}
  />
}
