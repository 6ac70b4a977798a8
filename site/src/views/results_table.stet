// Each wire's standing, with the readings that it rests on.
import fields
import locale
import extra/data_table
import ../rules/cable { Cable }
import ../rules/log
import ../rules/survey { Standing, Survey }
import ../rules/wording
import ./badges

data Row {
  label: Text,
  circuit: Text,
  intended: Text,
  standing: Standing,
  found: Text = "",
  resistance: Text = "",
  to_ground: Text = "",
  to_wires: Text = "",
  by: Text = "",
  at: Moment? = none,
}

Row is fields.Fields

fn row_for(it: Cable, now: Survey, position: Size) -> Row {
  wire = now.schedule.wires[position]
  intended = "{wire.near.name()}\u{a0}→\u{a0}{wire.far.name()}"
  row = Row { label: wire.label, circuit: wire.circuit, intended, standing: now.standing(position) }
  measured = now.continuity(position) else return row
  values = now.insulation(position) else return row
  stamp =
    it.entries[log.latest_of_any(it.entries, position) else panic("a reading is in the log")].stamp
  Row {
    ..row,
    found: wording.terminals(measured.found),
    resistance: if measured.resistance is some(ohms) { "{ohms}" } else { "open" },
    to_ground: wording.megohms(values.to_ground),
    to_wires: wording.megohms(values.to_wires),
    by: stamp.by.name,
    at: stamp.at,
  }
}

pub view ResultsTable(it: Cable, now: Survey) {
  live rows = now.schedule.positions().map(wire => row_for(it, now, wire))
  live columns = [
    data_table.column("label", "Wire", sortable: false, cell_class: "wrap"),
    data_table.column("intended", "Schedule", sortable: false),
    data_table.column("found", "Found at", sortable: false),
    data_table.column("resistance", "Wire Ω", sortable: false, numeric: true),
    data_table.column("to_ground", "Ground MΩ", sortable: false, numeric: true),
    data_table.column("to_wires", "Others MΩ", sortable: false, numeric: true),
    data_table.column("by", "Tested by", sortable: false, cell_class: "wrap"),
    data_table.column("standing", "Result", sortable: false, cell_class: "card-top"),
  ]
  live on_one_page = data_table.Query { page_size: max(1, @rows.size) }
  live table = data_table.table(@rows, row => row.label, @columns, @on_one_page)

  <data_table.Table table={@table} label="Results">
    view cell(row, field) {
      match field {
        "label" => <span><b>{row.label}</b>" {row.circuit}"</span>
        "by" => if row.at is some(at) {
          <span>"{row.by} "<small class="muted">{locale.moment_date(at)}</small></span>
        }
        "standing" => <badges.StandingBadge standing={row.standing}/>
        else => "{@table.cell_text(row, field)}"
      }
    }
  </data_table.Table>
}
