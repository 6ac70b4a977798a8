// Each wire's standing, with the current parts that it rests on.
import fields
import locale
import extra/data_table
import ../rules/authors
import ../rules/cable { Cable }
import ../rules/log { Stamp }
import ../rules/reading { Part }
import ../rules/survey { Standing, Survey }
import ../rules/wording
import ./badges

// Each part has its readings in words, or is empty if it's missing.
data Row {
  wire: Size,
  label: Text,
  circuit: Text,
  intended: Text,
  continuity: List<Text>,
  insulation: List<Text>,
  standing: Standing,
}

Row is fields.Fields

fn row_for(now: Survey, position: Size) -> Row {
  wire = now.schedule.wires[position]
  Row {
    wire: position,
    label: wire.label,
    circuit: wire.circuit,
    intended: "{wire.near.name()}\u{a0}→\u{a0}{wire.far.name()}",
    continuity: now.continuity(position).map(wording.continuity_part) else [],
    insulation: now.insulation(position).map(wording.insulation_part) else [],
    standing: now.standing(position),
  }
}

pub view ResultsTable(it: Cable, now: Survey) {
  live rows = now.schedule.positions().map(wire => row_for(now, wire))
  live columns = [
    data_table.column("label", "Wire", sortable: false, cell_class: "wrap"),
    data_table.column("intended", "Schedule", sortable: false),
    data_table.column("continuity", "Continuity", sortable: false, cell_class: "wrap"),
    data_table.column("insulation", "Insulation", sortable: false, cell_class: "wrap"),
    data_table.column("standing", "Result", sortable: false, cell_class: "card-top"),
  ]
  live on_one_page = data_table.Query { page_size: max(1, @rows.size) }
  live table = data_table.table(@rows, row => row.label, @columns, @on_one_page)

  <data_table.Table table={@table} label="Results">
    view cell(row, field) {
      match field {
        "label" => <span><b>{row.label}</b>" {row.circuit}"</span>
        "continuity" => <PartCell
          readings={row.continuity}
          stamp={stamp_of(it, row.wire, :continuity)}
        />
        "insulation" => <PartCell
          readings={row.insulation}
          stamp={stamp_of(it, row.wire, :insulation)}
          is_outdated={now.is_outdated[row.wire]}
        />
        "standing" => <badges.StandingBadge standing={row.standing}/>
        else => "{@table.cell_text(row, field)}"
      }
    }
  </data_table.Table>
}

// Returns who recorded a wire's current part, and when.
fn stamp_of(it: Cable, wire: Size, part: Part) -> Stamp? {
  at = try log.latest(it.entries, wire, part)
  if it.entries[at].event is not :test(_) { return none }
  Stamp { ..it.entries[at].stamp, by: authors.shown(it.entries, at) }
}

view PartCell(readings: [Text], stamp: Stamp?, is_outdated: Bool = false) {
  if stamp is some(recorded) {
    <div class="part">
      if is_outdated { <b>"Outdated "</b> }
      for place, phrase in readings key place {
        <span>
          {phrase} if place + 1 < readings.size { "," }
        </span>" "
      }
      <small class="muted">
        "{recorded.by.name}, "<span>{locale.date_time(recorded.at)}</span>
      </small>
    </div>
  } else {
    <em class="part muted">"Missing"</em>
  }
}
