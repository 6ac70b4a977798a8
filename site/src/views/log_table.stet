// Entries of the log as a table, for the history and the certificate.
import fields
import icons { Icon }
import locale
import extra/data_table
import ../rules/history { Kind, Line }

data Row { number: Int, kind: Kind, title: Text, detail: Text, note: Text, by: Text, at: Moment }
Row is fields.Fields

fn row_for(line: Line) -> Row {
  Line { number, stamp, kind, title, detail, note } = line
  Row { number, kind, title, detail, note, by: stamp.by.name, at: stamp.at }
}

// If there's a `current` entry, the table is for browsing, and has a search and links.
pub view LogTable(label: Str, lines: [Line], current: Int? = none, on.pick: Int) {
  var query = data_table.Query {}
  live rows = lines.map(row_for)
  live columns = [
    data_table.column("title", "What happened", sortable: false, cell_class: "wrap", also_shows: [
      "detail", "note",
    ]),
    data_table.column("by", "By", sortable: false),
  ]
  live on_one_page = data_table.Query { ..@query, page_size: max(1, lines.size) }
  live table =
    data_table.table(@rows, row => "{row.number}", @columns, @on_one_page, on.query: @query = value)

  if current is not none {
    <data_table.Search table={@table} label="Search the history"/>
  }
  <data_table.Table table={@table} label={label} empty="Nothing has been recorded.">
    view cell(row, field) {
      match field {
        "title" => <What row={row} current={current} on.pick={on.pick(row.number)}/>
        else => <div class="by">{row.by}" "<small>{locale.date_time(row.at)}</small></div>
      }
    }
  </data_table.Table>
}

view What(row: Row, current: Int?, on.pick) {
  <div class="what kind-{row.kind.name}">
    <KindIcon kind={row.kind}/>
    if current is none {
      <b>{row.title}</b>
    } else {
      <button
        class="plain row-link"
        aria-current={if current == row.number { "true" }}
        on.click={on.pick()}
      >
        <b>{row.title}</b>
      </button>
    }
    <small>
      {row.detail} if not row.note.is_empty() { " " <q>{row.note}</q> }
    </small>
  </div>
}

view KindIcon(kind: Kind) {
  match kind {
    :pass => <Icon name={icons.check}/>
    :fault => <Icon name={icons.x}/>
    :repair => <Icon name={icons.wrench}/>
    :limits_correction => <Icon name={icons.ruler}/>
    :signature => <Icon name={icons.signature}/>
    :respelling => <Icon name={icons.pencil}/>
  }
}
