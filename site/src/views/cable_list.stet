// The cables that are saved in this browser.
import fields
import extra/data_table
import ../rules/cable { Cable }
import ../store

data Row { id: Text, name: Text, project: Text, status: Text }
Row is fields.Fields

fn status(it: Cable) -> Text {
  standings = it.survey().standings()
  if it.signer() is not none { return "Signed" }
  if it.entries.is_empty() { return "Not started" }
  "{standings.count(standing => standing == :accepted)} of {standings.size} passed"
}

pub view CableList() {
  live rows = store.cables.map((id, it) => Row {
    id,
    name: it.details.name,
    project: it.details.project,
    status: status(it),
  })

  live columns = [
    data_table.column("name", "Cable", cell_class: "wrap"),
    data_table.column("project", "Project", cell_class: "wrap"),
    data_table.column("status", "Status"),
  ]
  live table =
    data_table.table(@rows, row => row.id, @columns, default_sort: "name", is_paged: false)

  <data_table.Table table={@table} label="Your cables" style.max-height="24rem">
    view cell(row, field) {
      match field {
        "name" => <a class="row-link" href="/?cable={row.id}"><b class="primary">{row.name}</b></a>
        else => "{@table.cell_text(row, field)}"
      }
    }
  </data_table.Table>
}
