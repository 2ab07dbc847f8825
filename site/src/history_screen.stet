// Every change to who has authority.
import extra/data_table { DataTable, column }
import ../../share/days
import ../../src/history
import ./layout { Heading, Shell }

view HistoryScreen() at "/history" in Shell {
  live changes = await Server.history.list()
  live columns = [
    column("text", "Change", sortable: false, cell_class: "wrap"),
    column("day", "Date"),
    column("author", "By", cell_class: "wrap"),
  ]
  live table = data_table.table(@changes, change => change.id, @columns)

  <Heading title="History" summary="Every change to who has authority. Nobody can edit it."/>
  <DataTable table={@table} label="History" empty="Nothing has been changed yet.">
    view cell(change, field) {
      if field == "day" { {days.label(change.day)} } else { {@table.cell_text(change, field)} }
    }
  </DataTable>
}
