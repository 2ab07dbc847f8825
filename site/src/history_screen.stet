// Every change to who has authority.
import fields
import extra/data_table { DataTable, column }
import ../../share/days
import ../../src/history { Change }
import ./layout { Heading, Shell }
import ./tables { searching_shown }

data Row { change: Change, date: Text }

Row is fields.Fields

view HistoryScreen() at "/history" in Shell {
  live changes = await Server.history.list()
  live rows = @changes.map(change => Row { change, date: days.label(change.day) })
  live columns = [
    column("change.text", "Change", sortable: false, cell_class: "wrap"),
    column("change.day", "Date", searchable: false, also_shows: ["date"]),
    column("change.author", "By", cell_class: "wrap"),
  ]
  live choices = data_table.column_choices()
  live shown = searching_shown(@choices.arrange(@columns))
  live table = data_table.table(@rows, row => row.change.id, @shown, choices: @choices)

  <Heading title="History" summary="Every change to who has authority. Nobody can edit it."/>
  <DataTable table={@table} label="History" empty="Nothing has been changed yet.">
    view cell(row, field) {
      if field == "change.day" { {row.date} } else { {@table.cell_text(row, field)} }
    }
  </DataTable>
}
