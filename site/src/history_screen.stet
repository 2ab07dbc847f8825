// Every change to who has authority.
import fields
import extra/data_table { column }
import ../../share/days
import ../../src/history { Change }
import ./layout { Heading, Shell }
import ./tables { SearchableTable, worded_by }

data Row { change: Change, date: Text }

Row is fields.Fields

view HistoryScreen() at "/history" in Shell {
  live changes = await Server.history.list()
  live rows = @changes.map(change => Row { change, date: days.label(change.day) })
  live columns = [
    column("change.text", "Change", sortable: false, cell_class: "wrap"),
    worded_by(column("change.day", "Date"), "date"),
    column("change.author", "By", cell_class: "wrap"),
  ]

  <Heading title="History" summary="Every change to who has authority. Nobody can edit it."/>
  <SearchableTable
    rows={@rows}
    id_of={row => row.change.id}
    columns={@columns}
    label="History"
    empty="Nothing has been changed yet."
  >
    view cell(row, field) {
      match field {
        "change.text" => "{row.change.text}"
        "change.day" => "{row.date}"
        else => "{row.change.author}"
      }
    }
  </SearchableTable>
}
