// A table's search goes by just what its rows show. So each row holds its cells' words as text, and
// a column that sorts by something else has `searchable: false` and names them in `also_shows`.
import extra/data_table { Column }

// A data table would also search the columns that the person has hidden.
pub fn searching_shown(columns: [Column]) -> List<Column> {
  columns.map(it => if it.hidden { Column { ..it, searchable: false, also_shows: [] } } else { it })
}
