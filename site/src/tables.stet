// A table whose search goes by just what its rows show. Each row holds its cells' words as text,
// and a column names those fields.
import fields
import extra/data_table { Column, DataTable }

pub view SearchableTable<T: fields.Fields + Owned + Copy>(
  rows: List<T>,
  id_of: fn(T) -> Text,
  columns: [Column],
  label: Str,
  empty: Str = "",
  cell: view(T, Text),
) {
  live choices = data_table.column_choices()
  live searched = @choices.arrange(columns).map(it => unsearched_if_hidden(it))
  live table = data_table.table(rows, id_of, @searched, choices: @choices)

  <DataTable table={@table} label={label} empty={empty} cell={cell}/>
}

// A data table would also search the columns that the person has hidden.
fn unsearched_if_hidden(column: Column) -> Column {
  if column.hidden { Column { ..column, searchable: false, also_shows: [] } } else { column }
}

// For a column that sorts by its own field, such as a date, but shows the words that are in
// another.
pub fn worded_by(column: Column, words_field: Text) -> Column {
  Column { ..column, searchable: false, also_shows: [words_field] }
}
