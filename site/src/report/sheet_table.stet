import fields
import extra/data_table { column }

// The field of a row that a column shows, and the words above it.
pub type Heading = (Text, Text)

// A table on the briefing. Its rows are already in the order that matters, so it isn't for sorting.
pub view SheetTable<T: fields.Fields + Owned + Copy>(
  label: Str,
  headings: List<Heading>,
  rows: List<T>,
  id: fn(T) -> Text,
  empty: Str = "",
) {
  live columns = headings.map(((field, words)) => column(field, words, sortable: false))
  live table = data_table.table(rows, id, @columns, is_paged: false)

  <data_table.Table table={@table} label={label} empty={empty}/>
}
