// The columns of the page's tables, whose rows keep their order.
import extra/data_table

pub fn text_column(field: Str, label: Str) -> data_table.Column {
  data_table.column(field, label, sortable: false)
}

pub fn number_column(field: Str, label: Str) -> data_table.Column {
  data_table.column(field, label, sortable: false, numeric: true)
}
