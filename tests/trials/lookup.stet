// Finds a declared table or column by its name, with no help from the library.

import tabledef { Column, Table }

pub fn find_table(tables: [Table], name: Str) -> edit Table? {
  tables.first_where(table => table.name == name)
}

pub fn table_named(tables: [Table], name: Str) -> edit Table {
  find_table(edit tables, name) else panic("table {name} isn't declared")
}

pub fn find_column(table: Table, name: Str) -> edit Column? {
  table.columns.first_where(column => column.name == name)
}

pub fn column_named(table: Table, name: Str) -> edit Column {
  find_column(edit table, name) else panic("column {name} isn't declared")
}

pub fn has_columns(table: Table, names: [Text]) -> Bool {
  names.all(name => find_column(table, name) is not none)
}
