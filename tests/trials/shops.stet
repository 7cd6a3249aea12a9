// Other releases of the demo's shop.

import tabledef { Column, Table }
import ../../demo/shop

// The shop, with one table changed.
pub fn shop_with(name: Str, change: fn(edit Table)) -> List<Table> {
  var tables = copy shop.tables
  for edit table in tables {
    if table.name == name { change(edit table) }
  }

  tables
}

pub fn column(edit table: Table, name: Str) -> edit Column {
  table.columns.first_where(it => it.name == name) else panic("it's declared")
}
