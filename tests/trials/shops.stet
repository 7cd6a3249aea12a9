// Other releases of the demo's shop.

import tabledef { Changes, Column, ColumnDrop, ColumnRename, Table, TableRename, Type }
import ../../demo/shop
import ./lookup { column_named, table_named }

// The tables, with one of them changed.
pub fn changed(tables: [Table], name: Str, change: fn(edit Table)) -> List<Table> {
  var all = copy tables
  change(edit table_named(edit all, name))
  all
}

pub fn shop_with(name: Str, change: fn(edit Table)) -> List<Table> {
  changed(shop.tables, name, change)
}

pub fn shop_with_points() -> List<Table> {
  points = Column("points", :int32, default: :value(:integer(0)))
  shop_with("customers", (edit customers) => customers.columns.push(points))
}

// Orders can be refunded and larger, and customers have points and a login.
pub fn second_shop() -> List<Table> {
  tables = changed(shop_with_points(), "orders", (edit orders) => {
    column_named(edit orders, "status").type = :one_of(["open", "paid", "sent", "refunded"])
    column_named(edit orders, "total").type = :decimal(14, 2)
  })

  changed(tables, "customers", (edit customers) => {
    column_named(edit customers, "email").name = "login"
    customers.unique_keys = [["login"]]
  })
}

pub const to_second_shop = Changes {
  renamed_columns: [ColumnRename { table: "customers", from: "email", to: "login" }],
}

// This has no cycle.
pub fn shop_without_favorites() -> List<Table> {
  shop_with("customers", (edit customers) => {
    customers.columns.retain(it => it.name != "favorite_address_id")
    customers.foreign_keys = []
  })
}

pub const drop_favorites = Changes {
  dropped_columns: [ColumnDrop { table: "customers", column: "favorite_address_id" }],
}

pub fn shop_with_clients() -> List<Table> {
  var tables = shop_with("customers", (edit customers) => customers.name = "clients")
  for edit table in tables {
    for edit key in table.foreign_keys {
      if key.target == "customers" { key.target = "clients" }
    }
  }

  tables
}

pub const to_clients = Changes {
  renamed_tables: [TableRename { from: "customers", to: "clients" }],
}

// Each order has a quantity of this type.
pub fn shop_with_quantity(type: Type) -> List<Table> {
  shop_with("orders", (edit orders) => {
    orders.columns.push(Column("quantity", type, default: :value(:integer(1))))
    orders.checks.push(:compare("quantity", :at_least, :integer(0)))
  })
}
