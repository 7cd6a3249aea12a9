// The tables of a small shop. A customer has a favorite address, and an address has a customer, so
// those two form a cycle.

import tabledef { Column, ForeignKey, Index, Table }

pub const tables: List<Table> = [orders, customers, addresses]

const orders = Table {
  name: "orders",
  columns: [
    Column("id", :int64, default: :identity),
    Column("customer_id", :int64),
    Column("status", :one_of(["open", "paid", "sent"]), default: :value(:text("open"))),
    Column("total", :decimal(12, 2)),
    Column("discount", :decimal(12, 2), default: :value(:integer(0))),
    Column("placed_at", :timestamp, default: :now),
  ],
  primary_key: ["id"],
  foreign_keys: [ForeignKey { columns: ["customer_id"], target: "customers" }],
  checks: [
    :compare("total", :at_least, :integer(0)),
    :compare_columns("discount", :at_most, "total"),
  ],
  indexes: [Index { columns: ["customer_id", "placed_at"], descending: ["placed_at"] }],
}

const customers = Table {
  name: "customers",
  columns: [
    Column("id", :int64, default: :identity),
    Column("email", :varchar(254)),
    Column("is_active", :boolean, default: :value(:boolean(true))),
    Column("favorite_address_id", :int64, is_nullable: true),
  ],
  primary_key: ["id"],
  unique_keys: [["email"]],
  foreign_keys: [
    ForeignKey { columns: ["favorite_address_id"], target: "addresses", on_delete: :set_null },
  ],
}

const addresses = Table {
  name: "addresses",
  columns: [
    Column("id", :int64, default: :identity),
    Column("customer_id", :int64),
    Column("lines", :text),
  ],
  primary_key: ["id"],
  foreign_keys: [ForeignKey { columns: ["customer_id"], target: "customers", on_delete: :cascade }],
}
