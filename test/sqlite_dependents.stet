// What a user made by hand has to go on working after a SQLite upgrade, or else stop it.

import tabledef { Changes, Column, ColumnDrop, ColumnRename, Table, TableRename }
import ../tests/trials/steps { Step }
import ../tests/trials/upgrades { is_refused, selects }
import ./piped { expect_refusal, expect_success, installing, upgrading }

const id = Column("id", :int64, default: :identity)
const total = Column("total", :int32)
const note = Column("note", :text, is_nullable: true)
const orders = Table { name: "orders", columns: [id, total, note], primary_key: ["id"] }

fn orders_and(statements: [Text]) -> List<Text> {
  installing([orders]) + ["INSERT INTO orders (total) VALUES (5), (7)"] + statements
}

fn with_columns(columns: [Column], changes: Changes = Changes {}) -> List<Text> {
  upgrading([orders], [Table { ..orders, columns }], changes)
}

fn a_view_reads_a_column() {
  setup = orders_and([`CREATE VIEW sales AS SELECT sum("total") FROM "orders"`])
  gives_12 = [selects("SELECT * FROM sales", ["12"])]
  renaming = with_columns([id, Column("amount", :int32), note], Changes {
    renamed_columns: [ColumnRename { table: "orders", from: "total", to: "amount" }],
  })

  dropping = with_columns([id, note], Changes {
    dropped_columns: [ColumnDrop { table: "orders", column: "total" }],
  })

  expect_refusal(setup, renaming, "orders", gives_12)
  expect_refusal(setup, dropping, "orders", gives_12)
  expect_success(setup, with_columns([id, total, note, Column { ..note, name: "more" }]), gives_12)
}

fn a_table_refers_to_a_renamed_one() {
  script = upgrading([orders], [Table { ..orders, name: "purchases" }], Changes {
    renamed_tables: [TableRename { from: "orders", to: "purchases" }],
  })

  expect_refusal(orders_and(["CREATE TABLE mine (o REFERENCES orders (id))"]), script, "orders", [
    Step { sql: "INSERT INTO mine VALUES (1)" },
    is_refused("INSERT INTO mine VALUES (99)", :orphan),
  ])
}

fn main() {
  a_view_reads_a_column()
  a_table_refers_to_a_renamed_one()
}
