// A SQLite upgrade that's carried on with after a failure has to lose nothing.

import tabledef { Column, ForeignKey, Table }
import ../demo/shop
import ../tests/trials/releases { has_shop_rows, shop_rows }
import ../tests/trials/shops { column, shop_with, to_second_shop }
import ../tests/trials/steps { Step }
import ../tests/trials/upgrades { is_refused, selects }
import ./piped { committed, expect_refusal, expect_success, installing, upgrading }

fn people(is_nullable: Bool) -> List<Table> {
  columns: List<Column> = [
    Column("id", :int64, default: :identity),
    Column("email", :text, is_nullable),
  ]
  [Table { name: "people", columns, primary_key: ["id"] }]
}

fn one_row_is_refused() {
  setup = installing(people(true)) + ["INSERT INTO people (email) VALUES ('a'), (NULL), ('c')"]
  script = upgrading(people(true), people(false))
  add_null: Text = "INSERT INTO people (email) VALUES (NULL)"
  expect_refusal(setup, script, "NOT NULL constraint failed: people.email", [
    selects("SELECT count(*) FROM people", ["3"]),
    Step { sql: add_null },
  ])

  expect_success(setup + ["UPDATE people SET email = 'b' WHERE id = 2"], script, [
    selects("SELECT email FROM people ORDER BY id", ["a", "b", "c"]),
    is_refused(add_null, :null),
  ])
}

fn a_rename_is_run_twice() {
  wanted = shop_with("customers", (edit customers) => {
    column(edit customers, "email").name = "login"
    customers.unique_keys = [["login"]]
  })

  script = upgrading(shop.tables, wanted, to_second_shop)
  setup = installing(shop.tables) + shop_rows + committed(script)
  expect_refusal(setup, script, "customers", has_shop_rows(email: "login"))
}

fn a_new_key_has_no_parent() {
  wanted = shop_with("orders", (edit orders) => {
    orders.columns.push(Column("address_id", :int64, default: :value(:integer(99))))
    orders.foreign_keys.push(ForeignKey { columns: ["address_id"], target: "addresses" })
  })

  setup = installing(shop.tables) + shop_rows
  expect_refusal(setup, upgrading(shop.tables, wanted), "fk_orders_address_id", has_shop_rows())
}

fn main() {
  one_row_is_refused()
  a_rename_is_run_twice()
  a_new_key_has_no_parent()
}
