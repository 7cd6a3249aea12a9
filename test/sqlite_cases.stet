// Upgrades as a user would meet them in a real SQLite, with the exact words of each refusal.

import io
import tabledef { Column, Table }
import ../demo/shop
import ../tests/trials/releases { has_shop_rows, shop_rows }
import ../tests/trials/shops { shop_with, shop_with_points }
import ../tests/trials/exchanges { Exchange }
import ../tests/trials/upgrades { is_refused, selects }
import ./piped { adding_points, expect_refusal, expect_success, installing, shop_and, upgrading }

fn a_restored_dump_is_upgraded() {
  io.with_temp_folder(folder => {
    dump = "'{folder}/shop.sql'"
    setup = shop_and([".once {dump}\n.dump", ".open :memory:", ".read {dump}", "ANALYZE"])
    has_no_points = selects("SELECT points FROM customers WHERE id = 1", ["0"])
    expect_success(setup, adding_points(), has_shop_rows() + [has_no_points])
  })
}

fn a_view_gains_the_new_column() {
  expect_success(shop_and(["CREATE VIEW mine AS SELECT * FROM customers"]), adding_points(), [
    selects("SELECT * FROM mine", ["1|ann@example.com|1|1|0"]),
  ])
}

fn a_unique_key_is_removed_under_a_table() {
  script = upgrading(shop.tables, shop_with("customers", (edit table) => table.unique_keys = []))
  expect_refusal(
    shop_and(["CREATE TABLE mine (c REFERENCES customers (email))"]),
    script,
    "table customers is referred to by a foreign key that was made by hand",
  )

  expect_success(shop_and(["CREATE TABLE mine (c REFERENCES customers (id))"]), script, [
    Exchange { sql: "INSERT INTO mine VALUES (1)" },
    is_refused("INSERT INTO mine VALUES (99)", :orphan),
  ])
}

fn a_trigger_stops_only_an_upgrade_of_its_tables() {
  setup = shop_and([
    "CREATE TABLE mine (c)",
    "CREATE TRIGGER on_mine AFTER INSERT ON mine BEGIN UPDATE customers SET is_active = 0; END",
  ])

  message = "table customers is named by a view, a trigger or a virtual table that was made by hand"
  expect_refusal(setup, adding_points(), message)

  note = Column("note", :text, is_nullable: true)
  script = upgrading(shop.tables, shop_with("orders", (edit table) => table.columns.push(note)))
  expect_success(setup, script, [
    Exchange { sql: "INSERT INTO mine VALUES (1)" },
    selects("SELECT is_active FROM customers", ["0"]),
  ])
}

fn a_table_has_the_name_that_the_script_would_use() {
  add_7: Text = "INSERT INTO tmp_upgrade VALUES (7)"
  has_7 = [selects("SELECT * FROM tmp_upgrade", ["7"])]
  expect_refusal(shop_and(["CREATE TABLE tmp_upgrade (c)", add_7]), adding_points(), "", has_7)

  declared = [Table { name: "tmp_upgrade", columns: [Column("c", :int64)] }]
  expect_success(
    installing(shop.tables + declared) + shop_rows + [add_7],
    upgrading(shop.tables + declared, shop_with_points() + declared),
    has_7,
  )
}

fn main() {
  a_restored_dump_is_upgraded()
  a_view_gains_the_new_column()
  a_unique_key_is_removed_under_a_table()
  a_trigger_stops_only_an_upgrade_of_its_tables()
  a_table_has_the_name_that_the_script_would_use()
}
