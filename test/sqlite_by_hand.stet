// A SQLite upgrade has to leave alone what the installed description doesn't give, or else refuse.

import tabledef { Column, Table }
import ../demo/shop
import ../tests/trials/releases { has_shop_rows, shop_rows }
import ../tests/trials/shops { shop_with }
import ../tests/trials/upgrades { selects }
import ./piped { committed, expect_refusal, expect_success, installing, upgrading }

fn adding_points() -> List<Text> {
  points = Column("points", :int32, default: :value(:integer(0)))
  upgrading(shop.tables, shop_with("customers", (edit table) => table.columns.push(points)))
}

fn shop_and(statements: [Text]) -> List<Text> { installing(shop.tables) + shop_rows + statements }

fn a_second_run_is_refused() {
  setup = shop_and(committed(adding_points()) + ["UPDATE customers SET points = 50"])
  expect_refusal(setup, adding_points(), "customers", [
    selects("SELECT points FROM customers", ["50"]),
  ])
}

fn a_copied_table_has_more() {
  additions: List<Text> = [
    "ALTER TABLE customers ADD COLUMN notes text DEFAULT 'vip'",
    "CREATE INDEX mine ON customers (is_active)",
    "CREATE TRIGGER mine AFTER INSERT ON customers BEGIN SELECT 1; END",
  ]

  for sql in additions {
    expect_refusal(shop_and([sql]), adding_points(), "customers")
  }
}

fn another_table_has_more() {
  expect_success(
    shop_and(["CREATE INDEX mine ON orders (total)"]),
    adding_points(),
    has_shop_rows()
      + [selects("SELECT tbl_name FROM sqlite_schema WHERE name = 'mine'", ["orders"])],
  )
}

fn main() {
  a_second_run_is_refused()
  a_copied_table_has_more()
  another_table_has_more()
}
