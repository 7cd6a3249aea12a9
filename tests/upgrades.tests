// What the call returns and refuses. tests/trials/ has the scripts that are run.

import tabledef {
  Alterations, Changes, Column, ColumnDrop, ColumnRename, Dialect, ForeignKey, Index, Table, Type,
  UpgradeProblem, generate, mysql, postgres, sqlite, upgrade,
}
import ../demo/shop
import ./helpers { upgrade_refusal }
import ./trials/lookup { column_named }
import ./trials/shops { second_shop, shop_with, shop_without_favorites, to_second_shop }

test "from the shop to the shop, there are no statements" {
  dialect = each(postgres, mysql, sqlite)
  result = upgrade(shop.tables, shop.tables, dialect)
  expect result.script.statements.is_empty()
  expect result.emulated == generate(shop.tables, dialect).emulated
}

test "a narrower type is refused, even where it's stored alike" {
  dialect = each(postgres, mysql, sqlite)
  fewer_digits =
    shop_with("orders", (edit table) => column_named(edit table, "total").type = :decimal(12, 3))
  expect upgrade_refusal(shop.tables, fewer_digits, dialect) == UpgradeProblem {
    table: "orders",
    column: "total",
    reason: :changed_type(:decimal(12, 2), :decimal(12, 3)),
  }

  shorter =
    shop_with("customers", (edit table) => column_named(edit table, "email").type = :varchar(100))
  expect upgrade_refusal(shop.tables, shorter, dialect) == UpgradeProblem {
    table: "customers",
    column: "email",
    reason: :changed_type(:varchar(254), :varchar(100)),
  }
}

test "a new required column without a default is refused" {
  wanted = shop_with("customers", (edit table) => table.columns.push(Column("phone", :text)))
  expect upgrade_refusal(shop.tables, wanted, each(postgres, mysql, sqlite))
    == UpgradeProblem { table: "customers", column: "phone", reason: :required_without_default }
}

test "a table is dropped only if it's both left out and listed" {
  dialect = each(postgres, mysql, sqlite)
  rest = shop.tables.filter(table => table.name != "orders")
  listed = Changes { dropped_tables: ["orders"] }
  expect upgrade_refusal(shop.tables, rest, dialect)
    == UpgradeProblem { table: "orders", reason: :not_listed }
  expect upgrade_refusal(shop.tables, shop.tables, dialect, listed)
    == UpgradeProblem { table: "orders", reason: :still_wanted }
  expect upgrade(shop.tables, rest, postgres, listed).script.statements == [`DROP TABLE "orders"`]
}

test "a column is dropped only if it's listed" {
  expect upgrade_refusal(shop.tables, shop_without_favorites(), each(postgres, mysql, sqlite))
    == UpgradeProblem { table: "customers", column: "favorite_address_id", reason: :not_listed }
}

test "a refusal says whether a name is missing from a list or from what's installed" {
  rest = shop.tables.filter(table => table.name != "orders")
  expect upgrade_refusal(shop.tables, rest, postgres).map(problem => "{problem}")
    == "table orders: it's no longer wanted, and isn't listed as renamed or dropped"

  listed = Changes { dropped_columns: [ColumnDrop { table: "orders", column: "cost" }] }
  expect upgrade_refusal(shop.tables, shop.tables, postgres, listed).map(problem => "{problem}")
    == "table orders, column cost: it's listed as renamed or dropped, but isn't installed"
}

test "a column can be replaced by one that differs only in case, but not renamed to it" {
  tables = ["email", "Email"].map(name => Table {
    name: "t",
    columns: [Column("id", :int64), Column(name, :text, is_nullable: true)],
  })

  dropped = Changes { dropped_columns: [ColumnDrop { table: "t", column: "email" }] }
  expect upgrade(tables[..1], tables[1..], mysql, dropped).script.statements
    == ["ALTER TABLE `t` DROP COLUMN `email`", "ALTER TABLE `t` ADD COLUMN `Email` longtext"]

  renamed = Changes { renamed_columns: [ColumnRename { table: "t", from: "email", to: "Email" }] }
  expect upgrade_refusal(tables[..1], tables[1..], postgres, renamed).map(problem => "{problem}")
    == "table t, column email: its new name Email is already installed, ignoring case"
}

test "PostgreSQL's columns are changed where they are" {
  result = upgrade(shop.tables, second_shop(), postgres, to_second_shop)
  expect result.emulated == generate(second_shop(), postgres).emulated
  expect result.script.statements == [
    `ALTER TABLE "orders" DROP CONSTRAINT "ty_orders_status"`,
    `ALTER TABLE "orders" DROP CONSTRAINT "ck_orders_discount_total"`,
    `ALTER TABLE "orders" DROP CONSTRAINT "ck_orders_total"`,
    `ALTER TABLE "customers" DROP CONSTRAINT "uq_customers_email"`,
    `ALTER TABLE "orders" ALTER COLUMN "status" SET DATA TYPE varchar(8)`,
    `ALTER TABLE "orders" ALTER COLUMN "status" SET DEFAULT 'open'`,
    `ALTER TABLE "orders" ALTER COLUMN "total" SET DATA TYPE numeric(14, 2)`,
    `ALTER TABLE "customers" RENAME COLUMN "email" TO "login"`,
    `ALTER TABLE "customers" ADD COLUMN "points" integer NOT NULL DEFAULT 0`,
    `ALTER TABLE "customers" ADD CONSTRAINT "uq_customers_login" UNIQUE ("login")`,
    `ALTER TABLE "orders" ADD CONSTRAINT "ck_orders_total" CHECK ("total" >= 0)`,
    `ALTER TABLE "orders" ADD CONSTRAINT "ck_orders_discount_total" CHECK ("discount" <= "total")`,
    `ALTER TABLE "orders" ADD CONSTRAINT "ty_orders_status" CHECK ("status" IN ('open', 'paid', 'sent', 'refunded'))`,
  ]
}

test "SQLite copies only the tables whose CREATE TABLE changes" {
  script = upgrade(shop.tables, second_shop(), sqlite, to_second_shop).script
  expect script.statements.filter(sql => sql.starts_with("DROP TABLE") and not sql.contains("tmp_"))
    == [`DROP TABLE "orders"`, `DROP TABLE "customers"`]

  unindexed = shop_with("orders", (edit table) => table.indexes = [])
  expect upgrade(shop.tables, unindexed, sqlite).script.statements
    == [`DROP INDEX "ix_orders_customer_id_placed_at"`]

  floats = [Type.float32, :float64].map(type => Table { name: "t", columns: [Column("c", type)] })
  expect upgrade(floats[..1], floats[1..], sqlite).script.statements.is_empty()
}

test "both descriptions are validated" {
  invalid = shop_with("orders", (edit table) => table.primary_key = ["id", "id"])
  reason = tabledef.Reason.invalid_default("id")
  expect upgrade_refusal(shop.tables, invalid, postgres)
    == UpgradeProblem { table: "orders", reason: :invalid_wanted(reason) }
  expect upgrade(invalid, shop.tables, postgres) fails UpgradeProblem {
    reason: :invalid_installed(:invalid_default("id")),
    ..,
  }
}

test "from nothing, an upgrade is the creation script" {
  dialect = each(postgres, mysql, sqlite)
  expect upgrade([], shop.tables, dialect).script == generate(shop.tables, dialect).create
}

test "only what differs is dropped and made, along with the other key to customers" {
  wanted = shop_with("orders", (edit table) => {
    table.checks[0] = :compare("total", :greater, :integer(0))
    table.unique_keys = [["placed_at"]]
    table.indexes = [Index { columns: ["status"] }]
    table.foreign_keys[0].on_delete = :cascade
  })

  expect upgrade(shop.tables, wanted, postgres).script.statements == [
    `ALTER TABLE "addresses" DROP CONSTRAINT "fk_addresses_customer_id"`,
    `ALTER TABLE "orders" DROP CONSTRAINT "fk_orders_customer_id"`,
    `DROP INDEX "ix_orders_customer_id_placed_at"`,
    `ALTER TABLE "orders" DROP CONSTRAINT "ck_orders_total"`,
    `ALTER TABLE "orders" ADD CONSTRAINT "uq_orders_placed_at" UNIQUE ("placed_at")`,
    `ALTER TABLE "orders" ADD CONSTRAINT "ck_orders_total" CHECK ("total" > 0)`,
    `CREATE INDEX "ix_orders_status" ON "orders" ("status")`,
    `ALTER TABLE "orders" ADD CONSTRAINT "fk_orders_customer_id" FOREIGN KEY ("customer_id") REFERENCES "customers" ("id") ON DELETE CASCADE`,
    `ALTER TABLE "addresses" ADD CONSTRAINT "fk_addresses_customer_id" FOREIGN KEY ("customer_id") REFERENCES "customers" ("id") ON DELETE CASCADE`,
  ]
}

test "a new key to a table has the others made again, but only if one of them has an action" {
  has_action = each(false, true)
  key = ForeignKey { columns: ["c"], target: "a" }
  first = Table {
    name: "a",
    columns: [Column("c", :int32)],
    primary_key: ["c"],
    foreign_keys: [key],
  }

  second = Table {
    name: "b",
    columns: first.columns,
    foreign_keys: [ForeignKey { ..key, on_update: if has_action { :cascade } else { :no_action } }],
  }

  remaking: List<Text> = [
    `ALTER TABLE "a" DROP CONSTRAINT "fk_a_c"`,
    `ALTER TABLE "a" ADD CONSTRAINT "fk_a_c" FOREIGN KEY ("c") REFERENCES "a" ("c")`,
  ]

  creating = generate([first, second], postgres).create.statements[1..]
  expect upgrade([first], [first, second], postgres).script.statements
    == (if has_action { remaking } else { [] }) + creating
}

test "a dialect that doesn't say what it can alter is refused a change" {
  own = Dialect { ..postgres, alterations: Alterations {} }
  expect upgrade_refusal(shop.tables, shop.tables, own) is none
  expect upgrade_refusal(shop.tables, shop_with("orders", (edit table) => table.indexes = []), own)
    == UpgradeProblem { table: "orders", reason: :unsupported(:drop_index) }
}
