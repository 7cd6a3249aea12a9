// A user's own dialect says what it can alter.

import tabledef {
  Alteration, Alterations, Changes, Column, Dialect, Index, NativeTypes, Table, UpgradeProblem,
  postgres, upgrade,
}
import ../demo/shop
import ./helpers { upgrade_refusal }
import ./trials/lookup { column_named }
import ./trials/shops {
  drop_favorites, second_shop, shop_with, shop_with_clients, shop_without_favorites, to_clients,
  to_second_shop,
}

fn postgres_without(change: Alteration) -> Dialect {
  var dialect = copy postgres
  edit can = dialect.alterations
  match change {
    :rename_table => can.rename_table = none
    :add_column => can.add_column = none
    :rename_column => can.rename_column = none
    :drop_column => can.drop_column = none
    :change_type => can.set_type = none
    :change_nullability => can.can_set_not_null = false
    :change_default => can.can_set_default = false
    :add_constraint => can.add_constraint = none
    :drop_unique_key => can.drop_unique_key = none
    :drop_check => can.drop_check = none
    :drop_index => can.drop_index = :unsupported
    :rename_primary_key => can.rename_primary_key = none
    :rename_sequence => can.can_rename_sequence = false
    :add_foreign_key | :drop_foreign_key => dialect.late_keys = :unsupported
  }

  dialect
}

// An upgrade of the shop that needs the change, with the table and any column that need it.
fn needing(change: Alteration) -> (List<Table>, Changes, Text, Text?) {
  match change {
    :rename_table | :rename_primary_key | :rename_sequence =>
      (shop_with_clients(), to_clients, "customers", none)
    :add_column => (second_shop(), to_second_shop, "customers", "points")
    :rename_column => (second_shop(), to_second_shop, "customers", "email")
    :drop_column => (shop_without_favorites(), drop_favorites, "customers", "favorite_address_id")
    :change_type | :change_default => (second_shop(), to_second_shop, "orders", "status")
    :change_nullability => {
      wanted =
        shop_with("orders", (edit table) => column_named(edit table, "total").is_nullable = true)
      (wanted, Changes {}, "orders", "total")
    }
    :add_constraint | :drop_unique_key => (second_shop(), to_second_shop, "customers", none)
    :drop_check => (second_shop(), to_second_shop, "orders", none)
    :drop_index =>
      (shop_with("orders", (edit table) => table.indexes = []), Changes {}, "orders", none)
    :add_foreign_key | :drop_foreign_key => panic("the shop has a cycle, which needs late keys")
  }
}

test "a change that the dialect can't make is refused" {
  change = each(Alteration.all.filter(it => it is not :add_foreign_key | :drop_foreign_key))
  (wanted, changes, table, name) = needing(change)
  expect upgrade_refusal(shop.tables, wanted, postgres_without(change), changes)
    == UpgradeProblem { table, column: name, reason: :unsupported(change) }
}

test "a dialect with no late keys can't add or drop a kept table's foreign key" {
  linked = shop_without_favorites()
  var apart = copy linked
  apart[0].foreign_keys = []
  expect upgrade_refusal(apart, linked, postgres_without(:add_foreign_key))
    == UpgradeProblem { table: "orders", reason: :unsupported(:add_foreign_key) }
  expect upgrade_refusal(linked, apart, postgres_without(:drop_foreign_key))
    == UpgradeProblem { table: "orders", reason: :unsupported(:drop_foreign_key) }
}

test "a dialect that says nothing can still make and drop whole tables" {
  own = Dialect { max_name_bytes: 30, types: NativeTypes { int32: "int" } }
  tables = ["a", "b"].map(name => Table {
    name,
    columns: [Column("c", :int32)],
    indexes: [Index { columns: ["c"] }],
  })

  expect upgrade(tables[..1], tables[1..], own, Changes { dropped_tables: ["a"] }).script.statements
    == [
      `DROP TABLE "a"`,
      "CREATE TABLE \"b\" (\n  \"c\" int NOT NULL\n)",
      `CREATE INDEX "ix_b_c" ON "b" ("c")`,
    ]
}

test "a dialect's own words are used" {
  own = Dialect { ..postgres, alterations: Alterations { add_column: "ADD" } }
  wanted = shop_with(
    "orders",
    (edit table) => table.columns.push(Column("note", :text, is_nullable: true)),
  )
  expect upgrade(shop.tables, wanted, own).script.statements
    == [`ALTER TABLE "orders" ADD "note" text`]
}
