// What the call returns and refuses when an integer is wanted as a decimal or a float.

import tabledef {
  Alterations, Column, Dialect, Table, Type, UpgradeProblem, mysql, postgres, sqlite, upgrade,
}
import ./helpers { upgrade_refusal }
import ./trials/fractions { sizes_and_shoes }
import ./trials/lookup { column_named }
import ./trials/shops { changed, shop_with_quantity }

const counted = shop_with_quantity(:int32)
const weighed = shop_with_quantity(:decimal(13, 3))

test "PostgreSQL changes the column where it is, and gives its default and check the new type" {
  expect upgrade(counted, weighed, postgres).script.statements == [
    `ALTER TABLE "orders" DROP CONSTRAINT "ck_orders_quantity"`,
    `ALTER TABLE "orders" ALTER COLUMN "quantity" SET DATA TYPE numeric(13, 3)`,
    `ALTER TABLE "orders" ALTER COLUMN "quantity" SET DEFAULT 1`,
    `ALTER TABLE "orders" ADD CONSTRAINT "ck_orders_quantity" CHECK ("quantity" >= 0)`,
  ]
}

test "MySQL redefines the column" {
  expect upgrade(counted, weighed, mysql).script.statements == [
    "ALTER TABLE `orders` DROP CHECK `ck_orders_quantity`",
    "ALTER TABLE `orders` MODIFY COLUMN `quantity` decimal(13, 3) NOT NULL DEFAULT 1",
    "ALTER TABLE `orders` ADD CONSTRAINT `ck_orders_quantity` CHECK (`quantity` >= 0)",
  ]
}

test "SQLite lists the column as an emulated decimal" {
  expect upgrade(counted, weighed, sqlite).emulated.any(it => {
    it.table == "orders"
      and it.feature is :column_type(type)
      and (type.column, type.declared, type.stored) == ("quantity", :decimal(13, 3), :float64)
  })
}

test "a type that would round or refuse some of the integer's values is refused" {
  narrow: List<(Type, Type)> = [
    (:int16, :decimal(6, 2)),
    (:int32, :decimal(12, 3)),
    (:int32, :float32),
    (:int64, :decimal(18, 0)),
    (:int64, :float32),
    (:int64, :float64),
  ]

  (from, to) = each(narrow)
  problem =
    upgrade_refusal(shop_with_quantity(from), shop_with_quantity(to), each(postgres, mysql, sqlite))
  expect problem
    == UpgradeProblem { table: "orders", column: "quantity", reason: :changed_type(from, to) }
}

test "a refusal says whether the new type is too small or of the wrong kind" {
  reasons: List<(Type, Text)> = [
    (:float32, "float32 can't hold every int32 exactly"),
    (:decimal(12, 3), "decimal(12, 3) can't hold every int32 exactly"),
    (:int16, "int16 isn't a wider kind of int32"),
  ]

  (type, reason) = each(reasons)
  problem = upgrade_refusal(counted, shop_with_quantity(type), postgres) else panic("it's refused")
  expect "{problem}" == "table orders, column quantity: {reason}"
}

test "a decimal can't become an integer or a float, and a boolean can't become a number" {
  dialect = each(postgres, mysql, sqlite)
  expect upgrade_refusal(weighed, counted, dialect) == UpgradeProblem {
    table: "orders",
    column: "quantity",
    reason: :changed_type(:decimal(13, 3), :int32),
  }

  floating =
    changed(counted, "orders", (edit table) => column_named(edit table, "total").type = :float64)
  expect upgrade_refusal(counted, floating, dialect) == UpgradeProblem {
    table: "orders",
    column: "total",
    reason: :changed_type(:decimal(12, 2), :float64),
  }

  numeric = changed(counted, "customers", (edit table) => {
    edit flag = column_named(edit table, "is_active")
    flag = Column("is_active", :decimal(5, 0), default: :value(:integer(1)))
  })

  expect upgrade_refusal(counted, numeric, dialect) == UpgradeProblem {
    table: "customers",
    column: "is_active",
    reason: :changed_type(:boolean, :decimal(5, 0)),
  }
}

test "an identity can't become a decimal, whether or not it stays an identity" {
  (dialect, stays) = (each(postgres, mysql, sqlite), each(true, false))
  wanted = changed(counted, "orders", (edit table) => {
    edit id = column_named(edit table, "id")
    id.type = :decimal(19, 0)
    if not stays { id.default = none }
  })

  expected = if stays {
    UpgradeProblem { table: "orders", reason: :invalid_wanted(:invalid_default("id")) }
  } else if dialect == sqlite {
    UpgradeProblem { table: "orders", reason: :invalid_wanted(:no_type_wide_enough("id")) }
  } else {
    UpgradeProblem { table: "orders", column: "id", reason: :changed_identity }
  }

  expect upgrade_refusal(counted, wanted, dialect) == expected
}

test "a key can't change its type without the foreign key that refers to it" {
  (installed, wanted) = (sizes_and_shoes(:int16, :int16), sizes_and_shoes(:decimal(7, 2), :int16))
  expect upgrade_refusal(installed, wanted, each(postgres, mysql, sqlite)) == UpgradeProblem {
    table: "shoes",
    reason: :invalid_wanted(:mismatched_columns("size", "sizes.size")),
  }
}

test "a dialect that can't change a type is refused" {
  own = Dialect { ..postgres, alterations: Alterations { ..postgres.alterations, set_type: none } }
  expect upgrade_refusal(counted, weighed, own)
    == UpgradeProblem { table: "orders", column: "quantity", reason: :unsupported(:change_type) }
}

test "a dialect that can only change a type can change a plain column" {
  own = Dialect { ..postgres, alterations: Alterations { set_type: "TYPE" } }
  tables = [Type.int32, :float64].map(type => Table { name: "t", columns: [Column("c", type)] })
  expect upgrade(tables[..1], tables[1..], own).script.statements
    == [`ALTER TABLE "t" ALTER COLUMN "c" TYPE double precision`]
}
