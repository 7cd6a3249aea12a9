import tabledef {
  Column, Comparison, Condition, Dialect, ForeignKey, Table, Value, mysql, postgres, sqlite,
}
import ./helpers { create_sql, refusal }

fn with_check(condition: Condition) -> Table {
  Table {
    name: "t",
    columns: [
      Column("id", :int64, default: :identity),
      Column("parent", :int64, is_nullable: true),
      Column("price", :decimal(6, 2)),
      Column("title", :text),
      Column("image", :blob),
      Column("is_sold", :boolean),
      Column("ratio", :float32),
    ],
    primary_key: ["id"],
    foreign_keys: [ForeignKey { columns: ["parent"], target: "t", on_delete: :set_null }],
    checks: [condition],
  }
}

fn writes(condition: Condition, sql: Str, dialect: Dialect = postgres) -> Bool {
  create_sql(with_check(condition), dialect).contains(" CHECK ({sql})")
}

test "a check is named after its columns" {
  condition: Condition = :all_of([:compare_columns("price", :less, "id"), :is_null("price")])
  expect create_sql(with_check(condition))
    .contains(`CONSTRAINT "ck_t_price_id" CHECK ("price" < "id" AND "price" IS NULL)`)
}

test "each comparison has its operator" {
  operators = [
    (Comparison.equal, "="),
    (:not_equal, "<>"),
    (:less, "<"),
    (:at_most, "<="),
    (:greater, ">"),
    (:at_least, ">="),
  ]
  for (how, operator) in operators {
    expect writes(:compare("price", how, :integer(10_000)), "\"price\" {operator} 10000")
  }
}

test "a check uses the dialect's values and functions" {
  expect writes(:compare("is_sold", :equal, :boolean(true)), `"is_sold" = TRUE`)
  expect writes(:compare("is_sold", :equal, :boolean(true)), `"is_sold" = 1`, sqlite)
  expect writes(:is_in("title", [:text("it's"), :text("")]), `"title" IN ('it''s', '')`)
  expect writes(:compare_length("title", :greater, 0), `char_length("title") > 0`)
  expect writes(:compare_length("image", :greater, 0), `octet_length("image") > 0`)
  expect writes(:compare_length("title", :greater, 0), `length("title") > 0`, sqlite)
}

test "a value is rounded as a 32-bit float would round it, if that's what the column is stored in" {
  tenth: Condition = :compare("ratio", :at_most, :decimal("0.1"))
  expect writes(tenth, `"ratio" <= 0.10000000149011612`)
  expect writes(tenth, "`ratio` <= 0.10000000149011612", mysql)
  expect writes(tenth, `"ratio" <= 0.1`, sqlite)
  expect writes(
    :is_in("ratio", [:decimal("0.5"), :integer(16_777_217)]),
    `"ratio" IN (0.5, 16777216)`,
  )

  out_of_range = each("1" + "0".repeat(39), "0." + "0".repeat(50) + "1")
  expect writes(:compare("ratio", :less, :decimal(out_of_range)), "\"ratio\" < {out_of_range}")
}

test "a number that the database couldn't compare with a float is refused" {
  beyond_32: Value = :decimal(each("1" + "0".repeat(39), "0." + "0".repeat(50) + "1"))
  expect refusal([with_check(:is_in("ratio", [:integer(1), beyond_32]))]) == :invalid_check("ratio")

  beyond_64: Value = :decimal(each("1" + "0".repeat(309), "0." + "0".repeat(400) + "1"))
  expect refusal([with_check(:compare("ratio", :not_equal, beyond_64))]) == :invalid_check("ratio")
}

test "nested conditions keep their grouping" {
  either: Condition = :any_of([:is_null("id"), :is_null("parent")])
  expect writes(
    :all_of([either, :negated(either)]),
    `("id" IS NULL OR "parent" IS NULL) AND NOT ("id" IS NULL OR "parent" IS NULL)`,
  )
}

test "a check that makes no sense is refused, however deep the mistake is" {
  cases: List<(Condition, tabledef.Reason)> = [
    (:is_null("cost"), :unknown_column("cost")),
    (:compare("price", :equal, :text("1")), :invalid_check("price")),
    (:is_in("price", [:integer(1), :decimal("1) OR (1")]), :invalid_check("price")),
    (:compare_length("price", :equal, 1), :invalid_check("price")),
    (:compare_columns("title", :equal, "image"), :mismatched_columns("title", "image")),
    (:is_in("price", []), :empty_check),
    (:any_of([]), :empty_check),
  ]

  for (condition, reason) in cases {
    expect refusal([with_check(:negated(:all_of([:is_null("id"), condition])))]) == reason
  }
}

test "a check that the dialect can't make is refused, and never left out" {
  table = with_check(:any_of([:compare_length("title", :greater, 0)]))
  dialect =
    each(Dialect { ..postgres, checks: :unsupported }, Dialect { ..postgres, char_length: none })
  expect refusal([table], dialect) == :unsupported_check(["title"])
  expect refusal([table], mysql) is none

  automatic = each("id", "parent")
  expect refusal([with_check(:is_null(automatic))], mysql) == :unsupported_check([automatic])
}
