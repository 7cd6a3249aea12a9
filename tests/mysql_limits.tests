// No MySQL server is run, so nothing else would notice if one of its limits moved.

import tabledef { Column, ForeignKey, Table, Type, mysql }
import ./helpers { refusal }

fn table_of(type: Type, name: Str = "t") -> Table {
  Table { name, columns: [Column("c", type, is_nullable: true)], unique_keys: [["c"]] }
}

test "a name has at most 64 bytes" {
  expect refusal([table_of(:int32, "x".repeat(64))], mysql) is none
  expect refusal([table_of(:int32, "x".repeat(65))], mysql) == :name_too_long("x".repeat(65), 64)
}

test "a decimal has at most 65 digits, and 30 places" {
  expect refusal([table_of(:decimal(65, 30))], mysql) is none
  type: Type = each(:decimal(66, 30), :decimal(65, 31))
  expect refusal([table_of(type)], mysql) == :no_type_wide_enough("c")
}

test "a check can't read a column that an update's action sets" {
  on_update: tabledef.Action = each(:cascade, :set_null)
  table = Table {
    ..table_of(:int32),
    foreign_keys: [ForeignKey { columns: ["c"], target: "u", target_columns: ["c"], on_update }],
    checks: [:is_null("c")],
  }

  expect refusal([table, table_of(:int32, "u")], mysql) == :unsupported_check(["c"])
}
