// Checks in a real SQLite that a column holds only what it was given or was declared to get. It
// tries every type in every role, with each default that it can have, both nullable and not.

import tabledef { Column, Dialect, ForeignKey, Index, NativeTypes, Table, Type, Value, sqlite }
import time
import ./session { expect_session }

// A type, a default for it, that default as SQLite quotes it, and another value. No default is 1,
// which is the number that SQLite would make up.
const samples: List<(Type, Value, Text, Text)> = [
  (:boolean, :boolean(false), "0", "1"),
  (:int16, :integer(7), "7", "-3"),
  (:int32, :integer(0), "0", "-3"),
  (:int64, :integer(Int.min_value()), "-9223372036854775808", "9223372036854775807"),
  (:decimal(4, 0), :integer(7), "7", "-3"),
  (:decimal(18, 0), :decimal("7.0"), "7", "-3"),
  (:decimal(4, 2), :integer(7), "7.0", "-3.25"),
  (:float32, :decimal("0.5"), "0.5", "-3.0"),
  (:float64, :integer(7), "7.0", "-3.25"),
  (:varchar(2), :text(""), "''", "'b'"),
  (:text, :text("7"), "'7'", "'b'"),
  (:one_of(["a", "b"]), :text("a"), "'a'", "'b'"),
  (:varbinary(2), :bytes([]), "X''", "X'02'"),
  (:blob, :bytes([7]), "X'07'", "X'02'"),
  (:date, :date(time.Date { year: 2027, month: 1, day: 31 }), "'2027-01-31'", "'1999-12-31'"),
  (
    :timestamp,
    :timestamp(Moment.epoch()),
    "'1970-01-01 00:00:00.000000'",
    "'1999-12-31 23:59:59.000000'",
  ),
  (
    :uuid,
    :uuid("a0000000-0000-0000-0000-000000000000"),
    "'a0000000-0000-0000-0000-000000000000'",
    "'b0000000-0000-0000-0000-000000000000'",
  ),
]

// A user's own dialect may give the name that SQLite numbers to other types, and in another case.
const adjusted = Dialect {
  ..sqlite,
  types: NativeTypes { ..sqlite.types, boolean: "INTEGER", int16: "Integer", int32: "integer" },
}

type Role = plain | indexed | unique_key | whole_key | part_of_key | key_and_reference

// The column is named c. There's another beside it, which every row gives.
fn table_with(column: Column, role: Role) -> Table {
  plain = Table { name: "t", columns: [column, Column("other", :int64)] }
  keyed = Table { ..plain, primary_key: ["c"] }
  match role {
    :plain => plain
    :indexed => Table { ..plain, indexes: [Index { columns: ["c"] }] }
    :unique_key => Table { ..plain, primary_key: ["other"], unique_keys: [["c"]] }
    :whole_key => keyed
    :part_of_key => Table { ..plain, primary_key: ["c", "other"] }
    :key_and_reference => Table {
      ..keyed,
      foreign_keys: [ForeignKey { columns: ["c"], target: "t" }],
    }
  }
}

// Inserts a row with a null, one that leaves the column out, and one with the value `given`.
// `on_null` and `on_left_out` are what the first two should hold, or none if they're refused.
fn try_column(table: Table, given: Text, on_null: Text?, on_left_out: Text?, dialect: Dialect) {
  statements = """
    INSERT INTO t (c, other) VALUES (NULL, 1);
    INSERT INTO t (other) VALUES (2);
    INSERT INTO t (c, other) VALUES ({given}, 3);
    SELECT other, quote(c) FROM t ORDER BY other;
    """

  var rows = List<Text>(), refusals = List<Text>()
  for at, stored in [on_null, on_left_out, some(given)] {
    if stored is some(value) {
      rows.push("{at + 1}|{value}")
    } else {
      refusals.push("NOT NULL constraint failed: t.c")
    }
  }

  expect_session([table], statements, rows, refusals, dialect)
}

fn try_role(role: Role, dialect: Dialect) {
  for (type, default, quoted, given) in samples {
    try_column(table_with(Column("c", type), role), given, none, none, dialect)
    defaulted = Column("c", type, default: :value(default))
    try_column(table_with(defaulted, role), given, none, quoted, dialect)

    if role is :plain | :indexed | :unique_key {
      nullable = Column("c", type, is_nullable: true)
      try_column(table_with(nullable, role), given, "NULL", "NULL", dialect)
      try_column(
        table_with(Column { ..defaulted, is_nullable: true }, role),
        given,
        "NULL",
        quoted,
        dialect,
      )
    }

    if type.is_integer() and role is :whole_key | :key_and_reference {
      try_column(table_with(Column("c", type, default: :identity), role), given, "1", "2", dialect)
    }
  }

  statements = """
    INSERT INTO t (c, other) VALUES (NULL, 1);
    INSERT INTO t (other) VALUES (2);
    SELECT other, abs(julianday(c) - julianday('now')) < 1.0 / 24 FROM t;
    """

  stamped = table_with(Column("c", :timestamp, default: :now), role)
  expect_session([stamped], statements, ["2|1"], ["NOT NULL constraint failed: t.c"], dialect)
}

fn main() {
  for dialect in [sqlite, adjusted] {
    for role in Role.all { try_role(role, dialect) }
  }
}
