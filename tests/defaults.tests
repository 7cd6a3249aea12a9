import tabledef {
  Column, Default, Dialect, NativeDecimal, NativeTypes, Table, Type, Value, mysql, postgres, sqlite,
}
import time
import ./helpers { create_sql, refusal }

fn with_default(type: Type, default: Default) -> Table {
  Table {
    name: "t",
    columns: [Column("c", type, default: default)],
    primary_key: if default is :identity { ["c"] } else { [] },
  }
}

// What follows NOT NULL in the column's definition.
fn clause(type: Type, default: Default, dialect: Dialect = postgres) -> Text {
  line = create_sql(with_default(type, default), dialect).lines()[1].trim_suffix(",").text()
  (line.cut_text("NOT NULL").1 else panic("the column isn't nullable")).trim()
}

fn fits(type: Type, value: Value) -> Bool {
  reason = refusal([with_default(type, :value(value))]) else return true
  expect reason == :invalid_default("c")
  false
}

test "each kind of value is written in the dialect's way" {
  expect clause(:boolean, :value(:boolean(true))) == "DEFAULT TRUE"
  expect clause(:boolean, :value(:boolean(false))) == "DEFAULT FALSE"
  expect clause(:boolean, :value(:boolean(true)), sqlite) == "DEFAULT 1"
  expect clause(:boolean, :value(:boolean(false)), sqlite) == "DEFAULT 0"
  expect clause(:int16, :value(:integer(-5))) == "DEFAULT -5"
  expect clause(:decimal(4, 2), :value(:decimal("-00.50"))) == "DEFAULT -0.5"
  expect clause(:decimal(4, 0), :value(:decimal("100.00"))) == "DEFAULT 100"
  expect clause(:blob, :value(:bytes([0, 255]))) == "DEFAULT (decode('00ff', 'hex'))"
  expect clause(:varbinary(2), :value(:bytes([0, 255])), mysql) == "DEFAULT X'00ff'"
  expect clause(:date, :value(:date(time.Date { year: 987, month: 6, day: 5 })))
    == "DEFAULT '0987-06-05'"
  expect clause(:timestamp, :value(:timestamp(Moment.epoch() - 1us)))
    == "DEFAULT '1969-12-31 23:59:59.999999'"
  expect clause(:uuid, :value(:uuid("ABCDEF00-0000-0000-0000-000000000000")))
    == "DEFAULT 'abcdef00-0000-0000-0000-000000000000'"
}

test "text can't break out of its quotes" {
  default: Default = :value(:text(`\'); --`))
  expect clause(:varchar(9), default) == `DEFAULT '\''); --'`
  expect clause(:varchar(9), default, mysql) == `DEFAULT '\\''); --'`
}

test "the time and the next number come from the dialect" {
  expect clause(:timestamp, :now, mysql) == "DEFAULT (utc_timestamp(6))"
  expect clause(:int64, :identity) == "GENERATED BY DEFAULT AS IDENTITY"
  expect clause(:int64, :identity, sqlite) == ""

  bare = Dialect { max_name_bytes: 30, types: postgres.types }
  expect refusal([with_default(:timestamp, :now)], bare) == :unsupported_default("c")
  expect refusal([with_default(:int64, :identity)], bare) == :unsupported_default("c")

  no_integers = Dialect { ..postgres, types: NativeTypes { decimal: postgres.types.decimal } }
  expect refusal([with_default(:int64, :identity)], no_integers) == :unsupported_default("c")
}

test "an identity is refused if SQLite wouldn't number a key of its type" {
  adjusted = Dialect {
    ..sqlite,
    types: NativeTypes { ..sqlite.types, int16: "smallint", int32: "INTEGER" },
  }

  expect refusal([with_default(:int16, :identity)], adjusted) == :unsupported_default("c")
  expect refusal([with_default(each(:int32, :int64), :identity)], adjusted) is none
}

test "only a timestamp can default to now, and only an integer key can be an identity" {
  table = each(with_default(:date, :now), with_default(:uuid, :identity), Table {
    ..with_default(:int64, :identity),
    primary_key: [],
  })

  expect refusal([table]) == :invalid_default("c")
}

test "a number has to be in the column's range" {
  expect fits(:int16, :integer(-32_768)) and not fits(:int16, :integer(32_768))
  expect fits(:int32, :integer(2_147_483_647)) and not fits(:int32, :integer(2_147_483_648))
  expect fits(:int64, :integer(Int.min_value()))
    and not fits(:int64, :decimal("9223372036854775808"))
  expect fits(:int16, :decimal("1.0")) and not fits(:int16, :decimal("1.5"))
  expect fits(:decimal(4, 2), :decimal("99.990")) and fits(:decimal(2, 2), :integer(0))
  expect not fits(:decimal(4, 2), :integer(100)) and not fits(:decimal(4, 2), :decimal("0.001"))

  extreme: Value = :decimal(each("1" + "0".repeat(39), "0." + "0".repeat(50) + "1"))
  expect fits(:float64, extreme) and not fits(:float32, extreme)
  expect fits(:float32, :decimal("0.0"))
}

test "other values have to be well formed, and of the column's type and size" {
  expect not fits(:float64, :decimal(each("", "-", "--1", "1.", ".5", "1e3", "1.2.3", "1); --")))
  expect fits(:varchar(2), :text("éé")) and not fits(:varchar(2), :text("abc"))
  expect not fits(:varbinary(1), :bytes([1, 2]))
  expect fits(:one_of(["a"]), :text("a")) and not fits(:one_of(["a"]), :text("b"))
  expect not fits(:text, :text("a\0"))
  expect not fits(:text, :integer(1)) and not fits(:int32, :boolean(true))
  expect not fits(:uuid, :uuid(each("", "0000000g-0000-0000-0000-000000000000")))
  expect not fits(:date, :date(time.Date { year: 0, month: 12, day: 31 }))

  end = Moment.from_ms(time.max_millis + 1)
  expect fits(:timestamp, :timestamp(end - 1us)) and not fits(:timestamp, :timestamp(end))
}
