import tabledef {
  Column, Dialect, EmulatedType, NativeTypes, Table, Type, generate, postgres, sqlite,
}
import ./helpers { create_sql }

fn table_of(type: Type) -> Table { Table { name: "t", columns: [Column("c", type)] } }

fn emulation(type: Type, dialect: Dialect) -> EmulatedType? {
  :column_type(emulated) =
    (try generate([table_of(type)], dialect).emulated.first()).feature else return none
  emulated
}

test "a check holds an emulated column to its declared type" {
  cases: List<(Type, Text)> = [
    (:boolean, `"c" IN (0, 1)`),
    (:int16, `"c" >= -32768 AND "c" <= 32767`),
    (:int32, `"c" >= -2147483648 AND "c" <= 2147483647`),
    (:decimal(5, 2), `"c" > -1000 AND "c" < 1000`),
    (:decimal(2, 2), `"c" > -1 AND "c" < 1`),
    (:varchar(7), `length("c") <= 7`),
    (:varbinary(7), `length("c") <= 7`),
    (:one_of(["new", "won't"]), `"c" IN ('new', 'won''t')`),
  ]

  for (type, sql) in cases {
    expect create_sql(table_of(type), sqlite).contains("CONSTRAINT \"ty_t_c\" CHECK ({sql})")
    expect emulation(type, sqlite)?.is_checked == true
  }
}

test "a 64-bit integer keeps its range in a decimal" {
  dialect = Dialect { ..postgres, types: NativeTypes { decimal: postgres.types.decimal } }
  expect create_sql(table_of(:int64), dialect)
    .contains(`"c" >= -9223372036854775808 AND "c" <= 9223372036854775807`)
}

test "where there can be no check, the list says so" {
  (type, dialect) = each(
    (Type.date, sqlite),
    (Type.varchar(7), Dialect { ..sqlite, char_length: none }),
    (Type.varchar(7), Dialect { ..sqlite, checks: :unsupported }),
  )
  expect emulation(type, dialect)
    == EmulatedType { column: "c", declared: type, stored: :text, is_checked: false }
  expect not create_sql(table_of(type), dialect).contains("CHECK")
}

test "a native type needs no check, and isn't listed" {
  type: Type = each(:boolean, :int16, :decimal(5, 2), :varchar(7), :uuid)
  expect emulation(type, postgres) is none
  expect not create_sql(table_of(type)).contains("CHECK")
}
