import random { Rng }
import tabledef {
  CheckSupport, Column, Dialect, EmulatedType, NativeDecimal, NativeSized, NativeTypes, Table, Type,
  generate, postgres, sqlite,
}
import ./helpers { codes, counting_bytes, create_sql }
import ./trials/draw { draw_type, pick }

fn table_of(type: Type) -> Table { Table { name: "t", columns: [Column("c", type)] } }

fn emulation(type: Type, dialect: Dialect) -> EmulatedType? {
  :column_type(emulated) =
    (try generate([table_of(type)], dialect).emulated.first()).feature else return none
  emulated
}

test "a check holds an emulated column to its declared type" {
  cases: List<(Type, Text)> = [
    (:boolean, `"c" IN (0, 1)`),
    (:int16, `"c" >= -32768 AND "c" <= 32767`),
    (:int32, `"c" >= -2147483648 AND "c" <= 2147483647`),
    (:decimal(5, 2), `"c" > -1000 AND "c" < 1000`),
    (:decimal(2, 2), `"c" > -1 AND "c" < 1`),
    (:varchar(7), `length("c") <= 7`),
    (:varbinary(7), `length("c") <= 7`),
    (:one_of(["new", "won't"]), `"c" IN ('new', 'won''t')`),
  ]

  for (type, sql) in cases {
    expect create_sql(table_of(type), sqlite).contains("CONSTRAINT \"ty_t_c\" CHECK ({sql})")
    expect emulation(type, sqlite)?.is_checked == true
  }
}

test "a 64-bit integer keeps its range in a decimal" {
  dialect = Dialect { ..postgres, types: NativeTypes { decimal: postgres.types.decimal } }
  expect create_sql(table_of(:int64), dialect)
    .contains(`"c" >= -9223372036854775808 AND "c" <= 9223372036854775807`)
}

test "where there can be no check, the list says so" {
  (type, dialect) = each(
    (Type.date, sqlite),
    (Type.varchar(7), Dialect { ..sqlite, char_length: none }),
    (Type.varchar(7), Dialect { ..sqlite, checks: :unsupported }),
  )
  expect emulation(type, dialect)
    == EmulatedType { column: "c", declared: type, stored: :text, is_checked: false }
  expect not create_sql(table_of(type), dialect).contains("CHECK")
}

test "a native type needs no check, and isn't listed" {
  type: Type = each(:boolean, :int16, :decimal(5, 2), :varchar(7), :uuid)
  expect emulation(type, postgres) is none
  expect not create_sql(table_of(type)).contains("CHECK")
}

test "a varchar that's counted in bytes is listed as emulated" {
  (checks, words) =
    each((CheckSupport.all_columns, "with a check"), (CheckSupport.unsupported, "unchecked"))
  expect generate(codes(3), Dialect { ..counting_bytes, checks }).emulated.map(it => "{it}")
    == ["t.code: varchar(3) is stored as varchar(12), {words}"]
}

fn maybe<T>(edit rng: Rng, take value: T) -> T? {
  if rng.chance(0.7) { value } else { none }
}

fn draw_sized(edit rng: Rng, name: Text) -> NativeSized? {
  sized = NativeSized {
    name,
    max_size: pick(edit rng, [8, 4000]),
    units_per_item: pick(edit rng, [1, 2, 4]),
  }

  maybe(edit rng, sized)
}

// Each type is written just as it's declared, and there's always one that's wide enough.
fn draw_dialect(edit rng: Rng) -> Dialect {
  var types = NativeTypes { int64: "int64", float64: "float64", text: "text", blob: "blob" }
  types.boolean = maybe<Text>(edit rng, "boolean")
  types.int16 = maybe<Text>(edit rng, "int16")
  types.int32 = maybe<Text>(edit rng, "int32")
  types.float32 = maybe<Text>(edit rng, "float32")
  types.date = maybe<Text>(edit rng, "date")
  types.timestamp = maybe<Text>(edit rng, "timestamp")
  types.uuid = maybe<Text>(edit rng, "uuid")
  types.decimal =
    maybe(edit rng, NativeDecimal { name: "decimal", max_precision: 10, max_scale: 4 })
  types.varchar = draw_sized(edit rng, "varchar")
  types.varbinary = draw_sized(edit rng, "varbinary")
  Dialect { max_name_bytes: 63, types }
}

test "in any dialect, a column is listed and checked just if it's written as another type" {
  var rng = random.new(11)
  for _ in 0..2000 {
    type = draw_type(edit rng)
    dialect = draw_dialect(edit rng)
    sql = create_sql(table_of(type), dialect)
    is_other = not sql.contains("\"c\" {type} NOT NULL")
    has_limit = type is not :float32 | :date | :timestamp | :uuid
    expect sql.contains("CHECK") == (is_other and has_limit)
    expect emulation(type, dialect)?.is_checked == if is_other { has_limit } else { none }
  }
}
