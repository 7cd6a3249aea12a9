const few = NativeTypes { int64: "integer", float64: "real", text: "text", blob: "blob" }

const sized = NativeTypes {
  decimal: NativeDecimal { name: "number", max_precision: 18, max_scale: 6 },
  varchar: NativeSized { name: "nvarchar", max_size: 101, units_per_item: 2 },
  varbinary: NativeSized { name: "raw", max_size: 50 },
}

fn stored_as(types: NativeTypes, declared: Type) -> Text? {
  types.sql(try types.storage_for(declared))
}

test "a missing type is stored in the next wider one" {
  integral: Type = each(:boolean, :int16, :int32, :int64, :decimal(18, 0))
  textual: Type = each(:varchar(5), :date, :timestamp, :uuid, :one_of(["a"]))
  expect stored_as(few, integral) == "integer"
  expect stored_as(few, textual) == "text"
  expect stored_as(few, :float32) == "real"
  expect stored_as(few, :varbinary(5)) == "blob"
}

test "a decimal is stored in a float only if no digit can be lost" {
  expect stored_as(few, :decimal(15, 2)) == "real"
  expect stored_as(few, :decimal(16, 2)) is none
  expect stored_as(few, :decimal(19, 0)) is none
}

test "an integer is stored in a decimal only if it has enough digits" {
  expect stored_as(sized, :boolean) == "number(1, 0)"
  expect stored_as(sized, :int16) == "number(5, 0)"
  expect stored_as(sized, :int32) == "number(10, 0)"
  expect stored_as(sized, :int64) is none
}

test "a size is never cut down to the dialect's largest" {
  expect stored_as(sized, :decimal(18, 6)) == "number(18, 6)"
  expect stored_as(sized, :decimal(19, 6)) is none
  expect stored_as(sized, :decimal(18, 7)) is none
  expect stored_as(sized, :varbinary(50)) == "raw(50)"
  expect stored_as(sized, :varbinary(51)) is none
  expect stored_as(sized, :text) is none
}

test "a size that doesn't count characters leaves room for the largest ones" {
  expect stored_as(sized, :varchar(50)) == "nvarchar(100)"
  expect stored_as(sized, :varchar(51)) is none
  expect stored_as(sized, :varchar(1 << 56)) is none
  expect stored_as(sized, :one_of(["a", "žluť", "bb"])) == "nvarchar(8)"
}

// In each of these, a type widens to itself and the later ones.
const ladders: List<List<Type>> = [
  [:boolean],
  [:int16, :int32, :int64],
  [:float32, :float64],
  [:decimal(12, 2), :decimal(13, 3), :decimal(14, 3)],
  [:varchar(100), :varchar(254), :text],
  [:varbinary(1), :varbinary(2), :blob],
  [:one_of(["a"]), :one_of(["b", "a"])],
  [:date],
  [:timestamp],
  [:uuid],
]

// The changes of kind among those types. Each decimal there has 10 or 11 digits before its point.
const crossings: List<(Type, Type)> = [
  (:int16, :float32),
  (:int16, :float64),
  (:int16, :decimal(12, 2)),
  (:int16, :decimal(13, 3)),
  (:int16, :decimal(14, 3)),
  (:int32, :float64),
  (:int32, :decimal(12, 2)),
  (:int32, :decimal(13, 3)),
  (:int32, :decimal(14, 3)),
]

test "a type widens only within its kind, or from an integer to a number that holds it" {
  (kind, other_kind) = (each(0..ladders.size), each(0..ladders.size))
  for at, type in ladders[kind] {
    for other_at, other in ladders[other_kind] {
      is_up_ladder = kind == other_kind and at <= other_at
      expect type.widens_to(other) == (is_up_ladder or crossings.has((type, other)))
    }
  }
}

test "an integer needs a digit before a decimal's point for each of its own" {
  (type, largest) =
    each((Type.int16, "32767"), (Type.int32, "2147483647"), (Type.int64, "9223372036854775807"))
  places: Size = each(0, 1, 30)
  expect type.widens_to(:decimal(largest.size + places, places))
  expect not type.widens_to(:decimal(largest.size + places - 1, places))
}

test "a decimal can't lose a digit on either side, and choices can't lose one" {
  expect not Type.decimal(12, 2).widens_to(each(:decimal(12, 3), :decimal(20, 1)))
  expect not Type.one_of(["a", "b"]).widens_to(:one_of(["a", "B", "c"]))
  expect Type.one_of(["a", "b"]).widens_to(:one_of(["b", "a"]))
}
