// Column types, and the choice of a dialect's type to store each in.

pub type Length = Size where it >= 1
pub type Precision = Int where it >= 1

pub type Type =
  | boolean
  | int16
  | int32
  | int64
  | decimal(Precision, Size)  // The digits in all, and how many of those follow the point.
  | float32
  | float64
  | varchar(Length)  // At most this many Unicode characters.
  | text
  | varbinary(Length)  // At most this many bytes.
  | blob
  | date
  | timestamp  // In UTC, to the microsecond.
  | uuid
  | one_of(List<Text>)

pub fn Type.is_integer(self) -> Bool { self is :int16 | :int32 | :int64 }
pub fn Type.is_float(self) -> Bool { self is :float32 | :float64 }
pub fn Type.is_number(self) -> Bool { @is_integer() or @is_float() or self is :decimal(_, _) }
pub fn Type.is_text(self) -> Bool { self is :varchar(_) | :text | :one_of(_) }
pub fn Type.is_binary(self) -> Bool { self is :varbinary(_) | :blob }

// Whether the other type is this one, or a wider one of the same kind. An integer also widens to a
// decimal or a float that holds each of its values exactly.
pub fn Type.widens_to(self, other: Type) -> Bool {
  claim if result { is_as_wide(other, self) }
  claim if other == self { result }

  // An integer is refused only a type that would lose one of its values.
  claim if @is_integer() and is_as_wide(other, self) { result } by {
    // Each type that's refused lacks the integer's lowest value.
    prove if self is :int16 { holds(other, :number(-(1 << 15), 0)) }
    prove if self is :int32 { holds(other, :number(-(1 << 31), 0)) }
    prove if self is :int64 { holds(other, :number(-(1 << 63), 0)) }
  }

  // No other type becomes another kind of number.
  claim if result and other.is_number() and not @is_integer() {
    (@is_float() and other.is_float()) or (self is :decimal(_, _) and other is :decimal(_, _))
  }

  match (self, other) {
    (:int16, :int32 | :int64) | (:int32, :int64) | (:float32, :float64) => true
    (:int16, :float32 | :float64) | (:int32, :float64) => true
    (:int16, :decimal(digits, places)) => digits - places >= 5
    (:int32, :decimal(digits, places)) => digits - places >= 10
    (:int64, :decimal(digits, places)) => digits - places >= 19
    (:varchar(_), :text) | (:varbinary(_), :blob) => true
    (:varchar(length), :varchar(longer)) | (:varbinary(length), :varbinary(longer)) =>
      length <= longer
    (:decimal(digits, places), :decimal(more_digits, more_places)) => {
      proof power_grows_with_exponent(10, max(digits - places, 0), more_digits - more_places)
      places <= more_places and digits - places <= more_digits - more_places
    }
    (:one_of(choices), :one_of(more)) => Set.of(more).has_all(Set.of(choices))
    else => self == other
  }
}

// A dialect's name for each type that it has. One that's left out is emulated.
pub data NativeTypes {
  boolean: Text? = none,
  int16: Text? = none,
  int32: Text? = none,
  int64: Text? = none,
  decimal: NativeDecimal? = none,
  float32: Text? = none,
  float64: Text? = none,
  varchar: NativeSized? = none,
  text: Text? = none,
  varbinary: NativeSized? = none,
  blob: Text? = none,
  date: Text? = none,
  timestamp: Text? = none,
  uuid: Text? = none,
}

pub data NativeDecimal { name: Text, max_precision: Precision, max_scale: Size }

// A type that's written `name(size)`. If its size doesn't count characters, `units_per_item` is the
// most that one character can take: 2 for UTF-16 units, or 4 for bytes of UTF-8.
pub data NativeSized { name: Text, max_size: Length, units_per_item: Length = 1 }

fn NativeSized.sql(self, length: Length) -> Text? {
  if length > @max_size / @units_per_item { return none }
  "{@name}({length * @units_per_item})"
}

fn NativeDecimal.sql(self, precision: Precision, scale: Size) -> Text? {
  if precision > @max_precision or scale > @max_scale { return none }
  "{@name}({precision}, {scale})"
}

// How the dialect writes exactly this type, if it has it.
pub fn NativeTypes.sql(self, wanted: Type) -> Text? {
  match wanted {
    :boolean => @boolean
    :int16 => @int16
    :int32 => @int32
    :int64 => @int64
    :decimal(precision, scale) => (try @decimal).sql(precision, scale)
    :float32 => @float32
    :float64 => @float64
    :varchar(length) => (try @varchar).sql(length)
    :text => @text
    :varbinary(length) => (try @varbinary).sql(length)
    :blob => @blob
    :date => @date
    :timestamp => @timestamp
    :uuid => @uuid
    :one_of(_) => none
  }
}

// All that a column of one of the dialect's own types would take. A size that's multiplied to leave
// room for the largest items has room for more of the small ones.
pub fn NativeTypes.room_in(self, native: Type) -> Type {
  match native {
    :varchar(length) if @varchar is some(sized) => :varchar(length * sized.units_per_item)
    :varbinary(length) if @varbinary is some(sized) => :varbinary(length * sized.units_per_item)
    else => native
  }
}

// The type to store a column in, or none if the dialect has none that's wide enough.
pub fn NativeTypes.storage_for(self, declared: Type) -> Type? {
  claim if result is some(stored) { @sql(stored) is not none and is_as_wide(stored, declared) }
  claim if @sql(declared) is not none { result == declared }

  if @sql(declared) is not none { return declared }
  for substitute in substitutes(declared) {
    if @sql(substitute) is not none { return substitute }
  }

  none
}

// The other types that hold every value of this one, best first.
fn substitutes(declared: Type) -> List<Type> {
  claim every substitute in result { is_as_wide(substitute, declared) }

  match declared {
    :boolean => [:int16, :int32, :int64, :decimal(1, 0)]
    :int16 => [:int32, :int64, :decimal(5, 0)]
    :int32 => [:int64, :decimal(10, 0)]
    :int64 => [:decimal(19, 0)]
    :decimal(precision, scale) => decimal_substitutes(precision, scale)
    :float32 => [:float64]
    :varchar(_) => [:text]
    :varbinary(_) => [:blob]
    :date => [:varchar(10), :text]
    :timestamp => [:varchar(26), :text]
    :uuid => [:varchar(36), :text]
    :one_of(choices) => [:varchar(longest(choices)), :text]
    :float64 | :text | :blob => []
  }
}

// Text isn't among these, since it would compare 9 as more than 10.
fn decimal_substitutes(precision: Precision, scale: Size) -> List<Type> {
  claim every substitute in result { is_as_wide(substitute, :decimal(precision, scale)) }

  var found = List<Type>()
  if scale == 0 and precision <= 4 { found.push(:int16) }
  if scale == 0 and precision <= 9 { found.push(:int32) }
  if scale == 0 and precision <= 18 { found.push(:int64) }

  // A number of up to 15 digits is unchanged by a trip through a 64-bit float.
  if scale <= precision <= 15 { found.push(:float64) }
  found
}

fn longest(choices: [Text]) -> Length {
  claim every choice in choices { choice.char_count() <= result }

  var length: Length = 1
  for choice in choices { length = max(length, choice.char_count()) }
  length
}

// The most that a value can take up in a key, as MySQL counts it, or none if there's no bound.
pub fn key_bytes(stored: Type) -> i128? {
  match stored {
    :boolean => 1
    :int16 => 2
    :date => 3
    :int32 | :float32 => 4
    :int64 | :float64 | :timestamp => 8
    :uuid => 16
    :decimal(precision, _) => precision / 2 + 1
    :varchar(length) => 4 * i128(length)
    :one_of(choices) => 4 * i128(longest(choices))
    :varbinary(length) => length
    :text | :blob => none
  }
}

// Anything that a column could be asked to store. A Boolean is the number 0 or 1.
spec type Datum =
  | number(Int, Int)  // The whole part, and how many digits follow the point.
  | single_float
  | double_float
  | characters(Text)
  | bytes(Int)
  | date
  | timestamp
  | uuid

pub spec fn is_as_wide(stored: Type, declared: Type) -> Bool {
  every datum: Datum {
    if holds(declared, datum) { holds(stored, datum) }
  }
}

// What each type can store without loss.
spec fn holds(column: Type, datum: Datum) -> Bool {
  match datum {
    :number(whole, places) => places >= 0 and match column {
      :boolean => places == 0 and 0 <= whole <= 1
      :int16 => places == 0 and -(1 << 15) <= whole < 1 << 15
      :int32 => places == 0 and -(1 << 31) <= whole < 1 << 31
      :int64 => places == 0 and -(1 << 63) <= whole < 1 << 63
      :decimal(precision, scale) => places <= scale and has_digits(whole, precision - scale)
      :float32 => places == 0 and -(1 << 24) <= whole <= 1 << 24
      :float64 => has_digits(whole, 15 - places)
      else => false
    }
    :single_float => column is :float32 | :float64
    :double_float => column is :float64
    :characters(text) => match column {
      :one_of(choices) => choices.has(text)
      else => holds_characters(column, text.char_count())
    }
    :bytes(count) => column is :blob or (column is :varbinary(length) and count <= length)
    :date => column is :date or holds_characters(column, "9999-12-31".size)
    :timestamp =>
      column is :timestamp or holds_characters(column, "9999-12-31 23:59:59.999999".size)
    :uuid =>
      column is :uuid or holds_characters(column, "00000000-0000-0000-0000-000000000000".size)
  }
}

spec fn holds_characters(column: Type, count: Int) -> Bool {
  column is :text or (column is :varchar(length) and count <= length)
}

// Whether a whole number can be written in this many digits. Zero needs none.
spec fn has_digits(whole: Int, digits: Int) -> Bool {
  digits >= 0 and -(10.power(digits)) < whole < 10.power(digits)
}
