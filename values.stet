// The constants in defaults and checks, and which types they suit.

import time
import ./types { Type }

pub type Value =
  | boolean(Bool)
  | integer(Int)
  | decimal(Text)  // Such as "-12.50".
  | text(Text)
  | bytes(List<u8>)
  | date(time.Date)
  | timestamp(Moment)
  | uuid(Text)  // With its four hyphens.

// Whether the value is well formed, and can be compared with a column of this type.
pub fn Value.suits(self, column: Type) -> Bool {
  match self {
    :boolean(_) => column is :boolean
    :integer(_) => column.is_number()
    :decimal(text) => column.is_number() and parse_number(text) is not none
    // PostgreSQL can't store a zero byte in text, and other drivers would end the statement there.
    :text(text) => not text.has(0) and match column {
      :one_of(choices) => choices.has(text)
      else => column.is_text()
    }
    :bytes(_) => column.is_binary()
    :date(date) => column is :date and date.year >= 1
    :timestamp(moment) => column is :timestamp and year_one <= moment < year_ten_thousand
    :uuid(text) => column is :uuid and is_uuid(text)
  }
}

const year_one = time.Date { year: 1, month: 1, day: 1 }.start_of_day()
const year_ten_thousand = Moment.from_ms(time.max_millis + 1)

// Whether a column of this type can store the value, without cutting it short.
pub fn Value.fits(self, column: Type) -> Bool {
  if not @suits(column) { return false }

  match self {
    :integer(n) => parse_number("{n}") is some(number) and number.fits(column)
    :decimal(text) => parse_number(text) is some(number) and number.fits(column)
    :text(text) => not (column is :varchar(length) and text.char_count() > length)
    :bytes(bytes) => not (column is :varbinary(length) and bytes.size > length)
    :boolean(_) | :date(_) | :timestamp(_) | :uuid(_) => true
  }
}

// A number's digits, without the zeros at either end.
pub type Number { is_negative: Bool, whole: Text, fraction: Text }

pub fn parse_number(text: Str) -> Number? {
  (whole, after_point) = text.trim_prefix("-").cut('.')
  fraction = after_point else "0"
  if not is_digits(whole) or not is_digits(fraction) { return none }

  Number {
    is_negative: text.starts_with("-"),
    whole: whole.trim_start_chars("0"),
    fraction: fraction.trim_end_chars("0"),
  }
}

// A whole number has no point, or SQLite would read it as a float and lose its last digits.
Number is Shown {
  fn text(self) -> Text {
    var text: Text = if @is_negative { "-" } else { "" }
    text.add(if @whole.is_empty() { "0" } else { @whole })
    if not @fraction.is_empty() { text.add(".{@fraction}") }
    text
  }
}

fn Number.fits(self, column: Type) -> Bool {
  match column {
    :int16 => @text().to_int() is some(n) and i16.of(n) is not none
    :int32 => @text().to_int() is some(n) and i32.of(n) is not none
    :int64 => @text().to_int() is not none
    :decimal(precision, scale) => @whole.size <= precision - scale and @fraction.size <= scale
    :float32 => @text().to_f32() is some(x) and @is_near(F64(x))
    :float64 => @text().to_float() is some(x) and @is_near(x)
    else => false
  }
}

// A float may round a number, but not to infinity or to zero.
fn Number.is_near(self, rounded: F64) -> Bool {
  rounded.is_finite() and (rounded != 0.0 or (@whole.is_empty() and @fraction.is_empty()))
}

fn is_digits(text: Str) -> Bool {
  not text.is_empty() and text.bytes.all(byte => byte.is_digit())
}

fn is_uuid(text: Str) -> Bool {
  text.split('-').map(group => group.size) == [8, 4, 4, 4, 12]
    and text.bytes.all(byte => byte == '-' or byte.to_digit(16) is not none)
}

// In the form that an emulated timestamp is stored in, which sorts by time.
pub fn timestamp_text(moment: Moment) -> Text {
  micros = moment.micros().floor_mod(1_000_000)
  second = Moment.from_seconds(moment.micros().floor_div(1_000_000))
  clock = time.time_of_day(second)
  fields = [Int(clock.hour), clock.minute, clock.second].map(n => n.zero_pad(2))
  "{time.date(second)} {fields.join(":")}.{micros.zero_pad(6)}"
}
