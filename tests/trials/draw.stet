// Draws names, types and values that every built-in dialect accepts, and leans toward awkward ones.

import random { Rng }
import tabledef { Type, Value }
import time
import unicode

pub fn pick<T: Copy>(edit rng: Rng, items: [T]) -> T {
  rng.choice(items) else panic("there's something to pick")
}

// Whatever might end a quote, start a comment, or be taken for a keyword or a placeholder.
const pieces: List<Text> = [
  "a", "B", "_", "é", "😀", " ", "'", "\"", "`", "\\", "[", "]", ";", "--", "/*", "#", "$$", "$1",
  "?", "%s", ".", ", ", "(", ")", "select", "null", "true", "rowid", "NEW.",
]

const text_pieces: List<Text> = pieces + ["\n", "\r", "\t", "\u{1a}"]

pub fn draw_text(edit rng: Rng) -> Text {
  var text = ""
  for _ in 0..rng.below(5) { text.add(pick(edit rng, text_pieces)) }
  text
}

// A name that differs from those that are taken. Some are just like a generated name.
pub fn draw_name(edit rng: Rng, taken: [Text], limit: Int = 63) -> Text {
  loop {
    var name = ""
    if not taken.is_empty() and rng.chance(0.2) {
      name = (if rng.chance(0.5) { "pk_" } else { "PK_" }) + pick(edit rng, taken)
    } else {
      for _ in 0..pick(edit rng, [1, 1, 2, 4, 60]) { name.add(pick(edit rng, pieces)) }
    }

    short = name.first_bytes(limit)
    if taken.all(other => unicode.lower(other) != unicode.lower(short)) { return short }
  }
}

// MySQL can't put the other types in a key.
pub fn draw_key_type(edit rng: Rng) -> Type {
  precision = rng.between(1, 15)
  types: List<Type> = [
    :boolean,
    :int16,
    :int32,
    :int64,
    :float32,
    :float64,
    :date,
    :timestamp,
    :uuid,
    :decimal(precision, rng.between(0, precision)),
    :decimal(rng.between(1, 18), 0),
    :varchar(rng.between(1, 6)),
    :varbinary(rng.between(1, 3)),
    :one_of([draw_text(edit rng), draw_text(edit rng)]),
  ]

  pick(edit rng, types)
}

pub fn draw_type(edit rng: Rng) -> Type {
  if rng.chance(0.2) { pick(edit rng, [Type.text, :blob]) } else { draw_key_type(edit rng) }
}

// A value that fits the type. There are few enough of them that two are often equal.
pub fn draw_value(edit rng: Rng, type: Type) -> Value {
  match type {
    :boolean => :boolean(rng.chance(0.5))
    :int16 => draw_integer(edit rng, 32_767)
    :int32 => draw_integer(edit rng, 2_147_483_647)
    :int64 => draw_integer(edit rng, Int.max_value())
    :decimal(precision, scale) => {
      sign = if rng.chance(0.3) { "-" } else { "" }
      whole = draw_digits(edit rng, precision - scale)
      :decimal("{sign}0{whole}.{draw_digits(edit rng, scale)}0")
    }
    :float32 | :float64 => pick(edit rng, floats)
    :varchar(length) => {
      var text = draw_text(edit rng)
      while text.char_count() > length { _ = text.pop() }
      :text(text)
    }
    :text => :text(draw_text(edit rng))
    :one_of(choices) => :text(pick(edit rng, choices))
    :varbinary(length) => draw_bytes(edit rng, length)
    :blob => draw_bytes(edit rng, 4)
    :date => :date(time.date(Moment.from_seconds(pick(edit rng, seconds))))
    :timestamp => {
      second = Moment.from_seconds(pick(edit rng, seconds))
      :timestamp(second + pick(edit rng, [0us, 1us, 50ms, 999_999us]))
    }
    :uuid =>
      :uuid("{pick(edit rng, ['0', '9', 'a', 'A', 'B', 'f'])}0000000-0000-0000-0000-00000000000c")
  }
}

const floats: List<Value> = [
  :integer(0),
  :integer(1),
  :integer(16_777_217),
  :decimal("0.5"),
  :decimal("0.1"),
  :decimal("-0.7"),
  :decimal("0.00000001"),
]

// From the first second of the year 1 to the last of 9999.
const seconds = [-62_135_596_800, -31_000_000_000, -1, 0, 951_786_123, 253_402_300_799]

fn draw_integer(edit rng: Rng, largest: Int) -> Value {
  :integer(pick(edit rng, [-largest - 1, -1, 0, 1, 10, largest - 1, largest]))
}

fn draw_digits(edit rng: Rng, most: Int) -> Text {
  if rng.chance(0.2) { return "9".repeat(most) }
  var digits = ""
  for _ in 0..pick(edit rng, [0, min(1, most), most]) { digits.add("{rng.below(10)}") }
  digits
}

fn draw_bytes(edit rng: Rng, most: Int) -> Value {
  var bytes = List<u8>()
  for _ in 0..rng.between(0, most) { bytes.push(pick(edit rng, [u8(0), '\'', '\\', 255])) }
  :bytes(bytes)
}
