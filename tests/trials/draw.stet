// Draws names, types and values that every built-in dialect accepts, and leans toward awkward ones.

import random { Rng }
import tabledef { Type }
import unicode

pub fn pick<T: Copy>(edit rng: Rng, items: [T]) -> T {
  rng.choice(items) else panic("there's something to pick")
}

// Whatever might end a quote, start a comment, or be taken for a keyword or a placeholder.
const pieces: List<Text> = [
  "a", "B", "_", "é", "😀", " ", "'", "\"", "`", "\\", "[", "]", ";", "--", "/*", "#", "$$", "$1",
  "?", "%s", ".", ", ", "(", ")", "select", "null", "true", "rowid", "NEW.",
]

const controls: List<Text> = ["\n", "\r", "\t", "\u{1a}"]

pub fn draw_text(edit rng: Rng) -> Text {
  var text = ""
  for _ in 0..rng.below(5) { text.add(pick(edit rng, pieces + controls)) }
  text
}

// A name that differs from those that are taken. Some are just like a generated name.
pub fn draw_name(edit rng: Rng, taken: [Text], limit: Int = 63) -> Text {
  loop {
    var name = ""
    if not taken.is_empty() and rng.chance(0.2) {
      name = (if rng.chance(0.5) { "pk_" } else { "PK_" }) + pick(edit rng, taken)
    } else {
      for _ in 0..pick(edit rng, [1, 1, 2, 4, 60]) { name.add(pick(edit rng, pieces)) }
    }

    short = name.first_bytes(limit)
    if taken.all(other => unicode.lower(other) != unicode.lower(short)) { return short }
  }
}

// MySQL can't put the other types in a key.
pub fn draw_key_type(edit rng: Rng) -> Type {
  precision = rng.between(1, 15)
  types: List<Type> = [
    :boolean,
    :int16,
    :int32,
    :int64,
    :float32,
    :float64,
    :date,
    :timestamp,
    :uuid,
    :decimal(precision, rng.between(0, precision)),
    :decimal(rng.between(1, 18), 0),
    :varchar(rng.between(1, 6)),
    :varbinary(rng.between(1, 3)),
    :one_of([draw_text(edit rng), draw_text(edit rng)]),
  ]

  pick(edit rng, types)
}

pub fn draw_type(edit rng: Rng) -> Type {
  if rng.chance(0.2) { pick(edit rng, [Type.text, :blob]) } else { draw_key_type(edit rng) }
}
