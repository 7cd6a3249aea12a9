// Writes names and values for the trials' own statements. It shares nothing with the library, and
// where it can, leaves the work to the database.

import codec
import tabledef { Value }
import ./exchanges { Engine }

pub fn name(text: Str) -> Text { "\"{text.split('"').list().join("\"\"")}\"" }

pub fn value(given: Value, engine: Engine) -> Text {
  match (given, engine) {
    (:boolean(is_true), _) => if is_true { "(0 = 0)" } else { "(0 = 1)" }
    (:integer(n), _) => "{n}"
    // SQLite would read a whole number with a point as a float.
    (:decimal(text), _) if text.has('.') => text.trim_end_chars("0").trim_suffix(".")
    (:decimal(text), _) => text
    (:text(text), :sqlite) => "CAST(X'{codec.hex(text)}' AS text)"
    (:text(text), :postgres) => "convert_from('\\x{codec.hex(text)}', 'UTF8') COLLATE \"C\""
    (:bytes(bytes), :sqlite) => "X'{codec.hex(bytes)}'"
    (:bytes(bytes), :postgres) => "bytea '\\x{codec.hex(bytes)}'"
    (:date(date), :sqlite) => "printf('%04d-%02d-%02d', {date.year}, {date.month}, {date.day})"
    (:date(date), :postgres) => "make_date({date.year}, {date.month}, {date.day})"
    (:timestamp(moment), _) => timestamp(moment, engine)
    (:uuid(text), :sqlite) => "lower('{text}')"
    (:uuid(text), :postgres) => "uuid '{text}'"
  }
}

fn timestamp(moment: Moment, engine: Engine) -> Text {
  seconds = moment.micros().floor_div(1_000_000)
  micros = moment.micros().floor_mod(1_000_000)
  match engine {
    :sqlite => "(datetime({seconds}, 'unixepoch') || printf('.%06d', {micros}))"
    :postgres =>
      "(timestamp 'epoch' + make_interval(secs => {seconds}) + interval '{micros} microseconds')"
  }
}
