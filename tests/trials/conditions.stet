// Draws checks, and says what each means for a row, without going through SQL.

import random { Rng }
import tabledef { Column, Comparison, Condition, Table, Type, Value }
import ./draw { draw_text, draw_value, pick }
import ./exchanges { Engine }
import ./lookup { column_named }

// allow(may-not-terminate): the depth counts down from at most 3.
pub fn draw_condition(edit rng: Rng, columns: [Column], depth: Int) -> Condition {
  if depth <= 0 or rng.chance(0.3) { return draw_test(edit rng, columns) }
  if rng.chance(0.3) {
    return :negated(draw_condition(edit rng, columns, depth - 1))
  }

  var parts = List<Condition>()
  for _ in 0..rng.between(1, 3) { parts.push(draw_condition(edit rng, columns, depth - 1)) }
  if rng.chance(0.5) { :all_of(parts) } else { :any_of(parts) }
}

// Adds many conditions with one connective, one at a time and at either end, as a loop would.
pub fn draw_chain(edit rng: Rng, columns: [Column]) -> Condition {
  is_all = rng.chance(0.5)
  var chain = draw_test(edit rng, columns)
  for _ in 0..rng.between(100, 300) {
    next = draw_condition(edit rng, columns, 1)
    parts: List<Condition> = if rng.chance(0.5) { [chain, next] } else { [next, chain] }
    chain = if is_all { :all_of(parts) } else { :any_of(parts) }
  }

  chain
}

fn draw_test(edit rng: Rng, columns: [Column]) -> Condition {
  Column { name, type, .. } = pick(edit rng, columns)
  how = pick(edit rng, Comparison.all)
  match rng.below(8) {
    0 => :is_null(name)
    1 => :is_in(name, [draw_operand(edit rng, type), draw_operand(edit rng, type)])
    2 | 3 => {
      alike = columns.filter(other => are_alike(type, other.type))
      :compare_columns(name, how, pick(edit rng, alike).name)
    }
    4 | 5 if type.is_text() or type.is_binary() => :compare_length(name, how, rng.below(5))
    else => :compare(name, how, draw_operand(edit rng, type))
  }
}

fn are_alike(a: Type, b: Type) -> Bool {
  if a.is_number() { return b.is_number() }
  if a.is_text() { return b.is_text() }
  if a.is_binary() { b.is_binary() } else { a == b }
}

// A value in a check has to be of the right kind, but needn't fit.
fn draw_operand(edit rng: Rng, type: Type) -> Value {
  if rng.chance(0.25) {
    if type is :varchar(_) { return :text(draw_text(edit rng)) }
    if type.is_number() {
      other = pick(edit rng, [Type.int64, :decimal(3, 2)])
      return draw_value(edit rng, other)
    }
  }

  draw_value(edit rng, type)
}

// A column that isn't in `values` is null.
pub data Row { table: Table, values: Map<Text, Value>, engine: Engine }

// None is SQL's unknown, which doesn't fail a check.
pub fn Row.meets(self, condition: Condition) -> Bool? {
  match condition {
    :compare(name, how, value) => holds(how, order(try @stored(name), @datum(name, value)))
    :compare_columns(name, how, other) => holds(how, order(try @stored(name), try @stored(other)))
    :compare_length(name, how, length) => match try @values.get(name) {
      :text(text) => holds(how, sign(text.char_count(), length))
      :bytes(bytes) => holds(how, sign(bytes.size, length))
      else => panic("only text and bytes have a length")
    }
    :is_in(name, values) => {
      stored = try @stored(name)
      values.any(value => order(stored, @datum(name, value)) == 0)
    }
    :is_null(name) => not @values.has(name)
    :negated(inner) => not try @meets(inner)
    :all_of(parts) => decided_by(false, parts.map(part => @meets(part)))
    :any_of(parts) => decided_by(true, parts.map(part => @meets(part)))
  }
}

fn decided_by(decisive: Bool, answers: [Bool?]) -> Bool? {
  if answers.has(decisive) { return decisive }
  if answers.has(none) { none } else { not decisive }
}

table holds(how: Comparison, sign: Int) -> Bool {
  :less or :at_most or :not_equal     | -1 => true
  :equal or :at_most or :at_least     | 0  => true
  :greater or :at_least or :not_equal | 1  => true
  _                                   | _  => false
}

// An exact number is in units of 10^-16, and has the nearest float beside it.
type Datum = exact(i128, F64) | float(F64) | count(Int) | bytes(List<u8>)

fn Row.stored(self, name: Str) -> Datum? { @datum(name, try @values.get(name)) }

// What a value is taken as, in the named column.
fn Row.datum(self, name: Str, value: Value) -> Datum {
  type = column_named(@table, name).type
  match value {
    :boolean(is_true) => :count(if is_true { 1 } else { 0 })
    :integer(n) => @number("{n}", type)
    :decimal(text) => @number(text, type)
    :text(text) => :bytes(text.bytes)
    :bytes(bytes) => :bytes(bytes)
    :date(date) => :count(date.day_number())
    :timestamp(moment) => :count(moment.micros())
    :uuid(text) => :bytes(text.lower_ascii().bytes)
  }
}

fn Row.number(self, text: Str, type: Type) -> Datum {
  nearest = text.to_float() else panic("it's a number")
  if type is :float32 and @engine == :postgres {
    return :float(F64(text.to_f32() else panic("it's a number")))
  }

  if type is :float32 | :float64 { return :float(nearest) }

  (whole, fraction) = text.trim_prefix("-").cut('.')
  var units: i128 = 0
  for digit in "{whole}{(fraction else "").pad_end(16, '0')}".bytes {
    units = units * 10 + (digit - '0')
  }

  :exact(if text.starts_with("-") { -units } else { units }, nearest)
}

fn order(a: Datum, b: Datum) -> Int {
  match (a, b) {
    (:exact(x, _), :exact(y, _)) => sign(x, y)
    (:float(x), :float(y)) | (:float(x), :exact(_, y)) | (:exact(_, x), :float(y)) => sign(x, y)
    (:count(x), :count(y)) => sign(x, y)
    (:bytes(x), :bytes(y)) => sign(x, y)
    else => panic("a check compares values of one kind")
  }
}

fn sign<T: Ordered>(a: T, b: T) -> Int {
  if a < b { -1 } else if b < a { 1 } else { 0 }
}
