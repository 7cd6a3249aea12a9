// Draws versions of one schema. Each leaves out or changes some of it, so any two are an upgrade.

import random { Rng }
import tabledef { Action, Column, Condition, Default, ForeignKey, Table, Type, Value }
import time
import ./draw { pick }
import ./lookup { column_named, find_table, has_columns }

// Two values of each type, so that any two columns of one type can be set beside each other.
pub fn sample(type: Type, which: Size) -> Value {
  values: List<Value> = match type {
    :boolean => [:boolean(false), :boolean(true)]
    :int16 => [:integer(-32_768), :integer(7)]
    :int32 => [:integer(2_147_483_647), :integer(7)]
    :int64 => [:integer(Int.max_value()), :integer(7)]
    :decimal(digits, places) => [
      :decimal("-0{"9".repeat(digits - places)}.{"9".repeat(places)}0"),
      :integer(0),
    ]
    :float32 | :float64 => [:decimal("0.5"), :integer(7)]
    :varchar(_) => [:text("'"), :text("7")]
    :text => [:text("\\\n"), :text("007")]
    :one_of(choices) => [:text(choices[0]), :text(choices[choices.size - 1])]
    :varbinary(_) | :blob => [:bytes([0]), :bytes([])]
    :date => [:date(time.date(Moment.epoch())), :date(time.date(Moment.epoch() - 1us))]
    :timestamp => [:timestamp(Moment.epoch()), :timestamp(Moment.epoch() - 1us)]
    :uuid => ["0", "f"].map(digit => Value.uuid("{digit}0000000-0000-0000-0000-00000000000c"))
  }

  values[which]
}

// Gives a drawn schema defaults and checks, which both samples meet, and choices that differ.
pub fn furnish(edit rng: Rng, edit tables: List<Table>) {
  for edit table in tables {
    for edit column in table.columns {
      if column.type is :one_of(choices) { column.type = :one_of(choices + ["7"]) }
      if column.default is none { column.default = draw_default(edit rng, column.type) }
    }

    table.checks = draw_checks(edit rng, table, 0.4)
  }
}

fn draw_default(edit rng: Rng, type: Type) -> Default? {
  if rng.chance(0.3) { :value(sample(type, rng.below(2))) } else { none }
}

// MySQL can't check a column that the database sets.
fn draw_checks(edit rng: Rng, table: Table, rate: F64) -> List<Condition> {
  var checks = List<Condition>()
  for column in table.columns {
    if table.is_automatic(column) or not rng.chance(rate) { continue }
    either: Condition = :is_in(column.name, [sample(column.type, 0), sample(column.type, 1)])
    checks.push(pick(edit rng, [either, :compare_columns(column.name, :at_most, column.name)]))
  }

  checks
}

// `rate` is the chance of each change. The names and types stay as they are.
pub fn draw_version(edit rng: Rng, whole: [Table], rate: F64) -> List<Table> {
  var tables = thinned(edit rng, whole, rate / 2.0).map(table => vary(edit rng, table, rate))
  targets = copy tables
  for edit table in tables {
    var keys = thinned(edit rng, table.foreign_keys, rate)
    keys.retain(key => has_columns(table, key.columns) and has_target(targets, key))
    for edit key in keys {
      if rng.chance(rate) { key.on_delete = pick(edit rng, [Action.no_action, :cascade]) }
      if key.columns.all(name => column_named(table, name).is_nullable) { continue }
      if key.on_delete == :set_null { key.on_delete = :cascade }
      if key.on_update == :set_null { key.on_update = :cascade }
    }

    table.foreign_keys = keys
  }

  if rng.chance(rate) { rng.shuffle(edit tables) }
  tables
}

fn vary(edit rng: Rng, whole: Table, rate: F64) -> Table {
  var table = Table { ..whole, columns: [] }
  for at, original in whole.columns {
    var column = copy original
    is_in_key = whole.primary_key.has(column.name)
    is_needed = is_in_key or (table.columns.is_empty() and at == whole.columns.size - 1)
    if not is_needed and rng.chance(rate) { continue }
    if not is_in_key and rng.chance(rate) { column.is_nullable = not column.is_nullable }
    if column.default != :identity and rng.chance(rate) {
      column.default = draw_default(edit rng, column.type)
    }

    table.columns.push(column)
  }

  checks = whole.checks + draw_checks(edit rng, whole, rate / 2.0)
  unique_keys = thinned(edit rng, whole.unique_keys, rate).filter(key => has_columns(table, key))
  indexes =
    thinned(edit rng, whole.indexes, rate).filter(index => has_columns(table, index.columns))
  table.checks =
    thinned(edit rng, checks, rate).filter(check => has_columns(table, check.columns()))
  Table { ..table, unique_keys, indexes }
}

fn thinned<T: Copy>(edit rng: Rng, items: [T], rate: F64) -> List<T> {
  var kept = List<T>()
  for item in items {
    if not rng.chance(rate) { kept.push(item) }
  }

  kept
}

fn has_target(tables: [Table], key: ForeignKey) -> Bool {
  target = find_table(tables, key.target) else return false
  key.target_columns.is_empty()
    or ([target.primary_key] + target.unique_keys).any(
      it => it.sorted() == key.target_columns.sorted()
    )
}

// Widens some types, each in every column that has it, so that foreign keys still match. MySQL
// can't have an unlimited type in a key.
pub fn widen(edit rng: Rng, edit tables: List<Table>, rate: F64, allows_unlimited: Bool) {
  var types = Map<Text, Type>()
  for edit table in tables {
    for edit column in table.columns {
      drawn = if rng.chance(rate) {
        wider(edit rng, column.type, allows_unlimited)
      } else {
        copy column.type
      }

      column.type = types.get_or_insert("{column.type}", drawn)
    }
  }
}

// Turns some integer types into decimals or floats, each in every column that has it. An identity's
// type is left alone.
pub fn allow_fractions(edit rng: Rng, edit tables: List<Table>, has_long_decimals: Bool) {
  places = rng.below(6)
  var changes: List<(Type, Type)> = [
    (:int16, pick(edit rng, [Type.float32, :float64, :decimal(5 + places, places)])),
    (:int32, pick(edit rng, [Type.float64, :decimal(10 + places, places)])),
  ]

  if has_long_decimals { changes.push((:int64, :decimal(19 + places, places))) }
  for (from, to) in changes {
    is_numbered =
      tables.any(table => table.columns.any(it => it.type == from and it.default == :identity))
    if is_numbered or rng.chance(0.5) { continue }
    for edit table in tables {
      for edit column in table.columns {
        if column.type == from { column.type = to }
      }
    }
  }
}

fn wider(edit rng: Rng, type: Type, allows_unlimited: Bool) -> Type {
  is_unlimited = allows_unlimited and rng.chance(0.5)
  match type {
    :int16 => pick(edit rng, [Type.int32, :int64])
    :int32 => :int64
    :float32 => :float64
    :decimal(digits, places) if digits <= 13 => :decimal(digits + 2, places + rng.below(3))
    :varchar(length) => if is_unlimited { :text } else { :varchar(length + 1) }
    :varbinary(length) => if is_unlimited { :blob } else { :varbinary(length + 1) }
    :one_of(choices) => :one_of([pick(edit rng, ["x", "a much longer choice"])] + choices)
    else => type
  }
}
