// Draws whole schemas that every built-in dialect accepts.

import random { Rng }
import tabledef { Action, Column, ForeignKey, Index, Table, Type }
import unicode
import ./draw { draw_key_type, draw_name, draw_type, pick }
import ./exchanges { Engine, Exchange, with_tables }
import ./lookup { column_named }

// The database has to accept both scripts, and be left empty.
pub fn trial(edit rng: Rng, engine: Engine) -> List<Exchange> {
  with_tables(draw_schema(edit rng), engine, [])
}

// Tries a name that the database has a use for. Unless it's refused, the scripts have to work.
pub fn name_trial(name: Str, engine: Engine) -> List<Exchange> {
  tables = [small_table(name)]
  _ = tabledef.generate(tables, engine.dialect()) catch problem {
    if problem.reason == :reserved_name(name) { return [] }
    fail problem
  }

  with_tables(tables, engine, [])
}

// Adds a table for each of the names that no table has yet.
pub fn add_tables_named(edit tables: List<Table>, names: [Text]) {
  for name in names {
    if tables.all(table => unicode.lower(table.name) != unicode.lower(name)) {
      tables.push(small_table(name))
    }
  }
}

fn small_table(name: Str) -> Table {
  Table { name, columns: [Column("c", :int64)], indexes: [Index { columns: ["c"] }] }
}

// `limit` is the most bytes in a name.
pub fn draw_schema(edit rng: Rng, limit: Int = 63) -> List<Table> {
  var tables = List<Table>()
  for _ in 0..rng.between(1, 8) {
    name = draw_name(edit rng, tables.map(table => copy table.name), limit)
    tables.push(draw_table(edit rng, name, limit))
  }

  for _ in 0..rng.below(3 * tables.size) {
    target = pick(edit rng, tables)
    at = rng.below(tables.size)
    add_foreign_key(edit rng, edit tables[at], target, limit)
  }

  rng.shuffle(edit tables)
  tables
}

fn draw_table(edit rng: Rng, name: Str, limit: Int) -> Table {
  var table = Table { name, columns: [] }, keyed = List<Text>()
  for _ in 0..rng.below(4) {
    keyed.push(add_column(edit rng, edit table, draw_key_type(edit rng), false, limit))
  }

  table.primary_key = rng.sample(keyed, keyed.size)
  if keyed.size == 1 and rng.chance(0.5) {
    table.columns[0] =
      Column(keyed[0], pick(edit rng, [Type.int16, :int32, :int64]), default: :identity)
  }

  for _ in 0..rng.between(1, 2) {
    type = draw_key_type(edit rng)
    keyed.push(add_column(edit rng, edit table, type, rng.chance(0.5), limit))
  }

  for _ in 0..rng.below(3) { table.unique_keys.push(some_of(edit rng, keyed)) }
  for _ in 0..rng.below(3) {
    columns = some_of(edit rng, keyed)
    var descending = List<Text>()
    for column in columns {
      if rng.chance(0.3) { descending.push(column) }
    }

    table.indexes.push(Index { columns, descending })
  }

  _ = add_column(edit rng, edit table, draw_type(edit rng), rng.chance(0.5), limit)
  table
}

fn some_of(edit rng: Rng, columns: [Text]) -> List<Text> {
  rng.sample(columns, rng.between(1, min(3, columns.size)))
}

// Returns the new column's name.
fn add_column(edit rng: Rng, edit table: Table, type: Type, is_nullable: Bool, limit: Int) -> Text {
  name = draw_name(edit rng, table.columns.map(column => copy column.name), limit)
  table.columns.push(Column(name, type, is_nullable))
  name
}

// Refers to any key of the target, with its columns in any order. It may share columns with the
// table's other keys.
fn add_foreign_key(edit rng: Rng, edit table: Table, target: Table, limit: Int) {
  keys = ([target.primary_key] + target.unique_keys).filter(key => not key.is_empty())
  var wanted = rng.choice(keys) else return
  rng.shuffle(edit wanted)

  var columns = List<Text>()
  for name in wanted {
    type = column_named(target, name).type
    suitable = table.columns.filter(column => column.type == type and not columns.has(column.name))
    if not suitable.is_empty() and rng.chance(0.3) {
      columns.push(pick(edit rng, suitable).name)
    } else {
      columns.push(add_column(edit rng, edit table, type, rng.chance(0.8), limit))
    }
  }

  can_be_null = table.columns.all(column => column.is_nullable or not columns.has(column.name))
  actions = Action.all.filter(action => can_be_null or action != :set_null)
  table.foreign_keys.push(ForeignKey {
    columns,
    target: target.name,
    target_columns: if wanted == target.primary_key and rng.chance(0.7) { [] } else { wanted },
    on_delete: pick(edit rng, actions),
    on_update: pick(edit rng, actions),
  })
}
