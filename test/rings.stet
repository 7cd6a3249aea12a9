// Draws rings of tables that have several foreign keys each, and changes to their rows.

import random { Rng }
import tabledef { Action, Column, ForeignKey, Table }
import ../tests/trials/draw { draw_name, pick }
import ../tests/trials/plain

// Every column is an integer. The first one or two are the primary key, and the next is unique.
// With `can_share`, a foreign key may use columns that are in other keys, so that actions set off
// others.
pub fn draw_ring(edit rng: Rng, actions: [Action], can_share: Bool) -> List<Table> {
  var tables = List<Table>()
  for _ in 0..rng.between(2, 4) {
    name = draw_name(edit rng, tables.map(table => copy table.name), 12)
    var table = Table { name, columns: [] }
    for _ in 0..rng.between(1, 2) {
      column = add_column(edit rng, edit table, false)
      table.primary_key.push(column)
    }

    unique = add_column(edit rng, edit table, true)
    table.unique_keys.push([unique])
    tables.push(table)
  }

  for at in 0..tables.size {
    var targets = rng.sample(tables, rng.below(3))
    targets.push(copy tables[(at + 1) % tables.size])
    for target in targets {
      add_key(edit rng, edit tables[at], target, actions, can_share)
    }
  }

  tables
}

fn add_column(edit rng: Rng, edit table: Table, is_nullable: Bool) -> Text {
  name = draw_name(edit rng, table.columns.map(column => copy column.name), 12)
  table.columns.push(Column(name, :int64, is_nullable))
  name
}

fn add_key(edit rng: Rng, edit table: Table, target: Table, actions: [Action], can_share: Bool) {
  target_columns = if rng.chance(0.7) { target.primary_key } else { target.unique_keys[0] }
  var columns = List<Text>()
  if can_share and rng.chance(0.6) {
    columns = rng.sample(table.columns.map(column => copy column.name), target_columns.size)
  }

  while columns.size < target_columns.size { columns.push(add_column(edit rng, edit table, true)) }

  can_be_null = columns.all(column => not table.primary_key.has(column))
  allowed =
    actions.map(action => if action == :set_null and not can_be_null { :cascade } else { action })
  table.foreign_keys.push(ForeignKey {
    columns,
    target: target.name,
    target_columns,
    on_delete: pick(edit rng, allowed),
    on_update: pick(edit rng, allowed),
  })

  // This can make a cascade fail partway.
  if rng.chance(0.3) {
    table.checks.push(:compare(columns[0], :not_equal, :integer(3)))
  }
}

pub data Change { sql: Text, table: Text, inserts: Size, can_replace: Bool }

// Values are from 0 to 3, so they often meet.
pub fn draw_change(edit rng: Rng, tables: [Table]) -> Change {
  table = tables[rng.below(tables.size)]
  name = plain.name(table.name)
  column = plain.name(pick(edit rng, table.columns).name)

  // The + rules out an index, so that rows are visited in one order, with triggers or without.
  tested = "+{plain.name(pick(edit rng, table.primary_key))}"
  filter = "WHERE {tested} {pick(edit rng, ['=', '<', '>'])} {rng.below(4)}"
  on_conflict = if rng.chance(0.6) { "" } else { pick(edit rng, conflict_clauses(tables)) }
  insert = "INSERT{on_conflict} INTO {name} VALUES {draw_row(edit rng, table)}"

  // Even with no triggers, SQLite's UPDATE OR REPLACE can leave an orphan or see a false duplicate.
  update = "UPDATE{on_conflict.trim_suffix(" OR REPLACE")} {name} SET {column} ="
  upsert = "ON CONFLICT DO UPDATE SET {column} ="
  (sql, inserts) = match rng.below(14) {
    0..=2 => (insert, 1)
    3 => ("{insert}, {draw_row(edit rng, table)}", 2)
    4..=8 => ("{update} {rng.below(4)} {filter}", 0)
    9 | 10 => ("{update} ({column} + {rng.between(1, 3)}) % 4 {filter}", 0)
    11 => ("DELETE FROM {name} {filter}", 0)
    _ if sets_itself_null(table) => (insert, 1)
    else => ("INSERT INTO {name} VALUES {draw_row(edit rng, table)} {upsert} {rng.below(4)}", 1)
  }

  Change { sql, table: table.name, inserts, can_replace: sql.contains(" OR REPLACE ") }
}

// Even with no triggers, an upsert can get an orphan past such a key. The README warns of it.
fn sets_itself_null(table: Table) -> Bool {
  table.foreign_keys.any(key => key.target == table.name and key.on_update == :set_null)
}

// This leaves out the cases that the README warns of.
fn conflict_clauses(tables: [Table]) -> List<Text> {
  keys = tables.flat_map(table => copy table.foreign_keys)
  var clauses: List<Text> = [" OR IGNORE"]

  // With OR REPLACE, SQLite itself may not check a native key that has a SET NULL.
  if keys.all(key => key.on_delete != :set_null and key.on_update != :set_null) {
    clauses.push(" OR REPLACE")
  }

  // With OR FAIL, a trigger's cascade that breaks a constraint stops where it is.
  if not tables.any(can_refuse_cascade) { clauses.push(" OR FAIL") }
  clauses
}

fn can_refuse_cascade(table: Table) -> Bool {
  unique = table.primary_key + table.unique_keys[0]
  not table.checks.is_empty()
    or table.foreign_keys.any(key => key.columns.any(name => unique.has(name)))
}

fn draw_row(edit rng: Rng, table: Table) -> Text {
  var values = List<Text>()
  for column in table.columns {
    values.push(if column.is_nullable and rng.chance(0.6) { "NULL" } else { "{rng.below(4)}" })
  }

  "({values.join(", ")})"
}

// The same table with native keys alone. SQLite lets those refer to a table that comes later.
pub fn with_native_keys(table: Table) -> Text {
  var parts = table.columns.map(column => {
    "{plain.name(column.name)} int{if column.is_nullable { "" } else { " NOT NULL" }}"
  })

  parts.push("PRIMARY KEY ({list(table.primary_key)}), UNIQUE ({list(table.unique_keys[0])})")
  for condition in table.checks {
    if condition is :compare(name, _, _) { parts.push("CHECK ({plain.name(name)} != 3)") }
  }

  for key in table.foreign_keys {
    target = "{plain.name(key.target)} ({list(key.target_columns)})"
    actions = "ON DELETE {key.on_delete.sql} ON UPDATE {key.on_update.sql}"
    parts.push("FOREIGN KEY ({list(key.columns)}) REFERENCES {target} {actions}")
  }

  "CREATE TABLE {plain.name(table.name)} ({parts.join(", ")})"
}

fn list(names: [Text]) -> Text { names.map(name => plain.name(name)).join(", ") }
