// Emulates a foreign key with SQLite's triggers, since SQLite can't add one to an existing table.

import ./dialect { Dialect }
import ./schema { ForeignKey }

// `definition` is what follows the name in CREATE TRIGGER, and `purpose` goes in the name.
pub data Trigger { purpose: Text, definition: Text }

pub fn foreign_key_triggers(
  table: Str,
  key: ForeignKey,
  name: Str,
  dialect: Dialect,
) -> List<Trigger> {
  child = Side.of(table, key.columns, dialect)
  parent = Side.of(key.target, key.target_columns, dialect)
  refuse = "SELECT RAISE(ABORT, {dialect.quote_text("FOREIGN KEY constraint failed: {name}")})"
  check_child = child.require_parent(parent, refuse)

  children = "WHERE {child.list()} = {parent.row("OLD")}"
  keep_children = "{refuse} WHERE EXISTS (SELECT 1 FROM {child.table} {children})"
  set_null = "UPDATE {child.table} SET {child.columns.map(column => "{column} = NULL").join(", ")}"
  on_delete = match key.on_delete {
    :no_action => keep_children
    :cascade => "DELETE FROM {child.table} {children}"
    :set_null => "{set_null} {children}"
  }

  // An OR IGNORE on the parent's UPDATE applies to the trigger's too, which then skips any child
  // that can't be changed. So it looks afterward for one that was left behind.
  cascade = "UPDATE {child.table} SET {child.list()} = {parent.row("NEW")}"
  on_update = match key.on_update {
    :no_action => keep_children
    :cascade => "{cascade} {children};\n  {keep_children}"
    :set_null => "{set_null} {children};\n  {keep_children}"
  }

  [
    trigger("insert", "INSERT ON {child.table}", check_child),
    trigger("update", child.key_update(), check_child),
    trigger("target_delete", "DELETE ON {parent.table}", on_delete),
    trigger("target_update", parent.key_update(), on_update),
  ]
}

// Checks a native key when its columns are set, for where SQLite itself may not.
pub fn recheck_triggers(table: Str, key: ForeignKey, dialect: Dialect) -> List<Trigger> {
  child = Side.of(table, key.columns, dialect)
  parent = Side.of(key.target, key.target_columns, dialect)
  refuse = "SELECT RAISE(ABORT, {dialect.quote_text("FOREIGN KEY constraint failed")})"
  check_child = child.require_parent(parent, refuse)

  [
    trigger("insert_recheck", "INSERT ON {child.table}", check_child),
    trigger("recheck", child.key_update(), check_child),
  ]
}

// A trigger runs after its change, so that it sees what the native foreign keys have done.
fn trigger(purpose: Str, event: Str, body: Str) -> Trigger {
  Trigger { purpose, definition: "AFTER {event}\nBEGIN\n  {body};\nEND" }
}

// One end of a foreign key, with its names quoted.
type Side { table: Text, columns: List<Text> }

fn Side.of(table: Str, columns: [Text], dialect: Dialect) -> Side {
  Side { table: dialect.quote_name(table), columns: columns.map(name => dialect.quote_name(name)) }
}

fn Side.list(self) -> Text { "({@columns.join(", ")})" }

// The key in the trigger's OLD or NEW row.
fn Side.row(self, version: Str) -> Text {
  "({@columns.map(column => "{version}.{column}").join(", ")})"
}

// A key with a null in it refers to nothing, and is always allowed.
fn Side.require_parent(self, parent: Side, refuse: Str) -> Text {
  is_set = @columns.map(column => "NEW.{column} IS NOT NULL").join(" AND ")
  has_parent = "EXISTS (SELECT 1 FROM {parent.table} WHERE {parent.list()} = {@row("NEW")})"
  "{refuse} WHERE {is_set} AND NOT {has_parent}"
}

fn Side.key_update(self) -> Text {
  changed = @columns.map(column => "NEW.{column} IS NOT OLD.{column}").join(" OR ")
  "UPDATE ON {@table} WHEN {changed}"
}
