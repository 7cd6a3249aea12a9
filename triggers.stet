// Emulates a foreign key with SQLite's triggers, since SQLite can't add one to an existing table.

import ./dialect { Dialect }
import ./refusals { Side, is_orphan, refuse_for_key }
import ./schema { ForeignKey }

// `definition` is what follows the name in CREATE TRIGGER, and `purpose` goes in the name.
pub data Trigger { purpose: Text, definition: Text }

pub fn foreign_key_triggers(
  table: Str,
  key: ForeignKey,
  name: Str,
  dialect: Dialect,
) -> List<Trigger> {
  child = Side.of(table, key.columns, dialect)
  parent = Side.of(key.target, key.target_columns, dialect)
  refuse = refuse_for_key(name, dialect)
  check_child = "{refuse} WHERE {is_orphan(child.in_row("NEW"), parent)}"

  children = "WHERE {child.list()} = {parent.in_row("OLD").list()}"
  keep_children = "{refuse} WHERE EXISTS (SELECT 1 FROM {child.table} {children})"
  set_null = "UPDATE {child.table} SET {child.columns.map(column => "{column} = NULL").join(", ")}"
  on_delete = match key.on_delete {
    :no_action => keep_children
    :cascade => "DELETE FROM {child.table} {children}"
    :set_null => "{set_null} {children}"
  }

  // An OR IGNORE on the parent's UPDATE applies to the trigger's too, which then skips any child
  // that can't be changed. So it looks afterward for one that was left behind.
  cascade = "UPDATE {child.table} SET {child.list()} = {parent.in_row("NEW").list()}"
  on_update = match key.on_update {
    :no_action => keep_children
    :cascade => "{cascade} {children};\n  {keep_children}"
    :set_null => "{set_null} {children};\n  {keep_children}"
  }

  [
    trigger("insert", "INSERT ON {child.table}", check_child),
    trigger("update", key_update(child), check_child),
    trigger("target_delete", "DELETE ON {parent.table}", on_delete),
    trigger("target_update", key_update(parent), on_update),
  ]
}

// Checks a native key when its columns are set, for where SQLite itself may not.
pub fn recheck_triggers(table: Str, key: ForeignKey, dialect: Dialect) -> List<Trigger> {
  child = Side.of(table, key.columns, dialect)
  parent = Side.of(key.target, key.target_columns, dialect)
  check_child = "{refuse_for_key(none, dialect)} WHERE {is_orphan(child.in_row("NEW"), parent)}"

  [
    trigger("insert_recheck", "INSERT ON {child.table}", check_child),
    trigger("recheck", key_update(child), check_child),
  ]
}

// A trigger runs after its change, so that it sees what the native foreign keys have done.
fn trigger(purpose: Str, event: Str, body: Str) -> Trigger {
  Trigger { purpose, definition: "AFTER {event}\nBEGIN\n  {body};\nEND" }
}

fn key_update(side: Side) -> Text {
  changed = side.columns.map(column => "NEW.{column} IS NOT OLD.{column}").join(" OR ")
  "UPDATE ON {side.table} WHEN {changed}"
}
