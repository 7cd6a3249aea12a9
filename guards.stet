// Statements that make a SQLite upgrade fail where going on would do harm. Only a trigger can raise
// an error with a message, so each guard makes one, under the names that it's given.

import ./dialect { Dialect }
import ./parts { Part }
import ./schema { ForeignKey }

// Fails if foreign keys are on, since dropping a table would then run its children's delete
// actions. It tries one out, because a table of the user's could hide pragma_foreign_keys.
pub fn require_keys_off(table_name: Str, trigger_name: Str, dialect: Dialect) -> List<Text> {
  table = dialect.quote_name(table_name)
  [
    "CREATE TEMP TABLE {table} (id UNIQUE, parent REFERENCES {table} (id) ON DELETE SET NULL)",
    "INSERT INTO {table} VALUES (1, NULL), (2, 1)",
    refuse_action(trigger_name, "UPDATE", table_name, dialect),
    "DELETE FROM {table} WHERE id = 1",
    "DROP TABLE {table}",
  ]
}

// What a foreign key's actions can do to the rows of its own table.
pub fn action_events(key: ForeignKey) -> List<Text> {
  var events = List<Text>()
  if key.on_delete == :cascade { events.push("DELETE") }
  if key.on_delete == :set_null or key.on_update != :no_action { events.push("UPDATE") }
  events
}

// Makes a trigger for a table that only a foreign key's action is about to change.
pub fn refuse_action(trigger_name: Str, event: Str, table: Str, dialect: Dialect) -> Text {
  body = refuse("foreign keys have to be off for this upgrade", dialect)
  trigger(trigger_name, event, table, [body], dialect)
}

// Fails if a row breaks one of the keys, since nothing checks them while foreign keys are off.
pub fn require_parents(
  keys: [Part],
  table_name: Str,
  trigger_name: Str,
  dialect: Dialect,
) -> List<Text> {
  table = dialect.quote_name(table_name)
  tests = keys.filter_map(part => {
    key = try part.foreign_key()
    (children, parents) =
      (aliased("child", key.columns, dialect), aliased("parent", key.target_columns, dialect))
    is_set = children.map(column => "{column} IS NOT NULL").join(" AND ")
    is_match = "({parents.join(", ")}) = ({children.join(", ")})"
    has_parent =
      "EXISTS (SELECT 1 FROM {dialect.quote_name(key.target)} AS parent WHERE {is_match})"
    orphans = "FROM {dialect.quote_name(part.table)} AS child WHERE {is_set} AND NOT {has_parent}"
    "{refuse("FOREIGN KEY constraint failed: {part.name}", dialect)} {orphans}"
  })

  [
    "CREATE TEMP TABLE {table} (id)",
    trigger(trigger_name, "INSERT", table_name, tests, dialect),
    "INSERT INTO {table} VALUES (1)",
    "DROP TABLE {table}",
  ]
}

fn aliased(alias: Str, columns: [Text], dialect: Dialect) -> List<Text> {
  columns.map(name => "{alias}.{dialect.quote_name(name)}")
}

fn refuse(message: Str, dialect: Dialect) -> Text {
  "SELECT RAISE(ABORT, {dialect.quote_text(message)})"
}

fn trigger(name: Str, event: Str, table: Str, body: [Text], dialect: Dialect) -> Text {
  head = "CREATE TRIGGER {dialect.quote_name(name)} BEFORE {event} ON {dialect.quote_name(table)}"
  "{head}\nBEGIN\n  {body.join(";\n  ")};\nEND"
}
