// The SQL with which a SQLite trigger refuses a change. A foreign key's triggers use it, and so do
// an upgrade's guards.

import ./dialect { Dialect }

pub fn raise(message: Str, dialect: Dialect) -> Text {
  "RAISE(ABORT, {dialect.quote_text(message)})"
}

// A FROM or a WHERE may follow, and then it only fails if that finds a row.
pub fn refuse(message: Str, dialect: Dialect) -> Text { "SELECT {raise(message, dialect)}" }

// This has SQLite's own message for a foreign key, followed by the key's name if one is given.
pub fn refuse_for_key(name: Str?, dialect: Dialect) -> Text {
  message = "FOREIGN KEY constraint failed"
  if name is some(key) { refuse("{message}: {key}", dialect) } else { refuse(message, dialect) }
}

// One end of a foreign key, as a statement writes its table and its columns.
pub data Side { table: Text, columns: List<Text> }

pub fn Side.of(table: Str, columns: [Text], dialect: Dialect) -> Side {
  Side { table: dialect.quote_name(table), columns: columns.map(name => dialect.quote_name(name)) }
}

// The same columns in one row, which is a trigger's OLD or NEW, or else an alias.
pub fn Side.in_row(self, row: Str) -> Side {
  Side { table: @table, columns: @columns.map(column => "{row}.{column}") }
}

pub fn Side.aliased(self, alias: Str) -> Side {
  Side { ..@in_row(alias), table: "{@table} AS {alias}" }
}

pub fn Side.list(self) -> Text { "({@columns.join(", ")})" }

// Tests whether the child's row refers to a parent that isn't there. A key with a null in it refers
// to nothing, and is always allowed.
pub fn is_orphan(child: Side, parent: Side) -> Text {
  is_set = child.columns.map(column => "{column} IS NOT NULL").join(" AND ")
  has_parent = "EXISTS (SELECT 1 FROM {parent.table} WHERE {parent.list()} = {child.list()})"
  "{is_set} AND NOT {has_parent}"
}
