// The named things that a creation script makes, which an upgrade compares.

import ./schema { ForeignKey }
import ./scripts { Scripts }

// The parts are in the script's order, except that a table follows those that are inside it.
pub data Install { scripts: Scripts, parts: List<Part> }

// No two parts of an install have the same name.
pub data Part {
  table: Text,
  name: Text,
  kind: Kind,
  // The table's own columns that it's on.
  columns: List<Text> = [],
  // For a constraint, this is what follows its name. For a table, an index or a trigger, it's the
  // whole statement.
  sql: Text = "",
  // Whether it's made by its table's CREATE TABLE, and not by a statement of its own.
  is_inside: Bool = false,
}

pub type Kind =
  | table
  | sequence
  | primary_key
  | unique_key
  | check
  | index
  | foreign_key(ForeignKey)
  | emulated_key(ForeignKey)  // Its triggers are parts of their own.
  | trigger(Text)             // With the target of the key that it keeps.

// Whether it may refer to another table than its own.
pub fn Part.is_link(self) -> Bool { @kind is :foreign_key(_) | :emulated_key(_) | :trigger(_) }

// The key, if it's a native or an emulated one.
pub fn Part.foreign_key(self) -> read ForeignKey? {
  match @kind {
    :foreign_key(key) | :emulated_key(key) => key
    else => none
  }
}
