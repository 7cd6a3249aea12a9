// The named things that a creation script makes, which an upgrade compares.

import ./schema { ForeignKey }
import ./scripts { Scripts }

// The parts are in the script's order, except that a table follows those that are inside it.
pub data Install { scripts: Scripts, parts: List<Part> }

// No two parts of an install have the same name.
pub data Part {
  table: Text,
  name: Text,
  kind: Kind,
  // The table's own columns that it's on.
  columns: List<Text> = [],
  // Its SQL without the words that make it and name it, such as UNIQUE ("email"), or an index's
  // columns. A sequence and an emulated key have none.
  definition: Text = "",
  // Whether it's made by its table's CREATE TABLE, and not by a statement of its own.
  is_inside: Bool = false,
}

// The parts so far. Copying them takes time, so that's only done for an upgrade, which needs them.
pub type PartList { is_needed: Bool, pub readonly all: List<Part> = [] }

pub fn PartList.new(is_needed: Bool) -> PartList { PartList { is_needed } }

pub inline fn PartList.add(
  edit self,
  table: Str,
  name: Str,
  take kind: Kind,
  columns: [Text] = [],
  definition: Str = "",
  is_inside: Bool = false,
) {
  if @is_needed {
    @all.push(Part { table, name, kind, columns, definition, is_inside })
  }
}

pub type Kind =
  | table
  | sequence
  | primary_key
  | unique_key
  | check
  | index
  | foreign_key(ForeignKey)
  | emulated_key(ForeignKey)  // Its triggers are parts of their own.
  | trigger(Text)             // With the target of the key that it keeps.

// Whether it may refer to another table than its own.
pub fn Part.is_link(self) -> Bool { @kind is :foreign_key(_) | :emulated_key(_) | :trigger(_) }

// The key, if it's a native or an emulated one.
pub fn Part.foreign_key(self) -> read ForeignKey? {
  match @kind {
    :foreign_key(key) | :emulated_key(key) => key
    else => none
  }
}

pub fn names_where(parts: [Part], test: fn(Part) -> Bool) -> List<Text> {
  parts.filter_map(part => if test(part) { copy part.name } else { none })
}
