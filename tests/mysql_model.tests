// Stands in for a MySQL server, by its manual. It keeps a schema but no rows, and fails on a
// statement that names what isn't there, reuses a name, or changes what a constraint needs.

import codec
import unicode
import ./reader { disarm }

// Each name is as `disarm` writes it, in brackets.
pub data Server { tables: Map<Text, TableModel> = Map() }

pub data TableModel {
  // What follows each one's name.
  columns: Map<Text, Text> = Map(),
  checks: Map<Text, Text> = Map(),
  foreign_keys: Map<Text, Text> = Map(),
  indexes: Map<Text, IndexModel> = Map(),
}

// A descending column is followed by DESC. An index of `own` was made for a foreign key.
pub data IndexModel { kind: IndexKind, columns: List<Text> }
pub type IndexKind = unique | plain | own

fn names_in(plain: Str) -> List<Text> {
  plain.split('[').list()[1..].map(piece => "[{piece.cut(']').0}]")
}

fn is_taken(names: [Text], name: Str) -> Bool { names.any(other => folded(other) == folded(name)) }

fn folded(name: Str) -> Text {
  unicode.lower((codec.from_hex(name[1..name.size - 1]) else panic("it was disarmed")).utf8_lossy())
}

pub fn Server.run(edit self, statement: Str) {
  plain = disarm(statement, :mysql)
  names = names_in(plain)
  match plain.words().list() {
    ["CREATE", "TABLE", ..] => {
      expect not is_taken(@tables.keys(), names[0])
      var table = TableModel {}
      lines = plain.lines()
      for line in lines[1..lines.size - 1] { table.add(line.trim().trim_suffix(",")) }
      @tables[names[0]] = table
    }
    ["DROP", "TABLE", _] => expect @tables.swap_remove(names[0]) is not none
    ["CREATE", "INDEX", _, "ON", ..] => {
      columns = (plain.cut('(').1 else panic("it has columns")).trim_suffix(")").split_text(", ")
      @tables[names[1]].add_index(names[0], :plain, columns.map(column => column.text()))
    }
    ["DROP", "INDEX", _, "ON", _] =>
      expect @tables[names[1]].indexes.swap_remove(names[0]) is not none
    ["ALTER", "TABLE", _, "RENAME", "TO", _] => {
      expect not is_taken(@tables.keys(), names[1])
      table = @tables.swap_remove(names[0]) else panic("a renamed table doesn't exist")
      @tables[names[1]] = table
    }
    ["ALTER", "TABLE", _, ..] => {
      if plain.contains(" MODIFY COLUMN ") { expect not @is_in_foreign_key(names[0], names[1]) }
      @tables[names[0]].alter(plain.cut_text("] ").1 else panic("it has a change"))
    }
    else => panic("an unknown statement: {statement}")
  }

  @expect_whole()
}

// Adds a column or a constraint, as a line of CREATE TABLE has it.
fn TableModel.add(edit self, line: Str) {
  names = names_in(line)
  rest = line.cut_text("] ").1 else panic("it has a definition")
  match line.words().list() {
    ["CONSTRAINT", _, "PRIMARY", ..] => @add_index("[{codec.hex("PRIMARY")}]", :unique, names[1..])
    ["CONSTRAINT", _, "UNIQUE", ..] => @add_index(names[0], :unique, names[1..])
    ["CONSTRAINT", _, "CHECK", ..] => @checks[names[0]] = rest
    ["CONSTRAINT", _, "FOREIGN", ..] => {
      expect @foreign_keys.put(names[0], rest) is none
      if not @has_index_on(ends(rest).0) { @add_index(names[0], :own, ends(rest).0) }
    }
    else => {
      expect not is_taken(@columns.keys(), names[0])
      @columns[names[0]] = rest
    }
  }
}

fn TableModel.alter(edit self, change: Str) {
  names = names_in(change)
  match change.words().list() {
    ["ADD", "CONSTRAINT", _, "CHECK", ..] if @checks.has(names[0]) =>
      panic("a check is added twice")
    ["ADD", ..] => @add(change.trim_prefix("ADD ").trim_prefix("COLUMN "))
    ["DROP", "INDEX", _] => expect @indexes.swap_remove(names[0]) is not none
    ["DROP", "CHECK", _] => expect @checks.swap_remove(names[0]) is not none
    ["DROP", "FOREIGN", "KEY", _] => expect @foreign_keys.swap_remove(names[0]) is not none
    ["DROP", "COLUMN", _] => expect @columns.swap_remove(names[0]) is not none
    ["MODIFY", "COLUMN", ..] => {
      expect @columns.swap_remove(names[0]) is not none
      @add(change.trim_prefix("MODIFY COLUMN "))
    }
    ["RENAME", "COLUMN", _, "TO", _] => {
      @add("{names[1]} {@columns[names[0]]}")
      @columns.swap_remove(names[0])
      for _, edit index in @indexes {
        index.columns = index.columns.map(column => column.replace(names[0], names[1]))
      }
    }
    else => panic("an unknown change: {change}")
  }
}

// A new index takes over from any that was made for a foreign key, and that it begins with.
fn TableModel.add_index(edit self, name: Str, kind: IndexKind, columns: [Text]) {
  @indexes.retain(
    (_, index) => index.kind != :own or columns.first_items(index.columns.size) != index.columns
  )
  expect not is_taken(@indexes.keys(), name)
  @indexes[name] = IndexModel { kind, columns }
}

fn TableModel.has_index_on(self, columns: [Text]) -> Bool {
  @indexes.any((_, index) => index.columns.first_items(columns.size) == columns)
}

// A foreign key's own columns, its target and the target's columns.
fn ends(key: Str) -> (List<Text>, Text, List<Text>) {
  (own, other) = key.cut_text(" REFERENCES ")
  names = names_in(other else panic("it's a foreign key"))
  (names_in(own), names[0], names[1..])
}

fn Server.is_in_foreign_key(self, table: Str, column: Text) -> Bool {
  @tables.any((name, model) => model.foreign_keys.any((_, key) => {
    (own, target, columns) = ends(key)
    (name == table and own.has(column)) or (target == table and columns.has(column))
  }))
}

// All that an index or a constraint names has to exist, after each statement.
fn Server.expect_whole(self) {
  for _, table in @tables {
    expect not table.columns.is_empty()
    for _, check in table.checks { expect names_in(check).all(name => table.columns.has(name)) }
    for _, index in table.indexes {
      expect index.columns.all(column => table.columns.has(column.trim_suffix(" DESC")))
    }

    for _, key in table.foreign_keys {
      (own, target, columns) = ends(key)
      expect table.has_index_on(own)
      expect @tables[target].indexes.any(
        (_, index) => index.kind == :unique and index.columns == columns
      )
    }
  }
}
