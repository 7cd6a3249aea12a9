// Reads statements as a database would, and keeps a catalog of what they make. It fails on one that
// refers to a missing table, reuses a name or drops what's still needed.

import codec
import sql
import tabledef { Action, Dialect, ForeignKey, Index, mysql, postgres, sqlite }
import unicode

// Each built-in dialect, with the lexer that reads it.
pub const readable_dialects: List<(Dialect, sql.Dialect)> = [
  (postgres, :postgres),
  (mysql, :mysql),
  (sqlite, :sqlite),
]

// Replaces each quoted name with [hex] and each text with 'hex', so that nothing in them can be
// taken for SQL. It's std's lexer that says where they end.
pub fn disarm(statement: Str, lexer: sql.Dialect) -> Text {
  var plain = ""
  for token in sql.tokens(statement, lexer) {
    expect token.is_closed
    expect token.kind is not :line_comment | :block_comment | :hint | :parameter
    plain.add(match token.kind {
      :quoted_name => "[{codec.hex(unquote(token.text, false))}]"
      :string => "'{codec.hex(unquote(token.text, lexer == :mysql))}'"
      else => token.text
    })
  }

  // Only the lines of a trigger's body end in a semicolon.
  (head, body) = plain.cut_text("\nBEGIN\n")
  expect not head.has(';') and not (body else "").replace(";\n", "").has(';')
  plain
}

fn unquote(quoted: [u8], has_backslash_escapes: Bool) -> List<u8> {
  var content = List<u8>(), at = 1
  while at < quoted.size - 1 {
    if quoted[at] == quoted[0] or (has_backslash_escapes and quoted[at] == '\\') {
      expect quoted[at + 1] == quoted[at]
      at += 1
    }

    content.push(quoted[at])
    at += 1
  }

  content
}

fn decode(hex: Str) -> Text {
  (codec.from_hex(hex) else panic("it was disarmed")).utf8_lossy()
}

fn names_in(plain: Str) -> List<Text> {
  plain.split('[').list()[1..].map(piece => decode(piece.cut(']').0))
}

pub data TableEntry {
  columns: List<(Text, Bool)> = [],  // With whether each is nullable.
  primary_key: List<Text> = [],
  unique_keys: List<List<Text>> = [],
  indexes: List<Index> = [],
}

pub data KeyEntry { name: Text, table: Text, key: ForeignKey, is_late: Bool }
pub data TriggerEntry { name: Text, tables: List<Text>, messages: List<Text> }

pub data Catalog {
  lexer: sql.Dialect,
  tables: Map<Text, TableEntry> = Map(),
  keys: List<KeyEntry> = [],
  triggers: List<TriggerEntry> = [],
  // The name of each table, constraint, index and trigger that was ever made, in lower case.
  names: List<Text> = [],
}

pub fn Catalog.run(edit self, statement: Str) {
  plain = disarm(statement, @lexer)
  names = names_in(plain)
  match plain.words().list() {
    ["CREATE", "TABLE", ..] => @create_table(plain)
    ["CREATE", "INDEX", _, "ON", ..] => {
      @use_name(names[0])
      descending = plain.split(',').filter(part => part.contains(" DESC"))
      edit table = @tables.get(names[1]) else panic("an index's table doesn't exist")
      table.indexes.push(Index {
        columns: names[2..],
        descending: descending.filter_map(part => copy names_in(part).last()),
      })
    }
    ["CREATE", "TRIGGER", ..] => @create_trigger(plain)
    ["ALTER", "TABLE", _, "ADD", "CONSTRAINT", ..] =>
      @add_key(names[0], plain.cut_text(" ADD ").1 else "", true)
    ["ALTER", "TABLE", _, "DROP", ..] => {
      at = @keys.find_where(entry => entry.table == names[0] and entry.name == names[1])
      _ = @keys.remove(at else panic("a dropped key doesn't exist"))
    }
    ["DROP", "TRIGGER", _] => {
      at = @triggers.find_where(trigger => trigger.name == names[0])
      _ = @triggers.remove(at else panic("a dropped trigger doesn't exist"))
    }
    ["DROP", "TABLE", _] => {
      expect @tables.swap_remove(names[0]) is not none
      @keys.retain(entry => entry.table != names[0])
      expect @keys.all(entry => entry.key.target != names[0])
      expect @triggers.all(trigger => not trigger.tables.has(names[0]))
    }
    else => panic("an unknown statement: {statement}")
  }
}

pub fn Catalog.is_empty(self) -> Bool {
  @tables.is_empty() and @keys.is_empty() and @triggers.is_empty()
}

fn Catalog.use_name(edit self, name: Str) {
  lower = unicode.lower(name)
  expect not @names.has(lower)
  @names.push(lower)
}

fn Catalog.create_table(edit self, plain: Str) {
  lines = plain.lines()
  name = names_in(lines[0])[0]
  @use_name(name)

  var table = TableEntry {}
  for line in lines[1..lines.size - 1] {
    names = names_in(line)
    if line.starts_with("  CONSTRAINT ") {
      @use_name(names[0])
      if line.contains(" PRIMARY KEY ") { table.primary_key.extend(names[1..]) }
      if line.contains(" UNIQUE ") { table.unique_keys.push(names[1..]) }
    } else {
      table.columns.push((names[0], not line.contains(" NOT NULL")))
      if line.contains("(SEQUENCE NAME ") { @use_name(names[1]) }
    }
  }

  @tables[name] = table
  for line in lines.filter(each => each.contains(" REFERENCES ")) { @add_key(name, line, false) }
}

fn Catalog.add_key(edit self, table: Str, constraint: Str, is_late: Bool) {
  (before, after) = constraint.cut_text(" REFERENCES ")
  own = names_in(before)
  other = names_in(after else "")
  expect @tables.has(table) and @tables.has(other[0])
  if is_late { @use_name(own[0]) }

  key = ForeignKey {
    columns: own[1..],
    target: other[0],
    target_columns: other[1..],
    on_delete: action_on("DELETE", constraint),
    on_update: action_on("UPDATE", constraint),
  }

  @keys.push(KeyEntry { name: own[0], table, key, is_late })
}

fn action_on(event: Str, constraint: Str) -> Action {
  if constraint.contains(" ON {event} CASCADE") { return :cascade }
  if constraint.contains(" ON {event} SET NULL") { :set_null } else { :no_action }
}

fn Catalog.create_trigger(edit self, plain: Str) {
  words = plain.words().list()
  name = names_in(words[2])[0]
  @use_name(name)

  var tables = List<Text>(), columns = List<Text>()
  for at in 3..words.size {
    edit list = if words[at - 1] is "ON" | "FROM" | "UPDATE" { tables } else { columns }
    list.extend(names_in(words[at]))
  }

  entries =
    tables.map(table => copy @tables.get(table) else panic("a trigger's table doesn't exist"))
  for column in columns {
    expect entries.any(entry => entry.columns.any(each => each.0 == column))
  }

  messages = plain.split_text("RAISE(ABORT, '").list()[1..].map(rest => decode(rest.cut('\'').0))
  @triggers.push(TriggerEntry { name, tables, messages })
}
