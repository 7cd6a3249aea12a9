// The two scripts so far. Only this module can add to them, so nothing is made without its removal.

import ./dialect { Dialect }

pub type Statements {
  pub readonly dialect: read Dialect,
  pub readonly create: List<Text> = [],
  // These are in the order of what they undo, and are reversed at the end.
  pub readonly drop: List<Text> = [],
  pub readonly objects: ProofOnly<List<Object>> = proof_only([]),
}
  claim makes(@create, @objects, @dialect) and removes(@drop, @objects, @dialect)

pub fn Statements.new(dialect: Dialect) -> Statements { Statements { dialect } }

pub fn Statements.add_table(edit self, name: Str, definition: Str) {
  quoted = @dialect.quote_name(name)
  @create.push("CREATE TABLE {quoted} {definition}")
  @drop.push("DROP TABLE {quoted}")
  @objects = proof_only(@objects + [Object.table(name)])
}

// An index goes with its table, so it needs no statement to drop it.
pub fn Statements.add_index(edit self, name: Str, table: Str, definition: Str) {
  proved require @has_table(table)

  on = @dialect.quote_name(table)
  @create.push("CREATE INDEX {@dialect.quote_name(name)} ON {on} {definition}")
  @objects = proof_only(@objects + [Object.index(name, table)])
}

pub fn Statements.add_late_key(edit self, name: Str, table: Str, definition: Str) {
  proved require @has_table(table)

  alter = "ALTER TABLE {@dialect.quote_name(table)}"
  quoted = @dialect.quote_name(name)
  @create.push("{alter} ADD CONSTRAINT {quoted} {definition}")
  @drop.push("{alter} {@dialect.drop_foreign_key} {quoted}")
  @objects = proof_only(@objects + [Object.late_key(name, table)])
}

pub fn Statements.add_trigger(edit self, name: Str, definition: Str) {
  quoted = @dialect.quote_name(name)
  @create.push("CREATE TRIGGER {quoted} {definition}")
  @drop.push("DROP TRIGGER {quoted}")
  @objects = proof_only(@objects + [Object.trigger(name)])
}

pub spec fn Statements.has_table(self, name: Str) -> Bool { @objects.has(Object.table(name)) }

// What a statement makes. Each case holds its name, and then any table that it's on.
pub spec type Object = table(Text) | index(Text, Text) | late_key(Text, Text) | trigger(Text)

// Whether the statements make just these objects, in this order.
pub spec fn makes(statements: [Text], objects: [Object], dialect: Dialect) -> Bool {
  statements.size == objects.size and every at, object in objects {
    (opening(object, dialect) + " ".bytes).is_prefix_of(statements[at].bytes)
  }
}

// Whether the statements remove just these objects, in this order.
pub spec fn removes(statements: [Text], objects: [Object], dialect: Dialect) -> Bool {
  dropped = objects.filter(object => object is not :index(_, _))
  statements.size == dropped.size
    and every at, object in dropped { statements[at].bytes == removal(object, dialect) }
}

spec fn opening(object: Object, dialect: Dialect) -> [u8] {
  match object {
    :table(name) => "CREATE TABLE ".bytes + in_quotes(name, dialect)
    :index(name, table) =>
      "CREATE INDEX ".bytes + in_quotes(name, dialect) + " ON ".bytes + in_quotes(table, dialect)
    :late_key(name, table) => "ALTER TABLE ".bytes
      + in_quotes(table, dialect)
      + " ADD CONSTRAINT ".bytes
      + in_quotes(name, dialect)
    :trigger(name) => "CREATE TRIGGER ".bytes + in_quotes(name, dialect)
  }
}

spec fn removal(object: Object, dialect: Dialect) -> [u8] {
  match object {
    :table(name) => "DROP TABLE ".bytes + in_quotes(name, dialect)
    :index(_, _) => []
    :late_key(name, table) => {
      words = " ".bytes + dialect.drop_foreign_key.bytes + " ".bytes
      "ALTER TABLE ".bytes + in_quotes(table, dialect) + words + in_quotes(name, dialect)
    }
    :trigger(name) => "DROP TRIGGER ".bytes + in_quotes(name, dialect)
  }
}

spec fn in_quotes(name: Str, dialect: Dialect) -> [u8] {
  close = dialect.name_quotes.close.bytes
  dialect.name_quotes.open.bytes + name.bytes.replace(close, close + close) + close
}
