// What each dialect supports, and how it's written.

import codec
import ./alterations { Alterations }
import ./problem { Reason }
import ./schema { Action, Column, Table }
import ./types { NativeDecimal, NativeSized, NativeTypes, Type, is_as_wide }
import ./values { Value, parse_number, timestamp_text }

// A shortened name needs room for one letter, an underscore and six hex digits.
pub type NameLimit = Int where it >= 8

// The defaults are those of standard SQL.
pub data Dialect {
  max_name_bytes: NameLimit,
  types: NativeTypes,
  name_quotes: Quotes = Quotes { open: "\"", close: "\"" },
  text_quotes: Quotes = Quotes { open: "'", close: "'" },
  has_backslash_escapes: Bool = false,
  // What goes around the hex digits of some bytes.
  bytes_quotes: Quotes = Quotes { open: "X'", close: "'" },
  // An expression for the time in UTC. If timestamps are emulated, it has to give text of the form
  // 2027-01-31 23:59:59.000000.
  now: Text? = none,
  // The words that make an integer column number its rows.
  identity: Text? = none,
  // Set this if an identity makes a sequence named TABLE_COLUMN_seq. These words give it another
  // name, in parentheses after `identity`.
  name_sequence: Text? = none,
  // Set this if the name of a primary key's type is enough to make it number its rows.
  numbered_key: NumberedKey? = none,
  checks: CheckSupport = :all_columns,
  // The functions that count the characters in a text, and the bytes in a binary value.
  char_length: Text? = "char_length",
  byte_length: Text? = "octet_length",
  // The words that make a comparison order text by code point, if it wouldn't otherwise.
  code_point_order: Text? = none,
  reserved_table_names: List<Text> = [],
  reserved_table_prefixes: List<Text> = [],
  reserved_column_names: List<Text> = [],
  // Set this if the database refuses a key or an index whose values could be larger.
  max_key_bytes: Size? = none,
  delete_actions: List<Action> = [:cascade, :set_null],
  update_actions: List<Action> = [:cascade, :set_null],
  late_keys: LateKeys = :alter_table,
  drop_foreign_key: Text = "DROP CONSTRAINT",
  // This is written at the end of each CREATE TABLE.
  table_options: Text? = none,
  alterations: Alterations = Alterations {},
}

// Which columns a check may read. A plain one isn't an identity, or set by a foreign key's action.
pub type CheckSupport = all_columns | plain_columns | unsupported

// How a foreign key is added to a table that already exists.
pub type LateKeys = alter_table | sqlite_triggers | unsupported

// A column that's the whole primary key numbers its rows if its type is written as `type_name`, in
// any case. `plain_name` is another name for the same type, which doesn't have that effect.
pub data NumberedKey { type_name: Text, plain_name: Text }

// Inside them, `close` is written twice. So it has to be one character, which the database reads in
// that way, unless it's only for bytes.
pub data Quotes { open: Text, close: Text }

// PostgreSQL 10 or later, with a database in UTF-8.
pub const postgres = Dialect {
  max_name_bytes: 63,
  types: NativeTypes {
    boolean: "boolean",
    int16: "smallint",
    int32: "integer",
    int64: "bigint",
    decimal: NativeDecimal { name: "numeric", max_precision: 1000, max_scale: 1000 },
    float32: "real",
    float64: "double precision",
    varchar: NativeSized { name: "varchar", max_size: 10_485_760 },
    text: "text",
    blob: "bytea",
    date: "date",
    timestamp: "timestamp",
    uuid: "uuid",
  },
  bytes_quotes: Quotes { open: "decode('", close: "', 'hex')" },
  now: "now() AT TIME ZONE 'UTC'",
  identity: "GENERATED BY DEFAULT AS IDENTITY",
  name_sequence: "SEQUENCE NAME",
  code_point_order: `COLLATE "C"`,
  // A name is looked up in the catalog first, and each version adds to those that begin this way.
  reserved_table_prefixes: ["pg_"],
  reserved_column_names: ["tableoid", "xmin", "cmin", "xmax", "cmax", "ctid"],
  alterations: alterations.postgres,
}

// MySQL 8.0.17 or later.
pub const mysql = Dialect {
  max_name_bytes: 64,
  types: NativeTypes {
    int16: "smallint",
    int32: "int",
    int64: "bigint",
    decimal: NativeDecimal { name: "decimal", max_precision: 65, max_scale: 30 },
    float32: "float",
    float64: "double",
    // These are the longest that can be in a key. Longer ones would soon fill a row's 64 KB.
    varchar: NativeSized { name: "varchar", max_size: 768 },
    varbinary: NativeSized { name: "varbinary", max_size: 3072 },
    // MySQL's text, blob and timestamp are narrower than ours.
    text: "longtext",
    blob: "longblob",
    date: "date",
    timestamp: "datetime(6)",
  },
  name_quotes: Quotes { open: "`", close: "`" },
  has_backslash_escapes: true,
  now: "utc_timestamp(6)",
  identity: "AUTO_INCREMENT",
  checks: :plain_columns,
  max_key_bytes: 3072,
  drop_foreign_key: "DROP FOREIGN KEY",
  // Other character sets lack some characters, and other collations take "a" and "A" as equal.
  table_options: "ENGINE=InnoDB DEFAULT CHARSET=utf8mb4 COLLATE=utf8mb4_0900_bin",
  alterations: alterations.mysql,
}

// SQLite 3.37 or later.
pub const sqlite = Dialect {
  max_name_bytes: Int.max_value(),
  types: NativeTypes { int64: "integer", float64: "real", text: "text", blob: "blob" },
  now: "strftime('%Y-%m-%d %H:%M:%f000', 'now')",
  // A primary key whose type is written "integer" numbers its rows without being told to, whatever
  // its NOT NULL and DEFAULT say. WITHOUT ROWID would stop that too, but makes large rows slow.
  identity: "",
  numbered_key: NumberedKey { type_name: "integer", plain_name: "int" },
  char_length: "length",
  byte_length: "length",
  // In a trigger or a foreign key's action, SQLite would take these tables for the row that's being
  // changed, and act on the wrong rows.
  reserved_table_names: ["old", "new"],
  reserved_table_prefixes: ["sqlite_"],
  late_keys: :sqlite_triggers,
  // Without this, any column would take any value.
  table_options: "STRICT",
  alterations: alterations.sqlite,
}

// Whether an upgrade may use statements that only SQLite has.
pub fn Dialect.is_sqlite(self) -> Bool {
  @alterations.copies_tables or @late_keys == :sqlite_triggers
}

pub fn Dialect.storage_for(self, column: Column) -> Type fails Reason {
  @types.storage_for(column.type) else fail :no_type_wide_enough(column.name)
}

// The type that's written for one of the table's columns.
pub fn Dialect.column_type(self, table: Table, column: Column) -> Text fails Reason {
  claim if succeeds { @is_wide_enough(result, column.type) }
  claim if @types.sql(column.type) is not none { succeeds }

  // No key is numbered unasked, as long as the dialect's plain name is plain.
  claim if succeeds and table.primary_key == [column.name] and @is_numbered(result) {
    column.default == :identity or (@numbered_key is some(key) and @is_numbered(key.plain_name))
  }

  listed = @types.sql(@storage_for(column)) else panic("storage_for returns a native type")
  is_plain_key = table.primary_key == [column.name] and column.default != :identity
  if is_plain_key and @is_numbered(listed) and @numbered_key is some(key) {
    key.plain_name
  } else {
    listed
  }
}

// Whether this is one of the dialect's names for a type that holds all that the declared one does.
pub spec fn Dialect.is_wide_enough(self, written: Str, declared: Type) -> Bool {
  any stored: Type {
    is_as_wide(stored, declared)
      and @types.sql(stored) is some(listed)
      and (written == listed
        or (@numbered_key is some(key)
          and written == key.plain_name
          and listed.equals_no_case_ascii(key.type_name)))
  }
}

fn Dialect.is_numbered(self, type_name: Str) -> Bool {
  @numbered_key is some(key) and type_name.equals_no_case_ascii(key.type_name)
}

// The words that make a key of this type number its rows, or none if nothing can.
pub fn Dialect.identity_for(self, stored: Type) -> Text? {
  words = try @identity
  if not stored.is_integer() { return none }

  // With no words, it's up to the type's name.
  if words.is_empty() and @numbered_key is not none and not @is_numbered(try @types.sql(stored)) {
    return none
  }

  words
}

pub fn Dialect.quote_names(self, names: [Text]) -> Text {
  names.map(name => @quote_name(name)).join(", ")
}

pub fn Dialect.quote_name(self, name: Str) -> Text { @name_quotes.around(name) }

// The value has to suit some type.
pub fn Dialect.literal(self, value: Value) -> Text {
  match value {
    :boolean(is_true) if @types.boolean is none => if is_true { "1" } else { "0" }
    :boolean(is_true) => if is_true { "TRUE" } else { "FALSE" }
    :integer(n) => "{n}"
    :decimal(text) => (parse_number(text) else panic("the value was validated")).text()
    :text(text) => @quote_text(text)
    :bytes(bytes) => @bytes_quotes.around(codec.hex(bytes))
    :date(date) => @quote_text("{date}")
    :timestamp(moment) => @quote_text(timestamp_text(moment))
    :uuid(text) => @quote_text(text.lower_ascii())
  }
}

pub fn Dialect.quote_text(self, text: Str) -> Text {
  @text_quotes.around(if @has_backslash_escapes { text.replace(`\`, `\\`) } else { text })
}

fn Quotes.around(self, content: Str) -> Text {
  "{@open}{content.replace(@close, @close.repeat(2))}{@close}"
}
