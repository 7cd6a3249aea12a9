// What a dialect can change in a table that exists.

// By default a dialect can change nothing, apart from the foreign keys that `late_keys` allows.
// Each Text is the words that follow ALTER TABLE and the table's name.
pub data Alterations {
  // Set this for SQLite. A changed table is then made anew, so only `drop_index` is needed.
  copies_tables: Bool = false,
  rename_table: Text? = none,
  add_column: Text? = none,
  // This is followed by the old name, TO and the new one.
  rename_column: Text? = none,
  drop_column: Text? = none,
  // These three follow ALTER COLUMN and its name. The last two are SET and DROP, as in standard
  // SQL.
  set_type: Text? = none,
  can_set_not_null: Bool = false,
  can_set_default: Bool = false,
  // Set this in place of those three if a column is changed by giving its whole definition.
  redefine_column: Text? = none,
  // This adds a unique key or a check.
  add_constraint: Text? = none,
  drop_unique_key: Text? = none,
  drop_check: Text? = none,
  drop_index: IndexRemoval = :unsupported,
  // These two have generated names, which may change though they stay. The words are followed by
  // the old name, TO and the new one. A sequence is renamed by ALTER SEQUENCE.
  rename_primary_key: Text? = none,
  can_rename_sequence: Bool = false,
  // Set this if every primary key has the same name, whatever it's given.
  ignores_primary_key_name: Bool = false,
  // Set this if a foreign key needs an index, and makes its own unless another one will do.
  indexes_foreign_keys: Bool = false,
  // Set this if CREATE TABLE ignores a unique key that repeats an earlier key's columns, in order.
  merges_equal_keys: Bool = false,
  // Set this if the foreign keys to a table act in the order that they were made in. An upgrade
  // can only keep that order if `late_keys` lets it make them again.
  runs_keys_in_order: Bool = false,
}

// Whether DROP INDEX takes just the index's name, or ON and its table too.
pub type IndexRemoval = by_name | on_table | unsupported

// A change that a dialect may be unable to make.
pub table Alteration | description: Str {
  rename_table       | "rename a table"
  add_column         | "add a column"
  rename_column      | "rename a column"
  drop_column        | "drop a column"
  change_type        | "change a column's type"
  change_nullability | "make a column nullable or required"
  change_default     | "change a column's default"
  add_constraint     | "add a unique key or a check"
  drop_unique_key    | "drop a unique key"
  drop_check         | "drop a check"
  drop_index         | "drop an index"
  rename_primary_key | "rename a primary key"
  rename_sequence    | "rename a sequence"
  add_foreign_key    | "add a foreign key"
  drop_foreign_key   | "drop a foreign key"
}

pub const postgres = Alterations {
  rename_table: "RENAME TO",
  add_column: "ADD COLUMN",
  rename_column: "RENAME COLUMN",
  drop_column: "DROP COLUMN",
  set_type: "SET DATA TYPE",
  can_set_not_null: true,
  can_set_default: true,
  add_constraint: "ADD CONSTRAINT",
  drop_unique_key: "DROP CONSTRAINT",
  drop_check: "DROP CONSTRAINT",
  drop_index: :by_name,
  rename_primary_key: "RENAME CONSTRAINT",
  can_rename_sequence: true,
  merges_equal_keys: true,
  runs_keys_in_order: true,
}

pub const mysql = Alterations {
  rename_table: "RENAME TO",
  add_column: "ADD COLUMN",
  rename_column: "RENAME COLUMN",
  drop_column: "DROP COLUMN",
  redefine_column: "MODIFY COLUMN",
  add_constraint: "ADD CONSTRAINT",
  drop_unique_key: "DROP INDEX",
  drop_check: "DROP CHECK",
  drop_index: :on_table,
  ignores_primary_key_name: true,
  indexes_foreign_keys: true,
}

pub const sqlite = Alterations { copies_tables: true, drop_index: :by_name }
