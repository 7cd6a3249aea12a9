// What a dialect can change in a table that exists.

// By default a dialect can change nothing, apart from the foreign keys that `late_keys` allows.
// Each Text is the words that follow ALTER TABLE and the table's name.
pub data Alterations {
  // This adds a unique key or a check.
  add_constraint: Text? = none,
  drop_unique_key: Text? = none,
  drop_check: Text? = none,
  drop_index: IndexRemoval = :unsupported,
  // Set this if CREATE TABLE ignores a unique key that repeats an earlier key's columns, in order.
  merges_equal_keys: Bool = false,
}

// Whether DROP INDEX takes just the index's name, or ON and its table too.
pub type IndexRemoval = by_name | on_table | unsupported

// A change that a dialect may be unable to make.
pub table Alteration | description: Str {
  rename_table       | "rename a table"
  change_column      | "change a column"
  add_constraint     | "add a unique key or a check"
  drop_unique_key    | "drop a unique key"
  drop_check         | "drop a check"
  drop_index         | "drop an index"
  add_foreign_key    | "add a foreign key"
  drop_foreign_key   | "drop a foreign key"
}

pub const postgres = Alterations {
  add_constraint: "ADD CONSTRAINT",
  drop_unique_key: "DROP CONSTRAINT",
  drop_check: "DROP CONSTRAINT",
  drop_index: :by_name,
  merges_equal_keys: true,
}
