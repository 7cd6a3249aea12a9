// Why a schema was refused.

import ./schema { Action }

pub data Problem { table: Text, reason: Reason }

// A case that holds a Text holds the name of the table or column that's at fault.
pub type Reason =
  | invalid_name(Text)
  | name_too_long(Text, Int)  // With the dialect's limit.
  | reserved_name(Text)
  | duplicate_name(Text)
  | no_columns
  | invalid_type(Text)
  | no_type_wide_enough(Text)
  | unknown_column(Text)
  | nullable_primary_key(Text)
  | key_too_wide(List<Text>, Int)  // With the dialect's limit.
  | out_of_names
  | unknown_table(Text)
  | not_a_key(Text)  // A foreign key's target columns aren't a key of this table.
  | mismatched_columns(Text, Text)
  | cannot_set_null(Text)
  | unsupported_action(Action)
  | unbreakable_cycle(Text)
  | invalid_default(Text)
  | unsupported_default(Text)
  | empty_check
  | invalid_check(Text)
  | unsupported_check(List<Text>)

Problem is Shown {
  fn text(self) -> Text { "table {@table}: {@reason}" }
}

Reason is Shown {
  fn text(self) -> Text {
    match self {
      :invalid_name(name) => "the name '{name}' is empty or has a control character"
      :name_too_long(name, limit) => "the name {name} is over the dialect's limit of {limit} bytes"
      :reserved_name(name) => "the database keeps the name {name} for itself"
      :duplicate_name(name) => "{name} is named twice"
      :no_columns => "a list of columns is empty"
      :invalid_type(column) => "{column} has no valid choices, or more decimal places than digits"
      :no_type_wide_enough(column) => "the dialect has no type that's wide enough for {column}"
      :unknown_column(column) => "no column named {column} is declared"
      :nullable_primary_key(column) => "{column} is in the primary key, so it can't be nullable"
      :key_too_wide(columns, limit) =>
        "a key or index on {columns.join(", ")} could be over the dialect's limit of {limit} bytes"
      :out_of_names => "every name within the dialect's limit is in use"
      :unknown_table(table) => "no table named {table} is declared"
      :not_a_key(table) => "a foreign key's columns don't pair up with those of a key of {table}"
      :mismatched_columns(column, other) => "the types of {column} and {other} don't match"
      :cannot_set_null(column) => "a foreign key would set {column} to null, but it isn't nullable"
      :unsupported_action(action) => "the dialect has no {action.sql} for a foreign key"
      :unbreakable_cycle(table) =>
        "the foreign key to {table} is on a cycle, and the dialect can't add one later"
      :invalid_default(column) => "the default of {column} doesn't fit that column"
      :unsupported_default(column) => "the dialect can't give {column} its default"
      :empty_check => "a check has an empty list of values or conditions"
      :invalid_check(column) => "a check compares {column} with something that doesn't suit it"
      :unsupported_check(columns) => "the dialect can't make the check on {columns.join(", ")}"
    }
  }
}
