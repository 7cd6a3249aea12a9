// Why a schema was refused.

pub data Problem { table: Text, reason: Reason }

// A case that holds a Text holds the name of the table or column that's at fault.
pub type Reason =
  | invalid_name(Text)
  | name_too_long(Text, Int)  // With the dialect's limit.
  | reserved_name(Text)
  | duplicate_name(Text)
  | no_columns
  | invalid_type(Text)
  | no_type_wide_enough(Text)
  | unknown_column(Text)
  | nullable_primary_key(Text)
  | key_too_wide(List<Text>, Int)  // With the dialect's limit.
  | out_of_names

Problem is Shown {
  fn text(self) -> Text { "table {@table}: {@reason}" }
}

Reason is Shown {
  fn text(self) -> Text {
    match self {
      :invalid_name(name) => "the name '{name}' is empty or has a control character"
      :name_too_long(name, limit) => "the name {name} is over the dialect's limit of {limit} bytes"
      :reserved_name(name) => "the database keeps the name {name} for itself"
      :duplicate_name(name) => "{name} is named twice"
      :no_columns => "a list of columns is empty"
      :invalid_type(column) => "{column} has no choices, or more decimal places than digits"
      :no_type_wide_enough(column) => "the dialect has no type that's wide enough for {column}"
      :unknown_column(column) => "no column named {column} is declared"
      :nullable_primary_key(column) => "{column} is in the primary key, so it can't be nullable"
      :key_too_wide(columns, limit) =>
        "a key or index on {columns.join(", ")} could be over the dialect's limit of {limit} bytes"
      :out_of_names => "every name within the dialect's limit is in use"
    }
  }
}
