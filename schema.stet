// What a developer declares.

import ./checks { Condition }
import ./problem { Reason }
import ./types { Type }
import ./values { Value }

pub data Table {
  name: Text,
  columns: List<Column>,
  primary_key: List<Text> = [],
  unique_keys: List<List<Text>> = [],
  foreign_keys: List<ForeignKey> = [],
  checks: List<Condition> = [],
  indexes: List<Index> = [],
}

pub data Column { name: Text, type: Type, is_nullable: Bool = false, default: Default? = none }

pub fn Column.new(
  name: Str,
  take type: Type,
  is_nullable: Bool = false,
  take default: Default? = none,
) -> Column {
  Column { name, type, is_nullable, default }
}

pub type Default =
  | value(Value)
  | now       // For a timestamp.
  | identity  // The next number, for an integer that's the whole primary key.

// `target_columns` are one of the target's keys, and if they're left out, its primary key.
pub data ForeignKey {
  columns: List<Text>,
  target: Text,
  target_columns: List<Text> = [],
  on_delete: Action = :no_action,
  on_update: Action = :no_action,
}

// What happens to the rows that refer to a row, when it's deleted or its key changes. `no_action`
// refuses the change.
pub table Action | sql: Str {
  no_action      | "NO ACTION"
  cascade        | "CASCADE"
  set_null       | "SET NULL"
}

// `descending` names those of the columns that are sorted largest first.
pub data Index { columns: List<Text>, descending: List<Text> = [] }

pub fn Table.column(self, name: Str) -> read Column fails Reason {
  @columns.first_where(column => column.name == name) else fail :unknown_column(name)
}

// Whether the database itself sets the column, as an identity or by a foreign key's action.
pub fn Table.is_automatic(self, column: Column) -> Bool {
  column.default == :identity or @foreign_keys.any(key => {
    key.columns.has(column.name) and (key.on_delete == :set_null or key.on_update != :no_action)
  })
}
