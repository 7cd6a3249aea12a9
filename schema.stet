// What a developer declares.

import ./problem { Reason }
import ./types { Type }

pub data Table {
  name: Text,
  columns: List<Column>,
  primary_key: List<Text> = [],
  unique_keys: List<List<Text>> = [],
  indexes: List<Index> = [],
}

pub data Column { name: Text, type: Type, is_nullable: Bool = false }

pub fn Column.new(name: Str, take type: Type, is_nullable: Bool = false) -> Column {
  Column { name, type, is_nullable }
}

// `descending` names those of the columns that are sorted largest first.
pub data Index { columns: List<Text>, descending: List<Text> = [] }

pub fn Table.column(self, name: Str) -> read Column fails Reason {
  @columns.first_where(column => column.name == name) else fail :unknown_column(name)
}
