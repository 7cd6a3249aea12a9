// What a developer declares.

import ./types { Type }

pub data Table { name: Text, columns: List<Column> }

pub data Column { name: Text, type: Type, is_nullable: Bool = false }

pub fn Column.new(name: Str, take type: Type, is_nullable: Bool = false) -> Column {
  Column { name, type, is_nullable }
}
