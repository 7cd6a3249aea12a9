// Refuses the declarations that a database would refuse, or would silently change.

import ./dialect { Dialect }
import ./names { name_key }
import ./problem { Problem, Reason }
import ./schema { Column, Table }
import ./types { key_bytes }

pub fn validate(tables: [Table], dialect: Dialect) fails Problem {
  var names = Set<Text>()
  for table in tables {
    {
      validate_name(table.name, dialect, edit names)
      validate_table(table, dialect)
    } catch reason {
      fail Problem { table: table.name, reason }
    }
  }
}

fn validate_table(table: Table, dialect: Dialect) fails Reason {
  if is_reserved_table(table.name, dialect) { fail :reserved_name(table.name) }
  if table.columns.is_empty() { fail :no_columns }

  var names = Set<Text>()
  for column in table.columns {
    validate_name(column.name, dialect, edit names)
    validate_column(column, dialect)
    if not has_valid_default(table, column) { fail :invalid_default(column.name) }
  }

  if not table.primary_key.is_empty() { validate_key(table, table.primary_key, dialect) }
  for name in table.primary_key {
    if table.column(name).is_nullable { fail :nullable_primary_key(name) }
  }

  for columns in table.unique_keys { validate_key(table, columns, dialect) }
  for key in table.foreign_keys { validate_key(table, key.columns, dialect) }
  for condition in table.checks { condition.validate(table) }
  for index in table.indexes {
    validate_key(table, index.columns, dialect)
    for name in index.descending {
      if not index.columns.has(name) { fail :unknown_column(name) }
    }
  }
}

fn is_reserved_table(name: Str, dialect: Dialect) -> Bool {
  key = name_key(name)
  dialect.reserved_table_names.any(reserved => key == name_key(reserved))
    or dialect.reserved_table_prefixes.any(prefix => key.starts_with(name_key(prefix)))
}

fn validate_name(name: Str, dialect: Dialect, edit earlier: Set<Text>) fails Reason {
  if name.is_empty() or name.has_controls() { fail :invalid_name(name) }
  if name.size > dialect.max_name_bytes { fail :name_too_long(name, dialect.max_name_bytes) }
  if not earlier.add(name_key(name)) { fail :duplicate_name(name) }
}

fn validate_column(column: Column, dialect: Dialect) fails Reason {
  if dialect.reserved_column_names.has(column.name) { fail :reserved_name(column.name) }

  match column.type {
    :decimal(precision, scale) if scale > precision => fail :invalid_type(column.name)
    :one_of(choices) if choices.is_empty() or choices.any(choice => choice.has(0)) =>
      fail :invalid_type(column.name)
    else => {}
  }
}

fn has_valid_default(table: Table, column: Column) -> Bool {
  default = column.default else return true
  match default {
    :value(value) => value.fits(column.type)
    :now => column.type is :timestamp
    :identity => column.type.is_integer() and table.primary_key == [column.name]
  }
}

// Validates the columns of a key or an index.
fn validate_key(table: Table, names: [Text], dialect: Dialect) fails Reason {
  if names.is_empty() { fail :no_columns }

  var total: i128 = 0
  for at, name in names {
    if names[..at].has(name) { fail :duplicate_name(name) }
    stored = dialect.storage_for(table.column(name))
    if dialect.max_key_bytes is some(limit) {
      total += key_bytes(stored) else fail :key_too_wide(names, limit)
      if total > limit { fail :key_too_wide(names, limit) }
    }
  }
}
