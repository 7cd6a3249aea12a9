// Writes a column, as a CREATE TABLE or an ALTER TABLE has it.

import ./dialect { Dialect }
import ./problem { Reason }
import ./schema { Column, Default, Table }
import ./types { Type }

pub fn column_definition(table: Table, column: Column, dialect: Dialect) -> Text fails Reason {
  claim if succeeds {
    dialect.column_type(table, column) returns type
      and result.bytes.starts_with(
        dialect.quote_name(column.name).bytes
          + " ".bytes
          + type.bytes
          + if column.is_nullable { "".bytes } else { " NOT NULL".bytes }
      )
  }

  stored = dialect.storage_for(column)
  var sql = "{dialect.quote_name(column.name)} {dialect.column_type(table, column)}"
  if not column.is_nullable { sql.add(" NOT NULL") }
  if column.default is some(default) {
    clause = default_clause(default, stored, dialect) else fail :unsupported_default(column.name)
    if not clause.is_empty() { sql.add(" {clause}") }
  }

  sql
}

fn default_clause(default: Default, stored: Type, dialect: Dialect) -> Text? {
  if default == :identity { return dialect.identity_for(stored) }
  "DEFAULT {try default_value(default, stored, dialect)}"
}

fn default_value(default: Default, stored: Type, dialect: Dialect) -> Text? {
  match default {
    // MySQL only takes an expression, which is in parentheses, as a default for these types.
    :value(value) if stored is :text | :blob => "({dialect.literal(value)})"
    :value(value) => dialect.literal(value)
    :now => "({try dialect.now})"
    :identity => none
  }
}

// The type that the column is emulated with, or none if it holds just what's declared. A dialect
// may lack the declared type, or have it but count its size in smaller units.
pub fn roomier_type(column: Column, dialect: Dialect) -> Type? fails Reason {
  stored = dialect.storage_for(column)
  if stored != column.type { return stored }
  room = dialect.types.room_in(stored)
  if room == column.type { none } else { room }
}

// The SQL for what an upgrade can change in a column, and for all of it.
pub data WrittenColumn { type: Text, is_nullable: Bool, default: Text?, definition: Text }

// The table's creation script has to have been written.
pub fn WrittenColumn.new(table: Table, column: Column, dialect: Dialect) -> WrittenColumn {
  {
    stored = dialect.storage_for(column)
    WrittenColumn {
      type: dialect.column_type(table, column),
      is_nullable: column.is_nullable,
      default: if column.default is some(it) { default_value(it, stored, dialect) } else { none },
      definition: column_definition(table, column, dialect),
    }
  } catch _ {
    panic("the column was written in its creation script")
  }
}

// A new name doesn't count.
pub fn WrittenColumn.differs_from(self, other: WrittenColumn) -> Bool {
  @type != other.type or @is_nullable != other.is_nullable or @default != other.default
}
