// Writes the statements that change a table where it is.

import ./alterations { Alteration }
import ./dialect { Dialect }
import ./parts { Part }

// The statement that makes a part by itself, if it needs one.
pub fn make_part(part: Part, dialect: Dialect) -> Text? fails Alteration {
  words: Text = match part.kind {
    :table | :index | :trigger(_) => return create_statement(part, dialect)
    :sequence | :primary_key | :emulated_key(_) => return none
    :unique_key | :check => dialect.alterations.add_constraint else fail :add_constraint
    :foreign_key(_) if dialect.late_keys == :alter_table => "ADD CONSTRAINT"
    :foreign_key(_) => fail :add_foreign_key
  }

  alter(part.table, "{words} {dialect.quote_name(part.name)} {part.definition}", dialect)
}

// The statement of a table, an index or a trigger, just as the creation script has it.
pub fn create_statement(part: Part, dialect: Dialect) -> Text? {
  name = dialect.quote_name(part.name)
  match part.kind {
    :table => "CREATE TABLE {name} {part.definition}"
    :index => "CREATE INDEX {name} ON {dialect.quote_name(part.table)} {part.definition}"
    :trigger(_) => "CREATE TRIGGER {name} {part.definition}"
    else => none
  }
}

// The statement that drops a part by itself, if it needs one.
pub fn drop_part(part: Part, dialect: Dialect) -> Text? fails Alteration {
  name = dialect.quote_name(part.name)
  words = match part.kind {
    :table => return "DROP TABLE {dialect.quote_name(part.table)}"
    :trigger(_) => return "DROP TRIGGER {name}"
    :index => return match dialect.alterations.drop_index {
      :by_name => "DROP INDEX {name}"
      :on_table => "DROP INDEX {name} ON {dialect.quote_name(part.table)}"
      :unsupported => fail :drop_index
    }
    :sequence | :primary_key | :emulated_key(_) => return none
    :unique_key => dialect.alterations.drop_unique_key else fail :drop_unique_key
    :check => dialect.alterations.drop_check else fail :drop_check
    :foreign_key(_) if dialect.late_keys == :alter_table => dialect.drop_foreign_key
    :foreign_key(_) => fail :drop_foreign_key
  }

  alter(part.table, "{words} {name}", dialect)
}

pub fn rename_table(from: Str, to: Str, dialect: Dialect) -> Text fails Alteration {
  words = dialect.alterations.rename_table else fail :rename_table
  alter(from, "{words} {dialect.quote_name(to)}", dialect)
}

// The part is a primary key or a sequence.
pub fn rename_part(part: Part, new_name: Str, dialect: Dialect) -> Text fails Alteration {
  (from, to) = (dialect.quote_name(part.name), dialect.quote_name(new_name))
  if part.kind == :sequence {
    if not dialect.alterations.can_rename_sequence { fail :rename_sequence }
    return "ALTER SEQUENCE {from} RENAME TO {to}"
  }

  words = dialect.alterations.rename_primary_key else fail :rename_primary_key
  alter(part.table, "{words} {from} TO {to}", dialect)
}

pub fn alter(table: Str, change: Str, dialect: Dialect) -> Text {
  "ALTER TABLE {dialect.quote_name(table)} {change}"
}
