// Writes the statements for tables that have passed `validate`.

import ./dialect { Dialect }
import ./schema { Column, Table }
import ./scripts { EmulatedType, Emulation, Script, Scripts }

type Writer { dialect: read Dialect, emulated: List<Emulation> = [] }

pub fn write_scripts(tables: [Table], dialect: Dialect) -> Scripts {
  var writer = Writer { dialect }, create = List<Text>(), drop = List<Text>()
  for table in tables { create.push(writer.create_table(table)) }
  for table in reverse tables { drop.push("DROP TABLE {dialect.quote_name(table.name)}") }

  Scripts {
    create: Script { statements: create },
    drop: Script { statements: drop },
    emulated: writer.emulated,
  }
}

fn Writer.create_table(edit self, table: Table) -> Text {
  var parts = List<Text>()
  for column in table.columns { parts.push(@column_definition(table, column)) }

  var sql = "CREATE TABLE {@dialect.quote_name(table.name)} (\n  {parts.join(",\n  ")}\n)"
  if @dialect.table_options is some(options) { sql.add(" {options}") }
  sql
}

fn Writer.column_definition(edit self, table: Table, column: Column) -> Text {
  stored = @dialect.types.storage_for(column.type) else panic("validate found it a type")
  type_sql = @dialect.types.sql(stored) else panic("storage_for returns a native type")
  if stored != column.type {
    @emulated.push(Emulation {
      table: table.name,
      feature: :column_type(EmulatedType { column: column.name, declared: column.type, stored }),
    })
  }

  var sql = "{@dialect.quote_name(column.name)} {type_sql}"
  if not column.is_nullable { sql.add(" NOT NULL") }
  sql
}
