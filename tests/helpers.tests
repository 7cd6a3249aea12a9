import tabledef { Dialect, Reason, Table, generate, postgres }

// The creation script for one table.
pub fn create_sql(table: Table, dialect: Dialect = postgres) -> Text {
  generate([table], dialect).create.text()
}

// Why the tables are refused, if they are.
pub fn refusal(tables: [Table], dialect: Dialect = postgres) -> Reason? {
  _ = generate(tables, dialect) catch problem { return problem.reason }
  none
}
