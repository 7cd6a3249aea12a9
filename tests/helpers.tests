import tabledef { Changes, Dialect, Reason, Table, UpgradeProblem, generate, postgres, upgrade }

// The creation script for one table.
pub fn create_sql(table: Table, dialect: Dialect = postgres) -> Text {
  generate([table], dialect).create.text()
}

// Why the tables are refused, if they are.
pub fn refusal(tables: [Table], dialect: Dialect = postgres) -> Reason? {
  _ = generate(tables, dialect) catch problem { return problem.reason }
  none
}

// Why the upgrade is refused, if it is.
pub fn upgrade_refusal(
  installed: [Table],
  wanted: [Table],
  dialect: Dialect,
  changes: Changes = Changes {},
) -> UpgradeProblem? {
  _ = upgrade(installed, wanted, dialect, changes) catch problem { return problem }
  none
}
