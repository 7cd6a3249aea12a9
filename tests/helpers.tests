import tabledef {
  Changes, Column, Dialect, Length, NativeSized, NativeTypes, Reason, Table, UpgradeProblem,
  generate, postgres, upgrade,
}

// The creation script for one table.
pub fn create_sql(table: Table, dialect: Dialect = postgres) -> Text {
  generate([table], dialect).create.text()
}

// Why the tables are refused, if they are.
pub fn refusal(tables: [Table], dialect: Dialect = postgres) -> Reason? {
  _ = generate(tables, dialect) catch problem { return problem.reason }
  none
}

// Why the upgrade is refused, if it is.
pub fn upgrade_refusal(
  installed: [Table],
  wanted: [Table],
  dialect: Dialect,
  changes: Changes = Changes {},
) -> UpgradeProblem? {
  _ = upgrade(installed, wanted, dialect, changes) catch problem { return problem }
  none
}

// PostgreSQL, as if it counted a varchar's size in bytes.
pub const counting_bytes = Dialect {
  ..postgres,
  types: NativeTypes {
    ..postgres.types,
    varchar: NativeSized { name: "varchar", max_size: 4000, units_per_item: 4 },
  },
}

pub fn codes(length: Length) -> List<Table> {
  [Table { name: "t", columns: [Column("code", :varchar(length))] }]
}
