// Tests that make a SQLite upgrade fail where going on would do harm. They read a pragma through
// `temp`, since a table of the user's could have its name.

import ./columns { WrittenColumn }
import ./dialect { Dialect }
import ./parts { Part }
import ./schema { Table }

// Fails if foreign keys are on, since dropping a table would then run its children's delete
// actions.
pub fn require_keys_off(dialect: Dialect) -> Text {
  message = "foreign keys have to be off for this upgrade"
  "{refuse(message, dialect)} FROM temp.pragma_foreign_keys WHERE foreign_keys"
}

// Fails unless there's a table of just this name. SQLite would also drop one that differs in case,
// which may be what an earlier run of the script put in its place.
pub fn require_table(name: Str, dialect: Dialect) -> Text {
  found = "SELECT 1 FROM sqlite_schema WHERE type = 'table' AND name = {dialect.quote_text(name)}"
  "{refuse("table {name} isn't installed", dialect)} WHERE NOT EXISTS ({found})"
}

// Fails unless the table has just these columns, in any order. A copy would lose any other, and
// would convert the values of one with another type. `int` and `integer` are the same type.
pub fn require_columns(table: Table, dialect: Dialect) -> Text {
  described = table.columns.map(column => {
    type = WrittenColumn(table, column, dialect).type.lower_ascii().replace("integer", "int")
    "({dialect.quote_text(column.name)}, {dialect.quote_text(type)})"
  })

  is_described = "(name, replace(lower(type), 'integer', 'int')) IN (VALUES {described.join(", ")})"
  columns = "temp.pragma_table_xinfo({dialect.quote_text(table.name)})"
  matches = "SELECT count(*) = {described.size} AND min({is_described}) FROM {columns}"
  message = "table {table.name} has other columns than the installed description gives"
  "{refuse(message, dialect)} WHERE NOT ({matches})"
}

// Fails if one of the tables has an index or a trigger that isn't among the parts.
pub fn refuse_additions(tables: [Text], installed: [Part], dialect: Dialect) -> Text {
  cases = tables.map(name => {
    message = "table {name} has an index or a trigger that the installed description doesn't give"
    "WHEN tbl_name = {dialect.quote_text(name)} COLLATE NOCASE THEN {raise(message, dialect)}"
  })

  described = installed
    .filter(part => part.kind is :index | :trigger(_))
    .map(part => dialect.quote_text(part.sql))
  objects = "(SELECT * FROM sqlite_schema UNION ALL SELECT * FROM sqlite_temp_schema)"
  is_added = "type <> 'table' AND sql IS NOT NULL AND sql NOT IN ({described.join(", ")})"
  "SELECT CASE\n    {cases.join("\n    ")}\n  END FROM {objects} WHERE {is_added}"
}

// Fails if a row breaks one of the keys, since nothing checks them while foreign keys are off.
pub fn require_parents(keys: [Part], dialect: Dialect) -> List<Text> {
  keys.filter_map(part => {
    key = try part.foreign_key()
    (children, parents) =
      (aliased("child", key.columns, dialect), aliased("parent", key.target_columns, dialect))
    is_set = children.map(column => "{column} IS NOT NULL").join(" AND ")
    is_match = "({parents.join(", ")}) = ({children.join(", ")})"
    has_parent =
      "EXISTS (SELECT 1 FROM {dialect.quote_name(key.target)} AS parent WHERE {is_match})"
    orphans = "FROM {dialect.quote_name(part.table)} AS child WHERE {is_set} AND NOT {has_parent}"
    "{refuse("FOREIGN KEY constraint failed: {part.name}", dialect)} {orphans}"
  })
}

fn aliased(alias: Str, columns: [Text], dialect: Dialect) -> List<Text> {
  columns.map(name => "{alias}.{dialect.quote_name(name)}")
}

fn refuse(message: Str, dialect: Dialect) -> Text { "SELECT {raise(message, dialect)}" }

fn raise(message: Str, dialect: Dialect) -> Text { "RAISE(ABORT, {dialect.quote_text(message)})" }
