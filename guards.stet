// Tests that make a SQLite upgrade fail where going on would do harm. They read a pragma through
// `temp`, since a table of the user's could have its name.

import ./dialect { Dialect }
import ./parts { Part }

// Fails if foreign keys are on, since dropping a table would then run its children's delete
// actions.
pub fn require_keys_off(dialect: Dialect) -> Text {
  message = "foreign keys have to be off for this upgrade"
  "{refuse(message, dialect)} FROM temp.pragma_foreign_keys WHERE foreign_keys"
}

// Fails if a row breaks one of the keys, since nothing checks them while foreign keys are off.
pub fn require_parents(keys: [Part], dialect: Dialect) -> List<Text> {
  keys.filter_map(part => {
    key = try part.foreign_key()
    (children, parents) =
      (aliased("child", key.columns, dialect), aliased("parent", key.target_columns, dialect))
    is_set = children.map(column => "{column} IS NOT NULL").join(" AND ")
    is_match = "({parents.join(", ")}) = ({children.join(", ")})"
    has_parent =
      "EXISTS (SELECT 1 FROM {dialect.quote_name(key.target)} AS parent WHERE {is_match})"
    orphans = "FROM {dialect.quote_name(part.table)} AS child WHERE {is_set} AND NOT {has_parent}"
    "{refuse("FOREIGN KEY constraint failed: {part.name}", dialect)} {orphans}"
  })
}

fn aliased(alias: Str, columns: [Text], dialect: Dialect) -> List<Text> {
  columns.map(name => "{alias}.{dialect.quote_name(name)}")
}

fn refuse(message: Str, dialect: Dialect) -> Text {
  "SELECT RAISE(ABORT, {dialect.quote_text(message)})"
}
