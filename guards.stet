// Tests that make a SQLite upgrade fail where going on would do harm. Each `refuse_` function is
// named for what it refuses. They read a pragma through `temp`, since a table of the user's could
// have its name.

import ./alter { create_statement }
import ./columns { WrittenColumn }
import ./dialect { Dialect }
import ./matching { Kept }
import ./parts { Part }
import ./refusals { Side, is_orphan, raise, refuse, refuse_for_key }
import ./schema { Table }

// Fails if foreign keys are on, since dropping a table would then run its children's delete
// actions.
pub fn refuse_keys_on(dialect: Dialect) -> Text {
  message = "foreign keys have to be off for this upgrade"
  "{refuse(message, dialect)} FROM temp.pragma_foreign_keys WHERE foreign_keys"
}

// Fails unless there's a table of just this name. SQLite would also drop one that differs in case,
// which may be what an earlier run of the script put in its place.
pub fn refuse_missing_table(name: Str, dialect: Dialect) -> Text {
  found = "SELECT 1 FROM sqlite_schema WHERE type = 'table' AND name = {dialect.quote_text(name)}"
  "{refuse("table {name} isn't installed", dialect)} WHERE NOT EXISTS ({found})"
}

// Fails unless the table has just these columns, in any order. A copy would lose any other, and
// would convert the values of one with another type. `int` and `integer` are the same type.
pub fn refuse_other_columns(table: Table, dialect: Dialect) -> Text {
  described = table.columns.map(column => {
    type = WrittenColumn(table, column, dialect).type.lower_ascii().replace("integer", "int")
    row([column.name, type], dialect)
  })

  is_described = "(name, replace(lower(type), 'integer', 'int')) IN (VALUES {described.join(", ")})"
  columns = "temp.pragma_table_xinfo({dialect.quote_text(table.name)})"
  matches = "SELECT count(*) = {described.size} AND min({is_described}) FROM {columns}"
  message = "table {table.name} has other columns than the installed description gives"
  "{refuse(message, dialect)} WHERE NOT ({matches})"
}

// Fails if dropping the tables would lose or break an index, a trigger, a view or a virtual table
// that was made by hand. Both rules share one pass over the schema, and the first to match wins.
pub fn refuse_dependents(
  dropped: [Text],
  copied: [Kept],
  installed: [Part],
  guard_name: Str,
  dialect: Dialect,
) -> Text {
  cases = lost_in_copies(copied, dialect) + broken_by_drops(dropped, copied, dialect)
  "{select_case(cases)} {from_objects_made_by_hand(installed, guard_name, dialect)}"
}

// An index or a trigger goes with its table, and only the described ones are made again.
fn lost_in_copies(copied: [Kept], dialect: Dialect) -> List<Text> {
  copied.map(table => {
    name = table.installed.name
    message = "table {name} has an index or a trigger that the installed description doesn't give"
    when("tbl_name = {dialect.quote_text(name)} COLLATE NOCASE", message, dialect)
  })
}

// Nothing may name a table that's dropped, even to be copied. A view or a virtual table is let be
// if the table keeps all its names, but a trigger's INSERT may rely on there being no more columns.
fn broken_by_drops(dropped: [Text], copied: [Kept], dialect: Dialect) -> List<Text> {
  whole = Set.of(copied.filter(keeps_names).map(table => copy table.installed.name))
  dropped.map(name => {
    kind = if whole.has(name) { "type = 'trigger'" } else { "type <> 'index'" }
    message = "table {name} is named by a view, a trigger or a virtual table that was made by hand"
    when("{kind} AND {has_name(name, dialect)}", message, dialect)
  })
}

// The FROM and WHERE that find each index, trigger, view and virtual table that isn't described.
fn from_objects_made_by_hand(installed: [Part], guard_name: Str, dialect: Dialect) -> Text {
  described = installed.filter_map(part => {
    if part.kind is not :index | :trigger(_) { return none }
    dialect.quote_text(try create_statement(part, dialect))
  })

  tests = [
    // A virtual table is listed as a table, but it stores nothing itself, so it has no root page.
    "(type <> 'table' OR rootpage = 0)",
    // The trigger that runs this test is listed too.
    "name <> {dialect.quote_text(guard_name)}",
    // An index that SQLite made for a key has no statement.
    "sql IS NOT NULL",
    "sql NOT IN ({described.join(", ")})",
  ]

  objects = "(SELECT * FROM sqlite_schema UNION ALL SELECT * FROM sqlite_temp_schema)"
  "FROM {objects} WHERE {tests.join(" AND ")}"
}

fn keeps_names(table: Kept) -> Bool {
  pairs = table.pairs()
  table.installed.name == table.wanted.name
    and pairs.size == table.installed.columns.size
    and pairs.all(pair => pair.0.name == pair.1.name)
}

// Tests whether an object's SQL has the name as a word, or else in any of SQLite's quotes.
fn has_name(name: Str, dialect: Dialect) -> Text {
  if name.bytes.all(byte => byte.is_letter() or byte.is_digit() or byte is '_' | '$' | 128..=255) {
    return "lower(sql || ' ') GLOB lower({dialect.quote_text("*[^a-z0-9_]{name}[^a-z0-9_]*")})"
  }

  quoted = ["\"", "'", "`"].map(quote => quote + name.replace(quote, quote.repeat(2)) + quote)
  tests = (quoted + ["[{name}]"]).map(it => "instr(lower(sql), lower({dialect.quote_text(it)}))")
  "({tests.join(" OR ")})"
}

// Fails if a foreign key that was made by hand refers to a table or a key that isn't wanted under
// the same names. It's none if they all are.
pub fn refuse_stranded_keys(installed: [Part], wanted: [Part], dialect: Dialect) -> Text? {
  targets = wanted.filter(is_target)
  lasting = Set.of(targets.map(part => (copy part.table, part.columns.sorted())))
  lost = installed.filter(
    part => is_target(part) and not lasting.has((part.table, part.columns.sorted()))
  )
  if lost.is_empty() { return none }

  keys = "temp.pragma_foreign_key_list(child.name)"
  cases = lost.map(part => {
    var test = "key.\"table\" = {dialect.quote_text(part.table)} COLLATE NOCASE"
    if part.kind != :table {
      columns = part.columns.map(name => dialect.quote_text(name))
      is_key = "count(*) = {columns.size} AND min(\"to\" COLLATE NOCASE IN ({columns.join(", ")}))"
      test.add(" AND (SELECT {is_key} FROM {keys} WHERE id = key.id)")
    }

    when(test, "table {part.table} is referred to by a foreign key that was made by hand", dialect)
  })

  var described = List<Text>()
  for part in installed {
    :foreign_key(key) = part.kind else continue
    for column in key.columns {
      described.push(row([part.table, column, key.target], dialect))
    }
  }

  var sql =
    "{select_case(cases)} FROM sqlite_schema AS child, {keys} AS key WHERE child.type = 'table'"
  if not described.is_empty() {
    sql.add(" AND (child.name, key.\"from\", key.\"table\") NOT IN (VALUES {described.join(", ")})")
  }

  sql
}

// Whether a foreign key can refer to it. A table's part has no columns.
fn is_target(part: Part) -> Bool { part.kind is :table | :primary_key | :unique_key }

// Fails if a row breaks one of the keys, since nothing checks them while foreign keys are off.
pub fn refuse_orphans(keys: [Part], dialect: Dialect) -> List<Text> {
  keys.filter_map(part => {
    key = try part.foreign_key()
    child = Side.of(part.table, key.columns, dialect).aliased("child")
    parent = Side.of(key.target, key.target_columns, dialect).aliased("parent")
    "{refuse_for_key(part.name, dialect)} FROM {child.table} WHERE {is_orphan(child, parent)}"
  })
}

fn row(texts: [Text], dialect: Dialect) -> Text {
  "({texts.map(text => dialect.quote_text(text)).join(", ")})"
}

// A message has to be a constant, so each table has a case of its own.
fn select_case(cases: [Text]) -> Text { "SELECT CASE\n    {cases.join("\n    ")}\n  END" }

fn when(test: Str, message: Str, dialect: Dialect) -> Text {
  "WHEN {test} THEN {raise(message, dialect)}"
}
