// Draws an upgrade of tables that have two rows each, and works out from the declarations alone
// what the rows become, or what they break.

import random { Rng }
import tabledef { Column, Table }
import ./draw { pick }
import ./lookup { find_table, has_columns, table_named }
import ./plain
import ./renames { Renames, draw_renames }
import ./schemas { draw_schema }
import ./exchanges { Engine, Refusal, Exchange }
import ./upgrades { Trial, selects }
import ./versions { allow_fractions, draw_version, furnish, sample, widen }

// Says which sample each column holds. A column that isn't there is null.
type Row = Map<Text, Size>

// The rows of each table. Both versions have the installed names until the end.
type Contents = Map<Text, List<Row>>

// `limit` is the most bytes in a name. With no engine, the trial has no rows and suits MySQL too.
pub fn trial(edit rng: Rng, engine: Engine?, limit: Int = 63) -> Trial {
  var whole = draw_schema(edit rng, limit)
  furnish(edit rng, edit whole)
  rate = pick(edit rng, [0.02, 0.05, 0.1, 0.3])
  installed = draw_version(edit rng, whole, rate)
  var wanted = draw_version(edit rng, whole, rate)
  make_new_columns_fillable(edit wanted, installed)

  before = Map.of(installed, table => (copy table.name, draw_rows(edit rng, table)))
  after = Map.of(wanted, table => (copy table.name, carried(table, installed, before)))
  var widened = copy wanted
  widen(edit rng, edit widened, 2.0 * rate, allows_unlimited: engine is not none)
  allow_fractions(edit rng, edit widened, has_long_decimals: engine != :sqlite)
  renames = draw_renames(edit rng, installed, wanted, rate, limit)

  var drawn = Trial {
    installed,
    wanted: widened.map(table => renames.apply(table)),
    changes: renames.changes(installed),
    rows: [],
  }

  database = engine else return drawn
  drawn.rows = inserts(installed, before, database)
  drawn.broken = wanted.flat_map(table => broken(table, wanted, after))
  drawn.then = if drawn.broken.is_empty() {
    holds(wanted, after, renames, database)
  } else {
    holds(installed, before, draw_renames(edit rng, installed, installed, 0.0, limit), database)
  }

  drawn
}

fn make_new_columns_fillable(edit wanted: List<Table>, installed: [Table]) {
  for edit table in wanted {
    before = find_table(installed, table.name) else continue
    for edit column in table.columns {
      if has_columns(before, [column.name]) or column.is_nullable or column.default is not none {
        continue
      }

      column.default = :value(sample(column.type, 0))
    }
  }
}

// A row holds its own number's sample wherever a key needs that, and nearly everywhere else.
fn draw_rows(edit rng: Rng, table: Table) -> List<Row> {
  var rows: List<Row> = [Map(), Map()]
  for Column { name, is_nullable, .. } in table.columns {
    is_in_key = table.primary_key.has(name) or table.unique_keys.any(key => key.has(name))
    refers = table.foreign_keys.any(key => key.columns.has(name))
    for at in 0..2 {
      if is_nullable and not is_in_key and rng.chance(0.2) { continue }
      rows[at][name] = if is_in_key or refers or rng.chance(0.8) { at } else { 1 - at }
    }
  }

  rows
}

// The table's rows after the upgrade.
fn carried(table: Table, installed: [Table], contents: Contents) -> List<Row> {
  before = find_table(installed, table.name) else return []
  var rows = copy contents[table.name]
  for column in table.columns {
    if has_columns(before, [column.name]) { continue }
    :value(value) = (column.default else continue) else continue
    for edit row in rows {
      row[column.name] = if value == sample(column.type, 0) { 0 } else { 1 }
    }
  }

  rows
}

// It's none if any of the columns is null.
fn cells(row: Row, columns: [Text]) -> List<Size>? {
  found = columns.filter_map(name => copy row.get(name))
  if found.size == columns.size { found } else { none }
}

fn broken(table: Table, tables: [Table], contents: Contents) -> List<Refusal> {
  [first, second] = contents[table.name] else return []
  var found = List<Refusal>()
  required = table.columns.filter(column => not column.is_nullable).map(column => copy column.name)
  if cells(first, required) is none or cells(second, required) is none { found.push(:null) }
  for key in table.unique_keys {
    if cells(first, key) is some(values) and cells(second, key) == values { found.push(:duplicate) }
  }

  for key in table.foreign_keys {
    target = table_named(tables, key.target)
    columns = if key.target_columns.is_empty() { target.primary_key } else { key.target_columns }
    for row in contents[table.name] {
      values = cells(row, key.columns) else continue
      if not contents[key.target].any(parent => cells(parent, columns) == values) {
        found.push(:orphan)
      }
    }
  }

  found
}

fn value(column: Column, row: Row, engine: Engine) -> Text {
  plain.value(sample(column.type, row.get(column.name) else return "NULL"), engine)
}

// They're in the order of the creation script, which has each table after those that it refers to.
fn inserts(tables: [Table], contents: Contents, engine: Engine) -> List<Text> {
  create = tabledef.generate(tables, engine.dialect()).create.statements
  ordered = tables.sorted_by(table => {
    create.find_where(sql => sql.starts_with("CREATE TABLE {plain.name(table.name)} (\n"))
      else panic("it's created")
  })

  ordered.map(table => {
    rows = contents[table.name].map(
      row => table.columns.map(column => value(column, row, engine)).join(", ")
    )
    "INSERT INTO {plain.name(table.name)} VALUES ({rows.join("), (")})"
  })
}

// Each table has to have just these rows.
fn holds(tables: [Table], contents: Contents, renames: Renames, engine: Engine) -> List<Exchange> {
  var exchanges = List<Exchange>()
  for table in tables {
    count = "SELECT '' || count(*) FROM {plain.name(renames.tables[table.name])} AS t"
    exchanges.push(selects(count, ["{contents[table.name].size}"]))
    tests = contents[table.name].map(row => {
      table.columns
        .map(column => {
          name = "t.{plain.name(renames.columns[table.name][column.name])}"
          if row.has(column.name) {
            "{name} = {value(column, row, engine)}"
          } else {
            "{name} IS NULL"
          }
        })
        .join(" AND ")
    })

    for test in tests {
      exchanges.push(selects("{count} WHERE {test}", ["{tests.count(other => other == test)}"]))
    }
  }

  exchanges
}
