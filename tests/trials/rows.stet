// Inserts drawn rows into a drawn table, and works out from the declarations alone whether each is
// kept, and what it then holds.

import random { Rng }
import tabledef { Column, Table, Value }
import ./conditions { Row, draw_chain, draw_condition }
import ./draw { draw_name, draw_type, draw_value, pick }
import ./plain
import ./exchanges { Engine, Exchange, with_tables }

pub fn trial(edit rng: Rng, engine: Engine) -> List<Exchange> {
  table = draw_table(edit rng)
  try_rows(edit rng, table, engine)
}

pub fn chain_trial(edit rng: Rng, engine: Engine) -> List<Exchange> {
  var table = draw_table(edit rng)
  table.checks = [draw_chain(edit rng, table.columns[1..])]
  try_rows(edit rng, table, engine)
}

fn try_rows(edit rng: Rng, table: Table, engine: Engine) -> List<Exchange> {
  var work: List<Exchange> = if engine == :postgres { order_as_english(table) } else { [] }
  for _ in 0..10 { work.append(try_row(edit rng, table, engine)) }
  with_tables([table], engine, work)
}

// The test database orders text by bytes, which few real ones do. This gives the columns the order
// that they'd have in one of those.
fn order_as_english(table: Table) -> List<Exchange> {
  table.columns.filter(column => column.type.is_text()).map(column => {
    type = tabledef.postgres.column_type(table, column)
    change = "ALTER {plain.name(column.name)} TYPE {type} COLLATE \"en-x-icu\""
    Exchange { sql: "ALTER TABLE {plain.name(table.name)} {change}" }
  })
}

// The first column is only there so that every row gives something.
fn draw_table(edit rng: Rng) -> Table {
  var columns: List<Column> = [Column("given", :int64)]
  for _ in 0..rng.between(1, 4) {
    name = draw_name(edit rng, columns.map(column => copy column.name))
    type = draw_type(edit rng)
    var column = Column(name, type, rng.chance(0.6))
    if rng.chance(0.7) { column.default = :value(draw_value(edit rng, type)) }
    columns.push(column)
  }

  var table = Table { name: draw_name(edit rng, []), columns }
  for _ in 0..pick(edit rng, [0, 1, 1, 1, 2]) {
    depth = rng.below(4)
    table.checks.push(draw_condition(edit rng, table.columns[1..], depth))
  }

  table
}

// Gives each column a value or a null, or leaves it out.
fn try_row(edit rng: Rng, table: Table, engine: Engine) -> List<Exchange> {
  var names = "given", values = "1", row = Map<Text, Value>()
  for column in table.columns[1..] {
    if rng.chance(0.25) {
      if column.default is some(:value(value)) { row[column.name] = value }
      continue
    }

    names.add(", {plain.name(column.name)}")
    if rng.chance(0.12) {
      values.add(", NULL")
    } else {
      value = draw_value(edit rng, column.type)
      values.add(", {plain.value(value, engine)}")
      row[column.name] = value
    }
  }

  insert = "INSERT INTO {plain.name(table.name)} ({names}) VALUES ({values})"
  if table.columns[1..].any(column => not column.is_nullable and not row.has(column.name)) {
    return [Exchange { sql: insert, expected: :refused(:null) }]
  }

  model = Row { table, values: row, engine }
  if table.checks.any(condition => model.meets(condition) == false) {
    return [Exchange { sql: insert, expected: :refused(:bad_value) }]
  }

  [
    Exchange { sql: insert },
    Exchange { sql: count_equal(table, row, engine), expected: :rows(["1"]) },
    Exchange { sql: "DELETE FROM {plain.name(table.name)}" },
  ]
}

// A column that isn't in `row` has to be null.
fn count_equal(table: Table, row: Map<Text, Value>, engine: Engine) -> Text {
  tests = table.columns[1..].map(column => {
    name = "t.{plain.name(column.name)}"
    value = plain.value(row.get(column.name) else return "{name} IS NULL", engine)
    if column.type is :float32 { "{name} = CAST({value} AS real)" } else { "{name} = {value}" }
  })

  "SELECT count(*) FROM {plain.name(table.name)} AS t WHERE {tests.join(" AND ")}"
}
