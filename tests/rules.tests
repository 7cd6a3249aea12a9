// Tries the rules in NOTES.md on generated schemas, by reading the SQL as a database would.

import tabledef { Column, Dialect, ForeignKey, Index, Table, generate, mysql, postgres, sqlite }
import ./reader { Catalog, readable_dialects }

type TableNumber = Int where 0 <= it < 6
type Key = (TableNumber, TableNumber)
type Limit = Int where 10 <= it <= 30

// These are alike in their first letters, and like the names that are generated for the others.
const table_names: [Str; 6] = [
  "table_a", "table_b", "table_a_c", "pk_table_a", "PK_TABLE_B", "tábůlka",
]

// Each key has a column of its own, named by its number.
fn schema(keys: [Key]) -> List<Table> {
  var tables = table_names.map(name => Table {
    name,
    columns: [Column("id", :int64), Column("c_id", :one_of(["x"]))],
    primary_key: ["id"],
    unique_keys: [["id", "c_id"]],
    checks: [:compare("id", :greater, :integer(0)), :compare("id", :less, :integer(9))],
    indexes: [Index { columns: ["id"] }, Index { columns: ["c_id"] }],
  })

  for number, (from, to) in keys {
    tables[from].columns.push(Column("k{number}", :int64, is_nullable: true))
    tables[from].foreign_keys.push(ForeignKey { columns: ["k{number}"], target: table_names[to] })
  }

  tables
}

fn leads_to(keys: [Key], start: TableNumber, goal: TableNumber) -> Bool {
  var reached = Set.of([start])
  for _ in table_names {
    for (from, to) in keys {
      if reached.has(from) { reached.add(to) }
    }
  }

  reached.has(goal)
}

// The catalog itself fails on a statement that's out of order, or a name that's used twice.
test "the scripts run in order, give unique names, and leave nothing" (
  keys: List<Key>,
  limit: Limit,
) {
  set_time_limit(120s)
  (dialect, lexer) = each(readable_dialects)
  scripts = generate(schema(keys), Dialect { ..dialect, max_name_bytes: limit })

  var catalog = Catalog { lexer }
  for statement in scripts.create.statements { catalog.run(statement) }
  expect table_names.all(table => catalog.tables.has(table))

  // Each table has its own name, and those of two keys, three checks and two indexes.
  expect catalog.names.size >= 8 * table_names.size + keys.size
  expect catalog.names.all(name => name.size <= limit)

  for statement in scripts.drop.statements { catalog.run(statement) }
  expect catalog.is_empty()
}

test "each foreign key is made once, and late only if it's on a cycle" (keys: List<Key>) {
  scripts = generate(schema(keys), postgres)
  var catalog = Catalog { lexer: :postgres }
  for statement in scripts.create.statements { catalog.run(statement) }
  for number, (from, to) in keys {
    [made] = catalog.keys.filter(entry => entry.key.columns == ["k{number}"])
      else panic("it isn't made once")
    expect made.table == table_names[from] and made.key.target == table_names[to]
    if made.is_late { expect from != to and leads_to(keys, to, from) }
  }

  expect scripts.postponed.size == catalog.keys.count(entry => entry.is_late)
}

test "a table of nonsense is refused by name, with no panic" (table: Table) {
  _ = generate([table], each(postgres, mysql, sqlite)) catch problem {
    expect problem.table == table.name
    return
  }
}

test "a check is either written or refused" (type: tabledef.Type, value: tabledef.Value) {
  table = Table { name: "t", columns: [Column("c", type)], checks: [:compare("c", :equal, value)] }
  scripts = generate([table], each(postgres, mysql, sqlite)) catch _ { return }
  expect scripts.create.statements[0].contains("ck_t_c")
}

test "a default is either written or refused" (
  type: tabledef.Type,
  default: tabledef.Default,
  dialect: Dialect,
) {
  table = Table { name: "t", columns: [Column("c", type, default: default)] }
  for each_dialect in [dialect, postgres, mysql, sqlite] {
    scripts = generate([table], each_dialect) catch _ { continue }
    expect scripts.create.statements[0].contains(" DEFAULT ")
  }
}
