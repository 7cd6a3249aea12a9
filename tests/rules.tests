// Tries the rules in NOTES.md on generated schemas, by reading the SQL as a database would.

import tabledef { Column, Dialect, ForeignKey, Index, Table, generate, mysql, postgres, sqlite }

type TableNumber = Int where 0 <= it < 6
type Key = (TableNumber, TableNumber)
type Limit = Int where 10 <= it <= 30

// These are alike in their first letters, and like the names that are generated for the others.
const table_names: [Str; 6] = [
  "table_a", "table_b", "table_a_c", "pk_table_a", "PK_TABLE_B", "tábůlka",
]

// Each key has a column of its own, named by its number.
fn schema(keys: [Key]) -> List<Table> {
  var tables = table_names.map(name => Table {
    name,
    columns: [Column("id", :int64), Column("c_id", :one_of(["x"]))],
    primary_key: ["id"],
    unique_keys: [["id", "c_id"]],
    checks: [:compare("id", :greater, :integer(0)), :compare("id", :less, :integer(9))],
    indexes: [Index { columns: ["id"] }, Index { columns: ["c_id"] }],
  })

  for number, (from, to) in keys {
    tables[from].columns.push(Column("k{number}", :int64, is_nullable: true))
    tables[from].foreign_keys.push(ForeignKey { columns: ["k{number}"], target: table_names[to] })
  }

  tables
}

fn leads_to(keys: [Key], start: TableNumber, goal: TableNumber) -> Bool {
  var reached = Set.of([start])
  for _ in table_names {
    for (from, to) in keys {
      if reached.has(from) { reached.add(to) }
    }
  }

  reached.has(goal)
}

// The quoted names that come straight after these words. With no words, that's all of them.
fn names_after(statement: Str, words: Str) -> List<Text> {
  pieces = statement.replace("`", "\"").split('"').map(piece => piece.text())
  var names = List<Text>()
  for at in 1..pieces.size by 2 {
    if pieces[at - 1].ends_with(words) { names.push(pieces[at]) }
  }

  names
}

// Each table, constraint and trigger that exists, with the tables that it depends on.
type Database { objects: Map<Text, List<Text>> = Map(), names: List<Text> = [] }

fn Database.run(edit self, statement: Str) {
  mentioned = names_after(statement, "").filter(name => table_names.has(name))
  if statement.starts_with("CREATE TABLE") { @objects[mentioned[0]] = [] }
  expect mentioned.all(table => @objects.has(table))

  if statement.contains("DROP ") {
    name = names_after(statement, "").last() else panic("a DROP names something")
    expect @objects.swap_remove(name) is not none
    expect not @objects.any((_, needs) => needs.has(name))
    return
  }

  names = ["CONSTRAINT ", "INDEX ", "TRIGGER "].flat_map(word => names_after(statement, word))
  @names.extend(names)
  if statement.starts_with("CREATE TABLE") {
    @objects[mentioned[0]] = mentioned
  } else if not statement.starts_with("CREATE INDEX") {
    @objects[names[0]] = mentioned
  }
}

test "the scripts run in order, give unique names, and leave nothing" (
  keys: List<Key>,
  limit: Limit,
) {
  dialect = Dialect { ..each(postgres, mysql, sqlite), max_name_bytes: limit }
  scripts = generate(schema(keys), dialect)

  var database = Database {}
  for statement in scripts.create.statements { database.run(statement) }
  expect table_names.all(table => database.objects.has(table))
  expect database.names.size >= 7 * table_names.size + keys.size
  expect database.names.all(name => name.size <= limit)

  all_names =
    database.names.map(name => name.lower_ascii()) + table_names.map(name => name.lower_ascii())
  expect Set.of(all_names).size == all_names.size

  for statement in scripts.drop.statements { database.run(statement) }
  expect database.objects.is_empty()
}

test "each foreign key is made once, and late only if it's on a cycle" (keys: List<Key>) {
  scripts = generate(schema(keys), postgres)
  var late = 0
  for number, (from, to) in keys {
    clause = "FOREIGN KEY (\"k{number}\") REFERENCES \"{table_names[to]}\""
    [statement] =
      scripts.create.statements.filter(sql => sql.contains(clause)) else panic("it isn't made once")
    expect names_after(statement, "TABLE ") == [table_names[from]]
    if statement.starts_with("ALTER") {
      expect from != to and leads_to(keys, to, from)
      late += 1
    }
  }

  expect scripts.postponed.size == late
}

test "a table of nonsense is refused by name, with no panic" (table: Table) {
  _ = generate([table], each(postgres, mysql, sqlite)) catch problem {
    expect problem.table == table.name
    return
  }
}

test "a check is either written or refused" (type: tabledef.Type, value: tabledef.Value) {
  table = Table { name: "t", columns: [Column("c", type)], checks: [:compare("c", :equal, value)] }
  scripts = generate([table], each(postgres, mysql, sqlite)) catch _ { return }
  expect scripts.create.statements[0].contains("ck_t_c")
}

test "a default is either written or refused" (
  type: tabledef.Type,
  default: tabledef.Default,
  dialect: Dialect,
) {
  table = Table { name: "t", columns: [Column("c", type, default: default)] }
  for each_dialect in [dialect, postgres, mysql, sqlite] {
    scripts = generate([table], each_dialect) catch _ { continue }
    expect scripts.create.statements[0].contains(" DEFAULT ")
  }
}
