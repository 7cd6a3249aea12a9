// Compares triggers with native foreign keys in a real SQLite, on drawn tables that have several
// keys each, and on changes to many rows at once.

import random { Rng }
import tabledef { Action, ForeignKey, Scripts, Table }
import ../tests/trials/draw { pick }
import ../tests/trials/plain
import ./rings { Change, with_native_keys, draw_change, draw_ring }
import ./shell { Reply, run_sqlite }

type Fault = orphan | differs_from_native | script_failed

// A column that isn't in `cells` is null.
data Row { table: Text, id: Text, cells: Map<Text, Text> }

// A change, and all the rows that there are after it.
data Outcome { change: Change, error: Text?, rows: List<Row> }

fn listing(tables: [Table]) -> Text {
  selects = List.filled_by(tables.size, at => {
    cells = tables[at].columns.map(column => "quote({plain.name(column.name)})")
    "SELECT {at}, _rowid_, {cells.join(" || '|' || ")} FROM {plain.name(tables[at].name)}"
  })

  "{selects.join(" UNION ALL ")} ORDER BY 1, 2"
}

fn listed_rows(tables: [Table], reply: Reply) -> List<Row> {
  if reply.error is some(error) { panic("the listing failed: {error}") }
  reply.rows.map(line => {
    fields = line.split('|').list()
    table = tables[fields[0].to_int() else panic("a row starts with its table's number")]
    var cells = Map<Text, Text>()
    for at, column in table.columns {
      if fields[at + 2] != "NULL" { cells[column.name] = fields[at + 2] }
    }

    Row { table: table.name, id: fields[1], cells }
  })
}

fn refers_to(child: Row, key: ForeignKey, parent: Row) -> Bool {
  parent.table == key.target and every at, column in key.columns {
    child.cells.has(column) and child.cells.get(column) == parent.cells.get(key.target_columns[at])
  }
}

fn has_orphan(table: Table, rows: [Row]) -> Bool {
  rows.any(
    row => row.table == table.name and table.foreign_keys.any(key => {
      key.columns.all(column => row.cells.has(column))
        and not rows.any(parent => refers_to(row, key, parent))
    })
  )
}

// Makes the changes in the generated tables. None may leave an orphan, and the removal script has
// to work on the rows that are left.
fn run_generated(tables: [Table], scripts: Scripts, changes: [Change]) -> List<Outcome> {
  show = listing(tables)
  first = scripts.create.statements.size
  replies = run_sqlite(
    scripts.create.statements
      + changes.flat_map(change => [copy change.sql, copy show])
      + ["PRAGMA foreign_keys = OFF"]
      + scripts.drop.statements
      + ["SELECT name FROM sqlite_schema"]
  )

  for reply in replies[..first] + replies[first + 2 * changes.size..] {
    if reply != Reply { rows: [] } { report(:script_failed, scripts, "{reply}") }
  }

  var outcomes = List<Outcome>()
  for at, change in changes {
    rows = listed_rows(tables, replies[first + 2 * at + 1])
    outcome = Outcome { change, error: replies[first + 2 * at].error, rows }
    if tables.any(table => has_orphan(table, outcome.rows)) {
      report(:orphan, scripts, "{outcome}")
    }

    outcomes.push(outcome)
  }

  outcomes
}

// Native keys have to accept and refuse the same changes, and leave the same rows. But triggers
// check each row as it changes, so they may refuse what the rest of the statement would put right.
fn compare_with_native(tables: [Table], scripts: Scripts, outcomes: [Outcome]) {
  show = listing(tables)
  var statements = tables.map(table => with_native_keys(table))
  for outcome in outcomes {
    end = if refusing_key(outcome, scripts) is none { "COMMIT" } else { "ROLLBACK" }
    statements.extend(["BEGIN", copy outcome.change.sql, copy show, end])
  }

  replies = run_sqlite(statements)
  for at, ours in outcomes {
    error = replies[tables.size + 4 * at + 1].error
    rows = listed_rows(tables, replies[tables.size + 4 * at + 2])
    before: List<Row> = if at == 0 { [] } else { outcomes[at - 1].rows }
    is_right = if error is none and refusing_key(ours, scripts) is some((table, key)) {
      has_lost_parent(table, key, before, rows)
        or has_replaced_child(table, ours.change, before, rows)
    } else {
      (error is none) == (ours.error is none) and rows == ours.rows
    }

    if not is_right {
      report(:differs_from_native, scripts, "{ours}\n{error else "accepted"} {rows}")
    }
  }
}

// The key whose trigger refused the change, and its table.
fn refusing_key(outcome: Outcome, scripts: Scripts) -> (Text, ForeignKey)? {
  name = try (try outcome.error).strip_prefix("FOREIGN KEY constraint failed: ")
  late = scripts.emulated.filter(each => each.feature is :foreign_key(_))
  emulation = late[scripts.postponed.find(name) else panic("no key is named {name}")]
  :foreign_key(key) = emulation.feature else return none
  (emulation.table, key)
}

// Whether a row that another referred to with no action was deleted, or its key changed.
fn has_lost_parent(table: Str, key: ForeignKey, before: [Row], after: [Row]) -> Bool {
  before.any(parent => {
    children = before.filter(row => row.table == table and refers_to(row, key, parent))
    child = children.first() else return false
    if after.first_where(row => row.table == parent.table and row.id == parent.id)
        is some(changed) {
      key.on_update == :no_action and not refers_to(child, key, changed)
    } else {
      key.on_delete == :no_action
    }
  })
}

// Whether the change could have inserted an orphan in the table, and then replaced it.
fn has_replaced_child(table: Str, change: Change, before: [Row], after: [Row]) -> Bool {
  if not change.can_replace or change.table != table or change.inserts < 2 { return false }
  after.count(row => row.table == table) < before.count(row => row.table == table) + change.inserts
}

fn report(fault: Fault, scripts: Scripts, details: Str) {
  Console.print("{scripts.create}{details}")
  fail fault
}

fn try_ring(edit rng: Rng, actions: [Action], can_share: Bool) {
  tables = draw_ring(edit rng, actions, can_share)
  scripts = tabledef.generate(tables, tabledef.sqlite)
  var changes = List<Change>()
  for _ in 0..200 { changes.push(draw_change(edit rng, tables)) }

  outcomes = run_generated(tables, scripts, changes)

  // Where two actions can reach one column, the rows depend on which runs first, even natively.
  if not can_share { compare_with_native(tables, scripts, outcomes) }
}

// In one ring of thousands, SQLite 3.40 lets an orphan past a native key, as it does with no
// triggers. That takes an UPDATE of several rows, which gives one of them the key that it refers
// to.
fn main() {
  var rng = random.new(1)
  for round in 0..120 {
    action_count = pick(edit rng, [1, 2, 3, 3])
    actions = rng.sample(Action.all, action_count)
    try_ring(edit rng, actions, can_share: round % 2 == 1)
  }

  // If every key has an action, one change is likelier to go all the way round.
  for _ in 0..80 { try_ring(edit rng, [:set_null], can_share: true) }
}
