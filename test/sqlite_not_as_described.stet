// A SQLite upgrade has to leave alone what a table has beyond its installed description, or else
// refuse. sqlite_dependents.stet is about what's made outside the tables, and relies on them.

import random { Rng }
import tabledef { Changes, Column, Table }
import ../tests/trials/draw { pick }
import ../tests/trials/drawn_upgrades
import ../tests/trials/plain
import ../tests/trials/releases { has_shop_rows }
import ../tests/trials/upgrades { Trial, selects }
import ../tests/trials/versions { sample }
import ./piped {
  adding_points, in_transaction, expect_refusal, expect_success, installing, pipe, report, shop_and,
  stages_of, upgrading,
}

fn a_second_run_is_refused() {
  setup = shop_and(in_transaction(adding_points()) + ["UPDATE customers SET points = 50"])
  expect_refusal(setup, adding_points(), "customers", [
    selects("SELECT points FROM customers", ["50"]),
  ])
}

fn a_copied_table_has_more() {
  additions: List<Text> = [
    "ALTER TABLE customers ADD COLUMN notes text DEFAULT 'vip'",
    "CREATE INDEX mine ON customers (is_active)",
    "CREATE TRIGGER mine AFTER INSERT ON customers BEGIN SELECT 1; END",
  ]

  for sql in additions {
    expect_refusal(shop_and([sql]), adding_points(), "customers")
  }
}

fn another_table_has_more() {
  expect_success(
    shop_and(["CREATE INDEX mine ON orders (total)"]),
    adding_points(),
    has_shop_rows()
      + [selects("SELECT tbl_name FROM sqlite_schema WHERE name = 'mine'", ["orders"])],
  )
}

// SQLite takes the new table's name for the dropped one's.
fn a_dropped_name_is_used_again() {
  tables = ["log", "Log"].map(name => Table { name, columns: [Column("c", :text)] })
  script = upgrading(tables[..1], tables[1..], Changes { dropped_tables: ["log"] })
  setup = installing(tables[..1]) + in_transaction(script) + ["INSERT INTO Log VALUES ('new')"]
  expect_refusal(setup, script, "log")
}

// The copy would turn this text into the number 7.
fn a_column_has_another_type() {
  described = Table { name: "t", columns: [Column("c", :int64)] }
  actual = Table { name: "t", columns: [Column("c", :text)] }
  script = upgrading([described], [Table { ..described, unique_keys: [["c"]] }])
  expect_refusal(installing([actual]) + ["INSERT INTO t VALUES ('007')"], script, "table t ")
}

// Fills each column that's in no key with a value that isn't its default.
fn new_values(table: Table) -> List<Text> {
  keys = [table.primary_key] + table.unique_keys + table.foreign_keys.map(key => copy key.columns)
  table.columns.filter(column => not keys.any(key => key.has(column.name))).map(column => {
    which = if column.default == :value(sample(column.type, 0)) { 1 } else { 0 }
    value = plain.value(sample(column.type, which), :sqlite)
    "UPDATE OR IGNORE {plain.name(table.name)} SET {plain.name(column.name)} = {value}"
  })
}

fn expect_second_run_loses_nothing(trial: Trial) {
  script = upgrading(trial.installed, trial.wanted, trial.changes)
  var setup = stages_of(trial).setup + in_transaction(script)
  for table in trial.wanted { setup.append(new_values(table)) }

  // A run that succeeds may make things again in another order, so only the rows are compared.
  rows = trial.wanted.map(table => {
    values = table.columns.map(column => "hex(quote(t.{plain.name(column.name)}))").join(", ")
    "SELECT {values} FROM {plain.name(table.name)} AS t ORDER BY {values}"
  })

  outcome = pipe(setup, script, rows)
  if outcome.later_replies != pipe(setup, [], rows).later_replies { report(setup, script, outcome) }
}

// What a user can make on a table, and a query that finds 1 for as long as it's there.
fn draw_addition(edit rng: Rng, table: Table) -> (Text, Text) {
  name = plain.name(pick(edit rng, [copy table.name, table.name.upper_ascii()]))
  column = plain.name(pick(edit rng, table.columns).name)
  has_column = """
    SELECT count(*) FROM sqlite_schema AS t, pragma_table_xinfo(t.name) AS c WHERE c.name = 'mine'
    """
  has_object = """
    SELECT count(*) FROM (SELECT * FROM sqlite_schema UNION ALL SELECT * FROM sqlite_temp_schema)
    WHERE name = 'mine'
    """
  additions: List<(Text, Text)> = [
    ("ALTER TABLE {name} ADD COLUMN mine text DEFAULT 'vip'", has_column),
    ("ALTER TABLE {name} ADD COLUMN mine text AS ('vip')", has_column),
    ("CREATE INDEX mine ON {name} ({column})", has_object),
    ("CREATE TRIGGER mine AFTER DELETE ON {name} BEGIN SELECT 1; END", has_object),
    ("CREATE TEMP TRIGGER mine AFTER DELETE ON {name} BEGIN SELECT 1; END", has_object),
  ]

  pick(edit rng, additions)
}

// It has to outlast the upgrade, unless the script fails, names its table and changes nothing.
fn expect_addition_is_kept(edit rng: Rng, trial: Trial) {
  kept = trial.installed.filter(table => not trial.changes.dropped_tables.has(table.name))
  table = rng.choice(kept) else return
  (addition, query) = draw_addition(edit rng, table)
  setup = stages_of(trial).setup + [addition]
  script = upgrading(trial.installed, trial.wanted, trial.changes)
  outcome = pipe(setup, script, [query])
  if outcome.later_replies[0].rows != ["1"] { report(setup, script, outcome) }
  error = outcome.first_error() else return
  is_copied = script.has("DROP TABLE {plain.name(table.name)}")
  if not is_copied or not error.contains(table.name) or not outcome.is_as_before {
    report(setup, script, outcome)
  }
}

fn expect_column_order_is_ignored(edit rng: Rng, trial: Trial) {
  var shuffled = copy trial.installed
  for edit table in shuffled { rng.shuffle(edit table.columns) }
  expect_success(installing(shuffled), upgrading(trial.installed, trial.wanted, trial.changes))
}

fn main() {
  var rng = random.new(9)
  for _ in 0..300 {
    trial = drawn_upgrades.trial(edit rng, :sqlite)
    if not trial.broken.is_empty() { continue }
    expect_second_run_loses_nothing(trial)
    expect_addition_is_kept(edit rng, trial)
    expect_column_order_is_ignored(edit rng, trial)
  }

  a_dropped_name_is_used_again()
  a_column_has_another_type()
  a_second_run_is_refused()
  a_copied_table_has_more()
  another_table_has_more()
}
