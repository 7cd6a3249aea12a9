// The steps of a SQLite upgrade, and what makes them all or nothing.
//
// SQLite's shell carries on after a failure, and no statement can be skipped. So the script counts
// the steps that succeed, and ends by rolling the transaction back if it's one short. It can't do
// that sooner, since the rest would then run with no transaction.

import ./dialect { Dialect }

pub type Step =
  | change(Text)  // A statement that changes the schema.
  | fill(Fill)
  | guard(Guard)

// A statement that gives an empty table a row for each of another's.
pub data Fill { sql: Text, from: Text, to: Text }

// Each test is a SELECT that may raise an error. Only a trigger can, so one of this name runs them.
pub data Guard { name: Text, tests: List<Text> }

// One of these lists comes before each write, so that no write is committed by itself. `upgrade`
// begins a transaction if the user didn't, and `rescue` does if a failure such as a full disk has
// ended it. Otherwise `rescue` is released along with `step`, since a pile of them would be slow.
const first_savepoints: List<Text> = ["SAVEPOINT upgrade", "SAVEPOINT step"]
const later_savepoints: List<Text> = ["SAVEPOINT rescue", "RELEASE step", "SAVEPOINT step"]

// `name` has to be free. It's used for the tally, and for the view that takes the lock.
pub fn all_or_nothing(steps: [Step], name: Str, dialect: Dialect) -> List<Text> {
  tally = Tally(name, dialect)
  var statements = take_write_lock(name, dialect) + tally.start()

  // A guard doesn't write to the user's database.
  first_write = steps.find_where(step => step is not :guard(_))
  for at, step in steps {
    if step is not :guard(_) {
      statements.extend(if at == first_write { first_savepoints } else { later_savepoints })
    }

    statements.append(tally.counted(step))
  }

  statements + tally.roll_back_unless(steps.size) + ["RELEASE upgrade"]
}

// SQLite won't wait for another writer once a transaction has read. So the script begins with a
// write, which it undoes at once.
fn take_write_lock(name: Str, dialect: Dialect) -> List<Text> {
  [
    "SAVEPOINT upgrade",
    "CREATE VIEW {dialect.quote_name(name)} AS SELECT 1",
    "ROLLBACK TO upgrade",
    "RELEASE upgrade",
  ]
}

// A temporary table that counts the steps that succeed. The count is the sum of its `succeeded` and
// SQLite's `schema_version`. SQLite adds one to that for each change, so only a fill or a guard has
// to add one to `succeeded`.
type Tally {
  dialect: read Dialect,
  name: Str,
  // This says `temp`, so that it's never taken for a table of the user's once it's rolled back.
  table: Text,
}

fn Tally.new(name: Str, dialect: Dialect) -> Tally {
  Tally { dialect, name, table: "temp.{dialect.quote_name(name)}" }
}

fn Tally.definition(self) -> Text { "{@dialect.quote_name(@name)} (succeeded NOT NULL)" }

// `succeeded` starts at minus the schema's version, so that the sum starts at zero. The count
// doesn't start if the lock's view is still there, or its name was the user's.
fn Tally.start(self) -> List<Text> {
  is_free = "{@dialect.quote_text(@name)} NOT IN (SELECT name FROM sqlite_schema)"
  [
    "CREATE TEMP TABLE {@definition()}",
    "INSERT INTO {@table} SELECT -schema_version FROM temp.pragma_schema_version WHERE {is_free}",
  ]
}

// The statements that take the step, and add one to the count if it succeeds.
fn Tally.counted(self, step: Step) -> List<Text> {
  match step {
    :change(sql) => [sql]
    :fill(fill) => [
      fill.sql,
      @count_if("{row_count(fill.from, @dialect)} = {row_count(fill.to, @dialect)}"),
    ]
    // Counting the guard sets off its trigger, and a test that raises an error stops the count.
    :guard(guard) => {
      trigger = @dialect.quote_name(guard.name)
      body = "BEGIN\n  {guard.tests.join(";\n  ")};\nEND"
      [
        "CREATE TEMP TRIGGER {trigger} BEFORE UPDATE ON {@table}\n{body}",
        @count_if("{@dialect.quote_text(guard.name)} IN (SELECT name FROM sqlite_temp_schema)"),
        "DROP TRIGGER temp.{trigger}",
      ]
    }
  }
}

fn Tally.count_if(self, test: Str) -> Text {
  "UPDATE {@table} SET succeeded = succeeded + 1 WHERE {test}"
}

// Any other count gives a null, which the tally refuses by rolling the transaction back. If the
// tally went with the transaction, an empty one takes its place, and gives a null too. A run that
// was stopped and not rolled back leaves a second count, and then neither can be trusted.
fn Tally.roll_back_unless(self, count: Size) -> List<Text> {
  is_complete = "count(*) = 1 AND min(succeeded + schema_version) = {count}"
  verdict = "(SELECT nullif({is_complete}, 0) FROM {@table}, temp.pragma_schema_version)"
  [
    "CREATE TEMP TABLE IF NOT EXISTS {@definition()}",
    "INSERT OR ROLLBACK INTO {@table} VALUES ({verdict})",
    "DROP TABLE IF EXISTS {@table}",
  ]
}

fn row_count(table: Str, dialect: Dialect) -> Text {
  "(SELECT count(*) FROM {dialect.quote_name(table)})"
}
