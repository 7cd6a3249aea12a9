// The steps of a SQLite upgrade, and what makes them all or nothing.
//
// SQLite's shell carries on after a failure, and no statement can be skipped. So the script counts
// the steps that succeed, and ends by rolling the transaction back if it's one short. It can't do
// that sooner, since the rest would then run with no transaction.

import ./dialect { Dialect }

pub type Step =
  | change(Text)  // A statement that changes the schema.
  | fill(Fill)
  | guard(Guard)

// A statement that gives an empty table a row for each of another's.
pub data Fill { sql: Text, from: Text, to: Text }

// Each test is a SELECT that may raise an error. Only a trigger can, so one of this name runs them.
pub data Guard { name: Text, tests: List<Text> }

// One of these lists comes before each write, so that no write is committed by itself. `upgrade`
// begins a transaction if the user didn't, and `rescue` does if a failure such as a full disk has
// ended it. Otherwise `rescue` is released along with `step`, since a pile of them would be slow.
const first_savepoints: List<Text> = ["SAVEPOINT upgrade", "SAVEPOINT step"]
const later_savepoints: List<Text> = ["SAVEPOINT rescue", "RELEASE step", "SAVEPOINT step"]

// `name` is for a temporary table that keeps the count. Each use of it says `temp`, so that it's
// never taken for a table of the user's once it has been rolled back.
pub fn all_or_nothing(steps: [Step], name: Str, dialect: Dialect) -> List<Text> {
  quoted = dialect.quote_name(name)
  tally = "temp.{quoted}"
  count_if = "UPDATE {tally} SET succeeded = succeeded + 1 WHERE"

  // SQLite won't wait for another writer once a transaction has read, so this begins with a write.
  var statements: List<Text> = [
    "SAVEPOINT upgrade",
    "CREATE VIEW {quoted} AS SELECT 1",
    "ROLLBACK TO upgrade",
    "RELEASE upgrade",
  ]

  // SQLite counts the changes itself, by adding one to the schema's version. The count doesn't
  // start if the view is still there, or its name was the user's.
  statements.push("CREATE TEMP TABLE {quoted} (succeeded NOT NULL)")
  is_free = "{dialect.quote_text(name)} NOT IN (SELECT name FROM sqlite_schema)"
  statements.push(
    "INSERT INTO {tally} SELECT -schema_version FROM temp.pragma_schema_version WHERE {is_free}"
  )

  var savepoints = copy first_savepoints
  for step in steps {
    if step is not :guard(_) {
      statements.append(replace(edit savepoints, later_savepoints))
    }

    match step {
      :change(sql) => statements.push(sql)
      :fill(fill) => {
        statements.push(fill.sql)
        statements.push(
          "{count_if} {row_count(fill.from, dialect)} = {row_count(fill.to, dialect)}"
        )
      }
      :guard(guard) => {
        trigger = dialect.quote_name(guard.name)
        body = "BEGIN\n  {guard.tests.join(";\n  ")};\nEND"
        statements.push("CREATE TEMP TRIGGER {trigger} BEFORE UPDATE ON {tally}\n{body}")
        statements.push(
          "{count_if} {dialect.quote_text(guard.name)} IN (SELECT name FROM sqlite_temp_schema)"
        )
        statements.push("DROP TRIGGER temp.{trigger}")
      }
    }
  }

  // If the count went with the transaction, an empty table takes its place, and gives a null. A run
  // that was stopped and not rolled back leaves a second count, and then neither can be trusted.
  is_complete = "count(*) = 1 AND min(succeeded + schema_version) = {steps.size}"
  verdict = "(SELECT nullif({is_complete}, 0) FROM {tally}, temp.pragma_schema_version)"
  statements + [
    "CREATE TEMP TABLE IF NOT EXISTS {quoted} (succeeded NOT NULL)",
    "INSERT OR ROLLBACK INTO {tally} VALUES ({verdict})",
    "DROP TABLE IF EXISTS {tally}",
    "RELEASE upgrade",
  ]
}

fn row_count(table: Str, dialect: Dialect) -> Text {
  "(SELECT count(*) FROM {dialect.quote_name(table)})"
}
