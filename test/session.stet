// Tries statements on generated tables, in a fresh SQLite with foreign keys on. Recursive triggers
// are off, as they are by default, since nothing that's tried here may need them.

import tabledef { Dialect, Table }
import ./shell { run_sqlite }

type Differs { rows: List<Text>, refusals: List<Text> }

Differs is Shown {
  fn text(self) -> Text { "expected the rows {@rows} and the refusals {@refusals}" }
}

// Runs the creation script, the statements and the removal script, which has to leave nothing. Each
// line is a statement. `rows` is all that they print, and `refusals` has a part of each error, in
// order.
pub fn expect_session(
  tables: [Table],
  statements: Str,
  rows: [Text],
  refusals: [Text] = [],
  dialect: Dialect = tabledef.sqlite,
) {
  scripts = tabledef.generate(tables, dialect)
  session = ["PRAGMA recursive_triggers = OFF"]
    + scripts.create.statements
    + statements.lines().map(line => line.trim_suffix(";").text())
    + scripts.drop.statements
    + ["SELECT name FROM sqlite_schema"]

  replies = run_sqlite(session)
  printed = replies.flat_map(reply => copy reply.rows)
  errors = replies.filter_map(reply => copy reply.error)
  are_refusals_right = errors.size == refusals.size
    and every at in 0..errors.size { errors[at].contains(refusals[at]) }
  if printed != rows or not are_refusals_right {
    Console.print("{session.join(";\n")};\nSQLite printed {printed}, and the errors {errors}")
    fail Differs { rows, refusals }
  }
}
