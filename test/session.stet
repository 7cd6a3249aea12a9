// Tries statements on generated tables, in a fresh SQLite with foreign keys on.

import exec
import tabledef { Dialect, Table }

type Differs { rows: List<Text>, refusals: List<Text> }

Differs is Shown {
  fn text(self) -> Text { "expected the rows {@rows} and the refusals {@refusals}" }
}

// Runs the creation script, the statements and the removal script, which has to leave nothing.
// `rows` is all that the statements print, and `refusals` has a part of each error, in order.
pub fn expect_session(
  tables: [Table],
  statements: Str,
  rows: [Text],
  refusals: [Text] = [],
  dialect: Dialect = tabledef.sqlite,
) {
  scripts = tabledef.generate(tables, dialect)
  sql = """
    PRAGMA foreign_keys = ON;
    {scripts.create}{statements}
    {scripts.drop}SELECT name FROM sqlite_schema;

    """

  result = exec.run("sqlite3", exec.Start { input_permit: exec.any_input() }, input: sql.bytes)
  output = result.unchecked_output.utf8_lossy()
  errors = result.error.utf8_lossy()
  lines = errors.lines()
  are_refusals_right = lines.size == refusals.size
    and every at in 0..lines.size { lines[at].contains(refusals[at]) }
  if output.lines().map(line => line.text()) != rows or not are_refusals_right {
    Console.print("{sql}SQLite printed:\n{output}{errors}")
    fail Differs { rows, refusals }
  }
}
