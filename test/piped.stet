// Pipes a script into SQLite's shell between BEGIN and COMMIT, with foreign keys off. The shell
// carries on after a failure, as it does by default.

import tabledef { Changes, Table, generate, sqlite, upgrade }
import ../demo/shop
import ../tests/trials/releases { shop_rows }
import ../tests/trials/shops { shop_with_points }
import ../tests/trials/exchanges { Exchange }
import ../tests/trials/upgrades { Stages, Trial, catalog }
import ./answers { expect_answers }
import ./shell { Reply, run_sqlite }

// `errors` are the script's. "As before" is the same schema and rows, with nothing left over.
pub data Outcome { errors: List<Text>, is_as_before: Bool, later_replies: List<Reply> }

const snapshot: List<Text> = [".dump", "SELECT name FROM sqlite_temp_schema"]

pub fn installing(tables: [Table]) -> List<Text> { generate(tables, sqlite).create.statements }

pub fn upgrading(installed: [Table], wanted: [Table], changes: Changes = Changes {}) -> List<Text> {
  upgrade(installed, wanted, sqlite, changes).script.statements
}

// Installs the shop with its rows, and then runs the statements.
pub fn shop_and(statements: [Text]) -> List<Text> {
  installing(shop.tables) + shop_rows + statements
}

pub fn adding_points() -> List<Text> { upgrading(shop.tables, shop_with_points()) }

pub fn stages_of(trial: Trial) -> Stages {
  trial.stages(:sqlite, fresh => {
    run_sqlite(fresh.create.statements + [catalog(:sqlite)])[fresh.create.statements.size].rows
  })
}

pub fn committed(script: [Text]) -> List<Text> {
  ["PRAGMA foreign_keys = OFF", "BEGIN"] + script + ["COMMIT", "PRAGMA foreign_keys = ON"]
}

// Each statement of `setup` has to succeed.
pub fn pipe(setup: [Text], script: [Text], later: [Exchange] = []) -> Outcome {
  piped = committed(script)
  replies =
    run_sqlite(setup + snapshot + piped + snapshot + later.map(exchange => copy exchange.sql))
  for at, sql in setup {
    if replies[at].error is some(error) { panic("{sql} failed: {error}") }
  }

  start = setup.size + snapshot.size
  end = start + piped.size
  Outcome {
    errors: replies[start + 2..end - 2].filter_map(reply => copy reply.error),
    is_as_before: replies[setup.size..start] == replies[end..end + snapshot.size],
    later_replies: replies[end + snapshot.size..],
  }
}

data WrongOutcome { errors: List<Text>, is_as_before: Bool }

pub fn expect_success(setup: [Text], script: [Text], later: [Exchange]) {
  outcome = pipe(setup, script, later)
  if not outcome.errors.is_empty() { report(setup, script, outcome) }
  expect_answers(later, outcome.later_replies)
}

// The first error has to contain `words`, and all has to be as before.
pub fn expect_refusal(setup: [Text], script: [Text], words: Str, later: [Exchange] = []) {
  outcome = pipe(setup, script, later)
  is_said = outcome.errors.first() is some(error) and error.contains(words)
  if not is_said or not outcome.is_as_before { report(setup, script, outcome) }
  expect_answers(later, outcome.later_replies)
}

pub fn report(setup: [Text], script: [Text], outcome: Outcome) {
  for sql in setup + committed(script) { Console.print("{sql};") }
  fail WrongOutcome { errors: outcome.errors, is_as_before: outcome.is_as_before }
}
