// Pipes a script into SQLite's shell, which carries on after a failure, as it does by default.

import tabledef { Changes, Table, generate, sqlite, upgrade }
import ../demo/shop
import ../tests/trials/releases { shop_rows }
import ../tests/trials/shops { shop_with_points }
import ../tests/trials/exchanges { Exchange }
import ../tests/trials/upgrades { Stages, Trial, catalog }
import ./answers { expect_answers, sql_of }
import ./shell { Reply, run_in_turn, run_sqlite }

// What's sent around a script. Foreign keys are off during a transaction, and otherwise on.
pub type Transaction = committed | rolled_back | absent

pub data Outcome {
  // One for each statement of the script.
  replies: List<Reply>,
  // Whether the statements that begin and end the transaction were accepted.
  is_closed: Bool,
  // Whether the schema and the rows are the same, with nothing left over.
  is_as_before: Bool,
  later_replies: List<Reply>,
}

pub fn Outcome.first_error(self) -> Text? {
  (try @replies.first_where(reply => reply.error is not none)).error
}

const snapshot: List<Text> = [".dump", "SELECT name FROM sqlite_temp_schema"]

pub fn installing(tables: [Table]) -> List<Text> { generate(tables, sqlite).create.statements }

pub fn upgrading(installed: [Table], wanted: [Table], changes: Changes = Changes {}) -> List<Text> {
  upgrade(installed, wanted, sqlite, changes).script.statements
}

// Installs the shop with its rows, and then runs the statements.
pub fn shop_and(statements: [Text]) -> List<Text> {
  installing(shop.tables) + shop_rows + statements
}

pub fn adding_points() -> List<Text> { upgrading(shop.tables, shop_with_points()) }

pub fn stages_of(trial: Trial) -> Stages {
  trial.stages(:sqlite, fresh => {
    run_sqlite(fresh.create.statements + [catalog(:sqlite)])[fresh.create.statements.size].rows
  })
}

fn Transaction.around(self) -> (List<Text>, List<Text>) {
  if self == :absent { return ([], []) }
  end: Text = if self == :committed { "COMMIT" } else { "ROLLBACK" }
  (["PRAGMA foreign_keys = OFF", "BEGIN"], [end, "PRAGMA foreign_keys = ON"])
}

pub fn in_transaction(script: [Text], transaction: Transaction = :committed) -> List<Text> {
  (begin, end) = transaction.around()
  begin + script + end
}

// Runs the script between the two lists. Each statement of `setup` has to succeed, with no rows.
pub fn pipe(
  setup: [Text],
  script: [Text],
  later: [Text] = [],
  transaction: Transaction = :committed,
) -> Outcome {
  (begin, end) = transaction.around()
  [set_up, before, begun, replies, ended, after, later_replies] = run_in_turn([
    setup,
    snapshot,
    begin,
    script,
    end,
    snapshot,
    later,
  ]) else panic("each list has its replies")
  for at, reply in set_up {
    if reply != Reply { rows: [] } { panic("{setup[at]} gave {reply}") }
  }

  is_closed = (begun + ended).all(reply => reply == Reply { rows: [] })
  Outcome { replies, is_closed, is_as_before: before == after, later_replies }
}

pub fn expect_success(
  setup: [Text],
  script: [Text],
  later: [Exchange] = [],
  transaction: Transaction = :committed,
) {
  outcome = pipe(setup, script, sql_of(later), transaction)
  if outcome.first_error() is not none { report(setup, script, outcome) }
  expect_answers(later, outcome.later_replies)
}

// The first error has to contain `words`, and all has to be as before.
pub fn expect_refusal(
  setup: [Text],
  script: [Text],
  words: Str,
  later: [Exchange] = [],
  transaction: Transaction = :committed,
) {
  outcome = pipe(setup, script, sql_of(later), transaction)
  is_said = outcome.first_error() is some(error) and error.contains(words)
  if not is_said or not outcome.is_as_before { report(setup, script, outcome) }
  expect_answers(later, outcome.later_replies)
}

data WrongOutcome { errors: List<Text>, is_as_before: Bool }

pub fn report(setup: [Text], script: [Text], outcome: Outcome) {
  Console.print("{setup.join(";\n")};\n-- The script:\n{script.join(";\n")};")
  errors = outcome.replies.filter_map(reply => copy reply.error)
  fail WrongOutcome { errors, is_as_before: outcome.is_as_before }
}
