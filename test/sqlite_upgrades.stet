// Runs upgrades in a real SQLite. tests/postgres.tests runs the same ones in PostgreSQL.

import random
import tabledef { Action, Changes, generate, sqlite, upgrade }
import ../tests/trials/drawn_upgrades
import ../tests/trials/releases
import ../tests/trials/exchanges { Answer, Exchange, accepted }
import ../tests/trials/upgrades { Stages, Trial }
import ./answers { answer_of, expect_answers, run_trial, sql_of }
import ./piped { Outcome, Transaction, pipe, report, stages_of }

// The script's first failure, or no rows if it has none.
fn ending(outcome: Outcome) -> Answer {
  answer_of(outcome.replies.first_where(reply => reply.error is not none) else return :rows([]))
}

// The script, as far as its first failure.
fn up_to_failure(stages: Stages, transaction: Transaction) -> List<Text> {
  outcome = pipe(stages.setup, stages.script, [], transaction)
  stop = outcome.replies.find_where(reply => reply.error is not none)
    else panic("this should fail: {stages.script}")
  copy stages.script[..stop + 1]
}

// This stops at a failure and rolls back. test/sqlite_failures.stet carries on.
fn run(trial: Trial) {
  stages = stages_of(trial)
  transaction: Transaction = if trial.broken.is_empty() { :committed } else { :rolled_back }
  sent = if trial.broken.is_empty() {
    copy stages.script
  } else {
    up_to_failure(stages, transaction)
  }

  outcome = pipe(stages.setup, sent, sql_of(stages.after), transaction)
  if not outcome.is_closed or not trial.allows(ending(outcome)) {
    report(stages.setup, sent, outcome)
  }

  expect_answers(stages.after, outcome.later_replies)
}

// The script has to fail before it has changed anything, so that not even a rollback is needed.
fn run_with_keys_on(trial: Trial, then: [Exchange]) {
  stages = stages_of(trial)
  unchanged = stages_of(Trial { ..trial, wanted: trial.installed, changes: Changes {}, then })
  sent = up_to_failure(stages, :absent)
  outcome = pipe(stages.setup, sent, sql_of(unchanged.after), :absent)
  if outcome.first_error() != "foreign keys have to be off for this upgrade" {
    report(stages.setup, sent, outcome)
  }

  expect_answers(unchanged.after, outcome.later_replies)
}

// SQLite's shell carries on after a failure unless it's told not to. Even so, nothing may cascade.
fn carry_on_with_keys_on(trial: Trial) {
  Stages { setup, script, .. } = stages_of(trial)
  expect_answers(trial.then, pipe(setup, script, sql_of(trial.then), :absent).later_replies)
}

// With foreign keys on, a script that has nothing to copy can work, and then it has to do so in
// full.
fn run_if_it_works_with_keys_on(trial: Trial) {
  Stages { setup, script, after } = stages_of(trial)
  outcome = pipe(setup, script, sql_of(after), :absent)
  if outcome.first_error() is not none { return }
  if not trial.allows(ending(outcome)) { report(setup, script, outcome) }
  expect_answers(after, outcome.later_replies)
}

// Selects the foreign keys of the newest table whose target columns don't exist.
const dangling_keys: Text = """
  SELECT id FROM pragma_foreign_key_list(
    (SELECT name FROM sqlite_schema WHERE type = 'table' ORDER BY rowid DESC)
  ) AS key
  WHERE key."to" NOT IN (SELECT name FROM pragma_table_info(key."table"))
  """

// Whether the statement only serves to roll the script back after a failure.
fn is_bookkeeping(sql: Str) -> Bool {
  starts: List<Text> = [
    "SAVEPOINT ",
    "RELEASE ",
    "CREATE TEMP ",
    "INSERT OR ROLLBACK INTO temp.",
    "DROP TABLE IF EXISTS temp.",
  ]
  starts.any(start => sql.starts_with(start))
}

// SQLite itself doesn't mind if a REFERENCES or a trigger's body names something that's missing.
// The triggers that are to last have to come when all else is done.
fn expect_references_exist(trial: Trial) {
  var statements = generate(trial.installed, sqlite).create.statements, has_triggers = false
  statements.push("PRAGMA foreign_keys = OFF")
  for sql in upgrade(trial.installed, trial.wanted, sqlite, trial.changes).script.statements {
    is_trigger = sql.starts_with(`CREATE TRIGGER "tr_`)
    if has_triggers and not is_trigger and not is_bookkeeping(sql) {
      panic("this comes after a trigger: {sql}")
    }

    has_triggers = has_triggers or is_trigger
    statements.push(sql)
    if sql.starts_with("CREATE TABLE") { statements.push(dangling_keys) }
  }

  run_trial(accepted(statements))
}

fn main() {
  for trial in releases.trials(:sqlite) { run(trial) }
  run_with_keys_on(releases.second_release(:sqlite), releases.has_shop_rows())
  for action in Action.all {
    trial = releases.parent_changed(action)
    run_with_keys_on(trial, trial.then)
    carry_on_with_keys_on(trial)
  }

  var rng = random.new(5)
  for _ in 0..500 {
    trial = drawn_upgrades.trial(edit rng, :sqlite)
    run(trial)
    run_if_it_works_with_keys_on(trial)
    expect_references_exist(trial)
  }
}
