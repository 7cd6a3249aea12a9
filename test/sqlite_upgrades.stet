// Runs upgrades in a real SQLite. tests/postgres.tests runs the same ones in PostgreSQL.

import random
import tabledef { Action, Changes, generate, sqlite, upgrade }
import ../tests/trials/drawn_upgrades
import ../tests/trials/releases
import ../tests/trials/exchanges { Answer, Exchange }
import ../tests/trials/upgrades { Stages, Trial }
import ./answers { answer_of, expect_answers }
import ./piped { stages_of }
import ./shell { run_sqlite }

data WrongOutcome { outcome: Answer }

fn exchanges(statements: [Text]) -> List<Exchange> { statements.map(sql => Exchange { sql }) }

// Returns how the script ended. The exchanges on either side of it have to get their answers.
fn run_between(before: [Exchange], script: [Text], after: [Exchange]) -> Answer {
  replies = run_sqlite(
    before.map(exchange => copy exchange.sql) + script + after.map(exchange => copy exchange.sql)
  )
  end = before.size + script.size
  failure = replies[before.size..end].first_where(reply => reply.error is not none)
  outcome: Answer = if failure is some(reply) { answer_of(reply) } else { :rows([]) }
  expect_answers(before + after, replies[..before.size] + replies[end..]) catch wrong {
    Console.print("-- In between, this ended with {outcome}:\n{script.join(";\n")}")
    fail wrong
  }

  outcome
}

// The script, as far as its first failure.
fn up_to_failure(before: [Exchange], script: [Text]) -> List<Text> {
  replies = run_sqlite(before.map(exchange => copy exchange.sql) + script)[before.size..]
  stop = replies.find_where(reply => reply.error is not none)
    else fail WrongOutcome { outcome: :rows([]) }
  copy script[..stop + 1]
}

// This stops at a failure and rolls back. test/sqlite_failures.stet carries on.
fn run(trial: Trial) {
  Stages { before, script, after } = stages_of(trial)
  start = exchanges(["PRAGMA foreign_keys = OFF", "BEGIN"])
  end = exchanges([
    if trial.broken.is_empty() { "COMMIT" } else { "ROLLBACK" },
    "PRAGMA foreign_keys = ON",
  ])
  sent = if trial.broken.is_empty() { copy script } else { up_to_failure(before + start, script) }
  outcome = run_between(before + start, sent, end + after)
  if not trial.allows(outcome) {
    Console.print(script.join(";\n"))
    fail WrongOutcome { outcome }
  }
}

// The script has to fail before it has changed anything, so that not even a rollback is needed.
fn run_with_keys_on(trial: Trial, then: [Exchange]) {
  Stages { before, script, .. } = stages_of(trial)
  unchanged = stages_of(Trial { ..trial, wanted: trial.installed, changes: Changes {}, then })
  outcome = run_between(before, up_to_failure(before, script), unchanged.after)
  if outcome != :error("foreign keys have to be off for this upgrade") {
    fail WrongOutcome { outcome }
  }
}

// SQLite's shell carries on after a failure unless it's told not to. Even so, nothing may cascade.
fn carry_on_with_keys_on(trial: Trial) {
  Stages { before, script, .. } = stages_of(trial)
  _ = run_between(before, script, trial.then)
}

// With foreign keys on, a script that has nothing to copy can work, and then it has to do so in
// full.
fn run_if_it_works_with_keys_on(trial: Trial) {
  Stages { before, script, after } = stages_of(trial)
  outcome = run_between(before, script, [])
  if outcome != :rows([]) { return }
  if not trial.allows(outcome) { fail WrongOutcome { outcome } }
  _ = run_between(before, script, after)
}

// Selects the foreign keys of the newest table whose target columns don't exist.
const dangling_keys: Text = """
  SELECT id FROM pragma_foreign_key_list(
    (SELECT name FROM sqlite_schema WHERE type = 'table' ORDER BY rowid DESC)
  ) AS key
  WHERE key."to" NOT IN (SELECT name FROM pragma_table_info(key."table"))
  """

// Whether the statement only serves to roll the script back after a failure.
fn is_bookkeeping(sql: Str) -> Bool {
  starts: List<Text> = [
    "SAVEPOINT ",
    "RELEASE ",
    "CREATE TEMP ",
    "INSERT OR ROLLBACK INTO temp.",
    "DROP TABLE IF EXISTS temp.",
  ]
  starts.any(start => sql.starts_with(start))
}

// SQLite itself doesn't mind if a REFERENCES or a trigger's body names something that's missing.
// The triggers that are to last have to come when all else is done.
fn expect_references_exist(trial: Trial) {
  var statements = generate(trial.installed, sqlite).create.statements, has_triggers = false
  statements.push("PRAGMA foreign_keys = OFF")
  for sql in upgrade(trial.installed, trial.wanted, sqlite, trial.changes).script.statements {
    is_trigger = sql.starts_with(`CREATE TRIGGER "tr_`)
    if has_triggers and not is_trigger and not is_bookkeeping(sql) {
      panic("this comes after a trigger: {sql}")
    }

    has_triggers = has_triggers or is_trigger
    statements.push(sql)
    if sql.starts_with("CREATE TABLE") { statements.push(dangling_keys) }
  }

  expect_answers(exchanges(statements), run_sqlite(statements))
}

fn main() {
  for trial in releases.trials(:sqlite) { run(trial) }
  run_with_keys_on(releases.second_release(:sqlite), releases.has_shop_rows())
  for action in Action.all {
    trial = releases.parent_changed(action)
    run_with_keys_on(trial, trial.then)
    carry_on_with_keys_on(trial)
  }

  var rng = random.new(5)
  for _ in 0..500 {
    trial = drawn_upgrades.trial(edit rng, :sqlite)
    run(trial)
    run_if_it_works_with_keys_on(trial)
    expect_references_exist(trial)
  }
}
