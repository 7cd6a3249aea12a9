// Runs the trials in a real PostgreSQL, which `stet test` starts. They fail if there's none.

import error
import fake_net
import random
import sql
import tabledef { Column, Index, Table }
import server/db
import server/test_db
import ./helpers { codes, counting_bytes }
import ./trials/drawn_upgrades
import ./trials/examples
import ./trials/key_order
import ./trials/numbers
import ./trials/releases
import ./trials/rows
import ./trials/schemas
import ./trials/exchanges { Answer, Exchange, accepted, with_tables }
import ./trials/upgrades { Trial, catalog, is_refused, selects }

with fake_net.Network = test_db.network(),
  Net = fake_net.FakeNet {},
  test_db.TestDb = test_db.new([])

fn send(statement: Str) -> List<Text> {
  if not statement.starts_with("SELECT") {
    _ = db.execute(db.unchecked(sql.any_sql(statement)))
    return []
  }

  db.all<Text>(db.unchecked(sql.any_sql(statement)))
}

fn answer_to(statement: Str) -> Answer {
  :rows(send(statement) catch failure { return answer_of(failure) })
}

fn answer_of(failure: error.Error) -> Answer {
  match failure.code {
    "23502" => :refused(:null)
    "23505" => :refused(:duplicate)
    "23503" => :refused(:orphan)
    // A check failed, or the value is too long, out of range, unreadable or of another type.
    "23514" | "22001" | "22003" | "22P02" | "42804" => :refused(:bad_value)
    else => :error("{failure.detail()}")
  }
}

fn run(trial: [Exchange]) {
  test_db.connect(connection => with db.Pool = db.new_pool(), db.Db = connection {
    for exchange in trial {
      actual = answer_to(exchange.sql)
      if actual != exchange.expected {
        Log.line("after {trial[0].sql}, it differs at {exchange.sql}")
      }

      expect actual == exchange.expected
    }
  })
}

// What the last of the statements selects.
fn ask(statements: [Text]) -> List<Text> {
  var found = List<Text>()
  test_db.connect(connection => with db.Pool = db.new_pool(), db.Db = connection {
    for statement in statements { found = send(statement) }
  })

  found
}

// Runs the statements in one transaction, which is rolled back if one of them fails.
fn transact(statements: [Text]) -> Answer {
  test_db.connect(connection => with db.Pool = db.new_pool(), db.Db = connection {
    db.transaction_no_retry(tx => {
      for statement in statements {
        _ = tx.execute_and_count(db.unchecked(sql.any_sql(statement)))
      }
    }) catch failure {
      return answer_of(failure)
    }

    Answer.rows([])
  })
}

fn run_upgrade(trial: Trial) {
  stages = trial.stages(:postgres, fresh => {
    described = ask(fresh.create.statements + [catalog(:postgres)])
    _ = ask(fresh.drop.statements)
    described
  })

  run(accepted(stages.setup))
  outcome = transact(stages.script)
  if not trial.allows(outcome) { Log.line("{stages.script} ended with {outcome}") }
  expect trial.allows(outcome)
  run(stages.after)
}

test "PostgreSQL is upgraded to each release, unless its rows stand in the way" {
  set_time_limit(120s)
  for trial in releases.trials(:postgres) { run_upgrade(trial) }
}

test "PostgreSQL keeps its rows through drawn upgrades, or fails where they break a wanted rule" {
  set_time_limit(120s)
  var rng = random.stream(6, each(0..4))
  for _ in 0..25 { run_upgrade(drawn_upgrades.trial(edit rng, :postgres)) }
}

test "a post's writer and editor decide a delete as they do in a fresh install" {
  for trial in key_order.trials() { run_upgrade(trial) }
}

// The order that the keys run in once the statements have, and the answer to each probe.
fn behavior(statements: [Text], tables: [Table]) -> (List<Text>, List<Answer>) {
  order = ask(statements + [key_order.running_order])
  answers = key_order.probes(tables).map(probe => {
    transact([key_order.fill(tables), probe, key_order.clear(tables)])
  })

  expect answers.all(answer => answer is :rows(_) | :refused(:orphan))
  _ = ask(tabledef.generate(tables, tabledef.postgres).drop.statements)
  (order, answers)
}

// PostgreSQL sorts keys by their numbers as text, so even a fresh install is out of order if the
// server's count gains a digit in the middle of it.
fn digits_of_next_number() -> Size { ask(["SELECT lo_create(0)::text"])[0].size }

test "after a drawn upgrade, PostgreSQL refuses the same deletes and key changes as a fresh install" {
  set_time_limit(120s)
  var rng = random.stream(8, each(0..4))
  for _ in 0..20 {
    Trial { installed, wanted, changes, .. } = key_order.draw_trial(edit rng)
    upgrading = tabledef.generate(installed, tabledef.postgres).create.statements
      + tabledef.upgrade(installed, wanted, tabledef.postgres, changes).script.statements
    loop {
      digits = digits_of_next_number()
      fresh = behavior(tabledef.generate(wanted, tabledef.postgres).create.statements, wanted)
      upgraded = behavior(upgrading, wanted)
      if digits != digits_of_next_number() { continue }
      if upgraded != fresh { Log.line("it differs after {upgrading}") }
      expect upgraded == fresh
      break
    }
  }
}

test "PostgreSQL keeps and refuses the examples' rows" { run(examples.trial(:postgres)) }

test "a large whole number meets a check on a float" { run(examples.large_float_trial(:postgres)) }

test "in a check, a number of any size equals itself, and lets other rows in" {
  set_time_limit(120s)
  run(numbers.trial(:postgres))
}

test "PostgreSQL creates and removes drawn schemas" {
  set_time_limit(120s)
  var rng = random.new(2)
  for _ in 0..60 { run(schemas.trial(edit rng, :postgres)) }
}

test "each name in PostgreSQL's catalog is refused for a table, or works" {
  set_time_limit(120s)
  names = ask(["SELECT relname FROM pg_class WHERE relnamespace <> 'public'::regnamespace"])
  expect names.has("pg_user") and names.has("columns")
  for name in names { run(schemas.name_trial(name, :postgres)) }
}

test "an identity's sequence doesn't take the name of a later table or index" {
  numbered = Table {
    name: "ix_t",
    columns: [Column("id", :int64, default: :identity), Column("seq", :int64, is_nullable: true)],
    primary_key: ["id"],
    indexes: [Index { columns: ["id", "seq"] }],
  }

  work = [
    Exchange { sql: "INSERT INTO ix_t DEFAULT VALUES" },
    Exchange { sql: "SELECT id::text FROM ix_t", expected: :rows(["1"]) },
  ]

  later = Table { ..numbered, name: each("ix_t_id_seq", "t") }
  run(with_tables([numbered, later], :postgres, work))
}

test "whatever PostgreSQL names for a drawn schema, a later table can have that name" {
  set_time_limit(120s)
  listing: Text = """
    SELECT relname FROM pg_class WHERE relnamespace = 'public'::regnamespace
    UNION SELECT typname FROM pg_type WHERE typnamespace = 'public'::regnamespace ORDER BY 1
    """

  var rng = random.new(4)
  for _ in 0..20 {
    var tables = schemas.draw_schema(edit rng)
    scripts = tabledef.generate(tables, tabledef.postgres)
    made = ask(scripts.create.statements + [listing])
    _ = ask(scripts.drop.statements)

    // Stet's test database comes with st_turn.
    schemas.add_tables_named(edit tables, made.filter(name => name != "st_turn"))
    run(with_tables(tables, :postgres, []))
  }
}

test "a check orders text by code point, even in a database that orders it as English" {
  table = Table {
    name: "t",
    columns: [Column("c", :text)],
    checks: [:compare("c", :at_most, :text("Z"))],
  }

  run(with_tables([table], :postgres, [
    Exchange { sql: `ALTER TABLE t ALTER c TYPE text COLLATE "en-x-icu"` },
    Exchange { sql: "INSERT INTO t VALUES ('B')" },
    Exchange { sql: "INSERT INTO t VALUES ('b')", expected: :refused(:bad_value) },
  ]))
}

test "PostgreSQL keeps just the rows that the declarations allow" {
  set_time_limit(120s)
  var rng = random.new(3)
  for _ in 0..200 { run(rows.trial(edit rng, :postgres)) }
}

test "a varchar that's counted in bytes keeps its length, before and after an upgrade" {
  scripts = tabledef.generate(codes(3), counting_bytes)
  run(
    accepted(scripts.create.statements) + [
      Exchange { sql: "INSERT INTO t VALUES ('abc'), ('žžž')" },
      is_refused("INSERT INTO t VALUES ('abcd')", :bad_value),
      is_refused("INSERT INTO t VALUES ('abcdefghijkl')", :bad_value),
    ]
  )

  expect transact(tabledef.upgrade(codes(3), codes(5), counting_bytes).script.statements)
    == :rows([])
  run([
    selects("SELECT code FROM t ORDER BY code", ["abc", "žžž"]),
    Exchange { sql: "INSERT INTO t VALUES ('abcde')" },
    is_refused("INSERT INTO t VALUES ('abcdef')", :bad_value),
  ])
}
