// A SQLite upgrade that's carried on with after a failure has to lose nothing.

import io
import random
import tabledef { Column, ForeignKey, Table }
import tasks
import ../demo/shop
import ../tests/trials/draw { pick }
import ../tests/trials/drawn_upgrades
import ../tests/trials/lookup { column_named }
import ../tests/trials/releases { has_shop_rows, second_release, shop_rows }
import ../tests/trials/shops { second_shop, shop_with, to_second_shop }
import ../tests/trials/exchanges { Exchange }
import ../tests/trials/upgrades { Stages, Trial, is_refused, selects }
import ./answers { expect_answers, sql_of }
import ./piped {
  in_transaction, expect_refusal, expect_success, installing, pipe, report, stages_of, upgrading,
}
import ./shell { run_sqlite }

fn people(is_nullable: Bool) -> List<Table> {
  columns: List<Column> = [
    Column("id", :int64, default: :identity),
    Column("email", :text, is_nullable),
  ]
  [Table { name: "people", columns, primary_key: ["id"] }]
}

fn one_row_is_refused() {
  setup = installing(people(true)) + ["INSERT INTO people (email) VALUES ('a'), (NULL), ('c')"]
  script = upgrading(people(true), people(false))
  add_null: Text = "INSERT INTO people (email) VALUES (NULL)"
  expect_refusal(setup, script, "NOT NULL constraint failed: people.email", [
    selects("SELECT count(*) FROM people", ["3"]),
    Exchange { sql: add_null },
  ])

  expect_success(setup + ["UPDATE people SET email = 'b' WHERE id = 2"], script, [
    selects("SELECT email FROM people ORDER BY id", ["a", "b", "c"]),
    is_refused(add_null, :null),
  ])
}

// A second connection sees what the first has committed.
fn there_is_no_transaction() {
  setup = installing(people(true)) + ["INSERT INTO people (email) VALUES ('a'), (NULL), ('c')"]
  script = upgrading(people(true), people(false))
  io.with_temp_folder(folder => {
    open: List<Text> = [".open '{folder}/people.db'"]
    expect_refusal(open + setup, script, "NOT NULL constraint failed: people.email", [], :absent)
    expect_success(open + ["UPDATE people SET email = 'b' WHERE id = 2"], script, [], :absent)
    expect_success(
      open,
      [],
      [
        selects("SELECT email FROM people ORDER BY id", ["a", "b", "c"]),
        is_refused("INSERT INTO people (email) VALUES (NULL)", :null),
      ],
    )
  })
}

// An installer stops partway, and starts again on the same connection with no rollback.
fn a_stopped_script_is_run_again() {
  setup = installing(people(true)) + ["INSERT INTO people (email) VALUES ('a'), (NULL), ('c')"]
  script = upgrading(people(true), people(false))
  for stop in 0..script.size { expect_refusal(setup, script[..stop] + copy script, "") }
}

fn a_rename_is_run_twice() {
  wanted = shop_with("customers", (edit customers) => {
    column_named(edit customers, "email").name = "login"
    customers.unique_keys = [["login"]]
  })

  script = upgrading(shop.tables, wanted, to_second_shop)
  setup = installing(shop.tables) + shop_rows + in_transaction(script)
  expect_refusal(setup, script, "customers", has_shop_rows(email: "login"))
}

fn a_new_key_has_no_parent() {
  wanted = shop_with("orders", (edit orders) => {
    orders.columns.push(Column("address_id", :int64, default: :value(:integer(99))))
    orders.foreign_keys.push(ForeignKey { columns: ["address_id"], target: "addresses" })
  })

  setup = installing(shop.tables) + shop_rows
  expect_refusal(setup, upgrading(shop.tables, wanted), "fk_orders_address_id", has_shop_rows())
}

// Whatever happens, the database ends as it was, or else upgraded in full with no rule broken.
fn expect_all_or_nothing(trial: Trial, stages: Stages, script: [Text]) {
  setup = stages.setup
  outcome = pipe(setup, script, sql_of(stages.after))
  if outcome.is_as_before and outcome.first_error() is not none { return }
  if not trial.broken.is_empty() { report(setup, script, outcome) }
  expect_answers(stages.after, outcome.later_replies) catch _ { report(setup, script, outcome) }
}

// A statement can fail by itself. One that meets a full disk may also end the whole transaction.
const failures: List<List<Text>> = [["SELECT failure"], ["SELECT failure", "ROLLBACK"]]

// Making a savepoint or releasing an inner one touches no file, so neither is made to fail. Nor is
// the rollback that's already due.
fn fail_at(at: Size, failure: [Text], trial: Trial, stages: Stages) {
  script = stages.script
  if script[at].starts_with("SAVEPOINT") or script[at] == "RELEASE step" { return }
  if script[at].contains("OR ROLLBACK") and not trial.broken.is_empty() { return }
  expect_all_or_nothing(trial, stages, script[..at] + failure + script[at + 1..])
}

fn each_statement_fails() {
  trial = second_release(:sqlite)
  stages = stages_of(trial)
  for at in 0..stages.script.size {
    for failure in failures { fail_at(at, failure, trial, stages) }
  }
}

// The room grows a page at a time, until there's enough.
fn the_disk_is_full() {
  var trial = second_release(:sqlite)
  trial.rows.push(
    "INSERT INTO orders (customer_id, total) SELECT 1, value FROM generate_series(1, 1000)"
  )
  trial.then =
    [selects("SELECT count(*) FROM orders", ["1001"])] + has_shop_rows(email: "login")[..2]
  stages = stages_of(trial)
  for pages in 1..100 {
    script = ["PRAGMA max_page_count = {pages}"] + copy stages.script
    expect_all_or_nothing(trial, stages, script)
    if pipe(stages.setup, script).first_error() is none { return }
  }

  panic("there was never enough room")
}

// The upgrade has to wait for the other writer, and then keep its row.
fn another_writer_is_busy() {
  io.with_temp_folder(folder => {
    open: List<Text> = [".open '{folder}/shop.db'", ".timeout 60000"]
    _ = run_sqlite(open + installing(shop.tables) + shop_rows)
    write = open + ["BEGIN IMMEDIATE", "UPDATE orders SET total = 5", ".shell sleep 2", "COMMIT"]
    script = in_transaction(upgrading(shop.tables, second_shop(), to_second_shop))
    (written, upgraded) =
      tasks.all(() => run_sqlite(write), () => run_sqlite(open + [".shell sleep 1"] + script))
    for reply in written + upgraded {
      if reply.error is some(error) { panic("{error}") }
    }

    query = selects("SELECT login || '|' || total FROM customers, orders", ["ann@example.com|5.0"])
    expect_success(open, [], [query])
  })
}

fn drawn_upgrades_fail() {
  var rng = random.new(8)
  for _ in 0..300 {
    trial = drawn_upgrades.trial(edit rng, :sqlite)
    stages = stages_of(trial)
    expect_all_or_nothing(trial, stages, stages.script)

    // The commit is left to the user.
    outcome = pipe(stages.setup, stages.script, transaction: :rolled_back)
    if not outcome.is_as_before { report(stages.setup, stages.script, outcome) }

    // From nothing, an upgrade is just the creation script, and there's nothing to lose.
    if trial.installed.is_empty() or stages.script.is_empty() { continue }
    for _ in 0..3 {
      at = rng.below(stages.script.size)
      fail_at(at, pick(edit rng, failures), trial, stages)
    }
  }
}

fn main() {
  drawn_upgrades_fail()
  each_statement_fails()
  the_disk_is_full()
  another_writer_is_busy()
  one_row_is_refused()
  there_is_no_transaction()
  a_stopped_script_is_run_again()
  a_rename_is_run_twice()
  a_new_key_has_no_parent()
}
