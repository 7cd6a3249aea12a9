// Runs the trials in a real SQLite. tests/postgres.tests runs the same ones in PostgreSQL.

import random
import ../tests/trials/examples
import ../tests/trials/numbers
import ../tests/trials/rows
import ../tests/trials/schemas
import ../tests/trials/exchanges { Exchange }
import ./answers { expect_answers }
import ./shell { run_sqlite }

fn run(trial: [Exchange]) {
  expect_answers(trial, run_sqlite(trial.map(exchange => exchange.sql)))
}

fn main() {
  run(examples.trial(:sqlite))
  run(examples.large_float_trial(:sqlite))
  run(examples.long_check_trial(:sqlite))
  run(numbers.trial(:sqlite))

  own_tables = "SELECT name FROM pragma_table_list UNION SELECT name FROM pragma_module_list"
  for name in run_sqlite([own_tables])[0].rows { run(schemas.name_trial(name, :sqlite)) }

  var rng = random.new(1)
  for _ in 0..300 { run(schemas.trial(edit rng, :sqlite)) }
  for _ in 0..1500 { run(rows.trial(edit rng, :sqlite)) }
  for _ in 0..20 { run(rows.chain_trial(edit rng, :sqlite)) }
}
