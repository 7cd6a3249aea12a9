// Runs the trials in a real SQLite. tests/postgres.tests runs the same ones in PostgreSQL.

import random
import ../tests/trials/examples
import ../tests/trials/numbers
import ../tests/trials/rows
import ../tests/trials/schemas
import ./answers { run_trial }
import ./shell { run_sqlite }

fn main() {
  run_trial(examples.trial(:sqlite))
  run_trial(examples.large_float_trial(:sqlite))
  run_trial(examples.long_check_trial(:sqlite))
  run_trial(numbers.trial(:sqlite))

  own_tables = "SELECT name FROM pragma_table_list UNION SELECT name FROM pragma_module_list"
  for name in run_sqlite([own_tables])[0].rows { run_trial(schemas.name_trial(name, :sqlite)) }

  var rng = random.new(1)
  for _ in 0..300 { run_trial(schemas.trial(edit rng, :sqlite)) }
  for _ in 0..1500 { run_trial(rows.trial(edit rng, :sqlite)) }
  for _ in 0..20 { run_trial(rows.chain_trial(edit rng, :sqlite)) }
}
