// Runs the trials in a real SQLite. tests/postgres.tests runs the same ones in PostgreSQL.

import random
import ../tests/trials/examples
import ../tests/trials/numbers
import ../tests/trials/rows
import ../tests/trials/schemas
import ../tests/trials/steps { Answer, Refusal, Step }
import ./shell { Reply, run_sqlite }

data WrongAnswer { expected: Answer, actual: Answer }

const messages: List<(Text, Refusal)> = [
  ("NOT NULL constraint failed", :null),
  ("UNIQUE constraint failed", :duplicate),
  ("FOREIGN KEY constraint failed", :orphan),
  ("CHECK constraint failed", :bad_value),
  ("cannot store", :bad_value),
]

fn answer_of(reply: Reply) -> Answer {
  error = reply.error else return :rows(reply.rows)
  for (start, refusal) in messages {
    if error.starts_with(start) { return :refused(refusal) }
  }

  :error(error)
}

fn run(trial: [Step]) {
  for at, reply in run_sqlite(trial.map(step => step.sql)) {
    actual = answer_of(reply)
    if actual != trial[at].expected {
      for step in trial[..at + 1] { Console.print("{step.sql};") }
      fail WrongAnswer { expected: trial[at].expected, actual }
    }
  }
}

fn main() {
  run(examples.trial(:sqlite))
  run(examples.large_float_trial(:sqlite))
  run(examples.long_check_trial(:sqlite))
  run(numbers.trial(:sqlite))

  own_tables = "SELECT name FROM pragma_table_list UNION SELECT name FROM pragma_module_list"
  for name in run_sqlite([own_tables])[0].rows { run(schemas.name_trial(name, :sqlite)) }

  var rng = random.new(1)
  for _ in 0..300 { run(schemas.trial(edit rng, :sqlite)) }
  for _ in 0..1500 { run(rows.trial(edit rng, :sqlite)) }
  for _ in 0..20 { run(rows.chain_trial(edit rng, :sqlite)) }
}
