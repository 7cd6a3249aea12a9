// Sets what a real SQLite answers beside what a trial's exchanges expect.

import ../tests/trials/exchanges { Answer, Refusal, Exchange }
import ./shell { Reply, run_sqlite }

data WrongAnswer { expected: Answer, actual: Answer }

const messages: List<(Text, Refusal)> = [
  ("NOT NULL constraint failed", :null),
  ("UNIQUE constraint failed", :duplicate),
  ("FOREIGN KEY constraint failed", :orphan),
  ("CHECK constraint failed", :bad_value),
  ("cannot store", :bad_value),
]

pub fn answer_of(reply: Reply) -> Answer {
  error = reply.error else return :rows(reply.rows)
  for (start, refusal) in messages {
    if error.starts_with(start) { return :refused(refusal) }
  }

  :error(error)
}

pub fn sql_of(trial: [Exchange]) -> List<Text> { trial.map(exchange => copy exchange.sql) }

pub fn run_trial(trial: [Exchange]) { expect_answers(trial, run_sqlite(sql_of(trial))) }

pub fn expect_answers(trial: [Exchange], replies: [Reply]) {
  for at, reply in replies {
    actual = answer_of(reply)
    if actual != trial[at].expected {
      for exchange in trial[..at + 1] { Console.print("{exchange.sql};") }
      fail WrongAnswer { expected: trial[at].expected, actual }
    }
  }
}
