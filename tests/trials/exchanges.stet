// A trial is a list of exchanges, each a statement with what a database should answer.
// test/databases.stet runs the trials in a real SQLite, and tests/postgres.tests in a real
// PostgreSQL.

import tabledef { Dialect, Table }

pub type Engine = sqlite | postgres

pub fn Engine.dialect(self) -> Dialect {
  match self {
    :sqlite => tabledef.sqlite
    :postgres => tabledef.postgres
  }
}

pub data Exchange { sql: Text, expected: Answer = :rows([]) }

// A query selects one column. No exchange expects an `error`.
pub type Answer = rows(List<Text>) | refused(Refusal) | error(Text)

// A `bad_value` is one that a check or the column's type rules out, since what's a type in one
// database is a check in another.
pub type Refusal = null | duplicate | orphan | bad_value

// Each statement has to succeed, and select nothing.
pub fn accepted(statements: [Text]) -> List<Exchange> { statements.map(sql => Exchange { sql }) }

// Puts the exchanges between the creation and removal scripts. Removal has to leave nothing.
pub fn with_tables(tables: [Table], engine: Engine, exchanges: [Exchange]) -> List<Exchange> {
  scripts = tabledef.generate(tables, engine.dialect())
  leftovers: Text = match engine {
    :sqlite => "SELECT name FROM sqlite_schema"
    // Stet's test database comes with st_turn.
    :postgres => """
      SELECT relname FROM pg_class
      WHERE relnamespace = 'public'::regnamespace AND relname <> 'st_turn'
      """
  }

  accepted(scripts.create.statements) + exchanges + accepted(scripts.drop.statements + [leftovers])
}
