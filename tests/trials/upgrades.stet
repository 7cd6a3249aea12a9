// Installs tables with rows in them, upgrades them, and sets the result beside a fresh install.

import tabledef { Changes, Scripts, Table, generate, upgrade }
import ./exchanges { Answer, Engine, Refusal, Exchange, accepted }

pub data Trial {
  installed: List<Table>,
  wanted: List<Table>,
  changes: Changes = Changes {},
  // These fill the tables, before any key that's postponed is added.
  rows: List<Text>,
  // What the rows break of the wanted tables. If there's any, the script has to fail for one.
  broken: List<Refusal> = [],
  // These come after the script has been committed, or else rolled back.
  then: List<Exchange> = [],
}

// `setup` installs the tables with their rows. The script is then run in one transaction.
pub data Stages { setup: List<Text>, script: List<Text>, after: List<Exchange> }

// `describe` returns what `catalog` selects after a fresh install.
pub fn Trial.stages<E>(
  self,
  engine: Engine,
  describe: fn(Scripts) -> List<Text> fails E,
) -> Stages {
  dialect = engine.dialect()
  create = generate(@installed, dialect).create.statements
  late = create.find_where(sql => sql.starts_with("ALTER") or sql.starts_with("CREATE TRIGGER"))
  split = late else create.size

  fresh = generate(if @broken.is_empty() { @wanted } else { @installed }, dialect)
  removal: List<Text> = if engine == :sqlite { ["PRAGMA foreign_keys = OFF"] } else { [] }
  Stages {
    setup: create[..split] + @rows + create[split..],
    script: upgrade(@installed, @wanted, dialect, @changes).script.statements,
    after: [Exchange { sql: catalog(engine), expected: :rows(describe(fresh)) }]
      + @then
      + accepted(removal + fresh.drop.statements + [catalog(engine)]),
  }
}

// Whether the script may end this way. It answers with no rows, or with its first failure.
pub fn Trial.allows(self, outcome: Answer) -> Bool {
  if outcome is :refused(refusal) { return @broken.has(refusal) }
  outcome == :rows([]) and @broken.is_empty()
}

// Selects all that the database knows of its schema, apart from the order of columns and
// constraints.
pub fn catalog(engine: Engine) -> Text {
  match engine {
    // The order of triggers decides which of them runs first.
    :sqlite => """
      SELECT hex(name || ' on ' || tbl_name || ': ' || coalesce(sql, '')) FROM sqlite_schema
      ORDER BY CASE type WHEN 'trigger' THEN rowid END, name
      """
    // Stet's test database comes with st_turn.
    :postgres => """
      SELECT concat_ws(' ', relname, relkind, detail) FROM pg_class, LATERAL (
        SELECT pg_get_indexdef(pg_class.oid)
        UNION ALL SELECT concat_ws(' ', conname, pg_get_constraintdef(oid))
          FROM pg_constraint WHERE conrelid = pg_class.oid
        UNION ALL SELECT concat_ws(' ', seqtypid::regtype, seqstart, seqmin, seqmax)
          FROM pg_sequence WHERE seqrelid = pg_class.oid
        UNION ALL SELECT concat_ws(' ', attname, format_type(atttypid, atttypmod), attnotnull,
            attidentity, attcollation, pg_get_expr(adbin, adrelid),
            pg_get_serial_sequence(quote_ident(relname), attname))
          FROM pg_attribute LEFT JOIN pg_attrdef ON (adrelid, adnum) = (attrelid, attnum)
          WHERE attrelid = pg_class.oid AND relkind = 'r' AND attnum > 0 AND NOT attisdropped
      ) AS details (detail)
      WHERE relnamespace = 'public'::regnamespace AND relname <> 'st_turn' ORDER BY 1
      """
  }
}

pub fn selects(sql: Str, rows: [Text]) -> Exchange { Exchange { sql, expected: :rows(rows) } }

pub fn is_refused(sql: Str, refusal: Refusal) -> Exchange {
  Exchange { sql, expected: :refused(refusal) }
}

pub fn has_constraint(name: Str, engine: Engine) -> Exchange {
  place: Text = match engine {
    :sqlite => "sqlite_schema WHERE instr(sql, 'CONSTRAINT \"{name}\"')"
    :postgres => "pg_constraint WHERE conname = '{name}'"
  }

  selects("SELECT '' || count(*) FROM {place}", ["1"])
}
