// What a user made by hand has to go on working after a SQLite upgrade, or else stop it.

import random { Rng }
import tabledef { Changes, Column, ColumnDrop, ColumnRename, Table, TableRename }
import ../tests/trials/draw { pick }
import ../tests/trials/drawn_upgrades
import ../tests/trials/plain
import ../tests/trials/exchanges { Exchange }
import ../tests/trials/upgrades { Trial, is_refused, selects }
import ./piped { expect_refusal, expect_success, installing, pipe, report, stages_of, upgrading }

const id = Column("id", :int64, default: :identity)
const total = Column("total", :int32)
const note = Column("note", :text, is_nullable: true)
const orders = Table { name: "orders", columns: [id, total, note], primary_key: ["id"] }

fn orders_and(statements: [Text]) -> List<Text> {
  installing([orders]) + ["INSERT INTO orders (total) VALUES (5), (7)"] + statements
}

fn with_columns(columns: [Column], changes: Changes = Changes {}) -> List<Text> {
  upgrading([orders], [Table { ..orders, columns }], changes)
}

fn a_view_reads_a_column() {
  setup = orders_and([`CREATE VIEW sales AS SELECT sum("total") FROM "orders"`])
  gives_12 = [selects("SELECT * FROM sales", ["12"])]
  renaming = with_columns([id, Column("amount", :int32), note], Changes {
    renamed_columns: [ColumnRename { table: "orders", from: "total", to: "amount" }],
  })

  dropping = with_columns([id, note], Changes {
    dropped_columns: [ColumnDrop { table: "orders", column: "total" }],
  })

  expect_refusal(setup, renaming, "orders", gives_12)
  expect_refusal(setup, dropping, "orders", gives_12)
  expect_success(setup, with_columns([id, total, note, Column { ..note, name: "more" }]), gives_12)
}

fn a_search_index_reads_a_column() {
  changes = Changes { dropped_columns: [ColumnDrop { table: "orders", column: "note" }] }
  setup = orders_and(["CREATE VIRTUAL TABLE search USING fts5(note, content=ORDERS)"])
  expect_refusal(setup, with_columns([id, total], changes), "orders")
  expect_success(setup, with_columns([id, note, total]), [
    selects("SELECT count(*) FROM search", ["2"]),
  ])
}

fn a_described_table_has_a_key_of_the_users() {
  other = Table { name: "other", columns: [note] }
  script = upgrading([orders, other], [other], Changes { dropped_tables: ["orders"] })
  setup = installing([orders, other]) + ["ALTER TABLE other ADD COLUMN o int REFERENCES orders"]
  expect_refusal(setup, script, "orders")
}

fn a_table_refers_to_a_renamed_one() {
  script = upgrading([orders], [Table { ..orders, name: "purchases" }], Changes {
    renamed_tables: [TableRename { from: "orders", to: "purchases" }],
  })

  expect_refusal(orders_and(["CREATE TABLE mine (o REFERENCES orders (id))"]), script, "orders", [
    Exchange { sql: "INSERT INTO mine VALUES (1)" },
    is_refused("INSERT INTO mine VALUES (99)", :orphan),
  ])
}

// The upgrade can't harm these, though their names are like those that it uses.
fn other_things_stop_nothing() {
  pragmas = ["schema_version", "foreign_keys", "table_xinfo", "foreign_key_list"]
  setup = orders_and(
    [
      "CREATE TABLE tmp_orders (o REFERENCES orders (id), orders)",
      "CREATE TABLE old_orders AS SELECT * FROM orders",
      "CREATE VIEW sales AS SELECT sum(total) FROM old_orders",
    ] + pragmas.map(name => "CREATE TABLE pragma_{name} (c)")
  )

  changes = Changes { dropped_columns: [ColumnDrop { table: "orders", column: "total" }] }
  expect_success(setup, with_columns([id, note], changes), [
    selects("SELECT * FROM sales", ["12"]),
    Exchange { sql: "INSERT INTO tmp_orders VALUES (1, 1)" },
  ])
}

// Something that's made by hand, and statements that use it. `may_stop` says whether it's allowed
// to stop this upgrade.
data Dependent { made: List<Text>, uses: List<Text>, may_stop: Bool }

// Each way that SQLite lets the name be written.
fn spell(edit rng: Rng, name: Str) -> Text {
  text = pick(edit rng, [name.text(), name.upper_ascii()])
  var ways: List<Text> = [
    plain.name(text),
    "`{text.replace("`", "``")}`",
    "'{text.replace("'", "''")}'",
  ]
  if not text.has(']') { ways.push("[{text}]") }
  pick(edit rng, ways)
}

fn draw_dependent(edit rng: Rng, trial: Trial, table: Table) -> Dependent {
  name = spell(edit rng, table.name)
  column = plain.name(pick(edit rng, table.columns).name)
  reading = "SELECT count(*), count(DISTINCT {column}), count({column}) FROM{name}"
  view = Dependent {
    made: ["CREATE {pick(edit rng, ["", "TEMP "])}VIEW mine AS {reading}"],
    uses: ["SELECT * FROM mine"],
    may_stop: trial.changes != Changes {},
  }

  values = table.columns.map(_ => "NULL").join(", ")
  trigger = Dependent {
    made: [
      "CREATE TABLE mine (c)",
      "CREATE TRIGGER on_mine AFTER INSERT ON mine BEGIN INSERT INTO {name} SELECT {values} WHERE 0; END",
    ],
    uses: ["INSERT INTO mine VALUES (1)"],
    may_stop: true,
  }

  key = rng.choice(([table.primary_key] + table.unique_keys).filter(it => not it.is_empty()))
    else return view
  own = List.filled_by(key.size, at => "c{at}").join(", ")
  columns = key.map(it => plain.name(it)).join(", ")
  target = if key == table.primary_key and rng.chance(0.5) {
    ""
  } else {
    "({columns.upper_ascii()})"
  }

  is_still_key = trial.wanted.any(it => {
    it.name == table.name
      and ([it.primary_key] + it.unique_keys).any(other => other.sorted() == key.sorted())
  })

  child = Dependent {
    made: [
      "CREATE TABLE mine ({own}, FOREIGN KEY ({own}) REFERENCES {name} {target} ON DELETE CASCADE)",
      "INSERT INTO mine SELECT {columns} FROM {name}",
    ],
    uses: [
      "INSERT INTO mine SELECT * FROM mine",
      "INSERT INTO mine VALUES ({key.map(_ => "'none'").join(", ")})",
      "SELECT count(*) FROM mine",
    ],
    may_stop: not is_still_key,
  }

  pick(edit rng, [view, trigger, child])
}

// It has to answer as it would with no upgrade.
fn expect_dependent_works(edit rng: Rng, trial: Trial) {
  table = rng.choice(trial.installed) else return
  Dependent { made, uses, may_stop } = draw_dependent(edit rng, trial, table)
  stages = stages_of(trial)
  setup = stages.setup + made
  outcome = pipe(setup, stages.script, uses)
  is_allowed = outcome.first_error() is none or (may_stop and outcome.is_as_before)
  if not is_allowed or outcome.later_replies != pipe(setup, [], uses).later_replies {
    report(setup, stages.script, outcome)
  }
}

fn main() {
  var rng = random.new(10)
  for _ in 0..400 {
    trial = drawn_upgrades.trial(edit rng, :sqlite)
    if not trial.broken.is_empty() { continue }
    for _ in 0..2 { expect_dependent_works(edit rng, trial) }
  }

  other_things_stop_nothing()
  a_view_reads_a_column()
  a_search_index_reads_a_column()
  a_described_table_has_a_key_of_the_users()
  a_table_refers_to_a_renamed_one()
}
