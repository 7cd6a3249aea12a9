import ./alter { create_statement }
import ./dialect { postgres, sqlite }
import ./links { resolve }

// It refers to `other`, which refers back to it.
fn in_cycle(name: Str, other: Str) -> Table {
  Table {
    name,
    columns: [Column("id", :int64, default: :identity), Column("c", :int64)],
    primary_key: ["id"],
    foreign_keys: [ForeignKey { columns: ["c"], target: other }],
  }
}

fn install(dialect: Dialect) -> Install {
  first = Table { ..in_cycle("a", "b"), unique_keys: [["c"]], checks: [:negated(:is_null("c"))] }
  tables = [first, Table { ..in_cycle("b", "a"), indexes: [Index { columns: ["c"] }] }]
  write_scripts(tables, resolve(tables, dialect), dialect, lists_parts: true)
}

test "each named thing is listed, with whether it's inside its CREATE TABLE" {
  (inside, apart) = (true, false)
  expect install(postgres).parts.map(part => (copy part.name, part.is_inside)) == [
    ("b_id_seq", inside),
    ("pk_b", inside),
    ("b", apart),
    ("ix_b_c", apart),
    ("a_id_seq", inside),
    ("pk_a", inside),
    ("uq_a_c", inside),
    ("fk_a_c", inside),
    ("ck_a_c", inside),
    ("a", apart),
    ("fk_b_c", apart),
  ]
}

test "a table, an index or a trigger is listed with what gives its statement again" {
  Install { scripts, parts } = install(sqlite)
  expect parts.filter_map(part => create_statement(part, sqlite)) == scripts.create.statements
  expect parts.filter(part => part.kind is :emulated_key(_)).map(part => copy part.name)
    == ["fk_b_c"]
}
