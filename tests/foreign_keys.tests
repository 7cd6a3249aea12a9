import tabledef { Column, Dialect, ForeignKey, Table, generate, mysql, postgres, sqlite }
import ./helpers { create_sql, refusal }

// A table with a column, and a foreign key, for each target.
fn referring(name: Str, targets: [Str]) -> Table {
  Table {
    name,
    columns: [Column("id", :int32)]
      + targets.map(target => Column(target, :int32, is_nullable: true)),
    primary_key: ["id"],
    foreign_keys: targets.map(target => ForeignKey { columns: [target], target }),
  }
}

const pairs = Table {
  name: "t",
  columns: [Column("a", :int32), Column("b", :date), Column("x", :int32), Column("y", :date)],
  unique_keys: [["a", "b"]],
}

fn with_key(key: ForeignKey) -> Table { Table { ..pairs, foreign_keys: [key] } }

const to_pair = ForeignKey { columns: ["x", "y"], target: "t", target_columns: ["a", "b"] }

test "a cycle is broken by one key, which is added last and dropped first" {
  scripts = generate([referring("a", ["b"]), referring("b", ["a"])], postgres)
  expect scripts.create.text() == """
    CREATE TABLE "b" (
      "id" integer NOT NULL,
      "a" integer,
      CONSTRAINT "pk_b" PRIMARY KEY ("id")
    );

    CREATE TABLE "a" (
      "id" integer NOT NULL,
      "b" integer,
      CONSTRAINT "pk_a" PRIMARY KEY ("id"),
      CONSTRAINT "fk_a_b" FOREIGN KEY ("b") REFERENCES "b" ("id")
    );

    ALTER TABLE "b" ADD CONSTRAINT "fk_b_a" FOREIGN KEY ("a") REFERENCES "a" ("id");

    """
  expect scripts.drop.statements
    == [`ALTER TABLE "b" DROP CONSTRAINT "fk_b_a"`, `DROP TABLE "a"`, `DROP TABLE "b"`]
  expect scripts.postponed == ["fk_b_a"] and scripts.emulated.is_empty()
}

test "keys into, out of and between cycles aren't postponed" {
  tables = [
    referring("before", ["a"]),
    referring("a", ["a", "b"]),
    referring("b", ["a", "c"]),
    referring("c", ["d"]),
    referring("d", ["c", "after"]),
    referring("after", []),
  ]

  expect generate(tables, postgres).postponed == ["fk_d_c", "fk_b_a"]
}

test "the dialect says how a late key is dropped, and whether there can be one" {
  tables = [referring("a", ["b"]), referring("b", ["a"])]
  rigid = Dialect { ..postgres, late_keys: :unsupported }
  expect generate(tables, mysql).drop.statements[0] == "ALTER TABLE `b` DROP FOREIGN KEY `fk_b_a`"
  expect refusal(tables, rigid) == :unbreakable_cycle("a")
  expect refusal([referring("a", ["a", "b"]), referring("b", [])], rigid) is none
}

test "in SQLite a late key is emulated by triggers, which are dropped before the tables" {
  scripts = generate([referring("a", ["b"]), referring("b", ["a"])], sqlite)
  expect scripts.postponed == ["fk_b_a"]
  expect scripts.emulated.last()?.text() == "b.a: the foreign key to a is kept by triggers"
  expect not scripts.create.statements[0].contains("REFERENCES")
  expect scripts.drop.statements == [
    `DROP TRIGGER "tr_b_a_target_update"`,
    `DROP TRIGGER "tr_b_a_target_delete"`,
    `DROP TRIGGER "tr_b_a_update"`,
    `DROP TRIGGER "tr_b_a_insert"`,
    `DROP TABLE "a"`,
    `DROP TABLE "b"`,
  ]
}

test "columns are put in the order of the key that they refer to" {
  key = ForeignKey { ..to_pair, columns: ["y", "x"], target_columns: ["b", "a"] }
  expect create_sql(with_key(key)).contains(`FOREIGN KEY ("x", "y") REFERENCES "t" ("a", "b")`)
}

test "actions are written if the dialect has them" {
  key = ForeignKey { columns: ["a"], target: "a", on_delete: :set_null, on_update: :cascade }
  table = Table { ..referring("a", ["a"]), foreign_keys: [key] }
  expect create_sql(table).contains(`("id") ON DELETE SET NULL ON UPDATE CASCADE`)
  expect refusal([table], Dialect { ..postgres, update_actions: [] })
    == :unsupported_action(:cascade)
  expect refusal([table], Dialect { ..postgres, delete_actions: [:cascade] })
    == :unsupported_action(:set_null)
}

test "a foreign key has to refer to a whole key" {
  key = each(
    ForeignKey { ..to_pair, target_columns: [] },
    ForeignKey { ..to_pair, target_columns: ["a", "a"] },
    ForeignKey { ..to_pair, target_columns: ["a", "missing"] },
    ForeignKey { ..to_pair, columns: ["x"] },
    ForeignKey { ..to_pair, columns: ["x"], target_columns: ["a"] },
  )

  expect refusal([with_key(key)]) == :not_a_key("t")
}

test "a foreign key that couldn't work is refused" {
  expect refusal([referring("a", ["b"])]) == :unknown_table("b")
  expect refusal([with_key(ForeignKey { ..to_pair, columns: ["x", "z"] })]) == :unknown_column("z")
  expect refusal([with_key(ForeignKey { ..to_pair, columns: ["y", "x"] })])
    == :mismatched_columns("y", "t.a")
  expect refusal([with_key(ForeignKey { ..to_pair, on_delete: :set_null })])
    == :cannot_set_null("x")
  expect refusal([with_key(ForeignKey { ..to_pair, on_update: :set_null })])
    == :cannot_set_null("x")
}

test "a foreign key needs columns, and they have to differ" {
  expect refusal([with_key(ForeignKey { columns: [], target: "t" })]) == :no_columns
  expect refusal([with_key(ForeignKey { ..to_pair, columns: ["x", "x"] })]) == :duplicate_name("x")
}
