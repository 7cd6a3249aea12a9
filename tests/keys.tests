import tabledef { Column, Dialect, Index, Table, generate, mysql, postgres, sqlite }
import ./helpers { create_sql, refusal }

const people = Table {
  name: "people",
  columns: [
    Column("id", :int64),
    Column("email", :varchar(766)),
    Column("born", :date, is_nullable: true),
    Column("story", :text),
  ],
}

test "keys and indexes are given names" {
  table = Table {
    ..people,
    primary_key: ["id"],
    unique_keys: [["email"]],
    indexes: [Index { columns: ["born", "id"], descending: ["born"] }],
  }

  expect create_sql(table) == """
    CREATE TABLE "people" (
      "id" bigint NOT NULL,
      "email" varchar(766) NOT NULL,
      "born" date,
      "story" text NOT NULL,
      CONSTRAINT "pk_people" PRIMARY KEY ("id"),
      CONSTRAINT "uq_people_email" UNIQUE ("email")
    );

    CREATE INDEX "ix_people_born_id" ON "people" ("born" DESC, "id");

    """
}

test "only SQLite renames the type of a key, and only of one that it would number unasked" {
  table = Table { name: "t", columns: [Column("a", :int32), Column("b", :int32)] }
  lone = Table { ..table, primary_key: ["a"] }
  expect create_sql(lone, sqlite).contains("\"a\" int NOT NULL,\n  \"b\" integer NOT NULL,")
  expect create_sql(lone, postgres).contains(`"a" integer NOT NULL,`)
  expect create_sql(lone, mysql).contains("`a` int NOT NULL,")

  pair = Table { ..table, primary_key: ["a", "b"] }
  expect create_sql(pair, sqlite).contains(`"a" integer NOT NULL,`)
}

test "a generated name is shortened to the dialect's limit" {
  sql = create_sql(
    Table { ..people, unique_keys: [["email"]] },
    Dialect { ..postgres, max_name_bytes: 12 },
  )
  expect sql.split('"').any(name => name.starts_with("uq_pe_") and name.size == 12)
}

test "a generated name avoids a table that's created later" {
  tables = [Table { ..people, primary_key: ["id"] }, Table { ..people, name: "pk_people" }]
  expect generate(tables, postgres).create.statements[0].contains(`CONSTRAINT "pk_people_`)
}

test "a key's columns have to be declared, and to differ" {
  expect refusal([Table { ..people, primary_key: ["ID"] }]) == :unknown_column("ID")
  expect refusal([Table { ..people, primary_key: ["born"] }]) == :nullable_primary_key("born")
  expect refusal([Table { ..people, unique_keys: [["id", "id"]] }]) == :duplicate_name("id")
  expect refusal([Table { ..people, unique_keys: [[]] }]) == :no_columns

  index = each(Index { columns: ["x"] }, Index { columns: ["id"], descending: ["x"] })
  expect refusal([Table { ..people, indexes: [index] }]) == :unknown_column("x")
}

test "a key that's too wide for the dialect is refused" {
  expect refusal([Table { ..people, unique_keys: [["email", "id"]] }], mysql) is none

  columns: List<Text> = each(["story"], ["email", "id", "born"])
  table = Table { ..people, indexes: [Index { columns }] }
  expect refusal([table], mysql) == :key_too_wide(columns, 3072)
  expect refusal([table], postgres) is none
}
