import tabledef { Column, Dialect, Quotes, Table, Type, generate, mysql, postgres, sqlite }
import ./helpers { create_sql, refusal }

fn with_columns(names: [Str], type: Type = :int64) -> Table {
  Table { name: "t", columns: names.map(name => Column(name, type)) }
}

test "tables are created, and dropped in the opposite order" {
  tables = [
    Table { name: "a", columns: [Column("id", :int32), Column("note", :text, is_nullable: true)] },
    Table { name: "b", columns: [Column("price", :decimal(9, 2))] },
  ]

  scripts = generate(tables, postgres)
  expect scripts.create.text() == """
    CREATE TABLE "a" (
      "id" integer NOT NULL,
      "note" text
    );

    CREATE TABLE "b" (
      "price" numeric(9, 2) NOT NULL
    );

    """
  expect scripts.drop.statements == [`DROP TABLE "b"`, `DROP TABLE "a"`]
  expect scripts.emulated.is_empty()
}

test "no tables need no statements" {
  scripts = generate([], postgres)
  expect scripts.create.text() == "" and scripts.drop.text() == ""
}

test "a type that the dialect lacks is listed as emulated" {
  scripts = generate([with_columns(["id"], :uuid)], mysql)
  expect scripts.create.text() == """
    CREATE TABLE `t` (
      `id` varchar(36) NOT NULL
    ) ENGINE=InnoDB DEFAULT CHARSET=utf8mb4 COLLATE=utf8mb4_0900_bin;

    """
  expect scripts.emulated.map(each => each.text())
    == ["t.id: uuid is stored as varchar(36), unchecked"]
}

// What's written in PostgreSQL, in MySQL and in SQLite.
const type_names: List<(Type, Text, Text, Text)> = [
  (:boolean, "boolean", "smallint", "integer"),
  (:int16, "smallint", "smallint", "integer"),
  (:int32, "integer", "int", "integer"),
  (:int64, "bigint", "bigint", "integer"),
  (:decimal(18, 0), "numeric(18, 0)", "decimal(18, 0)", "integer"),
  (:decimal(15, 2), "numeric(15, 2)", "decimal(15, 2)", "real"),
  (:float32, "real", "float", "real"),
  (:float64, "double precision", "double", "real"),
  (:varchar(768), "varchar(768)", "varchar(768)", "text"),
  (:varchar(769), "varchar(769)", "longtext", "text"),
  (:text, "text", "longtext", "text"),
  (:varbinary(3072), "bytea", "varbinary(3072)", "blob"),
  (:varbinary(3073), "bytea", "longblob", "blob"),
  (:blob, "bytea", "longblob", "blob"),
  (:date, "date", "date", "text"),
  (:timestamp, "timestamp", "datetime(6)", "text"),
  (:uuid, "uuid", "varchar(36)", "text"),
  (:one_of(["a", "žluť"]), "varchar(4)", "varchar(4)", "text"),
]

test "each type has the same name in a key as outside one, but for SQLite's integer" {
  for (type, in_postgres, in_mysql, in_sqlite) in type_names {
    table = with_columns(["c"], type)
    expect create_sql(table).contains("\"c\" {in_postgres} NOT NULL")
    expect create_sql(table, mysql).contains("`c` {in_mysql} NOT NULL")
    expect create_sql(table, sqlite).contains("\"c\" {in_sqlite} NOT NULL")

    keyed = Table { ..table, primary_key: ["c"] }
    expect create_sql(keyed).contains("\"c\" {in_postgres} NOT NULL")
    expect create_sql(keyed, sqlite)
      .contains("\"c\" {in_sqlite.replace("integer", "int")} NOT NULL")
    if in_mysql.starts_with("long") {
      expect refusal([keyed], mysql) == :key_too_wide(["c"], 3072)
    } else {
      expect create_sql(keyed, mysql).contains("`c` {in_mysql} NOT NULL")
    }
  }
}

test "a name can't break out of its quotes" {
  table = with_columns(["a\"b`c[d]"])
  brackets = Dialect { ..postgres, name_quotes: Quotes { open: "[", close: "]" } }
  expect create_sql(table).contains("\"a\"\"b`c[d]\" bigint")
  expect create_sql(table, mysql).contains("`a\"b``c[d]` bigint")
  expect create_sql(table, brackets).contains("[a\"b`c[d]]] bigint")
}

test "a declared name is refused, and not shortened, if it's over the limit" {
  expect refusal([with_columns(["x".repeat(63)])]) is none
  name = each("x".repeat(64), "é".repeat(32))
  expect refusal([with_columns([name])]) == :name_too_long(name, 63)
  expect refusal([Table { ..with_columns(["a"]), name }]) == :name_too_long(name, 63)
}

test "names that differ only in case are duplicates" {
  table = with_columns(["a"])
  expect refusal([with_columns(["é", "É"])]) == :duplicate_name("É")
  expect refusal([table, Table { ..table, name: "T" }]) == :duplicate_name("T")
}

test "unusable names and types are refused" {
  name = each("", "a\nb", "a\0")
  expect refusal([with_columns([name])]) == :invalid_name(name)
  expect refusal([with_columns(["xmin"])]) == :reserved_name("xmin")
  expect refusal([with_columns(["xmin"])], sqlite) is none
  expect refusal([Table { ..with_columns(["a"]), name: "Old" }], sqlite) == :reserved_name("Old")
  expect refusal([with_columns([])]) == :no_columns
  expect refusal([with_columns(["a"], each(:decimal(2, 3), :one_of([]), :one_of(["\0"])))])
    == :invalid_type("a")
}

test "a table can't be named like one of the database's own" {
  (name, dialect) = each(("SQLite_backups", sqlite), ("pg_settings", postgres))
  table = Table { ..with_columns(["a"]), name }
  expect refusal([table], dialect) == :reserved_name(name)
  expect refusal([table], mysql) is none
  expect refusal([Table { ..with_columns([name]), name: "my_{name}" }], dialect) is none
}

test "a refusal names the table and the column" {
  _ = generate([with_columns(["total"], :decimal(19, 4))], sqlite) catch problem {
    expect problem.text() == "table t: the dialect has no type that's wide enough for total"
    return
  }

  expect false
}
