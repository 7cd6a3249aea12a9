// Runs the scripts in a real SQLite, and in PostgreSQL too if DATABASE_URL names an empty database.
// Both have to keep and refuse the same rows.

import exec
import tabledef { Column, Dialect, ForeignKey, Table, Type, Value }
import time
import ../demo/shop

type Failed { output: Text }

Failed is Shown {
  fn text(self) -> Text { "the database printed:\n{@output}" }
}

// A column of each type, whose default is at the edge of what the type holds.
const edges: List<(Type, Value, Text)> = [
  (:boolean, :boolean(true), "TRUE"),
  (:int16, :integer(-32_768), "-32768"),
  (:int32, :integer(2_147_483_647), "2147483647"),
  (:int64, :integer(Int.min_value()), "-9223372036854775807 - 1"),
  (:decimal(18, 0), :decimal("999999999999999999.0"), "999999999999999999"),
  (:decimal(15, 2), :decimal("-9999999999999.99"), "-9999999999999.99"),
  (:float32, :decimal("0.5"), "0.5"),
  (:float64, :decimal("0.1"), "0.1"),
  (:varchar(2), :text("😀😀"), "'😀😀'"),
  (:text, :text("\\'); --\n"), "'\\''); --\n'"),
  (:one_of(["won't"]), :text("won't"), "'won''t'"),
  (:date, :date(time.Date { year: 1, month: 1, day: 1 }), "'0001-01-01'"),
  (:timestamp, :timestamp(Moment.epoch() - 1us), "'1969-12-31 23:59:59.999999'"),
  (:uuid, :uuid("ABCDEF00-0000-0000-0000-000000000000"), "'abcdef00-0000-0000-0000-000000000000'"),
]

fn edge_table() -> Table {
  var columns: List<Column> = [Column("bytes", :varbinary(2), default: :value(:bytes([0, 255])))]
  for at, (type, value, _) in edges { columns.push(Column("c{at}", type, default: :value(value))) }
  Table { name: "edges", columns }
}

// A ring of tables whose names are as long as PostgreSQL allows, and differ only at the end.
fn ring() -> List<Table> {
  names = List.filled_by(20, n => "\"ring\"; ".repeat(7) + n.zero_pad(7))
  List.filled_by(names.size, n => Table {
    name: names[n],
    columns: [Column("id", :int32), Column("select", :int32)],
    primary_key: ["id"],
    unique_keys: [["select"]],
    foreign_keys: [1, 7].map(step => ForeignKey {
      columns: ["select"],
      target: names[(n + step) % names.size],
    }),
  })
}

const changes = """
  INSERT INTO customers (email) VALUES ('ann');
  INSERT INTO addresses (customer_id, lines) VALUES (1, 'home');
  UPDATE customers SET favorite_address_id = 1;
  INSERT INTO orders (customer_id, total) VALUES (1, 9.5);
  INSERT INTO edges DEFAULT VALUES;
  """

const forbidden: List<Text> = [
  "INSERT INTO customers (email) VALUES ('ann')",
  "INSERT INTO addresses (customer_id, lines) VALUES (7, 'nowhere')",
  "UPDATE customers SET favorite_address_id = 7",
  "UPDATE customers SET is_active = 2",
  "DELETE FROM customers",
  "UPDATE orders SET status = 'lost'",
  "UPDATE orders SET discount = 10",
  "UPDATE orders SET total = 10000000000",
  "UPDATE edges SET c1 = 32768",
  "UPDATE edges SET c1 = 'one'",
  "UPDATE edges SET c8 = 'abc'",
]

fn try_dialect(
  dialect: Dialect,
  count_tables: Str,
  run: fn(Str) -> exec.RunResult fails exec.RunError,
) {
  scripts = tabledef.generate(shop.tables + [edge_table()] + ring(), dialect)
  var session = "{scripts.create}{changes}\n"
  for statement in forbidden { session.add("{statement};\n") }

  session.add("SELECT count(*) FROM edges WHERE length(bytes) = 2")
  for at, (_, _, literal) in edges { session.add(" AND c{at} = {literal}") }
  session.add("""
    ;
    SELECT id, status FROM orders WHERE placed_at > '2020-01-01' AND discount = 0;
    {scripts.drop}{count_tables};

    """)

  result = run(session)
  output = result.unchecked_output.utf8_lossy()
  errors = result.error.utf8_lossy()
  refused = errors.lines().count(line => line.lower_ascii().contains("error"))
  if output != "1\n1|open\n0\n" or refused != forbidden.size {
    fail Failed { output: output + errors }
  }
}

fn main() {
  start = exec.Start { input_permit: exec.any_input() }
  try_dialect(tabledef.sqlite, "SELECT count(*) FROM sqlite_schema", sql => {
    exec.run("sqlite3", start, input: "PRAGMA foreign_keys = ON;\n{sql}".bytes)
  })

  url = Env.get("DATABASE_URL") else return
  count_tables = "SELECT count(*) FROM pg_class WHERE relnamespace = 'public'::regnamespace"
  try_dialect(tabledef.postgres, count_tables, sql => {
    exec.run("psql -XqAt {exec.any_argument(url)}", start, input: sql.bytes)
  })

  Console.print("PostgreSQL agrees")
}
