// Trials that are written by hand.

import tabledef { Column, Condition, ForeignKey, Table, Type, Value }
import time
import ../../demo/shop
import ./exchanges { Engine, Refusal, Exchange, accepted, with_tables }

// A column of each type, whose default is at the edge of what the type holds.
const edges: List<(Type, Value, Text)> = [
  (:boolean, :boolean(true), "TRUE"),
  (:int16, :integer(-32_768), "-32768"),
  (:int32, :integer(2_147_483_647), "2147483647"),
  (:int64, :integer(Int.min_value()), "-9223372036854775807 - 1"),
  (:decimal(18, 0), :decimal("999999999999999999.0"), "999999999999999999"),
  (:decimal(15, 2), :decimal("-9999999999999.99"), "-9999999999999.99"),
  (:float32, :decimal("0.5"), "0.5"),
  (:float64, :decimal("0.1"), "0.1"),
  (:varchar(2), :text("😀😀"), "'😀😀'"),
  (:text, :text("\\'); --\n"), "'\\''); --\n'"),
  (:one_of(["won't"]), :text("won't"), "'won''t'"),
  (:date, :date(time.Date { year: 1, month: 1, day: 1 }), "'0001-01-01'"),
  (:timestamp, :timestamp(Moment.epoch() - 1us), "'1969-12-31 23:59:59.999999'"),
  (:uuid, :uuid("ABCDEF00-0000-0000-0000-000000000000"), "'abcdef00-0000-0000-0000-000000000000'"),
]

fn edge_table() -> Table {
  var columns: List<Column> = [Column("bytes", :varbinary(2), default: :value(:bytes([0, 255])))]
  for at, (type, value, _) in edges { columns.push(Column("c{at}", type, default: :value(value))) }
  Table { name: "edges", columns }
}

// A ring of tables whose names are as long as PostgreSQL allows, and differ only at the end.
fn ring() -> List<Table> {
  names = List.filled_by(20, n => "\"ring\"; ".repeat(7) + n.zero_pad(7))
  List.filled_by(names.size, n => Table {
    name: names[n],
    columns: [Column("id", :int32), Column("select", :int32)],
    primary_key: ["id"],
    unique_keys: [["select"]],
    foreign_keys: [1, 7].map(step => ForeignKey {
      columns: ["select"],
      target: names[(n + step) % names.size],
    }),
  })
}

const changes: List<Text> = [
  "INSERT INTO customers (email) VALUES ('ann')",
  "INSERT INTO addresses (customer_id, lines) VALUES (1, 'home')",
  "UPDATE customers SET favorite_address_id = 1",
  "INSERT INTO orders (customer_id, total) VALUES (1, 9.5)",
  "INSERT INTO edges DEFAULT VALUES",
]

const forbidden: List<(Text, Refusal)> = [
  ("INSERT INTO customers (email) VALUES ('ann')", :duplicate),
  ("INSERT INTO addresses (customer_id, lines) VALUES (7, 'nowhere')", :orphan),
  ("UPDATE customers SET favorite_address_id = 7", :orphan),
  ("UPDATE customers SET is_active = 2", :bad_value),
  ("DELETE FROM customers", :orphan),
  ("UPDATE orders SET status = 'lost'", :bad_value),
  ("UPDATE orders SET discount = 10", :bad_value),
  ("UPDATE orders SET total = 10000000000", :bad_value),
  ("UPDATE edges SET c1 = 32768", :bad_value),
  ("UPDATE edges SET c1 = 'one'", :bad_value),
  ("UPDATE edges SET c8 = 'abc'", :bad_value),
]

// The demo's shop, the edges of each type, and a ring of tables.
pub fn trial(engine: Engine) -> List<Exchange> {
  var at_edges = "SELECT count(*) FROM edges WHERE length(bytes) = 2"
  for at, (_, _, literal) in edges { at_edges.add(" AND c{at} = {literal}") }
  new_orders =
    "SELECT id || '|' || status FROM orders WHERE placed_at > '2020-01-01' AND discount = 0"

  var work = accepted(changes)
  for (sql, refusal) in forbidden { work.push(Exchange { sql, expected: :refused(refusal) }) }
  work.push(Exchange { sql: at_edges, expected: :rows(["1"]) })
  work.push(Exchange { sql: new_orders, expected: :rows(["1|open"]) })
  with_tables(shop.tables + [edge_table()] + ring(), engine, work)
}

// A float rounds this number down. It still has to count as at least itself.
pub fn large_float_trial(engine: Engine) -> List<Exchange> {
  large = 9_007_199_254_740_993
  table = Table {
    name: "t",
    columns: [Column("a", :float32), Column("b", :float64)],
    checks: [:compare("a", :at_least, :integer(large)), :compare("b", :at_least, :integer(large))],
  }

  with_tables([table], engine, [Exchange { sql: "INSERT INTO t VALUES ({large}, {large})" }])
}

// A check that's built in a loop, by adding one condition at a time.
pub fn long_check_trial(engine: Engine) -> List<Exchange> {
  var check = Condition.compare("c", :not_equal, :integer(0))
  for n in 1..40 {
    check = :all_of([:compare("c", :not_equal, :integer(n)), check])
  }

  work = [
    Exchange { sql: "INSERT INTO t VALUES (40)" },
    Exchange { sql: "INSERT INTO t VALUES (0)", expected: :refused(:bad_value) },
  ]

  with_tables([Table { name: "t", columns: [Column("c", :int64)], checks: [check] }], engine, work)
}
