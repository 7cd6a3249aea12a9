// Upgrades in which an integer becomes a decimal or a float.

import tabledef { Changes, Column, ColumnRename, ForeignKey, Index, Table, Type }
import ./shops { shop_with, shop_with_quantity }
import ./exchanges { Engine, Exchange }
import ./upgrades { Trial, has_constraint, is_refused, selects }

pub fn trials(engine: Engine) -> List<Trial> {
  [sold_by_weight(), renamed_to_weight(engine), readings(engine), half_sizes(), stricter_check()]
    + extremes(engine)
}

const order_of_three: List<Text> = [
  "INSERT INTO customers (email) VALUES ('ann@example.com')",
  "INSERT INTO orders (customer_id, total, quantity) VALUES (1, 19.99, 3)",
]

const plain_order = Exchange { sql: "INSERT INTO orders (customer_id, total) VALUES (1, 5)" }

fn has_order(id: Int, test: Str) -> Exchange {
  selects("SELECT '' || id FROM orders WHERE {test}", ["{id}"])
}

fn sold_by_weight() -> Trial {
  insert = "INSERT INTO orders (customer_id, total, quantity) VALUES"
  Trial {
    installed: shop_with_quantity(:int32),
    wanted: shop_with_quantity(:decimal(13, 3)),
    rows: order_of_three,
    then: [
      has_order(1, "quantity = 3"),
      plain_order,
      has_order(2, "quantity = 1"),
      Exchange { sql: "{insert} (1, 5, 2.5)" },
      has_order(3, "quantity = 2.5"),
      is_refused("{insert} (1, 5, -0.5)", :bad_value),
      // The range is now the decimal's.
      Exchange { sql: "{insert} (1, 5, 9999999999.999)" },
      is_refused("{insert} (1, 5, 10000000000)", :bad_value),
    ],
  }
}

fn renamed_to_weight(engine: Engine) -> Trial {
  Trial {
    installed: shop_with_quantity(:int32),
    wanted: shop_with("orders", (edit orders) => {
      orders.columns.push(
        Column("weight", :float64, is_nullable: true, default: :value(:decimal("0.5")))
      )
      orders.checks.push(:compare("weight", :at_least, :integer(0)))
    }),
    changes: Changes {
      renamed_columns: [ColumnRename { table: "orders", from: "quantity", to: "weight" }],
    },
    rows: order_of_three,
    then: [
      has_order(1, "weight = 3"),
      plain_order,
      has_order(2, "weight = 0.5"),
      has_constraint("ck_orders_weight", engine),
      Exchange { sql: "UPDATE orders SET weight = NULL" },
      is_refused("UPDATE orders SET weight = -0.25", :bad_value),
    ],
  }
}

fn readings(engine: Engine) -> Trial {
  releases = [Type.int16, :float32].map(type => Table {
    name: "readings",
    columns: [Column("level", type, is_nullable: true)],
    indexes: [Index { columns: ["level"] }],
  })

  indexes: Text = match engine {
    :sqlite => "SELECT name FROM sqlite_schema WHERE type = 'index'"
    :postgres => "SELECT indexname FROM pg_indexes WHERE tablename = 'readings'"
  }

  count = "SELECT '' || count(*) FROM readings"
  Trial {
    installed: releases[..1],
    wanted: releases[1..],
    rows: ["INSERT INTO readings VALUES (20), (-7), (NULL)"],
    then: ["= 20", "= -7", "IS NULL"].map(test => selects("{count} WHERE level {test}", ["1"])) + [
      selects(count, ["3"]),
      selects(indexes, ["ix_readings_level"]),
      Exchange { sql: "INSERT INTO readings VALUES (20.5)" },
      selects("{count} WHERE level = 20.5", ["1"]),
    ],
  }
}

// Each shoe refers to its size.
pub fn sizes_and_shoes(in_sizes: Type, in_shoes: Type) -> List<Table> {
  [
    Table { name: "sizes", columns: [Column("size", in_sizes)], primary_key: ["size"] },
    Table {
      name: "shoes",
      columns: [Column("size", in_shoes)],
      foreign_keys: [ForeignKey { columns: ["size"], target: "sizes" }],
    },
  ]
}

fn half_sizes() -> Trial {
  half_shoe: Text = "INSERT INTO shoes VALUES (42.5)"
  Trial {
    installed: sizes_and_shoes(:int16, :int16),
    wanted: sizes_and_shoes(:decimal(7, 2), :decimal(7, 2)),
    rows: ["INSERT INTO sizes VALUES (42)", "INSERT INTO shoes VALUES (42)"],
    then: [
      selects("SELECT '' || count(*) FROM sizes WHERE size = 42", ["1"]),
      selects("SELECT '' || count(*) FROM shoes WHERE size = 42", ["1"]),
      is_refused("INSERT INTO sizes VALUES (42)", :duplicate),
      is_refused(half_shoe, :orphan),
      Exchange { sql: "INSERT INTO sizes VALUES (42.5)" },
      Exchange { sql: half_shoe },
    ],
  }
}

// The rows have to meet a check that comes with the new type.
fn stricter_check() -> Trial {
  Trial {
    installed: shop_with_quantity(:int32),
    wanted: shop_with("orders", (edit orders) => {
      orders.columns.push(Column("quantity", :float64))
      orders.checks.push(:compare("quantity", :at_most, :decimal("2.5")))
    }),
    rows: order_of_three,
    broken: [:bad_value],
    then: [selects("SELECT '' || quantity FROM orders", ["3"])],
  }
}

// Each integer's largest and smallest values go into the smallest types that are allowed. They're
// read back as integers, since a comparison would round both of its sides.
fn extremes(engine: Engine) -> List<Trial> {
  var changes: List<(Type, Int, List<Type>)> = [
    (:int16, i16.max_value(), [:float32, :float64, :decimal(5, 0), :decimal(15, 10)]),
    (:int32, i32.max_value(), [:float64, :decimal(10, 0), :decimal(15, 5), :decimal(18, 0)]),
  ]

  // SQLite has no decimal of 19 digits.
  if engine != :sqlite {
    changes.push((:int64, Int.max_value(), [:decimal(19, 0), :decimal(21, 2)]))
  }

  changes.flat_map(((from, largest, types)) => {
    values = [-largest - 1, -largest, 0, largest - 1, largest].map(n => "{n}")
    types.map(to => Trial {
      installed: [keyed_by(from)],
      wanted: [keyed_by(to)],
      rows: values.map(value => "INSERT INTO t VALUES ({value})"),
      then: [selects("SELECT '' || CAST(c AS bigint) FROM t ORDER BY c", values)],
    })
  })
}

fn keyed_by(type: Type) -> Table {
  Table { name: "t", columns: [Column("c", type)], primary_key: ["c"] }
}
