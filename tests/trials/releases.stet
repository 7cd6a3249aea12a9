// Upgrades that are written by hand.

import tabledef { Action, Changes, Column, ColumnDrop, ForeignKey, Table, TableRename, Type }
import ../../demo/shop
import ./fractions
import ./lookup { column_named }
import ./shops {
  drop_favorites, second_shop, shop_with, shop_with_clients, shop_without_favorites, to_clients,
  to_second_shop,
}
import ./exchanges { Engine, Exchange }
import ./upgrades { Trial, has_constraint, is_refused, selects }

pub fn trials(engine: Engine) -> List<Trial> {
  [
    second_release(engine),
    clients(engine),
    names_traded(),
    cycle_made(),
    cycle_broken(),
    stray_order(),
    stray_address(),
    index_name_taken(engine),
    all_columns_replaced(),
    wider_identity(),
    wider_numbers(engine),
    stamped(),
    null_in_required_column(),
  ]
    + repeated_keys()
    + Action.all.map(action => parent_changed(action))
    + broken_by_rows()
    + fractions.trials(engine)
}

const ann: Text = "INSERT INTO customers (email) VALUES ('ann@example.com')"
const home: Text = "INSERT INTO addresses (customer_id, lines) VALUES (1, 'home')"
const favorite: Text = "UPDATE customers SET favorite_address_id = 1"
const order: Text = "INSERT INTO orders (customer_id, total) VALUES (1, 19.99)"
pub const shop_rows: List<Text> = [ann, home, favorite, order]

pub fn has_shop_rows(customers: Str = "customers", email: Str = "email") -> List<Exchange> {
  [
    selects("SELECT id || '|' || {email} || '|' || favorite_address_id FROM {customers}", [
      "1|ann@example.com|1",
    ]),
    selects("SELECT id || '|' || lines FROM addresses WHERE customer_id = 1", ["1|home"]),
    selects("SELECT id || '|' || total FROM orders WHERE customer_id = 1", ["1|19.99"]),
  ]
}

pub fn second_release(engine: Engine) -> Trial {
  Trial {
    installed: shop.tables,
    wanted: second_shop(),
    changes: to_second_shop,
    rows: shop_rows,
    then: has_shop_rows(email: "login") + [
      selects("SELECT '' || points FROM customers", ["0"]),
      Exchange { sql: "UPDATE orders SET status = 'refunded', total = 999999999999.99" },
      is_refused("UPDATE orders SET status = 'lost'", :bad_value),
      has_constraint("uq_customers_login", engine),
      Exchange { sql: "INSERT INTO customers (login) VALUES ('bob')" },
      selects("SELECT '' || id FROM customers WHERE login = 'bob'", ["2"]),
    ],
  }
}

fn clients(engine: Engine) -> Trial {
  var then = has_shop_rows(customers: "clients") + [
    has_constraint("pk_clients", engine),
    is_refused("INSERT INTO orders (customer_id, total) VALUES (99, 5)", :orphan),
  ]

  if engine == :postgres {
    then.push(selects("SELECT '' || last_value FROM clients_id_seq WHERE is_called", ["1"]))
  }

  Trial {
    installed: shop.tables,
    wanted: shop_with_clients(),
    changes: to_clients,
    rows: shop_rows,
    then,
  }
}

// Each table takes the name of a key or a sequence, and a key takes the name that a table had.
fn names_traded() -> Trial {
  renames: List<(Text, Text)> = [("a", "b_id_seq"), ("b", "pk_a"), ("pk_c", "c")]
  Trial {
    installed: renames.map(it => numbered(it.0, :int32)),
    wanted: renames.map(it => numbered(it.1, :int32)),
    changes: Changes { renamed_tables: renames.map(((from, to)) => TableRename { from, to }) },
    rows: renames.map(it => "INSERT INTO {it.0} DEFAULT VALUES"),
    then: renames.flat_map(it => [
      Exchange { sql: "INSERT INTO {it.1} DEFAULT VALUES" },
      selects("SELECT '' || id FROM {it.1} ORDER BY id", ["1", "2"]),
    ]),
  }
}

fn numbered(name: Str, type: Type) -> Table {
  Table { name, columns: [Column("id", type, default: :identity)], primary_key: ["id"] }
}

// In SQLite the parent is copied, and its child isn't.
pub fn parent_changed(on_delete: Action) -> Trial {
  child = Table {
    name: "child",
    columns: [Column("parent", :int32, is_nullable: true)],
    foreign_keys: [ForeignKey { columns: ["parent"], target: "parent", on_delete }],
  }

  parent = numbered("parent", :int32)
  Trial {
    installed: [parent, child],
    wanted: [
      Table { ..parent, columns: parent.columns + [Column("c", :text, is_nullable: true)] },
      child,
    ],
    rows: ["INSERT INTO parent VALUES (7)", "INSERT INTO child VALUES (7)"],
    then: [
      selects("SELECT '' || id FROM parent", ["7"]),
      selects("SELECT '' || parent FROM child", ["7"]),
    ],
  }
}

fn cycle_made() -> Trial {
  Trial {
    installed: shop_without_favorites(),
    wanted: shop.tables,
    rows: [ann, home, order],
    then: [
      selects("SELECT email FROM customers WHERE favorite_address_id IS NULL", ["ann@example.com"]),
      selects("SELECT lines FROM addresses", ["home"]),
      Exchange { sql: "DELETE FROM orders" },
      Exchange { sql: "DELETE FROM customers" },
      selects("SELECT lines FROM addresses", []),
    ],
  }
}

fn cycle_broken() -> Trial {
  Trial {
    installed: shop.tables,
    wanted: shop_without_favorites(),
    changes: drop_favorites,
    rows: shop_rows,
    then: [selects("SELECT email FROM customers", ["ann@example.com"])] + has_shop_rows()[1..],
  }
}

fn all_columns_replaced() -> Trial {
  Trial {
    installed: [Table { name: "t", columns: [Column("tmp", :int32)] }],
    wanted: [Table { name: "t", columns: [Column("TMP", :text, default: :value(:text("new")))] }],
    changes: Changes { dropped_columns: [ColumnDrop { table: "t", column: "tmp" }] },
    rows: ["INSERT INTO t VALUES (1), (2)"],
    then: [selects(`SELECT t."TMP" FROM t`, ["new", "new"])],
  }
}

fn wider_identity() -> Trial {
  insert: Text = "INSERT INTO t DEFAULT VALUES"
  Trial {
    installed: [numbered("t", :int16)],
    wanted: [numbered("t", :int64)],
    rows: [insert, insert],
    then: [
      Exchange { sql: insert },
      Exchange { sql: "INSERT INTO t VALUES (5000000000)" },
      selects("SELECT '' || id FROM t ORDER BY id", ["1", "2", "3", "5000000000"]),
    ],
  }
}

// SQLite moves a whole decimal from an integer to a float. PostgreSQL's 32-bit 0.1 stays what it
// was.
fn wider_numbers(engine: Engine) -> Trial {
  tenth: Text = if engine == :postgres { "CAST(0.1 AS real)" } else { "0.1" }
  Trial {
    installed: [
      Table { name: "t", columns: [Column("a", :decimal(13, 0)), Column("b", :float32)] },
    ],
    wanted: [Table { name: "t", columns: [Column("a", :decimal(15, 2)), Column("b", :float64)] }],
    rows: ["INSERT INTO t VALUES (-9999999999999, 0.1)"],
    then: [selects("SELECT '' || count(*) FROM t WHERE a = -9999999999999 AND b = {tenth}", ["1"])],
  }
}

// SQLite's own ADD COLUMN would refuse this default.
fn stamped() -> Trial {
  Trial {
    installed: shop.tables,
    wanted: shop_with(
      "addresses",
      (edit table) => table.columns.push(Column("added_at", :timestamp, default: :now)),
    ),
    rows: shop_rows,
    then: has_shop_rows()
      + [selects("SELECT lines FROM addresses WHERE added_at > '2020-01-01'", ["home"])],
  }
}

// A default doesn't stand in for a null that's already there.
fn null_in_required_column() -> Trial {
  Trial {
    installed: shop_with(
      "orders",
      (edit table) => column_named(edit table, "discount").is_nullable = true,
    ),
    wanted: shop.tables,
    rows: shop_rows + ["UPDATE orders SET discount = NULL"],
    broken: [:null],
    then: has_shop_rows() + [selects("SELECT '' || id FROM orders WHERE discount IS NULL", ["1"])],
  }
}

fn stray_order() -> Trial {
  stray("orders", "INSERT INTO orders (customer_id, total) VALUES (99, 5)")
}

// In SQLite this key is kept by triggers.
fn stray_address() -> Trial {
  stray("addresses", "INSERT INTO addresses (customer_id, lines) VALUES (99, 'away')")
}

// The table gains its key to customers, but has a row for one that doesn't exist.
fn stray(name: Str, insert: Text) -> Trial {
  Trial {
    installed: shop_with(name, (edit table) => table.foreign_keys = []),
    wanted: shop.tables,
    rows: shop_rows + [insert],
    broken: [:orphan],
    then: has_shop_rows() + [selects("SELECT '' || id FROM {name} WHERE customer_id = 99", ["2"])],
  }
}

fn index_name_taken(engine: Engine) -> Trial {
  name = "ix_orders_customer_id_placed_at"
  indexes = match engine {
    :sqlite => "SELECT '' || count(*) FROM sqlite_schema WHERE type = 'index' AND name GLOB '{name}_{"[0-9a-f]".repeat(6)}'"
    :postgres => "SELECT '' || count(*) FROM pg_indexes WHERE indexname ~ '^{name}_[0-9a-f]\{6}$'"
  }

  wanted = shop.tables + [Table { name, columns: [Column("c", :int32)] }]
  Trial {
    installed: shop.tables,
    wanted,
    rows: shop_rows,
    then: has_shop_rows() + [selects(indexes, ["1"])],
  }
}

// PostgreSQL makes only the first of two equal keys, and ties a foreign key to the first that fits.
fn repeated_keys() -> List<Trial> {
  lists: List<List<List<Text>>> = [
    [],
    [["a", "b"]],
    [["b", "a"]],
    [["b", "a"], ["b", "a"], ["a", "b"]],
  ]
  var trials = List<Trial>()
  for primary_key in [List<Text>(), ["a", "b"]] {
    usable = lists.filter(keys => not keys.is_empty() or not primary_key.is_empty())
    releases = usable.map(unique_keys => Table {
      name: "t",
      columns: [Column("a", :int32), Column("b", :int32)],
      primary_key,
      unique_keys,
      foreign_keys: [ForeignKey { columns: ["a", "b"], target: "t", target_columns: ["a", "b"] }],
    })

    for before in releases {
      for after in releases {
        trials.push(Trial {
          installed: [before],
          wanted: [after],
          rows: ["INSERT INTO t VALUES (1, 2)"],
        })
      }
    }
  }

  trials
}

fn broken_by_rows() -> List<Trial> {
  rows = shop_rows + ["INSERT INTO addresses (customer_id, lines) VALUES (1, 'work')"]
  base = Trial {
    installed: shop.tables,
    wanted: [],
    rows,
    then: [selects("SELECT lines FROM addresses ORDER BY id", ["home", "work"])],
  }

  one_each = shop_with("addresses", (edit table) => table.unique_keys = [["customer_id"]])
  short =
    shop_with("addresses", (edit table) => table.checks = [:compare_length("lines", :less, 4)])
  [
    Trial { ..base, wanted: one_each, broken: [:duplicate] },
    Trial { ..base, wanted: short, broken: [:bad_value] },
  ]
}
