// Upgrades that are written by hand.

import tabledef { Column, ForeignKey, Index, Table }
import ../../demo/shop
import ./shops { shop_with }
import ./steps { Engine, Step }
import ./upgrades { Trial, is_refused, selects }

pub fn trials(engine: Engine) -> List<Trial> {
  [stray_order(), stray_address(), index_name_taken(engine)] + repeated_keys() + broken_by_rows()
}

const ann: Text = "INSERT INTO customers (email) VALUES ('ann@example.com')"
const home: Text = "INSERT INTO addresses (customer_id, lines) VALUES (1, 'home')"
const favorite: Text = "UPDATE customers SET favorite_address_id = 1"
const order: Text = "INSERT INTO orders (customer_id, total) VALUES (1, 19.99)"
const shop_rows: List<Text> = [ann, home, favorite, order]

fn has_shop_rows(customers: Str = "customers", email: Str = "email") -> List<Step> {
  [
    selects("SELECT id || '|' || {email} || '|' || favorite_address_id FROM {customers}", [
      "1|ann@example.com|1",
    ]),
    selects("SELECT id || '|' || lines FROM addresses WHERE customer_id = 1", ["1|home"]),
    selects("SELECT id || '|' || total FROM orders WHERE customer_id = 1", ["1|19.99"]),
  ]
}

fn stray_order() -> Trial {
  stray("orders", "INSERT INTO orders (customer_id, total) VALUES (99, 5)")
}

// In SQLite this key is kept by triggers.
fn stray_address() -> Trial {
  stray("addresses", "INSERT INTO addresses (customer_id, lines) VALUES (99, 'away')")
}

// The table gains its key to customers, but has a row for one that doesn't exist.
fn stray(name: Str, insert: Text) -> Trial {
  Trial {
    installed: shop_with(name, (edit table) => table.foreign_keys = []),
    wanted: shop.tables,
    rows: shop_rows + [insert],
    broken: [:orphan],
    then: has_shop_rows() + [selects("SELECT '' || id FROM {name} WHERE customer_id = 99", ["2"])],
  }
}

fn index_name_taken(engine: Engine) -> Trial {
  name = "ix_orders_customer_id_placed_at"
  indexes = match engine {
    :sqlite => "SELECT '' || count(*) FROM sqlite_schema WHERE type = 'index' AND name GLOB '{name}_{"[0-9a-f]".repeat(6)}'"
    :postgres => "SELECT '' || count(*) FROM pg_indexes WHERE indexname ~ '^{name}_[0-9a-f]\{6}$'"
  }

  wanted = shop.tables + [Table { name, columns: [Column("c", :int32)] }]
  Trial {
    installed: shop.tables,
    wanted,
    rows: shop_rows,
    then: has_shop_rows() + [selects(indexes, ["1"])],
  }
}

// PostgreSQL makes only the first of two equal keys, and ties a foreign key to the first that fits.
fn repeated_keys() -> List<Trial> {
  lists: List<List<List<Text>>> = [
    [],
    [["a", "b"]],
    [["b", "a"]],
    [["b", "a"], ["b", "a"], ["a", "b"]],
  ]
  var trials = List<Trial>()
  for primary_key in [List<Text>(), ["a", "b"]] {
    usable = lists.filter(keys => not keys.is_empty() or not primary_key.is_empty())
    releases = usable.map(unique_keys => Table {
      name: "t",
      columns: [Column("a", :int32), Column("b", :int32)],
      primary_key,
      unique_keys,
      foreign_keys: [ForeignKey { columns: ["a", "b"], target: "t", target_columns: ["a", "b"] }],
    })

    for before in releases {
      for after in releases {
        trials.push(Trial {
          installed: [before],
          wanted: [after],
          rows: ["INSERT INTO t VALUES (1, 2)"],
        })
      }
    }
  }

  trials
}

fn broken_by_rows() -> List<Trial> {
  rows = shop_rows + ["INSERT INTO addresses (customer_id, lines) VALUES (1, 'work')"]
  base = Trial {
    installed: shop.tables,
    wanted: [],
    rows,
    then: [selects("SELECT lines FROM addresses ORDER BY id", ["home", "work"])],
  }

  one_each = shop_with("addresses", (edit table) => table.unique_keys = [["customer_id"]])
  short =
    shop_with("addresses", (edit table) => table.checks = [:compare_length("lines", :less, 4)])
  [
    Trial { ..base, wanted: one_each, broken: [:duplicate] },
    Trial { ..base, wanted: short, broken: [:bad_value] },
  ]
}
