// Checks in a real SQLite that a foreign key kept by triggers acts as a native one does. The same
// random changes are made to the generated tables and to ones with native keys alone.

import random
import tabledef { Action, Column, ForeignKey, Table }
import ./shell { run_sqlite }

type Differs { on_delete: Action, on_update: Action, back: Action }

Differs is Shown {
  fn text(self) -> Text {
    "differs for on_delete {@on_delete} and on_update {@on_update}, with {@back} on the other key"
  }
}

fn table_referring(name: Str, target: Str, on_delete: Action, on_update: Action) -> Table {
  Table {
    name,
    columns: [
      Column("a", :int64),
      Column("b", :int64),
      Column("x", :int64, is_nullable: true),
      Column("y", :int64, is_nullable: true),
    ],
    primary_key: ["a", "b"],
    foreign_keys: [ForeignKey { columns: ["x", "y"], target, on_delete, on_update }],
  }
}

fn with_native_key(name: Str, target: Str, on_delete: Action, on_update: Action) -> Text {
  """
    CREATE TABLE {name} (a integer, b integer, x integer, y integer, PRIMARY KEY (a, b),
      FOREIGN KEY (x, y) REFERENCES {target} ON DELETE {on_delete.sql} ON UPDATE {on_update.sql})
    """
}

// Changes to one row at a time, each followed by a listing of both tables.
fn random_changes(count: Int) -> List<Text> {
  var rng = random.new(1), statements = List<Text>()
  for step in 0..count {
    table = if rng.chance(0.5) { "hens" } else { "eggs" }
    key = "{rng.below(3)}, {rng.below(2)}"
    other = "{rng.below(3)}, {rng.below(2)}"
    reference = if rng.chance(0.3) { "NULL, {rng.below(2)}" } else { other }
    statements.push(match rng.below(5) {
      0 | 1 => "INSERT INTO {table} VALUES ({key}, {reference})"
      2 => "UPDATE {table} SET (x, y) = ({reference}) WHERE (a, b) = ({key})"
      3 => "UPDATE {table} SET (a, b) = ({other}) WHERE (a, b) = ({key})"
      else => "DELETE FROM {table} WHERE (a, b) = ({key})"
    })

    statements.push("SELECT {step}, 'hens', * FROM hens UNION SELECT {step}, 'eggs', * FROM eggs")
  }

  statements
}

// The rows that the statements select.
fn selected(statements: [Text]) -> List<Text> {
  run_sqlite(statements).flat_map(reply => copy reply.rows)
}

fn main() {
  changes = random_changes(1500)
  for on_delete in Action.all {
    for on_update in Action.all {
      for back in Action.all {
        tables = [
          table_referring("eggs", "hens", back, back),
          table_referring("hens", "eggs", on_delete, on_update),
        ]

        scripts = tabledef.generate(tables, tabledef.sqlite)
        native = [
          with_native_key("eggs", "hens", back, back),
          with_native_key("hens", "eggs", on_delete, on_update),
        ]

        expected = selected(native + copy changes)
        removal = scripts.drop.statements + ["SELECT * FROM sqlite_schema"]
        actual = selected(scripts.create.statements + copy changes + removal)
        if scripts.postponed != ["fk_hens_x_y"] or expected.is_empty() or actual != expected {
          fail Differs { on_delete, on_update, back }
        }
      }
    }
  }
}
