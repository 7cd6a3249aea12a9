// PostgreSQL runs the foreign keys to a table in the order that they were made. A cascade that runs
// first can remove a row that another key would have refused the delete for.

import random { Rng }
import tabledef { Action, Changes, Column, ColumnRename, ForeignKey, Table }
import ./draw { pick }
import ./plain
import ./renames { draw_renames }
import ./exchanges { Exchange }
import ./upgrades { Trial, is_refused, selects }

const id = Column("id", :int64, default: :identity)

fn key(column: Text, on_delete: Action = :no_action) -> ForeignKey {
  ForeignKey { columns: [column], target: "users", on_delete }
}

fn blog(writer: Str, editor: Str, foreign_keys: [ForeignKey]) -> List<Table> {
  [
    Table { name: "users", columns: [id], primary_key: ["id"] },
    Table {
      name: "posts",
      columns: [id, Column(writer, :int64), Column(editor, :int64)],
      primary_key: ["id"],
      foreign_keys,
    },
  ]
}

fn renaming(from: Text, to: Text) -> Changes {
  Changes { renamed_columns: [ColumnRename { table: "posts", from, to }] }
}

pub fn trials() -> List<Trial> {
  accepted = Trial {
    installed: blog("writer", "editor", [key("writer", :cascade), key("editor")]),
    wanted: blog("author", "editor", [key("author", :cascade), key("editor")]),
    changes: renaming("writer", "author"),
    rows: ["INSERT INTO users VALUES (1)", "INSERT INTO posts VALUES (1, 1, 1)"],
    then: [Exchange { sql: "DELETE FROM users" }, selects("SELECT '' || id FROM posts", [])],
  }

  reversed = blog("writer", "editor", [key("editor"), key("writer", :cascade)])
  refused = Trial {
    installed: reversed,
    wanted: reversed,
    rows: accepted.rows,
    then: [is_refused("DELETE FROM users", :orphan)],
  }

  [
    accepted,
    Trial {
      ..accepted,
      installed: blog("writer", "editor", [key("editor")]),
      wanted: accepted.installed,
      changes: Changes {},
    },
    refused,
    Trial {
      ..refused,
      wanted: blog("writer", "checker", [key("checker"), key("writer", :cascade)]),
      changes: renaming("editor", "checker"),
    },
  ]
}

// An upgrade of a few tables with many keys between them, which may come, go, move or be renamed.
pub fn draw_trial(edit rng: Rng) -> Trial {
  names: List<Text> = ["p", "q", "r"]
  links: List<Text> = ["a", "b"]
  var whole = names.map(name => Table {
    name,
    columns: [Column("id", :int64)] + links.map(it => Column(it, :int64, is_nullable: true)),
    primary_key: ["id"],
  })

  for _ in 0..rng.between(3, 9) {
    at = rng.below(whole.size)
    whole[at].foreign_keys.push(ForeignKey {
      columns: [pick(edit rng, links)],
      target: if rng.chance(0.6) { copy names[0] } else { pick(edit rng, names) },
      on_delete: pick(edit rng, Action.all),
      on_update: pick(edit rng, Action.all),
    })
  }

  installed = draw_version(edit rng, whole)
  wanted = draw_version(edit rng, whole)
  renames = draw_renames(edit rng, installed, wanted, 0.15, 63)
  Trial {
    installed,
    wanted: wanted.map(table => renames.apply(table)),
    changes: renames.changes(installed),
    rows: [],
  }
}

fn draw_version(edit rng: Rng, whole: [Table]) -> List<Table> {
  var tables = copy whole
  if rng.chance(0.2) { rng.shuffle(edit tables) }
  if rng.chance(0.3) { _ = tables.remove(rng.below(tables.size)) }
  names = tables.map(table => copy table.name)
  for edit table in tables {
    table.foreign_keys.retain(it => names.has(it.target))
    if rng.chance(0.2) { rng.shuffle(edit table.foreign_keys) }
    if rng.chance(0.15) { _ = table.foreign_keys.pop() }
  }

  tables
}

// Gives each table a row that refers to all the others.
pub fn fill(tables: [Table]) -> Text {
  at_once(tables.map(table => "INSERT INTO {plain.name(table.name)} VALUES (1, 1, 1)"))
}

pub fn clear(tables: [Table]) -> Text {
  at_once(tables.map(table => "DELETE FROM {plain.name(table.name)}"))
}

// The keys are only checked once they have all run.
fn at_once(statements: [Text]) -> Text {
  steps = List.filled_by(statements.size, at => "step_{at} AS ({statements[at]})")
  "WITH {steps.join(", ")} SELECT 1"
}

// A delete and a change of key for each table.
pub fn probes(tables: [Table]) -> List<Text> {
  tables.flat_map(table => {
    name = plain.name(table.name)
    ["DELETE FROM {name}", "UPDATE {name} SET {plain.name(table.primary_key[0])} = 2"]
  })
}

// The probes show only some of the orders that matter. This selects the keys to each table as they
// are run, unless they all just check, which they do alike in any order.
pub const running_order: Text = """
  SELECT conname::text FROM pg_trigger JOIN pg_constraint ON pg_constraint.oid = tgconstraint
  WHERE tgname LIKE 'RI_ConstraintTrigger_a%' AND tgrelid IN (
    SELECT confrelid FROM pg_constraint WHERE contype = 'f' AND (confdeltype, confupdtype) <> ('a', 'a')
  )
  ORDER BY tgrelid::regclass::text, tgname
  """
