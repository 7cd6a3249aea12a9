// Changes that once left a row referring to nothing, in a real SQLite.

import tabledef { Action, Column, ForeignKey, Table }
import ./session { expect_session }

const users = Table {
  name: "users",
  columns: [Column("id", :int64), Column("favorite", :int64, is_nullable: true)],
  primary_key: ["id"],
  foreign_keys: [ForeignKey { columns: ["favorite"], target: "profiles" }],
}

// Its foreign key is the one that triggers keep.
const profiles = Table {
  name: "profiles",
  columns: [Column("user_id", :int64)],
  primary_key: ["user_id"],
  foreign_keys: [ForeignKey { columns: ["user_id"], target: "users", on_update: :cascade }],
  checks: [:compare("user_id", :less, :integer(5))],
}

fn a_cascade_cannot_be_ignored() {
  statements = """
    INSERT INTO users (id) VALUES (1);
    INSERT INTO profiles VALUES (1);
    UPDATE OR IGNORE users SET id = 4;
    UPDATE OR IGNORE users SET id = 5;
    SELECT id, user_id FROM users, profiles;
    """

  expect_session([users, profiles], statements, ["4|4"], ["failed: fk_profiles_user_id"])
}

fn a_set_null_cannot_be_ignored() {
  never_null = Table {
    name: "profiles",
    columns: [Column("id", :int64), Column("user_id", :int64, is_nullable: true)],
    primary_key: ["id"],
    foreign_keys: [ForeignKey { columns: ["user_id"], target: "users", on_update: :set_null }],
    checks: [:negated(:is_null("user_id"))],
  }

  statements = """
    INSERT INTO users (id) VALUES (1);
    INSERT INTO profiles VALUES (7, 1);
    UPDATE OR IGNORE users SET id = 2;
    SELECT users.id, user_id FROM users, profiles;
    """

  expect_session([users, never_null], statements, ["1|1"], ["failed: fk_profiles_user_id"])
}

// The cascade's trigger leads to the SET NULL, and SQLite then leaves that key unchecked.
fn a_trigger_does_not_switch_a_native_key_off() {
  with_rivals = Table {
    ..users,
    columns: users.columns + [Column("rival", :int64, is_nullable: true)],
    foreign_keys: [
      ForeignKey { columns: ["favorite"], target: "profiles", on_update: :set_null },
      ForeignKey { columns: ["rival"], target: "profiles", on_update: :cascade },
    ],
  }

  statements = """
    INSERT INTO users (id) VALUES (1);
    INSERT INTO profiles VALUES (1);
    UPDATE users SET favorite = 1, rival = 1;
    UPDATE users SET favorite = 9;
    SELECT * FROM users;
    UPDATE users SET id = 2;
    SELECT * FROM users;
    """

  expect_session([with_rivals, profiles], statements, ["1|1|1", "2||2"], ["FOREIGN KEY"])
}

// The upsert's UPDATE leads to the SET NULL in the same way, and its INSERT is then left unchecked.
fn an_upsert_does_not_switch_a_native_key_off() {
  forgetful = Table {
    ..users,
    foreign_keys: [ForeignKey { columns: ["favorite"], target: "profiles", on_update: :set_null }],
  }

  statements = """
    INSERT INTO users (id) VALUES (1);
    INSERT INTO profiles VALUES (1);
    INSERT INTO users VALUES (2, 1) ON CONFLICT DO UPDATE SET id = excluded.id;
    INSERT INTO users VALUES (3, 9) ON CONFLICT DO UPDATE SET id = excluded.id;
    SELECT * FROM users;
    """

  expect_session([forgetful, profiles], statements, ["1|", "2|1"], ["FOREIGN KEY"])
}

// An update of a changes b's `next`, which nothing refers to. But that's enough for SQLite to
// prepare b's trigger, which leads through c to the SET NULL.
fn nor_does_a_trigger_that_never_runs() {
  tables = [
    linked("b", "next", "a", :cascade),
    linked("a", "next", "c", :set_null),
    linked("c", "id", "b", :cascade),
  ]
  statements = """
    INSERT INTO a VALUES (1, 9) ON CONFLICT DO UPDATE SET id = excluded.id;
    SELECT * FROM a;
    """

  expect_session(tables, statements, [], ["FOREIGN KEY"])
}

fn linked(name: Str, column: Str, target: Str, on_update: Action) -> Table {
  Table {
    name,
    columns: [Column("id", :int64), Column("next", :int64, is_nullable: true)],
    primary_key: ["id"],
    foreign_keys: [ForeignKey { columns: [column], target, on_update }],
  }
}

fn main() {
  a_cascade_cannot_be_ignored()
  a_set_null_cannot_be_ignored()
  a_trigger_does_not_switch_a_native_key_off()
  an_upsert_does_not_switch_a_native_key_off()
  nor_does_a_trigger_that_never_runs()
}
