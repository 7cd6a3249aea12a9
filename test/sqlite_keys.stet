// Checks in a real SQLite that a primary key is numbered only if it's an identity.

import tabledef { Column, Default, ForeignKey, Table, Type }
import ./session { expect_session }

const users = Table {
  name: "users",
  columns: [Column("id", :int64, default: :identity), Column("name", :text)],
  primary_key: ["id"],
}

const profiles = Table {
  name: "profiles",
  columns: [Column("user_id", :int64), Column("bio", :text)],
  primary_key: ["user_id"],
  foreign_keys: [ForeignKey { columns: ["user_id"], target: "users" }],
}

const add_users = "INSERT INTO users (name) VALUES ('ann'), ('bob');"

fn only_key(type: Type, default: Default? = none) -> Table {
  Table { name: "t", columns: [Column("id", type, default: default)], primary_key: ["id"] }
}

fn a_profile_needs_its_user() {
  statements = """
    {add_users}
    INSERT INTO profiles VALUES (NULL, 'null');
    INSERT INTO profiles (bio) VALUES ('left out');
    SELECT * FROM users;
    SELECT * FROM profiles;
    """

  expect_session([users, profiles], statements, ["1|ann", "2|bob"], ["NOT NULL", "NOT NULL"])
}

fn a_profile_has_a_user_of_its_own() {
  statements = """
    {add_users}
    INSERT INTO profiles VALUES (2, 'first');
    INSERT INTO profiles VALUES (2, 'second');
    INSERT INTO profiles VALUES (3, 'nobody');
    SELECT * FROM profiles;
    """

  expect_session([users, profiles], statements, ["2|first"], ["UNIQUE", "FOREIGN KEY"])
}

// The users refer back to the profiles, so the profiles' foreign key is postponed.
fn a_key_that_triggers_keep_is_no_different() {
  with_favorites = Table {
    ..users,
    columns: users.columns + [Column("favorite", :int64, is_nullable: true)],
    foreign_keys: [ForeignKey { columns: ["favorite"], target: "profiles" }],
  }

  statements = """
    {add_users}
    INSERT INTO profiles VALUES (NULL, 'null');
    INSERT INTO profiles VALUES (2, 'first');
    INSERT INTO profiles VALUES (3, 'nobody');
    UPDATE users SET favorite = 2;
    SELECT * FROM profiles;
    """

  refusals: List<Text> = ["NOT NULL", "FOREIGN KEY constraint failed: fk_profiles_user_id"]
  expect_session([with_favorites, profiles], statements, ["2|first"], refusals)
}

fn a_key_gets_its_default() {
  settings = Table {
    name: "settings",
    columns: [Column("id", :int32, default: :value(:integer(7))), Column("v", :text)],
    primary_key: ["id"],
  }

  statements = """
    INSERT INTO settings (v) VALUES ('a');
    INSERT INTO settings (v) VALUES ('b');
    SELECT * FROM settings;
    """

  expect_session([settings], statements, ["7|a"], ["UNIQUE"])

  flags = only_key(:boolean, :value(:boolean(false)))
  expect_session([flags], "INSERT INTO t DEFAULT VALUES; SELECT * FROM t;", ["0"])
}

fn a_key_refuses_a_null() {
  for type in [Type.int16, Type.decimal(9, 0)] {
    statements = "INSERT INTO t VALUES (NULL);\nSELECT * FROM t;"
    expect_session([only_key(type)], statements, [], ["NOT NULL"])
  }
}

fn a_key_holds_every_integer_and_no_text() {
  statements = """
    INSERT INTO t VALUES (9223372036854775807), (-9223372036854775808);
    INSERT INTO t VALUES ('one');
    SELECT * FROM t ORDER BY id;
    """

  rows: List<Text> = ["-9223372036854775808", "9223372036854775807"]
  expect_session([only_key(:int64)], statements, rows, ["cannot store TEXT"])
}

fn main() {
  a_profile_needs_its_user()
  a_profile_has_a_user_of_its_own()
  a_key_that_triggers_keep_is_no_different()
  a_key_gets_its_default()
  a_key_refuses_a_null()
  a_key_holds_every_integer_and_no_text()
}
