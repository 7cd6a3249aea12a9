// Changes that once left a row referring to nothing, in a real SQLite.

import tabledef { Column, ForeignKey, Table }
import ./session { expect_session }

const users = Table {
  name: "users",
  columns: [Column("id", :int64), Column("favorite", :int64, is_nullable: true)],
  primary_key: ["id"],
  foreign_keys: [ForeignKey { columns: ["favorite"], target: "profiles" }],
}

// Its foreign key is the one that triggers keep.
const profiles = Table {
  name: "profiles",
  columns: [Column("user_id", :int64)],
  primary_key: ["user_id"],
  foreign_keys: [ForeignKey { columns: ["user_id"], target: "users", on_update: :cascade }],
  checks: [:compare("user_id", :less, :integer(5))],
}

fn a_cascade_cannot_be_ignored() {
  statements = """
    INSERT INTO users (id) VALUES (1);
    INSERT INTO profiles VALUES (1);
    UPDATE OR IGNORE users SET id = 4;
    UPDATE OR IGNORE users SET id = 5;
    SELECT id, user_id FROM users, profiles;
    """

  expect_session([users, profiles], statements, ["4|4"], ["failed: fk_profiles_user_id"])
}

fn main() { a_cascade_cannot_be_ignored() }
