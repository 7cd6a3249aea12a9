// PostgreSQL runs the foreign keys to a table in the order that they were made. A cascade that runs
// first can remove a row that another key would have refused the delete for.

import tabledef { Action, Changes, Column, ColumnRename, ForeignKey, Table }
import ./steps { Step }
import ./upgrades { Trial, is_refused, selects }

const id = Column("id", :int64, default: :identity)

fn key(column: Text, on_delete: Action = :no_action) -> ForeignKey {
  ForeignKey { columns: [column], target: "users", on_delete }
}

fn blog(writer: Str, editor: Str, foreign_keys: [ForeignKey]) -> List<Table> {
  [
    Table { name: "users", columns: [id], primary_key: ["id"] },
    Table {
      name: "posts",
      columns: [id, Column(writer, :int64), Column(editor, :int64)],
      primary_key: ["id"],
      foreign_keys,
    },
  ]
}

fn renaming(from: Text, to: Text) -> Changes {
  Changes { renamed_columns: [ColumnRename { table: "posts", from, to }] }
}

pub fn trials() -> List<Trial> {
  accepted = Trial {
    installed: blog("writer", "editor", [key("writer", :cascade), key("editor")]),
    wanted: blog("author", "editor", [key("author", :cascade), key("editor")]),
    changes: renaming("writer", "author"),
    rows: ["INSERT INTO users VALUES (1)", "INSERT INTO posts VALUES (1, 1, 1)"],
    then: [Step { sql: "DELETE FROM users" }, selects("SELECT '' || id FROM posts", [])],
  }

  reversed = blog("writer", "editor", [key("editor"), key("writer", :cascade)])
  refused = Trial {
    installed: reversed,
    wanted: reversed,
    rows: accepted.rows,
    then: [is_refused("DELETE FROM users", :orphan)],
  }

  [
    accepted,
    Trial {
      ..accepted,
      installed: blog("writer", "editor", [key("editor")]),
      wanted: accepted.installed,
      changes: Changes {},
    },
    refused,
    Trial {
      ..refused,
      wanted: blog("writer", "checker", [key("checker"), key("writer", :cascade)]),
      changes: renaming("editor", "checker"),
    },
  ]
}
