// Checks in a real SQLite that the removal script works with foreign keys off, on rows that it
// couldn't remove with them on.

import tabledef { Column, ForeignKey, Table }
import ./session { expect_session }

// Deleting the root would set its child's parent to null, which the check refuses.
const nodes = Table {
  name: "nodes",
  columns: [Column("id", :int64), Column("parent", :int64, is_nullable: true)],
  primary_key: ["id"],
  foreign_keys: [ForeignKey { columns: ["parent"], target: "nodes", on_delete: :set_null }],
  checks: [:any_of([:compare("id", :equal, :integer(1)), :negated(:is_null("parent"))])],
}

fn main() {
  statements = """
    INSERT INTO nodes VALUES (1, NULL), (2, 1);
    DELETE FROM nodes;
    SELECT count(*) FROM nodes;
    PRAGMA foreign_keys = OFF;
    """

  expect_session([nodes], statements, ["2"], ["CHECK"])
}
