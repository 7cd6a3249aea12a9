import ./changes { ColumnDrop, ColumnRename, TableRename }

fn table_of(name: Str, columns: [Text] = ["c"]) -> Table {
  Table { name, columns: columns.map(column => Column(column, :int32, is_nullable: true)) }
}

fn refusal(installed: [Table], wanted: [Table], changes: Changes = Changes {}) -> UpgradeProblem? {
  _ = match_tables(installed, wanted, changes) catch problem { return problem }
  none
}

// Names go from `installed` to `wanted`. An entry of `listed` with no new name is a drop.
data Case { installed: List<Text>, wanted: List<Text>, listed: List<(Text, Text?)> = [] }

// Each has the name that's at fault.
const refused: List<(Case, Text, UpgradeReason)> = [
  (Case { installed: ["a", "b"], wanted: ["a"] }, "b", :not_listed),
  (Case { installed: ["a"], wanted: ["A"] }, "a", :not_listed),
  (Case { installed: ["a"], wanted: ["a"], listed: [("A", none)] }, "A", :not_installed),
  (Case { installed: ["a"], wanted: ["a", "c"], listed: [("b", "c")] }, "b", :not_installed),
  (Case { installed: ["a"], wanted: ["a"], listed: [("a", none)] }, "a", :still_wanted),
  (Case { installed: ["a"], wanted: ["a", "b"], listed: [("a", "b")] }, "a", :still_wanted),
  (
    Case { installed: ["a"], wanted: ["b"], listed: [("a", none), ("a", none)] },
    "a",
    :listed_twice,
  ),
  (Case { installed: ["a"], wanted: ["b"], listed: [("a", "b"), ("a", none)] }, "a", :listed_twice),
  (
    Case { installed: ["a"], wanted: ["b", "c"], listed: [("a", "b"), ("a", "c")] },
    "a",
    :listed_twice,
  ),
  (Case { installed: ["a"], wanted: ["b"], listed: [("a", "B")] }, "a", :new_name_not_wanted("B")),
  (
    Case { installed: ["a", "b"], wanted: ["c"], listed: [("a", "c"), ("b", "c")] },
    "b",
    :new_name_listed_twice("c"),
  ),
  (
    Case { installed: ["a", "b"], wanted: ["b"], listed: [("a", "b")] },
    "a",
    :new_name_installed("b"),
  ),
  (Case { installed: ["a"], wanted: ["A"], listed: [("a", "A")] }, "a", :new_name_installed("A")),
  (
    Case { installed: ["a", "é"], wanted: ["É"], listed: [("a", "É"), ("é", none)] },
    "a",
    :new_name_installed("É"),
  ),
]

test "a table that's wrongly listed, or left out, is refused" {
  (case, table, reason) = each(refused)
  changes = Changes {
    renamed_tables: case.listed.filter_map(((from, to)) => TableRename { from, to: try to }),
    dropped_tables: case.listed.filter(it => it.1 is none).map(it => copy it.0),
  }

  expect refusal(
    case.installed.map(it => table_of(it)),
    case.wanted.map(it => table_of(it)),
    changes,
  ) == UpgradeProblem { table, reason }
}

test "a column that's wrongly listed, or left out, is refused" {
  (case, column, reason) = each(refused)
  changes = Changes {
    renamed_columns: case.listed.filter_map(((from, to)) => ColumnRename {
      table: "t",
      from,
      to: try to,
    }),
    dropped_columns: case.listed
      .filter(it => it.1 is none)
      .map(it => ColumnDrop { table: "t", column: it.0 }),
  }

  expect refusal([table_of("t", case.installed)], [table_of("t", case.wanted)], changes)
    == UpgradeProblem { table: "t", column, reason }
}

test "a renamed table's columns are listed under its installed name" {
  (installed, wanted) = ([table_of("t", ["a", "b", "c"])], [table_of("u", ["B", "c", "d"])])
  var changes = Changes {
    renamed_tables: [TableRename { from: "t", to: "u" }],
    renamed_columns: [ColumnRename { table: "t", from: "a", to: "d" }],
    dropped_columns: [ColumnDrop { table: "t", column: "b" }],
  }

  [kept] = match_tables(installed, wanted, changes) else panic("one table is kept")
  expect kept.wanted.name == "u" and kept.positions == [2, none, 1]
  expect kept.new_columns().map(column => copy column.name) == ["B"]

  changes.dropped_columns[0].table = "u"
  expect refusal(installed, wanted, changes)
    == UpgradeProblem { table: "u", column: "b", reason: :not_installed }
}

test "a dropped table's column can be dropped, but not renamed" {
  var changes = Changes {
    dropped_tables: ["t"],
    dropped_columns: [ColumnDrop { table: "t", column: "c" }],
  }

  expect refusal([table_of("t", ["c", "d"])], [], changes) is none

  changes.renamed_columns.push(ColumnRename { table: "t", from: "d", to: "e" })
  expect refusal([table_of("t", ["c", "d"])], [], changes)?.reason == :new_name_not_wanted("e")
}

fn keyed(key: [Text]) -> Table {
  Table { name: "t", columns: [Column("a", :int32), Column("b", :int32)], primary_key: key }
}

test "a primary key can't gain, lose or reorder its columns" {
  keys: List<List<Text>> = [[], ["a"], ["b"], ["a", "b"], ["b", "a"]]
  (before, after) = (each(keys), each(keys))
  expected: UpgradeReason? = if before == after { none } else { :changed_primary_key }
  expect refusal([keyed(before)], [keyed(after)])?.reason == expected
}

test "a primary key's column can be renamed and widened, but not replaced" {
  wanted = Table {
    ..keyed(["c"]),
    columns: [Column("c", :int64, default: :value(:integer(1))), Column("b", :int32)],
  }

  renamed = Changes { renamed_columns: [ColumnRename { table: "t", from: "a", to: "c" }] }
  dropped = Changes { dropped_columns: [ColumnDrop { table: "t", column: "a" }] }
  expect refusal([keyed(["a"])], [wanted], renamed) is none
  expect refusal([keyed(["a"])], [wanted], dropped)
    == UpgradeProblem { table: "t", column: "a", reason: :changed_primary_key }
}

test "an identity can't be added or removed" {
  var numbered = keyed(["a"])
  numbered.columns[0].default = :identity
  problem = UpgradeProblem { table: "t", column: "a", reason: :changed_identity }
  expect refusal([keyed(["a"])], [numbered]) == problem
  expect refusal([numbered], [keyed(["a"])]) == problem
}

test "only a kept table's new column has to be nullable or have a default" {
  var wanted = keyed([])
  wanted.columns.push(Column("c", :text))
  expect refusal([], [wanted]) is none
  problem = refusal([keyed([])], [wanted]) else panic("it's refused")
  expect "{problem}"
    == "table t, column c: it's new and required, so existing rows need it to have a default"
}
