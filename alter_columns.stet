// Changes the columns of a table that stays where it is.

import ./alter { alter }
import ./alterations { Alteration }
import ./changes { UpgradeProblem }
import ./columns { WrittenColumn }
import ./dialect { Dialect }
import ./matching { Kept }
import ./names { Names }
import ./schema { Column }

type ColumnWriter { kept: read Kept, dialect: read Dialect, changes: List<Text> = [] }

// The table has to have its wanted name already. A column goes before another comes, since their
// names may differ only in case.
pub fn alter_columns(kept: Kept, dialect: Dialect, edit names: Names) -> List<Text>
    fails UpgradeProblem {
  var writer = ColumnWriter { kept, dialect }
  pairs = kept.pairs()

  // Few databases can drop a table's last column, so one holds the rows while the rest are
  // replaced.
  var holder: Column? = none
  if pairs.is_empty() {
    name = names.invent("tmp")
      else fail UpgradeProblem { table: kept.installed.name, reason: :out_of_names }
    holder = Column(name, kept.wanted.columns[0].type, is_nullable: true)
  }

  if holder is some(column) { writer.add(column, kept.wanted.columns[0].name) }
  for at, column in kept.installed.columns {
    if kept.positions[at] is none { writer.drop(column.name) }
  }

  for (before, after) in pairs {
    writer.change(before, after) catch change { fail writer.unsupported(before.name, change) }
  }

  for column in kept.new_columns() { writer.add(column, column.name) }
  if holder is some(column) { writer.drop(column.name) }
  writer.changes.map(change => alter(kept.wanted.name, change, dialect))
}

// Whether the checks and foreign keys on a column have to be dropped while it changes. PostgreSQL
// would keep them, but with conversions to the old type. MySQL may refuse to redefine the column.
pub fn disturbs_constraints(kept: Kept, before: Column, after: Column, dialect: Dialect) -> Bool {
  from = WrittenColumn(kept.installed, before, dialect)
  to = WrittenColumn(kept.wanted, after, dialect)
  if dialect.alterations.redefine_column is none {
    from.type != to.type
  } else {
    from.differs_from(to)
  }
}

// A failure names the `declared` column.
fn ColumnWriter.add(edit self, column: Column, declared: Str) fails UpgradeProblem {
  words = @dialect.alterations.add_column else fail @unsupported(declared, :add_column)
  @changes.push("{words} {WrittenColumn(@kept.wanted, column, @dialect).definition}")
}

fn ColumnWriter.drop(edit self, name: Str) fails UpgradeProblem {
  words = @dialect.alterations.drop_column else fail @unsupported(name, :drop_column)
  @changes.push("{words} {@dialect.quote_name(name)}")
}

fn ColumnWriter.change(edit self, before: Column, after: Column) fails Alteration {
  can = @dialect.alterations
  name = @dialect.quote_name(after.name)
  if before.name != after.name {
    words = can.rename_column else fail :rename_column
    @changes.push("{words} {@dialect.quote_name(before.name)} TO {name}")
  }

  from = WrittenColumn(@kept.installed, before, @dialect)
  to = WrittenColumn(@kept.wanted, after, @dialect)
  if can.redefine_column is some(words) {
    if from.differs_from(to) { @changes.push("{words} {to.definition}") }
    return
  }

  if from.type != to.type {
    @changes.push("ALTER COLUMN {name} {can.set_type else fail :change_type} {to.type}")
  }

  // A default that's left alone would keep its old type.
  if from.default != to.default or (from.type != to.type and to.default is not none) {
    if not can.can_set_default { fail :change_default }
    change: Text = if to.default is some(value) { "SET DEFAULT {value}" } else { "DROP DEFAULT" }
    @changes.push("ALTER COLUMN {name} {change}")
  }

  if before.is_nullable != after.is_nullable {
    if not can.can_set_not_null { fail :change_nullability }
    @changes.push("ALTER COLUMN {name} {if after.is_nullable { "DROP" } else { "SET" }} NOT NULL")
  }
}

fn ColumnWriter.unsupported(self, column: Str, change: Alteration) -> UpgradeProblem {
  UpgradeProblem { table: @kept.installed.name, column, reason: :unsupported(change) }
}
