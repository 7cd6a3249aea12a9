// Puts the statements of an upgrade in order, for any dialect.

import ./alter { drop_part, make_part, rename_part, rename_table }
import ./alter_columns { alter_columns }
import ./alterations { Alteration }
import ./changes { UpgradeProblem }
import ./dialect { Dialect }
import ./difference { Difference }
import ./matching { Kept }
import ./names { Names, name_key }
import ./parts { Part }

pub type Upgrader {
  dialect: read Dialect,
  installed: [Part],
  // The installed name of each kept table, by its wanted one.
  pub readonly installed_names: Map<Text, Text>,
  // For what's only named while the script runs.
  names: Names,
}

pub fn Upgrader.new(installed: [Part], wanted: [Part], kept: [Kept], dialect: Dialect) -> Upgrader {
  Upgrader {
    dialect,
    installed,
    installed_names: Map.of(kept, table => (copy table.wanted.name, copy table.installed.name)),
    names: Names(dialect.max_name_bytes, names_in_use(installed, wanted, kept)),
  }
}

// The first half of an upgrade, which gives each kept table its wanted name and columns. All that's
// stale is dropped before anything is made, since its name may be wanted. Links go first, and the
// rest follows the creation scripts, so that what's referred to exists.
pub fn Upgrader.change_tables(edit self, parts: Difference, staying: [Kept]) -> List<Text>
    fails UpgradeProblem {
  stand_ins = @stand_in_indexes(parts.stale, staying)
  var statements = @make_parts(stand_ins)
  statements.append(@drop_parts(parts.stale.filter(part => part.is_link())))
  statements.append(@drop_parts(stand_ins))
  statements.append(@drop_parts(parts.stale.filter(part => not part.is_link())))

  statements.append(@rename(staying, parts.renamed))
  for table in staying {
    statements.append(alter_columns(table, @dialect, edit @names))
  }

  statements.append(@make_parts(parts.missing.filter(part => not @comes_last(part))))
  statements
}

// The second half, which makes the links, now that all they refer to is there.
pub fn Upgrader.link_tables(self, parts: Difference) -> List<Text> fails UpgradeProblem {
  @make_parts(parts.missing.filter(part => @comes_last(part)))
}

// A new table makes its own foreign keys, so where their order counts, it takes its turn among
// them.
fn Upgrader.comes_last(self, part: Part) -> Bool {
  part.is_link()
    or (@dialect.alterations.runs_keys_in_order and not @installed_names.has(part.table))
}

fn names_in_use(installed: [Part], wanted: [Part], kept: [Kept]) -> List<Text> {
  columns = kept.flat_map(table => table.installed.columns + table.wanted.columns)
  installed.map(part => copy part.name)
    + wanted.map(part => copy part.name)
    + columns.map(column => copy column.name)
}

// If MySQL made an index for a foreign key, that outlasts the key, and a script can't ask whether
// it did. But it drops such an index once there's another on those columns. So this returns one for
// each stale key, to be made before the keys are dropped, and dropped after them.
fn Upgrader.stand_in_indexes(edit self, stale: [Part], staying: [Kept]) -> List<Part>
    fails UpgradeProblem {
  claim if succeeds { result.all(part => part.kind == :index) }

  if not @dialect.alterations.indexes_foreign_keys { return [] }
  tables = Set.of(staying.map(table => copy table.installed.name))
  var indexes = List<Part>()
  for key in stale {
    if key.kind is not :foreign_key(_) or not tables.has(key.table) { continue }
    name = @temporary_name(key.table, "tmp_{key.name}")
    definition = "({@dialect.quote_names(key.columns)})"
    indexes.push(Part { table: key.table, name, kind: :index, definition })
  }

  indexes
}

fn Upgrader.drop_parts(self, parts: [Part]) -> List<Text> fails UpgradeProblem {
  var statements = List<Text>()
  for part in reverse parts {
    statement = drop_part(part, @dialect) catch change { fail unsupported(part.table, change) }
    if statement is some(sql) { statements.push(sql) }
  }

  statements
}

// A table may want a part's name, and a part may want a table's or another part's. So the parts go
// first, and one whose new name is installed has a temporary one until the rest are done.
fn Upgrader.rename(edit self, tables: [Kept], parts: [(Part, Part)]) -> List<Text>
    fails UpgradeProblem {
  taken = Set.of(@installed.map(part => name_key(part.name)))
  var statements = List<Text>(), last = List<Text>()
  for (before, after) in parts {
    is_free = not taken.has(name_key(after.name))
    name = if is_free { copy after.name } else { @temporary_name(before.table, "tmp_{after.name}") }
    {
      statements.push(rename_part(before, name, @dialect))
      if not is_free {
        last.push(
          rename_part(Part { table: after.table, name, kind: after.kind }, after.name, @dialect)
        )
      }
    } catch change {
      fail unsupported(before.table, change)
    }
  }

  for Kept { installed: before, wanted: after, .. } in tables {
    if before.name == after.name { continue }
    sql = rename_table(before.name, after.name, @dialect) catch change {
      fail unsupported(before.name, change)
    }

    statements.push(sql)
  }

  statements + last
}

fn Upgrader.make_parts(self, parts: [Part]) -> List<Text> fails UpgradeProblem {
  parts.filter_map(part => make_part(part, @dialect) catch change {
    fail unsupported(@installed_names.get(part.table) else part.table, change)
  })
}

// A failure names the table.
pub fn Upgrader.temporary_name(edit self, table: Str, wanted: Str) -> Text fails UpgradeProblem {
  @names.invent(wanted) else fail UpgradeProblem { table, reason: :out_of_names }
}

fn unsupported(table: Str, change: Alteration) -> UpgradeProblem {
  UpgradeProblem { table, reason: :unsupported(change) }
}
