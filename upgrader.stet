// Puts the statements of an upgrade in order.

import ./alter { drop_part, make_part, rename_part, rename_table }
import ./alter_columns { alter_columns }
import ./alterations { Alteration }
import ./changes { UpgradeProblem }
import ./dialect { Dialect }
import ./difference { difference }
import ./matching { Kept }
import ./names { Names, name_key }
import ./parts { Part }
import ./scripts { Script }

type Upgrader {
  dialect: read Dialect,
  // The installed name of each kept table, by its wanted one.
  installed_names: Map<Text, Text>,
  // For what's only named while the script runs.
  names: Names,
  statements: List<Text> = [],
}

// All that's stale is dropped before anything is made, since its name may be wanted. Links go first
// and come last, and the rest follows the creation scripts, so that what's referred to exists.
pub fn write_upgrade(installed: [Part], wanted: [Part], kept: [Kept], dialect: Dialect) -> Script
    fails UpgradeProblem {
  parts = difference(installed, wanted, kept, dialect)
  var upgrader = Upgrader {
    dialect,
    installed_names: Map.of(kept, table => (copy table.wanted.name, copy table.installed.name)),
    names: Names(dialect.max_name_bytes, names_in_use(installed, wanted, kept)),
  }

  upgrader.drop_parts(parts.stale.filter(part => part.is_link()))
  upgrader.drop_parts(parts.stale.filter(part => not part.is_link()))
  upgrader.rename(kept, parts.renamed, installed)
  for table in kept {
    upgrader.statements.append(alter_columns(table, dialect, edit upgrader.names))
  }

  upgrader.make_parts(parts.missing.filter(part => not part.is_link()))
  upgrader.make_parts(parts.missing.filter(part => part.is_link()))
  Script { statements: upgrader.statements }
}

fn names_in_use(installed: [Part], wanted: [Part], kept: [Kept]) -> List<Text> {
  columns = kept.flat_map(table => table.installed.columns + table.wanted.columns)
  installed.map(part => copy part.name)
    + wanted.map(part => copy part.name)
    + columns.map(column => copy column.name)
}

fn Upgrader.drop_parts(edit self, parts: [Part]) fails UpgradeProblem {
  for part in reverse parts {
    statement = drop_part(part, @dialect) catch change { fail unsupported(part.table, change) }
    if statement is some(sql) { @statements.push(sql) }
  }
}

// A table may want a part's name, and a part may want a table's or another part's. So the parts go
// first, and one whose new name is installed has a temporary one until the rest are done.
fn Upgrader.rename(edit self, tables: [Kept], parts: [(Part, Part)], installed: [Part])
    fails UpgradeProblem {
  taken = Set.of(installed.map(part => name_key(part.name)))
  var last_steps = List<Text>()
  for (before, after) in parts {
    is_free = not taken.has(name_key(after.name))
    name = if is_free { copy after.name } else { @temporary_name(before.table, "tmp_{after.name}") }
    {
      @statements.push(rename_part(before, name, @dialect))
      if not is_free {
        last_steps.push(rename_part(Part { ..after, name }, after.name, @dialect))
      }
    } catch change {
      fail unsupported(before.table, change)
    }
  }

  for Kept { installed: before, wanted: after, .. } in tables {
    if before.name == after.name { continue }
    sql = rename_table(before.name, after.name, @dialect) catch change {
      fail unsupported(before.name, change)
    }

    @statements.push(sql)
  }

  @statements.append(last_steps)
}

fn Upgrader.make_parts(edit self, parts: [Part]) fails UpgradeProblem {
  for part in parts {
    statement = make_part(part, @dialect) catch change {
      fail unsupported(@installed_names.get(part.table) else part.table, change)
    }

    if statement is some(sql) { @statements.push(sql) }
  }
}

// A failure names the table.
fn Upgrader.temporary_name(edit self, table: Str, wanted: Str) -> Text fails UpgradeProblem {
  @names.invent(wanted) else fail UpgradeProblem { table, reason: :out_of_names }
}

fn unsupported(table: Str, change: Alteration) -> UpgradeProblem {
  UpgradeProblem { table, reason: :unsupported(change) }
}
