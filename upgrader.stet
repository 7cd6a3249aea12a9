// Puts the statements of an upgrade in order.

import ./alter { drop_part, make_part }
import ./alter_columns { alter_columns }
import ./alterations { Alteration }
import ./changes { UpgradeProblem }
import ./dialect { Dialect }
import ./difference { difference }
import ./matching { Kept }
import ./names { Names }
import ./parts { Part }
import ./scripts { Script }

type Upgrader {
  dialect: read Dialect,
  // The installed name of each kept table, by its wanted one.
  installed_names: Map<Text, Text>,
  // For what's only named while the script runs.
  names: Names,
  statements: List<Text> = [],
}

// All that's stale is dropped before anything is made, since its name may be wanted. Links go first
// and come last, and the rest follows the creation scripts, so that what's referred to exists.
pub fn write_upgrade(installed: [Part], wanted: [Part], kept: [Kept], dialect: Dialect) -> Script
    fails UpgradeProblem {
  parts = difference(installed, wanted, kept, dialect)
  var upgrader = Upgrader {
    dialect,
    installed_names: Map.of(kept, table => (copy table.wanted.name, copy table.installed.name)),
    names: Names(dialect.max_name_bytes, names_in_use(installed, wanted, kept)),
  }

  upgrader.drop_parts(parts.stale.filter(part => part.is_link()))
  upgrader.drop_parts(parts.stale.filter(part => not part.is_link()))
  for table in kept {
    name = table.installed.name
    if name != table.wanted.name { fail unsupported(name, :rename_table) }
    upgrader.statements.append(alter_columns(table, dialect, edit upgrader.names))
  }

  upgrader.make_parts(parts.missing.filter(part => not part.is_link()))
  upgrader.make_parts(parts.missing.filter(part => part.is_link()))
  Script { statements: upgrader.statements }
}

fn names_in_use(installed: [Part], wanted: [Part], kept: [Kept]) -> List<Text> {
  columns = kept.flat_map(table => table.installed.columns + table.wanted.columns)
  installed.map(part => copy part.name)
    + wanted.map(part => copy part.name)
    + columns.map(column => copy column.name)
}

fn Upgrader.drop_parts(edit self, parts: [Part]) fails UpgradeProblem {
  for part in reverse parts {
    statement = drop_part(part, @dialect) catch change { fail unsupported(part.table, change) }
    if statement is some(sql) { @statements.push(sql) }
  }
}

fn Upgrader.make_parts(edit self, parts: [Part]) fails UpgradeProblem {
  for part in parts {
    statement = make_part(part, @dialect) catch change {
      fail unsupported(@installed_names.get(part.table) else part.table, change)
    }

    if statement is some(sql) { @statements.push(sql) }
  }
}

fn unsupported(table: Str, change: Alteration) -> UpgradeProblem {
  UpgradeProblem { table, reason: :unsupported(change) }
}
