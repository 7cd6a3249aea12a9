// Writes the script of an upgrade, in SQLite's way or in that of the other dialects.

import ./changes { UpgradeProblem }
import ./copies { copy_rows }
import ./dialect { Dialect }
import ./difference { difference }
import ./matching { Kept }
import ./parts { Part }
import ./scripts { Script }
import ./sqlite_upgrade { sqlite_statements }
import ./upgrader { Upgrader }

pub fn write_upgrade(installed: [Part], wanted: [Part], kept: [Kept], dialect: Dialect) -> Script
    fails UpgradeProblem {
  // A kept table is dropped only where tables are copied, and only once its rows have been saved.
  claim before Upgrader.drop_parts(_, dropped) {
    every part in dropped {
      every table in kept {
        if part.kind == :table and part.table == table.installed.name {
          dialect.alterations.copies_tables and copy_rows(kept: table) called
        }
      }
    }
  }

  // With nothing installed, even SQLite has nothing to lose.
  if dialect.is_sqlite() and not installed.is_empty() {
    return Script { statements: sqlite_statements(installed, wanted, kept, dialect) }
  }

  parts = difference(installed, wanted, kept, dialect)
  var upgrader = Upgrader(installed, wanted, kept, dialect)
  changes = upgrader.change_tables(parts, kept)
  Script { statements: changes + upgrader.link_tables(parts) }
}
