// What SQLite needs around the statements of an upgrade. It keeps the rows of the tables that are
// made anew, makes the checks that SQLite doesn't, and undoes everything if a step fails.

import ./changes { UpgradeProblem }
import ./copies { copy_rows, split_copied }
import ./dialect { Dialect }
import ./difference { difference }
import ./guards {
  refuse_stranded_keys, refuse_dependents, refuse_other_columns, refuse_keys_on, refuse_orphans,
  refuse_missing_table,
}
import ./matching { Kept }
import ./parts { Part, names_where }
import ./steps { Guard, Step, all_or_nothing }
import ./upgrader { Upgrader }

type SqliteUpgrader {
  dialect: read Dialect,
  upgrader: Upgrader,
  copied: [Kept],
  steps: List<Step> = [],
}

// Something has to be installed.
pub fn sqlite_statements(
  installed: [Part],
  wanted: [Part],
  kept: [Kept],
  dialect: Dialect,
) -> List<Text> fails UpgradeProblem {
  (staying, copied) = split_copied(kept, installed, wanted, dialect)
  parts = difference(installed, wanted, staying, dialect)
  var script = SqliteUpgrader {
    dialect,
    upgrader: Upgrader(installed, wanted, kept, dialect),
    copied,
  }

  script.check_database(installed, wanted, parts.stale)
  restore = script.save_rows()
  script.add_changes(script.upgrader.change_tables(parts, staying))
  script.steps.append(restore)
  script.check_keys(wanted, parts.missing)
  script.add_changes(script.upgrader.link_tables(parts))

  match script.steps {
    [] => []
    // A single statement is all or nothing already.
    [:change(sql)] => [sql]
    else => {
      name = script.upgrader.temporary_name(installed[0].table, "tmp_upgrade")
      all_or_nothing(script.steps, name, dialect)
    }
  }
}

fn SqliteUpgrader.add_changes(edit self, take statements: List<Text>) {
  for sql in take statements { @steps.push(:change(sql)) }
}

// SQLite drops a table whatever it holds and whatever relies on it, so the script looks first.
fn SqliteUpgrader.check_database(edit self, installed: [Part], wanted: [Part], stale: [Part])
    fails UpgradeProblem {
  dropped = names_where(stale, part => part.kind == :table)
  name = @upgrader.temporary_name(dropped.first() else return, "tmp_as_described")
  var tests: List<Text> = if @copied.is_empty() { [] } else { [refuse_keys_on(@dialect)] }
  tests.append(dropped.map(table => refuse_missing_table(table, @dialect)))
  tests.append(@copied.map(table => refuse_other_columns(table.installed, @dialect)))
  tests.push(refuse_dependents(dropped, @copied, installed, name, @dialect))
  if refuse_stranded_keys(installed, wanted, @dialect) is some(test) { tests.push(test) }
  @steps.push(:guard(Guard { name, tests }))
}

// Returns the steps that put the rows back.
fn SqliteUpgrader.save_rows(edit self) -> List<Step> fails UpgradeProblem {
  var restore = List<Step>()
  for table in @copied {
    spare = @upgrader.temporary_name(table.installed.name, "tmp_upgrade_{table.wanted.name}")
    rows = copy_rows(table, spare, @dialect)
    @steps.append(rows.save)
    restore.append(rows.restore)
  }

  restore
}

// Nothing checks the rows against a key when they're copied, or when the key's triggers are made.
fn SqliteUpgrader.check_keys(edit self, wanted: [Part], missing: [Part]) fails UpgradeProblem {
  copies = Set.of(@copied.map(table => copy table.wanted.name))
  emulated = Set.of(names_where(missing, part => part.kind is :emulated_key(_)))
  keys = wanted.filter(part => {
    part.foreign_key() is some(key)
      and @upgrader.installed_names.has(part.table)
      and (copies.has(part.table) or copies.has(key.target) or emulated.has(part.name))
  })

  first = copy @upgrader.installed_names[(keys.first() else return).table]
  name = @upgrader.temporary_name(first, "tmp_no_orphans")
  @steps.push(:guard(Guard { name, tests: refuse_orphans(keys, @dialect) }))
}
