// Puts the statements of an upgrade in order.

import ./alter { drop_part, make_part, rename_part, rename_table }
import ./alter_columns { alter_columns }
import ./alterations { Alteration }
import ./changes { UpgradeProblem }
import ./copies { copy_rows, split_copied }
import ./dialect { Dialect }
import ./difference { difference }
import ./guards {
  refuse_children, refuse_dependents, require_columns, require_keys_off, require_parents,
  require_table,
}
import ./matching { Kept }
import ./names { Names, name_key }
import ./parts { Part }
import ./scripts { Script }
import ./steps { Guard, Step, all_or_nothing, plain_statements }

type Upgrader {
  dialect: read Dialect,
  // The installed name of each kept table, by its wanted one.
  installed_names: Map<Text, Text>,
  // For what's only named while the script runs.
  names: Names,
  steps: List<Step> = [],
}

// All that's stale is dropped before anything is made, since its name may be wanted. Links go first
// and come last, and the rest follows the creation scripts, so that what's referred to exists.
pub fn write_upgrade(installed: [Part], wanted: [Part], kept: [Kept], dialect: Dialect) -> Script
    fails UpgradeProblem {
  // A kept table is dropped only where tables are copied, and only once its rows have been saved.
  claim before Upgrader.drop_parts(_, dropped) {
    every part in dropped {
      every table in kept {
        if part.kind == :table and part.table == table.installed.name {
          dialect.alterations.copies_tables and copy_rows(kept: table) called
        }
      }
    }
  }

  (staying, copied) = split_copied(kept, installed, wanted, dialect)
  parts = difference(installed, wanted, staying, dialect)
  var upgrader = Upgrader {
    dialect,
    installed_names: Map.of(kept, table => (copy table.wanted.name, copy table.installed.name)),
    names: Names(dialect.max_name_bytes, names_in_use(installed, wanted, kept)),
  }

  upgrader.check_database(installed, wanted, parts.stale, copied)
  restore = upgrader.save_rows(copied)
  stand_ins = upgrader.replace_own_indexes(parts.stale, staying)
  upgrader.drop_parts(parts.stale.filter(part => part.is_link()))
  upgrader.drop_parts(stand_ins)
  upgrader.drop_parts(parts.stale.filter(part => not part.is_link()))

  upgrader.rename(staying, parts.renamed, installed)
  for table in staying {
    for sql in alter_columns(table, dialect, edit upgrader.names) { upgrader.change(sql) }
  }

  upgrader.make_parts(parts.missing.filter(part => not upgrader.comes_last(part)))
  upgrader.steps.append(restore)
  upgrader.check_keys(wanted, parts.missing, copied)
  upgrader.make_parts(parts.missing.filter(part => upgrader.comes_last(part)))
  Script { statements: upgrader.statements(installed) }
}

// A new table makes its own foreign keys, so where their order counts, it takes its turn among
// them.
fn Upgrader.comes_last(self, part: Part) -> Bool {
  part.is_link()
    or (@dialect.alterations.runs_keys_in_order and not @installed_names.has(part.table))
}

// With nothing installed there's nothing to lose, and a single statement is all or nothing already.
fn Upgrader.statements(edit self, installed: [Part]) -> List<Text> fails UpgradeProblem {
  if not @dialect.is_sqlite() or installed.is_empty() or @steps is [] | [:change(_)] {
    return plain_statements(@steps)
  }

  name = @temporary_name(installed[0].table, "tmp_upgrade")
  all_or_nothing(@steps, name, @dialect)
}

fn names_in_use(installed: [Part], wanted: [Part], kept: [Kept]) -> List<Text> {
  columns = kept.flat_map(table => table.installed.columns + table.wanted.columns)
  installed.map(part => copy part.name)
    + wanted.map(part => copy part.name)
    + columns.map(column => copy column.name)
}

// SQLite drops a table whatever it holds and whatever relies on it, so the script looks first.
fn Upgrader.check_database(
  edit self,
  installed: [Part],
  wanted: [Part],
  stale: [Part],
  copied: [Kept],
) fails UpgradeProblem {
  if not @dialect.is_sqlite() { return }
  dropped = stale.filter(part => part.kind == :table).map(part => copy part.name)
  name = @temporary_name(dropped.first() else return, "tmp_as_described")
  var tests: List<Text> = if copied.is_empty() { [] } else { [require_keys_off(@dialect)] }
  tests.append(dropped.map(table => require_table(table, @dialect)))
  tests.append(copied.map(table => require_columns(table.installed, @dialect)))
  tests.push(refuse_dependents(dropped, copied, installed, name, @dialect))
  if refuse_children(installed, wanted, @dialect) is some(test) { tests.push(test) }
  @steps.push(:guard(Guard { name, tests }))
}

// Returns the steps that put the rows back.
fn Upgrader.save_rows(edit self, copied: [Kept]) -> List<Step> fails UpgradeProblem {
  var restore = List<Step>()
  for table in copied {
    spare = @temporary_name(table.installed.name, "tmp_upgrade_{table.wanted.name}")
    rows = copy_rows(table, spare, @dialect)
    @steps.append(rows.save)
    restore.append(rows.restore)
  }

  restore
}

// A database checks the rows itself when ALTER TABLE adds a key, but not for triggers or a copy.
fn Upgrader.check_keys(edit self, wanted: [Part], missing: [Part], copied: [Kept])
    fails UpgradeProblem {
  copies = Set.of(copied.map(table => copy table.wanted.name))
  emulated =
    Set.of(missing.filter(part => part.kind is :emulated_key(_)).map(part => copy part.name))
  keys = wanted.filter(part => {
    part.foreign_key() is some(key)
      and @installed_names.has(part.table)
      and (copies.has(part.table) or copies.has(key.target) or emulated.has(part.name))
  })

  first = copy @installed_names[(keys.first() else return).table]
  name = @temporary_name(first, "tmp_no_orphans")
  @steps.push(:guard(Guard { name, tests: require_parents(keys, @dialect) }))
}

// If MySQL made an index for a foreign key, that outlasts the key, and a script can't ask whether
// it did. But it drops such an index once there's another on those columns. So this makes one for
// each stale key, and returns them to be dropped after the keys.
fn Upgrader.replace_own_indexes(edit self, stale: [Part], staying: [Kept]) -> List<Part>
    fails UpgradeProblem {
  claim if succeeds { result.all(part => part.kind == :index) }

  if not @dialect.alterations.indexes_foreign_keys { return [] }
  tables = Set.of(staying.map(table => copy table.installed.name))
  var indexes = List<Part>()
  for key in stale {
    if key.kind is not :foreign_key(_) or not tables.has(key.table) { continue }
    name = @temporary_name(key.table, "tmp_{key.name}")
    on = "{@dialect.quote_name(key.table)} ({@dialect.quote_names(key.columns)})"
    @change("CREATE INDEX {@dialect.quote_name(name)} ON {on}")
    indexes.push(Part { table: key.table, name, kind: :index })
  }

  indexes
}

fn Upgrader.drop_parts(edit self, parts: [Part]) fails UpgradeProblem {
  for part in reverse parts {
    statement = drop_part(part, @dialect) catch change { fail unsupported(part.table, change) }
    if statement is some(sql) { @change(sql) }
  }
}

// A table may want a part's name, and a part may want a table's or another part's. So the parts go
// first, and one whose new name is installed has a temporary one until the rest are done.
fn Upgrader.rename(edit self, tables: [Kept], parts: [(Part, Part)], installed: [Part])
    fails UpgradeProblem {
  taken = Set.of(installed.map(part => name_key(part.name)))
  var last_steps = List<Text>()
  for (before, after) in parts {
    is_free = not taken.has(name_key(after.name))
    name = if is_free { copy after.name } else { @temporary_name(before.table, "tmp_{after.name}") }
    {
      @change(rename_part(before, name, @dialect))
      if not is_free {
        last_steps.push(
          rename_part(Part { table: after.table, name, kind: after.kind }, after.name, @dialect)
        )
      }
    } catch change {
      fail unsupported(before.table, change)
    }
  }

  for Kept { installed: before, wanted: after, .. } in tables {
    if before.name == after.name { continue }
    sql = rename_table(before.name, after.name, @dialect) catch change {
      fail unsupported(before.name, change)
    }

    @change(sql)
  }

  for sql in last_steps { @change(sql) }
}

fn Upgrader.make_parts(edit self, parts: [Part]) fails UpgradeProblem {
  for part in parts {
    statement = make_part(part, @dialect) catch change {
      fail unsupported(@installed_names.get(part.table) else part.table, change)
    }

    if statement is some(sql) { @change(sql) }
  }
}

fn Upgrader.change(edit self, take sql: Text) { @steps.push(:change(sql)) }

// A failure names the table.
fn Upgrader.temporary_name(edit self, table: Str, wanted: Str) -> Text fails UpgradeProblem {
  @names.invent(wanted) else fail UpgradeProblem { table, reason: :out_of_names }
}

fn unsupported(table: Str, change: Alteration) -> UpgradeProblem {
  UpgradeProblem { table, reason: :unsupported(change) }
}
