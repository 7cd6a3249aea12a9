// Matches the installed tables and columns with the wanted ones, and refuses the changes that could
// lose data. It's the same for every dialect.

import ./changes { Changes, ColumnDrop, ColumnRename, TableRename, UpgradeProblem, UpgradeReason }
import ./names { name_key }
import ./schema { Column, Table }
import ./types { is_as_wide }

// A table that's both installed and wanted. `positions` says where each installed column is among
// the wanted ones, and has none for a column that's dropped.
pub data Kept { installed: Table, wanted: Table, positions: List<Size?> }

// Each installed column that's kept, with what it becomes.
pub fn Kept.pairs(self) -> List<(Column, Column)> {
  claim every at, position in @positions {
    if position is some(to) {
      any pair in result {
        @installed.columns.get(at) == pair.0 and @wanted.columns.get(to) == pair.1
      }
    }
  }

  var pairs = List<(Column, Column)>()
  for at, position in @positions {
    if position is some(to) { pairs.push((@installed.columns[at], @wanted.columns[to])) }
  }

  pairs
}

pub fn Kept.new_columns(self) -> List<Column> {
  taken = Set.of(@pairs().map(pair => copy pair.1.name))
  @wanted.columns.filter(column => not taken.has(column.name))
}

// A name that's listed as renamed, or as dropped if it has no new name.
data Listed { name: Text, new_name: Text? }

// Returns the tables that are kept. Both descriptions have to have passed `validate`.
pub fn match_tables(installed: [Table], wanted: [Table], changes: Changes) -> List<Kept>
    fails UpgradeProblem {
  // Nothing is given up unless it's listed to drop.
  claim if succeeds {
    every table in installed {
      changes.dropped_tables.has(table.name) or any kept in result { kept.installed == table }
    }
  }

  claim if succeeds {
    every kept in result { wanted.has(kept.wanted) and loses_nothing(kept, changes) }
  }

  listed = changes.renamed_tables.map(it => Listed { name: it.from, new_name: it.to })
    + changes.dropped_tables.map(name => Listed { name, new_name: none })
  names = installed.map(table => copy table.name)
  positions = match_names(names, wanted.map(table => copy table.name), listed) catch mismatch {
    fail UpgradeProblem { table: mismatch.name, reason: mismatch.reason }
  }

  lists = column_lists(names, changes)
  var kept = List<Kept>()
  for at, table in installed {
    if positions[at] is some(to) {
      kept.push(keep(table, wanted[to], lists[table.name]))
    } else {
      // Its columns go with it, but any that are listed have to make sense.
      columns = table.columns.map(column => copy column.name)
      _ = read_list(columns, Map(), lists[table.name]) catch mismatch {
        fail mismatch.in_table(table)
      }
    }
  }

  kept
}

// Whether the table and each column that isn't listed to drop go to their own names or their listed
// ones, and each such column to a type that holds all that it did.
pub spec fn loses_nothing(kept: Kept, changes: Changes) -> Bool {
  (from, to) = (kept.installed.name, kept.wanted.name)
  (to == from or changes.renamed_tables.has(TableRename { from, to }))
    and keeps_columns(kept, changes)
}

spec fn keeps_columns(kept: Kept, changes: Changes) -> Bool {
  table = kept.installed.name
  kept.positions.size == kept.installed.columns.size
    and every at, column in kept.installed.columns {
      match kept.positions[at] {
        none => is_listed(changes, table, column.name, none)
        some(to) => kept.wanted.columns.get(to) is some(other)
          and is_as_wide(other.type, column.type)
          and (other.name == column.name or is_listed(changes, table, column.name, other.name))
      }
    }
}

spec fn is_listed(changes: Changes, table: Text, column: Text, new_name: Text?) -> Bool {
  to = new_name else return changes.dropped_columns.has(ColumnDrop { table, column })
  changes.renamed_columns.has(ColumnRename { table, from: column, to })
}

// The listed columns of each installed table.
fn column_lists(tables: [Text], changes: Changes) -> Map<Text, List<Listed>> fails UpgradeProblem {
  claim if succeeds {
    every table, list in result {
      every entry in list { is_listed(changes, table, entry.name, entry.new_name) }
    }
  }

  entries = changes.renamed_columns.map(
    it => (copy it.table, Listed { name: it.from, new_name: it.to })
  ) + changes.dropped_columns.map(it => (copy it.table, Listed { name: it.column, new_name: none }))

  var lists = Map.of(tables, name => (copy name, List<Listed>()))
  for (table, entry) in entries {
    edit list = lists.get(table)
      else fail UpgradeProblem { table, column: entry.name, reason: :not_installed }
    list.push(entry)
  }

  lists
}

fn keep(installed: Table, wanted: Table, listed: [Listed]) -> Kept fails UpgradeProblem {
  claim if succeeds { result.installed == installed and result.wanted == wanted }
  claim if succeeds {
    every changes: Changes {
      if listed.all(entry => is_listed(changes, installed.name, entry.name, entry.new_name)) {
        keeps_columns(result, changes)
      }
    }
  }

  {
    names = installed.columns.map(column => copy column.name)
    positions = match_names(names, wanted.columns.map(column => copy column.name), listed)
    kept = Kept { installed, wanted, positions }
    validate_primary_key(kept)
    validate_columns(kept)
    kept
  } catch mismatch {
    fail mismatch.in_table(installed)
  }
}

fn validate_primary_key(kept: Kept) fails Mismatch {
  pairs = kept.pairs()
  for at, name in kept.installed.primary_key {
    pair = pairs.first_where(it => it.0.name == name) else fail Mismatch(name, :changed_primary_key)
    if kept.wanted.primary_key.get(at) != pair.1.name { fail Mismatch(name, :changed_primary_key) }
  }

  if kept.wanted.primary_key.get(kept.installed.primary_key.size) is some(extra) {
    name = pairs.first_where(it => it.1.name == extra)?.0.name else extra
    fail Mismatch(name, :changed_primary_key)
  }
}

fn validate_columns(kept: Kept) fails Mismatch {
  claim if succeeds {
    every at, position in kept.positions {
      if position is some(to) {
        kept.installed.columns.get(at) is some(before)
          and kept.wanted.columns.get(to) is some(after)
          and is_as_wide(after.type, before.type)
      }
    }
  }

  for (before, after) in kept.pairs() {
    if not before.type.widens_to(after.type) {
      fail Mismatch(before.name, :changed_type(before.type, after.type))
    }

    if (before.default == :identity) != (after.default == :identity) {
      fail Mismatch(before.name, :changed_identity)
    }
  }

  for column in kept.new_columns() {
    if not column.is_nullable and column.default is none {
      fail Mismatch(column.name, :required_without_default)
    }
  }
}

// Returns where each installed name is among the wanted ones, or none if it's listed to drop.
fn match_names(installed: [Text], wanted: [Text], listed: [Listed]) -> List<Size?> fails Mismatch {
  claim if succeeds {
    result.size == installed.size and every at, name in installed {
      match result[at] {
        none => listed.has(Listed { name, new_name: none })
        some(to) => to < wanted.size
          and (wanted[to] == name or listed.has(Listed { name, new_name: wanted[to] }))
      }
    }
  }

  var positions = Map<Text, Size>()
  for at, name in wanted {
    invariant every earlier, position in positions { position < at and wanted[position] == earlier }

    positions[name] = at
  }

  fates = read_list(installed, positions, listed)
  installed.map(name => {
    if positions.get(name) is some(at) { return at }
    fates.get(name) else fail Mismatch(name, :not_listed)
  })
}

// Returns the wanted position of each listed name, or none for one that's dropped.
fn read_list(installed: [Text], wanted: Map<Text, Size>, listed: [Listed]) -> Map<Text, Size?>
    fails Mismatch {
  claim if succeeds {
    every name, fate in result {
      any entry in listed {
        entry.name == name
          and if entry.new_name is some(to) {
            fate is not none and wanted.get(to) == fate
          } else {
            fate is none
          }
      }
    }
  }

  names = Set.of(installed)
  keys = Set.of(installed.map(name => name_key(name)))
  var fates = Map<Text, Size?>(), new_names = Set<Text>()
  for Listed { name, new_name } in listed {
    if not names.has(name) { fail Mismatch(name, :not_installed) }
    if wanted.has(name) { fail Mismatch(name, :still_wanted) }
    if fates.has(name) { fail Mismatch(name, :listed_twice) }

    to = new_name else {
      fates[name] = none
      continue
    }

    position = wanted.get(to) else fail Mismatch(name, :new_name_not_wanted(to))
    if not new_names.add(to) { fail Mismatch(name, :new_name_listed_twice(to)) }
    if keys.has(name_key(to)) { fail Mismatch(name, :new_name_installed(to)) }
    fates[name] = position
  }

  fates
}

// What's wrong with one table or column.
data Mismatch { name: Text, reason: UpgradeReason }

fn Mismatch.new(name: Str, take reason: UpgradeReason) -> Mismatch { Mismatch { name, reason } }

fn Mismatch.in_table(self, table: Table) -> UpgradeProblem {
  UpgradeProblem { table: table.name, column: @name, reason: @reason }
}
