// Gives a wanted version new names, and lists what an upgrade to it has to be told.

import random { Rng }
import tabledef { Changes, ColumnDrop, ColumnRename, Condition, Table, TableRename }
import ./draw { draw_name }
import ./lookup { find_table }

// The new name of each wanted table, and of each of its columns.
pub data Renames { tables: Map<Text, Text>, columns: Map<Text, Map<Text, Text>> }

pub fn draw_renames(
  edit rng: Rng,
  installed: [Table],
  wanted: [Table],
  rate: F64,
  limit: Int,
) -> Renames {
  tables = draw_names(edit rng, table_names(installed), table_names(wanted), rate, limit)
  var columns = Map<Text, Map<Text, Text>>()
  for table in wanted {
    before = if find_table(installed, table.name) is some(it) { column_names(it) } else { [] }
    columns[table.name] = draw_names(edit rng, before, column_names(table), rate, limit)
  }

  Renames { tables, columns }
}

fn table_names(tables: [Table]) -> List<Text> { tables.map(table => copy table.name) }
fn column_names(table: Table) -> List<Text> { table.columns.map(column => copy column.name) }

// Something that's new may get a name that has been given up, in another case.
fn draw_names(
  edit rng: Rng,
  installed: [Text],
  wanted: [Text],
  rate: F64,
  limit: Int,
) -> Map<Text, Text> {
  var names = Map.of(wanted, name => (copy name, copy name))
  for name in wanted {
    if rng.chance(rate) {
      names[name] = draw_name(edit rng, installed + wanted + names.values(), limit)
    }
  }

  var given_up = installed.filter(name => names.get(name) != name and name.upper_ascii() != name)
  for name in wanted {
    if installed.has(name) or rng.chance(0.5) { continue }
    names[name] = (given_up.pop() else break).upper_ascii()
  }

  names
}

pub fn Renames.apply(self, original: Table) -> Table {
  var table = copy original
  names = @columns[original.name]
  table.name = @tables[original.name]
  for edit column in table.columns { column.name = names[column.name] }
  rename_all(edit table.primary_key, names)
  for edit key in table.unique_keys { rename_all(edit key, names) }
  for edit index in table.indexes {
    rename_all(edit index.columns, names)
    rename_all(edit index.descending, names)
  }

  for edit key in table.foreign_keys {
    rename_all(edit key.columns, names)
    rename_all(edit key.target_columns, @columns[key.target])
    key.target = @tables[key.target]
  }

  table.checks = original.checks.map(check => match check {
    :is_in(name, values) => Condition.is_in(names[name], values)
    :compare_columns(name, how, other) => Condition.compare_columns(names[name], how, names[other])
    else => panic("a version has no other checks")
  })

  table
}

fn rename_all(edit list: List<Text>, names: Map<Text, Text>) {
  for edit name in list { name = names[name] }
}

pub fn Renames.changes(self, installed: [Table]) -> Changes {
  var changes = Changes {}
  for Table { name: table, columns, .. } in installed {
    new_name = @tables.get(table) else {
      changes.dropped_tables.push(table)
      continue
    }

    if new_name != table {
      changes.renamed_tables.push(TableRename { from: table, to: new_name })
    }

    for column in columns {
      match @columns[table].get(column.name) {
        none => changes.dropped_columns.push(ColumnDrop { table, column: column.name })
        some(to) if to != column.name =>
          changes.renamed_columns.push(ColumnRename { table, from: column.name, to })
        some(_) => {}
      }
    }
  }

  changes
}
