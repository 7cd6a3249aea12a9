// SQLite can hardly alter a table, so it makes a changed one anew. Its rows wait in a spare table
// meanwhile. That takes a second copy, but ALTER TABLE's RENAME would depend on the connection's
// settings, and the table's own CREATE TABLE couldn't be used as it is.

import ./columns { WrittenColumn }
import ./dialect { Dialect }
import ./matching { Kept }
import ./parts { Part }
import ./steps { Fill, Step }

// Splits the kept tables into those that stay in the database, and those that are copied.
pub fn split_copied(
  kept: [Kept],
  installed: [Part],
  wanted: [Part],
  dialect: Dialect,
) -> (List<Kept>, List<Kept>) {
  claim every table in kept { result.0.has(table) or result.1.has(table) }
  claim dialect.alterations.copies_tables or result.1.is_empty()

  (before, after) = (table_definitions(installed), table_definitions(wanted))
  var staying = List<Kept>(), copied = List<Kept>()
  for table in kept {
    (from, to) = (table.installed.name, table.wanted.name)
    is_changed = from != to or before[from] != after[to]
    if is_changed and dialect.alterations.copies_tables {
      copied.push(table)
    } else {
      staying.push(table)
    }
  }

  (staying, copied)
}

fn table_definitions(parts: [Part]) -> Map<Text, Text> {
  var definitions = Map<Text, Text>()
  for part in parts {
    if part.kind == :table { definitions[part.name] = part.definition }
  }

  definitions
}

// `save` is run before the installed table is dropped, and `restore` once the wanted one is made.
pub data RowCopy { save: List<Step>, restore: List<Step> }

pub fn copy_rows(kept: Kept, spare_name: Str, dialect: Dialect) -> RowCopy {
  (from, to) = (dialect.quote_name(kept.installed.name), dialect.quote_name(kept.wanted.name))
  spare = dialect.quote_name(spare_name)

  // If a column weren't there after all, SQLite would take its bare name for a text.
  pairs = kept.pairs()
  var values = pairs.map(pair => "{from}.{dialect.quote_name(pair.0.name)}")
  var names = pairs.map(pair => copy pair.1.name)

  // An INSERT has to give some column.
  if pairs.is_empty() {
    first = kept.wanted.columns[0]
    values.push(WrittenColumn(kept.wanted, first, dialect).default else "NULL")
    names.push(first.name)
  }

  // The spare table's columns have no types, so they convert nothing.
  columns = dialect.quote_names(names)
  save = Fill {
    sql: "INSERT INTO {spare} SELECT {values.join(", ")} FROM {from}",
    from: kept.installed.name,
    to: spare_name,
  }

  restore = Fill {
    sql: "INSERT INTO {to} ({columns}) SELECT * FROM {spare}",
    from: spare_name,
    to: kept.wanted.name,
  }

  RowCopy {
    save: [:change("CREATE TABLE {spare} ({columns})"), :fill(save)],
    restore: [:fill(restore), :change("DROP TABLE {spare}")],
  }
}
