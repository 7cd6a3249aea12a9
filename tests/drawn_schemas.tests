// Reads the scripts for drawn schemas back, and sets what they make beside what was declared.

import random
import tabledef { Dialect, ForeignKey, Scripts, Table, generate }
import ./reader { Catalog, KeyEntry, TableEntry, readable_dialects }
import ./trials/lookup { table_named }
import ./trials/schemas { draw_schema }

type Limit = Int where 8 <= it <= 63

fn leads_to(tables: [Table], start: Text, goal: Str) -> Bool {
  var reached = Set.of([start])
  for _ in tables {
    for table in tables {
      if reached.has(table.name) {
        reached.extend(table.foreign_keys.map(key => copy key.target))
      }
    }
  }

  reached.has(goal)
}

// All that a key means, whatever order its columns are in.
fn meaning(tables: [Table], table: Str, key: ForeignKey) -> Text {
  wanted = if key.target_columns.is_empty() {
    table_named(tables, key.target).primary_key
  } else {
    key.target_columns
  }

  pairs = List.filled_by(key.columns.size, at => "{key.columns[at]} = {wanted[at]}").sorted()
  "{table} to {key.target} by {pairs}: {key.on_delete}, {key.on_update}"
}

// The keys that are listed as emulated. Each needs four triggers, whose messages name it.
fn emulated_keys(tables: [Table], scripts: Scripts, catalog: Catalog) -> List<KeyEntry> {
  var keys = List<KeyEntry>()
  for emulation in scripts.emulated {
    :foreign_key(key) = emulation.feature else continue
    name = scripts.postponed[keys.size]
    triggers = catalog.triggers[4 * keys.size..4 * keys.size + 4]
    expect Set.of(triggers.flat_map(each => copy each.tables))
      == Set.of([emulation.table, key.target])
    expect Set.of(triggers.flat_map(each => copy each.messages)).keys()
      == ["FOREIGN KEY constraint failed: {name}"]
    keys.push(KeyEntry { name, table: emulation.table, key, is_late: true })
  }

  // Any other trigger checks a native key again, and only one that's on a cycle.
  for trigger in catalog.triggers[4 * keys.size..] {
    expect trigger.messages == ["FOREIGN KEY constraint failed"]
    expect keys.any(entry => {
      leads_to(tables, trigger.tables[1], entry.table)
        and leads_to(tables, entry.key.target, trigger.tables[0])
    })

    expect catalog.keys.any(entry => {
      trigger.tables == [entry.table, entry.key.target] and entry.key.on_update == :set_null
    })
  }

  keys
}

test "the scripts make just what was declared, in order, and then remove it" (
  seed: Int,
  limit: Limit,
) {
  set_time_limit(120s)
  (dialect, lexer) = each(readable_dialects)
  var rng = random.stream(seed, limit)
  tables = draw_schema(edit rng, limit)
  scripts = generate(tables, Dialect { ..dialect, max_name_bytes: limit })

  var catalog = Catalog { lexer }
  for statement in scripts.create.statements { catalog.run(statement) }
  expect catalog.names.all(name => name.size <= limit)
  expect catalog.tables.size == tables.size
  for table in tables {
    expect catalog.tables.get(table.name) == TableEntry {
      columns: table.columns.map(column => (copy column.name, column.is_nullable)),
      primary_key: table.primary_key,
      unique_keys: table.unique_keys,
      indexes: table.indexes,
    }
  }

  made = catalog.keys + emulated_keys(tables, scripts, catalog)
  declared =
    tables.flat_map(table => table.foreign_keys.map(key => meaning(tables, table.name, key)))
  expect made.map(entry => meaning(tables, entry.table, entry.key)).sorted() == declared.sorted()

  late = made.filter(entry => entry.is_late)
  expect late.map(entry => copy entry.name) == scripts.postponed
  for entry in late {
    expect entry.key.target != entry.table and leads_to(tables, entry.key.target, entry.table)
  }

  for statement in scripts.drop.statements { catalog.run(statement) }
  expect catalog.is_empty()
}
