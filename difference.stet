// Works out which parts an upgrade has to drop, make and rename. Only a primary key or a sequence
// is renamed. Any other part that changes, even just in its name, is dropped and made again.

import ./alter_columns { disturbs_constraints }
import ./dialect { Dialect }
import ./matching { Kept }
import ./parts { Part, names_where }

// Each of these needs a statement of its own. They're in the order of their creation scripts.
pub data Difference { stale: List<Part>, missing: List<Part>, renamed: List<(Part, Part)> }

// The parts that the database has before and after. `new_names` has each staying table's wanted
// name, by its installed one.
type Versions {
  before: [Part],
  after: [Part],
  staying: [Kept],
  new_names: read Map<Text, Text>,
  dialect: read Dialect,
}

// `staying` has the tables that stay in the database while the script runs.
pub fn difference(
  installed: [Part],
  wanted: [Part],
  staying: [Kept],
  dialect: Dialect,
) -> Difference {
  claim every part in result.stale {
    if part.kind == :table {
      every kept in staying { kept.installed.name != part.table }
    }
  }

  before = existing(installed, dialect)
  after = existing(wanted, dialect)
  new_names = Map.of(staying, kept => (copy kept.installed.name, copy kept.wanted.name))
  stay_as = Set.of(new_names.values())
  versions = Versions { before, after, staying, new_names, dialect }
  lasting = versions.lasting()

  stale = before.filter(part => {
    stays = new_names.has(part.table)

    // An index goes with its table.
    not lasting.has(part.name) and needs_statement(part, stays) and (stays or part.kind != :index)
  })

  missing = after.filter(
    part => not lasting.has(part.name) and needs_statement(part, stay_as.has(part.table))
  )
  Difference { stale, missing, renamed: versions.renamed() }
}

// A table that stays keeps its primary key and its sequence.
fn needs_statement(part: Part, table_stays: Bool) -> Bool {
  if table_stays { part.kind is not :table | :primary_key | :sequence } else { not part.is_inside }
}

// The parts that the database really makes, by these names.
fn existing(parts: [Part], dialect: Dialect) -> List<Part> {
  var found = List<Part>(), keys = Set<(Text, List<Text>)>()
  for part in parts {
    is_repeat = part.kind is :primary_key | :unique_key and not keys.add((part.table, part.columns))
    if is_repeat and dialect.alterations.merges_equal_keys { continue }
    if part.kind == :primary_key and dialect.alterations.ignores_primary_key_name { continue }
    found.push(part)
  }

  found
}

// The primary keys and sequences whose names change, as they're installed and as they're wanted.
fn Versions.renamed(self) -> List<(Part, Part)> {
  by_table =
    @after.filter(part => part.kind is :primary_key | :sequence).group_by(part => copy part.table)
  @before.filter_map(part => {
    table = try @new_names.get(part.table)
    candidates = try by_table.get(table)
    wanted = try candidates.first_where(it => it.kind == part.kind)
    if wanted.name == part.name { none } else { (part, wanted) }
  })
}

// The names of the parts that can be left alone. They're the unchanged ones, less those that some
// rule says to make again. Each rule returns their names, and is given `lasting` only if it depends
// on what else is dropped.
fn Versions.lasting(self) -> Set<Text> {
  var lasting = @unchanged()

  // These three can come in any order. The second looks at the unique keys, which no rule removes.
  remove_all(edit lasting, @constraints_on_changed_columns())
  remove_all(edit lasting, @keys_to_dropped_keys(lasting))
  if @dialect.late_keys == :sqlite_triggers { remove_all(edit lasting, @triggers_out_of_order()) }

  // This follows the first two, since a key that they make again moves to the end of the order.
  if @dialect.alterations.runs_keys_in_order and @dialect.late_keys == :alter_table {
    remove_all(edit lasting, @keys_out_of_order(lasting))
  }

  // This comes last, since any foreign key that's dropped above takes its index with it.
  if @dialect.alterations.indexes_foreign_keys {
    remove_all(edit lasting, @keys_on_dropped_indexes(lasting))
  }

  lasting
}

fn remove_all(edit lasting: Set<Text>, names: [Text]) {
  for name in names { lasting.swap_remove(name) }
}

// The names of the parts that a staying table has both before and after.
fn Versions.unchanged(self) -> Set<Text> {
  var positions = Map<Text, Size>(), names = Set<Text>()
  for at, part in @after { positions[part.name] = at }
  for part in @before {
    other = @after[positions.get(part.name) else continue]
    if @new_names.get(part.table) == other.table and is_written_alike(part, other) {
      names.add(part.name)
    }
  }

  names
}

// An index is written with its table's name, as well as its definition.
fn is_written_alike(part: Part, other: Part) -> Bool {
  part.kind == other.kind
    and part.definition == other.definition
    and (part.kind != :index or part.table == other.table)
}

// A check or a foreign key has to be away while a column at either of its ends changes.
fn Versions.constraints_on_changed_columns(self) -> List<Text> {
  var changed = Set<(Text, Text)>()
  for kept in @staying {
    for (from, to) in kept.pairs() {
      if disturbs_constraints(kept, from, to, @dialect) {
        changed.add((kept.installed.name, from.name))
      }
    }
  }

  names_where(@before, part => {
    if part.kind is not :check | :foreign_key(_) { return false }
    var columns = part.columns.map(name => (copy part.table, copy name))
    if part.kind is :foreign_key(key) {
      columns.append(key.target_columns.map(name => (copy key.target, copy name)))
    }

    columns.any(column => changed.has(column))
  })
}

// A foreign key may depend on any of its target's keys that has those columns, in any order.
fn Versions.keys_to_dropped_keys(self, lasting: Set<Text>) -> List<Text> {
  dropped = @before.filter(
    part => part.kind == :unique_key and @new_names.has(part.table) and not lasting.has(part.name)
  )
  targets = Set.of(dropped.map(part => (copy part.table, part.columns.sorted())))
  names_where(@before, part => {
    part.kind is :foreign_key(key) and targets.has((key.target, key.target_columns.sorted()))
  })
}

// SQLite runs triggers by the order that they were made in, which can decide whether a change is
// refused. So if one has to be made again, they all are.
fn Versions.triggers_out_of_order(self) -> List<Text> {
  triggers = @before.filter(part => part.kind is :trigger(_))
  tables_stay = triggers.all(
    part => part.kind is :trigger(target) and @new_names.has(part.table) and @new_names.has(target)
  )
  if tables_stay and triggers == @after.filter(part => part.kind is :trigger(_)) { return [] }
  triggers.map(part => copy part.name)
}

// If a key to a table has an action, the order of all the keys to it can decide whether a change is
// refused. So if one is made or moved, they all are. That goes even for a new last one, because
// PostgreSQL sorts them by their numbers as text, which puts a new 100000 before an old 20000.
fn Versions.keys_out_of_order(self, lasting: Set<Text>) -> List<Text> {
  left = keys_by_target(@before.filter(part => lasting.has(part.name)))
  var found = List<Text>()
  for target, keys in keys_by_target(@after) {
    names = keys.map(part => copy part.name)
    if keys.any(has_action) and left.get(target)?.map(part => copy part.name) != names {
      found.append(names)
    }
  }

  found
}

fn keys_by_target(parts: [Part]) -> Map<Text, List<Part>> {
  var keys = Map<Text, List<Part>>()
  for part in parts {
    if part.kind is :foreign_key(key) { keys.get_or_insert(key.target, []).push(part) }
  }

  keys
}

fn has_action(part: Part) -> Bool {
  part.kind is :foreign_key(key) and (key.on_delete != :no_action or key.on_update != :no_action)
}

// An index can't be dropped while a foreign key uses it, as any may that begins with the same
// column.
fn Versions.keys_on_dropped_indexes(self, lasting: Set<Text>) -> List<Text> {
  dropped = @before.filter(
    part => part.kind is :unique_key | :index | :foreign_key(_) and not lasting.has(part.name)
  )
  starts = Set.of(dropped.map(part => (copy part.table, copy part.columns[0])))
  names_where(@before, part => {
    part.kind is :foreign_key(_) and starts.has((part.table, part.columns[0]))
  })
}
