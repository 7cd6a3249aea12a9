// Matches each foreign key with the table and the key that it refers to.

part proofs/chains

import ./dialect { Dialect }
import ./order { Order, leads_to, reaches }
import ./problem { Problem, Reason }
import ./schema { Action, ForeignKey, Table }

// `target` is a position in the list of tables. The key's target columns are filled in, and are in
// the order of the target's own key, which some databases insist on.
pub data Link { target: Size, key: ForeignKey }

// Returns each table's links. The tables have to have passed `validate`.
pub fn resolve(tables: [Table], dialect: Dialect) -> List<List<Link>> fails Problem {
  claim if succeeds { are_resolved(result, tables) }

  var positions = Map<Text, Size>()
  for at, table in tables {
    invariant every name, position in positions { position < at and tables[position].name == name }

    positions[table.name] = at
  }

  tables.map(table => {
    table.foreign_keys.map(key => {
      target = positions.get(key.target) else fail Reason.unknown_table(key.target)
      paired = pair_with_key(key, tables[target])
      validate_link(table, paired, tables[target], dialect)
      Link { target, key: paired }
    }) catch reason {
      fail Problem { table: table.name, reason }
    }
  })
}

fn pair_with_key(key: ForeignKey, target: Table) -> ForeignKey fails Reason {
  claim if succeeds { result.target == key.target }

  wanted = if key.target_columns.is_empty() { target.primary_key } else { key.target_columns }
  if wanted.size != key.columns.size { fail :not_a_key(target.name) }

  for candidate in [target.primary_key] + target.unique_keys {
    columns = candidate.filter_map(name => copy key.columns[try wanted.find(name)])
    if candidate.size == wanted.size and columns.size == wanted.size {
      return ForeignKey { ..key, columns, target_columns: candidate }
    }
  }

  fail :not_a_key(target.name)
}

fn validate_link(table: Table, key: ForeignKey, target: Table, dialect: Dialect) fails Reason {
  validate_action(key.on_delete, dialect.delete_actions)
  validate_action(key.on_update, dialect.update_actions)
  for at, name in key.columns {
    column = table.column(name)

    // Different types might be stored alike in one dialect, and not in the next.
    other = target.column(key.target_columns[at])
    if column.type != other.type { fail :mismatched_columns(name, "{target.name}.{other.name}") }
    if (key.on_delete == :set_null or key.on_update == :set_null) and not column.is_nullable {
      fail :cannot_set_null(name)
    }
  }
}

fn validate_action(action: Action, supported: [Action]) fails Reason {
  if action != :no_action and not supported.has(action) { fail :unsupported_action(action) }
}

// Whether an update of the table could pass through the actions of other tables' keys, and come
// back to it by this link of its own. The search goes from each action to those that lead to it.
pub fn can_come_back(links: [List<Link>], order: Order, table: Size, link: Link) -> Bool {
  var effects: List<(Size, Link)> = [(table, link)], seen = Set<(Size, Size)>()
  while effects.pop() is some((child, effect)) {
    // SQLite prepares a trigger for any update of its table, whichever columns that sets.
    is_trigger = order.is_postponed(child, effect.target)
    for at, cause in links[effect.target] {
      sets_key = cause.key.columns.any(name => effect.key.target_columns.has(name))
      if cause.key.on_update == :no_action or not (sets_key or is_trigger) { continue }
      if cause.target == table and effect.target != table { return true }
      if seen.add((effect.target, at)) { effects.push((effect.target, cause)) }
    }
  }

  false
}

// Whether each declared foreign key has a link, to the table that it names.
pub spec fn are_resolved(links: [List<Link>], tables: [Table]) -> Bool {
  links.size == tables.size and every at, list in links {
    list.size == tables[at].foreign_keys.size and every k, link in list {
      link.key.target == tables[at].foreign_keys[k].target
        and link.target < tables.size
        and tables[link.target].name == link.key.target
    }
  }
}

// Whether a chain of declared foreign keys leads from one table to the other.
pub spec fn depends_on(tables: [Table], from: Str, to: Str) -> Bool {
  any keys: Int { has_chain(tables, from, to, keys) }
}

spec fn has_chain(tables: [Table], from: Str, to: Str, keys: Int) -> Bool {
  decreases keys

  if keys <= 0 { return from == to }
  any last in tables {
    (any key in last.foreign_keys { key.target == to })
      and has_chain(tables, from, last.name, keys - 1)
  }
}
