part of links

// The order is proved of tables' numbers. A chain of those is a chain of declared keys.
pub proof fn numbers_stand_for_names(
  tables: [Table],
  links: [List<Link>],
  targets: [List<Size>],
  from: Int,
  to: Int,
) {
  require are_resolved(links, tables), targets == links.map(list => list.map(link => link.target))
  require 0 <= from < tables.size, 0 <= to < tables.size, leads_to(targets, from, to)
  claim depends_on(tables, tables[from].name, tables[to].name)

  prove every keys: Int {
    if reaches(targets, from, to, keys) {
      has_chain(tables, tables[from].name, tables[to].name, keys)
    }
  } by {
    chain_has_names(tables, links, targets, from, to, keys)
  }
}

proof fn chain_has_names(
  tables: [Table],
  links: [List<Link>],
  targets: [List<Size>],
  from: Int,
  to: Int,
  keys: Int,
) {
  decreases keys
  require are_resolved(links, tables), targets == links.map(list => list.map(link => link.target))
  require 0 <= from < tables.size, 0 <= to < tables.size, reaches(targets, from, to, keys)
  claim has_chain(tables, tables[from].name, tables[to].name, keys)

  if keys > 0 {
    prove every last in 0..targets.size {
      if targets[last].any(target => target == to) and reaches(targets, from, last, keys - 1) {
        has_chain(tables, tables[from].name, tables[to].name, keys)
      }
    } by {
      chain_has_names(tables, links, targets, from, last, keys - 1)
    }
  }
}
