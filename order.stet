// Decides the order in which tables are created, and so which foreign keys have to wait.
//
// Tables are numbered from 0, and `targets[table]` lists the tables that its foreign keys refer to.

pub data Order {
  tables: List<Size>,
  // Where each table is in `tables`.
  positions: List<Size>,
}

pub fn Order.is_postponed(self, table: Size, target: Size) -> Bool {
  @positions[target] > @positions[table]
}

type Progress = unseen | waiting | placed

// Puts each table after those that it refers to, and otherwise keeps their order. The search is
// depth first, so the only keys that point ahead are those that lead back to a waiting table.
pub fn creation_order(targets: [List<Size>]) -> Order {
  require targets.all(list => list.all(target => target < targets.size))

  claim terminates

  // Each table is created exactly once.
  claim result.positions.size == targets.size
  claim every table, at in result.positions { result.tables.get(at) == table }
  claim every at, table in result.tables { result.positions.get(table) == at }

  // A key that isn't postponed refers to its own table or an earlier one.
  claim every at, table in result.tables {
    every target in targets[table] {
      result.is_postponed(table, target) or result.tables[..at + 1].has(target)
    }
  }

  // A key that is postponed is on a cycle through some other table.
  claim every table, list in targets {
    every target in list {
      if result.is_postponed(table, target) { target != table and leads_to(targets, target, table) }
    }
  }

  var tables = List<Size>(), positions = List<Size>.filled(targets.size, 0)
  var progress = List.filled(targets.size, Progress.unseen)

  // How many of each table's keys have been followed.
  var followed = List<Size>.filled(targets.size, 0)

  // The tables that are waiting, each for the next.
  var path = List<Size>(), next: Size = 0
  while next < targets.size or not path.is_empty() {
    decreases (
      progress.count(state => state == :unseen),
      path.size,
      targets.size - next,
      keys_left(targets, followed, path),
    )

    // Each table is unseen, or on the path once, or placed once.
    invariant every table in 0..next { progress[table] != :unseen }
    invariant next <= targets.size
    invariant every table in path { table < targets.size and progress[table] == :waiting }
    invariant every table, state in progress {
      if state == :waiting { path.has(table) }
    }

    invariant every j in 0..path.size {
      every i in 0..j { path[i] != path[j] }
    }

    // So a key from the end of the path to a table on it closes a cycle.
    invariant every j in 0..path.size {
      every i in 0..=j { reaches(targets, path[i], path[j], j - i) }
    }

    // A table is placed only once all its targets are placed or on the path.
    invariant every table, count in followed {
      count <= targets[table].size
        and every k in 0..count { progress[targets[table][k]] != :unseen }
    }

    invariant every at, table in tables {
      table < targets.size and progress[table] == :placed and positions[table] == at
    }

    invariant every table, state in progress {
      if state == :placed {
        positions[table] < tables.size and tables[positions[table]] == table
      }
    }

    invariant every table, state in progress {
      if state == :placed {
        every target in targets[table] {
          (progress[target] == :placed and positions[target] <= positions[table])
            or leads_to(targets, target, table)
        }
      }
    }

    var visit = next
    if path.last() is some(table) {
      if followed[table] == targets[table].size {
        progress[table] = :placed
        positions[table] = tables.size
        tables.push(table)
        _ = path.pop()
        continue
      }

      visit = targets[table][followed[table]]
      followed[table] += 1
    } else {
      next += 1
    }

    if progress[visit] == :unseen {
      progress[visit] = :waiting
      path.push(visit)
    }
  }

  Order { tables, positions }
}

// Whether a chain of foreign keys leads from one table to the other.
pub spec fn leads_to(targets: [List<Size>], from: Int, to: Int) -> Bool {
  any keys: Int { reaches(targets, from, to, keys) }
}

pub spec fn reaches(targets: [List<Size>], from: Int, to: Int, keys: Int) -> Bool {
  if keys <= 0 { return from == to }
  any last in 0..targets.size {
    (any target in targets[last] { target == to }) and reaches(targets, from, last, keys - 1)
  }
}

// How many keys the table at the end of the path has still to follow.
spec fn keys_left(targets: [List<Size>], followed: [Size], path: [Size]) -> Int {
  table = path.last() else return 0
  (targets.get(table)?.size else 0) - (followed.get(table) else 0)
}
