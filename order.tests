test "tables keep their order unless a key says otherwise" {
  expect creation_order([[], [], []]).tables == [0, 1, 2]
  expect creation_order([[2], [], [], [0]]).tables == [2, 0, 1, 3]
}

test "a ring is broken in one place, and a key to its own table isn't postponed" {
  order = creation_order([[0, 1], [2], [0]])
  expect order.tables == [2, 1, 0]
  expect order.is_postponed(2, 0)
  expect not order.is_postponed(0, 0)
    and not order.is_postponed(0, 1)
    and not order.is_postponed(1, 2)
}

test "a long chain doesn't overflow the stack" {
  count = 100_000
  order = creation_order(List<List<Size>>.filled_by(count, table => [(table + 1) % count]))
  expect order.tables.first() == count - 1 and order.tables.last() == 0
}

test "in every schema of four tables, putting back any postponed key would make a cycle" {
  for bits in 0..1 << 12 {
    var targets = List<List<Size>>.filled(4, [])
    for bit in 0..12 {
      if ((bits >> bit) & 1) == 1 { targets[bit / 3].push((bit / 3 + 1 + bit % 3) % 4) }
    }

    order = creation_order(targets)
    for table, list in targets {
      for target in list.filter(each => order.is_postponed(table, each)) {
        var reached = Set.of([target])
        for _ in 0..4 {
          for from in reached.keys() {
            reached.extend(targets[from].filter(to => not order.is_postponed(from, to)))
          }
        }

        expect reached.has(table)
      }
    }
  }
}
