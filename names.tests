test "a name that fits and is free is used as it is" {
  var names = Names(8, ["orders"])
  expect names.invent("pk_order") == "pk_order"
}

test "a long name keeps its start, and doesn't depend on the other names" {
  var alone = Names(20, []), crowded = Names(20, [])
  _ = crowded.invent("fk_order_lines_product_id")
  name = alone.invent("fk_order_lines_purchase_id")
  expect name == "fk_order_line_6c069b"
  expect crowded.invent("fk_order_lines_purchase_id") == name
}

test "a table's name isn't used, in any case" {
  var names = Names(30, ["PK_É"])
  expect names.invent("pk_é") is some(name) and name.starts_with("pk_é_")
}

test "a character is never cut in two" {
  var names = Names(12, [])
  expect names.invent("ix_ééééééé") is some(name) and name.starts_with("ix_é_")
  var tighter = Names(11, [])
  expect tighter.invent("ix_ééééééé") is some(name) and name.starts_with("ix__")
}

test "names whose hashes clash still differ" {
  // Among this many, about 75 pairs share six hex digits.
  var names = Names(8, []), seen = Set<Text>()
  for n in 0..50_000 {
    expect names.invent("fk_table_{n}") is some(name) and name.size == 8 and seen.add(name)
  }
}

test "the same wish gets a new name each time" (wanted: Text) {
  var names = Names(10, []), seen = Set<Text>()
  for _ in 0..5 {
    expect names.invent(wanted) is some(name) and name.size <= 10 and seen.add(name)
  }
}
