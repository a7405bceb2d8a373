fn listed(lit: Count, unlit: Count) -> Link { Link { is_listed: true, lit, unlit } }

fn valve() -> Part {
  Part { failures: 10, links: Map.of_pairs([("A", listed(7, 3)), ("B", listed(0, 0))]) }
}

fn pump() -> Part {
  Part { failures: 4, links: Map.of_pairs([("A", listed(1, 3))]) }
}

fn two_parts() -> Tables {
  var tables = Tables.new()
  tables.add_parts(Map.of_pairs([("valve", valve()), ("pump", pump())]))
  tables
}

test "a repair adds one to the failures, and to one cell of each code" {
  var tables = two_parts()
  tables.learn("valve", Set.of(["A"]))

  expect tables.parts["valve"].failures == 11
  expect tables.parts["valve"].link("A") == listed(8, 3)
  expect tables.parts["valve"].link("B") == listed(0, 1)
  expect tables.parts["valve"].link("C") == Link { is_listed: false, lit: 0, unlit: 11 }
  expect tables.parts["pump"] == pump()
}

test "a repair teaches a code that the shop didn't list" {
  var tables = two_parts()
  tables.learn("pump", Set.of(["C"]))

  expect tables.parts["pump"].links.get("C") == Link { is_listed: false, lit: 1, unlit: 4 }
}

test "adding a part again doesn't reset what it has learned" {
  var tables = two_parts()
  tables.learn("pump", Set.of(["A"]))
  tables.add_parts(Map.of_pairs([("pump", pump())]))

  expect tables.parts["pump"].failures == 5
}

test "a two-part repair lights just the codes that each part is known to raise" {
  var tables = two_parts()
  tables.learn_pair(Pair { first: "valve", second: "pump" }, Set.of(["A", "B", "C"]))

  expect tables.parts["valve"]
    == Part { failures: 11, links: Map.of_pairs([("A", listed(8, 3)), ("B", listed(1, 0))]) }
  expect tables.parts["pump"] == Part { failures: 5, links: Map.of_pairs([("A", listed(2, 3))]) }
}

test "a code that one repair taught is known in a later two-part repair" {
  var tables = two_parts()
  tables.learn("pump", Set.of(["C"]))
  tables.learn_pair(Pair { first: "valve", second: "pump" }, Set.of(["C"]))

  expect tables.parts["pump"].link("C") == Link { is_listed: false, lit: 2, unlit: 4 }
  expect tables.parts["valve"]
    == Part { failures: 11, links: Map.of_pairs([("A", listed(7, 4)), ("B", listed(0, 1))]) }
}
