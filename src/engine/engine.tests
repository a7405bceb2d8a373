import ./samples { arrival, description, part }

fn with_open_case() -> Engine {
  var shop = Engine.new()
  shop.apply(description())
  shop.apply(arrival(shop, ["A", "B"]))
  shop
}

test "a confirmed repair is counted once, with its case's codes" {
  var shop = with_open_case()
  shop.apply(:confirmed(1, "turbo"))
  expect shop.apply(:confirmed(1, each("turbo", "valve"))) fails :already_confirmed(1, "turbo")
  expect shop.apply(:withdrawn(1)) fails :already_confirmed(1, "turbo")

  expect shop.tables.parts["turbo"].failures == 3
  expect shop.tables.parts["turbo"].link("B").lit == 1
}

test "a withdrawn case teaches nothing, and can't be confirmed" {
  var shop = with_open_case()
  shop.apply(:withdrawn(1))
  expect shop.apply(:confirmed(1, "turbo")) fails :already_withdrawn(1)

  expect shop.tables == with_open_case().tables
}

test "an unknown case or part is refused, and the case stays open" {
  var shop = with_open_case()
  number = each(Int.min_value(), 0, 2, Int.max_value())
  expect shop.apply(:withdrawn(number)) fails :unknown_case(_)
  expect shop.apply(:confirmed(1, "horn")) fails :unknown_part("horn")

  expect shop == with_open_case()
}

test "a later description can add parts, but can't change one" {
  var shop = with_open_case()
  shop.apply(:confirmed(1, "valve"))
  shop.apply(:described(Map.of_pairs([("valve", part(5, ["A"])), ("pump", part(1, ["C"]))])))
  changed: Event = :described(Map.of_pairs([("horn", part(1, ["H"])), ("valve", part(4, ["A"]))]))
  expect shop.apply(changed) fails :described_differently("valve")

  expect shop.tables.parts.keys() == ["valve", "turbo", "pump"]
  expect shop.tables.parts["valve"].failures == 6
}
