import ./samples { arrival, description, part, renaming }

fn with_open_case() -> Engine {
  var shop = Engine.new()
  shop.apply(description())
  shop.apply(arrival(shop, ["A", "B"]))
  shop
}

test "a confirmed repair is counted once, with its case's codes" {
  var shop = with_open_case()
  shop.apply(:confirmed(1, "turbo"))
  expect shop.apply(:confirmed(1, each("turbo", "valve"))) fails :already_confirmed(1, "turbo")
  expect shop.apply(:withdrawn(1)) fails :already_confirmed(1, "turbo")

  expect shop.tables.parts["turbo"].failures == 3
  expect shop.tables.parts["turbo"].link("B").lit == 1
}

test "a withdrawn case teaches nothing, and can't be confirmed" {
  var shop = with_open_case()
  shop.apply(:withdrawn(1))
  expect shop.apply(:confirmed(1, "turbo")) fails :already_withdrawn(1)

  expect shop.tables == with_open_case().tables
}

test "an unknown case or part is refused, and the case stays open" {
  var shop = with_open_case()
  number = each(Int.min_value(), 0, 2, Int.max_value())
  expect shop.apply(:withdrawn(number)) fails :unknown_case(_)
  expect shop.apply(:confirmed(1, "horn")) fails :unknown_part("horn")

  expect shop == with_open_case()
}

test "a later description can add parts, but can't change one" {
  var shop = with_open_case()
  shop.apply(:confirmed(1, "valve"))
  shop.apply(:described(Map.of_pairs([("valve", part(5, ["A"])), ("pump", part(1, ["C"]))])))
  changed: Event = :described(Map.of_pairs([("horn", part(1, ["H"])), ("valve", part(4, ["A"]))]))
  expect shop.apply(changed) fails :described_differently("valve")

  expect shop.tables.parts.keys() == ["valve", "turbo", "pump"]
  expect shop.tables.parts["valve"].failures == 6
}

fn with_renamed_valve() -> Engine {
  var shop = with_open_case()
  shop.apply(renaming("valve", "flap"))
  shop.apply(renaming("flap", "gate"))
  shop
}

test "a renamed part learns under its new name, and under no former one" {
  var shop = with_renamed_valve()
  former = each("valve", "flap")
  refused: List<Event> = [
    :confirmed(1, former),
    :confirmed_pair(1, shop.pair_of(former, "turbo")),
    :confirmed_pair(1, shop.pair_of(former, "gate")),
    :retired(former),
    renaming(former, "horn"),
  ]
  for event in refused {
    expect shop.refusal(event) == Refusal.former_name(former, "gate")
  }

  var never_renamed = with_open_case()
  never_renamed.apply(:confirmed(1, "valve"))
  shop.apply(:confirmed(1, "gate"))
  expect shop.tables == never_renamed.tables
  expect shop.apply(:withdrawn(1)) fails :already_confirmed(1, "gate")
}

test "a part can take back any of its names, and no other part can take one" {
  var shop = with_renamed_valve()
  name = each("valve", "flap")
  expect shop.apply(renaming("turbo", each(name, "gate"))) fails :name_taken(_)
  expect shop.apply(renaming("gate", "turbo")) fails :name_taken("turbo")
  expect shop.apply(renaming("horn", "lamp")) fails :unknown_part("horn")

  shop.apply(renaming("gate", name))
  expect ["valve", "flap", "gate"].all(had => shop.names.current(had) == name)
}

test "only a part's latest rename is a repeat" {
  var shop = with_renamed_valve()
  shop.apply(renaming("turbo", "blower"))
  expect shop.is_repeat(renaming("flap", "gate"))
  expect not shop.is_repeat(renaming("valve", each("flap", "gate")))

  shop.apply(renaming("gate", "flap"))
  expect shop.is_repeat(renaming("gate", "flap")) and not shop.is_repeat(renaming("flap", "gate"))
}

test "no name that a part has had can be described as another part" {
  var shop = with_renamed_valve()
  name: Text = each("valve", "flap", "gate")
  expect shop.is_repeat(:described(Map.of_pairs([(name, part(5, ["A"]))])))
  expect shop.refusal(:described(Map.of_pairs([(name, part(4, ["A"]))]))) is not none

  shop.apply(:described(Map.of_pairs([(name, part(5, ["A"])), ("pump", part(1, ["C"]))])))
  expect shop.tables.parts.keys() == ["valve", "turbo", "pump"]
}
