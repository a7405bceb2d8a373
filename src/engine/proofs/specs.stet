// The terms that the engine's claims are stated in. None of this runs.
//
// A name that ends in _spec says what the function without that ending has to return. The two may
// look alike, but never merge them, or one slip would change both.
part of engine

// Says that if the event opens a case, its ranking is the one that the tables give, to the last
// bit, and so are its pairs unless an earlier version opened it.
pub spec fn Engine.would_give_spec(self, event: Event) -> Bool {
  if event is :opened(visit) {
    identical(@ranking_for(visit.codes), some(visit.ranking))
      and (visit.two_parts is :not_considered
        or identical(@two_parts_for(visit.codes), some(visit.two_parts)))
  } else {
    true
  }
}

// Says that the tables give the visit's ranking and the pairs that it lists, to the last bit, and
// no pairs if it lists none.
pub spec fn Engine.is_up_to_date_spec(self, visit: Visit) -> Bool {
  shown: TwoParts = if visit.two_parts is :likely(_) { visit.two_parts } else { :unlikely }
  identical(@ranking_for(visit.codes), some(visit.ranking))
    and identical(@two_parts_for(visit.codes), some(shown))
}

// These are for claims, to which they're none if `rank` doesn't return.
fn Engine.ranking_for(self, codes: Set<Text>) -> List<Cause>? { ranking.rank(@tables, codes) }
fn Engine.two_parts_for(self, codes: Set<Text>) -> TwoParts? { @two_parts(codes) }

// Says that all that the event asks for is in the engine, as it is once the event has been applied.
pub spec fn Engine.is_repeat_spec(self, event: Event) -> Bool {
  match event {
    :described(parts) => every name, part in parts {
      @descriptions.get(@names.key(name)) is some(first) and first == part
    }
    :opened(visit) => any case in @cases { is_open_for(case, visit.truck, visit.codes) }
    :confirmed(number, part) => 1 <= number <= @cases.size
      and @cases[number - 1] is :confirmed(found)
      and found == @names.key(part)
    :confirmed_pair(number, pair) => 1 <= number <= @cases.size
      and @cases[number - 1] is :confirmed_pair(found)
      and found.first == @names.key(pair.first)
      and found.second == @names.key(pair.second)
    :withdrawn(number) => 1 <= number <= @cases.size and @cases[number - 1] is :withdrawn
    :retired(part) => @tables.retired.has(@names.key(part))
    :renamed(rename) => @names.latest.get(@names.key(rename.to)) is some(last) and last == rename
  }
}

spec fn is_open_for(case: Case, truck: Str, codes: Set<Text>) -> Bool {
  case is :open(visit) and visit.truck == truck and visit.codes == codes
}

spec fn Engine.is_in_order(self, pair: Pair) -> Bool {
  @place(pair.first) is some(first) and @place(pair.second) is some(second) and first < second
}

// Returns the engine that the event leads to, or none if it's refused. It's for claims.
pub fn Engine.after(self, event: Event) -> Engine? {
  var next = copy self
  next.apply(event) catch _ { return none }
  next
}

spec fn is_open(cases: [Case], number: Int) -> Bool {
  1 <= number <= cases.size and cases[number - 1] is :open(_)
}

// Says that a part is now named this.
spec fn is_named(shop: Engine, name: Str) -> Bool {
  shop.tables.parts.has(shop.names.key(name)) and shop.names.current(name) == name
}

spec fn is_in_use(shop: Engine, name: Str) -> Bool {
  is_named(shop, name) and not shop.tables.retired.has(shop.names.key(name))
}

// Only a description adds parts. Only a confirmed repair changes a part's counts, and it counts the
// codes of its own case.
spec fn is_learned(event: Event, before: Engine, after: Engine) -> Bool {
  match event {
    :described(parts) => every name: Text {
      identical(
        after.tables.parts.get(name),
        before.tables.parts.get(name) else line_for_key(parts, before.names, name),
      )
    }
    :opened(_) | :withdrawn(_) | :renamed(_) => identical(after.tables, before.tables)
    :retired(_) => identical(after.tables.parts, before.tables.parts)
    :confirmed(number, part) => 1 <= number <= before.cases.size
      and before.cases[number - 1] is :open(visit)
      and tables.has_one_more_repair(
        before.tables,
        after.tables,
        before.names.key(part),
        visit.codes,
      )
    :confirmed_pair(number, pair) => 1 <= number <= before.cases.size
      and before.cases[number - 1] is :open(visit)
      and tables.has_one_more_pair_repair(
        before.tables,
        after.tables,
        before.names.key_pair(pair),
        visit.codes,
      )
  }
}

// A line under a name that a rename gave describes no new part.
spec fn line_for_key(parts: Map<Text, Part>, names: Names, key: Str) -> Part? {
  if names.keys.has(key) { none } else { parts.get(key) }
}

// A case changes only when it is itself confirmed or withdrawn.
spec fn is_tracked(event: Event, names: Names, before: [Case], after: [Case]) -> Bool {
  match event {
    :described(_) | :retired(_) | :renamed(_) => identical(after, before)
    :opened(visit) => identical(after, before + [Case.open(visit)])
    :confirmed(number, part) => is_open(before, number)
      and identical(after, before.with_item_at(number - 1, :confirmed(names.key(part))))
    :confirmed_pair(number, pair) => is_open(before, number)
      and identical(after, before.with_item_at(number - 1, :confirmed_pair(names.key_pair(pair))))
    :withdrawn(number) =>
      is_open(before, number) and identical(after, before.with_item_at(number - 1, :withdrawn))
  }
}

// Only a description changes what's remembered of the descriptions, and only for its own parts.
spec fn is_remembered(
  event: Event,
  names: Names,
  before: Map<Text, Part>,
  after: Map<Text, Part>,
) -> Bool {
  if event is :described(parts) {
    every name: Text {
      identical(after.get(name), line_for_key(parts, names, name) else before.get(name))
    }
  } else {
    identical(after, before)
  }
}
