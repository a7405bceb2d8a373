// The shop's tables and cases, and the events that change them. The running program and a replay
// both change them only through `apply`, so the same events always lead to the same state.
pub module

import bytes { Bytes }
import network/pairs { Pairs }
import network/ranking { Cause }
import network/tables { Pair, Part, Tables }

// A truck's arrival, with the ranking that the technician was given.
pub data Visit {
  truck: Text,
  codes: Set<Text>,
  ranking: List<Cause>,
  two_parts: TwoParts = :not_considered,
}

// What the technician was told about two parts having failed.
pub type TwoParts =
  | not_considered  // An earlier version opened the case.
  | unlikely
  | likely(Pairs)

pub type Case = open(Visit) | confirmed(part: Text) | withdrawn | confirmed_pair(Pair)

pub type Event =
  | described(parts: Map<Text, Part>)
  | opened(Visit)  // This takes the next case number.
  | confirmed(number: Int, part: Text)
  | withdrawn(number: Int)
  | retired(part: Text)
  | confirmed_pair(number: Int, pair: Pair)

pub type Refusal =
  | described_differently(part: Text)
  | unknown_part(Text)
  | retired_part(Text)
  | unknown_case(Int)
  | already_confirmed(number: Int, part: Text)
  | already_confirmed_pair(number: Int, pair: Pair)
  | already_withdrawn(number: Int)

pub type Engine {
  pub readonly tables: Tables = Tables.new(),
  descriptions: Map<Text, Part> = Map(),  // Each part's row as it was before it learned anything.
  pub readonly cases: List<Case> = [],    // Cases are numbered from 1.
}
  claim every name, _ in @descriptions { @tables.parts.has(name) }
  claim every name, _ in @tables.parts { @descriptions.has(name) }
  claim every method { tables.no_count_shrinks(old @tables, @tables) }

  // No case is lost, and one that has ended never changes again.
  claim every method {
    @cases.size >= old @cases.size
      and every at, was in old @cases { was is :open(_) or identical(@cases[at], was) }
  }

pub Engine is Bytes

pub fn Engine.new() -> Engine { Engine {} }

// This is stricter than `==`, which would ignore the order of a Map, on which rankings depend.
pub fn Engine.is_identical(self, other: Engine) -> Bool {
  claim if identical(self, other) { result }

  // The condition only supposes that there's enough memory to read an engine back.
  claim if result and bytes.try_decode<Engine>(bytes.encode(self)) returns _ {
    identical(self, other)
  }

  proof if bytes.encode(self) == bytes.encode(other)
      and bytes.try_decode<Engine>(bytes.encode(self)) is some(decoded) {
    copy_is_identical(decoded, self)
    copy_is_identical(decoded, other)
  }

  bytes.encode(self) == bytes.encode(other)
}

// An engine that's read back differs only in its Maps' hash tables, which no code can see.
pub proof fn copy_is_identical(a: Engine, b: Engine) {
  require bytes.is_copy(some(a), b)
  claim identical(a, b)

  maps_go_by_entries()
  prove identical(a.tables.retired, b.tables.retired)
  prove identical(a.tables.parts, b.tables.parts)
  prove identical(a.descriptions, b.descriptions)
  prove identical(a.cases, b.cases)
}

pub fn Engine.case(self, number: Int) -> read Case? {
  if 1 <= number <= @cases.size { @cases[number - 1] } else { none }
}

// Ranks these codes by the tables as they are now.
pub fn Engine.diagnose(self, truck: Str, codes: Set<Text>) -> Visit {
  claim result.truck == truck and identical(result.codes, codes)
  claim @gave_ranking(:opened(result)) and result.two_parts is not :not_considered

  Visit { truck, codes, ranking: ranking.rank(@tables, codes), two_parts: @two_parts(codes) }
}

fn Engine.two_parts(self, codes: Set<Text>) -> TwoParts {
  claim result is not :not_considered

  if pairs.rank(@tables, codes) is some(found) { :likely(found) } else { :unlikely }
}

// Returns true if the tables as they are now give just this visit's ranking, and its pairs if it
// considered any.
pub fn Engine.would_give(self, visit: Visit) -> Bool {
  claim result == @gave_ranking(:opened(visit))

  has_same_bits(visit.ranking, ranking.rank(@tables, visit.codes))
    and (visit.two_parts is :not_considered
      or has_same_pairs(visit.two_parts, @two_parts(visit.codes)))
}

// Returns true if a truck that arrived now would be shown just what this one was. That's stricter
// than `would_give` only for a case that an earlier version opened.
pub fn Engine.is_up_to_date(self, visit: Visit) -> Bool {
  claim result == @shows_the_same(visit)

  @would_give(visit)
    and (visit.two_parts is not :not_considered or @two_parts(visit.codes) is :unlikely)
}

fn has_same_bits(a: [Cause], b: [Cause]) -> Bool {
  claim result == identical(a, b)

  a.size == b.size and every i in 0..a.size {
    a[i].part == b[i].part and a[i].probability.bits() == b[i].probability.bits()
  }
}

fn has_same_pairs(a: TwoParts, b: TwoParts) -> Bool {
  claim result == identical(a, b)

  (:likely(x), :likely(y)) = (a, b) else return a == b
  x.total.bits() == y.total.bits()
    and x.likeliest.size == y.likeliest.size
    and every i in 0..x.likeliest.size {
      x.likeliest[i].pair == y.likeliest[i].pair
        and x.likeliest[i].probability.bits() == y.likeliest[i].probability.bits()
    }
}

// Says that if the event opens a case, its ranking is the one that the tables give, to the last
// bit, and so are its pairs unless an earlier version opened it.
pub spec fn Engine.gave_ranking(self, event: Event) -> Bool {
  if event is :opened(visit) {
    identical(@ranking_for(visit.codes), some(visit.ranking))
      and (visit.two_parts is :not_considered
        or identical(@two_parts_for(visit.codes), some(visit.two_parts)))
  } else {
    true
  }
}

// Says that the tables give the visit's ranking and the pairs that it lists, to the last bit, and
// no pairs if it lists none.
pub spec fn Engine.shows_the_same(self, visit: Visit) -> Bool {
  shown: TwoParts = if visit.two_parts is :likely(_) { visit.two_parts } else { :unlikely }
  identical(@ranking_for(visit.codes), some(visit.ranking))
    and identical(@two_parts_for(visit.codes), some(shown))
}

// These are for claims, to which they're none if `rank` doesn't return.
fn Engine.ranking_for(self, codes: Set<Text>) -> List<Cause>? { ranking.rank(@tables, codes) }
fn Engine.two_parts_for(self, codes: Set<Text>) -> TwoParts? { @two_parts(codes) }

// Returns true if just what the event asks for has been done already. That lets someone who doesn't
// know whether a command got through, as after a crash, safely run it again.
pub fn Engine.is_repeat(self, event: Event) -> Bool {
  claim result == @shows_done(event)

  // Nobody is told that a part was added while it's missing from the tables, or that a case has
  // ended while it's open.
  claim if result and event is :described(parts) {
    every name, _ in parts { @tables.parts.has(name) }
  }

  claim if result
      and event is :confirmed(number, _) | :confirmed_pair(number, _) | :withdrawn(number) {
    1 <= number <= @cases.size and not is_open(@cases, number)
  }

  match event {
    :described(parts) => parts.all((name, part) => @descriptions.get(name) == part)
    :opened(visit) => @find_open(visit.truck, visit.codes) is not none
    :confirmed(number, part) => @case(number) is some(:confirmed(recorded)) and recorded == part
    :confirmed_pair(number, pair) =>
      @case(number) is some(:confirmed_pair(recorded)) and recorded == pair
    :withdrawn(number) => @case(number) is some(:withdrawn)
    :retired(part) => @tables.retired.has(part)
  }
}

// Says that all that the event asks for is in the engine.
pub spec fn Engine.shows_done(self, event: Event) -> Bool {
  match event {
    :described(parts) => every name, part in parts {
      @descriptions.get(name) is some(first) and first == part
    }
    :opened(visit) => any case in @cases { is_open_for(case, visit.truck, visit.codes) }
    :confirmed(number, part) =>
      1 <= number <= @cases.size and @cases[number - 1] is :confirmed(found) and found == part
    :confirmed_pair(number, pair) =>
      1 <= number <= @cases.size and @cases[number - 1] is :confirmed_pair(found) and found == pair
    :withdrawn(number) => 1 <= number <= @cases.size and @cases[number - 1] is :withdrawn
    :retired(part) => @tables.retired.has(part)
  }
}

spec fn is_open_for(case: Case, truck: Str, codes: Set<Text>) -> Bool {
  case is :open(visit) and visit.truck == truck and visit.codes == codes
}

// Returns the number of this truck's open case for just these codes, and its visit.
pub fn Engine.find_open(self, truck: Str, codes: Set<Text>) -> (Int, Visit)? {
  claim (result is not none) == any case in @cases { is_open_for(case, truck, codes) }
  claim if result is some((number, visit)) {
    1 <= number <= @cases.size
      and is_open_for(@cases[number - 1], truck, codes)
      and identical(@cases[number - 1], :open(visit))
  }

  for at, case in @cases {
    if case is :open(visit) and visit.truck == truck and visit.codes == codes {
      return (at + 1, visit)
    }
  }

  none
}

fn Engine.refusal_to_close(self, number: Int) -> Refusal? {
  match @case(number) else return :unknown_case(number) {
    :open(_) => none
    :confirmed(part) => :already_confirmed(number, part)
    :confirmed_pair(pair) => :already_confirmed_pair(number, pair)
    :withdrawn => :already_withdrawn(number)
  }
}

fn Engine.refusal_of_part(self, part: Str) -> Refusal? {
  if not @tables.parts.has(part) { return :unknown_part(part) }
  if @tables.retired.has(part) { :retired_part(part) } else { none }
}

// Returns the reason why `apply` would refuse the event, if there is one.
pub fn Engine.refusal(self, event: Event) -> Refusal? {
  match event {
    :described(parts) => {
      for name, part in parts {
        if @descriptions.get(name) is some(first) and first != part {
          return :described_differently(name)
        }
      }

      none
    }
    :opened(_) => none
    :confirmed(number, part) => @refusal_to_close(number) else @refusal_of_part(part)
    :confirmed_pair(number, pair) =>
      @refusal_to_close(number) else @refusal_of_part(pair.first) else @refusal_of_part(pair.second)
    :withdrawn(number) => @refusal_to_close(number)
    :retired(part) => @refusal_of_part(part)
  }
}

pub fn Engine.apply(edit self, event: Event) fails Refusal {
  claim if fails { identical(self, old self) }
  claim if succeeds { @shows_done(event) }
  claim if succeeds {
    is_learned(event, old self, self)
      and is_tracked(event, old @cases, @cases)
      and is_remembered(event, old @descriptions, @descriptions)
  }

  // A part is retired only by its own event, and stays retired.
  claim if succeeds {
    every name: Text {
      @tables.retired.has(name)
        == ((old @tables).retired.has(name) or (event is :retired(part) and part == name))
    }
  }

  claim if event is :retired(part) { succeeds == is_in_use(old @tables, part) }

  // An open case can always be withdrawn, or confirmed with any one or two parts that are in use.
  // No other case can.
  claim if event is :withdrawn(number) { succeeds == is_open(old @cases, number) }
  claim if event is :confirmed(number, part) {
    succeeds == (is_open(old @cases, number) and is_in_use(old @tables, part))
  }

  claim if event is :confirmed_pair(number, pair) {
    succeeds
      == (is_open(old @cases, number)
        and is_in_use(old @tables, pair.first)
        and is_in_use(old @tables, pair.second))
  }

  // A truck is never turned away, and a description only if it differs from an earlier one.
  claim if event is :opened(_) { succeeds }
  claim if event is :described(parts) {
    succeeds == every name, part in parts { ((old @descriptions).get(name) else part) == part }
  }

  if @refusal(event) is some(reason) { fail reason }
  match event {
    :described(parts) => {
      @tables.add_parts(parts)
      for name, part in parts { @descriptions[name] = part }
    }
    :opened(visit) => @cases.push(:open(visit))
    :confirmed(number, part) => {
      :open(visit) = @cases[number - 1] else panic("a case that isn't open is refused")
      @tables.learn(part, visit.codes)
      @cases[number - 1] = :confirmed(part)
    }
    :confirmed_pair(number, pair) => {
      :open(visit) = @cases[number - 1] else panic("a case that isn't open is refused")
      @tables.learn_pair(pair, visit.codes)
      @cases[number - 1] = :confirmed_pair(pair)
    }
    :withdrawn(number) => @cases[number - 1] = :withdrawn
    :retired(part) => @tables.retire(part)
  }
}

// Returns the engine that the event leads to, or none if it's refused. It's for claims.
pub fn Engine.after(self, event: Event) -> Engine? {
  var next = copy self
  next.apply(event) catch _ { return none }
  next
}

spec fn is_open(cases: [Case], number: Int) -> Bool {
  1 <= number <= cases.size and cases[number - 1] is :open(_)
}

spec fn is_in_use(learned: Tables, part: Str) -> Bool {
  learned.parts.has(part) and not learned.retired.has(part)
}

// Only a description adds parts. Only a confirmed repair changes a part's counts, and it counts the
// codes of its own case.
spec fn is_learned(event: Event, before: Engine, after: Engine) -> Bool {
  match event {
    :described(parts) => tables.has_parts_added(before.tables, after.tables, parts)
    :opened(_) | :withdrawn(_) => identical(after.tables, before.tables)
    :retired(_) => identical(after.tables.parts, before.tables.parts)
    :confirmed(number, part) => 1 <= number <= before.cases.size
      and before.cases[number - 1] is :open(visit)
      and tables.has_one_more_repair(before.tables, after.tables, part, visit.codes)
    :confirmed_pair(number, pair) => 1 <= number <= before.cases.size
      and before.cases[number - 1] is :open(visit)
      and tables.has_one_more_pair_repair(before.tables, after.tables, pair, visit.codes)
  }
}

// A case changes only when it is itself confirmed or withdrawn.
spec fn is_tracked(event: Event, before: [Case], after: [Case]) -> Bool {
  match event {
    :described(_) | :retired(_) => identical(after, before)
    :opened(visit) => identical(after, before + [Case.open(visit)])
    :confirmed(number, part) => is_open(before, number)
      and identical(after, before.with_item_at(number - 1, :confirmed(part)))
    :confirmed_pair(number, pair) => is_open(before, number)
      and identical(after, before.with_item_at(number - 1, :confirmed_pair(pair)))
    :withdrawn(number) =>
      is_open(before, number) and identical(after, before.with_item_at(number - 1, :withdrawn))
  }
}

// Only a description changes what's remembered of the descriptions, and only for its own parts.
spec fn is_remembered(event: Event, before: Map<Text, Part>, after: Map<Text, Part>) -> Bool {
  if event is :described(parts) {
    every name: Text {
      identical(after.get(name), parts.get(name) else before.get(name))
    }
  } else {
    identical(after, before)
  }
}
