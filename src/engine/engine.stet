// The shop's tables and cases, and the events that change them. The running program and a replay
// both change them only through `apply`, so the same events always lead to the same state.
pub module

import bytes { Bytes }
import network/pairs { Pairs }
import network/ranking { Cause }
import network/tables { Pair, Part, Tables }
import ./renames { Names, Rename }

part proofs/specs, proofs/lemmas

// A truck's arrival, with the ranking that the technician was given.
pub data Visit {
  truck: Text,
  codes: Set<Text>,
  ranking: List<Cause>,
  two_parts: TwoParts = :not_considered,
}

// What the technician was told about two parts having failed.
pub type TwoParts =
  | not_considered  // An earlier version opened the case.
  | unlikely
  | likely(Pairs)

// A case and its visit know each part by its key.
pub type Case = open(Visit) | confirmed(part: Text) | withdrawn | confirmed_pair(Pair)

// Apart from a visit, an event or a refusal has the names that people used at the time.
pub type Event =
  | described(parts: Map<Text, Part>)
  | opened(Visit)  // This takes the next case number.
  | confirmed(number: Int, part: Text)
  | withdrawn(number: Int)
  | retired(part: Text)
  | confirmed_pair(number: Int, pair: Pair)
  | renamed(Rename)

pub type Refusal =
  | described_differently(part: Text)
  | unknown_part(Text)
  | retired_part(Text)
  | former_name(name: Text, current: Text)
  | name_taken(Text)
  | ambiguous_name(Text)
  | unknown_case(Int)
  | already_confirmed(number: Int, part: Text)
  | already_confirmed_pair(number: Int, first: Text, second: Text)
  | already_withdrawn(number: Int)

pub type Engine {
  pub readonly tables: Tables = Tables.new(),
  descriptions: Map<Text, Part> = Map(),  // Each part's row as it was before it learned anything.
  pub readonly cases: List<Case> = [],    // Cases are numbered from 1.
  pub readonly names: Names = Names.new(),
}
  claim every name, _ in @descriptions { @tables.parts.has(name) }
  claim every name, _ in @tables.parts { @descriptions.has(name) }

  // A name that a rename gave leads to a part, and is no other part's key.
  claim every name, key in @names.keys {
    @tables.parts.has(key) and (name == key or not @tables.parts.has(name))
  }

  // A name stays with its part for good.
  claim every method {
    every name: Text {
      if (old self).has_part(name) { @names.key(name) == (old @names).key(name) }
    }
  }

  claim every method { tables.no_count_shrinks(old @tables, @tables) }

  // No case is lost, and one that has ended never changes again.
  claim every method {
    @cases.size >= old @cases.size
      and every at, was in old @cases { was is :open(_) or identical(@cases[at], was) }
  }

pub Engine is Bytes

pub fn Engine.new() -> Engine { Engine {} }

// This is stricter than `==`, which would ignore the order of a Map, on which rankings depend.
pub fn Engine.is_identical(self, other: Engine) -> Bool {
  claim if identical(self, other) { result }

  // The condition only supposes that there's enough memory to read an engine back.
  claim if result and bytes.try_decode<Engine>(bytes.encode(self)) returns _ {
    identical(self, other)
  }

  proof if bytes.encode(self) == bytes.encode(other)
      and bytes.try_decode<Engine>(bytes.encode(self)) is some(decoded) {
    copy_is_identical(decoded, self)
    copy_is_identical(decoded, other)
  }

  bytes.encode(self) == bytes.encode(other)
}

pub fn Engine.case(self, number: Int) -> read Case? {
  if 1 <= number <= @cases.size { @cases[number - 1] } else { none }
}

// Returns the two names in the order in which their parts were described.
pub fn Engine.pair_of(self, one: Str, other: Str) -> Pair {
  require one != other
  claim (result.first == one and result.second == other)
    or (result.first == other and result.second == one)
  claim if @has_part(one) and @has_part(other) and @names.key(one) != @names.key(other) {
    @is_in_order(result)
  }

  if @place(one) is some(at) and @place(other) is some(other_at) and other_at < at {
    Pair { first: other, second: one }
  } else {
    Pair { first: one, second: other }
  }
}

// These two find the part that has or ever had the name.
internal fn Engine.has_part(self, name: Str) -> Bool { @tables.parts.has(@names.key(name)) }
fn Engine.place(self, name: Str) -> Int? { @tables.parts.position(@names.key(name)) }

// Ranks these codes by the tables as they are now.
pub fn Engine.diagnose(self, truck: Str, codes: Set<Text>) -> Visit {
  claim result.truck == truck and identical(result.codes, codes)
  claim @gave_ranking(:opened(result)) and result.two_parts is not :not_considered

  Visit { truck, codes, ranking: ranking.rank(@tables, codes), two_parts: @two_parts(codes) }
}

fn Engine.two_parts(self, codes: Set<Text>) -> TwoParts {
  claim result is not :not_considered

  if pairs.rank(@tables, codes) is some(found) { :likely(found) } else { :unlikely }
}

// Returns true if the tables as they are now give just this visit's ranking, and its pairs if it
// considered any.
pub fn Engine.would_give(self, visit: Visit) -> Bool {
  claim result == @gave_ranking(:opened(visit))

  has_same_bits(visit.ranking, ranking.rank(@tables, visit.codes))
    and (visit.two_parts is :not_considered
      or has_same_pairs(visit.two_parts, @two_parts(visit.codes)))
}

// Returns true if a truck that arrived now would be shown just what this one was. That's stricter
// than `would_give` only for a case that an earlier version opened.
pub fn Engine.is_up_to_date(self, visit: Visit) -> Bool {
  claim result == @shows_the_same(visit)

  @would_give(visit)
    and (visit.two_parts is not :not_considered or @two_parts(visit.codes) is :unlikely)
}

fn has_same_bits(a: [Cause], b: [Cause]) -> Bool {
  claim result == identical(a, b)

  a.size == b.size and every i in 0..a.size {
    a[i].part == b[i].part and a[i].probability.bits() == b[i].probability.bits()
  }
}

fn has_same_pairs(a: TwoParts, b: TwoParts) -> Bool {
  claim result == identical(a, b)

  (:likely(x), :likely(y)) = (a, b) else return a == b
  x.total.bits() == y.total.bits()
    and x.likeliest.size == y.likeliest.size
    and every i in 0..x.likeliest.size {
      x.likeliest[i].pair == y.likeliest[i].pair
        and x.likeliest[i].probability.bits() == y.likeliest[i].probability.bits()
    }
}

// Returns true if just what the event asks for has been done already. That lets someone who doesn't
// know whether a command got through, as after a crash, safely run it again, even if one of its
// parts has been renamed since.
pub fn Engine.is_repeat(self, event: Event) -> Bool {
  claim result == @shows_done(event)

  // Nobody is told that a part was added while it's missing from the tables, or that a case has
  // ended while it's open.
  claim if result and event is :described(parts) {
    every name, _ in parts { @has_part(name) }
  }

  claim if result
      and event is :confirmed(number, _) | :confirmed_pair(number, _) | :withdrawn(number) {
    1 <= number <= @cases.size and not is_open(@cases, number)
  }

  match event {
    :described(parts) => parts.all((name, part) => @descriptions.get(@names.key(name)) == part)
    :opened(visit) => @find_open(visit.truck, visit.codes) is not none
    :confirmed(number, part) =>
      @case(number) is some(:confirmed(recorded)) and recorded == @names.key(part)
    :confirmed_pair(number, pair) => @case(number) is some(:confirmed_pair(recorded))
      and recorded.first == @names.key(pair.first)
      and recorded.second == @names.key(pair.second)
    :withdrawn(number) => @case(number) is some(:withdrawn)
    :retired(part) => @tables.retired.has(@names.key(part))
    :renamed(rename) => @names.is_latest(rename)
  }
}

// Returns the number of this truck's open case for just these codes, and its visit.
pub fn Engine.find_open(self, truck: Str, codes: Set<Text>) -> (Int, Visit)? {
  claim (result is not none) == any case in @cases { is_open_for(case, truck, codes) }
  claim if result is some((number, visit)) {
    1 <= number <= @cases.size
      and is_open_for(@cases[number - 1], truck, codes)
      and identical(@cases[number - 1], :open(visit))
  }

  for at, case in @cases {
    if case is :open(visit) and visit.truck == truck and visit.codes == codes {
      return (at + 1, visit)
    }
  }

  none
}

fn Engine.refusal_to_close(self, number: Int) -> Refusal? {
  match @case(number) else return :unknown_case(number) {
    :open(_) => none
    :confirmed(part) => :already_confirmed(number, @names.current(part))
    :confirmed_pair(pair) =>
      :already_confirmed_pair(number, @names.current(pair.first), @names.current(pair.second))
    :withdrawn => :already_withdrawn(number)
  }
}

// Returns none if a part is now named this.
fn Engine.refusal_of_name(self, name: Str) -> Refusal? {
  if not @has_part(name) { return :unknown_part(name) }
  current = @names.current(name)
  if current != name { :former_name(name, current) } else { none }
}

fn Engine.refusal_of_part(self, name: Str) -> Refusal? {
  if @refusal_of_name(name) is some(reason) { return reason }
  if @tables.retired.has(@names.key(name)) { :retired_part(name) } else { none }
}

fn Engine.refusal_to_rename(self, rename: Rename) -> Refusal? {
  if @refusal_of_name(rename.from) is some(reason) { return reason }
  is_taken = @has_part(rename.to) and @names.key(rename.to) != @names.key(rename.from)
  if is_taken { :name_taken(rename.to) } else { none }
}

// Returns the reason why `apply` would refuse the event, if there is one.
pub fn Engine.refusal(self, event: Event) -> Refusal? {
  match event {
    :described(parts) => {
      for name, part in parts {
        if @descriptions.get(@names.key(name)) is some(first) and first != part {
          return @refusal_of_name(name) else :described_differently(name)
        }
      }

      none
    }
    :opened(_) => none
    :confirmed(number, part) => @refusal_to_close(number) else @refusal_of_part(part)
    :confirmed_pair(number, pair) =>
      @refusal_to_close(number) else @refusal_of_part(pair.first) else @refusal_of_part(pair.second)
    :withdrawn(number) => @refusal_to_close(number)
    :retired(part) => @refusal_of_part(part)
    :renamed(rename) => @refusal_to_rename(rename)
  }
}

pub fn Engine.apply(edit self, event: Event) fails Refusal {
  claim if fails { identical(self, old self) }
  claim if succeeds { @shows_done(event) }
  claim if succeeds {
    is_learned(event, old self, self)
      and is_tracked(event, old @names, old @cases, @cases)
      and is_remembered(event, old @names, old @descriptions, @descriptions)
  }

  // A part is retired only by its own event, and stays retired.
  claim if succeeds {
    every key: Text {
      @tables.retired.has(key)
        == ((old @tables).retired.has(key)
          or (event is :retired(part) and (old @names).key(part) == key))
    }
  }

  claim if event is :retired(part) { succeeds == is_in_use(old self, part) }

  // Any part can be renamed, to any name that no other part has ever had.
  claim if event is :renamed(rename) {
    succeeds
      == (is_named(old self, rename.from)
        and (not (old self).has_part(rename.to)
          or (old @names).key(rename.to) == (old @names).key(rename.from)))
  }

  // Only a rename changes a name, and only that of its own part.
  claim if event is not :renamed(_) { identical(@names, old @names) }
  claim if succeeds and event is :renamed(rename) {
    every key, _ in @tables.parts {
      was = (old @names).current(key)
      @names.current(key) == if was == rename.from { rename.to } else { was }
    }
  }

  // An open case can always be withdrawn, or confirmed with any one or two parts that are in use.
  // No other case can.
  claim if event is :withdrawn(number) { succeeds == is_open(old @cases, number) }
  claim if event is :confirmed(number, part) {
    succeeds == (is_open(old @cases, number) and is_in_use(old self, part))
  }

  claim if event is :confirmed_pair(number, pair) {
    succeeds
      == (is_open(old @cases, number)
        and is_in_use(old self, pair.first)
        and is_in_use(old self, pair.second))
  }

  // A truck is never turned away, and a description only if it differs from an earlier one.
  claim if event is :opened(_) { succeeds }
  claim if event is :described(parts) {
    succeeds == every name, part in parts {
      ((old @descriptions).get((old @names).key(name)) else part) == part
    }
  }

  if @refusal(event) is some(reason) { fail reason }
  match event {
    :described(parts) => {
      lines = lines_for_keys(parts, @names)
      @tables.add_parts(lines)
      remember(edit @descriptions, lines)

      // A description may have a part's line twice, under two of its names.
      prove every name, part in parts {
        @descriptions.get(@names.key(name)) is some(first) and first == part
      } by {
        if (old @descriptions).get(@names.key(name)) is some(was)
            and lines.get(@names.key(name)) is some(line) {
          equal_lines(was, line, part)
        }
      }
    }
    :opened(visit) => @cases.push(:open(visit))
    :confirmed(number, part) => {
      :open(visit) = @cases[number - 1] else panic("a case that isn't open is refused")
      key = @names.key(part)
      @tables.learn(key, visit.codes)
      @cases[number - 1] = :confirmed(key)
    }
    :confirmed_pair(number, pair) => {
      :open(visit) = @cases[number - 1] else panic("a case that isn't open is refused")
      keys = @names.key_pair(pair)
      @tables.learn_pair(keys, visit.codes)
      @cases[number - 1] = :confirmed_pair(keys)
    }
    :withdrawn(number) => @cases[number - 1] = :withdrawn
    :retired(part) => @tables.retire(@names.key(part))
    :renamed(rename) => @names.rename(rename)
  }
}

// Leaves out each line under a name that a rename gave, since its part is here already.
fn lines_for_keys(parts: Map<Text, Part>, names: Names) -> Map<Text, Part> {
  claim every key: Text { identical(result.get(key), line_for_key(parts, names, key)) }

  parts.filter((name, _) => not names.keys.has(name))
}

fn remember(edit descriptions: Map<Text, Part>, lines: Map<Text, Part>) {
  claim every key: Text {
    identical(descriptions.get(key), lines.get(key) else (old descriptions).get(key))
  }

  for key, part in lines { descriptions[key] = part }
}
