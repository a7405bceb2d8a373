// The shop's tables and cases, and the events that change them. The running program and a replay
// both change them only through `apply`, so the same events always lead to the same state.
//
// This file has the types, and finds things in them. Each other job is in a part of its own.
pub module

import bytes { Bytes }
import network/pairs { Pairs }
import network/ranking { Cause }
import network/tables { Pair, Part, Tables }
import ./renames { Names, Rename }

part diagnosis, refusals, applying, proofs/specs, proofs/lemmas

// A truck's arrival, with the ranking that the technician was given.
pub data Visit {
  truck: Text,
  codes: Set<Text>,
  ranking: List<Cause>,
  two_parts: TwoParts = :not_considered,
}

// What the technician was told about two parts having failed.
pub type TwoParts =
  | not_considered  // An earlier version opened the case.
  | unlikely
  | likely(Pairs)

// A case and its visit know each part by its key.
pub type Case = open(Visit) | confirmed(part: Text) | withdrawn | confirmed_pair(Pair)

// Apart from a visit, an event or a refusal has the names that people used at the time.
pub type Event =
  | described(parts: Map<Text, Part>)
  | opened(Visit)  // This takes the next case number.
  | confirmed(number: Int, part: Text)
  | withdrawn(number: Int)
  | retired(part: Text)
  | confirmed_pair(number: Int, pair: Pair)
  | renamed(Rename)

pub type Refusal =
  | described_differently(part: Text)
  | unknown_part(Text)
  | retired_part(Text)
  | former_name(name: Text, current: Text)
  | name_taken(Text)
  | ambiguous_name(Text)
  | unknown_case(Int)
  | already_confirmed(number: Int, part: Text)
  | already_confirmed_pair(number: Int, first: Text, second: Text)
  | already_withdrawn(number: Int)

pub type Engine {
  pub readonly tables: Tables = Tables.new(),
  descriptions: Map<Text, Part> = Map(),  // Each part's row as it was before it learned anything.
  pub readonly cases: List<Case> = [],    // Cases are numbered from 1.
  pub readonly names: Names = Names.new(),
}
  claim every name, _ in @descriptions { @tables.parts.has(name) }
  claim every name, _ in @tables.parts { @descriptions.has(name) }

  // A name that a rename gave leads to a part, and is no other part's key.
  claim every name, key in @names.keys {
    @tables.parts.has(key) and (name == key or not @tables.parts.has(name))
  }

  // A name stays with its part for good.
  claim every method {
    every name: Text {
      if (old self).has_part(name) { @names.key(name) == (old @names).key(name) }
    }
  }

  claim every method { tables.no_count_shrinks(old @tables, @tables) }

  // No case is lost, and one that has ended never changes again.
  claim every method {
    @cases.size >= old @cases.size
      and every at, was in old @cases { was is :open(_) or identical(@cases[at], was) }
  }

pub Engine is Bytes

pub fn Engine.new() -> Engine { Engine {} }

// This is stricter than `==`, which would ignore the order of a Map, on which rankings depend.
pub fn Engine.is_identical(self, other: Engine) -> Bool {
  claim if identical(self, other) { result }

  // The condition only supposes that there's enough memory to read an engine back.
  claim if result and bytes.try_decode<Engine>(bytes.encode(self)) returns _ {
    identical(self, other)
  }

  proof if bytes.encode(self) == bytes.encode(other)
      and bytes.try_decode<Engine>(bytes.encode(self)) is some(decoded) {
    copy_is_identical(decoded, self)
    copy_is_identical(decoded, other)
  }

  bytes.encode(self) == bytes.encode(other)
}

pub fn Engine.case(self, number: Int) -> read Case? {
  if 1 <= number <= @cases.size { @cases[number - 1] } else { none }
}

// Returns the two names in the order in which their parts were described.
pub fn Engine.pair_of(self, one: Str, other: Str) -> Pair {
  require one != other
  claim (result.first == one and result.second == other)
    or (result.first == other and result.second == one)
  claim if @has_part(one) and @has_part(other) and @names.key(one) != @names.key(other) {
    @is_in_order(result)
  }

  if @place(one) is some(at) and @place(other) is some(other_at) and other_at < at {
    Pair { first: other, second: one }
  } else {
    Pair { first: one, second: other }
  }
}

// These two find the part that has or ever had the name.
internal fn Engine.has_part(self, name: Str) -> Bool { @tables.parts.has(@names.key(name)) }
fn Engine.place(self, name: Str) -> Int? { @tables.parts.position(@names.key(name)) }

// Returns the number of this truck's open case for just these codes, and its visit.
pub fn Engine.find_open(self, truck: Str, codes: Set<Text>) -> (Int, Visit)? {
  claim (result is not none) == any case in @cases { is_open_for(case, truck, codes) }
  claim if result is some((number, visit)) {
    1 <= number <= @cases.size
      and is_open_for(@cases[number - 1], truck, codes)
      and identical(@cases[number - 1], :open(visit))
  }

  for at, case in @cases {
    if case is :open(visit) and visit.truck == truck and visit.codes == codes {
      return (at + 1, visit)
    }
  }

  none
}
