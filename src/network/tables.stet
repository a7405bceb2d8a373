// The count tables of the network, and how they learn. Each part has a row. Its cells are the
// number of times that the part failed and, for every code, the number of those failures in which
// the code was lit, and in which it was unlit.
pub module

import bytes { Bytes }

pub type Count = Int where it >= 0

// What's known about one code when one part has failed.
pub data Link {
  is_listed: Bool,  // The shop says that the part can raise the code.
  lit: Count,
  unlit: Count,
}

// `links` has only the codes that the part is known to raise. Use `link` to look up any code.
pub data Part { failures: Count, links: Map<Text, Link> }

// A code that has no link was unlit in every one of the part's failures.
pub fn Part.link(self, code: Str) -> Link {
  @links.get(code) else Link { is_listed: false, lit: 0, unlit: @failures }
}

// Says that `after` is `before` with one more failure counted, in which just `codes` were lit.
pub spec fn has_one_more_failure(before: Part, after: Part, codes: Set<Text>) -> Bool {
  after.failures == before.failures + 1 and every code: Text {
    after.link(code).is_listed == before.link(code).is_listed
      and after.link(code).lit == before.link(code).lit + (if codes.has(code) { 1 } else { 0 })
      and after.link(code).unlit == before.link(code).unlit + (if codes.has(code) { 0 } else { 1 })
  }
}

fn Part.count_failure(edit self, codes: Set<Text>) {
  claim has_one_more_failure(old self, self, codes)

  for code in codes {
    invariant @failures == old @failures
    invariant every other: Text { @link(other) == (old self).link(other) }
    invariant every other in codes { _rest.has(other) or @links.has(other) }

    if not @links.has(code) { @links[code] = @link(code) }
  }

  @count_known_codes(codes)
}

// Says that `after` is `before` with one more failure counted, in which just those of `codes` that
// it was known to raise were lit, and that it's known to raise the same codes as before.
spec fn has_one_more_known_failure(before: Part, after: Part, codes: Set<Text>) -> Bool {
  after.failures == before.failures + 1 and every code: Text {
    is_lit = codes.has(code) and before.links.has(code)
    after.links.has(code) == before.links.has(code)
      and after.link(code).is_listed == before.link(code).is_listed
      and after.link(code).lit == before.link(code).lit + (if is_lit { 1 } else { 0 })
      and after.link(code).unlit == before.link(code).unlit + (if is_lit { 0 } else { 1 })
  }
}

// Counts a failure without learning a new code from it.
fn Part.count_known_codes(edit self, codes: Set<Text>) {
  claim has_one_more_known_failure(old self, self, codes)

  for code, edit link in @links {
    if codes.has(code) { link.lit += 1 } else { link.unlit += 1 }
  }

  @failures += 1
}

// Two parts that failed together.
pub data Pair { first: Text, second: Text } where first != second

// The parts are in the order in which they were described.
pub type Tables {
  pub readonly parts: Map<Text, Part> = Map(),
  pub readonly retired: Set<Text> = Set(),  // These keep their rows, but are no longer ranked.
}
  claim every method { no_count_shrinks(old self, self) }

  // Retiring is final.
  claim every method {
    every name in old @retired { @retired.has(name) }
  }

pub Tables is Bytes

pub spec fn no_count_shrinks(before: Tables, after: Tables) -> Bool {
  every name, was in before.parts {
    after.parts.get(name) is some(now) and now.failures >= was.failures and every code: Text {
      now.link(code).lit >= was.link(code).lit and now.link(code).unlit >= was.link(code).unlit
    }
  }
}

// Says that `after` is `before` with one repair of this part counted, and nothing else changed.
pub spec fn has_one_more_repair(
  before: Tables,
  after: Tables,
  name: Str,
  codes: Set<Text>,
) -> Bool {
  before.parts.get(name) is some(was)
    and after.parts.get(name) is some(now)
    and has_one_more_failure(was, now, codes)
    and every other: Text {
      other == name or identical(after.parts.get(other), before.parts.get(other))
    }
}

// The same for a repair of two parts, neither of which learns a new code.
pub spec fn has_one_more_pair_repair(
  before: Tables,
  after: Tables,
  pair: Pair,
  codes: Set<Text>,
) -> Bool {
  every name: Text {
    if name == pair.first or name == pair.second {
      before.parts.get(name) is some(was)
        and after.parts.get(name) is some(now)
        and has_one_more_known_failure(was, now, codes)
    } else {
      identical(after.parts.get(name), before.parts.get(name))
    }
  }
}

// Says that the parts of `before` keep their rows, that each new one of `added` has just the row
// that it was given, and that there's no other part.
pub spec fn has_parts_added(before: Tables, after: Tables, added: Map<Text, Part>) -> Bool {
  every name: Text {
    identical(after.parts.get(name), before.parts.get(name) else added.get(name))
  }
}

pub fn Tables.new() -> Tables { Tables {} }

// Adds the rows of new parts. A part that's here already keeps the row that it has.
pub fn Tables.add_parts(edit self, parts: Map<Text, Part>) {
  claim has_parts_added(old self, self, parts)
  claim identical(@retired, old @retired)

  for name, part in parts {
    if not @parts.has(name) { @parts[name] = part }
  }
}

// Counts one confirmed repair of the part `name`, on a truck whose active codes were `codes`.
pub fn Tables.learn(edit self, name: Str, codes: Set<Text>) {
  require @parts.has(name)
  claim has_one_more_repair(old self, self, name, codes)
  claim identical(@retired, old @retired)

  @parts[name].count_failure(codes)
}

// Counts one repair of two parts. Nobody knows which of them raised a code that neither was known
// to, so neither learns it.
pub fn Tables.learn_pair(edit self, pair: Pair, codes: Set<Text>) {
  require @parts.has(pair.first), @parts.has(pair.second)
  claim has_one_more_pair_repair(old self, self, pair, codes)
  claim identical(@retired, old @retired)

  @parts[pair.first].count_known_codes(codes)
  @parts[pair.second].count_known_codes(codes)
}

pub fn Tables.retire(edit self, name: Str) {
  claim identical(@parts, old @parts)
  claim every other: Text {
    @retired.has(other) == (other == name or (old @retired).has(other))
  }

  @retired.add(name)
}
