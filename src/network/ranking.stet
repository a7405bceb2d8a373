// Ranks causes by Bayes' rule. The network has one hidden node, the part that failed, and a child
// for each code. A part's weight is its prior times the chance of what each code is doing, and its
// probability is its share of the candidates' weights.
//
// Saved histories hold these results bit for bit. Any change to the arithmetic, even to its order,
// makes the audit of an existing history fail.
pub module

import ./tables { Link, Part, Tables }
import ./weight { Weight }

// The chance that a code is lit for a reason that has nothing to do with the failed part. Without
// it, one stray code would rule out the real cause.
internal const stray_chance = 0.01

pub type Probability = F64 where 0.0 <= it <= 1.0
pub data Cause { part: Text, probability: Probability }

// One of the numbers whose product is a part's weight, with the counts that it comes from.
pub data Factor { reason: Reason, value: F64 }

pub type Reason =
  | prior(failures: Int)
  | active(code: Str, link: Link)
  | inactive(code: Str, link: Link)
  | stray(code: Str)

// These two add up to 1. They follow Laplace's rule of succession, which adds two imagined failures
// so that no rate is certain. A listed code is lit in one of those, and any other code in neither.
internal fn lit_rate(link: Link) -> F64 {
  rate(link.lit + if link.is_listed { 1 } else { 0 }, link)
}

internal fn unlit_rate(link: Link) -> F64 {
  rate(link.unlit + if link.is_listed { 1 } else { 2 }, link)
}

fn rate(count: Int, link: Link) -> F64 { F64(count) / F64(link.lit + link.unlit + 2) }

// Returns the factors of a part's weight when just `codes` are active. An inactive code also needs
// not to be a stray, but that chance is the same for every part, so it's left out.
pub fn factors(part: Part, codes: Set<Text>) -> List<Factor> {
  var found: List<Factor> = [
    Factor { reason: :prior(part.failures), value: F64(part.failures + 1) },
  ]
  for code, link in part.links {
    found.push(
      if codes.has(code) {
        Factor {
          reason: :active(code, link),
          value: stray_chance + (1.0 - stray_chance) * lit_rate(link),
        }
      } else {
        Factor { reason: :inactive(code, link), value: unlit_rate(link) }
      }
    )
  }

  // These factors are all equal, so the order in which the codes were entered can't change a bit.
  for code in codes {
    if not part.links.has(code) {
      found.push(Factor { reason: :stray(code), value: stray_chance })
    }
  }

  found
}

// How often a ranking lists a part: once if it isn't retired and is known to raise one of the
// codes, or else never.
internal spec fn times_listed(tables: Tables, name: Str, codes: Set<Text>) -> Int {
  if not tables.retired.has(name)
      and tables.parts.get(name) is some(part)
      and any code in codes { part.links.has(code) } {
    1
  } else {
    0
  }
}

internal fn candidates(tables: Tables, codes: Set<Text>) -> List<Text> {
  claim every name: Text {
    result.count(each => each == name) == times_listed(tables, name, codes)
  }

  var names = List<Text>()
  for name, part in tables.parts {
    invariant every other: Text {
      names.count(each => each == other)
        == if _rest.has(other) { 0 } else { times_listed(tables, other, codes) }
    }

    if codes.any(code => part.links.has(code)) and not tables.retired.has(name) { names.push(name) }
  }

  names
}

internal fn weight_of(part: Part, codes: Set<Text>) -> Weight {
  weight.product(factors(part, codes).map(factor => factor.value))
}

// Returns the candidate causes, the likeliest first. Ties stay in the order of the tables.
pub fn rank(tables: Tables, codes: Set<Text>) -> List<Cause> {
  claim every name: Text {
    result.count(cause => cause.part == name) == times_listed(tables, name, codes)
  }

  claim every cause in result { not tables.retired.has(cause.part) }
  claim every i in 1..result.size { result[i - 1].probability >= result[i].probability }

  // Each probability comes from its own part's counts, as a share of all the candidates' weights.
  claim every cause in result {
    weight.is_share(
      cause.probability,
      weight_of(tables.parts[cause.part], codes),
      candidates(tables, codes).map(name => weight_of(tables.parts[name], codes)),
    )
  }

  claim result.is_empty()
    or weight.is_about_one(result.sum(cause => weight.units(cause.probability)), result.size)

  names = candidates(tables, codes)
  weights = names.map(name => weight_of(tables.parts[name], codes))

  var causes = List<Cause>()
  shares = weight.shares(weights)
  for at, probability in shares {
    invariant causes.size == at
    invariant causes.sum(cause => weight.units(cause.probability))
      == shares[..at].sum(share => weight.units(share))
    invariant every name: Text {
      causes.count(cause => cause.part == name) == names[..at].count(each => each == name)
    }

    invariant every cause in causes {
      tables.parts.has(cause.part)
        and weight.is_share(cause.probability, weight_of(tables.parts[cause.part], codes), weights)
    }

    causes.push(Cause { part: names[at], probability })
  }

  causes.sort_with((a, b) => a.probability > b.probability)
  causes
}
