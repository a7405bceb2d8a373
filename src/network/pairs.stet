// Ranks the pairs of candidates that may have failed together. A pair's probability is its share of
// the weights of all the pairs and all the single candidates.
//
// Saved histories hold these results bit for bit. Any change to the arithmetic, even to its order,
// makes the audit of an existing history fail.
pub module

import ./ranking { Probability, stray_chance }
import ./tables { Link, Pair, Part, Tables }
import ./weight { Weight }

// Given one failed part, a second is this many times less likely than none.
pub const rarity = 5
const least_reported_total = 0.1
const most_listed = 3

pub data LikelyPair { pair: Pair, probability: Probability }

// `total` is the probability of all the pairs, listed or not.
pub data Pairs { total: Probability, likeliest: List<LikelyPair> }

// One of the numbers whose product is a pair's weight, with the counts that it comes from.
pub data Factor { reason: Reason, value: F64 }

// A link is none if that part isn't known to raise the code.
pub type Reason =
  | prior(first_failures: Int, second_failures: Int, sum_of_priors: i128)
  | code(code: Text, is_active: Bool, first: Link?, second: Link?)

// It's an i128 because a few thousand of the largest starting counts would overflow an Int.
fn sum_of_priors(tables: Tables) -> i128 {
  var sum: i128 = 0
  for name, part in tables.parts {
    if not tables.retired.has(name) { sum += part.failures + 1 }
  }

  sum
}

// Returns the factors of a pair's weight when just `codes` are active. An inactive code that
// neither part raises gives 1, so it's left out.
pub fn factors(tables: Tables, pair: Pair, codes: Set<Text>) -> List<Factor> {
  first = tables.parts[pair.first]
  second = tables.parts[pair.second]
  priors = sum_of_priors(tables)
  var found: List<Factor> = [
    Factor {
      reason: :prior(first.failures, second.failures, priors),
      value: F64(first.failures + 1) * F64(second.failures + 1) / F64(rarity * priors),
    },
  ]
  for code in Set.of(first.links.keys() + second.links.keys() + codes.keys()) {
    unraised = chance_unraised(first, code) * chance_unraised(second, code)
    found.push(Factor {
      reason: :code(code, codes.has(code), first.links.get(code), second.links.get(code)),
      value: if codes.has(code) { 1.0 - (1.0 - stray_chance) * unraised } else { unraised },
    })
  }

  found
}

fn chance_unraised(part: Part, code: Str) -> F64 {
  if part.links.get(code) is some(link) { ranking.unlit_rate(link) } else { 1.0 }
}

// There can be a great many pairs, so each one's weight isn't built from all its factors. It's the
// first part's own weight, times what the second changes: its prior, its inactive codes, and each
// active code that it raises. Only the last of those depends on the first part.
data Candidate {
  alone: Weight,
  as_second: Weight,        // Its share of a pair's prior, times the factors of its inactive codes.
  rates: List<(Int, F64)>,  // The position of each active code that it raises, and its rate.
}

fn candidate(part: Part, codes: Set<Text>, priors: i128) -> Candidate {
  var as_second = weight.product([F64(part.failures + 1) / F64(rarity * priors)])
  var rates = List<(Int, F64)>()
  for code, link in part.links {
    if codes.position(code) is some(at) {
      rates.push((at, ranking.lit_rate(link)))
    } else {
      as_second = as_second.times(ranking.unlit_rate(link))
    }
  }

  Candidate { alone: ranking.weight_of(part, codes), as_second, rates }
}

// If the first part raises an active code at this rate, then a second that raises it at the rate r
// multiplies its factor by 1 + gain * r.
fn gain(rate: F64) -> F64 {
  (1.0 - stray_chance) * (1.0 - rate) / (stray_chance + (1.0 - stray_chance) * rate)
}

fn gains_of(first: Candidate, code_count: Size) -> List<F64> {
  var gains = List.filled(code_count, gain(0.0))
  for (at, rate) in first.rates { gains[at] = gain(rate) }
  gains
}

fn pair_weight(first: Candidate, gains: [F64], second: Candidate) -> Weight {
  var both = first.alone.times_weight(second.as_second)
  for (at, rate) in second.rates { both = both.times(1.0 + gains[at] * rate) }
  both
}

// Two positions among the candidates.
data Weighed { first: Int, second: Int, weight: Weight }

// Keeps the heaviest few in order. Of two that are equal, the one that came first stays ahead.
fn keep_if_heavy(edit heaviest: List<Weighed>, new: Weighed) {
  var at = heaviest.size
  while at > 0 and new.weight.exceeds(heaviest[at - 1].weight) { at -= 1 }
  if at < most_listed {
    heaviest.insert(at, new)
    heaviest.truncate(most_listed)
  }
}

// Returns the heaviest pairs, and the weight of all the pairs if there are any.
fn weigh_pairs(candidates: [Candidate], code_count: Size) -> (List<Weighed>, Weight?) {
  var heaviest = List<Weighed>(), total: Weight? = none
  for first in 0..candidates.size {
    gains = gains_of(candidates[first], code_count)
    for second in first + 1..candidates.size {
      both = pair_weight(candidates[first], gains, candidates[second])
      total = if total is some(sum) { sum.plus(both) } else { both }
      keep_if_heavy(edit heaviest, Weighed { first, second, weight: both })
    }
  }

  (heaviest, total)
}

// Returns none if the pairs are too unlikely to report. Ties stay in the order of the tables.
pub fn rank(tables: Tables, codes: Set<Text>) -> Pairs? {
  // Only parts that the ranking lists are paired, so none is retired.
  claim if result is some(found) {
    every each in found.likeliest {
      ranking.times_listed(tables, each.pair.first, codes) == 1
        and ranking.times_listed(tables, each.pair.second, codes) == 1
        and not tables.retired.has(each.pair.first)
        and not tables.retired.has(each.pair.second)
    }
  }

  names = ranking.candidates(tables, codes)
  priors = sum_of_priors(tables)
  candidates = names.map(name => candidate(tables.parts[name], codes, priors))
  (heaviest, some(of_pairs)) = weigh_pairs(candidates, codes.size) else return none

  var of_all = of_pairs
  for single in candidates { of_all = of_all.plus(single.alone) }
  if of_all.times(least_reported_total).exceeds(of_pairs) { return none }

  Pairs {
    total: of_pairs.share_of(of_all),
    likeliest: heaviest.map(each => LikelyPair {
      pair: Pair { first: names[each.first], second: names[each.second] },
      probability: each.weight.share_of(of_all),
    }),
  }
}
