// A product of many probabilities, which a plain F64 would round to zero.
//
// It uses only multiplication and division, whose results IEEE 754 fixes to the last bit.
// Logarithms would also avoid the underflow, but their last bits vary, and a replay has to match
// exactly.

part proofs/weight

// A power of two, so that scaling by it rounds nothing.
const scale_step = F64(0.5).powi(256)

// A power of two too, so it changes no bit of any share. It keeps a total above 1e-60, which is as
// small a divisor as the prover can follow.
const lift = F64(2.0).powi(72)

// Stands for `value` times `scale_step` to the power `scale`.
internal type Weight { value: F64, scale: Size }

type Rescaled = F64 where 0.0 <= it <= 1e41

// Returns the product of factors that are each between 2^-256 and 2^63, with at most one above 1.
internal fn product(factors: [F64]) -> Weight {
  var value = 1.0, scale = 0
  for factor in factors {
    value *= factor
    if value < scale_step {
      value /= scale_step
      scale += 1
    }
  }

  Weight { value, scale }
}

// Brings a value that's within one step of a product's range back into it.
fn normalized(value: F64, scale: Size) -> Weight {
  if value < scale_step {
    Weight { value: value / scale_step, scale: scale + 1 }
  } else if value >= 1.0 and scale > 0 {
    Weight { value: value * scale_step, scale: scale - 1 }
  } else {
    Weight { value, scale }
  }
}

// Returns two weights as plain numbers, on the same scale.
fn aligned(a: Weight, b: Weight) -> (F64, F64) {
  if a.scale == b.scale { return (a.value, b.value) }

  least = min(a.scale, b.scale)
  (a.value * scale_step.powi(a.scale - least), b.value * scale_step.powi(b.scale - least))
}

// The factor is between 2^-256 and 2^63.
internal fn Weight.times(self, factor: F64) -> Weight { normalized(@value * factor, @scale) }

internal fn Weight.times_weight(self, other: Weight) -> Weight {
  normalized(@value * other.value, @scale + other.scale)
}

internal fn Weight.plus(self, other: Weight) -> Weight {
  (a, b) = aligned(self, other)
  normalized(a + b, min(@scale, other.scale))
}

internal fn Weight.share_of(self, total: Weight) -> F64 {
  (a, b) = aligned(self, total)
  a / b
}

// Returns true if this weight is larger by more than rounding would explain. Equal weights can
// differ in their last digits, since those depend on the order of the factors.
internal fn Weight.exceeds(self, other: Weight) -> Bool {
  (a, b) = aligned(self, other)
  a > b * (1.0 + 1e-12)
}

fn least_scale(weights: [Weight]) -> Size {
  claim every weight in weights { result <= weight.scale }
  claim weights.is_empty() or any weight in weights { result == weight.scale }

  weights.map(weight => weight.scale).min() else 0
}

fn rescale(weight: Weight, least: Size) -> Rescaled {
  require weight.value * lift >= 1e-56  // A product's value is at least `scale_step`.
  claim identical(result, weight.value * scale_step.powi(weight.scale - least) * lift)
  claim if weight.scale == least { result >= 1e-56 }

  prove if weight.scale == least { scale_step.powi(weight.scale - least) == 1.0 }
  prove weight.value * 1.0 == weight.value
  weight.value * scale_step.powi(weight.scale - least) * lift
}

// A weight as a plain number, on the scale of the largest of `all`.
spec fn rescaled(weight: Weight, all: [Weight]) -> F64 {
  weight.value * scale_step.powi(weight.scale - least_scale(all)) * lift
}

spec fn total_of(values: [F64]) -> F64 {
  last = values.last() else return 0.0
  total_of(values[..values.size - 1]) + last
}

// Says that `share` is this weight, divided by the total of `all`.
internal spec fn is_share(share: F64, weight: Weight, all: [Weight]) -> Bool {
  identical(share, rescaled(weight, all) / total_of(all.map(each => rescaled(each, all))))
}

// A float's sum depends on its order, so claims add up shares as whole numbers of 10^-15.
internal spec fn units(share: F64) -> Int { (share * 1e15).to_int() else 0 }

// Says that this many shares, which have these units in all, add up to 1 apart from their rounding.
internal spec fn is_about_one(total_units: Int, count: Int) -> Bool {
  (total_units - 1_000_000_000_000_000).abs() <= 5 * count
}

// Returns each weight's share of their total.
internal fn shares(weights: [Weight]) -> List<F64> {
  claim result.size == weights.size
  claim weights.is_empty() or is_about_one(result.sum(share => units(share)), result.size)
  claim every i in 0..weights.size { is_share(result[i], weights[i], weights) }

  least = least_scale(weights)
  values = weights.map(weight => rescale(weight, least))
  var total = 0.0
  for at, value in values {
    invariant identical(total, total_of(values[..at]))

    total += value
  }

  prove every i in 0..weights.size { identical(values[i], rescaled(weights[i], weights)) }
  prove identical(values, weights.map(each => rescaled(each, weights)))
  prove every i in 0..weights.size {
    if weights[i].scale == least { values[i] >= 1e-56 }
  }

  quotients = values.map(value => value / total)
  proof if not weights.is_empty() { quotients_add_up(values, quotients) }
  quotients
}

expect shares([product([3.0]), product([2.0, 0.5])]) == [0.75, 0.25]
expect shares([]) == []

test "products that are too small for a float keep their ratio" {
  halves = List.filled(5000, 0.5)
  expect shares([product([3.0] + halves), product(halves)]) == [0.75, 0.25]
  expect shares([product(halves), product([1.0])]) == [0.0, 1.0]
}

test "weights can be multiplied, added and compared across scales" {
  halvings = each(0..=600)
  small = product(List.filled(halvings, 0.5))
  half = small.times(0.5)
  expect half.plus(half) == small and half.times(2.0) == small
  expect half.times_weight(half) == product(List.filled(2 * halvings + 2, 0.5))
  expect half.share_of(half.plus(small)) == 1.0 / 3.0
  expect small.exceeds(half) and not half.exceeds(small) and not small.exceeds(small)
}
