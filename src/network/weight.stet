// A product of many probabilities, which a plain F64 would round to zero.
//
// It uses only multiplication and division, whose results IEEE 754 fixes to the last bit.
// Logarithms would also avoid the underflow, but their last bits vary, and a replay has to match
// exactly.

// A power of two, so that scaling by it rounds nothing.
const scale_step = F64(0.5).powi(256)

// Stands for `value` times `scale_step` to the power `scale`.
internal type Weight { value: F64, scale: Size }

// Returns the product of factors that are each between 2^-256 and 2^256, with at most one above 1.
internal fn product(factors: [F64]) -> Weight {
  var value = 1.0, scale = 0
  for factor in factors {
    value *= factor
    if value < scale_step {
      value /= scale_step
      scale += 1
    }
  }

  Weight { value, scale }
}

fn least_scale(weights: [Weight]) -> Size {
  claim every weight in weights { result <= weight.scale }
  claim weights.is_empty() or any weight in weights { result == weight.scale }

  weights.map(weight => weight.scale).min() else 0
}

// A weight as a plain number, on the scale of the largest of `all`.
spec fn rescaled(weight: Weight, all: [Weight]) -> F64 {
  weight.value * scale_step.powi(weight.scale - least_scale(all))
}

spec fn total_of(values: [F64]) -> F64 {
  last = values.last() else return 0.0
  total_of(values[..values.size - 1]) + last
}

// Says that `share` is this weight, divided by the total of `all`.
internal spec fn is_share(share: F64, weight: Weight, all: [Weight]) -> Bool {
  identical(share, rescaled(weight, all) / total_of(all.map(each => rescaled(each, all))))
}

// Returns each weight's share of their total.
internal fn shares(weights: [Weight]) -> List<F64> {
  claim result.size == weights.size
  claim every i in 0..weights.size { is_share(result[i], weights[i], weights) }

  least = least_scale(weights)
  values = weights.map(weight => weight.value * scale_step.powi(weight.scale - least))
  var total = 0.0
  for at, value in values {
    invariant identical(total, total_of(values[..at]))

    total += value
  }

  values.map(value => value / total)
}

expect shares([product([3.0]), product([2.0, 0.5])]) == [0.75, 0.25]
expect shares([]) == []

test "products that are too small for a float keep their ratio" {
  halves = List.filled(5000, 0.5)
  expect shares([product([3.0] + halves), product(halves)]) == [0.75, 0.25]
  expect shares([product(halves), product([1.0])]) == [0.0, 1.0]
}
