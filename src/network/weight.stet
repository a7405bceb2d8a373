// A product of many probabilities, which a plain F64 would round to zero.
//
// It uses only multiplication and division, whose results IEEE 754 fixes to the last bit.
// Logarithms would also avoid the underflow, but their last bits vary, and a replay has to match
// exactly.

// A power of two, so that scaling by it rounds nothing.
const scale_step = F64(0.5).powi(256)

// Stands for `value` times `scale_step` to the power `scale`.
internal type Weight { value: F64, scale: Int }

// Returns the product of factors that are each between 2^-256 and 2^256, with at most one above 1.
internal fn product(factors: [F64]) -> Weight {
  var value = 1.0, scale = 0
  for factor in factors {
    value *= factor
    if value < scale_step {
      value /= scale_step
      scale += 1
    }
  }

  Weight { value, scale }
}

// Returns each weight's share of their total.
internal fn shares(weights: [Weight]) -> List<F64> {
  claim result.size == weights.size

  least_scale = weights.map(weight => weight.scale).min() else return []
  values = weights.map(weight => weight.value * scale_step.powi(weight.scale - least_scale))
  var total = 0.0
  for value in values { total += value }
  values.map(value => value / total)
}

expect shares([product([3.0]), product([2.0, 0.5])]) == [0.75, 0.25]
expect shares([]) == []

test "products that are too small for a float keep their ratio" {
  halves = List.filled(5000, 0.5)
  expect shares([product([3.0] + halves), product(halves)]) == [0.75, 0.25]
  expect shares([product(halves), product([1.0])]) == [0.0, 1.0]
}
