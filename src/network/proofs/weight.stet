// Why shares add up to 1. The first n of them add up to the share of the first n values' total,
// with a little more rounding for each, and the whole total's share is exactly 1.
part of weight

proof fn one_more_quotient(sum: F64, value: F64, total: F64) {
  require 0.0 <= sum <= total, 0.0 <= value <= total, sum + value <= total, 1e-56 <= total <= 1e59
  claim (units((sum + value) / total) - units(sum / total) - units(value / total)).abs() <= 5

  prove ((sum + value) / total - sum / total - value / total).abs() <= 1e-15
  prove 0.0 <= (sum + value) / total <= 1.0
  prove 0.0 <= sum / total <= 1.0
  prove 0.0 <= value / total <= 1.0
}

proof fn total_is_in_range(values: [F64]) {
  require every value in values { 0.0 <= value <= 1e41 }
  claim 0.0 <= total_of(values) <= 1e59
  claim every value in values { value <= total_of(values) }

  if not values.is_empty() { total_is_in_range(values[..values.size - 1]) }
}

proof fn quotients_follow_total(values: [F64], quotients: [F64], total: F64) {
  require every value in values { 0.0 <= value <= 1e41 }
  require total_of(values) <= total, 1e-56 <= total <= 1e59
  require quotients.size == values.size
  require every i in 0..values.size { identical(quotients[i], values[i] / total) }
  claim (quotients.sum(share => units(share)) - units(total_of(values) / total)).abs()
    <= 5 * values.size

  prove 0.0 / total == 0.0
  prove units(0.0 / total) == 0

  if values.last() is some(last) {
    others = values[..values.size - 1]
    total_is_in_range(others)
    total_is_in_range(values)
    prove total_of(others) <= total_of(values)
    quotients_follow_total(others, quotients[..others.size], total)
    one_more_quotient(total_of(others), last, total)
  }
}

proof fn quotients_add_up(values: [F64], quotients: [F64]) {
  require every value in values { 0.0 <= value <= 1e41 }
  require any value in values { value >= 1e-56 }
  require quotients.size == values.size
  require every i in 0..values.size { identical(quotients[i], values[i] / total_of(values)) }
  claim is_about_one(quotients.sum(share => units(share)), values.size)

  total_is_in_range(values)
  quotients_follow_total(values, quotients, total_of(values))
  prove total_of(values) / total_of(values) == 1.0
  prove units(total_of(values) / total_of(values)) == 1_000_000_000_000_000
}
