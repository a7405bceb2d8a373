// Ranks a truck's codes, and compares a recorded ranking with the one that the tables give now.
part of engine

// Ranks these codes by the tables as they are now.
pub fn Engine.diagnose(self, truck: Str, codes: Set<Text>) -> Visit {
  claim result.truck == truck and identical(result.codes, codes)
  claim @would_give_spec(:opened(result)) and result.two_parts is not :not_considered

  Visit { truck, codes, ranking: ranking.rank(@tables, codes), two_parts: @two_parts(codes) }
}

fn Engine.two_parts(self, codes: Set<Text>) -> TwoParts {
  claim result is not :not_considered

  if pairs.rank(@tables, codes) is some(found) { :likely(found) } else { :unlikely }
}

// Returns true if the tables as they are now give just this visit's ranking, and its pairs if it
// considered any.
pub fn Engine.would_give(self, visit: Visit) -> Bool {
  claim result == @would_give_spec(:opened(visit))

  has_same_bits(visit.ranking, ranking.rank(@tables, visit.codes))
    and (visit.two_parts is :not_considered
      or has_same_pairs(visit.two_parts, @two_parts(visit.codes)))
}

// Returns true if a truck that arrived now would be shown just what this one was. That's stricter
// than `would_give` only for a case that an earlier version opened.
pub fn Engine.is_up_to_date(self, visit: Visit) -> Bool {
  claim result == @is_up_to_date_spec(visit)

  @would_give(visit)
    and (visit.two_parts is not :not_considered or @two_parts(visit.codes) is :unlikely)
}

fn has_same_bits(a: [Cause], b: [Cause]) -> Bool {
  claim result == identical(a, b)

  a.size == b.size and every i in 0..a.size {
    a[i].part == b[i].part and a[i].probability.bits() == b[i].probability.bits()
  }
}

fn has_same_pairs(a: TwoParts, b: TwoParts) -> Bool {
  claim result == identical(a, b)

  (:likely(x), :likely(y)) = (a, b) else return a == b
  x.total.bits() == y.total.bits()
    and x.likeliest.size == y.likeliest.size
    and every i in 0..x.likeliest.size {
      x.likeliest[i].pair == y.likeliest[i].pair
        and x.likeliest[i].probability.bits() == y.likeliest[i].probability.bits()
    }
}
