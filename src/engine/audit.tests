import ./samples { arrival, description, part }

fn described() -> Replay {
  var replay = Replay.new()
  replay.step(description())
  replay
}

test "a ranking that's off by one bit, or lacks a cause, is found" {
  var replay = described()
  var visit = replay.engine.diagnose("T1", Set.of(["A"]))
  if each(true, false) {
    visit.ranking[1].probability = F64.from_bits(visit.ranking[1].probability.bits() + 1)
  } else {
    visit.ranking.truncate(1)
  }

  expect replay.step(:opened(visit)) fails :ranking(1)
}

// In this shop, the codes A, B and C are best explained by two parts.
fn with_likely_pairs() -> Replay {
  var replay = described()
  replay.step(:described(Map.of_pairs([("pump", part(9, ["C"]))])))
  replay
}

fn next_float(value: F64) -> F64 { F64.from_bits(value.bits() + 1) }

test "pairs that are off by one bit, out of order or missing are found" {
  var replay = with_likely_pairs()
  var visit = replay.engine.diagnose("T1", Set.of(["A", "B", "C"]))
  :likely(recorded) = visit.two_parts else panic("two parts explain these codes")
  var found = copy recorded
  match each(0..6) {
    0 => found.total = next_float(found.total)
    1 => found.likeliest[2].probability = next_float(found.likeliest[2].probability)
    2 => found.likeliest[0].pair = found.likeliest[1].pair
    3 => found.likeliest.reverse()
    4 => found.likeliest.truncate(2)
    else => found.likeliest.clear()
  }

  visit.two_parts = if found.likeliest.is_empty() { :unlikely } else { :likely(found) }
  expect replay.step(:opened(visit)) fails :ranking(1)
}

test "an earlier version's case passes without pairs, and is out of date if it would have some" {
  var replay = with_likely_pairs()
  has_pairs = each(true, false)
  codes: List<Text> = if has_pairs { ["A", "B", "C"] } else { ["A"] }
  var visit = replay.engine.diagnose("T1", Set.of(codes))
  visit.two_parts = :not_considered
  replay.step(:opened(visit))
  expect replay.engine.is_up_to_date(visit) == not has_pairs

  visit.ranking.reverse()
  expect replay.step(:opened(visit)) fails :ranking(2)
}

test "an event that couldn't have happened is found" {
  var replay = described()
  expect replay.step(:withdrawn(1)) fails :impossible_event(:unknown_case(1))
}

test "tables that the history doesn't lead to are found" {
  var replay = described()
  replay.step(arrival(replay.engine, ["A"]))
  var in_use = copy replay.engine
  in_use.apply(:confirmed(1, "turbo"))
  expect replay.finish(in_use) fails :state

  replay.step(:confirmed(1, "turbo"))
  replay.finish(in_use)
}
