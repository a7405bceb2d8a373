import ./samples { arrival, description }

fn described() -> Replay {
  var replay = Replay.new()
  replay.step(description())
  replay
}

test "a ranking that's off by one bit, or lacks a cause, is found" {
  var replay = described()
  var visit = replay.engine.diagnose("T1", Set.of(["A"]))
  if each(true, false) {
    visit.ranking[1].probability = F64.from_bits(visit.ranking[1].probability.bits() + 1)
  } else {
    visit.ranking.truncate(1)
  }

  expect replay.step(:opened(visit)) fails :ranking(1)
}

test "an event that couldn't have happened is found" {
  var replay = described()
  expect replay.step(:withdrawn(1)) fails :impossible_event(:unknown_case(1))
}

test "tables that the history doesn't lead to are found" {
  var replay = described()
  replay.step(arrival(replay.engine, ["A"]))
  var in_use = copy replay.engine
  in_use.apply(:confirmed(1, "turbo"))
  expect replay.finish(in_use) fails :state

  replay.step(:confirmed(1, "turbo"))
  replay.finish(in_use)
}
