// Replays a history from its first event, and checks what was saved against the result.
pub module

import ./engine { Engine, Event, Refusal }

pub type Mismatch =
  | ranking(case: Int)  // The case's recorded ranking isn't the one that its tables give.
  | impossible_event(Refusal)
  | state  // The tables or cases in use aren't the ones that the history leads to.

pub type Replay { pub readonly engine: Engine = Engine.new() }

pub fn Replay.new() -> Replay { Replay {} }

// Applies the history's next event. If it opens a case, the ranking is first worked out again.
pub fn Replay.step(edit self, event: Event) fails Mismatch {
  claim succeeds == ((old @engine).would_give_spec(event) and (old @engine).refusal(event) is none)
  claim if succeeds { identical((old @engine).after(event), some(@engine)) }

  if event is :opened(visit) and not @engine.would_give(visit) {
    fail Mismatch.ranking(@engine.cases.size + 1)
  }

  @step_unchecked(event)
}

// Like `step`, but much quicker, since it takes a recorded ranking on trust. No count depends on
// one.
pub fn Replay.step_unchecked(edit self, event: Event) fails Mismatch {
  claim identical((old @engine).after(event), if succeeds { some(@engine) } else { none })

  @engine.apply(event) catch reason { fail Mismatch.impossible_event(reason) }
}

// The engine that an audit of these events ends with, or none if it finds a mismatch.
pub spec fn audited(start: Engine, events: [Event]) -> Engine? {
  last = events.last() else return start
  before = try audited(start, events[..events.size - 1])
  if before.would_give_spec(last) { before.after(last) } else { none }
}

// Checks the engine that's in use, once the whole history has been replayed.
pub fn Replay.finish(self, in_use: Engine) fails Mismatch {
  claim succeeds == @engine.is_identical(in_use)

  if not @engine.is_identical(in_use) { fail Mismatch.state }
}
