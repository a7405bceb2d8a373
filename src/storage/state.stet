// The records that the log holds, and the state that replaying them gives.
part of store

pub data Entry { at: Moment, event: Event }

pub Entry is Bytes

// What the log holds.
type Record =
  | entry(Entry)
  | archived(name: Text)  // The recent entries are now in this archive.
  | checkpoint(State)

Record is Bytes { is_saved = true }

// All that replaying the log gives.
pub type State {
  pub readonly engine: Engine = Engine.new(),

  // The history is these files' entries, and then the recent ones.
  internal readonly archives: List<Text> = [],
  internal readonly recent: List<Entry> = [],
}

State is Bytes

// Whatever is logged or checkpointed reads back the same, to the last bit of every probability.
claim every record: Record {
  bytes.is_copy(bytes.try_decode<Record>(bytes.encode(record)), record)
}

fn State.apply(edit self, take record: Record) {
  // An entry changes the engine only by its event, and joins the end of the history.
  claim if succeeds and old record is :entry(entry) {
    identical((old @engine).after(entry.event), some(@engine))
      and identical(@recent, old @recent + [entry])
      and @archives == old @archives
  }

  claim if old record is :archived(name) {
    succeeds
      and identical(@engine, old @engine)
      and @recent.is_empty()
      and @archives == old @archives + [name]
  }

  // Replaying a checkpoint gives the state that it holds, whatever came before it.
  claim if old record is :checkpoint(state) { succeeds and identical(self, state) }

  match take record {
    :entry(entry) => {
      @engine.apply(entry.event)
      @recent.push(entry)
    }
    :archived(name) => {
      @archives.push(name)
      @recent.clear()
    }
    :checkpoint(state) => self = state
  }
}

// Returns the state that the record leads to, or none if it can't follow this one. It's for claims.
fn State.after(self, record: Record) -> State? {
  var next = copy self
  next.apply(record) catch _ { return none }
  next
}

spec fn replayed(start: State, records: [Record]) -> State? {
  last = records.last() else return start
  (try replayed(start, records[..records.size - 1])).after(last)
}

spec fn events_in(records: [Record]) -> [Event] {
  records.flat_map(record => if record is :entry(entry) { [entry.event] } else { [] })
}

// Returns false if the record can't be read, or couldn't have followed the ones before it.
fn State.replay(edit self, saved: [u8]) -> Bool {
  claim every record: Record {
    if bytes.spells(saved, record) {
      identical((old self).after(record), if result { some(self) } else { none })
    }
  }

  decoded = bytes.try_decode<Record>(saved) else return false
  prove every record: Record {
    if bytes.spells(saved, record) { identical(decoded, record) }
  } by {
    record_copy_is_identical(decoded, record)
  }

  @apply(decoded) catch engine.Refusal(_) { return false }
  true
}

fn State.checkpoint(self) -> List<u8> {
  claim bytes.spells(result, Record.checkpoint(self))

  bytes.encode(Record.checkpoint(self))
}

// Calls `visit` with every entry that was ever recorded, the oldest first. It needs no lock, since
// archives never change.
pub fn State.each_entry<E>(self, folder: Path, visit: fn(Entry) fails E) {
  for name in @archives {
    for entry in archive.load(folder, name) { visit(entry) }
  }

  for entry in @recent { visit(entry) }
}
