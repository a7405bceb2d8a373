// Keeps a shop's history in a folder. Every event is in a write-ahead log, and synced, before it's
// applied, and opening the store applies the logged events again.
//
// Checkpoints keep the log short, but they discard its records, and an auditor needs every one. So
// each checkpoint holds the entries that haven't yet been moved to an archive, beside the tables.
//
// Before an event is reported as recorded, a mark is saved beside the log. A log that doesn't reach
// its mark has lost events, and isn't used.
pub module

import bytes { Bytes }
import error
import io
import system
import engine/audit
import engine/engine { Engine, Event }
import engine/spelling
import server/wal
import ./archive
import ./log_lines
import ./mark

part salvage, proofs/store

const log_name = "log"

// Every command reads the whole log, so it's checkpointed and archived after about this much.
const batch_bytes = 256 << 10

pub data Entry { at: Moment, event: Event }

pub Entry is Bytes

// What the log holds.
type Record =
  | entry(Entry)
  | archived(name: Text)  // The recent entries are now in this archive.
  | checkpoint(State)

Record is Bytes { is_saved = true }

// The failure for a folder in which no parts have been described.
pub data NoShop {}

// All that replaying the log gives.
pub type State {
  pub readonly engine: Engine = Engine.new(),
  archives: List<Text> = [],  // The history is these files' entries, and then the recent ones.
  recent: List<Entry> = [],
}

State is Bytes

// Whatever is logged or checkpointed reads back the same, to the last bit of every probability.
claim every record: Record {
  bytes.is_copy(bytes.try_decode<Record>(bytes.encode(record)), record)
}

fn State.apply(edit self, take record: Record) {
  // An entry changes the engine only by its event, and joins the end of the history.
  claim if succeeds and old record is :entry(entry) {
    identical((old @engine).after(entry.event), some(@engine))
      and identical(@recent, old @recent + [entry])
      and @archives == old @archives
  }

  claim if old record is :archived(name) {
    succeeds
      and identical(@engine, old @engine)
      and @recent.is_empty()
      and @archives == old @archives + [name]
  }

  // Replaying a checkpoint gives the state that it holds, whatever came before it.
  claim if old record is :checkpoint(state) { succeeds and identical(self, state) }

  match take record {
    :entry(entry) => {
      @engine.apply(entry.event)
      @recent.push(entry)
    }
    :archived(name) => {
      @archives.push(name)
      @recent.clear()
    }
    :checkpoint(state) => self = state
  }
}

// Returns the state that the record leads to, or none if it can't follow this one. It's for claims.
fn State.after(self, record: Record) -> State? {
  var next = copy self
  next.apply(record) catch _ { return none }
  next
}

spec fn replayed(start: State, records: [Record]) -> State? {
  last = records.last() else return start
  (try replayed(start, records[..records.size - 1])).after(last)
}

spec fn events_in(records: [Record]) -> [Event] {
  records.flat_map(record => if record is :entry(entry) { [entry.event] } else { [] })
}

// Returns false if the record can't be read, or couldn't have followed the ones before it.
fn State.replay(edit self, saved: [u8]) -> Bool {
  claim every record: Record {
    if bytes.spells(saved, record) {
      identical((old self).after(record), if result { some(self) } else { none })
    }
  }

  decoded = bytes.try_decode<Record>(saved) else return false
  prove every record: Record {
    if bytes.spells(saved, record) { identical(decoded, record) }
  } by {
    record_copy_is_identical(decoded, record)
  }

  @apply(decoded) catch engine.Refusal(_) { return false }
  true
}

fn State.checkpoint(self) -> List<u8> {
  claim bytes.spells(result, Record.checkpoint(self))

  bytes.encode(Record.checkpoint(self))
}

// Calls `visit` with every entry that was ever recorded, the oldest first. It needs no lock, since
// archives never change.
pub fn State.each_entry<E>(self, folder: Path, visit: fn(Entry) fails E) {
  for name in @archives {
    for entry in archive.load(folder, name) { visit(entry) }
  }

  for entry in @recent { visit(entry) }
}

// Reads the store, and records nothing. The lock keeps out a change that's only half recorded.
pub fn read(folder: Path) -> State {
  require_shop(folder)
  lock = io.lock("{folder}/", shared: true)
  (state, _) = read_whole_log(folder) catch error.Error { cause: :missing, .. } {
    // One of the log's two files is missing. It takes a write to tell whether that's a loss, or a
    // crash as the log was being created.
    _ = take lock
    return open(folder).state
  }

  if state.engine.tables.parts.is_empty() { fail NoShop {} }
  sync_log(folder)
  state
}

// Replays the log without changing it, and fails if it lacks an event that was reported. It also
// returns the number of records.
fn read_whole_log(folder: Path) -> (State, Int) {
  // If the shop has a mark, the history that's returned is one that was found to reach it.
  claim if succeeds {
    any mark.load(_) returned found {
      if found is some(reported) {
        any mark.Mark.is_in(sought, _, archives, recent) returned is_found {
          is_found
            and identical(sought, reported)
            and archives == result.0.archives
            and identical(recent, result.0.recent)
        }
      }
    }
  }

  var state = State {}, records = 0
  if has_log(folder) {
    wal.read(folder, log_name, saved => {
      records += 1
      state.replay(saved)
    }) catch error.Error { cause: :damaged, .. } {
      fail lost_events("it's damaged")
    }
  }

  if mark.load(folder) is some(reported) {
    if not reported.is_in(folder, state.archives, state.recent) {
      fail lost_events("it lacks some that were reported as recorded")
    }
  } else if state.engine.tables.parts.is_empty() and archive.has_any(folder) {
    fail lost_events("it's missing or empty, but this shop has a history")
  }

  (state, records)
}

// The same, even if one of the log's files is missing. The caller has to hold the folder's lock.
fn read_before_opening(folder: Path) -> (State, Int) {
  read_whole_log(folder) catch error.Error { cause: :missing, .. } {
    // The missing file may be the one that isn't in use. An empty one lets the other be read.
    stand_in = log_file(folder, if io.exists(log_file(folder, 0)) { 1 } else { 0 })
    io.save_new_private(stand_in, [])
    read_whole_log(folder) catch e {
      io.remove(stand_in)
      fail e
    }
  }
}

fn lost_events(reason: error.Sentence) -> error.Error {
  error.failed(
    "the log has lost events: {reason}. Restore a backup, or see accept-loss in README.md",
    :damaged,
    :app,
  )
}

// A command that was killed may have left a record that can be read, but that a power cut would
// undo. Opening the log sees to that, and only reading it doesn't.
fn sync_log(folder: Path) {
  for number in 0..2 {
    io.sync(log_file(folder, number)) catch e {
      // An auditor's copy may be on a disk that can't be written or synced, such as a DVD.
      if e.reason is not :read_only | :unsupported | :invalid { fail e }
    }
  }
}

fn log_file(folder: Path, number: Int) -> Path { "{folder}/{log_name}.{number}" }

fn has_log(folder: Path) -> Bool {
  io.exists(log_file(folder, 0)) or io.exists(log_file(folder, 1))
}

// A mistyped folder mustn't quietly become a new, empty shop.
fn require_shop(folder: Path) {
  if not (has_log(folder) or mark.exists(folder) or archive.has_any(folder)) { fail NoShop {} }
}

// A store that's open for changes. Other runs wait until it's dropped.
pub type Store {
  folder: Path,
  log: wal.BlockingLog,
  lock: io.Lock,  // This comes after the log, so that it's released only once the log is closed.
  max_recent_bytes: Int,
  pub readonly state: State,
  opened: ProofOnly<State>,                          // What the log gave when it was opened.
  logged: ProofOnly<List<Record>> = proof_only([]),  // What has been appended to it since.
}
  // A restart can replay every record that was logged, and that gives the very state that's in use.
  claim identical(replayed(@opened, @logged), some(@state))

  // An audit passes all that was logged, and ends with the very tables and cases that are in use.
  claim identical(audit.audited(@opened.engine, events_in(@logged)), some(@state.engine))

claim never uses wal.BlockingLog.append except [Store.write, write_new_log]
claim never uses write_new_log except [salvage]
claim never uses Store.write except [Store.log_once]
claim never uses Store.log_once except [Store.record]
claim never uses mark.save except [Store.record, accept_loss]
claim never uses wal.BlockingLog.checkpoint_if_due except [Store.checkpoint_if_due]

pub fn open(folder: Path) -> Store {
  require_shop(folder)
  store = open_or_create(folder)
  if store.state.engine.tables.parts.is_empty() { fail NoShop {} }
  store
}

pub fn open_or_create(folder: Path, batch_size: Int = batch_bytes) -> Store {
  claim before open_log(_, _) { read_whole_log returned _ }
  claim if succeeds {
    any read_whole_log(_) returned whole { identical(result.state, whole.0) }
  }

  io.make_folders(folder)
  lock = io.lock("{folder}/")

  // Opening a log mends it, which would change one that has to be refused. So it's read first.
  (state, records) = read_before_opening(folder)
  var reopened = 0
  var log = open_log(folder, _ => {
    reopened += 1
    true
  })

  // A record whose sync failed can be read for a while, and then be gone.
  if reopened != records { fail error.other("the log changed as it was being opened") }
  log.set_checkpoint_size(batch_size)
  Store { folder, log, lock, max_recent_bytes: batch_size, opened: proof_only(state), state }
}

fn open_log(folder: Path, replay: fn([u8]) -> Bool) -> wal.BlockingLog {
  log = wal.open_blocking(folder, log_name, replay)

  // Otherwise an event could be marked, or reported by a repeat, that a power cut would undo.
  if not log.is_ok() {
    fail error.other("the log can't be made safe after a crash. Is the disk full?")
  }

  log
}

// Takes what's left of the log as the shop's whole history, and returns it.
pub fn accept_loss(folder: Path) -> State {
  require_shop(folder)
  _lock = io.lock("{folder}/")
  _ = read_before_opening(folder) catch error.Error(_) { salvage(folder) }

  var state = State {}
  _ = open_log(folder, saved => state.replay(saved))
  mark.save(folder, mark.at_end_of(state.archives, state.recent))
  state
}

// Once this has succeeded, the event may be reported as recorded.
pub fn Store.record(edit self, event: Event) {
  proved require @state.engine.gave_ranking(event)

  // A replay can't ask this, since an older shop's history may break it.
  proved require spelling.keeps_names_apart(@state.engine, event)

  // An audit checks no pairs for a case that looks like an earlier version's.
  proved require if event is :opened(visit) { visit.two_parts is not :not_considered }

  // Nothing is logged but by that one call, whose claims say what it logs.
  claim Store.log_once.calls.size == 1
  claim before Store.log_once(shop, logged) {
    identical(shop.state, old @state) and identical(logged, event)
  }

  claim if succeeds { @state.engine.shows_done(event) }

  // The mark is never ahead of what the log has accepted, and no event is reported without one.
  claim before mark.save(_, saved) {
    last Store.log_once(after, _) returned _
      and identical(saved, mark.at_end_of(after.state.archives, after.state.recent))
  }

  claim if succeeds { mark.save returned _ }

  @log_once(event)

  // This comes last, so that no crash leaves the mark ahead of the log. A repeat needs it too,
  // since the first run may have stopped just here.
  mark.save(@folder, mark.at_end_of(@state.archives, @state.recent))
}

// Makes the event durable, and then applies it. An event that's refused isn't logged, and nor is
// one that only repeats what's been done.
fn Store.log_once(edit self, event: Event) {
  proved require @state.engine.gave_ranking(event)

  claim if succeeds { @state.engine.shows_done(event) }
  claim if succeeds {
    wal.BlockingLog.append.calls.size == @logged.size - old @logged.size
  }

  // Just this event is logged, once. If it's a repeat, or the call fails, none is.
  spec is_new = not (old @state).engine.shows_done(event)
  claim identical(
    events_in(@logged),
    events_in(old @logged) + if succeeds and is_new { [event] } else { [] },
  )

  claim if fails or not is_new { identical(@state.engine, (old @state).engine) }
  claim (fails engine.Refusal) == (is_new and (old @state).engine.refusal(event) is not none)

  // The recent entries are let go only once just those have been saved, under the name that's
  // logged.
  claim before Store.write(_, record) {
    match record {
      :archived(name) => last archive.save(_, _, entries) returned saved
        and saved == name
        and identical(entries, (old @state).recent)
        and Store.write never called
      :entry(_) => true
      :checkpoint(_) => false
    }
  }

  if @state.engine.is_repeat(event) { return }
  if @state.engine.refusal(event) is some(reason) { fail reason }

  // This comes first, so that if it fails, the event hasn't been recorded.
  if bytes.encode(@state.recent).size >= @max_recent_bytes {
    @write(:archived(archive.save(@folder, @state.archives.size + 1, @state.recent)))
  }

  @write(:entry(Entry { at: Clock.now(), event }))
  @checkpoint_if_due()
}

fn Store.checkpoint_if_due(edit self) {
  claim before State.checkpoint(state) { identical(state, old @state) }

  @log.checkpoint_if_due(put => put(@state.checkpoint()))
}

fn Store.write(edit self, take record: Record) {
  // A record that can't be applied would stop the shop from ever opening again.
  proved require if record is :entry(entry) { @state.engine.refusal(entry.event) is none }
  proved require if record is :entry(entry) { @state.engine.gave_ranking(entry.event) }
  proved require record is not :checkpoint(_)

  // `logged` is what the log really accepted.
  claim wal.BlockingLog.append.calls.size == 1
  claim before wal.BlockingLog.append(_, saved) { bytes.spells(saved, old record) }
  claim succeeds == (wal.BlockingLog.append returned _)
  claim identical(@logged, old @logged + if succeeds { [old record] } else { [] })

  @log.append(bytes.encode(record))
  @logged = proof_only(@logged + [record])
  @state.apply(record)
}
