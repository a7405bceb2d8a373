// Keeps a shop's history in a folder. Every event is in a write-ahead log, and synced, before it's
// applied, and opening the store applies the logged events again.
//
// Checkpoints keep the log short, but they discard its records, and an auditor needs every one. So
// each checkpoint holds the entries that haven't yet been moved to an archive, beside the tables.
//
// Before an event is reported as recorded, a mark is saved beside the log. A log that doesn't reach
// its mark has lost events, and isn't used.
//
// This file opens the store. Each of the module's other jobs is in a part of its own.
pub module

import bytes { Bytes }
import error
import io
import system
import engine/audit
import engine/engine { Engine, Event }
import engine/spelling
import server/wal
import ./archive
import ./log_lines
import ./mark

part state, reading, recording, salvage, proofs/store

const log_name = "log"

// Every command reads the whole log, so it's checkpointed and archived after about this much.
const batch_bytes = 256 << 10

// The failure for a folder in which no parts have been described.
pub data NoShop {}

// A store that's open for changes. Other runs wait until it's dropped.
pub type Store {
  folder: Path,
  log: wal.BlockingLog,
  lock: io.Lock,  // This comes after the log, so that it's released only once the log is closed.
  max_recent_bytes: Int,
  pub readonly state: State,
  opened: ProofOnly<State>,                          // What the log gave when it was opened.
  logged: ProofOnly<List<Record>> = proof_only([]),  // What has been appended to it since.
}
  // A restart can replay every record that was logged, and that gives the very state that's in use.
  claim identical(replayed(@opened, @logged), some(@state))

  // An audit passes all that was logged, and ends with the very tables and cases that are in use.
  claim identical(audit.audited(@opened.engine, events_in(@logged)), some(@state.engine))

claim never uses wal.BlockingLog.append except [Store.write, write_new_log]
claim never uses write_new_log except [salvage]
claim never uses Store.write except [Store.log_once]
claim never uses Store.log_once except [Store.record]
claim never uses mark.save except [Store.record, accept_loss]
claim never uses wal.BlockingLog.checkpoint_if_due except [Store.checkpoint_if_due]

pub fn open(folder: Path) -> Store {
  require_shop(folder)
  store = open_or_create(folder)
  if store.state.engine.tables.parts.is_empty() { fail NoShop {} }
  store
}

pub fn open_or_create(folder: Path, batch_size: Int = batch_bytes) -> Store {
  claim before open_log(_, _) { read_whole_log returned _ }
  claim if succeeds {
    any read_whole_log(_) returned whole { identical(result.state, whole.0) }
  }

  io.make_folders(folder)
  lock = io.lock("{folder}/")

  // Opening a log mends it, which would change one that has to be refused. So it's read first.
  (state, records) = read_creating_missing_file(folder)
  var reopened = 0
  var log = open_log(folder, _ => {
    reopened += 1
    true
  })

  // A record whose sync failed can be read for a while, and then be gone.
  if reopened != records { fail error.other("the log changed as it was being opened") }
  log.set_checkpoint_size(batch_size)
  Store { folder, log, lock, max_recent_bytes: batch_size, opened: proof_only(state), state }
}

fn open_log(folder: Path, replay: fn([u8]) -> Bool) -> wal.BlockingLog {
  log = wal.open_blocking(folder, log_name, replay)

  // Otherwise an event could be marked, or reported by a repeat, that a power cut would undo.
  if not log.is_ok() {
    fail error.other("the log can't be made safe after a crash. Is the disk full?")
  }

  log
}

// A mistyped folder mustn't quietly become a new, empty shop.
fn require_shop(folder: Path) {
  if not (has_log(folder) or mark.exists(folder) or archive.has_any(folder)) { fail NoShop {} }
}

fn has_log(folder: Path) -> Bool {
  io.exists(log_file(folder, 0)) or io.exists(log_file(folder, 1))
}

fn log_file(folder: Path, number: Int) -> Path { "{folder}/{log_name}.{number}" }
