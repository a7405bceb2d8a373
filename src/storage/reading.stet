// Reads the log, and notices if it has lost events.
part of store

// Reads the store, and records nothing. The lock keeps out a change that's only half recorded.
pub fn read(folder: Path) -> State {
  require_shop(folder)
  lock = io.lock("{folder}/", shared: true)
  (state, _) = read_whole_log(folder) catch error.Error { cause: :missing, .. } {
    // One of the log's two files is missing. It takes a write to tell whether that's a loss, or a
    // crash as the log was being created.
    _ = take lock
    return open(folder).state
  }

  if state.engine.tables.parts.is_empty() { fail NoShop {} }
  sync_log(folder)
  state
}

// Replays the log without changing it, and fails if it lacks an event that was reported. It also
// returns the number of records.
fn read_whole_log(folder: Path) -> (State, Int) {
  // If the shop has a mark, the history that's returned is one that was found to reach it.
  claim if succeeds {
    any mark.load(_) returned found {
      if found is some(reported) {
        any mark.Mark.is_in(sought, _, searched) returned is_found {
          is_found and identical(sought, reported) and identical(searched, result.0)
        }
      }
    }
  }

  var state = State {}, records = 0
  if has_log(folder) {
    wal.read(folder, log_name, saved => {
      records += 1
      state.replay(saved)
    }) catch error.Error { cause: :damaged, .. } {
      fail lost_events("it's damaged")
    }
  }

  if mark.load(folder) is some(reported) {
    if not reported.is_in(folder, state) {
      fail lost_events("it lacks some that were reported as recorded")
    }
  } else if state.engine.tables.parts.is_empty() and archive.has_any(folder) {
    fail lost_events("it's missing or empty, but this shop has a history")
  }

  (state, records)
}

// Like `read_whole_log`, but if one of the log's two files is missing, this creates an empty one,
// which stays unless the log is refused. The caller has to hold the folder's lock.
fn read_creating_missing_file(folder: Path) -> (State, Int) {
  read_whole_log(folder) catch error.Error { cause: :missing, .. } {
    // The missing file may be the one that isn't in use. An empty one lets the other be read.
    stand_in = log_file(folder, if io.exists(log_file(folder, 0)) { 1 } else { 0 })
    io.save_new_private(stand_in, [])
    read_whole_log(folder) catch e {
      io.remove(stand_in)
      fail e
    }
  }
}

fn lost_events(reason: error.Sentence) -> error.Error {
  error.failed(
    "the log has lost events: {reason}. Restore a backup, or see accept-loss in README.md",
    :damaged,
    :app,
  )
}

// A command that was killed may have left a record that can be read, but that a power cut would
// undo. Opening the log sees to that, and only reading it doesn't.
fn sync_log(folder: Path) {
  for number in 0..2 {
    io.sync(log_file(folder, number)) catch e {
      // An auditor's copy may be on a disk that can't be written or synced, such as a DVD.
      if e.reason is not :read_only | :unsupported | :invalid { fail e }
    }
  }
}
