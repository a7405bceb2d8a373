// Accepts a loss, and gets back the events that come before the damage in a log.
part of store

// Takes what's left of the log as the shop's whole history, and returns it.
pub fn accept_loss(folder: Path) -> State {
  require_shop(folder)
  _lock = io.lock("{folder}/")
  _ = read_creating_missing_file(folder) catch error.Error(_) { salvage(folder) }

  var state = State {}
  _ = open_log(folder, saved => state.replay(saved))
  mark.save(folder, mark.at_end_of(state))
  state
}

// The start of a log, and the state that it leads to.
data Remains { records: List<List<u8>> = [], state: State = State {}, ends_intact: Bool }

// Returns false if the record can't come next.
fn Remains.add(edit self, record: [u8]) -> Bool {
  if not @state.replay(record) { return false }
  @records.push(record)
  true
}

// A record that only names an archive holds no event, so damage to it needn't cost the later ones.
// Once an archive is saved, that record is the next to be logged. Returns true if the damage before
// this line has room for no other, and it has been added again.
fn Remains.restore_archived(edit self, folder: Path, line: log_lines.Line) -> Bool {
  name = archive.find(folder, @state.archives.size + 1, @state.recent) else return false
  record = bytes.encode(Record.archived(name))
  line.room_for_lost <= record.size and @add(record)
}

fn remains_of(folder: Path, number: Int) -> Remains {
  contents = io.read(log_file(folder, number)) catch io.Error { reason: :missing, .. } { [] }
  var remains = Remains { ends_intact: log_lines.ends_intact(contents) }
  for line in log_lines.intact_lines(contents) {
    if line.may_follow_lost_record() and not remains.restore_archived(folder, line) { break }
    if line.record is some(record) and not remains.add(record) { break }
  }

  remains
}

// This grows with each record.
fn State.progress(self) -> (Int, Int) { (@archives.size, @recent.size) }

// Returns none if the library can't read the log.
fn readable_progress(folder: Path) -> (Int, Int)? {
  var state = State {}
  wal.read(folder, log_name, saved => state.replay(saved)) catch e {
    if e.cause is :damaged | :missing { return none }
    fail e
  }

  state.progress()
}

// If the log is damaged, this keeps its files in a new folder, and replaces them by a log of what
// comes before the damage. The caller has to hold the folder's lock.
fn salvage(folder: Path) {
  if not has_log(folder) { return }

  // Nothing says which file was in use if its header is damaged. But the other one is empty, or
  // after a crash has the start of the same history.
  (first, second) = (remains_of(folder, 0), remains_of(folder, 1))
  remains = if second.state.progress() > first.state.progress() { second } else { first }
  if remains.ends_intact and readable_progress(folder) == remains.state.progress() { return }

  aside: Path = "{folder}/damaged-{Clock.now().ms()}"
  io.make_folders(aside)
  for number in 0..2 {
    if io.exists(log_file(folder, number)) {
      io.copy_file(log_file(folder, number), log_file(aside, number))
    }
  }

  draft: Path = "{aside}/salvaged"
  write_new_log(draft, remains.records)

  // Wherever this stops, the shop has just these records or is still refused. A new log is all in
  // its first file, so the second can't be replaced until they're safe.
  mark.save(folder, mark.at_end_of(remains.state))
  for number in 0..2 {
    io.copy_file(log_file(draft, number), log_file(folder, number))
  }

  io.remove_tree(draft)
}

fn write_new_log(folder: Path, records: [List<u8>]) {
  // The library would warn that it had to make an empty log, as if all had been lost.
  with Log = Silence {} {
    var log = open_log(folder, _ => false)
    for record in records { log.append(record) }
  }
}

type Silence {}

Silence is Log {
  fn line(self, _line: LogLine) {}
  fn record(self, _record: system.LogRecord) {}
  fn is_enabled(self, _level: system.LogLevel) -> Bool { false }
}
