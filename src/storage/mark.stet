// Remembers how far the history had got when an event was last reported as recorded. The log can't
// tell by itself that it has lost its end, since a write that a crash cut short looks the same.
import bytes { Bytes }
import error
import io
import ./archive
import ./store { Entry, State }

// This doesn't begin with "log", so that someone who copies log.* back doesn't bring it along.
const file_name = "last-reported"

// The end of a history. An entry has its time, to the microsecond, so a log that has the same one
// in the same place has the earlier ones too. A count alone would pass a log with other events.
internal data Mark { archives: Size, last_archive: Text?, entries: Size, last_entry: Entry? }

Mark is Bytes { is_saved = true }

internal fn at_end_of(state: State) -> Mark { of_history(state.archives, state.recent) }

fn of_history(archives: [Text], recent: [Entry]) -> Mark {
  Mark {
    archives: archives.size,
    last_archive: archives.last(),
    entries: recent.size,
    last_entry: recent.last(),
  }
}

// Returns true if this state's history reaches the mark. It goes further if a command was killed,
// or failed, after its event was logged, and then the marked entries may be in an archive.
internal fn Mark.is_in(self, folder: Path, state: State) -> Bool {
  name = state.archives.get(@archives)
    else return self == of_history(state.archives, state.recent.first_items(@entries))
  entries = archive.load(folder, name) catch io.Error { reason: :missing, .. } { return false }
  self == of_history(state.archives[..@archives], entries.first_items(@entries))
}

internal fn exists(folder: Path) -> Bool { io.exists("{folder}/{file_name}") }

// Returns none for a shop that hasn't reported an event since marks were first kept.
internal fn load(folder: Path) -> Mark? {
  contents = io.read("{folder}/{file_name}") catch io.Error { reason: :missing, .. } { return none }
  bytes.try_decode<Mark>(contents) else fail error.other(
    "{file_name} is damaged, so it can't show whether the log has lost events"
  )
}

// Replaces the mark durably. The caller has to hold the folder's lock.
internal fn save(folder: Path, mark: Mark) {
  path: Path = "{folder}/{file_name}"
  contents = bytes.encode(mark)

  // A repeat needs no room on the disk. It still syncs, since the first run may have been killed.
  if io.exists(path) and io.read(path) == contents { return io.sync_parent(path) }

  // Unlike `io.save`, this can replace a file that another technician's account created.
  draft: Path = "{folder}/{file_name}.new"
  io.remove(draft, durable: false)
  io.stage(path, contents, at: draft, durable: false)
  io.rename(draft, path)
}
