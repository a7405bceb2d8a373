// Keeps the older part of the history, in files that never change once they're written.
import bytes { Bytes }
import codec
import error
import io
import sha256
import ./store { Entry }

data Archive { entries: List<Entry> }

Archive is Bytes { is_saved = true }

// A file's name ends with the hash of its contents. So damage is noticed, and no archive is ever
// replaced by a different one, even if an old copy of the log is restored.
fn checksum(contents: [u8]) -> Text { codec.hex(sha256.sha256(contents)) }

spec fn holds(contents: [u8], entries: [Entry]) -> Bool {
  bytes.spells(contents, Archive { entries })
}

// Saves the entries durably as the archive at this position in the history, and returns its name.
internal fn save(folder: Path, position: Int, entries: [Entry]) -> Text {
  claim if succeeds {
    any io.save(_, saved, _) returned _ {
      holds(saved, entries) and result.ends_with(checksum(saved))
    }
  }

  contents = bytes.encode(Archive { entries: copy entries })
  name = "{position.zero_pad(6)}-{checksum(contents)}"
  io.make_folders("{folder}/history")
  io.save("{folder}/history/{name}", contents)
  name
}

fn saved_names(folder: Path) -> List<Text> {
  names = io.list_names("{folder}/history") catch io.Error { reason: :missing | :not_folder, .. } {
    return []
  }

  names.filter(name => is_archive_name(name))
}

// Returns true if the folder has ever had an archive saved in it, whether or not a log names it.
internal fn has_any(folder: Path) -> Bool { not saved_names(folder).is_empty() }

// Returns the name of an undamaged archive that was saved at this position with just these entries.
// It compares the entries, since an earlier version would have given them other bytes.
internal fn find(folder: Path, position: Int, entries: [Entry]) -> Text? {
  for name in saved_names(folder) {
    if not name.starts_with("{position.zero_pad(6)}-") { continue }
    saved = load(folder, name) catch error.Error(_) { continue }
    if saved == entries { return name }
  }

  none
}

// The folder may be one that holds other things too.
fn is_archive_name(name: Str) -> Bool {
  (position, some(sum)) = name.cut('-') else return false
  position.parse_digits(10) is not none and codec.from_hex(sum)?.size == 32
}

internal fn load(folder: Path, name: Str) -> List<Entry> {
  claim if succeeds {
    any io.read(_, _) returned saved {
      name.ends_with(checksum(saved)) and every entries: List<Entry> {
        if holds(saved, entries) { identical(result, entries) }
      }
    }
  }

  contents = io.read("{folder}/history/{name}")
  if not name.ends_with(checksum(contents)) { fail error.other("history/{name} is damaged") }
  archive = bytes.try_decode<Archive>(contents)
    else fail error.other("history/{name} has an unknown format")
  prove every entries: List<Entry> {
    if holds(contents, entries) { identical(archive.entries, entries) }
  } by {
    maps_go_by_entries()
    prove every i in 0..entries.size { identical(archive.entries[i], entries[i]) } by {
      store.entry_copy_is_identical(archive.entries[i], entries[i])
    }
  }

  take archive.entries
}
