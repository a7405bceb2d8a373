// Keeps the older part of the history, in files that never change once they're written.
import bytes { Bytes }
import codec
import error
import io
import sha256
import ./store { Entry }

data Archive { entries: List<Entry> }

Archive is Bytes { is_saved = true }

// A file's name ends with the hash of its contents. So damage is noticed, and no archive is ever
// replaced by a different one, even if an old copy of the log is restored.
fn checksum(contents: [u8]) -> Text { codec.hex(sha256.sha256(contents)) }

// Saves the entries durably as the archive at this position in the history, and returns its name.
internal fn save(folder: Path, position: Int, entries: [Entry]) -> Text {
  contents = bytes.encode(Archive { entries: copy entries })
  name = "{position.zero_pad(6)}-{checksum(contents)}"
  io.make_folders("{folder}/history")
  io.save("{folder}/history/{name}", contents)
  name
}

internal fn load(folder: Path, name: Str) -> List<Entry> {
  contents = io.read("{folder}/history/{name}")
  if not name.ends_with(checksum(contents)) { fail error.other("history/{name} is damaged") }
  archive = bytes.try_decode<Archive>(contents)
    else fail error.other("history/{name} has an unknown format")
  take archive.entries
}
