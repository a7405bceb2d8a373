// Remembers the renames, and so what each part is called now. The tables and cases know a part by
// its key, which is the name that it was first described under, so a rename changes nothing in
// them.
pub module

import bytes { Bytes }
import network/tables { Pair }

pub data Rename { from: Text, to: Text }

pub type Names {
  pub readonly keys: Map<Text, Text> = Map(),      // For each name that a rename has ever given.
  pub readonly latest: Map<Text, Rename> = Map(),  // By key, for each part that has been renamed.
}
  claim every key, rename in @latest { @keys.get(rename.to) is some(found) and found == key }

pub Names is Bytes

pub fn Names.new() -> Names { Names {} }

// Returns the key of the part that has or ever had this name. A name that's new is its own key.
pub fn Names.key(self, name: Str) -> Str { @keys.get(name) else name }

// Returns today's name for the part that has or ever had this one, which may be its key.
pub fn Names.current(self, name: Str) -> Str {
  key = @key(name)
  if @latest.get(key) is some(rename) { rename.to } else { key }
}

pub fn Names.key_pair(self, pair: Pair) -> Pair {
  Pair { first: @key(pair.first), second: @key(pair.second) }
}

pub fn Names.current_pair(self, pair: Pair) -> Pair {
  Pair { first: @current(pair.first), second: @current(pair.second) }
}

pub fn Names.is_latest(self, rename: Rename) -> Bool { @latest.get(@key(rename.to)) == rename }

internal fn Names.rename(edit self, rename: Rename) {
  proved require not @keys.has(rename.to) or @key(rename.to) == @key(rename.from)

  key = copy @key(rename.from)
  @keys[rename.to] = key
  @latest[key] = rename
}
