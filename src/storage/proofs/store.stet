// What's read back differs from what was written only in its Maps' hash tables, which no code can
// see. These lemmas follow that through each level of a record.
part of store

internal proof fn entry_copy_is_identical(a: Entry, b: Entry) {
  require bytes.is_copy(some(a), b)
  claim identical(a, b)

  maps_go_by_entries()
}

proof fn state_copy_is_identical(a: State, b: State) {
  require bytes.is_copy(some(a), b)
  claim identical(a, b)

  engine.copy_is_identical(a.engine, b.engine)
  prove every i in 0..a.recent.size { identical(a.recent[i], b.recent[i]) } by {
    entry_copy_is_identical(a.recent[i], b.recent[i])
  }
}

proof fn record_copy_is_identical(a: Record, b: Record) {
  require bytes.is_copy(some(a), b)
  claim identical(a, b)

  if a is :entry(x) and b is :entry(y) { entry_copy_is_identical(x, y) }
  if a is :checkpoint(x) and b is :checkpoint(y) { state_copy_is_identical(x, y) }
}
