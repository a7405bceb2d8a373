// Rules about the engine that belong to no one function, and steps that other proofs use.
part of engine

// No two parts have the same name.
pub proof fn names_differ(shop: Engine, one: Text, other: Text) {
  require shop.tables.parts.has(one), shop.tables.parts.has(other), one != other
  claim shop.names.current(one) != shop.names.current(other)
}

// The next truck gets the very same ranking and pairs as it would have without a rename.
pub proof fn renaming_keeps_rankings(before: Engine, rename: Rename, codes: Set<Text>) {
  claim if before.after(:renamed(rename)) is some(after) {
    identical(after.ranking_for(codes), before.ranking_for(codes))
      and identical(after.two_parts_for(codes), before.two_parts_for(codes))
  }
}

// An engine that's read back differs only in its Maps' hash tables, which no code can see.
pub proof fn copy_is_identical(a: Engine, b: Engine) {
  require bytes.is_copy(some(a), b)
  claim identical(a, b)

  maps_go_by_entries()
  prove identical(a.tables.retired, b.tables.retired)
  prove identical(a.tables.parts, b.tables.parts)
  prove identical(a.descriptions, b.descriptions)
  prove identical(a.cases, b.cases)
  prove identical(a.names, b.names)
}

proof fn equal_lines(was: Part, one: Part, other: Part) {
  require was == one, was == other
  claim one == other
}
