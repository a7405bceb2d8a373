// A description, a two-part repair and a rename are bad input if they have one name twice. That's
// checked before the store is opened. Two spellings of a name are one name too, except in an older
// shop that already has a part under each, so only then does the check have to read the shop.
import engine/engine { Engine }
import engine/spelling
import storage/store

pub type NameCheck { folder: Path, shop: Engine = Engine.new(), has_read_shop: Bool = false }

pub fn NameCheck.new(folder: Path) -> NameCheck { NameCheck { folder } }

pub fn NameCheck.is_one_name(edit self, one: Str, other: Str) -> Bool {
  if one == other { return true }
  if not spelling.is_alike(one, other) { return false }

  if not @has_read_shop {
    @shop = store.read(@folder).engine catch store.NoShop(_) { Engine.new() }
    @has_read_shop = true
  }

  not spelling.are_two_parts(@shop, one, other)
}
