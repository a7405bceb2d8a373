// Names that differ only in case, or in how an accent is encoded, are one name. The engine compares
// names byte for byte, since an older shop may have two such parts, and has to replay as it ran.
pub module

import unicode
import ./engine { Engine, Event }

pub fn is_alike(one: Str, other: Str) -> Bool { unicode.name_key(one) == unicode.name_key(other) }

// Says that the event gives no part a name that another has or had, however it's spelled.
pub spec fn keeps_names_apart(shop: Engine, event: Event) -> Bool {
  if shop.shows_done(event) or shop.refusal(event) is not none { return true }
  match event {
    :described(parts) => every name, _ in parts {
      shop.has_part(name) or every other: Text {
        if (shop.has_part(other) or parts.has(other)) and is_alike(other, name) { other == name }
      }
    }
    :renamed(rename) => every other: Text {
      if shop.has_part(other) and is_alike(other, rename.to) {
        shop.names.key(other) == shop.names.key(rename.from)
      }
    }
    :opened(_) | :confirmed(_, _) | :confirmed_pair(_, _) | :withdrawn(_) | :retired(_) => true
  }
}
