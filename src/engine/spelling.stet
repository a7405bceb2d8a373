// Names that differ only in case, or in how an accent is encoded, are one name. The engine compares
// names byte for byte, since an older shop may have two such parts, and has to replay as it ran. So
// what people type is turned into the shop's own spelling here, before it goes into an event.
//
// A name's folded form is what `unicode.name_key` returns, and is the same for all its spellings.
// It has nothing to do with a part's key.
pub module

import unicode
import network/tables { Part }
import ./engine { Engine, Event, Refusal }
import ./renames { Rename }

pub fn is_alike(one: Str, other: Str) -> Bool { unicode.name_key(one) == unicode.name_key(other) }

// Says that the event gives no part a name that another has or had, however it's spelled.
pub spec fn keeps_names_apart(shop: Engine, event: Event) -> Bool {
  if shop.is_repeat_spec(event) or shop.refusal(event) is not none { return true }
  match event {
    :described(parts) => every name, _ in parts {
      shop.has_part(name) or every other: Text {
        if (shop.has_part(other) or parts.has(other)) and is_alike_spec(other, name) {
          other == name
        }
      }
    }
    :renamed(rename) => every other: Text {
      if shop.has_part(other) and is_alike_spec(other, rename.to) {
        shop.names.key(other) == shop.names.key(rename.from)
      }
    }
    :opened(_) | :confirmed(_, _) | :confirmed_pair(_, _) | :withdrawn(_) | :retired(_) => true
  }
}

// This doesn't call `is_alike`, so that a slip there can't weaken the rule too.
spec fn is_alike_spec(one: Str, other: Str) -> Bool {
  unicode.name_key(one) == unicode.name_key(other)
}

// Returns true if each of these is exactly a name that a part has or had, and the parts differ.
pub fn are_two_parts(shop: Engine, one: Str, other: Str) -> Bool {
  shop.has_part(one) and shop.has_part(other) and shop.names.key(one) != shop.names.key(other)
}

// Returns every name that a part has or had.
fn all_names(shop: Engine) -> List<Text> {
  claim every name: Text { result.has(name) == shop.has_part(name) }

  shop.tables.parts.keys() + shop.names.keys.keys()
}

// Returns the shop's spelling of a name that a part has or had, or else the name as it is.
pub fn find(shop: Engine, name: Str) -> Text fails Refusal {
  if shop.has_part(name) {
    current = shop.names.current(name)
    return if is_alike(current, name) { current } else { name }
  }

  folded = unicode.name_key(name)
  alike = all_names(shop).filter(had => unicode.name_key(had) == folded)
  present = alike.filter(had => shop.names.current(had) == had)
  choices = if present.is_empty() { alike } else { present }
  first = choices.first() else return name
  if choices.any(other => are_two_parts(shop, first, other)) { fail Refusal.ambiguous_name(name) }
  first
}

// Puts each line under the shop's spelling of its name. Two lines may have names that are alike
// only if they're those of two parts.
pub fn of_lines(shop: Engine, parts: Map<Text, Part>) -> Map<Text, Part> {
  claim keeps_names_apart(shop, :described(result))

  var spellings = first_spellings(shop), lines = Map<Text, Part>()
  for name, part in parts {
    invariant covers(spellings, shop)
    invariant every line, _ in lines {
      shop.has_part(line)
        or (spellings.get(unicode.name_key(line)) is some(first) and first == line)
    }

    spelled = if shop.has_part(name) {
      name
    } else {
      spellings.get_or_insert(unicode.name_key(name), name)
    }

    if lines.has(spelled) {
      panic("a description that has a name on two lines is refused")
    }

    lines[spelled] = part
  }

  lines
}

// Returns one of the shop's spellings for each of its names, by folded form.
fn first_spellings(shop: Engine) -> Map<Text, Text> {
  claim covers(result, shop)

  names = all_names(shop)
  var spellings = Map<Text, Text>()
  for at, name in names {
    invariant every folded, first in spellings {
      unicode.name_key(first) == folded and shop.has_part(first)
    }

    invariant every done in names[..at] { spellings.has(unicode.name_key(done)) }

    _ = spellings.get_or_insert(unicode.name_key(name), name)
  }

  spellings
}

// Says that each spelling is under its folded form, and that each of the shop's names leads to a
// part.
spec fn covers(spellings: Map<Text, Text>, shop: Engine) -> Bool {
  (every folded, first in spellings { unicode.name_key(first) == folded }) and every name: Text {
    if shop.has_part(name) {
      spellings.get(unicode.name_key(name)) is some(first) and shop.has_part(first)
    }
  }
}

// The new name stays as it is, unless it's another part's, for which the engine then refuses it.
pub fn of_rename(shop: Engine, from: Str, to: Str) -> Rename fails Refusal {
  claim if succeeds { keeps_names_apart(shop, :renamed(result)) }

  old_name = find(shop, from)
  key = shop.names.key(old_name)
  if shop.names.latest.get(key) is some(latest)
      and is_alike(latest.from, from)
      and is_alike(latest.to, to) {
    return latest
  }

  taken = all_names(shop).first_where(had => shop.names.key(had) != key and is_alike(had, to))
  Rename { from: old_name, to: taken else to }
}
