// A small shop, for the tests of the engine and of what's built on it.
import network/tables { Count, Link, Part }
import ./engine { Engine, Event }
import ./renames { Rename }

pub fn part(failures: Count, codes: [Str]) -> Part {
  Part {
    failures,
    links: Map.of(codes, code => ("{code}", Link { is_listed: true, lit: 0, unlit: 0 })),
  }
}

pub fn description() -> Event {
  :described(Map.of_pairs([("valve", part(5, ["A"])), ("turbo", part(2, ["A", "B"]))]))
}

pub fn renaming(from: Str, to: Str) -> Event { :renamed(Rename { from, to }) }

pub fn arrival(shop: Engine, codes: [Text]) -> Event { :opened(shop.diagnose("T1", Set.of(codes))) }
