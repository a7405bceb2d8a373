// Applies an event, which is the only way in which the tables, the cases and the names change.
part of engine

pub fn Engine.apply(edit self, event: Event) fails Refusal {
  claim if fails { identical(self, old self) }
  claim if succeeds { @is_repeat_spec(event) }
  claim if succeeds {
    is_learned(event, old self, self)
      and is_tracked(event, old @names, old @cases, @cases)
      and is_remembered(event, old @names, old @descriptions, @descriptions)
  }

  // A part is retired only by its own event, and stays retired.
  claim if succeeds {
    every key: Text {
      @tables.retired.has(key)
        == ((old @tables).retired.has(key)
          or (event is :retired(part) and (old @names).key(part) == key))
    }
  }

  claim if event is :retired(part) { succeeds == is_in_use(old self, part) }

  // Any part can be renamed, to any name that no other part has ever had.
  claim if event is :renamed(rename) {
    succeeds
      == (is_named(old self, rename.from)
        and (not (old self).has_part(rename.to)
          or (old @names).key(rename.to) == (old @names).key(rename.from)))
  }

  // Only a rename changes a name, and only that of its own part.
  claim if event is not :renamed(_) { identical(@names, old @names) }
  claim if succeeds and event is :renamed(rename) {
    every key, _ in @tables.parts {
      was = (old @names).current(key)
      @names.current(key) == if was == rename.from { rename.to } else { was }
    }
  }

  // An open case can always be withdrawn, or confirmed with any one or two parts that are in use.
  // No other case can.
  claim if event is :withdrawn(number) { succeeds == is_open(old @cases, number) }
  claim if event is :confirmed(number, part) {
    succeeds == (is_open(old @cases, number) and is_in_use(old self, part))
  }

  claim if event is :confirmed_pair(number, pair) {
    succeeds
      == (is_open(old @cases, number)
        and is_in_use(old self, pair.first)
        and is_in_use(old self, pair.second))
  }

  // A truck is never turned away, and a description only if it differs from an earlier one.
  claim if event is :opened(_) { succeeds }
  claim if event is :described(parts) {
    succeeds == every name, part in parts {
      ((old @descriptions).get((old @names).key(name)) else part) == part
    }
  }

  if @refusal(event) is some(reason) { fail reason }
  match event {
    :described(parts) => {
      lines = lines_for_keys(parts, @names)
      @tables.add_parts(lines)
      remember(edit @descriptions, lines)

      // A description may have a part's line twice, under two of its names.
      prove every name, part in parts {
        @descriptions.get(@names.key(name)) is some(first) and first == part
      } by {
        if (old @descriptions).get(@names.key(name)) is some(was)
            and lines.get(@names.key(name)) is some(line) {
          equal_lines(was, line, part)
        }
      }
    }
    :opened(visit) => @cases.push(:open(visit))
    :confirmed(number, part) => {
      :open(visit) = @cases[number - 1] else panic("a case that isn't open is refused")
      key = @names.key(part)
      @tables.learn(key, visit.codes)
      @cases[number - 1] = :confirmed(key)
    }
    :confirmed_pair(number, pair) => {
      :open(visit) = @cases[number - 1] else panic("a case that isn't open is refused")
      keys = @names.key_pair(pair)
      @tables.learn_pair(keys, visit.codes)
      @cases[number - 1] = :confirmed_pair(keys)
    }
    :withdrawn(number) => @cases[number - 1] = :withdrawn
    :retired(part) => @tables.retire(@names.key(part))
    :renamed(rename) => @names.rename(rename)
  }
}

// Leaves out each line under a name that a rename gave, since its part is here already.
fn lines_for_keys(parts: Map<Text, Part>, names: Names) -> Map<Text, Part> {
  claim every key: Text { identical(result.get(key), line_for_key(parts, names, key)) }

  parts.filter((name, _) => not names.keys.has(name))
}

fn remember(edit descriptions: Map<Text, Part>, lines: Map<Text, Part>) {
  claim every key: Text {
    identical(descriptions.get(key), lines.get(key) else (old descriptions).get(key))
  }

  for key, part in lines { descriptions[key] = part }
}
