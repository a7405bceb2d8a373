// Decides whether an event only repeats what's been done, and whether it has to be refused.
part of engine

// Returns true if just what the event asks for has been done already. That lets someone who doesn't
// know whether a command got through, as after a crash, safely run it again, even if one of its
// parts has been renamed since.
pub fn Engine.is_repeat(self, event: Event) -> Bool {
  claim result == @is_repeat_spec(event)

  // Nobody is told that a part was added while it's missing from the tables, or that a case has
  // ended while it's open.
  claim if result and event is :described(parts) {
    every name, _ in parts { @has_part(name) }
  }

  claim if result
      and event is :confirmed(number, _) | :confirmed_pair(number, _) | :withdrawn(number) {
    1 <= number <= @cases.size and not is_open(@cases, number)
  }

  match event {
    :described(parts) => parts.all((name, part) => @descriptions.get(@names.key(name)) == part)
    :opened(visit) => @find_open(visit.truck, visit.codes) is not none
    :confirmed(number, part) =>
      @case(number) is some(:confirmed(recorded)) and recorded == @names.key(part)
    :confirmed_pair(number, pair) => @case(number) is some(:confirmed_pair(recorded))
      and recorded.first == @names.key(pair.first)
      and recorded.second == @names.key(pair.second)
    :withdrawn(number) => @case(number) is some(:withdrawn)
    :retired(part) => @tables.retired.has(@names.key(part))
    :renamed(rename) => @names.is_latest(rename)
  }
}

// Returns the reason why `apply` would refuse the event, if there is one.
pub fn Engine.refusal(self, event: Event) -> Refusal? {
  match event {
    :described(parts) => {
      for name, part in parts {
        if @descriptions.get(@names.key(name)) is some(first) and first != part {
          return @refusal_of_name(name) else :described_differently(name)
        }
      }

      none
    }
    :opened(_) => none
    :confirmed(number, part) => @refusal_to_close(number) else @refusal_of_part(part)
    :confirmed_pair(number, pair) =>
      @refusal_to_close(number) else @refusal_of_part(pair.first) else @refusal_of_part(pair.second)
    :withdrawn(number) => @refusal_to_close(number)
    :retired(part) => @refusal_of_part(part)
    :renamed(rename) => @refusal_to_rename(rename)
  }
}

fn Engine.refusal_to_close(self, number: Int) -> Refusal? {
  match @case(number) else return :unknown_case(number) {
    :open(_) => none
    :confirmed(part) => :already_confirmed(number, @names.current(part))
    :confirmed_pair(pair) =>
      :already_confirmed_pair(number, @names.current(pair.first), @names.current(pair.second))
    :withdrawn => :already_withdrawn(number)
  }
}

// Returns none if a part is now named this.
fn Engine.refusal_of_name(self, name: Str) -> Refusal? {
  if not @has_part(name) { return :unknown_part(name) }
  current = @names.current(name)
  if current != name { :former_name(name, current) } else { none }
}

fn Engine.refusal_of_part(self, name: Str) -> Refusal? {
  if @refusal_of_name(name) is some(reason) { return reason }
  if @tables.retired.has(@names.key(name)) { :retired_part(name) } else { none }
}

fn Engine.refusal_to_rename(self, rename: Rename) -> Refusal? {
  if @refusal_of_name(rename.from) is some(reason) { return reason }
  is_taken = @has_part(rename.to) and @names.key(rename.to) != @names.key(rename.from)
  if is_taken { :name_taken(rename.to) } else { none }
}
