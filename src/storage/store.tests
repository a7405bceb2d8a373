import system { FakeDisk }
import engine/samples { arrival, description }

with Fs, Disk, FileInfo, FileControl = FakeDisk.new()

fn events(state: State) -> List<Event> {
  var found = List<Event>()
  state.each_entry(entry => found.push(entry.event))
  found
}

test "what's recorded is there after a power cut" {
  var store = open_or_create("shop")
  store.record(description())
  opened = arrival(store.state.engine, ["A"])
  store.record(opened)
  store.record(:confirmed(1, "turbo"))
  running = copy store.state.engine
  _ = take store
  Disk.restart(each(0..4))

  expect read("shop").engine.is_identical(running)
  expect events(read("shop")) == [description(), opened, :confirmed(1, "turbo")]
}

test "an event that's refused isn't logged" {
  var store = open_or_create("shop")
  store.record(description())
  expect store.record(:withdrawn(1)) fails engine.Refusal.unknown_case(1)
  _ = take store

  expect events(read("shop")) == [description()]
}

test "a folder with no shop isn't mistaken for an empty one, or created" {
  expect read("typo") fails NoShop {}
  expect open("typo") fails NoShop {}
  expect not io.exists("typo")
}

test "a log with a record that can't be applied is reported as damaged" {
  var store = open_or_create("shop")
  store.record(description())
  impossible: Record = :entry(Entry { at: Clock.now(), event: :withdrawn(7) })
  store.log.append(each(bytes.encode(impossible), copy "junk".bytes))
  _ = take store

  expect read("shop") fails error.Error { cause: :damaged, .. }
}
