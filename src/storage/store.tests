import file_details
import system { FakeDisk }
import engine/audit { Replay }
import engine/samples { arrival, description, part, renaming }
import ./helpers { events, record_alone, record_description, snapshot_at_each_change }

with Fs, Disk, FileInfo, FileControl = FakeDisk.new()

test "what's recorded is there after a power cut" {
  var store = open_or_create("shop")
  store.record(description())
  opened = arrival(store.state.engine, ["A"])
  store.record(opened)
  store.record(:confirmed(1, "turbo"))
  running = copy store.state.engine
  _ = take store
  Disk.restart(each(0..4))

  expect read("shop").engine.is_identical(running)
  expect events(read("shop")) == [description(), opened, :confirmed(1, "turbo")]
}

test "a repair that's seen after its command was killed is there after a power cut" {
  var store = open_or_create("shop")
  store.record(description())
  store.record(arrival(store.state.engine, ["A"]))
  Disk.snapshot_at = 1  // The record has been written, and not yet synced.
  store.record(:confirmed(1, "turbo"))
  _ = take store

  with Fs, Disk, FileInfo, FileControl = Disk.at_snapshot() {
    expect read("shop").engine.cases == [:confirmed("turbo")]
    Disk.restart(0)
    expect read("shop").engine.cases == [:confirmed("turbo")]
  }
}

test "wherever a command is killed, what the next one sees survives a power cut" {
  // With the smaller size, nearly every event comes with an archive and a checkpoint.
  batch_size = each(2, batch_bytes)
  history: List<Event> = [
    description(),
    arrival(Engine.new().after(description()) else panic("it isn't refused"), ["A"]),
    :confirmed(1, "turbo"),
  ]
  killed_in = each(0..history.size)
  for event in history[..killed_in] { _ = record_alone(batch_size, _ => event) }

  snapshot_at_each_change(() => { _ = record_alone(batch_size, _ => history[killed_in]) })
  with Fs, Disk, FileInfo, FileControl = Disk.at_snapshot() {
    seen = (if each(true, false) { read("shop") } else { open("shop").state }) catch NoShop(_) {
      expect killed_in == 0
      return
    }

    Disk.restart(each(0..3))
    expect read("shop").engine.is_identical(seen.engine)
    expect events(read("shop")) == history[..events(seen).size]
  }
}

test "a shop can be read without the right to write it, or on a disk that can't sync" {
  record_description(batch_bytes)
  file_details.chmod("shop/log.0", 0x100)
  file_details.chmod("shop/log.1", 0x100)
  file_details.chmod("shop", 0x140)
  expect events(read("shop")) == [description()]

  Disk.sync_yielding.answer_next(:failed(each(:read_only, :unsupported, :invalid)))
  expect events(read("shop")) == [description()]

  // But a disk that's failing can't vouch for what was read.
  Disk.sync_yielding.answer_next(:failed(:other))
  expect read("shop") fails io.Error { reason: :other, .. }
}

test "an event that's refused isn't logged" {
  var store = open_or_create("shop")
  store.record(description())
  expect store.record(:withdrawn(1)) fails engine.Refusal.unknown_case(1)
  _ = take store

  expect events(read("shop")) == [description()]
}

test "a folder with no shop isn't mistaken for an empty one, or created" {
  expect read("typo") fails NoShop {}
  expect open("typo") fails NoShop {}
  expect accept_loss("typo") fails NoShop {}
  expect not io.exists("typo")
}

test "someone else's history isn't mistaken for a shop's" {
  Fs.files[each("shop/history", "shop/history/2026-12", "shop/history/notes")] = []

  expect read("shop") fails NoShop {}
  _ = open_or_create("shop")
}

test "a log with a record that can't be applied is reported as damaged" {
  var store = open_or_create("shop")
  store.record(description())
  impossible: Record = :entry(Entry { at: Clock.now(), event: :withdrawn(7) })
  store.log.append(each(bytes.encode(impossible), copy "junk".bytes))
  _ = take store

  expect read("shop") fails error.Error { cause: :damaged, .. }
}

test "a changed byte in any record of the log is reported, and not read or dropped" {
  trucks: List<Text> = ["first truck", "second truck", "last truck"]
  var store = open_or_create("shop")
  store.record(description())
  for truck in trucks {
    store.record(:opened(store.state.engine.diagnose(truck, Set.of(["A"]))))
  }

  _ = take store

  var contents = io.read("shop/log.0")
  at = contents.find_bytes(trucks[each(0..trucks.size)]) else panic("the name is in the log")
  contents[at] ^= 1
  io.save("shop/log.0", contents)

  expect read("shop") fails error.Error { cause: :damaged, .. }
  expect open("shop") fails error.Error { cause: :damaged, .. }
}

// Records enough in small batches for several archives and checkpoints, and returns the events.
fn record_a_long_history() -> List<Event> {
  var store = open_or_create("shop", batch_size: 500), recorded: List<Event> = [description()]
  store.record(description())
  for number in 1..=30 {
    for event in [arrival(store.state.engine, ["A"]), :confirmed(number, "turbo")] {
      store.record(event)
      recorded.push(event)
    }
  }

  recorded
}

test "checkpoints shorten the log, and lose none of the history" {
  recorded = record_a_long_history()
  var logged = List<Record>()
  wal.read("shop", log_name, saved => {
    logged.push(bytes.try_decode<Record>(saved) else return false)
    true
  })

  expect logged[0] is :checkpoint(_) and logged.size < 30
  expect read("shop").archives.size > 2
  expect events(read("shop")) == recorded
}

test "a damaged or missing archive is reported, and the shop can still work" {
  _ = record_a_long_history()
  path: Path = "shop/history/{read("shop").archives[1]}"
  var contents = io.read(path)
  contents[contents.size - 1] ^= 1
  io.save(path, contents)
  expect events(read("shop")) fails error.Error { .. }

  io.remove(path)
  expect events(read("shop")) fails io.Error { reason: :missing, .. }

  var store = open("shop")
  store.record(arrival(store.state.engine, ["B"]))
}

test "a shop that has archives but has lost its log is reported, and not started again" {
  _ = record_a_long_history()
  io.remove("shop/log.0")
  io.remove("shop/log.1")
  if each(true, false) { io.remove("shop/last-reported") }  // An older shop has none.
  left = io.list_names("shop")

  expect read("shop") fails error.Error { .. }
  expect open("shop") fails error.Error { .. }
  expect open_or_create("shop") fails error.Error { .. }
  expect io.list_names("shop") == left
}

type Loss = nothing | removed | cut(kept_bytes: Int)

fn lose(path: Path, loss: Loss) {
  match loss {
    :nothing => {}
    :removed => io.remove(path)
    :cut(kept_bytes) => io.save(path, io.read(path).first_items(kept_bytes))
  }
}

test "whatever its log has lost, a shop with archives never looks new" {
  var store = open_or_create("shop", batch_size: each(100, 2000))
  store.record(description())
  while store.state.archives.is_empty() {
    store.record(arrival(store.state.engine, ["A", "X{store.state.engine.cases.size}"]))
  }

  _ = take store

  if each(true, false) { io.remove("shop/last-reported") }  // An older shop has none.
  losses: List<Loss> = [:nothing, :removed, :cut(0), :cut(8), :cut(40), :cut(300)]
  lose("shop/log.0", each(losses))
  lose("shop/log.1", each(losses))

  // Either it's reported as damaged, or it still has its parts.
  found = match each("read", "open", "describe") {
    "read" => read("shop")
    "open" => open("shop").state
    else => open_or_create("shop").state
  } catch error.Error(_) {
    return
  }

  expect found.engine.tables.parts.keys() == ["valve", "turbo"]
}

type Code = a | b | c
type Repair = valve | turbo | pump

type Step =
  | describe_pump(Code)
  | arrive(truck: u8, codes: List<Code>)
  | confirm(u8, Repair)
  | confirm_pair(u8, Repair)  // This part and the next one.
  | withdraw(u8)
  | retire(Repair)
  | rename(Repair, Repair)
  | restart

fn event_for(step: Step, shop: Engine) -> Event? {
  match step {
    :describe_pump(code) => :described(Map.of_pairs([("pump", part(3, [code.name.upper_ascii()]))]))
    :arrive(truck, codes) =>
      :opened(shop.diagnose("T{truck}", Set.of(codes.map(code => code.name.upper_ascii()))))
    :confirm(pick, repair) => :confirmed(Int(pick) % (shop.cases.size + 1), repair.name)
    :confirm_pair(pick, repair) => :confirmed_pair(
      Int(pick) % (shop.cases.size + 1),
      shop.pair_of(repair.name, Repair.all[(Int(repair) + 1) % Repair.all.size].name),
    )
    :withdraw(pick) => :withdrawn(Int(pick) % (shop.cases.size + 1))
    :retire(repair) => :retired(repair.name)
    :rename(from, to) => renaming(from.name, to.name)
    :restart => none
  }
}

test "restarts don't change a bit of any ranking or count" (steps: List<Step>, batch_size: u8) {
  var never_stopped = Engine.new(), store = open_or_create("shop", Int(batch_size) * 4)
  never_stopped.apply(description())
  store.record(description())
  var recorded: List<Event> = [description()]
  for step in steps {
    if event_for(step, never_stopped) is some(event) {
      stores_event = event_for(step, store.state.engine) else panic("it's the same step")
      if never_stopped.is_repeat(event) {
        store.record(stores_event)
      } else if never_stopped.refusal(event) is not none {
        expect store.record(stores_event) fails engine.Refusal(_)
      } else {
        store.record(stores_event)
        never_stopped.apply(event)
        recorded.push(event)
      }
    } else {
      _ = take store
      Disk.restart(0)
      store = open_or_create("shop", Int(batch_size) * 4)
    }

    expect store.state.engine.is_identical(never_stopped)
  }

  expect events(store.state) == recorded
  var replay = Replay.new()
  store.state.each_entry("shop", entry => replay.step(entry.event))
  replay.finish(never_stopped)
}
