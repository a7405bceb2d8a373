// Takes events out of the log in the ways that people and copies do, and checks that the shop opens
// just when the log still has every event that was reported.
import error
import file_details
import io
import system { FakeDisk }
import engine/engine { Event }
import engine/samples { description }
import ./helpers { events, record_alone, record_description, snapshot_at_each_change }
import ./store { State }

with Fs, Disk, FileInfo, FileControl = FakeDisk.new()

type LogFile = first | second
type Way = reading | opening | describing

type Step =
  | arrive
  | copy_log
  | put_back(which_copy: u8, only: LogFile?)
  | cut(LogFile, kept_bytes: u16)
  | remove(LogFile)
  | accept

type Steps = List<Step> where it.size <= 16

fn path_of(file: LogFile) -> Path { "shop/log.{Int(file)}" }

fn log_files() -> List<List<u8>?> {
  LogFile.all.map(file => copy Fs.files.get("shop/log.{Int(file)}"))
}

fn set_file(file: LogFile, contents: List<u8>?) {
  if contents is some(kept) { io.save(path_of(file), kept) } else { io.remove(path_of(file)) }
}

// Finds what's left in the log by opening a copy that has only the log and the archives, as an
// older shop does.
fn surviving_events() -> List<Event> {
  io.remove_tree("bare")
  io.make_folders("bare/history")
  for path, contents in copy Fs.files {
    if path.strip_prefix("shop/") is some(name)
        and (name is "log.0" | "log.1" or name.starts_with("history/")) {
      Fs.write_file("bare/{name}", contents)
    }
  }

  state = store.open("bare").state catch _ { return [] }
  events(state, "bare")
}

fn log_lines() -> List<List<u8>> {
  log_files().flat_map(contents => (contents else []).split('\n').map(line => copy line))
}

// Returns the events that come before the first one that's in no whole line of the log's files. No
// case ends here, so a checkpoint names every earlier truck.
fn undamaged_events(reported: [Event], written: Set<List<u8>>) -> List<Event> {
  whole = log_lines().filter(line => written.has(line))
  lost = reported.find_where(event => {
    name = if event is :opened(visit) { visit.truck[..] } else { "turbo" }
    not whole.any(line => line.contains(name))
  })

  copy reported[..lost else reported.size]
}

fn look(way: Way) -> State {
  match way {
    :reading => store.read("shop")
    :opening => store.open("shop").state
    :describing => store.open_or_create("shop").state
  }
}

fn expect_refusal(way: Way) {
  before = copy Fs.files
  _ = look(way) catch error.Error(e) {
    expect e.operator_message().contains("the log has lost events")
    expect Fs.files == before
    return
  }

  panic("the shop opened without an event that was reported")
}

// Each truck is new, so no two events are alike.
fn record_arrival(truck: Int, batch_size: Int) -> Event {
  record_alone(batch_size, shop => :opened(shop.diagnose("truck {truck}.", Set.of(["A"]))))
}

fn check_losses(steps: [Step], batch_size: Int, way: Way) {
  record_description(batch_size)
  var reported: List<Event> = [description()], copies: List<List<List<u8>?>> = [log_files()]
  var is_whole = true, written = Set.of(log_lines())
  for at, step in steps {
    match step {
      :arrive => if is_whole { reported.push(record_arrival(at, batch_size)) }
      :copy_log => copies.push(log_files())
      :put_back(which, only) => for file in LogFile.all {
        if (only else file) == file { set_file(file, copies[Int(which) % copies.size][Int(file)]) }
      }
      :cut(file, kept_bytes) => if log_files()[Int(file)] is some(contents) {
        io.save(path_of(file), contents.first_items(Int(kept_bytes) % 1000))
      }
      :remove(file) => io.remove(path_of(file))
      :accept => {
        reported = undamaged_events(reported, written)
        expect events(store.accept_loss("shop")) == reported
        if reported.is_empty() {
          record_description(batch_size)
          reported.push(description())
        }

        // These may hold more than was accepted, which is no loss. Another test has forked logs.
        copies = [log_files()]
      }
    }

    is_whole = surviving_events() == reported
    if is_whole { expect events(look(way)) == reported } else { expect_refusal(way) }
    if is_whole { written.extend(log_lines()) }
  }
}

test "a shop opens just when its log has every event that was reported" (steps: Steps, way: Way) {
  // With the smaller sizes, the losses reach back over archives and checkpoints.
  check_losses(steps, each(2, 300, 1 << 20), way)
}

test "another history is refused, even if it's longer" {
  batch_size = each(2, 300, 1 << 20)
  record_description(batch_size)
  _ = record_arrival(1, batch_size)
  var ours = copy Fs.files

  io.remove_tree("shop")
  record_description(batch_size)
  for truck in 0..each(1..6) { _ = record_arrival(truck + 2, batch_size) }
  theirs = log_files()

  // Their archives are here too if the shop once went their way.
  if each(true, false) { io.remove_tree("shop/history") }
  for path, contents in take ours { Fs.write_file(path, contents) }
  for file in LogFile.all { set_file(file, theirs[Int(file)]) }
  expect_refusal(each(Way.all))
}

test "an older shop opens as it is, and is protected from its next event on" {
  record_description(300)
  copies = log_files()
  _ = record_arrival(1, 300)
  io.remove("shop/last-reported")
  expect look(each(Way.all)).engine.cases.size == 1
  expect not io.exists("shop/last-reported")

  _ = record_arrival(2, 300)
  for file in LogFile.all { set_file(file, copies[Int(file)]) }
  expect_refusal(each(Way.all))
}

test "a log that's ahead of its mark opens, however far ahead" {
  batch_size = each(2, 300, 1 << 20)
  record_description(batch_size)
  first_mark = io.read("shop/last-reported")
  for truck in 1..=6 {
    _ = record_arrival(truck, batch_size)
    io.save("shop/last-reported", first_mark)
    for way in Way.all { expect look(way).engine.cases.size == truck }
  }
}

test "an event is protected once it's reported, even by a repeat of a command that was killed" {
  batch_size = each(2, 1 << 20)
  record_description(batch_size)
  copies = log_files()

  snapshot_at_each_change(() => { _ = record_arrival(1, batch_size) })
  with Fs, Disk, FileInfo, FileControl = Disk.at_snapshot() {
    _ = record_arrival(1, batch_size)
    Disk.restart(0)
    for file in LogFile.all { set_file(file, copies[Int(file)]) }
    expect_refusal(:reading)
  }
}

test "accepting keeps the archives, and the files of a log that can't be read" {
  record_description(2)
  for truck in 1..=3 { _ = record_arrival(truck, 2) }
  archives = io.list_names("shop/history")
  for file in LogFile.all {
    set_file(file, copy "junk that is longer than a header".repeat(9).bytes)
  }

  damaged = log_files()

  expect store.accept_loss("shop").engine.tables.parts.is_empty()
  aside =
    io.list_names("shop").first_where(name => name.starts_with("damaged-")) else panic("it's kept")
  expect LogFile.all.map(file => some(io.read("shop/{aside}/log.{Int(file)}"))) == damaged
  expect io.list_names("shop/history") == archives

  record_description(2)
  expect events(store.read("shop")) == [description()]
}

test "a damaged mark isn't taken for a missing one" {
  record_description(300)
  io.save("shop/last-reported", io.read("shop/last-reported").first_items(each(0, 9)))
  expect_refusal(each(Way.all))

  _ = store.accept_loss("shop")
  expect events(store.read("shop")) == [description()]
}

test "a mark that this account may not write can still be replaced" {
  record_description(300)
  file_details.chmod("shop/last-reported", 0x124)
  _ = record_arrival(1, 300)
}

test "every earlier copy of the log is refused, until the newest is put back" {
  var steps = List<Step>()
  for _ in 0..6 { steps.extend([:arrive, :copy_log]) }
  for which in 0..=6 { steps.push(:put_back(u8(which), none)) }
  check_losses(steps + [:arrive], each(2, 300, 1 << 20), each(Way.all))
}
