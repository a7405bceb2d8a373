// Changes a byte of the log or cuts it short, and checks that accepting the loss keeps just the
// events before the first damaged one. What's expected comes from where each event was in the
// undamaged file, and not from any reading of the damaged one.
import io
import system { FakeDisk }
import tasks
import engine/audit { Replay }
import engine/engine { Engine, Event }
import engine/samples { part }
import ./helpers { entries, record_alone, record_description }
import ./store { Entry }

with Fs, Disk, FileInfo, FileControl = FakeDisk.new()

type Step =
  | arrive(truck_size: u8)
  | withdraw
  | describe
  | interrupt  // The next command copies the log to its other file.

type Steps = List<Step> where it.size <= 10
type Damage = flip(bit: u8) | set_line_end | set_zero | set_digit | cut

fn log_in_use() -> Text {
  if Fs.files["shop/log.0"].size > Fs.files["shop/log.1"].size {
    "shop/log.0"
  } else {
    "shop/log.1"
  }
}

// Where a line's bytes are, without the line ends around it.
data Span { start: Int, end: Int }

fn lines_of(logged: [u8]) -> List<Span> {
  var spans = List<Span>(), start = 0
  for line in logged.split('\n') {
    if line.any(byte => byte != 0) { spans.push(Span { start, end: start + line.size }) }
    start += line.size + 1
  }

  spans
}

// A command notes the log's length once its event is synced. This one was killed before it could.
fn remove_last_note() {
  logged = copy Fs.files[log_in_use()]
  if lines_of(logged).last() is some(line) and line.end - line.start < 24 {
    if logged[line.start..line.end].has('=') {
      Fs.write_file(log_in_use(), logged[..line.start - 1])
    }
  }
}

fn event_for(step: Step, shop: Engine) -> Event {
  cases = shop.cases.size
  match step {
    :arrive(size) => :opened(shop.diagnose("T{cases}{"k".repeat(Int(size))}", Set.of(["A"])))
    :withdraw if cases > 0 => :withdrawn(cases)

    // The log has to escape a byte of each of these counts.
    else => :described(Map.of_pairs([
      ("horn-{shop.tables.parts.size}", part(10, ["A"])),
      ("lamp", part(251, ["B"])),
    ]))
  }
}

// A shop as it was before the damage.
data Undamaged {
  files: Map<Text, List<u8>>,
  path: Text,
  history: List<Entry>,
  records: List<Span>,  // The first description or the checkpoint, and then each later event.
}

fn snapshot() -> Undamaged {
  path = log_in_use()
  archives = if io.exists("shop/history") { io.list_names("shop/history") } else { [] }

  // The other lines are the log's own short notes, and the records that only name an archive.
  logged = copy Fs.files[path]
  records = lines_of(logged).filter(line => {
    size = line.end - line.start
    size >= 24 and (size > 100 or not archives.any(name => logged[..line.end].ends_with(name)))
  })

  Undamaged { files: copy Fs.files, path, history: entries(store.read("shop")), records }
}

fn shop_after(steps: [Step], batch_size: Int) -> Undamaged {
  record_description(batch_size)
  for step in steps {
    if step is :interrupt {
      remove_last_note()
    } else {
      _ = record_alone(batch_size, shop => event_for(step, shop))
    }
  }

  snapshot()
}

// Returns the history without this many of the log's last records.
fn Undamaged.without(self, lost: Int) -> [Entry] {
  @history[..if lost == @records.size { 0 } else { @history.size - lost }]
}

// Puts the shop back as it was, apart from these contents of the log file that's in use.
fn Undamaged.restore_with(self, logged: [u8]) {
  _ = tasks.sleep(1s)
  io.remove_tree("shop")
  io.make_folders("shop/history")
  for path, contents in @files { Fs.write_file(path, contents) }
  Fs.write_file(@path, logged)
}

fn expect_accepted(kept: [Entry]) {
  left = store.accept_loss("shop")
  expect entries(left) == kept
  if kept.is_empty() { return }

  in_use = store.read("shop")
  expect entries(in_use) == kept
  var replay = Replay.new()
  for entry in kept { replay.step(entry.event) }
  replay.finish(in_use.engine)
}

fn Undamaged.check(self, damage: Damage, at: Int) {
  var logged = copy @files[@path]
  match damage {
    :flip(bit) => logged[at] ^= 1 << (bit % 8)
    :set_line_end => logged[at] = '\n'
    :set_zero => logged[at] = 0
    :set_digit => logged[at] = '0'
    :cut => logged.truncate(at)
  }

  if logged == @files[@path] { return }
  is_hit = damage is :cut or @records.any(record => record.start <= at < record.end)
  lost = if is_hit { @records.count(record => at < record.end) } else { 0 }
  @restore_with(logged)
  expect_accepted(@without(lost))

  // A log that's cut at the end of a line has no damaged bytes to keep.
  if lost > 0 and not (damage is :cut and (logged.is_empty() or logged.ends_with("\n"))) {
    expect Fs.files.any((_, contents) => contents == logged)
  }
}

// The rest of the file is room for later events.
fn Undamaged.used_size(self) -> Int {
  last_line = lines_of(@files[@path]).last() else panic("the log has a line")
  min(last_line.end + 3, @files[@path].size)
}

fn check_every_byte(shop: Undamaged) {
  damage = each(Damage.flip(0), :set_line_end, :set_zero, :set_digit, :cut)
  for at in 0..shop.used_size() { shop.check(damage, at) }
}

test "any byte of a new log" {
  check_every_byte(shop_after([:describe, :arrive(0), :withdraw], 1 << 20))
}

test "any byte of a log that was copied to its other file" {
  shop = shop_after([:describe, :arrive(0), :interrupt, :withdraw, :describe], 1 << 20)
  expect shop.path == "shop/log.1"
  check_every_byte(shop)
}

test "any byte of a log with a checkpoint, and an archive after it" {
  set_time_limit(120s)

  shop = shop_after([:arrive(250), :withdraw, :arrive(120), :withdraw], 400)
  logged = copy shop.files[shop.path]
  expect shop.records.size < shop.history.size
  expect io.list_names("shop/history").any(name => logged[shop.records[0].end..].contains(name))
  check_every_byte(shop)
}

test "any shop keeps just the events before its damage, and can lose some again" (
  first: Steps,
  second: Steps,
  damages: [(Damage, u16); 2],
) {
  batch_size = each(2, 400, 1 << 20)
  for round, (damage, place) in damages {
    shop = shop_after(if round == 0 { first } else { second }, batch_size)
    shop.check(damage, (Int(place) * 7919) % shop.used_size())
  }
}

test "no event is kept after one that's gone without a trace" {
  shop = shop_after([:describe, :describe, each(Step.interrupt, :describe), :describe], 1 << 20)
  gone = each(0..3)
  logged = copy shop.files[shop.path]
  shop.restore_with(logged[..shop.records[gone].start - 1] + logged[shop.records[gone].end + 1..])

  kept = entries(store.accept_loss("shop"))
  expect kept == shop.history[..min(kept.size, gone)]
}
