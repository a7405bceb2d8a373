// What the tests of the store on a fake disk share. Their shop is in the folder "shop".
import system { FakeDisk }
import tasks
import engine/engine { Engine, Event }
import engine/samples { description }
import ./store { Entry, State }

with Fs, Disk, FileInfo, FileControl = FakeDisk.new()

pub fn entries(state: State, folder: Path = "shop") -> List<Entry> {
  var found = List<Entry>()
  state.each_entry(folder, entry => found.push(entry))
  found
}

pub fn events(state: State, folder: Path = "shop") -> List<Event> {
  entries(state, folder).map(entry => entry.event)
}

// Does what one command does, at a time of its own: opens the store, records an event, and closes
// it. Returns that event.
pub fn record_alone(batch_size: Int, event_for: fn(Engine) -> Event) -> Event {
  _ = tasks.sleep(1s)
  var open_store = store.open_or_create("shop", batch_size)
  event = event_for(open_store.state.engine)
  open_store.record(event)
  event
}

pub fn record_description(batch_size: Int) { _ = record_alone(batch_size, _ => description()) }

// Runs the test once for each change that the command makes to the disk. Afterwards,
// `Disk.at_snapshot()` is the disk as it would be had the command been killed there.
pub fn snapshot_at_each_change(command: fn()) {
  most_changes = 60
  began = Disk.changes_tried
  Disk.snapshot_at = each(0..=most_changes)
  command()
  expect Disk.changes_tried - began <= most_changes
}
