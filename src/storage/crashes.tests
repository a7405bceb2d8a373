// Crashes the store while it archives and checkpoints. The real command does that only after many
// cases, so these tests run a stand-in for it that does so at nearly every change.
import io
import engine/audit { Replay }
import engine/samples { arrival, description }
import server/scenarios { check_all_or_nothing, check_concurrent, run_command }
import ./store

fn print_audit() {
  state = store.read("shop")
  var replay = Replay.new(), entries = 0
  state.each_entry("shop", entry => {
    replay.step(entry.event)
    entries += 1
  })

  replay.finish(state.engine)
  Console.print("{entries} entries, {state.engine.tables.parts["turbo"].failures} failures")
}

fn run(word: Str) {
  if word == "audit" { return print_audit() }

  var open_store = store.open_or_create("shop", batch_size: 1)
  open_store.record(match word {
    "describe" => description()
    "open" => arrival(open_store.state.engine, ["A", "B"])
    else => :confirmed(word.to_int() else panic("expected a case's number"), "turbo")
  })
}

fn small_batch_main() -> u8 {
  run("{Env.args()[0]}") catch _ { return 1 }
  0
}

const commands: List<Text> = ["describe", "open", "1", "open", "2"]

// Runs the commands before this one, and then the scene.
fn before_command(at: Int, scene: fn()) {
  scenarios.run(small_batch_main, autostart: false, () => {
    for earlier in commands[..at] { expect run_command(earlier).exit_code == 0 }
    scene()
  })
}

test "whatever fails during an archive or a checkpoint, no history is lost" with scenarios {
  at = each(1..commands.size)

  // A checkpoint that fails, or can't empty the file that it replaces, leaves other bytes in the
  // log that mean the same. The audit compares what they mean.
  ignored_files: List<Text> = ["shop/log.0", "shop/log.1"]
  before_command(
    at,
    () => check_all_or_nothing(commands[at], reads: ["audit"], ignored_files: ignored_files),
  )
}

test "an audit beside an archive or a checkpoint sees a whole history" with scenarios {
  at = each(1..commands.size)
  (first, second) = each((commands[at], "audit"), ("audit", commands[at]))
  before_command(at, () => check_concurrent(first, second, reads: ["audit"]))
}
