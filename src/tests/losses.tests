// A log that has lost events, and `accept-loss`. The tests in src/storage try many more losses.
import server/scenarios { check_all_or_nothing, check_concurrent, run_command, write_file }
import ./helpers {
  Change, events_in_history, expect_lost_events, log_files, printed, with_open_case, with_shop,
  with_truck_parts,
}

const every_command: List<Text> = Change.all.map(change => "{change.arguments}")
  + ["cases", "tables", "history", "explain 1", "audit"]

// Puts back the log from when case 1 was open, after that's been confirmed and case 2 opened.
fn with_old_log(scene: fn()) {
  with_open_case(() => {
    copies = log_files()
    expect run_command("confirm 1 valve").exit_code == 0
    expect run_command("open --truck T2 A").exit_code == 0
    for (path, contents) in copies { write_file(path, contents) }
    scene()
  })
}

// Logs five events, of which the last is a withdrawal, and changes a byte of the log that's in use.
fn with_bad_byte(place: fn([u8]) -> Int, scene: fn()) {
  with_truck_parts(() => {
    for arguments in [
      "open --truck FIRST P0401",
      "confirm 1 egr-valve",
      "open --truck NEXT P0299",
      "withdraw 2",
    ] {
      expect run_command(arguments).exit_code == 0
    }

    (path, logged) = log_files().max_by(file => file.1.size) else panic("there are two")
    var damaged = copy logged
    damaged[place(logged)] ^= 1
    write_file(path, damaged)
    scene()
  })
}

// Each record has a line, and only a short note of the log's length comes after the last.
fn in_last_event(logged: [u8]) -> Int {
  (logged.find_last('=') else panic("the note has one")) - 20
}

test "an older copy of the log stops every command" with scenarios {
  with_old_log(() => {
    for arguments in every_command { expect_lost_events(arguments) }
  })
}

test "a young shop whose log was emptied isn't taken for a new one" with scenarios {
  with_shop(() => {
    write_file("data/log.0", "")
    if each(true, false) { write_file("data/log.1", "") }
    for arguments in every_command { expect_lost_events(arguments) }
  })
}

test "a shop that accepts its loss goes on, and is still protected" with scenarios {
  with_old_log(() => {
    expect run_command("accept-loss")
      == printed("the shop goes on with 3 parts, and its next case is number 2")
    copies = log_files()
    expect run_command("confirm 1 turbo").exit_code == 0
    expect run_command("audit").stdout.contains("1 confirmed, 0 withdrawn, 0 open")

    for (path, contents) in copies { write_file(path, contents) }
    expect_lost_events("audit")
  })
}

test "a shop with nothing left of its log accepts that, and begins again" with scenarios {
  with_open_case(() => {
    write_file("data/log.0", "")
    if each(true, false) { write_file("data/log.1", "") }
    expect run_command("accept-loss").stdout
      == "nothing is left of the log, so begin with describe\n"
    expect run_command("describe more").stdout == "added 1 part, for a total of 1\n"
    expect run_command("audit").exit_code == 0
  })
}

test "a bad byte in the last event costs only that event" with scenarios {
  with_bad_byte(in_last_event, () => {
    expect_lost_events("cases")
    expect run_command("accept-loss")
      == printed("the shop goes on with 4 parts, and its next case is number 3")
    expect events_in_history().size == 4
    expect run_command("audit").stdout.ends_with("cases: 1 confirmed, 0 withdrawn, 1 open\n")
  })
}

test "a bad byte ahead of the first event costs nothing" with scenarios {
  with_bad_byte(
    _ => 5,
    () => {
      expect_lost_events("cases")
      expect run_command("accept-loss")
        == printed("the shop goes on with 4 parts, and its next case is number 3")
      expect run_command("audit").stdout.ends_with("cases: 1 confirmed, 1 withdrawn, 0 open\n")
    },
  )
}

test "whatever fails, a loss is accepted or still refused" with scenarios {
  with_old_log(() => check_all_or_nothing("accept-loss", reads: ["tables", "cases", "audit"]))
}

test "whatever fails, what comes before a bad byte is kept, or the shop is still refused"
    with scenarios {
  with_bad_byte(in_last_event, () => check_all_or_nothing("accept-loss", reads: [
    "history", "audit",
  ]))
}

test "whatever fails, accepting takes nothing from a shop that has no loss" with scenarios {
  with_open_case(() => check_all_or_nothing("accept-loss", reads: ["tables", "cases", "audit"]))
}

test "accepting beside another command acts as if they took turns" with scenarios {
  with_old_log(() => check_concurrent("accept-loss", "confirm 1 turbo", reads: ["tables", "cases"]))
}
