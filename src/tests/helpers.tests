// The tests in this folder run the real main on a simulated machine, with a file for each subject.
// These are the shops that they start from, and what more than one of them looks at.
import server/scenarios { CommandResult, run_command, write_file }
import ../main

pub const parts_file = """
  valve 18 A=14
  turbo 8 A=4 B=7
  battery 50 C=?
  """

pub const truck_parts = """
  egr-valve 18 P0401=14 P0404=9
  turbo-actuator 8 P0299=7 P0401=4
  boost-hose 12 P0299=11 P0101
  fuel-pump 5 P0087=5
  """

pub fn with_no_shop(scene: fn()) {
  scenarios.run(
    main.main,
    autostart: false,
    files: [("parts", parts_file), ("more", "pump 3 B=2")],
    scene,
  )
}

pub fn with_shop(scene: fn()) {
  with_no_shop(() => {
    expect run_command("describe parts").stdout == "added 3 parts, for a total of 3\n"
    scene()
  })
}

pub fn with_open_case(scene: fn()) {
  with_shop(() => {
    expect run_command("open --truck T1 A B").exit_code == 0
    scene()
  })
}

pub fn with_truck_parts(scene: fn()) {
  with_no_shop(() => {
    write_file("truck-parts", truck_parts)
    expect run_command("describe truck-parts").stdout == "added 4 parts, for a total of 4\n"
    scene()
  })
}

// The commands that change a shop in which case 1 is open.
pub table Change  | arguments: Str {
  describe        | "describe more"
  open            | "open --truck T2 A B"
  confirm         | "confirm 1 turbo"
  confirm_another | "confirm 1 valve"
  confirm_pair    | "confirm 1 turbo valve"
  withdraw        | "withdraw 1"
  retire          | "retire turbo"
  rename          | "rename turbo blower"
}

// Names for generated parts. They're all as long as the twin's in renames.tests, such as @0@, so
// that columns line up alike.
pub type Label = zed | yak | elk | owl | emu

pub fn printed(lines: Str) -> CommandResult { CommandResult { stdout: "{lines}\n" } }

pub fn complaint(exit_code: Int, message: Str) -> CommandResult {
  CommandResult { exit_code, stderr: "diagnoser: {message}\n" }
}

pub fn out_of_date(number: Int) -> Text {
  "note: this ranking is out of date. For a new one, withdraw case {number} and open it again\n"
}

pub fn events_in_history() -> List<Text> {
  run_command("history").stdout.lines().map(line => "{line.cut(' ').1 else ""}")
}

pub fn log_files() -> List<(Text, List<u8>)> {
  ["data/log.0", "data/log.1"].map(path => ("{path}", scenarios.read_file_bytes(path) else []))
}

pub fn expect_lost_events(arguments: Str) {
  before = log_files()
  refused = run_command(arguments)
  expect refused.exit_code == 3 and refused.stdout == ""
  expect refused.stderr.contains("the log has lost events")
  expect log_files() == before
}
