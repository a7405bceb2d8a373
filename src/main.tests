// These tests run the real main on a simulated machine.
import server/scenarios {
  CommandResult, check_all_or_nothing, check_concurrent, run_command, write_file,
}

const parts_file = """
  valve 18 A=14
  turbo 8 A=4 B=7
  battery 50 C
  """

fn with_no_shop(scene: fn()) {
  scenarios.run(
    main,
    autostart: false,
    files: [("parts", parts_file), ("more", "pump 3 B=2")],
    scene,
  )
}

fn with_shop(scene: fn()) {
  with_no_shop(() => {
    expect run_command("describe parts").stdout == "added 3 parts, for a total of 3\n"
    scene()
  })
}

fn printed(lines: Str) -> CommandResult { CommandResult { stdout: "{lines}\n" } }

fn complaint(exit_code: Int, message: Str) -> CommandResult {
  CommandResult { exit_code, stderr: "diagnoser: {message}\n" }
}

test "describing parts fills the tables" with scenarios {
  with_shop(() => {
    expect run_command("describe parts") == printed("added 0 parts, for a total of 3")
    expect run_command("describe more") == printed("added 1 part, for a total of 4")
    expect run_command("tables") == printed("""
      part     failures  code  lit  unlit
      valve          18
                         A      14      4
      turbo           8
                         A       4      4
                         B       7      1
      battery        50
                         C       0      0
      pump            3
                         B       2      1
      """)
  })
}

test "a description with a mistake adds nothing" with scenarios {
  with_shop(() => {
    before = run_command("tables")
    write_file("bad", "horn 1 H\npump 3")
    expect run_command("describe bad") == complaint(2, "bad:2: a part needs at least one code")
    write_file("bad", "# nothing yet")
    expect run_command("describe bad") == complaint(2, "bad describes no parts")
    write_file("bad", "horn 1 H\nvalve 2 A")
    expect run_command("describe bad") == complaint(
      1,
      "valve is already described differently, and only repairs can change its counts",
    )
    expect run_command("describe gone") == complaint(2, "\"gone\": no such file or folder")
    expect run_command("tables") == before
  })
}

test "each folder is a shop of its own" with scenarios {
  with_shop(() => {
    expect run_command("--data north tables")
      == complaint(1, "there's no shop here yet. Run describe first, or check --data")
    expect run_command("--data north describe more").stdout == "added 1 part, for a total of 1\n"
  })
}

test "whatever fails, the first description is kept whole or not at all" with scenarios {
  with_no_shop(() => check_all_or_nothing("describe parts", reads: ["tables"]))
}

test "two first descriptions at once are both kept" with scenarios {
  with_no_shop(() => check_concurrent("describe parts", "describe more", reads: ["tables"]))
}
