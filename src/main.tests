// The command line itself. What each command does is tested in src/tests, by subject.
import server/scenarios { run_command }
import ./tests/helpers { complaint, with_shop }

test "each folder is a shop of its own" with scenarios {
  with_shop(() => {
    expect run_command("--data north tables")
      == complaint(1, "there's no shop here yet. Run describe first, or check --data")
    expect run_command("--data north describe more").stdout == "added 1 part, for a total of 1\n"
  })
}

test "a bad command line is refused" with scenarios {
  with_shop(() => {
    arguments = each(
      "",
      "open A",
      "open --truck T1",
      "open --truck ' ' A",
      "open --truck T1 A,B",
      "confirm x valve",
    )
    expect run_command(arguments).exit_code == 2
  })
}
