// Commands that are killed, meet a failing disk, are run again or run at once. losses.tests does
// the same to `accept-loss`.
import server/scenarios { check_all_or_nothing, check_concurrent, run_command }
import ./helpers { Change, with_no_shop, with_open_case }

test "a command that's run twice counts once" with scenarios {
  with_open_case(() => {
    change = each(Change.all)
    expect run_command(change.arguments).exit_code == 0
    once = (run_command("tables"), run_command("cases"))
    expect run_command(change.arguments).exit_code == 0
    expect (run_command("tables"), run_command("cases")) == once
  })
}

test "whatever fails, a change is kept whole or not at all" with scenarios {
  change = each(Change.all)
  with_open_case(() => check_all_or_nothing(change.arguments, reads: ["tables", "cases", "audit"]))
}

test "two commands at once act as if one ran after the other" with scenarios {
  // This tries every pair of commands, which takes minutes in all.
  set_time_limit(120s)

  first = each(Change.all).arguments
  second = each(Change.all.map(change => change.arguments) + ["tables"])
  with_open_case(() => check_concurrent(first, second, reads: ["tables", "cases"]))
}

test "whatever fails, the first description is kept whole or not at all" with scenarios {
  with_no_shop(() => check_all_or_nothing("describe parts", reads: ["tables"]))
}

test "two first descriptions at once are both kept" with scenarios {
  with_no_shop(() => check_concurrent("describe parts", "describe more", reads: ["tables"]))
}
