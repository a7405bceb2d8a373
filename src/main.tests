// The command line itself. What each command does is tested in src/tests, by subject.
import server/scenarios { run_command, write_file }
import ./tests/helpers { complaint, printed, with_no_shop, with_shop }

test "each folder is a shop of its own" with scenarios {
  with_shop(() => {
    expect run_command("--data north tables")
      == complaint(1, "there's no shop here yet. Run describe first, or check --data")
    expect run_command("--data north describe more").stdout == "added 1 part, for a total of 1\n"
  })
}

test "a day's commands all work in a folder that's named" with scenarios {
  with_no_shop(() => {
    write_file("parts.txt", "valve 18 P0401=14 ABS=?\nturbo 8 P0299=7 P0401=4\n")
    expect run_command("--data north describe parts.txt").stdout
      == "added 2 parts, for a total of 2\n"
    first = printed("""
      case 1: truck Unit 7, codes ABS P0299
      1.  turbo  60.1%  0.6007240647496983
      2.  valve  39.9%  0.3992759352503017
      two parts may have failed: 50.7%
        valve and turbo: 50.7%
      """)
    expect run_command("--data north open --truck 'Unit 7' p0299 abs P0299") == first
    expect run_command("--data north open --truck T2 X9") == printed("""
      case 2: truck T2, codes X9
      no candidate causes
      note: no part is known to raise X9
      """)
    expect run_command("--data north cases") == printed("""
      case  truck   likeliest  codes
         1  Unit 7  turbo      ABS P0299
         2  T2      -          X9
      """)
    expect run_command("--data north withdraw 1") == printed("case 1 is withdrawn")
    expect run_command("--data north confirm 1 turbo")
      == complaint(1, "case 1 is already withdrawn")
    expect run_command("--data north accept-loss")
      == printed("the shop goes on with 2 parts, and its next case is number 3")
    expect run_command("--data north explain 1") == printed("""
      {first.stdout}
      turbo is weighted by the product of:
        9.000000  prior           8 failures, plus 1
        0.802000  P0299 active    lit in 7, unlit in 1
        0.500000  P0401 inactive  lit in 4, unlit in 4
        0.010000  ABS active      not a code of this part

      valve is weighted by the product of:
        19.000000  prior           18 failures, plus 1
         0.250000  P0401 inactive  lit in 14, unlit in 4
         0.505000  ABS active      lit in 0, unlit in 0
         0.010000  P0299 active    not a code of this part

      valve and turbo are weighted by the product of:
        1.221429  prior           18 and 8 failures, each plus 1, over 5 times 28, the sum of the priors
        0.125000  P0401 inactive  valve: lit in 14, unlit in 4; turbo: lit in 4, unlit in 4
        0.505000  ABS active      valve: lit in 0, unlit in 0; turbo: not a code of this part
        0.802000  P0299 active    valve: not a code of this part; turbo: lit in 7, unlit in 1
      """)
  })
}

test "a bad command line is refused" with scenarios {
  with_shop(() => {
    arguments = each(
      "",
      "open A",
      "open --truck T1",
      "open --truck ' ' A",
      "open --truck T1 A,B",
      "confirm x valve",
    )
    expect run_command(arguments).exit_code == 2
  })
}
