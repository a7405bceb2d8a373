// Retiring a part.
import server/scenarios { run_command, write_file }
import ./helpers {
  complaint, expect_lost_events, out_of_date, printed, with_no_shop, with_open_case,
}

test "a mistyped part is retired, and spoils no later ranking" with scenarios {
  with_no_shop(() => {
    write_file(
      "mistyped",
      """
        egr-valve 18 P0401=14 P0404=9
        turbo-actuator 8 P0299=7 P0401=4
        egr-cooler 600 P0401=500 P2457=400
        """,
    )
    expect run_command("describe mistyped").stdout == "added 3 parts, for a total of 3\n"
    first = printed("""
      case 1: truck T1, codes P0401 P2457
      1.  egr-cooler      100.0%  0.9997598957651653
      2.  egr-valve         0.0%  0.0002130179204833186
      3.  turbo-actuator    0.0%  0.000027086314351367254
      """)
    expect run_command("open --truck T1 P0401 P2457") == first

    expect run_command("retire EGR-Cooler") == printed("egr-cooler is retired")
    expect run_command("open --truck T1 P2457 P0401")
      == printed("{first.stdout}{out_of_date(1)}note: no part is known to raise P2457")
    expect run_command("confirm 1 egr-cooler")
      == complaint(1, "egr-cooler is retired, so no repair can be counted for it")
    expect run_command("open --truck T2 P0401") == printed("""
      case 2: truck T2, codes P0401
      1.  egr-valve       88.7%  0.8871893518662157
      2.  turbo-actuator  11.3%  0.11281064813378425
      """)
    expect run_command("audit") == printed("""
      every ranking and every count was reproduced bit for bit
      cases: 0 confirmed, 0 withdrawn, 2 open
      """)

    write_file("data/log.0", "")
    write_file("data/log.1", "")
    expect_lost_events("cases")
  })
}

test "a retired part keeps its counts and its past, and doesn't come back" with scenarios {
  with_open_case(() => {
    expect run_command("confirm 1 turbo").exit_code == 0
    expect run_command("open --truck T2 B").exit_code == 0
    reads = ["cases", "explain 1", "explain 2", "audit"]
    past = reads.map(arguments => run_command(arguments))
    expect run_command("retire horn") == complaint(1, "no part is named horn")
    for _ in 0..2 {
      expect run_command("retire turbo") == printed("turbo is retired")
    }

    expect run_command("describe parts") == printed("added 0 parts, for a total of 3")
    expect run_command("confirm 1 turbo") == printed("case 1 is confirmed as turbo")
    expect reads.map(arguments => run_command(arguments)) == past
    expect run_command("tables") == printed("""
      part     failures  code  lit  unlit
      valve          18
                         A      14      4
      turbo           9                    retired
                         A       5      4
                         B       8      1
      battery        50
                         C       0      0
      """)

    // Nor does a description that lists it beside a new part.
    write_file("corrected", "turbo 8 A=4 B=7\nturbo-2 6 B=5")
    expect run_command("describe corrected") == printed("added 1 part, for a total of 4")
    expect run_command("open --truck T3 B")
      == printed("case 3: truck T3, codes B\n1.  turbo-2  100.0%  1")
  })
}

test "a shop whose parts are all retired is still a shop" with scenarios {
  with_open_case(() => {
    for part in ["valve", "turbo", "battery"] { expect run_command("retire {part}").exit_code == 0 }
    expect run_command("open --truck T2 A") == printed(
      "case 2: truck T2, codes A\nno candidate causes\nnote: no part is known to raise A"
    )
    expect run_command("withdraw 1").exit_code == 0
  })
}
