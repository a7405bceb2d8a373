// Trucks with two failed parts: the pairs that are listed, and two-part repairs.
import server/scenarios { CommandResult, run_command, write_file }
import ./helpers {
  complaint, events_in_history, out_of_date, printed, with_no_shop, with_open_case, with_shop,
  with_truck_parts,
}

test "a truck with two failed parts is diagnosed, confirmed and learned from" with scenarios {
  with_truck_parts(() => {
    expect run_command("open --truck T1 P0299 P0401 P0404 U0100") == printed("""
      case 1: truck T1, codes P0299 P0401 P0404 U0100
      1.  egr-valve       66.1%  0.661125216025271
      2.  turbo-actuator  33.4%  0.33376477071309013
      3.  boost-hose       0.5%  0.005110013261638793
      two parts may have failed: 79.8%
        egr-valve and turbo-actuator: 47.8%
        egr-valve and boost-hose: 31.7%
        turbo-actuator and boost-hose: 0.2%
      note: no part is known to raise U0100
      """)
    second = printed("""
      case 2: truck T2, codes P0087 P0404
      1.  fuel-pump  68.2%  0.6822922825855585
      2.  egr-valve  31.8%  0.3177077174144415
      two parts may have failed: 41.1%
        egr-valve and fuel-pump: 41.1%
      """)
    expect run_command("open --truck T2 P0087 P0404") == second

    expect run_command("confirm 1 Boost-Hose egr-valve")
      == printed("case 1 is confirmed as egr-valve and boost-hose")
    expect run_command("confirm 1 egr-valve")
      == complaint(1, "case 1 is already confirmed as egr-valve and boost-hose")
    expect run_command("tables") == printed("""
      part            failures  code   lit  unlit
      egr-valve             19
                                P0401   15      4
                                P0404   10      9
      turbo-actuator         8
                                P0299    7      1
                                P0401    4      4
      boost-hose            13
                                P0299   12      1
                                P0101    0      1
      fuel-pump              5
                                P0087    5      0
      """)
    expect run_command("open --truck T2 P0087 P0404")
      == CommandResult { stdout: second.stdout + out_of_date(2) }
    expect run_command("audit") == printed("""
      every ranking and every count was reproduced bit for bit
      cases: 1 confirmed, 0 withdrawn, 1 open
      """)
  })
}

test "an auditor sees each listed pair's factors, as they were" with scenarios {
  with_truck_parts(() => {
    expect run_command("retire turbo-actuator").exit_code == 0
    reported = run_command("open --truck T1 P0087 P0404 U0100").stdout
    expect run_command("confirm 1 fuel-pump egr-valve").exit_code == 0
    expect run_command("retire boost-hose").exit_code == 0

    // By hand, the prior is 19 * 6 / (5 * 38), and the code P0087 gives 1 - 0.99 * 1/7.
    explained = run_command("explain 1").stdout
    (ranked, _) = reported.cut_text("note:")
    expect ranked.contains("two parts may have failed") and explained.starts_with(ranked)
    expect explained.ends_with("""

      egr-valve and fuel-pump are weighted by the product of:
        0.600000  prior           18 and 5 failures, each plus 1, over 5 times 38, the sum of the priors
        0.250000  P0401 inactive  egr-valve: lit in 14, unlit in 4; fuel-pump: not a code of this part
        0.505000  P0404 active    egr-valve: lit in 9, unlit in 9; fuel-pump: not a code of this part
        0.858571  P0087 active    egr-valve: not a code of this part; fuel-pump: lit in 5, unlit in 0
        0.010000  U0100 active    egr-valve: not a code of this part; fuel-pump: not a code of this part

      """)
  })
}

// A part that isn't a candidate changes the pairs by its prior, and leaves the ranking as it is.
test "a case is out of date when only its pairs would change, vanish or appear" with scenarios {
  with_truck_parts(() => {
    with_pairs = run_command("open --truck T1 P0087 P0404").stdout
    write_file("horn", "horn {each(0, 1000)} H=?")
    expect run_command("describe horn").exit_code == 0
    expect run_command("open --truck T1 P0087 P0404").stdout == with_pairs + out_of_date(1)
    expect run_command("retire horn").exit_code == 0
    expect run_command("open --truck T1 P0087 P0404").stdout == with_pairs

    write_file("lamp", "lamp 1000 L=?")
    expect run_command("describe lamp").exit_code == 0
    without = run_command("open --truck T2 P0087 P0404").stdout
    expect without.lines()[1..] == with_pairs.lines()[1..3]

    // Pairs that stay below 10% aren't shown, so a change in them is no news.
    expect run_command("describe more").exit_code == 0
    expect run_command("open --truck T2 P0087 P0404").stdout == without
    expect run_command("retire lamp").exit_code == 0
    expect run_command("open --truck T2 P0087 P0404").stdout == without + out_of_date(2)
    expect run_command("audit").exit_code == 0
  })
}

test "a pair's own probability can fall when it's confirmed" with scenarios {
  with_no_shop(() => {
    write_file("shared", "sensor 12 P0101=11 P0299=1\nhose 20 P0299=17")
    expect run_command("describe shared").exit_code == 0
    expect run_command("open --truck T1 P0101 P0299").stdout.ends_with("sensor and hose: 38.5%\n")
    expect run_command("confirm 1 sensor hose").exit_code == 0
    expect run_command("open --truck T2 P0101 P0299").stdout.ends_with("sensor and hose: 32.1%\n")
  })
}

test "a two-part repair is one repair, in whichever order it's named" with scenarios {
  with_open_case(() => {
    confirmed = printed("case 1 is confirmed as valve and turbo")
    expect run_command(each("confirm 1 Turbo valve", "confirm 1 valve TURBO")) == confirmed
    expect run_command("retire valve").exit_code == 0
    expect run_command("confirm 1 turbo valve") == confirmed
    expect run_command("confirm 1 valve turbo") == confirmed
    for arguments in ["confirm 1 turbo", "confirm 1 turbo battery", "withdraw 1"] {
      expect run_command(arguments)
        == complaint(1, "case 1 is already confirmed as valve and turbo")
    }

    expect run_command("tables") == printed("""
      part     failures  code  lit  unlit
      valve          19                    retired
                         A      15      4
      turbo           9
                         A       5      4
                         B       8      1
      battery        50
                         C       0      0
      """)
    expect events_in_history()[2..] == ["confirmed case 1 as valve and turbo", "retired valve"]
    expect run_command("audit").stdout.ends_with("cases: 1 confirmed, 0 withdrawn, 0 open\n")
  })
}

test "two parts that weren't ranked can be confirmed, and learn no code" with scenarios {
  with_shop(() => {
    expect run_command("open --truck T1 Z").exit_code == 0
    expect run_command("confirm 1 battery valve")
      == printed("case 1 is confirmed as valve and battery")
    expect run_command("open --truck T2 Z").stdout.contains("no candidate causes")
  })
}

test "a two-part repair that's refused counts for neither part" with scenarios {
  with_open_case(() => {
    expect run_command("retire battery").exit_code == 0
    expect run_command("open --truck T2 A").exit_code == 0
    expect run_command("confirm 2 valve").exit_code == 0
    expect run_command("open --truck T3 A").exit_code == 0
    expect run_command("withdraw 3").exit_code == 0
    reads = ["tables", "cases", "history"]
    before = reads.map(arguments => run_command(arguments))

    retired = complaint(1, "battery is retired, so no repair can be counted for it")
    expect run_command("confirm 1 valve battery") == retired
    expect run_command("confirm 1 battery valve") == retired
    expect run_command("confirm 1 valve horn") == complaint(1, "no part is named horn")
    expect run_command("confirm 1 horn valve") == complaint(1, "no part is named horn")
    expect run_command("confirm 2 valve turbo")
      == complaint(1, "case 2 is already confirmed as valve")
    expect run_command("confirm 3 valve turbo") == complaint(1, "case 3 is already withdrawn")
    expect run_command("confirm 4 valve turbo") == complaint(1, "there's no case 4")
    expect run_command("confirm 1 valve Valve") == complaint(2, "valve is named twice")
    expect run_command("confirm 2 valve valve") == complaint(2, "valve is named twice")
    expect run_command("confirm 1 valve turbo battery").exit_code == 2
    expect reads.map(arguments => run_command(arguments)) == before
  })
}
