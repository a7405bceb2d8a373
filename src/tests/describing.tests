// Describing parts. src/command/description.tests has more on the format.
import server/scenarios { run_command, write_file }
import ./helpers { complaint, printed, with_no_shop, with_shop }

test "describing parts fills the tables" with scenarios {
  with_shop(() => {
    expect run_command("describe parts") == printed("added 0 parts, for a total of 3")
    expect run_command("describe more") == printed("added 1 part, for a total of 4")
    expect run_command("tables") == printed("""
      part     failures  code  lit  unlit
      valve          18
                         A      14      4
      turbo           8
                         A       4      4
                         B       7      1
      battery        50
                         C       0      0
      pump            3
                         B       2      1
      """)
  })
}

test "a description with a mistake adds nothing" with scenarios {
  with_shop(() => {
    before = run_command("tables")
    write_file("bad", "horn 1 H=?\npump 3")
    expect run_command("describe bad") == complaint(2, "bad:2: a part needs at least one code")
    write_file("bad", "# nothing yet")
    expect run_command("describe bad") == complaint(2, "bad describes no parts")
    write_file("bad", "horn 1 H=?\nvalve 2 A=?")
    expect run_command("describe bad") == complaint(
      1,
      "valve is already described differently, and only repairs can change its counts",
    )
    expect run_command("describe gone") == complaint(2, "\"gone\": no such file or folder")
    expect run_command("tables") == before
  })
}

test "a stray word isn't taken for a code" with scenarios {
  with_no_shop(() => {
    (text, place, word) = each(
      ("valve 5 P1=4\npump 5 P1=4 // old one\n", "slip:2", "//"),
      ("egr-valve 18 P0404=9 P0401 17\n", "slip:1", "17"),
      ("pump 5 P1 4", "slip:1", "4"),
      ("pump 5 P1=4 old", "slip:1", "old"),
    )
    write_file("slip", text)
    expect run_command("describe slip") == complaint(
      2,
      "{place}: {word} needs both a letter and a digit to be a code. If it is one, write {word}=?",
    )
    expect run_command("tables").exit_code == 1
  })
}

test "a character that can't be seen doesn't hide a part" with scenarios {
  with_shop(() => {
    // Two files that each began with a byte order mark have been joined.
    write_file("joined", "\u{feff}horn 1 H=?\r\n\u{feff}lamp 1 H=?\r\n")
    expect run_command("describe joined").exit_code == 0
    expect run_command("open --truck T1 H").exit_code == 0
    expect run_command("confirm 1 lamp") == printed("case 1 is confirmed as lamp")

    // A code was pasted from a web page, along with a zero-width space.
    write_file("pasted", "pump 90 A\u{200b}=90")
    expect run_command("describe pasted").exit_code == 2
    expect run_command("open --truck T2 A\u{200b} B").exit_code == 2
  })
}
