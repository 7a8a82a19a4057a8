// The command line, run on a simulated machine. The tests of whole tastings are in end_to_end/.
import server/scenarios { CommandResult, read_file, run_command, write_file }
import ./end_to_end/machine { on_a_machine, sheet_rows, with_comparison }

// This gives main, which is private, to the tests in other files.
pub fn oddcup() -> u8 { main() }

test "new fixes the settings, and each run on the sheet has all six orders" with scenarios {
  on_a_machine(() => {
    made = run_command("new t --tea-a Rack --tea-b Solar --trays 14 --alpha 0.1 --noticing 45")
    expect made.exit_code == 0 and not made.stdout.contains("Middle")
    expect made.stdout.contains("If 45.0% notice")
    for part in ["Tea A: Rack", "Tea B: Solar", "45.0% of", "14 trays", "0.1% (a false"] {
      expect made.stdout.contains(part) and run_command("sheet t").stdout.contains(part)
    }

    orders = sheet_rows().map(row => row.order)
    expect orders.size == 14
    for start in [0, 6] {
      expect orders[start..start + 6].sorted() == ["AAB", "ABA", "ABB", "BAA", "BAB", "BBA"]
    }
  })
}

// The limits are 3 and 1/2, so it ends at a wrong first answer, or at two right ones.
test "new shows the chances for the settings that were asked for" with scenarios {
  on_a_machine(() => {
    made =
      run_command("new t --tea-a Rack --tea-b Solar --trays 2 --noticing 50 --alpha 20 --beta 40")
    expect made.stdout == """
      Tea A: Rack
      Tea B: Solar
      Seeking a difference that 50.0% of tasters would notice, in at most 2 trays.
      Limits set for risks of 20.0% (a false difference) and 40.0% (a missed one).

      How it may end          If nobody notices  If 50.0% notice
      A difference is found              11.11%           44.44%
      No difference is found             66.67%           33.33%
      More tasting is needed             22.22%           22.22%
      Trays on average                      1.3              1.7

      The trays are ready. Next, print the pouring sheet.

      """
  })
}

test "new shows that five trays can't reach either of the usual limits" with scenarios {
  on_a_machine(() => {
    made = run_command("new t --trays 5")
    expect made.exit_code == 0 and made.stdout.contains("""
      How it may end          If nobody notices  If 30.0% notice
      A difference is found               0.00%            0.00%
      No difference is found              0.00%            0.00%
      More tasting is needed            100.00%          100.00%
      Trays on average                      5.0              5.0
      """)
  })
}

test "the sheet's heading gives the panel and its share" with scenarios {
  (setting, share) = each(
    ("--each 4", "Each taster may answer at most 4 trays."),
    ("", "There's no limit to how many trays each taster may answer."),
  )
  on_a_machine(() => {
    expect run_command(`new t --panel "Chen, Asha ,Ben" --trays 12 ` + setting).exit_code == 0
    expect run_command("sheet t").stdout.contains("one).\nPanel: Chen, Asha, Ben\n{share}\n\nLabel")
  })
}

test "each comparison gets its own trays, and keeps them" with scenarios {
  on_a_machine(() => {
    expect run_command("new t").exit_code == 0 and run_command("new u").exit_code == 0
    rows = sheet_rows()
    expect rows != sheet_rows("u")
    expect run_command("new t --trays 6").exit_code == 1
    expect sheet_rows() == rows
  })
}

test "an old sheet gives away neither the orders nor the codes of a new one" with scenarios {
  on_a_machine(() => {
    var orders = Set<List<Text>>(), codes = Set<List<Text>>()
    for file in ["t", "u", "v", "w"] {
      expect run_command("new {file}").exit_code == 0
      rows = sheet_rows(file)
      orders.add(rows.map(row => row.order))
      codes.add(rows.map(row => row.codes[0]))
    }

    expect orders.size == 4 and codes.size == 4
  })
}

test "a setting that's out of range is refused" with scenarios {
  on_a_machine(() => {
    for setting in [
      "--trays 0",
      "--trays 3001",
      "--alpha 0",
      "--alpha 50",
      "--alpha 0.05",
      "--beta 0",
      "--beta 50",
      "--noticing 0",
      "--noticing 100",
      "--tea-a=",
      `--tea-a Rack --tea-b "rack "`,
    ] {
      expect run_command("new t {setting}").exit_code == 2 and read_file("t") is none
    }
  })
}

test "naming tea A as tea B is named by default is refused" with scenarios {
  on_a_machine(() => {
    refused = run_command(`new t --tea-a "New drying"`)
    expect refused.exit_code == 2 and read_file("t") is none
    expect refused.stderr.contains("different names")
  })
}

test "a panel or a share that won't do is refused" with scenarios {
  on_a_machine(() => {
    for (setting, reason) in [
      (`--panel "Asha"`, "2 to 40 different names"),
      (`--panel "Asha,,Ben"`, "2 to 40 different names"),
      (`--panel "Asha, asha"`, "2 to 40 different names"),
      ("--panel=", "2 to 40 different names"),
      ("--each 60", "needs a --panel"),
      (`--panel "Asha,Ben,Chen" --trays 12 --each 3`, "at least --trays"),
      (`--panel "Asha,Ben,Chen" --each 0`, "--each"),
    ] {
      refused = run_command("new t {setting}")
      expect refused.exit_code == 2 and refused.stderr.contains(reason) and read_file("t") is none
    }
  })
}

test "a release that's refused exits with 1, and changes nothing" with scenarios {
  (settings, name, reason) = each(
    ("", "Asha", "that comparison has no panel"),
    ("--panel Asha,Ben", "Dev", "nobody on the panel has that name"),
    ("--panel Asha,Ben", `""`, "nobody on the panel has that name"),
    ("--panel Asha,Ben", "ASHA", "that taster holds no tray"),
  )
  with_comparison(settings, () => {
    before = read_file("t")
    expect run_command("release t {name}")
      == CommandResult { exit_code: 1, stderr: "oddcup: {reason}\n" }
    expect read_file("t") == before
  })
}

test "a missing or damaged file is reported, and left alone" with scenarios {
  on_a_machine(() => {
    expect run_command("sheet t")
      == CommandResult { exit_code: 1, stderr: "oddcup: \"t\": no such file or folder\n" }

    write_file("t", "shopping list")
    refused = run_command("sheet t")
    expect refused.exit_code == 1 and refused.stderr.contains("doesn't hold a valid comparison")
    expect read_file("t") == "shopping list"
  })
}
