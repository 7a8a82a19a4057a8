// These tests run the real main on a simulated machine.
import server/scenarios { CommandResult, read_file, run_command, write_file }

fn on_a_machine(scene: fn()) { scenarios.run(main, autostart: false, scene) }

// Returns the words of each tray's line on the printed sheet, such as 1 472 A 815 A 203 B.
fn sheet_rows(file: Str) -> List<List<Text>> {
  printed = run_command("sheet {file}")
  expect printed.exit_code == 0
  printed.stdout.lines()
    .map(line => line.words().map(word => Text(word)))
    .filter(words => words.size == 7 and words[0].to_int() is not none)
}

test "new fixes the settings, and each run on the sheet has all six orders" with scenarios {
  on_a_machine(() => {
    made = run_command("new t --tea-a Rack --tea-b Solar --trays 14 --alpha 0.1 --noticing 45")
    expect made.exit_code == 0 and not made.stdout.contains("Middle")
    for part in ["Tea A: Rack", "Tea B: Solar", "45.0% of", "14 trays", "0.1% (a false"] {
      expect made.stdout.contains(part) and run_command("sheet t").stdout.contains(part)
    }

    orders = sheet_rows("t").map(row => "{row[2]}{row[4]}{row[6]}")
    expect orders.size == 14
    for start in [0, 6] {
      expect orders[start..start + 6].sorted() == ["AAB", "ABA", "ABB", "BAA", "BAB", "BBA"]
    }
  })
}

test "each comparison gets its own trays, and keeps them" with scenarios {
  on_a_machine(() => {
    expect run_command("new t").exit_code == 0 and run_command("new u").exit_code == 0
    rows = sheet_rows("t")
    expect rows != sheet_rows("u")
    expect run_command("new t --trays 6").exit_code == 1
    expect sheet_rows("t") == rows
  })
}

test "a setting that's out of range is refused" with scenarios {
  on_a_machine(() => {
    for setting in [
      "--trays 0", "--trays 3001", "--alpha 0", "--alpha 50", "--alpha 0.05", "--beta 0",
      "--beta 50", "--noticing 0", "--noticing 100", "--tea-a=",
    ] {
      expect run_command("new t {setting}").exit_code == 2 and read_file("t") is none
    }
  })
}

test "a missing or damaged file is reported, and left alone" with scenarios {
  on_a_machine(() => {
    expect run_command("sheet t")
      == CommandResult { exit_code: 1, stderr: "oddcup: \"t\": no such file or folder\n" }

    write_file("t", "shopping list")
    refused = run_command("sheet t")
    expect refused.exit_code == 1 and refused.stderr.contains("doesn't hold a valid comparison")
    expect read_file("t") == "shopping list"
  })
}
