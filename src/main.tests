// These tests run the real main on a simulated machine.
import server/scenarios { CommandResult, read_file, run_command, wait, write_file }
import ./end_to_end/machine {
  answer_tray, expect_report, keys_for, on_a_machine, open_list, open_tray, press, saved_answers,
  saved_file, screen_of, sheet_rows, start_screen, take_tray, taste_from_sheet, taste_trays,
  with_a_panel, with_comparison,
}

// This gives main, which is private, to the tests in other files.
pub fn oddcup() -> u8 { main() }

test "new fixes the settings, and each run on the sheet has all six orders" with scenarios {
  on_a_machine(() => {
    made = run_command("new t --tea-a Rack --tea-b Solar --trays 14 --alpha 0.1 --noticing 45")
    expect made.exit_code == 0 and not made.stdout.contains("Middle")
    expect made.stdout.contains("If 45.0% notice")
    for part in ["Tea A: Rack", "Tea B: Solar", "45.0% of", "14 trays", "0.1% (a false"] {
      expect made.stdout.contains(part) and run_command("sheet t").stdout.contains(part)
    }

    orders = sheet_rows().map(row => row.order)
    expect orders.size == 14
    for start in [0, 6] {
      expect orders[start..start + 6].sorted() == ["AAB", "ABA", "ABB", "BAA", "BAB", "BBA"]
    }
  })
}

// The limits are 3 and 1/2, so it ends at a wrong first answer, or at two right ones.
test "new shows the chances for the settings that were asked for" with scenarios {
  on_a_machine(() => {
    made =
      run_command("new t --tea-a Rack --tea-b Solar --trays 2 --noticing 50 --alpha 20 --beta 40")
    expect made.stdout == """
      Tea A: Rack
      Tea B: Solar
      Seeking a difference that 50.0% of tasters would notice, in at most 2 trays.
      Limits set for risks of 20.0% (a false difference) and 40.0% (a missed one).

      How it may end          If nobody notices  If 50.0% notice
      A difference is found              11.11%           44.44%
      No difference is found             66.67%           33.33%
      More tasting is needed             22.22%           22.22%
      Trays on average                      1.3              1.7

      The trays are ready. Next, print the pouring sheet.

      """
  })
}

test "each setting moves the tray at which the tasting stops" with scenarios {
  (settings, marks, headline) = each(
    ("--alpha 25", "+++", "A difference was found."),    // 1.6^3 >= 90/25 > 1.6^2
    ("--beta 40", "---", "No difference was found."),    // 0.7^3 <= 40/95 < 0.7^2
    ("--noticing 90", "-", "No difference was found."),  // 0.1 <= 10/95
    ("--trays 2", "++", "More tasting is needed."),
  )
  with_comparison(settings, () => {
    expect taste_from_sheet(marks).last() is some(screen) and screen.contains("is over")
    expect run_command("report t").stdout.lines()[0] == headline
  })
}

test "each comparison gets its own trays, and keeps them" with scenarios {
  on_a_machine(() => {
    expect run_command("new t").exit_code == 0 and run_command("new u").exit_code == 0
    rows = sheet_rows()
    expect rows != sheet_rows("u")
    expect run_command("new t --trays 6").exit_code == 1
    expect sheet_rows() == rows
  })
}

test "an old sheet gives away neither the orders nor the codes of a new one" with scenarios {
  on_a_machine(() => {
    var orders = Set<List<Text>>(), codes = Set<List<Text>>()
    for file in ["t", "u", "v", "w"] {
      expect run_command("new {file}").exit_code == 0
      rows = sheet_rows(file)
      orders.add(rows.map(row => row.order))
      codes.add(rows.map(row => row.codes[0]))
    }

    expect orders.size == 4 and codes.size == 4
  })
}

test "a setting that's out of range is refused" with scenarios {
  on_a_machine(() => {
    for setting in [
      "--trays 0",
      "--trays 3001",
      "--alpha 0",
      "--alpha 50",
      "--alpha 0.05",
      "--beta 0",
      "--beta 50",
      "--noticing 0",
      "--noticing 100",
      "--tea-a=",
      `--tea-a Rack --tea-b "rack "`,
    ] {
      expect run_command("new t {setting}").exit_code == 2 and read_file("t") is none
    }
  })
}

test "a missing or damaged file is reported, and left alone" with scenarios {
  on_a_machine(() => {
    expect run_command("sheet t")
      == CommandResult { exit_code: 1, stderr: "oddcup: \"t\": no such file or folder\n" }

    write_file("t", "shopping list")
    refused = run_command("sheet t")
    expect refused.exit_code == 1 and refused.stderr.contains("doesn't hold a valid comparison")
    expect read_file("t") == "shopping list"
  })
}

test "the screens are the same whatever the teas, the answers and the finding" with scenarios {
  with_comparison("--trays 7 --tea-a Rack --tea-b Solar", () => {
    fresh = saved_file()
    write_file("u", fresh.replace("Rack", "Oven"))

    // These are the same codes, with two of the serving orders exchanged.
    write_file("v", fresh.replace(`"aab"`, "?").replace(`"bab"`, `"aab"`).replace("?", `"bab"`))

    screens = taste_from_sheet("+++++++")
    expect screens[13].contains("over")
    expect taste_from_sheet("-------", "u") == screens
    expect taste_from_sheet("+-+-+-+", "v") == screens

    reopened = start_screen()
    press(reopened, "", "over")
    expect screen_of(reopened) == screens[13]
  })
}

test "two screens can't both answer a tray" with scenarios {
  with_comparison(() => {
    screens = [open_tray(1), open_tray(1)]
    for app in screens { app.type_text("l") }
    for app in screens { press(app, "", "Tray 2") }
    expect screens.count(app => screen_of(app).contains("wasn't counted")) == 1
    expect saved_answers() == ["left"]
  })
}

test "Ctrl-C isn't a success, and nor is having no terminal" with scenarios {
  with_comparison(() => {
    app = open_tray(1)
    app.type_text("\x03")
    expect app.wait_for_exit(5s) == 130

    piped = run_command("taste t")
    expect piped.exit_code == 1 and piped.stderr.contains("can't use the terminal")
  })
}

test "the report follows what was tasted from the sheet" with scenarios {
  (marks, headline) = each(
    ("+++++++", "A difference was found."),
    ("-------", "No difference was found."),
    ("+-+-+-+", "More tasting is needed."),
    ("+++", "More tasting is needed: this comparison is still open."),
  )
  with_comparison("--trays 7", () => {
    _ = taste_from_sheet(marks)
    printed = run_command("report t")
    expect printed.exit_code == 0 and printed.stdout.lines()[0] == headline
  })
}

test "after SIGTERM the terminal is put back, and the tasting can carry on" with scenarios {
  with_comparison(() => {
    app = open_tray(1)
    press(app, "l", "Tray 2")
    app.signal(:term)
    expect app.wait_for_exit(10s) == 143 and not screen_of(app).contains("Tray")
    _ = open_tray(2)
  })
}

test "naming tea A as tea B is named by default is refused" with scenarios {
  on_a_machine(() => {
    refused = run_command(`new t --tea-a "New drying"`)
    expect refused.exit_code == 2 and read_file("t") is none
    expect refused.stderr.contains("different names")
  })
}

test "the sheet's heading gives the panel and its share" with scenarios {
  (setting, share) = each(
    ("--each 4", "Each taster may answer at most 4 trays."),
    ("", "There's no limit to how many trays each taster may answer."),
  )
  on_a_machine(() => {
    expect run_command(`new t --panel "Chen, Asha ,Ben" --trays 12 ` + setting).exit_code == 0
    expect run_command("sheet t").stdout.contains("one).\nPanel: Chen, Asha, Ben\n{share}\n\nLabel")
  })
}

test "a panel or a share that won't do is refused" with scenarios {
  on_a_machine(() => {
    for (setting, reason) in [
      (`--panel "Asha"`, "2 to 40 different names"),
      (`--panel "Asha,,Ben"`, "2 to 40 different names"),
      (`--panel "Asha, asha"`, "2 to 40 different names"),
      ("--panel=", "2 to 40 different names"),
      ("--each 60", "needs a --panel"),
      (`--panel "Asha,Ben,Chen" --trays 12 --each 3`, "at least --trays"),
      (`--panel "Asha,Ben,Chen" --each 0`, "--each"),
    ] {
      refused = run_command("new t {setting}")
      expect refused.exit_code == 2 and refused.stderr.contains(reason) and read_file("t") is none
    }
  })
}

test "a release that's refused exits with 1, and changes nothing" with scenarios {
  (settings, name, reason) = each(
    ("", "Asha", "that comparison has no panel"),
    ("--panel Asha,Ben", "Dev", "nobody on the panel has that name"),
    ("--panel Asha,Ben", `""`, "nobody on the panel has that name"),
    ("--panel Asha,Ben", "ASHA", "that taster holds no tray"),
  )
  with_comparison(settings, () => {
    before = read_file("t")
    expect run_command("release t {name}")
      == CommandResult { exit_code: 1, stderr: "oddcup: {reason}\n" }
    expect read_file("t") == before
  })
}

test "a panel gets trays in the order they ask, and the first of two screens counts"
    with scenarios {
  with_a_panel(() => {
    (_ben, asha, _chen) = (open_tray(1, "Ben"), open_tray(2, "Asha"), open_tray(3, "Chen"))
    fourth = open_tray(2, "Asha")
    press(asha, "l", "Thank you")
    saved = read_file("t")
    press(fourth, "r", "wasn't counted")
    expect read_file("t") == saved and saved?.contains(`{"answered":["Asha","left"]}`) == true
  })
}

test "quick answers wait for a slow taster's tray" with scenarios {
  with_a_panel(() => {
    asha = open_tray(1, "Asha")
    taste_trays(open_list(), "Ben", 2, "+++++")
    expect_report(["still open", "Ben has answered 5", "waiting for tray 1, which Asha holds"])

    chen = open_tray(7, "Chen")
    _ = answer_tray(asha, 1, '-')
    expect_report(["still open"])
    _ = answer_tray(chen, 7, '+')
    expect_report(["A difference was found.", "Right answers: 6 of 7", "Evidence: 32.000"])
    expect_report(["Asha: 0 of 1\nBen: 5 of 5\nChen: 1 of 1\n"])
  })
}

test "a slow answer can end the comparison before trays that are answered or held" with scenarios {
  with_a_panel(() => {
    asha = open_tray(1, "Asha")
    taste_trays(open_list(), "Ben", 2, "---++")
    chen = open_tray(7, "Chen")
    _ = answer_tray(asha, 1, '-')
    expect_report(["No difference was found.", "Right answers: 0 of 4"])
    expect_report(["Asha: 0 of 1\nBen: 0 of 3\nChen: 0 of 0\n"])

    (_, some(apart)) =
      run_command("report t").stdout.cut_text("Unweighed") else panic("Ben has two")
    rows = apart.lines()[2..].map(line => line.words().map(word => Text(word)))
    expect rows.map(words => "{words[0]} {words[4]} {words[5]}") == ["5 right Ben", "6 right Ben"]

    saved = read_file("t")
    press(chen, "l", "This tasting is over")
    press(asha, keys_for("Asha"), "This tasting is over")
    press(open_list(), keys_for("Chen"), "This tasting is over")
    expect run_command("release t Chen").exit_code == 1 and read_file("t") == saved
  })
}

test "a released tray goes to the next taster, and not back to the last" with scenarios {
  with_a_panel(() => {
    (asha, _ben) = (open_tray(1, "Asha"), open_tray(2, "Ben"))
    expect run_command("release t asha") == CommandResult {
      stdout: "Tray 1 is free. Pour it afresh, with the same codes and serving order.\n",
    }

    expect run_command("release t asha").exit_code == 1

    _chen = open_tray(1, "Chen")
    press(asha, "m", "wasn't counted")
    take_tray(asha, "Asha", 3)
    expect_report(["Trays answered: 0."])
  })
}

test "a tray stays held when its screen is killed, or left by Esc" with scenarios {
  with_a_panel(() => {
    open_tray(1, "Asha").signal(:kill)
    app = open_tray(2, "Ben")
    press(app, "\x1b", "Who is tasting?")
    app.type_text("l")
    wait(2s)
    take_tray(app, "Asha", 1)
    expect_report(["Trays answered: 0.", "Asha has answered 0 trays, and holds tray 1."])
    expect_report(["Ben has answered 0 trays, and holds tray 2."])
  })
}

test "a taster stops at their share, of which a released tray uses none" with scenarios {
  with_a_panel("--trays 12 --each 4", () => {
    _left = open_tray(1, "Asha")
    expect run_command("release t Asha").exit_code == 0
    asha = open_list()
    taste_trays(asha, "Asha", 1, "+-+-")
    press(asha, keys_for("Asha"), "had your share")
    _ = open_tray(5, "Ben")
  })
}

test "a panel can run out of trays" with scenarios {
  with_a_panel("--trays 2", () => {
    (asha, ben) = (open_tray(1, "Asha"), open_tray(2, "Ben"))
    press(open_list(), keys_for("Chen"), "No tray is free")
    _ = (answer_tray(ben, 2, '+'), answer_tray(asha, 1, '+'))
    expect_report(["More tasting is needed.\n", "Right answers: 2 of 2", "Evidence: 4.000"])
  })
}

test "a half-finished file from before panels carries on, with no names" with scenarios {
  on_a_machine(() => {
    old_file =
      `{"plan":{"tea_a":"Rack","tea_b":"Solar","limits":{"alpha":5.0,"beta":10.0,"noticing":30.0},`
        + `"lineup":{"orders":["aab","bab"],"codes":[101,102,103,104,105,106]}},"answers":["right"]}`
    write_file("t", old_file)
    expect run_command("release t Asha").exit_code == 1 and read_file("t") == old_file

    app = open_tray(2)
    press(app, "m", "This tasting is over")
    expect not app.terminal_output().contains("Who")
    expect read_file("t") == old_file.replace(`"right"`, `"right","middle"`) + "\n"
  })
}

// Returns all that tasters and the organizer see while Asha and Ben answer three trays.
fn seen_by_panel(marks: Str) -> List<Text> {
  (asha, ben) = (open_tray(1, "Asha"), open_tray(2, "Ben"))
  var seen: List<Text> = [screen_of(asha), screen_of(ben), answer_tray(ben, 2, marks[1])]
  seen.push(run_command("report t").stdout)
  seen.push(run_command("report t --csv").stdout)
  seen.push(answer_tray(asha, 1, marks[0]))
  take_tray(asha, "Asha", 3)
  seen.push(screen_of(asha))
  seen.push(answer_tray(asha, 3, marks[2]))
  seen.push(run_command("report t").stdout)
  seen.push(run_command("report t --csv").stdout)
  seen
}

test "a panel's screens and open reports are the same whatever the answers" with scenarios {
  with_a_panel(() => {
    fresh = saved_file()
    seen = seen_by_panel("+++")
    for marks in ["---", "+-+", "-+-"] {
      write_file("t", fresh)
      expect seen_by_panel(marks) == seen
    }
  })
}

test "screens that ask at the same moment get different trays, and all count" with scenarios {
  with_a_panel(() => {
    screens = ["Asha", "Ben", "Chen"][..].map(name => (open_list(), name))
    for (app, name) in screens { app.type_text(keys_for(name)) }
    for (app, name) in screens { press(app, "", "for {name}") }
    for number in 1..=3 {
      expect screens.count(((app, _)) => screen_of(app).contains("Tray {number}")) == 1
    }

    for (app, _) in screens { app.type_text("l") }
    for (app, _) in screens { press(app, "", "Thank you") }
    expect saved_answers() == ["left", "left", "left"]
  })
}

// Returns the lines of the CSV below its header, and expects the file to be left as it was.
fn csv_lines() -> List<Text> {
  before = read_file("t")
  printed = run_command("report t --csv")
  expect printed.exit_code == 0 and printed.stderr == "" and read_file("t") == before

  lines = printed.stdout.split('\n').map(line => Text(line))
  expect lines[0] == "tray,taster,order,odd_tea,odd,keyed,answer,evidence" and lines.last() == ""
  lines[1..lines.size - 1]
}

fn expect_ends(lines: [Text], ends: [(Str, Str)]) {
  expect lines.size == ends.size
  for at, (start, end) in ends {
    expect lines[at].starts_with(start) and lines[at].ends_with(end)
  }
}

test "the CSV has a row for each answer up to either limit" with scenarios {
  (marks, first_row, later_evidence) = each(
    ("+++++", "1,,BAA,Solar,728,728,right,2.000", "4.000 8.000 16.000 32.000"),
    ("----", "1,,BAA,Solar,728,682,wrong,0.500", "0.250 0.125 0.063"),
  )
  on_a_machine(() => {
    // This has no panel or turns, like a file from before there were panels.
    write_file(
      "t",
      `{"plan":{"tea_a":"Rack","tea_b":"Solar","limits":{"alpha":5.0,"beta":10.0,"noticing":50.0},`
        + `"lineup":{"orders":["baa","aab","bab","abb","aba","bba","aab","aba","baa","bba","bab","abb"],`
        + `"codes":[728,682,912,`
        + List.filled_by(33, at => "{101 + at}").join(",")
        + `]}},"answers":[]}`,
    )
    _ = taste_from_sheet(marks)
    lines = csv_lines()
    expect lines[0] == first_row
    expect lines[1..].map(line => line.cut_last(',').1 else "").join(" ") == later_evidence
  })
}

test "the CSV gives unweighed answers no evidence, and a held tray no row" with scenarios {
  with_a_panel(() => {
    asha = open_tray(1, "Asha")
    taste_trays(open_list(), "Ben", 2, "---++")
    _chen = open_tray(7, "Chen")
    _ = answer_tray(asha, 1, '-')
    expect_ends(csv_lines(), [
      ("1,Asha,", ",wrong,0.500"),
      ("2,Ben,", ",wrong,0.250"),
      ("3,Ben,", ",wrong,0.125"),
      ("4,Ben,", ",wrong,0.063"),
      ("5,Ben,", ",right,"),
      ("6,Ben,", ",right,"),
    ])
  })
}

test "the CSV is in tray order, whichever answer came first" with scenarios {
  with_comparison("--panel Asha,Ben --trays 2 --noticing 50", () => {
    (asha, ben) = (open_tray(1, "Asha"), open_tray(2, "Ben"))
    _ = answer_tray(ben, 2, '+')
    expect_ends(csv_lines(), [("2,Ben,", ",,,")])
    _ = answer_tray(asha, 1, '-')
    expect_ends(csv_lines(), [("1,Asha,", ",wrong,0.500"), ("2,Ben,", ",right,1.000")])
  })
}

test "the CSV names the odd tea, in quotes only where it needs them" with scenarios {
  on_a_machine(() => {
    made = run_command(`new t --trays 6 --noticing 50 --tea-a 'Rack, "slow"' --tea-b Séché`)
    expect made.exit_code == 0
    _ = taste_from_sheet("+-+-+-")
    lines = csv_lines()
    expect lines.size == 6 and lines[5].ends_with(",wrong,1.000")
    for order in ["ABB", "BAB", "BBA", "BAA", "ABA", "AAB"] {
      tea = if order.count("A") == 1 { `"Rack, ""slow"""` } else { "Séché" }
      expect lines.count(line => line.contains(",,{order},{tea},")) == 1
    }
  })
}

test "a missing or damaged file gives no CSV" with scenarios {
  contents: Text? = each(none, `{}`)
  on_a_machine(() => {
    if contents is some(text) { write_file("t", text) }
    refused = run_command("report t --csv")
    expect refused.exit_code == 1 and refused.stdout == "" and read_file("t") == contents
  })
}

test "only report takes --csv" with scenarios {
  with_a_panel(() => {
    for command in ["sheet t", "new u", "taste t", "release t Asha"] {
      refused = run_command("{command} --csv")
      expect refused.exit_code == 2 and refused.stdout == ""
    }
  })
}
