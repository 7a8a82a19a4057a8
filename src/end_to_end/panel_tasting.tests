// A panel's tastings, on several screens at once.
import server/scenarios { CommandResult, read_file, run_command, wait, write_file }
import ./machine {
  answer_tray, expect_report, keys_for, open_list, open_tray, press, saved_answers, saved_file,
  screen_of, take_tray, taste_trays, with_a_panel, with_comparison,
}

// Returns all that tasters and the organizer see while Asha and Ben answer three trays.
fn seen_by_panel(marks: Str) -> List<Text> {
  (asha, ben) = (open_tray(1, "Asha"), open_tray(2, "Ben"))
  var seen: List<Text> = [screen_of(asha), screen_of(ben), answer_tray(ben, 2, marks[1])]
  seen.push(run_command("report t").stdout)
  seen.push(run_command("report t --csv").stdout)
  seen.push(answer_tray(asha, 1, marks[0]))
  take_tray(asha, "Asha", 3)
  seen.push(screen_of(asha))
  seen.push(answer_tray(asha, 3, marks[2]))
  seen.push(run_command("report t").stdout)
  seen.push(run_command("report t --csv").stdout)
  seen
}

test "a panel gets trays in the order they ask, and the first of two screens counts"
    with scenarios {
  with_a_panel(() => {
    (_ben, asha, _chen) = (open_tray(1, "Ben"), open_tray(2, "Asha"), open_tray(3, "Chen"))
    fourth = open_tray(2, "Asha")
    press(asha, "l", "Thank you")
    saved = read_file("t")
    press(fourth, "r", "wasn't counted")
    expect read_file("t") == saved and saved?.contains(`{"answered":["Asha","left"]}`) == true
  })
}

test "screens that ask at the same moment get different trays, and all count" with scenarios {
  with_a_panel(() => {
    screens = ["Asha", "Ben", "Chen"][..].map(name => (open_list(), name))
    for (app, name) in screens { app.type_text(keys_for(name)) }
    for (app, name) in screens { press(app, "", "for {name}") }
    for number in 1..=3 {
      expect screens.count(((app, _)) => screen_of(app).contains("Tray {number}")) == 1
    }

    for (app, _) in screens { app.type_text("l") }
    for (app, _) in screens { press(app, "", "Thank you") }
    expect saved_answers() == ["left", "left", "left"]
  })
}

test "quick answers wait for a slow taster's tray" with scenarios {
  with_a_panel(() => {
    asha = open_tray(1, "Asha")
    taste_trays(open_list(), "Ben", 2, "+++++")
    expect_report(["still open", "Ben has answered 5", "waiting for tray 1, which Asha holds"])

    chen = open_tray(7, "Chen")
    _ = answer_tray(asha, 1, '-')
    expect_report(["still open"])
    _ = answer_tray(chen, 7, '+')
    expect_report(["A difference was found.", "Right answers: 6 of 7", "Evidence: 32.000"])
    expect_report(["Asha: 0 of 1\nBen: 5 of 5\nChen: 1 of 1\n"])
  })
}

test "a slow answer can end the comparison before trays that are answered or held" with scenarios {
  with_a_panel(() => {
    asha = open_tray(1, "Asha")
    taste_trays(open_list(), "Ben", 2, "---++")
    chen = open_tray(7, "Chen")
    _ = answer_tray(asha, 1, '-')
    expect_report(["No difference was found.", "Right answers: 0 of 4"])
    expect_report(["Asha: 0 of 1\nBen: 0 of 3\nChen: 0 of 0\n"])

    (_, some(apart)) =
      run_command("report t").stdout.cut_text("Unweighed") else panic("Ben has two")
    rows = apart.lines()[2..].map(line => line.words().map(word => Text(word)))
    expect rows.map(words => "{words[0]} {words[4]} {words[5]}") == ["5 right Ben", "6 right Ben"]

    saved = read_file("t")
    press(chen, "l", "This tasting is over")
    press(asha, keys_for("Asha"), "This tasting is over")
    press(open_list(), keys_for("Chen"), "This tasting is over")
    expect run_command("release t Chen").exit_code == 1 and read_file("t") == saved
  })
}

test "a panel can run out of trays" with scenarios {
  with_a_panel("--trays 2", () => {
    (asha, ben) = (open_tray(1, "Asha"), open_tray(2, "Ben"))
    press(open_list(), keys_for("Chen"), "No tray is free")
    _ = (answer_tray(ben, 2, '+'), answer_tray(asha, 1, '+'))
    expect_report(["More tasting is needed.\n", "Right answers: 2 of 2", "Evidence: 4.000"])
  })
}

test "a taster stops at their share, of which a released tray uses none" with scenarios {
  with_a_panel("--trays 12 --each 4", () => {
    _left = open_tray(1, "Asha")
    expect run_command("release t Asha").exit_code == 0
    asha = open_list()
    taste_trays(asha, "Asha", 1, "+-+-")
    press(asha, keys_for("Asha"), "had your share")
    _ = open_tray(5, "Ben")
  })
}

test "a tray stays held when its screen is killed, or left by Esc" with scenarios {
  with_a_panel(() => {
    open_tray(1, "Asha").signal(:kill)
    app = open_tray(2, "Ben")
    press(app, "\x1b", "Who is tasting?")
    app.type_text("l")
    wait(2s)
    take_tray(app, "Asha", 1)
    expect_report(["Trays answered: 0.", "Asha has answered 0 trays, and holds tray 1."])
    expect_report(["Ben has answered 0 trays, and holds tray 2."])
  })
}

test "a tray stays held after Ctrl-C, until its holder's name is released, however it's spaced"
    with scenarios {
  with_comparison("--panel Asha,Ben", () => {
    app = open_tray(1, "Asha")
    app.type_text("\x03")
    expect app.wait_for_exit(5s) == 130
    expect_report(["Asha has answered 0 trays, and holds tray 1."])

    released = run_command(`release t "  asha "`)
    expect released.exit_code == 0 and released.stdout.starts_with("Tray 1 is free.")
    expect not saved_file().contains("held")
  })
}

test "a released tray goes to the next taster, and not back to the last" with scenarios {
  with_a_panel(() => {
    (asha, _ben) = (open_tray(1, "Asha"), open_tray(2, "Ben"))
    expect run_command("release t asha") == CommandResult {
      stdout: "Tray 1 is free. Pour it afresh, with the same codes and serving order.\n",
    }

    expect run_command("release t asha").exit_code == 1

    _chen = open_tray(1, "Chen")
    press(asha, "m", "wasn't counted")
    take_tray(asha, "Asha", 3)
    expect_report(["Trays answered: 0."])
  })
}

test "a panel's screens and open reports are the same whatever the answers" with scenarios {
  with_a_panel(() => {
    fresh = saved_file()
    seen = seen_by_panel("+++")
    for marks in ["---", "+-+", "-+-"] {
      write_file("t", fresh)
      expect seen_by_panel(marks) == seen
    }
  })
}
