// Tastings with no panel, and the ways that a screen closes.
import server/scenarios { read_file, run_command, wait, write_file }
import ./machine {
  on_a_machine, open_tray, press, saved_answers, saved_file, screen_of, start_screen,
  taste_from_sheet, with_comparison,
}

test "the report follows what was tasted from the sheet" with scenarios {
  (marks, headline) = each(
    ("+++++++", "A difference was found."),
    ("-------", "No difference was found."),
    ("+-+-+-+", "More tasting is needed."),
    ("+++", "More tasting is needed: this comparison is still open."),
  )
  with_comparison("--trays 7", () => {
    _ = taste_from_sheet(marks)
    printed = run_command("report t")
    expect printed.exit_code == 0 and printed.stdout.lines()[0] == headline
  })
}

test "each setting moves the tray at which the tasting stops" with scenarios {
  (settings, marks, headline) = each(
    ("--alpha 25", "+++", "A difference was found."),    // 1.6^3 >= 90/25 > 1.6^2
    ("--beta 40", "---", "No difference was found."),    // 0.7^3 <= 40/95 < 0.7^2
    ("--noticing 90", "-", "No difference was found."),  // 0.1 <= 10/95
    ("--trays 2", "++", "More tasting is needed."),
  )
  with_comparison(settings, () => {
    expect taste_from_sheet(marks).last() is some(screen) and screen.contains("is over")
    expect run_command("report t").stdout.lines()[0] == headline
  })
}

test "the screens are the same whatever the teas, the answers and the finding" with scenarios {
  with_comparison("--trays 7 --tea-a Rack --tea-b Solar", () => {
    fresh = saved_file()
    write_file("u", fresh.replace("Rack", "Oven"))

    // These are the same codes, with two of the serving orders exchanged.
    write_file("v", fresh.replace(`"aab"`, "?").replace(`"bab"`, `"aab"`).replace("?", `"bab"`))

    screens = taste_from_sheet("+++++++")
    expect screens[13].contains("over")
    expect taste_from_sheet("-------", "u") == screens
    expect taste_from_sheet("+-+-+-+", "v") == screens

    reopened = start_screen()
    press(reopened, "", "over")
    expect screen_of(reopened) == screens[13]
  })
}

test "two screens can't both answer a tray" with scenarios {
  with_comparison(() => {
    screens = [open_tray(1), open_tray(1)]
    for app in screens { app.type_text("l") }
    for app in screens { press(app, "", "Tray 2") }
    expect screens.count(app => screen_of(app).contains("wasn't counted")) == 1
    expect saved_answers() == ["left"]
  })
}

test "when two screens answer the last tray, both close the tasting, and the first counts"
    with scenarios {
  with_comparison("--trays 1", () => {
    (first, second) = (open_tray(1), open_tray(1))
    wait(1s)
    press(first, "l", "This tasting is over. Please tell the organizer.")
    press(second, "m", "This tasting is over. Please tell the organizer.")
    expect not screen_of(first).contains("counted")
    expect screen_of(second)
      .contains("The last tray had been answered already, so that key wasn't counted.")

    expect saved_answers() == ["left"]
  })
}

test "a half-finished file from before panels carries on, with no names" with scenarios {
  on_a_machine(() => {
    old_file =
      `{"plan":{"tea_a":"Rack","tea_b":"Solar","limits":{"alpha":5.0,"beta":10.0,"noticing":30.0},`
        + `"lineup":{"orders":["aab","bab"],"codes":[101,102,103,104,105,106]}},"answers":["right"]}`
    write_file("t", old_file)
    expect run_command("release t Asha").exit_code == 1 and read_file("t") == old_file

    app = open_tray(2)
    press(app, "m", "This tasting is over")
    expect not app.terminal_output().contains("Who")
    expect read_file("t") == old_file.replace(`"right"`, `"right","middle"`) + "\n"
  })
}

test "Ctrl-C isn't a success, and nor is having no terminal" with scenarios {
  with_comparison(() => {
    app = open_tray(1)
    app.type_text("\x03")
    expect app.wait_for_exit(5s) == 130

    piped = run_command("taste t")
    expect piped.exit_code == 1 and piped.stderr.contains("can't use the terminal")
  })
}

test "after SIGTERM the terminal is put back, and the tasting can carry on" with scenarios {
  with_comparison(() => {
    app = open_tray(1)
    press(app, "l", "Tray 2")
    app.signal(:term)
    expect app.wait_for_exit(10s) == 143 and not screen_of(app).contains("Tray")
    _ = open_tray(2)
  })
}
