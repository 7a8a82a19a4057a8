// A file that's damaged, deleted or replaced while a screen is open on it.
import server/scenarios { HostProcess, read_file, remove_file, wait, write_file }
import /src/screen_text { as_one_line, file_has_changed }
import ./machine {
  asha_if, expect_report, numbers_on, on_a_machine, open_list, open_tray, panel_if, press, run_new,
  saved_answers, saved_file, screen_of, taste_trays, with_a_panel, with_comparison,
}

// Keys M, and expects it to be refused, with the tray and the file left as they were.
fn expect_changed_file(app: HostProcess) {
  (saved, tray) = (read_file("t"), numbers_on(app))
  app.type_text("m")
  wait(2s)
  expect screen_of(app).contains(file_has_changed)
  expect numbers_on(app) == tray and read_file("t") == saved
}

// Presses Enter, and expects the list of Asha and Ben to stay, with this warning.
fn expect_list_stays(app: HostProcess, warning: Str) {
  app.type_text("\r")
  wait(2s)
  expect as_one_line(screen_of(app)).contains("Who is tasting? Asha Ben")
  expect screen_of(app).contains(warning)
}

// How the file that's found at a cup's key differs from the one that the tray came from.
table Swap   | from: Str     | to: Str {
  nothing    | `"plan"`      | `"plan"`
  tea        | "Rack"        | "Oven"
  limits     | `"alpha":5.0` | `"alpha":4.0`
  orders     | `"aab","bab"` | `"bab","aab"`
  first_code | "101"         | "201"
  last_code  | "112"         | "212"
}

// Returns a file of four trays, the first of which are answered. With a panel, Asha holds the next.
fn four_trays(answered: Int, has_panel: Bool) -> Text {
  turns = List.filled_by(4, tray => {
    if tray < answered { return Text(`{"answered":["Ben","left"]}`) }
    Text(if tray == answered { `{"held":"Asha"}` } else { `"free"` })
  })

  `{"plan":{"tea_a":"Rack","tea_b":"Solar","limits":{"alpha":5.0,"beta":10.0,"noticing":30.0},`
    + `"lineup":{"orders":["aab","bab","abb","baa"],`
    + `"codes":[101,102,103,104,105,106,107,108,109,110,111,112]}`
    + (if has_panel { `,"panel":{"names":["Asha","Ben"]}` } else { "" })
    + `},"answers":[`
    + List.filled(answered, `"left"`).join(",")
    + (if has_panel { `],"turns":[` + turns.join(",") } else { Text() })
    + "]}"
}

test "the screen doesn't quote a file that's damaged during the tasting" with scenarios {
  with_comparison(() => {
    app = open_tray(1)
    write_file("t", `{"Solar":1}`)
    press(app, "l", "file is damaged")
    expect not app.terminal_output().contains("Solar") and read_file("t") == `{"Solar":1}`
  })
}

test "a key isn't counted if the file has been prepared again" with scenarios {
  (had_panel, has_panel) = (each(false, true), each(false, true))
  with_comparison(panel_if(had_panel), () => {
    app = open_tray(1, asha_if(had_panel))
    remove_file("t")
    run_new(panel_if(has_panel))
    for _ in 0..2 { expect_changed_file(app) }
  })
}

test "a key isn't counted in an older backup, but is once the true file is back" with scenarios {
  with_comparison(() => {
    backup = saved_file()
    app = open_tray(1)
    press(app, "l", "Tray 2")
    true_file = saved_file()
    write_file("t", backup)
    expect_changed_file(app)

    write_file("t", true_file)
    press(app, "m", "Tray 3")
    expect saved_answers() == ["left", "middle"]
    expect not screen_of(app).contains("counted")
  })
}

test "from the list, a panel's screen goes on with a file that was prepared again" with scenarios {
  with_a_panel(() => {
    app = open_tray(1, "Asha")
    remove_file("t")
    run_new("--panel Asha,Ben,Chen")
    expect_changed_file(app)
    press(app, "\x1b", "Who is tasting?")
    taste_trays(app, "Asha", 1, "+")
    expect_report(["Asha has answered 1 tray."])
  })
}

test "a name takes no tray from a file that was prepared again without it" with scenarios {
  settings = each("--panel Chen,Dev", "")
  with_comparison("--panel Asha,Ben", () => {
    app = open_list()
    wait(1s)
    remove_file("t")
    run_new(settings)
    fresh = saved_file()
    expect_list_stays(app, "That name isn't on the panel any more. Fetch the organizer.")
    expect saved_file() == fresh
  })
}

test "a name takes no tray from a file that has gone, and doesn't bring it back" with scenarios {
  with_comparison("--panel Asha,Ben", () => {
    app = open_list()
    wait(1s)
    remove_file("t")
    expect_list_stays(app, "Can't take a tray: no such file or folder. Fetch the organizer.")
    expect read_file("t") is none
  })
}

test "whatever the file has become, what the screen says of a key is true" with scenarios {
  (had_panel, has_panel) = (each(false, true), each(false, true))
  (swap, answered) = (each(Swap.all), each(0..=4))
  on_a_machine(() => {
    write_file("t", four_trays(2, had_panel))
    app = open_tray(3, asha_if(had_panel))
    write_file("t", four_trays(answered, has_panel).replace(swap.from, swap.to))
    if swap is not :nothing or has_panel != had_panel or (answered < 2 and not has_panel) {
      expect_changed_file(app)
      return
    }

    press(
      app,
      "m",
      if answered == 2 {
        "Thank you"
      } else if not has_panel {
        "The last tray had been answered already"
      } else if answered == 4 {
        "The tasting had ended"
      } else {
        "the tray had been answered or released"
      },
    )

    expect read_file("t")?.contains("middle") == (answered == 2)
    expect screen_of(app).contains("counted") == (answered != 2)
  })
}
