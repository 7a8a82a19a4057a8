// Keys that come too early to be meant for a tray: typed ahead, as part of a word, or while the
// program was frozen or suspended.
import server/scenarios { main_host, read_file, set_disk_fault, wait }
import /src/screen_text { down, up }
import ./machine {
  expect_report, open_tray, press, saved_answers, saved_file, screen_of, start_screen, type_slowly,
  with_a_panel, with_comparison,
}

// As when the README's commands are pasted together, and the r of "report" is waiting to be read.
test "what was typed before the screen opened doesn't answer the first tray" with scenarios {
  with_comparison(() => {
    app = start_screen()
    press(app, "./oddcup report t\n", "Tray ")
    expect saved_answers().is_empty()
    press(app, "m", "Tray 2")
    expect saved_answers() == ["middle"]
  })
}

test "a command that was pasted before the list opened takes no tray" with scenarios {
  with_a_panel(() => {
    fresh = read_file("t")
    app = start_screen()
    press(app, "./oddcup report t\n", "Who is tasting?")
    wait(2s)
    expect read_file("t") == fresh
  })
}

test "Enter that's typed before the list opens, or held from then, takes no tray" with scenarios {
  presses = each(1, 100)
  with_a_panel(() => {
    fresh = read_file("t")
    app = start_screen()
    type_slowly(app, "\r".repeat(presses), 30ms)
    wait(2s)
    expect screen_of(app).contains("Who is tasting?") and read_file("t") == fresh
    press(app, "\r", "for Asha")
    expect screen_of(app).contains("Tray 1")
  })
}

test "typing middle answers one tray, and the next comes up a second after it" with scenarios {
  gap = each(350ms, 800ms)
  with_comparison(() => {
    app = open_tray(1)
    type_slowly(app, "middle", gap)
    wait(950ms)
    expect saved_answers() == ["middle"]
    expect not screen_of(app).contains("Tray")
    wait(200ms)
    expect screen_of(app).contains("Tray 2")
  })
}

test "with a panel, typing middle and Enter saves one answer, and holds no tray" with scenarios {
  gap = each(350ms, 800ms)
  with_a_panel("--trays 2", () => {
    type_slowly(open_tray(1, "Asha"), "middle\r", gap)
    wait(3s)
    expect read_file("t")?.contains(`[{"answered":["Asha","middle"]},"free"]`) == true
  })
}

test "Enter after a cup's key takes no tray, until Up or Down or a second's break" with scenarios {
  with_a_panel(() => {
    app = open_tray(1, "Asha")
    type_slowly(app, "l\r", 300ms)
    wait(100ms)
    expect screen_of(app).contains("Who is tasting?")
    expect_report(["Asha has answered 1 tray.\n"])

    press(app, "{down}\r", "for Ben")
    expect screen_of(app).contains("Tray 2")
    app.type_text("m")
    wait(2s)
    press(app, "\r", "for Ben")
    expect screen_of(app).contains("Tray 3")
  })
}

test "End picks out the last name, but doesn't let a prompt Enter choose it" with scenarios {
  with_comparison("--panel Asha,Ben,Chen", () => {
    app = open_tray(1, "Asha")
    for key in ["l", "\x1b[F"] {
      app.type_text(key)
      wait(300ms)
    }

    app.type_text("\r")
    wait(2s)
    expect saved_answers() == ["left"] and not saved_file().contains("held")
    expect screen_of(app).contains("Who is tasting?")

    press(app, "\r", "for Chen")
    expect screen_of(app).contains("Tray 2")
  })
}

test "a second press during a slow save doesn't answer the next tray" with scenarios {
  with_comparison(() => {
    app = open_tray(1)
    set_disk_fault(:slow(2s))
    app.type_text("l")
    wait(1500ms)
    app.type_text("l")
    wait(2m)
    set_disk_fault(:ok)
    expect saved_answers() == ["left"]
  })
}

test "a key that's pressed during a freeze doesn't answer an unseen tray" with scenarios {
  delay = each(50ms, 450ms, 950ms)
  with_comparison(() => {
    app = open_tray(1)
    app.type_text("l")
    wait(delay)
    expect screen_of(app).contains("Thank you")
    main_host().pause(3s)
    wait(2s)
    press(app, "l", "Tray 2")
    wait(5s)
    expect saved_answers() == ["left"]
  })
}

// As when fg is pasted with another command, and the l of "old" is waiting to be read. A simulated
// program resumes at once after Ctrl-Z, so the text is typed just after that.
test "what was typed while the screen was suspended doesn't answer its tray" with scenarios {
  with_comparison(() => {
    app = open_tray(1)
    app.type_text("\x1a")
    wait(50ms)
    app.type_text("cat old.txt\n")
    wait(3s)
    expect saved_answers().is_empty()
    press(app, "", "Tray 1")
    press(app, "m", "Tray 2")
    expect saved_answers() == ["middle"]
  })
}

test "whenever it's suspended, the screen comes back to the same tray, unanswered" with scenarios {
  is_later_tray = each(false, true)
  (moment, time_away) = (each(100ms, 900ms, 2s), each(0s, 5s))
  with_comparison(() => {
    app = start_screen()
    press(app, "", "A tray is coming up")
    if is_later_tray {
      press(app, "", "Tray 1")
      app.type_text("m")
    }

    answers: List<Text> = if is_later_tray { ["middle"] } else { [] }
    wait(moment)
    app.type_text("\x1a")
    wait(10ms)
    main_host().pause(time_away)
    app.type_text("lmr")
    wait(time_away + 500ms)
    expect saved_answers() == answers

    // Nobody is thanked for a tray that went unanswered.
    if moment > 1s { expect not screen_of(app).contains("Thank you") }
    press(app, "", "Tray {1 + Int(is_later_tray)}")
    press(app, "r", "Tray {2 + Int(is_later_tray)}")
  })
}
