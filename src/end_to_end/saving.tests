// What's kept, and what the screen says, when the power, the disk or another screen's save fails.
import random
import server/scenarios {
  HostProcess, check_all_or_nothing, check_concurrent, power_loss, read_file, run_command,
  set_disk_fault, wait, write_file,
}
import /src/screen_text { down, up }
import ./machine {
  asha_if, keys_for, on_a_machine, open_list, open_tray, panel_if, press, run_new, saved_answers,
  saved_file, screen_of, sheet_rows, start_screen, take_tray, type_slowly, with_a_panel,
  with_comparison,
}

const two_answers: List<Text> = ["middle", "right"]

// Keys M while the screen shows tray 1 and R while it shows tray 2, again if need be. Returns how
// many trays the screen has moved on from.
fn taste_two_trays(app: HostProcess) -> Int {
  var keyed = 0, acknowledged = 0
  for _ in 0..10 {
    wait(500ms)
    screen = screen_of(app)
    if screen.contains("Thank you") { acknowledged = keyed }
    for tray, key in ["m", "r"] {
      if screen.contains("Tray {tray + 1}") {
        // A warning has to allow for an answer that reached the file.
        if screen.contains("Fetch the organizer") and saved_answers() == two_answers[..tray + 1] {
          expect screen.contains("May not be saved")
        }

        (acknowledged, keyed) = (tray, tray + 1)
        app.type_text(key)
      }
    }
  }

  acknowledged
}

// Keys L, and leaves the screen stuck in its save, holding up the others, for about this long.
fn get_stuck(app: HostProcess, time: Duration) {
  set_disk_fault(:slow(time))
  app.type_text("l")
  wait(10ms)
  set_disk_fault(:ok)
}

// Types 20 keys, in under 2 seconds.
fn type_flurry(app: HostProcess, edit rng: random.Rng) {
  keys = ["l", "M", "r", "\r", "\r", up, down, "\x1b", "x"]
  for _ in 0..20 {
    app.type_text(keys[rng.below(keys.size)])
    wait(Duration.from_ms(rng.below(100)))
  }
}

test "an answer that was thanked for outlasts a power cut" with scenarios {
  with_comparison(() => {
    press(open_tray(1), "m", "Thank you")
    power_loss()
    press(open_tray(2), "r", "Tray 3")
    expect saved_answers() == ["middle", "right"]
  })
}

test "whatever fails during a tasting, no acknowledged answer is lost or changed" with scenarios {
  with_comparison("--trays 2", () => {
    rows = sheet_rows()
    acknowledged = simulate(() => taste_two_trays(start_screen()))
    power_loss()

    // One more may have been saved, if the fault came before the taster was thanked.
    answers = saved_answers()
    expect two_answers.starts_with(answers) and acknowledged <= answers.size <= acknowledged + 1

    // Nothing that the fault left behind keeps the tasting from being finished.
    app = start_screen()
    _ = taste_two_trays(app)
    expect screen_of(app).contains("is over") and sheet_rows() == rows
    expect saved_answers() == ["middle", "right"]
  })
}

test "whatever fails, a tray that came up stays held, and a thanked answer is kept" with scenarios {
  with_a_panel("--trays 2", () => {
    (was_served, was_thanked) = simulate(() => {
      app = start_screen()
      var served = false, thanked = false
      for _ in 0..6 {
        wait(600ms)
        screen = screen_of(app)
        thanked = thanked or screen.contains("Thank you")
        if screen.contains("Tray 1") {
          served = true
          app.type_text("m")
        } else if screen.contains("Who is tasting?") and not served {
          app.type_text(keys_for("Asha"))
        }
      }

      (served, thanked)
    })

    power_loss()

    saved = saved_file()
    is_answered = saved.contains(`[{"answered":["Asha","middle"]},"free"]`)
    is_held = saved.contains(`[{"held":"Asha"},"free"]`)
    expect is_answered or not was_thanked
    expect if was_served {
      is_answered or is_held
    } else {
      is_held or saved.contains(`["free","free"]`)
    }

    // Nothing that the fault left behind keeps her from carrying on.
    _ = open_tray(1 + Int(is_answered), "Asha")
  })
}

test "whatever fails during new, there's a whole comparison or none" with scenarios {
  on_a_machine(() => {
    made = simulate(() => run_command("new t --trays 2"))
    power_loss()
    if made.exit_code != 0 and read_file("t") is none { run_new("--trays 2") }

    expect sheet_rows().size == 2
  })
}

test "a release is saved whole or not at all, and two can't free one tray" with scenarios {
  is_interrupted = each(false, true)
  with_a_panel("--trays 2", () => {
    app = open_tray(1, "Asha")
    app.type_text("q")
    expect app.wait_for_exit(5s) == 0
    if is_interrupted {
      check_all_or_nothing("release t Asha", reads: ["report t"])
    } else {
      check_concurrent("release t Asha", "release t asha", reads: ["report t"])
    }
  })
}

test "with a full disk the tray stays, until its answer can be saved" with scenarios {
  with_comparison(() => {
    app = open_tray(1)
    set_disk_fault(:full)
    press(app, "l", "May not be saved")
    expect screen_of(app).contains("Tray 1")
    set_disk_fault(:ok)
    press(app, "r", "Tray 2")
    expect saved_answers() == ["right"]
  })
}

test "a tray that can't be saved as held doesn't come up" with scenarios {
  with_a_panel(() => {
    app = open_list()
    set_disk_fault(:full)
    press(app, "\r", "Fetch the organizer")
    wait(2s)
    expect screen_of(app).contains("Who is tasting?")
    set_disk_fault(:ok)
    take_tray(app, "Ben", 1)

    press(app, "\x1b", "Who is tasting?")
    write_file("t", `{"Solar":1}`)
    press(app, "\r", "file is damaged")
    expect not app.terminal_output().contains("Solar") and read_file("t") == `{"Solar":1}`
  })
}

// The new file is in place when the second sync, that of its folder, fails.
test "the screen doesn't deny saving an answer that's in the file" with scenarios {
  with_comparison(() => {
    app = open_tray(1)
    set_disk_fault(:error_after(1))
    press(app, "l", "Fetch the organizer")
    expect saved_answers() == ["left"]
    expect screen_of(app).contains("May not be saved")

    // Keying it again makes sure of it, and it still counts once.
    set_disk_fault(:ok)
    press(app, "l", "Tray 2")
    power_loss()
    expect saved_answers() == ["left"]
  })
}

test "a screen that's stuck in a save doesn't hang another" with scenarios {
  with_comparison(() => {
    (stuck, other) = (open_tray(1), open_tray(1))
    set_disk_fault(:slow(10m))
    stuck.type_text("l")
    wait(1s)
    set_disk_fault(:ok)

    other.type_text("r")
    wait(10s)
    expect screen_of(other).contains("it's busy") and screen_of(other).contains("Tray 1")
    other.type_text("q")
    expect other.wait_for_exit(5s) == 0

    wait(10m)
    expect saved_answers() == ["left"]
  })
}

test "after 60 keys, a screen that waits for a stuck one closes within 4 seconds" with scenarios {
  (has_panel, (closer, exit_code)) = (each(false, true), each(("q", 0), ("\x03", 130)))
  with_comparison(panel_if(has_panel), () => {
    stuck = open_tray(1, asha_if(has_panel))
    other = start_screen()
    press(other, "", "Q closes")
    wait(2s)
    get_stuck(stuck, 30s)
    type_slowly(other, (if has_panel { "\r" } else { "m" }).repeat(60), 33ms)
    other.type_text(closer)
    expect other.wait_for_exit(4s) == exit_code

    wait(1m)
    expect saved_answers() == ["left"]
    expect read_file("t")?.contains("held") == false
  })
}

// Ben's first key waits for Asha's screen, which comes free just before he gives up, just after, or
// long after. On a retry, his screen has its warning up already, and so has nothing new to draw.
test "no key that's pressed while a screen waits to save is saved, or keeps it from closing"
    with scenarios {
  (has_tray, is_retry) = (each(false, true), each(false, true))
  stuck_for = each(2500ms, 3500ms, 30s)
  (closing_keys, exit_code) =
    each(("", none), ("q", some(0)), ("\x1bQ", some(0)), ("\x1b\x03", some(130)))
  var rng =
    random.new(u64(stuck_for.ms() + closing_keys.size + 4 * Int(has_tray) + 8 * Int(is_retry)))
  with_a_panel("--trays 3", () => {
    (asha, ben) = (open_tray(1, "Asha"), open_list())
    if has_tray { take_tray(ben, "Ben", 2) } else { ben.type_text(down) }
    first_key = if has_tray { "m" } else { "\r" }
    get_stuck(asha, if is_retry { stuck_for + 4s } else { stuck_for })
    type_slowly(ben, first_key.repeat(1 + Int(is_retry)), 4s)
    type_flurry(ben, edit rng)
    wait(100ms)
    type_slowly(ben, closing_keys, 100ms)
    expect ben.wait_for_exit(4s) == exit_code

    wait(1m)
    turns = [`"free"`, `{"held":"Ben"}`, `{"answered":["Ben","middle"]}`]
    turn = turns[Int(has_tray) + Int(stuck_for < 3s)]
    expect read_file("t")?.contains(`[{"answered":["Asha","left"]},` + turn + `,"free"]`) == true
  })
}
