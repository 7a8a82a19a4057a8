// A tray and its warning, in windows of about the least size.
import extra/tui
import server/scenarios { HostProcess, read_file, remove_file, wait, write_file }
import /src/screen_text { as_one_line, file_has_changed }
import ./machine {
  asha_if, expect_report, open_tray, panel_if, press, run_new, saved_answers, saved_file, screen_of,
  sheet_rows, with_comparison,
}

// Tray 1, as a small window shows it.
fn small_tray(taster: Str?) -> Text {
  codes = sheet_rows()[0].codes
  holder = if taster is some(name) { " for {name}" } else { "" }
  "Tray 1{holder} L: cup {codes[0]} M: cup {codes[1]} R: cup {codes[2]}"
}

// Makes the window 8 rows high, and types the keys. Expects all of tray 1, and then the warning.
fn expect_in_8_rows(app: HostProcess, columns: tui.Dimension, keys: Str, tray: Str, warning: Str) {
  app.resize(columns, 8)
  wait(1s)
  app.type_text(keys)
  wait(1s)
  shown = as_one_line(screen_of(app, columns, 8))
  expect shown.starts_with("{tray} {warning}")
}

test "a key doesn't answer a tray whose codes don't fit in the window" with scenarios {
  with_comparison(() => {
    app = open_tray(1)
    app.resize(80, 3)
    wait(2s)
    app.type_text("r")
    wait(2s)
    expect saved_answers().is_empty()

    app.resize(80, 24)
    press(app, "", "Tray 1")
    press(app, "m", "Tray 2")
    expect saved_answers() == ["middle"]
  })
}

test "in the smallest windows a damaged file hides no cup, and one can be keyed again"
    with scenarios {
  columns = each(30, 31, 32, 33)
  with_comparison("--panel Asha,Ben", () => {
    (app, tray) = (open_tray(1, "Asha"), small_tray("Asha"))
    true_file = saved_file()
    write_file("t", "\{")
    expect_in_8_rows(app, columns, "l", tray, "May not be saved")
    expect read_file("t") == "\{"

    write_file("t", true_file)
    press(app, "r", "Thank you.")
    expect screen_of(app, columns, 8).contains("Who is tasting?")
    expect saved_answers() == ["right"]
    expect_report(["Asha has answered 1 tray."])
  })
}

test "a window that shrinks cuts the warning and not the tray, until it grows again"
    with scenarios {
  with_comparison("--panel Asha,Ben", () => {
    (app, tray) = (open_tray(1, "Asha"), small_tray("Asha"))
    write_file("t", "\{")
    press(app, "l", "May not be saved")
    large = screen_of(app)
    expect as_one_line(large).contains(
      "May not be saved: the comparison's file is damaged. Fetch the organizer, then key it again."
    )

    expect_in_8_rows(app, 30, "", tray, "May not be saved")
    app.resize(80, 24)
    wait(1s)
    expect screen_of(app) == large
  })
}

test "the longest name and codes are whole at 30 by 8, with a damaged file" with scenarios {
  name = "W".repeat(20)
  with_comparison("--panel {name},Ben --trays 3000", () => {
    (app, tray) = (open_tray(1, name), small_tray(name))
    write_file("t", "\{")
    expect_in_8_rows(app, 30, "l", tray, "May not be saved")
  })
}

test "at 30 by 8, a file that's prepared again leaves the tray and its warning whole"
    with scenarios {
  with_comparison("--panel Asha,Ben", () => {
    (app, tray) = (open_tray(1, "Asha"), small_tray("Asha"))
    remove_file("t")
    run_new("--panel Asha,Ben")
    expect_in_8_rows(app, 30, "l", tray, file_has_changed)
  })
}

test "at 30 by 8, the tray is whole with a missing file, or a damaged one and no panel"
    with scenarios {
  (has_panel, is_missing) = each((true, true), (false, true), (false, false))
  with_comparison(panel_if(has_panel), () => {
    (app, tray) = (open_tray(1, asha_if(has_panel)), small_tray(asha_if(has_panel)))
    if is_missing { remove_file("t") } else { write_file("t", "\{") }
    expect_in_8_rows(app, 30, "l", tray, "May not be saved")
  })
}
