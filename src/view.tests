// What the tasting screen shows, in windows of every size.
import system { FsError }
import ./keyboard { Backlog, Keyboard }
import ./quiet { tick_period }
import ./rig { Rig, counted, first, held, letter_for, second, shows_whole, with_long_codes }
import ./screen_text { as_one_line, file_has_changed }

with Keyboard = Backlog.new()

type Step = resize(columns: Columns, rows: Rows) | key(Cup, was_saved: Bool) | wait(ticks: Ticks)
type Columns = Int where 0 <= it <= 60
type Rows = Int where 0 <= it <= 24
type Ticks = Int where 1 <= it <= 15

// Few generated texts would take more than a row, so a reason is one that's repeated.
type Repeats = Int where 0 <= it <= 40
type NarrowColumns = Int where 28 <= it <= 60

fn without_spaces(text: Str) -> Text { text.words().list().join("") }

test "the screen shows the tray's codes in order, however little room it has" {
  var screen = Rig.with_tray(counted(second), each((80, 24), (48, 20), (48, 18), (47, 18), (30, 8)))
  words = screen.press("").words().list()
  expect words.filter(word => word.to_int() is not none) == ["1", "472", "815", "203"]
}

test "the letter that's shown with a cup's code chooses that cup" {
  size = each((80, 24), (81, 25), (48, 20), (47, 20), (48, 19), (30, 8))
  card = each(first, with_long_codes)
  (place, cup, letter) = each((0, Cup.left, "L"), (1, Cup.middle, "M"), (2, Cup.right, "R"))
  var screen = Rig.with_tray(counted(second), size, card)
  expect letter_for(screen.press(""), card.codes[place]) == letter

  _ = screen.press(each(letter, letter.lower_ascii()))
  expect screen.submitted == [(card.number, cup)]
}

test "no cup's code or letter stands out from the others" {
  labels = each(["472", "815", "203"], [" L", " M", " R"])
  var screen = Rig.with_tray(counted(second), each((80, 24), (30, 8)))
  runs = screen.draw().runs().flat_map(line => line).filter(run => not run.text.contains("Press"))
  styles = labels.filter_map(label => runs.first_where(run => run.text.contains(label))?.style)
  expect styles.size == 3 and styles[0] == styles[1] and styles[1] == styles[2]
}

test "a panel's screen lists the names in order, and L, M and R answer nothing there" {
  var screen = Rig.with_list(:offered(:tray(held)), each((80, 24), (30, 8)))
  expect as_one_line(screen.press("lmrLMR\x1b", after: 2s))
    .contains("Who is tasting? Chen Asha Ben")
  expect screen.submitted.is_empty() and screen.chosen.is_empty()
}

test "the longest name is shown whole with its tray, above any warning" {
  (name, narrowest) = each(("W".repeat(20), 30), ("茶".repeat(20), 44))
  card = Card { ..with_long_codes, holder: name }
  var screen =
    Rig.with_tray(:save_failed("the disk is full"), each((narrowest, 8), (48, 20), (80, 24)), card)
  for shown in [screen.press(""), screen.press("l")] {
    expect shows_whole(shown, card) and shown.contains(name)
  }

  expect screen.press("").contains("May not be saved")
}

test "a screen of any size can be drawn" (columns: u8, rows: u8) {
  var screen = Rig.with_tray(:save_failed("the disk is full"), (Int(columns), Int(rows)))
  _ = screen.press("l")
}

test "a window that's too small says so, and then brings back the same tray with no thanks" {
  var screen = Rig.with_tray(counted(second))
  _ = screen.press("l")
  expect screen.press("", after: 1s).contains("Tray 2")

  screen.session.resize(each((29, 24), (80, 7)))
  expect screen.press("l").trim() == "Make this window larger."
  _ = screen.press("", after: 5s)

  screen.session.resize((80, 24))
  waiting = screen.press("l")
  expect waiting.contains("A tray is coming up.") and not waiting.contains("Thank you")
  expect screen.press("", after: 1s).contains("Tray 2") and screen.submitted == [(1, :left)]
}

test "a key answers just when the whole tray is in sight" (steps: List<Step>) {
  card = with_long_codes
  var screen = Rig.with_tray(counted(card), (80, 24), card), seen = screen.press("")
  for step in steps {
    match step {
      :resize(columns, rows) => {
        screen.session.resize((columns, rows))
        seen = screen.press("")
      }
      :key(cup, was_saved) => {
        screen.outcome = if was_saved { counted(card) } else { :save_failed("the disk is full") }
        expected = if shows_whole(seen, card) { [(card.number, cup)] } else { List<(Int, Cup)>() }
        seen = screen.press(["l", "m", "r"][Int(cup)])
        expect replace(edit screen.submitted, []) == expected
      }
      :wait(ticks) => seen = screen.press("", after: tick_period * ticks)
    }
  }

  // Whatever went before, the smallest window that's promised brings the tray back.
  screen.session.resize((30, 8))
  _ = screen.press("")
  expect shows_whole(screen.press("", after: 1s), card)
}

test "the codes are whole in any window that takes an answer, above any warning" {
  size = each((30, 8), (30, 9), (30, 24), (47, 8), (48, 19), (48, 20), (200, 8))
  var screen = Rig.with_tray(:save_failed("{each(FsError.all)}"), size, with_long_codes)
  expect shows_whole(screen.press("l"), with_long_codes)
}

test "a warning is shown whole on a small screen" {
  var screen = Rig.with_tray(:save_failed("no such file or folder"), (48, each(10..24)))
  expect as_one_line(screen.press("m")).contains("then key it again.")
}

test "a taster is told if the file has changed, in any window, and the tray stays" {
  size = (each(30, 47, 48, 80), each(8..=21))
  var screen = Rig.with_tray(:file_changed, size, each(first, held))
  shown = screen.press("m")
  expect as_one_line(shown).contains(file_has_changed)
  expect shows_whole(shown, first) and screen.press("", after: 2s) == shown
}

test "whatever the warning, a key answers just when the whole tray and its name are in sight" (
  phrase: Text,
  repeats: Repeats,
  columns: NarrowColumns,
  has_holder: Bool,
  cup: Cup,
) {
  name = "W".repeat(20)
  card = if has_holder { Card { ..with_long_codes, holder: name } } else { with_long_codes }
  var screen = Rig.with_tray(:save_failed("it failed {phrase} ".repeat(repeats)), card: card)
  _ = screen.press("l")
  screen.submitted = []
  for rows in reverse 6..=24 {
    screen.session.resize((columns, rows))
    shown = screen.press("")
    is_usable = columns >= 30 and rows >= 8
    expect shows_whole(shown, card) == is_usable
    if is_usable {
      expect shown.contains("for {name}") == has_holder
      expect shown.contains("May not be saved") and shown.contains("Q closes")
    }

    _ = screen.press(["l", "m", "r"][Int(cup)])
    expected = if is_usable { [(card.number, cup)] } else { List<(Int, Cup)>() }
    expect replace(edit screen.submitted, []) == expected
  }
}

test "a warning loses only its end, and only in the windows that README.md gives" {
  reasons = FsError.all.map(error => "{error}") + ["the comparison's file is damaged"]
  (reason, card) = (each(reasons), each(first, held))
  warning = without_spaces("May not be saved: {reason}. Fetch the organizer, then key it again.")
  var screen = Rig.with_tray(:save_failed(reason), card: card)
  _ = screen.press("l")
  for columns in [30, 33, 38, 47, 48, 80] {
    for rows in 8..=24 {
      screen.session.resize((columns, rows))
      shown = screen.press("")
      expect shows_whole(shown, card)

      lines = shown.lines()
      top = lines.find_where(line => line.contains("May not be saved")) else panic("no warning")
      kept = without_spaces(lines[top..rows - 1].join(""))
      may_be_cut = rows < 12 or (rows == 20 and card.holder is not none)
      expect kept == warning
        or (may_be_cut and kept.strip_suffix("…") is some(start) and warning.starts_with(start))
      if (columns, rows) == (30, 8) {
        expect top == if card.holder is none { 4 } else { 5 }
      }
    }
  }
}
