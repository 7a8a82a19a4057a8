// What the tasting screen's keys do, and when.
import system { FsError }
import extra/tui
import ./keyboard { Backlog }
import ./panel { Names }
import ./rig { Rig, counted, first, held, not_counted, second, trio }
import ./screen_text { as_one_line, down, up }

with Keyboard = Backlog.new()

// Anything that a keyboard can send. Few generated keys would be ones that the screen uses.
type Stroke = usual(Usual) | key(tui.Key, tui.Mods) | paste(Text) | unknown(List<u8>)
type ShortPause = Int where 0 <= it <= 9

table Usual | keys: Str {
  left      | "l"
  middle    | "M"
  right     | "r"
  enter     | "\r"
  escape    | "\x1b"
}

// Waits for that many ticks, sends the stroke, and returns the text on the screen.
fn Rig.strike(edit self, stroke: Stroke, pause: ShortPause) -> Text {
  _ = @press("", after: tick_period * pause)
  match stroke {
    :usual(usual) => @session.send_keys(usual.keys)
    :key(key, mods) => @session.send_event(:key(key, mods))
    :paste(text) => @session.send_event(:paste(text))
    :unknown(bytes) => @session.send_event(:unknown(bytes))
  }

  @draw().text()
}

// With no panel.

test "one key answers, and the next tray comes up" {
  (key, cup) = each(("l", Cup.left), ("m", Cup.middle), ("r", Cup.right), ("L", Cup.left))
  var screen = Rig.with_tray(counted(second))
  expect screen.press(key).contains("Thank you") and screen.submitted == [(1, cup)]
  expect screen.press("", after: 1s).contains("650")
}

test "typing a code, or any other key, doesn't answer" {
  var screen = Rig.with_tray(counted(second))
  expect screen.press("1234567890 abc\r\t\x1b[C\x1b[200~lmr\x1b[201~").contains("Tray 1")
  expect screen.submitted.is_empty()
}

test "an answer that isn't saved keeps its tray, and can be keyed again" {
  var screen = Rig.with_tray(:save_failed("the disk is full"))
  refused = screen.press("m")
  expect refused.contains("Tray 1") and refused.contains("May not be saved: the disk is full")
  expect not refused.contains("Thank you")

  screen.outcome = counted(second)
  expect not screen.press("m").contains("May not be saved")
  expect screen.submitted == [(1, :middle), (1, :middle)]
}

test "a taster is told if the tray had been answered already" {
  var screen = Rig.with_tray(not_counted(second))
  expect screen.press("r").contains("wasn't counted")
  expect screen.press("", after: 1s).contains("wasn't counted")
}

test "once it's over, only Q does anything" {
  var screen = Rig.with_tray(counted(none))
  _ = screen.press("r")
  expect screen.press("lmr", after: 5s).contains("over") and screen.submitted.size == 1
  _ = screen.press("q")
  expect screen.session.has_quit()
}

test "with no panel, Esc does nothing" {
  var screen = Rig.with_tray(counted(second))
  expect screen.press("") == screen.press("\x1b")
}

test "Q closes a window that's too small" {
  var screen = Rig.with_tray(counted(second), (5, 2))
  _ = screen.press("q")
  expect screen.session.has_quit()
}

test "a key that's down as the screen opens answers nothing, and isn't thanked for" {
  var screen = Rig.new(Booth.new(first))
  for _ in 0..3 {
    shown = screen.press("r", after: 700ms)
    expect shown.contains("A tray is coming up.") and not shown.contains("Thank you")
  }

  expect screen.press("", after: 1s).contains("Tray 1") and screen.submitted.is_empty()
}

test "a key that's held or pressed twice answers one tray" {
  var screen = Rig.with_tray(counted(second))
  _ = screen.press("ll")
  for _ in 0..10 { expect not screen.press("l", after: 700ms).contains("Tray") }
  expect screen.press("", after: 1s).contains("Tray 2") and screen.submitted == [(1, :left)]
}

test "the next tray comes up after a full second, not counting any before a freeze" {
  var screen = Rig.with_tray(counted(second))
  _ = screen.press("l")
  if each(false, true) {
    _ = screen.press("", after: 900ms)
    screen.freeze(each(400ms, 1h))
    _ = screen.draw()
  }

  expect not screen.press("", after: 900ms).contains("Tray")
  expect screen.press("", after: 100ms).contains("Tray 2")
}

test "no run of keys answers a second tray, which comes up a second after the last" (
  strokes: List<(Stroke, ShortPause)>,
) {
  var screen = Rig.with_tray(counted(second))
  _ = screen.press("m")
  for (stroke, pause) in strokes {
    expect not screen.strike(stroke, pause).contains("Tray")
    if screen.session.has_quit() { return }
  }

  expect not screen.press("", after: 900ms).contains("Tray")
  expect screen.press("", after: 100ms).contains("Tray 2") and screen.submitted == [(1, :middle)]
}

// With a panel.

test "Enter chooses the name that's picked out, which is always in sight" {
  names = Names.of(List.filled_by(40, number => "Taster {number}")) else panic("they all differ")
  reply: Reply = each(:offered(:refused(:had_share)), :save_failed("{each(FsError.all)}"))
  var screen = Rig.with_list(reply, each((80, 24), (48, 20), (30, 8)), names)
  for (keys, name) in [("", "Taster 0"), (down.repeat(39), "Taster 39"), (up, "Taster 38")] {
    _ = screen.press(keys)
    for _ in 0..2 {
      expect ui.highlighted_text(screen.draw()).lines().any(line => line.trim() == name)
      expect screen.press("\r").contains("Who is tasting?")
      expect replace(edit screen.chosen, []) == [name]
    }
  }
}

test "a chosen tray comes up after the quiet second, with its holder's name" {
  var screen = Rig.with_list(:offered(:tray(held)))
  expect screen.press("{down}\r\r").contains("A tray is coming up.") and screen.chosen == ["Asha"]
  expect not screen.press("l", after: 900ms).contains("Tray")
  expect not screen.press("", after: 900ms).contains("Tray")
  expect as_one_line(screen.press("", after: 100ms)).contains("Tray 1 for Asha")
  expect screen.submitted.is_empty()
}

test "a taster who gets no tray is told why, and stays on the list" {
  (reply, reason) = each(
    (Reply.offered(:refused(:had_share)), "You have had your share"),
    (Reply.offered(:refused(:none_free)), "No tray is free"),
    (Reply.save_failed("the disk is full"), "the disk is full. Fetch the organizer."),
  )
  var screen = Rig.with_list(reply, each((80, 24), (30, 8)))
  shown = as_one_line(screen.press("\r"))
  expect shown.contains(reason) and shown.contains("Who is tasting?")
  expect not as_one_line(screen.press(down)).contains(reason)
}

test "after an answer, a panel's screen thanks the taster and returns to the list" {
  var screen = Rig.with_tray(counted(each(second, none)), each((80, 24), (30, 8)), held)
  shown = screen.press("mm")
  expect shown.contains("Thank you") and shown.contains("Who is tasting?")
  expect screen.press("l", after: 5s) == shown and screen.submitted == [(1, :middle)]
  expect not screen.press("\r").contains("Thank you") and screen.chosen == ["Asha", "Asha"]
}

test "a key that wasn't counted gets no thanks on the list" {
  var screen = Rig.with_tray(not_counted(second), each((80, 24), (30, 8)), held)
  shown = screen.press("m")
  expect shown.contains("wasn't counted") and shown.contains("Who is tasting?")
  expect not shown.contains("Thank you")
}

test "after the end, a name or a cup brings the usual closing screen" {
  var unnamed = Rig.with_tray(counted(none)), late = Rig.with_tray(not_counted(none), card: held)
  var screen = Rig.with_list(:offered(:over))
  expect screen.press("\r") == unnamed.press("l")

  shown = late.press("l")
  expect shown.contains("This tasting is over.") and shown.contains("wasn't counted")
  expect late.press("\rl\x1b") == shown
}

test "Esc leaves a panel's tray for the list, even before it has come up" {
  var screen = Rig.with_list(:offered(:tray(held)))
  _ = screen.press("\r")
  expect screen.press("\x1b", after: each(500ms, 2s)).contains("Who is tasting?")
  expect screen.press("l", after: 2s).contains("Who is tasting?") and screen.submitted.is_empty()
}

test "no name is chosen in a window that's too small" {
  var screen = Rig.with_list(:offered(:tray(held)), (29, 24))
  expect screen.press("{down}\r").trim() == "Make this window larger." and screen.chosen.is_empty()
}

test "no run of keys takes a tray as the list opens or after a cup, without Up or Down" (
  strokes: List<(Stroke, ShortPause)>,
) {
  outcome: Outcome? = each(
    none,
    counted(second),
    not_counted(second),
    :file_changed,
    :save_failed("the disk is full"),
  )
  var screen = Rig.new(Booth.for_panel(trio))
  if outcome is some(result) {
    screen = Rig.with_tray(result, card: held)
    screen.chosen = []
    _ = screen.press("m")
  }

  for (stroke, pause) in strokes {
    if stroke is :key(:up | :down, :plain) { return }
    _ = screen.strike(stroke, pause)
    expect screen.chosen.is_empty()
    if screen.session.has_quit() { return }
  }

  // After a second's break, Enter works again.
  _ = screen.press("\x1b", after: 1s)
  _ = screen.press("\r")
  expect screen.chosen.size == 1
}

test "Enter works at once after Up or Down, even at the end of the list, or after Esc" {
  var screen = Rig.new(Booth.for_panel(trio))
  _ = screen.press(each("{up}\r", "{down}\r", "{up}lmr\r"))
  _ = screen.press("\x1b", after: each(0s, 2s))
  _ = screen.press("\r")
  expect screen.chosen.size == 2
}

test "the list's second is a full one, not counting any before a freeze" {
  (freeze, after, does_choose) = each((0s, 0s, false), (100ms, 0s, true), (1h, 900ms, false))
  var screen = Rig.new(Booth.for_panel(trio))
  _ = screen.press("", after: 900ms)
  screen.freeze(freeze)
  _ = screen.press("\r", after)
  expect screen.chosen.size == Int(does_choose)
}
