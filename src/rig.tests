// Runs the tasting screen with no terminal and no comparison, for the tests of what it shows and of
// what its keys do.
import screen_io { ScreenIo }
import tasks
import extra/term_ui as ui
import extra/tui
import ./booth { Booth, Outcome, Reply }
import ./keyboard { Watcher }
import ./panel { Names }
import ./quiet { tick_period }
import ./screen { show }
import ./screen_text { down }
import ./trays { Card, Code, Cup, Receipt }

pub const first = Card { number: 1, codes: [472, 815, 203] }
pub const second = Card { number: 2, codes: [650, 118, 934] }
pub const with_long_codes = Card { number: 3000, codes: [9051, 1207, 4863] }

pub const trio: Names = ["Chen", "Asha", "Ben"]
pub const held = Card { ..first, holder: "Asha" }

pub fn counted(next: Card?) -> Outcome { :recorded(Receipt { was_counted: true, next }) }
pub fn not_counted(next: Card?) -> Outcome { :recorded(Receipt { was_counted: false, next }) }

// Every answer has the same outcome, and every name that's chosen has the same reply.
pub data Rig {
  booth: Booth,
  session: ui.Session,
  outcome: Outcome = counted(second),
  submitted: List<(Int, Cup)> = [],
  reply: Reply = :offered(:tray(held)),
  chosen: List<Text> = [],
}

// Returns a screen that has just opened.
pub fn Rig.new(booth: Booth, size: (Int, Int) = (80, 24)) -> Rig {
  var screen = Rig { booth, session: ui.Session.new(size) }
  _ = screen.draw()
  screen
}

// Returns a panel's screen, whose list has been up for a second.
pub fn Rig.with_list(reply: Reply, size: (Int, Int) = (80, 24), names: Names = trio) -> Rig {
  var screen = Rig.new(Booth.for_panel(names), size)
  screen.reply = reply
  _ = screen.press("", after: 1s)
  screen
}

// Returns a screen on which the card has come up. If the card has a holder, it's a panel's screen,
// on which Asha was chosen.
pub fn Rig.with_tray(outcome: Outcome, size: (Int, Int) = (80, 24), card: Card = first) -> Rig {
  var screen = if card.holder is none {
    Rig.new(Booth.new(card), size)
  } else {
    Rig.with_list(:offered(:tray(card)), size)
  }

  if card.holder is not none { _ = screen.press("{down}\r") }
  screen.outcome = outcome
  _ = screen.press("", after: 1s)
  screen
}

// Waits, types the keys, and returns the text on the screen.
pub fn Rig.press(edit self, keys: Str, after: Duration = 0s) -> Text {
  for _ in 0..after.ms() / tick_period.ms() {
    @freeze(tick_period)
    _ = @draw()
  }

  @session.send_keys(keys)
  @draw().text()
}

// Lets time pass, without running the view.
pub fn Rig.freeze(edit self, time: Duration) {
  _ = tasks.sleep(time)
  @session.advance(time)
}

pub fn Rig.draw(edit self) -> tui.Frame {
  Rig { booth, session, outcome, submitted, reply, chosen } = edit self
  frame = session.render((edit provider) => with ui.View = edit provider {
    show(
      edit booth,
      taster => {
        chosen.push(taster)
        reply
      },
      (card, cup) => {
        submitted.push((card.number, cup))
        outcome
      },
    )
  })

  // As in the program, the frame is written, and then the screen asks for more keys.
  with ScreenIo = IdleTerminal {}, ScreenIo = Watcher {} {
    _ = (ScreenIo.draw(""), ScreenIo.read(1))
  }

  frame
}

// Takes each frame at once. It has no keys, since those go straight to the Session.
data IdleTerminal {}

IdleTerminal is ScreenIo {
  forward size, palette, is_full_screen, hold, release, write, wait_for_resize, suspend

  fn draw(self, _text: Str) -> ScreenIo.draw { :done }
  fn read(self, _max_bytes: Size) -> ScreenIo.read { :closed }
}

// Whether a taster could read the tray's number, and each of its codes with its letter.
pub fn shows_whole(screen: Str, card: Card) -> Bool {
  screen.contains("Tray {card.number}")
    and card.codes.all(code => screen.contains("{code}"))
    and card.codes[..].map(code => letter_for(screen, code)) == ["L", "M", "R"]
}

// Reads the screen as a taster would. A cup's letter starts its line, or else stands under its
// code.
pub fn letter_for(screen: Str, code: Code) -> Text {
  lines = screen.lines()
  row = lines.find_where(line => line.contains("{code}")) else panic("the code isn't shown")
  (before, _) = lines[row].cut_text("{code}")
  if before.ends_with(": cup ") { return before.trim_suffix(": cup ").trim() }

  under = lines[row + 1..].filter_map(line => line.char_list().get(before.char_count() + 1))
  letter = under.first_where(char => char is 'A'..='Z') else panic("the cup has no letter")
  "{letter}"
}
