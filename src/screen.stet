// The tasting screen. Each pass draws the booth, by src/view.stet, and then handles a key.
//
// An answer is final, so a key mustn't act on a tray or a list that it wasn't meant for. There are
// two ways to be too early, and this is the only module that knows of both.
//
// 1. A key can follow another too closely, as in a word, or when it's held. So a tray, and Enter on
//    the list, wait for a second with no keys. The Booth keeps a Quiet for each, and is told of
//    every key and tick. The second doesn't pass while the Keyboard has keys yet to hand over.
// 2. A key can be stale: pressed during a save, or before the terminal had taken the tray, and read
//    only afterward. The Keyboard is told as each save begins and as each tray comes up, and says
//    which keys are stale. Those neither answer a tray nor take one, but the rest, such as Q, work.
//
// The two meet when paused output holds up a tray. Its second seemed quiet only because no keys
// were read, so if a stale key turns out to be recent, the tray is put away to wait again.
import extra/term_ui as ui
import extra/tui { Event }
import ./booth { Booth, Outcome, Reply, card_up }
import ./keyboard { Keyboard }
import ./panel { TasterName }
import ./quiet { quiet_time, tick_period }
import ./trays { Card, Cup }
import ./view { key_for }

// `request` hands out a tray, and `submit` records an answer. They're the screen's only ways to the
// comparison.
pub fn show(edit booth: Booth, request: fn(TasterName) -> Reply, submit: fn(Card, Cup) -> Outcome)
    uses ui.View, Clock.monotonic, Keyboard {
  // The only card that's drawn is the one that a key would answer, and a pass answers at most once.
  claim before view.tray(card, _, _) { card_up((old booth).stage) == card }
  claim before Booth.key_cup(current, cup, _) {
    (card_up(current.stage) is none or card_up(current.stage) == card_up((old booth).stage))
      and last keyed_cup returned keyed
      and keyed == cup
  }

  claim Booth.key_cup.calls.size <= 1

  // No key answers a card unless it's drawn.
  claim before Booth.key_cup(current, _, _) {
    if card_up(current.stage) is some(card) { view.tray(card, _, _) called }
  }

  // A key that's known to be stale neither answers a tray nor takes one.
  claim before Booth.key_cup(_, _, _) { last Keyboard.timing returned :in_time }
  claim before Booth.choose(_, _) { last Keyboard.timing returned :in_time }

  drawn = view.draw(booth)
  if drawn.selected is some(place) { booth.select(place) }
  pressed = any_key()
  if pressed is some(event) { note_key(edit booth, event) }

  // After Ctrl-Z, the library hands the terminal back to the shell.
  if pressed is some(:key(:char('z'), :ctrl)) or not drawn.has_room {
    booth.hide_tray()
  } else {
    act_on_key(edit booth, request, submit)
  }

  if booth.needs_ticks() and ui.every("quiet", tick_period) { tick(edit booth) }
  if ui.is_pressed(:char('q')) or ui.is_pressed(:char('Q')) { ui.quit() }
}

// Any key at all breaks the quiet, whatever it goes on to do.
fn note_key(edit booth: Booth, event: Event) {
  booth.note_key(event is :key(:up | :down, :plain), Keyboard.is_behind())
  if Keyboard.timing() is :stale(:tray(last_key)) and Clock.monotonic() - last_key < quiet_time {
    booth.hide_tray()
  }
}

fn act_on_key(
  edit booth: Booth,
  request: fn(TasterName) -> Reply,
  submit: fn(Card, Cup) -> Outcome,
) {
  // Keys are listened for even while they're stale, as the view doesn't run again when that ends.
  is_in_time = Keyboard.timing() is :in_time
  if keyed_cup() is some(cup) {
    if is_in_time and booth.can_answer() {
      Keyboard.note_save()
      booth.key_cup(cup, submit)
    }
  } else if booth.stage is :choosing(_) and ui.is_pressed(:enter) {
    if is_in_time and booth.can_choose() {
      Keyboard.note_save()
      booth.choose(request)
    }
  } else if booth.can_go_back() and ui.is_pressed(:escape) {
    booth.go_back()
  }
}

fn tick(edit booth: Booth) {
  has_come_up = booth.tick(Keyboard.is_behind())
  if has_come_up { Keyboard.note_tray() }
}

// Returns each key or paste, and leaves it to be handled in a later pass.
fn any_key() -> Event? {
  var seen: Event? = none
  ui.intercept_keys(event => {
    seen = event
    false
  })

  // A key that the library has no name for, such as the keypad's 5, is only offered here.
  ui.on_event(event => {
    if event is :unknown(_) { seen = event }
    false
  })

  seen
}

fn keyed_cup() -> Cup? {
  for cup in Cup.all {
    key = key_for(cup)
    if ui.is_pressed(:char(key)) or ui.is_pressed(:char(key.lower_ascii())) { return cup }
  }

  none
}
