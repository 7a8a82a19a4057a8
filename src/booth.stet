// What the tasting screen knows. It's given cards and a panel's names, and nothing else of a
// comparison, so it has no tea or score to give away.
import ./panel { Names, TasterName }
import ./quiet { Quiet }
import ./rota { Offer, Refusal }
import ./trays { Card, Cup, Receipt }

// What became of an answer. A save that fails at its last step leaves the answer in the file, where
// it counts.
pub type Outcome = recorded(Receipt) | file_changed | save_failed(reason: Text)

// What came of choosing a name.
pub type Reply = offered(Offer) | save_failed(reason: Text)

// A tray comes up, and can be answered, once its `quiet` has passed.
pub data Tray { card: Card, quiet: Quiet }

// A panel's list of names, and the place of the one that's picked out. Enter chooses that name once
// `quiet` has passed.
pub data Roll { names: Names, selected: Size = 0, quiet: Quiet } where selected < names.size

// A panel's tray keeps the list that it was taken from, to go back to.
pub type Stage = choosing(Roll) | serving(Tray, taken_from: Roll?) | over

pub type Booth {
  pub readonly stage: Stage,
  pub readonly warning: Text = "",
  // Whether someone has just finished with a tray, and is thanked until the next comes up.
  pub readonly has_someone_to_thank: Bool = false,
}

// The first tray waits like any other, since what was typed before the screen opened is still to be
// read.
pub fn Booth.new(waiting: Card?) -> Booth {
  claim is_waiting_for(result.stage, waiting) and roll_of(result.stage) is none

  Booth { stage: waiting_for(waiting) }
}

pub fn Booth.for_panel(names: Names) -> Booth {
  claim result.stage is :choosing(roll) and roll.names == names and roll.quiet is not :passed

  Booth { stage: :choosing(Roll { names, quiet: Quiet.begin() }) }
}

fn waiting_for(next: Card?, taken_from: Roll? = none) -> Stage {
  card = next else return :over
  :serving(Tray { card, quiet: Quiet.begin() }, taken_from)
}

// The list of names, whether it's on the screen or behind a tray.
fn Stage.roll(self) -> edit Roll? {
  match edit self {
    :choosing(roll) | :serving(_, some(roll)) => roll
    :serving(_, none) | :over => none
  }
}

// Choosing a name.

// Picks out a name on the list. What was said to the last taster isn't meant for this one.
pub fn Booth.select(edit self, place: Size) {
  claim match old @stage {
    :choosing(roll) => @stage == :choosing(Roll { ..roll, selected: place })
    else => @stage == old @stage
  }

  if edit @stage is :choosing(roll) and place != roll.selected {
    roll.selected = place
    (@warning, @has_someone_to_thank) = ("", false)
  }
}

pub fn Booth.can_choose(self) -> Bool { @stage is :choosing(roll) and roll.quiet is :passed }

// Asks for a tray for the name that's picked out. `request` hands one out.
pub fn Booth.choose(edit self, request: fn(TasterName) -> Reply) {
  claim before ask(taster, _) {
    old @stage is :choosing(roll)
      and roll.quiet is :passed
      and roll.names.get(roll.selected) == taster
  }

  claim ask.calls.size <= 1
  claim if not ask called { @stage == old @stage }

  // The only tray that can come up is the one that was handed out, after the quiet time.
  claim every ask returned reply {
    match reply {
      :offered(:tray(card)) =>
        is_waiting_for(@stage, card) and roll_of(@stage) == roll_of(old @stage)
      :offered(:over) => @stage is :over
      :offered(:refused(_)) | :save_failed(_) => @stage == old @stage and not @warning.is_empty()
    }
  }

  :choosing(roll) = @stage else return
  if roll.quiet is not :passed { return }
  (@warning, @has_someone_to_thank) = ("", false)
  match ask(roll.names[roll.selected], request) {
    :offered(:tray(card)) => @stage = waiting_for(card, roll)
    :offered(:over) => @stage = :over
    :offered(:refused(reason)) => @warning = explanation(reason)
    :save_failed(reason) => @warning = "Can't take a tray: {reason}. Fetch the organizer."
  }
}

// Claims can't name a parameter's calls, so `request` is called through this.
fn ask(taster: TasterName, request: fn(TasterName) -> Reply) -> Reply { request(taster) }

table explanation(reason: Refusal) -> Str {
  :had_share    => "You have had your share of the trays."
  :none_free    => "No tray is free just now."
  :not_on_panel => "That name isn't on the panel any more. Fetch the organizer."
}

// Whether there's a tray on the screen, or coming up, that can be left for a list of names.
pub fn Booth.can_go_back(self) -> Bool { @stage is :serving(_, some(_)) }

// Returns to the list. Nothing is saved, so the tray stays held.
pub fn Booth.go_back(edit self) {
  claim @stage == if old @stage is :serving(_, some(roll)) { :choosing(roll) } else { old @stage }

  if @stage is :serving(_, some(roll)) { (@stage, @warning) = (:choosing(roll), "") }
}

// Answering a tray.

pub fn Booth.can_answer(self) -> Bool { @stage is :serving(tray, _) and tray.quiet is :passed }

// Handles a cup's key. `submit` records an answer.
pub fn Booth.key_cup(edit self, cup: Cup, submit: fn(Card, Cup) -> Outcome) {
  spec has_panel = roll_of(old @stage) is not none

  // The card that's up is submitted, once. If there's none, nothing is.
  claim before send(card, keyed, _) { card_up(old @stage) == card and keyed == cup }
  claim send.calls.size == Int(card_up(old @stage) is not none)

  // A save that fails, or finds that the file has changed, keeps its tray. Any other outcome leaves
  // it for the one that's waiting now, or with a panel, for the list. A key that comes after the
  // end brings the closing screen.
  claim every send returned outcome {
    match outcome {
      :recorded(Receipt { was_counted: true, next }) => @warning.is_empty()
        and if has_panel { @stage is :choosing(_) } else { is_waiting_for(@stage, next) }
      :recorded(Receipt { was_counted: false, next }) => not @warning.is_empty()
        and if has_panel and next is not none {
          @stage is :choosing(_) and not @has_someone_to_thank
        } else {
          is_waiting_for(@stage, next)
        }
      :file_changed | :save_failed(_) =>
        card_up(@stage) == card_up(old @stage) and not @warning.is_empty()
    }
  }

  claim if not send called { @stage == old @stage }

  // Until the closing screen, a panel keeps its list, where Enter has to wait again.
  claim if send called and has_panel and @stage is not :over {
    roll_of(@stage) is some(roll) and roll.quiet is not :passed
  }

  :serving(Tray { card, quiet: :passed }, _) = @stage else return
  match send(card, cup, submit) {
    :recorded(receipt) => match @stage.roll() {
      some(roll) => @return_to(roll, receipt)
      none => @serve_next(receipt)
    }
    :file_changed => @warning = "Not counted: the file has changed. Fetch the organizer."
    :save_failed(reason) =>
      @warning = "May not be saved: {reason}. Fetch the organizer, then key it again."
  }

  // The list waits even after a failed save, since that may be in the file, and Esc may follow it.
  @stage.roll()?.wait_again()
}

// Claims can't name a parameter's calls, so `submit` is called through this.
fn send(card: Card, cup: Cup, submit: fn(Card, Cup) -> Outcome) -> Outcome { submit(card, cup) }

fn Booth.serve_next(edit self, receipt: Receipt) {
  (@stage, @has_someone_to_thank) = (waiting_for(receipt.next), true)
  @warning = if receipt.was_counted {
    ""
  } else {
    "The last tray had been answered already, so that key wasn't counted."
  }
}

fn Booth.return_to(edit self, roll: Roll, receipt: Receipt) {
  @has_someone_to_thank = receipt.was_counted
  (@stage, @warning) = if receipt.was_counted {
    (:choosing(roll), "")
  } else if receipt.next is none {
    (:over, "The tasting had ended, so that key wasn't counted.")
  } else {
    (:choosing(roll), "That key wasn't counted: the tray had been answered or released.")
  }
}

fn Roll.wait_again(edit self) { @quiet = Quiet.begin() }

// Waiting for the quiet second.

// Call this when a tray couldn't be seen. It has to come up again before a key can answer it.
pub fn Booth.hide_tray(edit self) {
  claim match old @stage {
    :serving(tray, roll) => is_waiting_for(@stage, tray.card) and roll_of(@stage) == roll
    :choosing(_) | :over => @stage == old @stage
  }

  claim if card_up(old @stage) is not none { not @has_someone_to_thank }

  if @can_answer() { @has_someone_to_thank = false }
  if edit @stage is :serving(tray, _) { tray.quiet = Quiet.begin() }
}

// Call this for every key, before anything else is done with it.
pub fn Booth.note_key(edit self, is_up_or_down: Bool, has_unread_keys: Bool) {
  claim is_same_step(@stage, old @stage) and card_up(@stage) == card_up(old @stage)

  // The list's second may have run out since the last tick. A tray's lasts until it comes up.
  if edit @stage.roll() is some(roll) {
    if is_up_or_down { roll.quiet = :passed } else { roll.quiet.tick(has_unread_keys) }
  }

  @edit_waits((edit quiet) => quiet.restart())
}

// Brings up the next tray, or lets Enter choose a name, if the keys have been quiet for long
// enough. Returns whether a tray has just come up.
pub fn Booth.tick(edit self, has_unread_keys: Bool) -> Bool {
  claim is_same_step(@stage, old @stage)
  claim if card_up(old @stage) is some(card) { card_up(@stage) == card }
  claim result == (card_up(old @stage) is none and card_up(@stage) is not none)

  was_up = @can_answer()
  @edit_waits((edit quiet) => quiet.tick(has_unread_keys))
  @can_answer() and not was_up
}

pub fn Booth.needs_ticks(self) -> Bool {
  (@stage is :serving(tray, _) and tray.quiet is not :passed)
    or (@stage.roll() is some(roll) and roll.quiet is not :passed)
}

// A tray and its list each have a wait, since a small window prolongs only the tray's, and Up or
// Down ends only the list's.
fn Booth.edit_waits(edit self, change: fn(edit Quiet)) {
  if edit @stage is :serving(tray, _) { change(edit tray.quiet) }
  if edit @stage.roll() is some(roll) { change(edit roll.quiet) }
}

// The terms of the claims, which are kept apart from the code that they check.

pub spec fn card_up(stage: Stage) -> Card? {
  if stage is :serving(Tray { card, quiet: :passed }, _) { card } else { none }
}

spec fn is_waiting_for(stage: Stage, next: Card?) -> Bool {
  match stage {
    :choosing(_) => false
    :serving(tray, _) => next == tray.card and tray.quiet is not :passed
    :over => next is none
  }
}

spec fn roll_of(stage: Stage) -> Roll? {
  match stage {
    :choosing(roll) => roll
    :serving(_, taken_from) => taken_from
    :over => none
  }
}

// Whether two stages differ in nothing but their waits.
spec fn is_same_step(now: Stage, was: Stage) -> Bool {
  roll_of(now)?.names == roll_of(was)?.names
    and roll_of(now)?.selected == roll_of(was)?.selected
    and match was {
      :choosing(_) => now is :choosing(_)
      :serving(before, _) => now is :serving(tray, _) and tray.card == before.card
      :over => now is :over
    }
}
