// What the tasting screen knows. It's given cards and nothing else of a comparison, so it has no
// tea or score to give away.
import ./trays { Card, Cup }

// The next tray waits until the cup keys have been left alone this long, so that a key that's held
// or pressed twice can't answer a tray that nobody has tasted. It's longer than a keyboard's usual
// delay before it repeats.
pub const quiet_time = 1s

// How often the screen looks to see whether that time is up.
pub const tick_period = 100ms

// A longer gap between ticks means that the program stood still, and may have keys yet to read.
const max_tick_gap = 300ms

// What became of an answer. `next` is the tray that's waiting now, or none if the tasting is over.
// A save that fails at its last step leaves the answer in the file, where it counts.
pub type Outcome = counted(next: Card?) | already_answered(next: Card?) | save_failed(reason: Text)

// A stretch of time in which the program has been reading keys, and has had none for a cup.
pub type Quiet { since: MonotonicTime, last_tick: MonotonicTime }

pub type Stage = tasting(Card) | between_trays(next: Card, Quiet) | over

pub type Booth {
  pub readonly stage: Stage,
  pub readonly warning: Text = "",
  // Whether the last tray to leave the screen was finished with, so that there's someone to thank.
  pub readonly has_served: Bool = false,
}

// The first tray waits like any other, since what was typed before the screen opened is still to be
// read.
pub fn Booth.new(waiting: Card?) -> Booth {
  claim is_waiting_for(result.stage, waiting)

  Booth { stage: waiting_for(waiting) }
}

// Handles a cup's key. `submit` records an answer.
pub fn Booth.key_cup(edit self, cup: Cup, submit: fn(Card, Cup) -> Outcome) {
  // The card that's being tasted is submitted, once. At any other stage, nothing is.
  claim before send(card, keyed, _) { old @stage == :tasting(card) and keyed == cup }
  claim send.calls.size == Int(old @stage is :tasting(_))

  // A save that fails keeps its tray. Any other outcome leaves it for the one that's waiting now.
  claim every send returned outcome {
    match outcome {
      :counted(next) => is_waiting_for(@stage, next) and @warning.is_empty()
      :already_answered(next) => is_waiting_for(@stage, next) and not @warning.is_empty()
      :save_failed(_) => @stage == old @stage and not @warning.is_empty()
    }
  }

  claim if old @stage is :between_trays(next, _) { is_waiting_for(@stage, next) }
  claim if old @stage is :over { @stage is :over }

  match @stage {
    :tasting(card) => @receive(send(card, cup, submit))
    :between_trays(next, _) => @stage = waiting_for(next)
    :over => {}
  }
}

// Claims can't name a parameter's calls, so `submit` is called through this.
fn send(card: Card, cup: Cup, submit: fn(Card, Cup) -> Outcome) -> Outcome { submit(card, cup) }

spec fn is_waiting_for(stage: Stage, next: Card?) -> Bool {
  match stage {
    :tasting(_) => false
    :between_trays(card, _) => next == card
    :over => next is none
  }
}

fn Booth.receive(edit self, outcome: Outcome) {
  match outcome {
    :counted(next) => {
      @warning = ""
      @move_on(next)
    }
    :already_answered(next) => {
      @warning = "The last tray had been answered already, so that key wasn't counted."
      @move_on(next)
    }
    :save_failed(reason) =>
      @warning = "May not be saved: {reason}. Fetch the organizer, then key it again."
  }
}

fn Booth.move_on(edit self, next: Card?) {
  @has_served = true
  @stage = waiting_for(next)
}

// The time is read here, after any save, so that a slow disk can't use up the quiet time.
fn waiting_for(next: Card?) -> Stage {
  card = next else return :over
  now = Clock.monotonic()
  :between_trays(card, Quiet { since: now, last_tick: now })
}

// Call this when a tray couldn't be seen. It has to come up again before a key can answer it.
pub fn Booth.hide_tray(edit self) {
  claim match old @stage {
    :tasting(card) => is_waiting_for(@stage, card) and not @has_served
    :between_trays(next, _) => is_waiting_for(@stage, next)
    :over => @stage is :over
  }

  match @stage {
    :tasting(card) => {
      @has_served = false
      @stage = waiting_for(card)
    }
    :between_trays(next, _) => @stage = waiting_for(next)
    :over => {}
  }
}

// Brings up the next tray, if the keys have been quiet for long enough.
pub fn Booth.tick(edit self) {
  claim match old @stage {
    :between_trays(next, _) => @stage == :tasting(next) or is_waiting_for(@stage, next)
    else => @stage == old @stage
  }

  :between_trays(next, quiet) = @stage else return
  now = Clock.monotonic()
  since = if now - quiet.last_tick > max_tick_gap { now } else { quiet.since }
  @stage = if now - since >= quiet_time {
    :tasting(next)
  } else {
    :between_trays(next, Quiet { since, last_tick: now })
  }
}
