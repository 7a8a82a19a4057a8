// What the tasting screen knows. It's given cards and a panel's names, and nothing else of a
// comparison, so it has no tea or score to give away.
import ./panel { Names, TasterName }
import ./rota { Offer, Refusal }
import ./trays { Card, Cup, Receipt }

// The next tray waits until all keys have been left alone this long, so that a word, or a key
// that's held or pressed twice, can't answer or take a tray that nobody meant to. It's longer than
// a keyboard's usual delay before it repeats.
pub const quiet_time = 1s

// How often the screen looks to see whether that time is up.
pub const tick_period = 100ms

// A longer gap between ticks means that the program stood still, and may have keys yet to read.
const max_tick_gap = 300ms

// What became of an answer. A save that fails at its last step leaves the answer in the file, where
// it counts.
pub type Outcome = recorded(Receipt) | file_changed | save_failed(reason: Text)

// What came of choosing a name.
pub type Reply = offered(Offer) | save_failed(reason: Text)

// A stretch of time in which the program has been reading keys, and has had none.
pub type Quiet { since: MonotonicTime, last_tick: MonotonicTime }

fn Quiet.begin() -> Quiet {
  now = Clock.monotonic()
  Quiet { since: now, last_tick: now }
}

// Returns none once the quiet time is up. `has_unread_keys` means that some may be on their way.
fn Quiet.after_tick(self, has_unread_keys: Bool) -> Quiet? {
  now = Clock.monotonic()
  since = if now - @last_tick > max_tick_gap or has_unread_keys { now } else { @since }
  if now - since >= quiet_time { none } else { Quiet { since, last_tick: now } }
}

// Only a panel's screen is ever `choosing`, which is its list of names.
pub type Stage = choosing | tasting(Card) | between_trays(next: Card, Quiet) | over

pub type Booth {
  pub readonly stage: Stage,
  pub readonly warning: Text = "",
  // Whether the last tray to leave the screen was finished with, so that there's someone to thank.
  pub readonly has_served: Bool = false,
  // The panel, if there is one, and the place in it of the name that's picked out.
  pub readonly names: Names? = none,
  pub readonly selected: Size = 0,
  // While there's one of these, Enter chooses no name. It begins as a panel's screen opens and at
  // each answer, even one whose save fails, since that may be in the file and Esc may follow it.
  pub readonly list_wait: Quiet? = none,
}

// The first tray waits like any other, since what was typed before the screen opened is still to be
// read.
pub fn Booth.new(waiting: Card?) -> Booth {
  claim is_waiting_for(result.stage, waiting) and result.names is none

  Booth { stage: waiting_for(waiting) }
}

pub fn Booth.for_panel(names: Names) -> Booth {
  claim result.stage is :choosing and result.names == names and result.list_wait is not none

  Booth { stage: :choosing, names, list_wait: Quiet.begin() }
}

// Picks out a name on the list. What was said to the last taster isn't meant for this one.
pub fn Booth.select(edit self, place: Size) {
  claim @stage == old @stage and @selected == place

  if place != @selected { (@selected, @warning, @has_served) = (place, "", false) }
}

pub fn Booth.can_choose(self) -> Bool { @stage is :choosing and @list_wait is none }

// Asks for a tray for the name that's picked out. `request` hands one out.
pub fn Booth.choose(edit self, request: fn(TasterName) -> Reply) {
  claim before ask(taster, _) {
    old @stage is :choosing
      and old @list_wait is none
      and (old @names)?.get(old @selected) == taster
  }

  claim ask.calls.size <= 1
  claim if not ask called { @stage == old @stage }

  // The only tray that can come up is the one that was handed out, after the quiet time.
  claim every ask returned reply {
    match reply {
      :offered(:tray(card)) => is_waiting_for(@stage, card)
      :offered(:over) => @stage is :over
      :offered(:refused(_)) | :save_failed(_) => @stage is :choosing and not @warning.is_empty()
    }
  }

  if not @can_choose() { return }
  taster = @names?.get(@selected) else panic("the list picks out one of its names")
  (@warning, @has_served) = ("", false)
  match ask(taster, request) {
    :offered(:tray(card)) => @stage = waiting_for(card)
    :offered(:over) => @stage = :over
    :offered(:refused(reason)) => @warning = explanation(reason)
    :save_failed(reason) => @warning = "Can't take a tray: {reason}. Fetch the organizer."
  }
}

// Claims can't name a parameter's calls, so `request` is called through this.
fn ask(taster: TasterName, request: fn(TasterName) -> Reply) -> Reply { request(taster) }

table explanation(reason: Refusal) -> Str {
  :had_share    => "You have had your share of the trays."
  :none_free    => "No tray is free just now."
  :not_on_panel => "That name isn't on the panel any more. Fetch the organizer."
}

// Whether there's a tray on the screen, or coming up, that can be left for a list of names.
pub fn Booth.can_go_back(self) -> Bool {
  @names is not none and @stage is :tasting(_) | :between_trays(_, _)
}

// Returns to the list. Nothing is saved, so the tray stays held.
pub fn Booth.go_back(edit self) {
  require @can_go_back()
  claim @stage is :choosing

  (@stage, @warning) = (:choosing, "")
}

// Call this for every key, before anything else is done with it.
pub fn Booth.note_key(edit self, is_up_or_down: Bool, has_unread_keys: Bool) {
  claim match old @stage {
    :between_trays(next, _) => is_waiting_for(@stage, next)
    else => @stage == old @stage
  }

  if @stage is :between_trays(next, _) { @stage = waiting_for(next) }

  // The list's second may have run out since the last tick.
  is_list_waiting = @list_wait?.after_tick(has_unread_keys) is not none
  @list_wait = if is_list_waiting and not is_up_or_down { Quiet.begin() } else { none }
}

pub fn Booth.can_answer(self) -> Bool { @stage is :tasting(_) }

// Handles a cup's key. `submit` records an answer.
pub fn Booth.key_cup(edit self, cup: Cup, submit: fn(Card, Cup) -> Outcome) {
  // The card that's being tasted is submitted, once. At any other stage, nothing is.
  claim before send(card, keyed, _) { old @stage == :tasting(card) and keyed == cup }
  claim send.calls.size == Int(old @stage is :tasting(_))

  // A save that fails, or finds that the file has changed, keeps its tray. Any other outcome leaves
  // it for the one that's waiting now, or with a panel, for the list. A key that comes after the
  // end brings the closing screen.
  claim every send returned outcome {
    match outcome {
      :recorded(Receipt { was_counted: true, next }) => @warning.is_empty()
        and if @names is none { is_waiting_for(@stage, next) } else { @stage is :choosing }
      :recorded(Receipt { was_counted: false, next }) => not @warning.is_empty()
        and if @names is none or next is none {
          is_waiting_for(@stage, next)
        } else {
          @stage is :choosing and not @has_served
        }
      :file_changed | :save_failed(_) => @stage == old @stage and not @warning.is_empty()
    }
  }

  claim if old @stage is not :tasting(_) { @stage == old @stage }
  claim if send called and @names is not none { @list_wait is not none }

  :tasting(card) = @stage else return
  @receive(send(card, cup, submit))
  if @names is not none { @list_wait = Quiet.begin() }
}

// Claims can't name a parameter's calls, so `submit` is called through this.
fn send(card: Card, cup: Cup, submit: fn(Card, Cup) -> Outcome) -> Outcome { submit(card, cup) }

spec fn is_waiting_for(stage: Stage, next: Card?) -> Bool {
  match stage {
    :choosing | :tasting(_) => false
    :between_trays(card, _) => next == card
    :over => next is none
  }
}

fn Booth.receive(edit self, outcome: Outcome) {
  match outcome {
    :recorded(Receipt { was_counted: true, .. }) if @names is not none =>
      (@stage, @warning, @has_served) = (:choosing, "", true)
    :recorded(Receipt { was_counted: true, next }) => {
      @warning = ""
      @move_on(next)
    }
    :recorded(Receipt { next: some(_), .. }) if @names is not none => {
      @warning = "That key wasn't counted: the tray had been answered or released."
      (@stage, @has_served) = (:choosing, false)
    }
    :recorded(_) if @names is not none => {
      @warning = "The tasting had ended, so that key wasn't counted."
      @stage = :over
    }
    :recorded(Receipt { next, .. }) => {
      @warning = "The last tray had been answered already, so that key wasn't counted."
      @move_on(next)
    }
    :file_changed => @warning = "Not counted: the file has changed. Fetch the organizer."
    :save_failed(reason) =>
      @warning = "May not be saved: {reason}. Fetch the organizer, then key it again."
  }
}

fn Booth.move_on(edit self, next: Card?) {
  @has_served = true
  @stage = waiting_for(next)
}

// The time is read here, after any save, so that a slow disk can't use up the quiet time.
fn waiting_for(next: Card?) -> Stage {
  card = next else return :over
  :between_trays(card, Quiet.begin())
}

// Call this when a tray couldn't be seen. It has to come up again before a key can answer it.
pub fn Booth.hide_tray(edit self) {
  claim match old @stage {
    :tasting(card) => is_waiting_for(@stage, card) and not @has_served
    :between_trays(next, _) => is_waiting_for(@stage, next)
    :choosing | :over => @stage == old @stage
  }

  match @stage {
    :tasting(card) => {
      @has_served = false
      @stage = waiting_for(card)
    }
    :between_trays(next, _) => @stage = waiting_for(next)
    :choosing | :over => {}
  }
}

pub fn Booth.needs_ticks(self) -> Bool { @stage is :between_trays(_, _) or @list_wait is not none }

// Brings up the next tray, or lets Enter choose a name, if the keys have been quiet for long
// enough. Returns whether a tray has just come up.
pub fn Booth.tick(edit self, has_unread_keys: Bool) -> Bool {
  claim match old @stage {
    :between_trays(next, _) => @stage == :tasting(next) or is_waiting_for(@stage, next)
    else => @stage == old @stage
  }

  @list_wait = @list_wait?.after_tick(has_unread_keys)
  :between_trays(next, quiet) = @stage else return false
  if quiet.after_tick(has_unread_keys) is some(longer) {
    @stage = :between_trays(next, longer)
  } else {
    @stage = :tasting(next)
  }

  @stage is :tasting(_)
}
