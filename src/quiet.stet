// The quiet second: a wait until the program has been reading keys for that long, and has had none.

// A word, or a key that's held or pressed twice, has no break this long, so it can't answer or take
// a tray that nobody meant to. It's longer than a keyboard's usual delay before it repeats.
pub const quiet_time = 1s

// How often the screen looks to see whether that time is up.
pub const tick_period = 100ms

// A longer gap between ticks means that the program stood still, and may have keys yet to read.
const max_tick_gap = 300ms

pub type Quiet = waiting(since: MonotonicTime, last_tick: MonotonicTime) | passed

// This reads the time itself, after any save, so that a slow disk can't use up the wait.
pub fn Quiet.begin() -> Quiet {
  now = Clock.monotonic()
  :waiting(now, now)
}

// Begins the wait again, unless it has passed.
pub fn Quiet.restart(edit self) {
  if self is :waiting(_, _) { self = Quiet.begin() }
}

// `has_unread_keys` means that there may be keys that the screen hasn't been given yet.
pub fn Quiet.tick(edit self, has_unread_keys: Bool) {
  :waiting(began, last_tick) = self else return
  now = Clock.monotonic()
  since = if now - last_tick > max_tick_gap or has_unread_keys { now } else { began }
  self = if now - since >= quiet_time { :passed } else { :waiting(since, now) }
}
