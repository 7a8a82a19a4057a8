// Tells the screen whether a key was pressed in time to mean what it would mean now.
// src/screen.stet explains what it does about that.
//
// term_ui reads no keys while the screen saves, or while the terminal's output is paused, and then
// gives them to it as if they were new. So they're read here first, into a backlog, and count as
// stale until the last has been handled.
import screen_io { ScreenIo }
import tasks

// Long enough to read the keys that are waiting, and too short to lose one that's pressed on
// purpose.
const gathering_time = 20ms

// When the key that's being handled was pressed.
pub type Timing = in_time | stale(Delay)

// What a stale key had to wait for: a save, or the terminal's taking the tray that's up now.
// `last_key` is when the last such key came, or when the tray was sent, if none has.
pub type Delay = save | tray(last_key: MonotonicTime)

// A delay takes the backlog through these in order, and back to the first. A frame with no delay
// before it goes from `caught_up` to `gathering(:in_time)`, and straight back.
type Phase =
  // Any keys in the backlog or the terminal were pressed in time.
  | caught_up
  // The terminal may have stale keys, which haven't been read yet.
  | unread(Delay)
  // Keys are being read into the backlog, as a frame is written or just after a save.
  | gathering(Timing)
  // Every stale key is in the backlog, or has been given to the screen.
  | replaying(Delay)

pub shared port Keyboard = Backlog {
  timing,
  is_behind,
  note_save,
  note_tray,
  needs_gathering,
  begin_gathering,
  add,
  end_gathering,
  next,
}

pub type Backlog { keys: List<u8> = [], phase: Phase = :caught_up }

pub fn Backlog.new() -> Backlog { Backlog {} }

fn Backlog.timing(self) -> Timing {
  match @phase {
    :caught_up => :in_time
    :unread(delay) | :replaying(delay) => :stale(delay)
    :gathering(timing) => timing
  }
}

// Whether there may be keys that the screen hasn't been given yet.
fn Backlog.is_behind(self) -> Bool { @phase is :gathering(_) or not @keys.is_empty() }

// Call this as a save begins.
fn Backlog.note_save(edit self) { @note_delay(:save) }

// Call this when the next frame will bring up a tray.
fn Backlog.note_tray(edit self) { @note_delay(:tray(Clock.monotonic())) }

fn Backlog.note_delay(edit self, delay: Delay) {
  @phase = if @phase is :gathering(_) { :gathering(:stale(delay)) } else { :unread(delay) }
}

// A tray is always followed by a frame, but a save may change nothing on the screen.
fn Backlog.needs_gathering(self) -> Bool { @phase is :unread(:save) }

fn Backlog.begin_gathering(edit self) { @phase = :gathering(@timing()) }

fn Backlog.add(edit self, keys: [u8]) {
  @keys.extend(keys)
  if @timing() is :stale(:tray(_)) { @note_delay(:tray(Clock.monotonic())) }
}

fn Backlog.end_gathering(edit self) {
  @phase = if @timing() is :stale(delay) { :replaying(delay) } else { :caught_up }

  // With the gap between them lost, Esc and then Q or Ctrl-C would be read as one key with Alt, and
  // wouldn't close the screen. So that Esc is spelled out, as in kitty's keyboard protocol.
  for closer in ["q", "Q", "\x03"] { @keys = @keys.replace("\x1b{closer}", "\x1b[27u{closer}") }
}

// term_ui asks for more keys only when it has handled all that it was given.
fn Backlog.next(edit self, max_bytes: Size) -> List<u8>? {
  if @keys.is_empty() {
    if @phase is :replaying(_) { @phase = :caught_up }
    return none
  }

  rest = @keys.split_off(min(max_bytes, @keys.size))
  replace(edit @keys, rest)
}

// Goes between term_ui and the terminal, and keeps `Keyboard` up to date.
pub data Watcher {}

pub Watcher is ScreenIo {
  forward size, palette, is_full_screen, hold, release, write, wait_for_resize, suspend

  // Keys are gathered until the terminal takes the text, and no later, so that a quick reply to it
  // is never taken for stale.
  fn draw(self, text: Str) -> ScreenIo.draw { gather_keys_during(() => ScreenIo.draw(text)) }

  fn read(self, max_bytes: Size) -> ScreenIo.read {
    // This read's time limit is that of the next timer, which may have passed.
    if Keyboard.needs_gathering() {
      tasks.uncanceled(1s, () => gather_keys_during(() => { _ = tasks.sleep(gathering_time) }))
    }

    if Keyboard.next(max_bytes) is some(keys) { :bytes(keys) } else { ScreenIo.read(max_bytes) }
  }
}

// Adds the keys that are waiting to the backlog, and any that come before `work` ends.
fn gather_keys_during<R: Any>(work: fn() -> R) -> R {
  Keyboard.begin_gathering()
  outcome = tasks.cancel_when(work, gather_keys)
  Keyboard.end_gathering()
  outcome
}

fn gather_keys() {
  loop {
    match ScreenIo.read(4096) {
      :bytes(keys) => Keyboard.add(keys)
      :canceled | :timed_out => return
      :closed | :malformed => break
    }
  }

  // Returning would cancel the work. The next read will find that the input has ended.
  _ = tasks.sleep(forever)
}
