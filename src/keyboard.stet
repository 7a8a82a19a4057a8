// Tells the screen whether a key was pressed in time to mean what it would mean now.
//
// term_ui reads no keys while the screen saves, or while the terminal's output is paused, and then
// gives them to it as if they were new. So they're read here first, into a backlog, and count as
// stale until the last has been handled.
import screen_io { ScreenIo }
import tasks

// Long enough to read the keys that are waiting, and too short to lose one that's pressed on
// purpose.
const gathering_time = 20ms

// When the key that's being handled was pressed. `before_tray` means before the terminal had taken
// the tray that's up, and has the time of the last such key.
pub type Timing = in_time | during_save | before_tray(last_key: MonotonicTime)

pub shared port Keyboard = Backlog {
  timing,
  is_behind,
  note_save,
  note_tray,
  needs_gathering,
  begin_gathering,
  add,
  end_gathering,
  next,
}

pub type Backlog {
  keys: List<u8> = [],
  key_timing: Timing = :in_time,
  is_gathering: Bool = false,
  // Whether every stale key has been read from the terminal.
  is_gathered: Bool = true,
}

pub fn Backlog.new() -> Backlog { Backlog {} }

fn Backlog.timing(self) -> Timing { @key_timing }

// Whether there may be keys that the screen hasn't been given yet.
fn Backlog.is_behind(self) -> Bool { @is_gathering or not @keys.is_empty() }

// Call this as a save begins.
fn Backlog.note_save(edit self) { (@key_timing, @is_gathered) = (:during_save, false) }

// Call this when the next frame will bring up a tray.
fn Backlog.note_tray(edit self) {
  (@key_timing, @is_gathered) = (:before_tray(Clock.monotonic()), false)
}

// A tray is always followed by a frame, but a save may change nothing on the screen.
fn Backlog.needs_gathering(self) -> Bool { @key_timing is :during_save and not @is_gathered }

fn Backlog.begin_gathering(edit self) { @is_gathering = true }

fn Backlog.add(edit self, keys: [u8]) {
  @keys.extend(keys)
  if @key_timing is :before_tray(_) { @key_timing = :before_tray(Clock.monotonic()) }
}

fn Backlog.end_gathering(edit self) {
  (@is_gathering, @is_gathered) = (false, true)

  // With the gap between them lost, Esc and then Q or Ctrl-C would be read as one key with Alt, and
  // wouldn't close the screen. So that Esc is spelled out, as in kitty's keyboard protocol.
  for closer in ["q", "Q", "\x03"] { @keys = @keys.replace("\x1b{closer}", "\x1b[27u{closer}") }
}

// term_ui asks for more keys only when it has handled all that it was given.
fn Backlog.next(edit self, max_bytes: Size) -> List<u8>? {
  if @keys.is_empty() {
    if @is_gathered { @key_timing = :in_time }
    return none
  }

  rest = @keys.split_off(min(max_bytes, @keys.size))
  replace(edit @keys, rest)
}

// Goes between term_ui and the terminal, and keeps `Keyboard` up to date.
pub data Watcher {}

pub Watcher is ScreenIo {
  forward size, palette, is_full_screen, hold, release, write, wait_for_resize, suspend

  // Keys are gathered until the terminal takes the text, and no later, so that a quick reply to it
  // is never taken for stale.
  fn draw(self, text: Str) -> ScreenIo.draw { gather_keys_during(() => ScreenIo.draw(text)) }

  fn read(self, max_bytes: Size) -> ScreenIo.read {
    // This read's time limit is that of the next timer, which may have passed.
    if Keyboard.needs_gathering() {
      tasks.uncanceled(1s, () => gather_keys_during(() => { _ = tasks.sleep(gathering_time) }))
    }

    if Keyboard.next(max_bytes) is some(keys) { :bytes(keys) } else { ScreenIo.read(max_bytes) }
  }
}

// Adds the keys that are waiting to the backlog, and any that come before `work` ends.
fn gather_keys_during<R: Any>(work: fn() -> R) -> R {
  Keyboard.begin_gathering()
  outcome = tasks.cancel_when(work, gather_keys)
  Keyboard.end_gathering()
  outcome
}

fn gather_keys() {
  loop {
    match ScreenIo.read(4096) {
      :bytes(keys) => Keyboard.add(keys)
      :canceled | :timed_out => return
      :closed | :malformed => break
    }
  }

  // Returning would cancel the work. The next read will find that the input has ended.
  _ = tasks.sleep(forever)
}
