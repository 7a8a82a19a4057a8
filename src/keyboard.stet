// Tells the screen whether a key was pressed in time to mean what it would mean now.
//
// term_ui reads no keys while the screen saves, and then gives them to it as if they were new. So
// they're read here first, into a backlog, and count as stale until the last has been handled.
import screen_io { ScreenIo }
import tasks

// Long enough to read the keys that are waiting, and too short to lose one that's pressed on
// purpose.
const gathering_time = 20ms

// When the key that's being handled was pressed.
pub type Timing = in_time | during_save

pub shared port Keyboard = Backlog { timing, note_save, needs_gathering, add, end_gathering, next }

pub type Backlog {
  keys: List<u8> = [],
  key_timing: Timing = :in_time,
  // Whether every stale key has been read from the terminal.
  is_gathered: Bool = true,
}

pub fn Backlog.new() -> Backlog { Backlog {} }

fn Backlog.timing(self) -> Timing { @key_timing }

// Call this as a save begins.
fn Backlog.note_save(edit self) { (@key_timing, @is_gathered) = (:during_save, false) }

fn Backlog.needs_gathering(self) -> Bool { not @is_gathered }

fn Backlog.add(edit self, keys: [u8]) { @keys.extend(keys) }

fn Backlog.end_gathering(edit self) {
  @is_gathered = true

  // With the gap between them lost, Esc and then Q or Ctrl-C would be read as one key with Alt, and
  // wouldn't close the screen. So that Esc is spelled out, as in kitty's keyboard protocol.
  for closer in ["q", "Q", "\x03"] { @keys = @keys.replace("\x1b{closer}", "\x1b[27u{closer}") }
}

// term_ui asks for more keys only when it has handled all that it was given.
fn Backlog.next(edit self, max_bytes: Size) -> List<u8>? {
  if @keys.is_empty() {
    @key_timing = :in_time
    return none
  }

  rest = @keys.split_off(min(max_bytes, @keys.size))
  replace(edit @keys, rest)
}

// Goes between term_ui and the terminal, and keeps `Keyboard` up to date.
pub data Watcher {}

pub Watcher is ScreenIo {
  forward size, palette, is_full_screen, hold, release, write, wait_for_resize, suspend

  // Keys are gathered before the text is written, so a quick reply to it is never taken for stale.
  fn draw(self, text: Str) -> ScreenIo.draw { gather_keys_during(() => ScreenIo.draw(text)) }

  fn read(self, max_bytes: Size) -> ScreenIo.read {
    // There's no draw after a save that changes nothing on the screen. This read's time limit is
    // that of the next timer, which may have passed.
    if Keyboard.needs_gathering() {
      tasks.uncanceled(1s, () => gather_keys_during(() => { _ = tasks.sleep(gathering_time) }))
    }

    if Keyboard.next(max_bytes) is some(keys) { :bytes(keys) } else { ScreenIo.read(max_bytes) }
  }
}

// Adds the keys that are waiting to the backlog, and any that come before `work` ends.
fn gather_keys_during<R: Any>(work: fn() -> R) -> R {
  outcome = tasks.cancel_when(work, gather_keys)
  Keyboard.end_gathering()
  outcome
}

fn gather_keys() {
  loop {
    match ScreenIo.read(4096) {
      :bytes(keys) => Keyboard.add(keys)
      :canceled | :timed_out => return
      :closed | :malformed => break
    }
  }

  // Returning would cancel the work. The next read will find that the input has ended.
  _ = tasks.sleep(forever)
}
