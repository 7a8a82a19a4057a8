// For the tests that type at a screen and read it, with or without a terminal.
pub const up = "\x1b[A"
pub const down = "\x1b[B"

pub const file_has_changed = "Not counted: the file has changed. Fetch the organizer."

// Returns the screen's words, however they were wrapped and centered.
pub fn as_one_line(screen: Str) -> Text { screen.words().list().join(" ") }
