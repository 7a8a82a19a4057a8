// For the tests that type at a screen and read it, with or without a terminal.
pub const up = "\x1b[A"
pub const down = "\x1b[B"

// Returns the screen's words, however they were wrapped and centered.
pub fn as_one_line(screen: Str) -> Text { screen.words().list().join(" ") }
