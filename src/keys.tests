// What a terminal sends for the keys that aren't characters.

pub const up = "\x1b[A"
pub const down = "\x1b[B"
pub const right = "\x1b[C"
pub const left = "\x1b[D"
pub const page_up = "\x1b[5~"
pub const page_down = "\x1b[6~"
pub const home = "\x1b[H"
pub const end = "\x1b[F"
pub const ctrl_c = "\x03"

// Ctrl-U, which empties a form's field.
pub const clear = "\x15"

// The keys that go from the first cell to this phrase and take, by their numbers, and set its
// start.
pub fn start_keys(phrase: Int, take_number: Int, time: Str) -> Text {
  "{down.repeat(phrase - 1)}{right.repeat(take_number - 1)}s{clear}{time}\r"
}

pub const backing_of_92 = "c\t\t\t\t\t92\r"
