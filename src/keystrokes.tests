// What a terminal sends for the keys that the tests press.
pub const left = "\x1b[D"
pub const right = "\x1b[C"
pub const up = "\x1b[A"
pub const down = "\x1b[B"
pub const home = "\x1b[H"
pub const end = "\x1b[F"
pub const page_up = "\x1b[5~"
pub const page_down = "\x1b[6~"
pub const insert = "\x1b[2~"
pub const backspace = "\x7f"
pub const delete = "\x1b[3~"
pub const escape = "\x1b"
pub const ctrl_c = "\x03"
pub const ctrl_z = "\x1a"

// The keys that move the cursor to a pulse, and that mark some. They count from 1.
pub fn go_to(pulse: Size) -> Text { "{home}{right.repeat(pulse - 1)}" }

pub fn mark(first: Size, last: Size) -> Text { "{go_to(first)}v{right.repeat(last - first)}" }

// The first divides the figure 34535435 at the start of the cycle, and the second types it too.
pub const divide_figure =
  "{home}{up}{right}b{right}{down}{right}{up}{right}{down}{right}b{right}{up}{right}{down}"

pub const figure_keys = "34535435{divide_figure}"

// This repeats the figure three times, once at another pitch.
pub const repeats_keys = "{figure_keys}{home}v{end}yPPhhP"
