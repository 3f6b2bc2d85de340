// Writes scores and parts briefly, for the tests.
import ./score { Lane, Note, Pulse, Sign }

// Reads words such as "3p 4b 5s 6 - .". A letter pins the note to polos, both or sangsih.
pub fn pulses_of(text: Str) -> List<Pulse> { text.words().map(word => pulse_of(word)) }

fn pulse_of(word: Str) -> Pulse {
  if word == "-" { return :hold }
  if word == "." { return :rest }
  key = word.trim_chars(ascii_set("psb")).to_int() else panic("a sample has a bad key")
  lane =
    Lane.all.first_where(each => word.ends_with(each.name[..1])) else return :note(Note { key })
  :note(Note { key, lane, is_pinned: true })
}

pub fn signs_of(text: Str) -> List<Sign> { pulses_of(text).map(pulse => pulse.sign()) }

pub fn text_of(signs: [Sign]) -> Text { signs.map(sign => sign.text()).join(" ") }

// The same cycle, begun `offset` pulses later.
pub fn rotated<T: Copy + Owned>(cycle: [T], offset: Size) -> List<T> {
  List.filled_by(cycle.size, at => cycle[(at + offset) % cycle.size])
}

// The figure 34535435, as `figure_keys` divides it.
pub const figure = "3p 4b 5s 3p 5s 4b 3p 5s"

// Practice sheets, as the composer wrote them out.
pub const figure_sheet = """
  Two Players, One Melody: practice sheet
  Strokes in a row: 2. Widest leap: 3. Within the limits.

              ╷1              ╷5
    repeat
    damp         x3  x4      x3      x4  x3
   Polos      3   4   .   3   .   4   3   .
   Melody     3   4   5   3   5   4   3   5   ↺
   Sangsih    .   4   5   .   5   4   .   5
    damp     x5      x4  x5      x5  x4
    repeat

  """

pub const repeats_sheet = """
  Two Players, One Melody: practice sheet
  Strokes in a row: 2. Widest leap: 3. Within the limits.

              ╷1              ╷5              ╷9              ╷13
    repeat  ╭×2─────────────────────────────┬──────────────────────────────╮
    damp         x3  x4      x3      x4  x3      x3  x4      x3      x4  x3
   Polos      3   4   .   3   .   4   3   .   3   4   .   3   .   4   3   .
   Melody     3   4   5   3   5   4   3   5   3   4   5   3   5   4   3   5
   Sangsih    .   4   5   .   5   4   .   5   .   4   5   .   5   4   .   5
    damp     x5      x4  x5      x5  x4      x5      x4  x5      x5  x4
    repeat  ╰×2─────────────────────────────┴──────────────────────────────╯

              ╷17             ╷21             ╷25             ╷29
    repeat
    damp         x5  x6      x5      x6  x5      x3  x4      x3      x4  x3
   Polos      5   6   .   5   .   6   5   .   3   4   .   3   .   4   3   .
   Melody     5   6   7   5   7   6   5   7   3   4   5   3   5   4   3   5   ↺
   Sangsih    .   6   7   .   7   6   .   7   .   4   5   .   5   4   .   5
    damp     x5      x6  x7      x7  x6      x7      x4  x5      x5  x4
    repeat

  """

pub const flagged_sheet = """
  Two Players, One Melody: practice sheet
  Strokes in a row: 4. Widest leap: 1. 3 pulses flagged.

              ╷1
    repeat
    damp     x5  x3  x4
   Polos     !3  !4  !5
   Melody     3   4   5   ↺
   Sangsih    .   .   .
    damp
    repeat

  """

pub const tenth_key_sheet = """
  Two Players, One Melody: practice sheet
  Strokes in a row: 2. Widest leap: 3. Within the limits.

              ╷1
    repeat
    damp             x3
   Polos      3   -   .   .
   Melody     3   -  10   .   ↺
   Sangsih    .   .  10   .
    damp                x10
    repeat

  """
