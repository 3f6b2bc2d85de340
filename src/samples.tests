// Writes scores and parts briefly, for the tests.
import ./score { Lane, Note, Pulse, Sign }

// Reads words such as "3p 4b 5s 6 - .". A letter pins the note to polos, both or sangsih.
pub fn pulses_of(text: Str) -> List<Pulse> { text.words().map(word => pulse_of(word)) }

fn pulse_of(word: Str) -> Pulse {
  if word == "-" { return :hold }
  if word == "." { return :rest }
  key = word.trim_chars(ascii_set("psb")).to_int() else panic("a sample has a bad key")
  lane =
    Lane.all.first_where(each => word.ends_with(each.name[..1])) else return :note(Note { key })
  :note(Note { key, lane, is_pinned: true })
}

pub fn signs_of(text: Str) -> List<Sign> { pulses_of(text).map(pulse => pulse.sign()) }

pub fn text_of(signs: [Sign]) -> Text { signs.map(sign => sign.text()).join(" ") }

// The same cycle, begun `offset` pulses later.
pub fn rotated<T: Copy + Owned>(cycle: [T], offset: Size) -> List<T> {
  List.filled_by(cycle.size, at => cycle[(at + offset) % cycle.size])
}
