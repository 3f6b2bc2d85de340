// A stretch of the cycle that the composer has marked, and the changes that she can make to it.
import ./score { Key, Lane, Note, Score }

// The pulses from `first` up to `end`. A passage doesn't cross the end of the cycle.
pub data Passage { first: Size, end: Size } where first < end

// The pulses from one to the other, in either direction, including both.
pub fn Passage.between(one: Size, other: Size) -> Passage {
  Passage { first: min(one, other), end: max(one, other) + 1 }
}

pub fn Passage.has(self, at: Int) -> Bool { @first <= at < @end }

// Gives all of its notes to a lane, and pins them there.
pub fn Passage.place(self, edit score: Score, lane: Lane) {
  require @end <= score.pulses.size

  for at in @first..@end { score.place(at, lane) }
}

// Pins all of its notes, or frees them if all were pinned.
pub fn Passage.toggle_pins(self, edit score: Score) {
  require @end <= score.pulses.size

  is_pinned = score.pulses[@first..@end].any(pulse => pulse is :note(note) and not note.is_pinned)
  for at in @first..@end {
    if score.pulses[at] is :note(note) { score.pulses[at] = :note(Note { ..note, is_pinned }) }
  }
}

pub table Direction | keys: Int {
  higher            | 1
  lower             | -1
}

// The note on this pulse is already on the last key in that direction.
pub data NoKey { at: Size, direction: Direction }

// Moves all of its notes by one key, or else fails at the first that can't move and moves none.
pub fn Passage.transpose(self, edit score: Score, direction: Direction) {
  require @end <= score.pulses.size

  var pulses = copy score.pulses
  for at in @first..@end {
    :note(note) = pulses[at] else continue
    key = Key.of(note.key + direction.keys) else fail NoKey { at, direction }
    pulses[at] = :note(Note { ..note, key })
  }

  score.pulses = pulses
}
