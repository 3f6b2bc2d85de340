// A stretch of the cycle that the composer has marked, and the changes that she can make to it.
import ./score { Key, Lane, Note, Pulse, Score }

// The pulses from `first` up to `end`. A passage doesn't cross the end of the cycle.
pub data Passage { first: Size, end: Size } where first < end

// The pulses from one to the other, in either direction, including both.
pub fn Passage.between(one: Size, other: Size) -> Passage {
  Passage { first: min(one, other), end: max(one, other) + 1 }
}

pub fn Passage.has(self, at: Int) -> Bool { @first <= at < @end }

// Nothing differs but the passage's notes.
pub spec fn Passage.keeps_the_rest(self, before: Score, after: Score) -> Bool {
  after.limits == before.limits
    and after.pulses.size == before.pulses.size
    and every at in 0..before.pulses.size {
      (@first <= at < @end and before.pulses[at] is :note(_))
        or after.pulses[at] == before.pulses[at]
    }
}

pub spec fn Passage.is_placed(self, before: Score, after: Score, lane: Lane) -> Bool {
  @end <= before.pulses.size and @keeps_the_rest(before, after) and every at in @first..@end {
    if before.pulses[at] is :note(was) {
      after.pulses[at] == :note(Note { key: was.key, lane, is_pinned: true })
    }
  }
}

// Gives all of its notes to a lane, and pins them there.
pub fn Passage.place(self, edit score: Score, lane: Lane) {
  require @end <= score.pulses.size
  claim @is_placed(old score, score, lane)

  for at in @first..@end { score.place(at, lane) }
}

pub spec fn Passage.has_toggled_pins(self, before: Score, after: Score) -> Bool {
  if @end > before.pulses.size { return false }
  were_all_pinned = every at in @first..@end {
    if before.pulses[at] is :note(was) { was.is_pinned }
  }

  @keeps_the_rest(before, after) and every at in @first..@end {
    if before.pulses[at] is :note(was) {
      after.pulses[at] == :note(Note { ..was, is_pinned: not were_all_pinned })
    }
  }
}

// Pins all of its notes, or frees them if all were pinned.
pub fn Passage.toggle_pins(self, edit score: Score) {
  require @end <= score.pulses.size
  claim @has_toggled_pins(old score, score)

  is_pinned = score.pulses[@first..@end].any(pulse => pulse is :note(note) and not note.is_pinned)
  for at in @first..@end {
    if score.pulses[at] is :note(note) { score.pulses[at] = :note(Note { ..note, is_pinned }) }
  }
}

pub table Direction | keys: Int {
  higher            | 1
  lower             | -1
}

// The note on this pulse is already on the last key in that direction.
pub data NoKey { at: Size, direction: Direction }

pub spec fn Passage.is_transposed(self, before: Score, after: Score, direction: Direction) -> Bool {
  @end <= before.pulses.size and @keeps_the_rest(before, after) and every at in @first..@end {
    if before.pulses[at] is :note(was) {
      after.pulses[at] is :note(note)
        and note.key == (if direction is :higher { was.key + 1 } else { was.key - 1 })
        and note.lane == was.lane
        and note.is_pinned == was.is_pinned
    }
  }
}

spec fn is_on_last_key(pulse: Pulse, direction: Direction) -> Bool {
  pulse is :note(note) and note.key == if direction is :higher { 10 } else { 1 }
}

pub spec fn Passage.is_stopped_by(self, score: Score, reason: NoKey) -> Bool {
  @first <= reason.at < @end <= score.pulses.size
    and is_on_last_key(score.pulses[reason.at], reason.direction)
    and every at in @first..reason.at { not is_on_last_key(score.pulses[at], reason.direction) }
}

// Moves all of its notes by one key, or else fails at the first that can't move and moves none.
pub fn Passage.transpose(self, edit score: Score, direction: Direction) {
  require @end <= score.pulses.size
  claim if succeeds { @is_transposed(old score, score, direction) }
  claim if fails reason {
    score == old score and reason.direction == direction and @is_stopped_by(score, reason)
  }

  var pulses = copy score.pulses
  for at in @first..@end {
    :note(note) = pulses[at] else continue
    key = Key.of(note.key + direction.keys) else fail NoKey { at, direction }
    pulses[at] = :note(Note { ..note, key })
  }

  score.pulses = pulses
}
