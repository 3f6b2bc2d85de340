// Defines, for the claims, what a passage's returns are and what it means to match them. The
// `figure` is the passage's pulses, and `others` is the rest of the cycle.
import ./matching { Outcome }
import ./passage { Passage }
import ./score { Pulse }

// From the pulse after the passage, round the cycle, to the pulse before it.
pub spec fn others_of(pulses: [Pulse], passage: Passage) -> [Pulse] {
  if passage.end > pulses.size { [] } else { pulses[passage.end..] + pulses[..passage.first] }
}

pub spec fn is_moved_by(keys: Int, from: Pulse, to: Pulse) -> Bool {
  if from is :note(model) { to is :note(note) and note.key == model.key + keys } else { to == from }
}

// **A return** has the figure's holds and rests, and all of its notes moved by the same interval.
pub spec fn is_return(figure: [Pulse], others: [Pulse], start: Int) -> Bool {
  0 <= start <= others.size - figure.size
    and (any i in 0..figure.size { figure[i] is :note(_) })
    and any keys in -9..=9 {
      every i in 0..figure.size { is_moved_by(keys, figure[i], others[start + i]) }
    }
}

// **The search** takes the first return, and goes on from just after it.
pub spec fn starts_from(figure: [Pulse], others: [Pulse], at: Int) -> [Int] {
  decreases others.size - at

  if figure.size == 0 or at + figure.size > others.size { return [] }
  if is_return(figure, others, at) {
    [at] + starts_from(figure, others, at + figure.size)
  } else {
    starts_from(figure, others, at + 1)
  }
}

pub spec fn is_in_the_way(model: Pulse, pulse: Pulse) -> Bool {
  model is :note(from) and pulse is :note(note) and note.is_pinned and note.lane != from.lane
}

pub spec fn is_blocked(figure: [Pulse], others: [Pulse], start: Int) -> Bool {
  0 <= start <= others.size - figure.size
    and any i in 0..figure.size { is_in_the_way(figure[i], others[start + i]) }
}

// A note takes its counterpart's lane, and is pinned if either was.
pub spec fn is_divided_like(model: Pulse, before: Pulse, after: Pulse) -> Bool {
  if model is :note(from) and before is :note(was) {
    after is :note(note)
      and note.key == was.key
      and note.lane == from.lane
      and note.is_pinned == (from.is_pinned or was.is_pinned)
  } else {
    after == before
  }
}

// **All or nothing.** The return is untouched if a pin is in the way, and else is wholly divided.
pub spec fn is_settled(figure: [Pulse], before: [Pulse], after: [Pulse], start: Int) -> Bool {
  0 <= start <= before.size - figure.size
    and after.size == before.size
    and every at in start..start + figure.size {
      if is_blocked(figure, before, start) {
        after[at] == before[at]
      } else {
        is_divided_like(figure[at - start], before[at], after[at])
      }
    }
}

// Each return is settled and counted, and nothing else has changed.
pub spec fn are_matched(
  figure: [Pulse],
  before: [Pulse],
  after: [Pulse],
  matched: Int,
  skipped: Int,
) -> Bool {
  starts = starts_from(figure, before, 0)
  after.size == before.size
    and (every start in starts { is_settled(figure, before, after, start) })
    and (every at in 0..before.size {
      after[at] == before[at] or any start in starts { start <= at < start + figure.size }
    })
    and skipped == starts.count(start => is_blocked(figure, before, start))
    and matched == starts.size - skipped
}

pub spec fn is_matched(
  passage: Passage,
  before: [Pulse],
  after: [Pulse],
  outcome: Outcome,
) -> Bool {
  if passage.end > before.size or after.size != before.size { return false }
  figure = before[passage.first..passage.end]
  after[passage.first..passage.end] == figure
    and are_matched(
      figure,
      others_of(before, passage),
      others_of(after, passage),
      outcome.matched,
      outcome.skipped,
    )
}

// **No harm.** The melody is the same, and so is every note that was pinned.
pub spec fn keeps_melody_and_pins(before: [Pulse], after: [Pulse]) -> Bool {
  after.size == before.size and every at in 0..before.size {
    after[at].sign() == before[at].sign()
      and (after[at] == before[at] or not before[at].is_pinned())
  }
}
