// Finds where a passage returns, at any pitch, and divides those returns as the passage is divided.
import ./passage { Passage }
import ./returns
import ./score { Note, Pulse, Score }

// A return is skipped if a pin is in the way. `first_pin` is the first such pulse that was found.
pub data Outcome { matched: Size = 0, skipped: Size = 0, first_pin: Size? = none }

pub fn match_returns(edit score: Score, passage: Passage) -> Outcome {
  require passage.end <= score.pulses.size
  claim score.limits == old score.limits
  claim returns.keeps_melody_and_pins(old score.pulses, score.pulses)
  claim returns.is_matched(passage, old score.pulses, score.pulses, result)
  claim if result.first_pin is some(at) {
    at < score.pulses.size and (old score.pulses)[at].is_pinned()
  }

  claim (result.first_pin is none) == (result.skipped == 0)

  figure = score.pulses[passage.first..passage.end]

  // The rest of the cycle is laid out in the order of the search, so that no return is split.
  var others = score.pulses[passage.end..] + score.pulses[..passage.first]
  wraps_at = score.pulses.size - passage.end

  outcome = divide_returns(figure, edit others)
  score.pulses = others[wraps_at..] + figure + others[..wraps_at]

  pin = outcome.first_pin else return outcome
  Outcome { ..outcome, first_pin: if pin < wraps_at { passage.end + pin } else { pin - wraps_at } }
}

// Here `first_pin` is a place in `others`.
fn divide_returns(figure: [Pulse], edit others: List<Pulse>) -> Outcome {
  require figure.size > 0
  claim returns.keeps_melody_and_pins(old others, others)
  claim returns.are_matched(figure, old others, others, result.matched, result.skipped)
  claim if result.first_pin is some(at) { at < others.size and (old others)[at].is_pinned() }
  claim (result.first_pin is none) == (result.skipped == 0)

  spec before = others
  starts = find_returns(figure, others)
  var outcome = Outcome {}
  for done, start in starts {
    // Returns don't overlap, so one that's done stays done, and the later ones are still untouched.
    invariant every i in 0..done { returns.is_settled(figure, before, others, starts[i]) }
    invariant every at in 0..before.size {
      others[at] == before[at] or any i in 0..done { starts[i] <= at < starts[i] + figure.size }
    }

    invariant outcome.matched + outcome.skipped == done

    end = start + figure.size
    if pin_in_the_way(figure, others[start..end]) is some(at) {
      outcome.skipped += 1
      if outcome.first_pin is none { outcome.first_pin = start + at }
    } else {
      outcome.matched += 1
      divide_like(figure, edit others[start..end])
    }
  }

  outcome
}

// Where each return starts. They're in order, and don't overlap.
fn find_returns(figure: [Pulse], others: [Pulse]) -> List<Size> {
  require figure.size > 0
  claim result == returns.starts_from(figure, others, 0)
  claim every start in result { start + figure.size <= others.size }
  claim every j in 0..result.size {
    every i in 0..j { result[i] + figure.size <= result[j] }
  }

  var starts = List<Size>(), at = 0
  while at + figure.size <= others.size {
    if is_return(figure, others, at) {
      starts.push(at)
      at += figure.size
    } else {
      at += 1
    }
  }

  starts
}

// A figure without notes has no returns.
fn is_return(figure: [Pulse], others: [Pulse], start: Size) -> Bool {
  require start + figure.size <= others.size
  claim result == returns.is_return(figure, others, start)

  var interval: Int? = none
  for at, pulse in figure {
    invariant (interval is not none) == any i in 0..at { figure[i] is :note(_) }
    invariant every i in 0..at {
      returns.is_moved_by(interval else 0, figure[i], others[start + i])
    }

    if (pulse, others[start + at]) is (:note(from), :note(to)) {
      if interval is some(keys) and keys != to.key - from.key { return false }
      interval = to.key - from.key
    } else if pulse != others[start + at] {
      return false
    }
  }

  interval is not none
}

// The first pinned note that isn't in its counterpart's lane.
fn pin_in_the_way(figure: [Pulse], stretch: [Pulse]) -> Size? {
  require stretch.size == figure.size
  claim if result is some(at) {
    at < figure.size and returns.is_in_the_way(figure[at], stretch[at])
  }

  claim every i in 0..(result else figure.size) { not returns.is_in_the_way(figure[i], stretch[i]) }

  for at, pulse in figure {
    (:note(model), :note(note)) = (pulse, stretch[at]) else continue
    if note.is_pinned and note.lane != model.lane { return at }
  }

  none
}

fn divide_like(figure: [Pulse], edit stretch: [Pulse]) {
  require stretch.size == figure.size
  claim every i in 0..figure.size {
    returns.is_divided_like(figure[i], (old stretch)[i], stretch[i])
  }

  for at, pulse in figure {
    (:note(model), :note(note)) = (pulse, stretch[at]) else continue
    is_pinned = note.is_pinned or model.is_pinned
    stretch[at] = :note(Note { key: note.key, lane: model.lane, is_pinned })
  }
}
