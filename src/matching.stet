// Finds where a passage returns, at any pitch, and divides those returns as the passage is divided.
import ./passage { Passage }
import ./score { Note, Pulse, Score }

// A return is skipped if a pin is in the way. `first_pin` is the first such pulse that was found.
pub data Outcome { matched: Size = 0, skipped: Size = 0, first_pin: Size? = none }

pub fn match_returns(edit score: Score, passage: Passage) -> Outcome {
  require passage.end <= score.pulses.size

  figure = score.pulses[passage.first..passage.end]

  // The rest of the cycle is laid out in the order of the search, so that no return is split.
  var others = score.pulses[passage.end..] + score.pulses[..passage.first]
  wraps_at = score.pulses.size - passage.end

  outcome = divide_returns(figure, edit others)
  score.pulses = others[wraps_at..] + figure + others[..wraps_at]

  pin = outcome.first_pin else return outcome
  Outcome { ..outcome, first_pin: if pin < wraps_at { passage.end + pin } else { pin - wraps_at } }
}

// Here `first_pin` is a place in `others`.
fn divide_returns(figure: [Pulse], edit others: List<Pulse>) -> Outcome {
  var outcome = Outcome {}
  for start in find_returns(figure, others) {
    end = start + figure.size
    if pin_in_the_way(figure, others[start..end]) is some(at) {
      outcome.skipped += 1
      if outcome.first_pin is none { outcome.first_pin = start + at }
    } else {
      outcome.matched += 1
      divide_like(figure, edit others[start..end])
    }
  }

  outcome
}

// Where each return starts. They're in order, and don't overlap.
fn find_returns(figure: [Pulse], others: [Pulse]) -> List<Size> {
  var starts = List<Size>(), at = 0
  while at + figure.size <= others.size {
    if is_return(figure, others[at..at + figure.size]) {
      starts.push(at)
      at += figure.size
    } else {
      at += 1
    }
  }

  starts
}

// A figure without notes has no returns.
fn is_return(figure: [Pulse], stretch: [Pulse]) -> Bool {
  require stretch.size == figure.size

  var interval: Int? = none
  for at, pulse in figure {
    if (pulse, stretch[at]) is (:note(from), :note(to)) {
      if interval is some(keys) and keys != to.key - from.key { return false }
      interval = to.key - from.key
    } else if pulse != stretch[at] {
      return false
    }
  }

  interval is not none
}

// The first pinned note that isn't in its counterpart's lane.
fn pin_in_the_way(figure: [Pulse], stretch: [Pulse]) -> Size? {
  require stretch.size == figure.size

  for at, pulse in figure {
    (:note(model), :note(note)) = (pulse, stretch[at]) else continue
    if note.is_pinned and note.lane != model.lane { return at }
  }

  none
}

fn divide_like(figure: [Pulse], edit stretch: [Pulse]) {
  require stretch.size == figure.size

  for at, pulse in figure {
    (:note(model), :note(note)) = (pulse, stretch[at]) else continue
    is_pinned = note.is_pinned or model.is_pinned
    stretch[at] = :note(Note { key: note.key, lane: model.lane, is_pinned })
  }
}
