import random
import ./samples { pulses_of }
import ./score { Lane }

// Matches the passage from `first` up to `end`.
fn matched(pulses: [Pulse], first: Size, end: Size) -> (List<Pulse>, Outcome) {
  var score = Score { pulses: copy pulses }
  outcome = match_returns(edit score, Passage { first, end })
  (score.pulses, outcome)
}

test "a return may be higher, lower or unmoved, and one that's already alike counts" {
  expect matched(pulses_of("4s 5b 9 10 1 2 4s 5b"), 0, 2)
    == (pulses_of("4s 5b 9s 10b 1s 2b 4s 5b"), Outcome { matched: 3 })
}

test "a hold isn't a rest, and a figure turned upside down isn't a return" {
  pulses = pulses_of("4s - 5s 4 . 5 . 4 - 3")
  expect matched(pulses, 0, 3) == (pulses, Outcome {})
}

test "a passage without notes has no returns, and nor has one of more than half the cycle" {
  expect matched(pulses_of(". - . - 3"), 0, 2).1 == Outcome {}
  expect matched(pulses_of("3s 3s 3s 3 3"), 0, each(3, 5)).1 == Outcome {}
}

test "the search goes on from just after a return that it skips" {
  expect matched(pulses_of("3s 3s 3p 3 3 3 3"), 0, 2)
    == (pulses_of("3s 3s 3p 3 3s 3s 3"), Outcome { matched: 1, skipped: 1, first_pin: 2 })
}

test "the first pin in the way is the first in the order of the search" {
  expect matched(pulses_of("3p 3s 3s 3b"), 1, 2).1.first_pin == 3
  expect matched(pulses_of("4p 3s 4s 3"), 1, 3).1 == Outcome { skipped: 1, first_pin: 0 }
}

// A slow model, from the composer's words. It steps round the cycle, and tries every interval.
fn matched_slowly(pulses: [Pulse], first: Size, end: Size) -> (List<Pulse>, Outcome) {
  var after = copy pulses, outcome = Outcome {}, start = end
  length = end - first
  has_notes = pulses[first..end].any(pulse => pulse is :note(_))
  while has_notes and start + length <= first + pulses.size {
    pairs = List.filled_by(length, i => (pulses[first + i], (start + i) % pulses.size))
    intervals = List.filled_by(19, i => i - 9)
    if not intervals.any(keys => pairs.all(((model, at)) => is_moved_by(keys, model, pulses[at]))) {
      start += 1
      continue
    }

    var tried = copy after, moved_pins = List<Size>()
    for (model, at) in pairs {
      if model is :note(from) and pulses[at] is :note(to) {
        tried[at] = :note(Note { ..from, key: to.key, is_pinned: from.is_pinned or to.is_pinned })
        if to.is_pinned and tried[at] != pulses[at] { moved_pins.push(at) }
      }
    }

    if moved_pins.is_empty() {
      after = tried
      outcome.matched += 1
    } else {
      outcome.skipped += 1
      outcome.first_pin = outcome.first_pin else moved_pins[0]
    }

    start += length
  }

  (after, outcome)
}

fn is_moved_by(keys: Int, from: Pulse, to: Pulse) -> Bool {
  match (from.sign(), to.sign()) {
    (:stroke(a), :stroke(b)) => a + keys == b
    (:hold, :hold) | (:rest, :rest) => true
    else => false
  }
}

// A few neighboring keys make returns common, and overlapping ones too.
test "every passage of a cycle is matched as the slow model matches it" (seed: u64) {
  var rng = random.new(seed)
  keys = 1 + rng.below(3)
  pulses: List<Pulse> = List.filled_by(1 + rng.below(16), _ => match rng.below(10) {
    0 => Pulse.hold
    1 => Pulse.rest
    else => Pulse.note(Note {
      key: 1 + rng.below(keys),
      lane: Lane.all[rng.below(3)],
      is_pinned: rng.below(4) == 0,
    })
  })

  for end in 1..=pulses.size {
    for first in 0..end {
      expect matched(pulses, first, end) == matched_slowly(pulses, first, end)
    }
  }
}
