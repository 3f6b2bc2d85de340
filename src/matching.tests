import random
import ./keystrokes { divide_figure, down, go_to, home, mark, up }
import ./samples { figure, pulses_of }
import ./score { Lane }
import ./sessions {
  app_after, marked_after, part_after, pins_after, pulses_after, rows_after, says_after,
}

// Matches the passage from `first` up to `end`.
fn matched(pulses: [Pulse], first: Size, end: Size) -> (List<Pulse>, Outcome) {
  var score = Score { pulses: copy pulses }
  outcome = match_returns(edit score, Passage { first, end })
  (score.pulses, outcome)
}

test "a return may be higher, lower or unmoved, and one that's already alike counts" {
  expect matched(pulses_of("4s 5b 9 10 1 2 4s 5b"), 0, 2)
    == (pulses_of("4s 5b 9s 10b 1s 2b 4s 5b"), Outcome { matched: 3 })
}

test "a hold isn't a rest, and a figure turned upside down isn't a return" {
  pulses = pulses_of("4s - 5s 4 . 5 . 4 - 3")
  expect matched(pulses, 0, 3) == (pulses, Outcome {})
}

test "a passage without notes has no returns, and nor has one of more than half the cycle" {
  expect matched(pulses_of(". - . - 3"), 0, 2).1 == Outcome {}
  expect matched(pulses_of("3s 3s 3s 3 3"), 0, each(3, 5)).1 == Outcome {}
}

test "the search goes on from just after a return that it skips" {
  expect matched(pulses_of("3s 3s 3p 3 3 3 3"), 0, 2)
    == (pulses_of("3s 3s 3p 3 3s 3s 3"), Outcome { matched: 1, skipped: 1, first_pin: 2 })
}

test "the first pin in the way is the first in the order of the search" {
  expect matched(pulses_of("3p 3s 3s 3b"), 1, 2).1.first_pin == 3
  expect matched(pulses_of("4p 3s 4s 3"), 1, 3).1 == Outcome { skipped: 1, first_pin: 0 }
}

// A slow model, from the composer's words. It steps round the cycle, and tries every interval.
fn matched_slowly(pulses: [Pulse], first: Size, end: Size) -> (List<Pulse>, Outcome) {
  var after = copy pulses, outcome = Outcome {}, start = end
  length = end - first
  has_notes = pulses[first..end].any(pulse => pulse is :note(_))
  while has_notes and start + length <= first + pulses.size {
    pairs = List.filled_by(length, i => (pulses[first + i], (start + i) % pulses.size))
    intervals = List.filled_by(19, i => i - 9)
    if not intervals.any(keys => pairs.all(((model, at)) => is_moved_by(keys, model, pulses[at]))) {
      start += 1
      continue
    }

    var tried = copy after, moved_pins = List<Size>()
    for (model, at) in pairs {
      if model is :note(from) and pulses[at] is :note(to) {
        tried[at] = :note(Note { ..from, key: to.key, is_pinned: from.is_pinned or to.is_pinned })
        if to.is_pinned and tried[at] != pulses[at] { moved_pins.push(at) }
      }
    }

    if moved_pins.is_empty() {
      after = tried
      outcome.matched += 1
    } else {
      outcome.skipped += 1
      outcome.first_pin = outcome.first_pin else moved_pins[0]
    }

    start += length
  }

  (after, outcome)
}

fn is_moved_by(keys: Int, from: Pulse, to: Pulse) -> Bool {
  match (from.sign(), to.sign()) {
    (:stroke(a), :stroke(b)) => a + keys == b
    (:hold, :hold) | (:rest, :rest) => true
    else => false
  }
}

// A few neighboring keys make returns common, and overlapping ones too.
test "every passage of a cycle is matched as the slow model matches it" (seed: u64) {
  var rng = random.new(seed)
  keys = 1 + rng.below(3)
  pulses: List<Pulse> = List.filled_by(1 + rng.below(16), _ => match rng.below(10) {
    0 => Pulse.hold
    1 => Pulse.rest
    else => Pulse.note(Note {
      key: 1 + rng.below(keys),
      lane: Lane.all[rng.below(3)],
      is_pinned: rng.below(4) == 0,
    })
  })

  for end in 1..=pulses.size {
    for first in 0..end {
      expect matched(pulses, first, end) == matched_slowly(pulses, first, end)
    }
  }
}

// The rest match by the keys, as the composer does.
const four_returns = "34535435567576574564654634535435"

test "m divides a figure wherever it returns, in one step" {
  keys = "{four_returns}{divide_figure}v{home}m"
  expect says_after(keys, "3 matched, 0 skipped") and says_after(keys, "Pulse 1 of 32")
  expect part_after(keys, :polos)
    == "3 4 . 3 . 4 3 . 5 6 . 5 . 6 5 . 4 5 . 4 . 5 4 . 3 4 . 3 . 4 3 ."
  expect pins_after(keys).size == 32 and marked_after(keys) is none
  expect pulses_after("{keys}u")
    == pulses_of("{figure} 5 6 7 5 7 6 5 7 4 5 6 4 6 5 4 6 3 4 5 3 5 4 3 5")
}

test "m skips a return in which a pinned note would move, and goes to that pin" {
  keys = "{four_returns}{go_to(11)}{up}{go_to(17)}{up}{divide_figure}v{home}m"
  expect says_after(keys, "2 matched, 1 skipped") and says_after(keys, "Pulse 11 of 32")
  expect pulses_after(keys)
    == pulses_of("{figure} 5 6 7p 5 7 6 5 7 4p 5b 6s 4p 6s 5b 4p 6s {figure}")
}

test "a return may cross the end of the cycle, and a note is pinned if either was" {
  keys = "6345.45{go_to(3)}b{go_to(4)}{down}p{go_to(6)}{up}{mark(2, 4)}m"
  expect says_after(keys, "1 matched, 0 skipped") and pins_after(keys) == [3, 6, 7]
  expect part_after(keys, :polos) == ". 3 4 . . 4 5"
  expect part_after(keys, :sangsih) == "6 . 4 5 . . 5"
}

test "returns don't overlap each other or the passage" {
  keys = "3333333{go_to(2)}{down}{mark(1, 2)}m"
  expect says_after(keys, "2 matched, 0 skipped") and pins_after(keys) == [2, 4, 6]
  expect part_after(keys, :sangsih) == ". 3 . 3 . 3 ."
}

test "a return has its holds and rests in the same places" {
  keys = "3-45.67-8{mark(1, 3)}{down}m"
  expect says_after(keys, "1 matched, 0 skipped")
  expect part_after(keys, :sangsih) == "3 - 4 . . . 7 - 8"
}

test "m asks for a passage, and drops the mark even if there's no return" {
  expect says_after("33m", "Mark a passage")
  expect says_after("3..vm", "0 matched, 0 skipped") and marked_after("3..vm") is none
  expect app_after("3..vm").cursor == 3
}

test "limits that a matching breaks are flagged" {
  keys = "12.89.{mark(1, 2)}{down}m"
  expect rows_after(keys, "Sangsih") == ["!1* 2* . !8* 9* ."]
}
