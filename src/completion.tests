import random
import ./parts
import ./samples { pulses_of, text_of }
import ./score { LeapLimit, Limits, Player, StrokeLimit }

fn divide(text: Str, strokes: StrokeLimit, leap: LeapLimit) -> List<Text> {
  divided = completed(Score { pulses: pulses_of(text), limits: Limits { strokes, leap } })
  Player.all.map(player => text_of(parts.part(divided.pulses, player)))
}

test "the players take turns, with polos on the strong pulses" {
  expect divide("5 4 5 4", 2, 3) == ["5 . 5 .", ". 4 . 4"]
  expect divide("1 2 3 4 3 2", 1, 3) == ["1 . 3 . 3 .", ". 2 . 4 . 2"]
}

test "a pin turns the whole pattern round" {
  expect divide("5 4 5s 4", 2, 3) == [". 4 . 4", "5 . 5 ."]
}

test "a note goes to both players only if it has to bridge a leap" {
  expect divide("1p 1s 2 3p 3s 2", 2, 2) == ["1 . 2 3 . .", ". 1 . . 3 2"]
  expect divide("1p 1s 2 3p 3s 2", 2, 1) == ["1 . 2 3 . 2", ". 1 2 . 3 2"]
}

test "it says how far it got if nothing fits" {
  expect divide(". 1 5 9 1", 2, 3) fails :stuck_at(3)
  expect divide("1p 1p 1p 1", 2, 3) fails :stuck_at(2)
}

test "a division that fits once through but can't repeat is refused" {
  expect divide("1 2 3", 1, 9) fails :cannot_repeat
  expect divide("1p 3p 5p .", 3, 2) fails :cannot_repeat
  expect divide("1", 50, 9) fails :cannot_repeat
}

test "silence is already divided" {
  expect divide("", 1, 0) == ["", ""] and divide(". -", 1, 0) == [". .", ". ."]
}

// Tries every division, and returns the fewest doubled notes among those that fit.
fn fewest_doublings(score: Score, from: Size = 0) -> Int? {
  if from == score.pulses.size {
    return if limits.flagged_pulses(score).is_empty() { doublings(score) } else { none }
  }

  if score.pulses[from] is not :note(_) or score.pulses[from].is_pinned() {
    return fewest_doublings(score, from + 1)
  }

  Lane.all
    .filter_map(lane => {
      var tried = copy score
      tried.place(from, lane)
      fewest_doublings(tried, from + 1)
    })
    .min()
}

fn doublings(score: Score) -> Int {
  score.pulses.count(pulse => pulse is :note(note) and note.lane is :both)
}

fn agrees_with_trying_all(score: Score) -> Bool {
  found: Int? = doublings(completed(score)) catch _ { none }
  found == fewest_doublings(score)
}

const small_pulses = ["1", "2", "3", "1p", "2b", "3s", "."]

test "every cycle of up to four pulses is divided if it can be" {
  set_time_limit(120s)
  choices = pulses_of(small_pulses.join(" "))
  for size in 1..=4 {
    for code in 0..choices.size.pow(size) {
      pulses = List.filled_by(size, at => choices[code / choices.size.pow(at) % choices.size])
      for (strokes, leap) in [(1, 0), (1, 1), (2, 0), (2, 1), (3, 1)] {
        expect agrees_with_trying_all(Score { pulses, limits: Limits { strokes, leap } })
      }
    }
  }
}

// Narrow keys and few pins make the close calls common.
test "a longer cycle is divided if it can be" (seed: u64) {
  var rng = random.new(seed)
  choices = pulses_of("1 2 3 4 5 2 3 4 2 3 4 2p 3s 4p 3b 5s . -")
  pulses = List.filled_by(5 + rng.below(4), _ => choices[rng.below(choices.size)])
  limits = Limits { strokes: 1 + rng.below(4), leap: 1 + rng.below(2) }
  expect agrees_with_trying_all(Score { pulses, limits })
}

test "completing twice moves nothing more" (score: Score) {
  once = completed(score) catch _ { return }
  expect completed(once) == once
}
