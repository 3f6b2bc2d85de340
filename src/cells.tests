import random
import ./samples { signs_of, text_of }

fn repeats_in(text: Str) -> List<(Text, Size)> {
  find(signs_of(text)).filter(cell => cell.times > 1).map(cell => (text_of(cell.signs), cell.times))
}

test repeats_in {
  ""                        => []
  "1 2 3 4"                 => []
  "1 1 1 2"                 => []
  ". . . . ."               => [(".", 5)]
  "3 . 3 . 3 . 3 ."         => [("3 .", 4)]
  "5 1 2 1 2 1 6"           => [("1 2", 2)]
  "1 2 1 2 3 1 2 1 2 3"     => [("1 2 1 2 3", 2)]
  "3 . 3 . 4 - 5 4 - 5 4 -" => [("3 .", 2), ("4 - 5", 2)]
}

// Tries every way to begin.
fn fewest_signs(signs: [Sign]) -> Int {
  if signs.is_empty() { return 0 }
  var fewest = 1 + fewest_signs(signs[1..])
  for end in 4..=signs.size {
    for length in 1..end {
      if end % length == 0 and signs[..end].chunks(length).all(chunk => chunk == signs[..length]) {
        fewest = min(fewest, length + fewest_signs(signs[end..]))
      }
    }
  }

  fewest
}

test "no bracketing of a short part leaves less to remember" {
  for size in 0..=11 {
    for bits in 0..1 << size {
      signs = List.filled_by(size, at => if (bits >> at) % 2 == 1 { Sign.stroke(1) } else { :rest })
      expect signs_to_remember(find(signs)) == fewest_signs(signs)
    }
  }
}

const all_signs = "1 2 3 4 5 6 7 8 9 10 - ."

// The fewest signs, and then the fewest brackets. This tries every way to begin too, but keeps the
// answer for each ending, so it can take longer parts.
fn least_to_remember(signs: [Sign]) -> (Int, Int) {
  var least = List.filled(signs.size + 1, (0, 0))
  for start in reverse 0..signs.size {
    least[start] = (least[start + 1].0 + 1, least[start + 1].1)
    for end in start + 4..=signs.size {
      passage = signs[start..end]
      for length in 1..passage.size {
        if passage[..length].repeat(passage.size / length) == passage {
          least[start] = min(least[start], (least[end].0 + length, least[end].1 + 1))
        }
      }
    }
  }

  least[0]
}

fn expect_best_brackets(signs: [Sign]) {
  cells = find(signs)
  brackets = cells.filter(cell => cell.times > 1)
  expect (signs_to_remember(cells), brackets.size) == least_to_remember(signs)
  expect brackets.all(cell => cell.pulses() >= 4)
}

test "no sign is taken for another" {
  signs = signs_of(all_signs)
  for first in signs {
    for second in signs {
      for bits in 0..1 << 6 {
        expect_best_brackets(List.filled_by(6, at => if (bits >> at) % 2 == 1 {
          first
        } else {
          second
        }))
      }
    }
  }
}

// Repeating the latest signs again and again makes cells that overlap, and cells within cells.
test "no bracketing of a long part on any signs leaves less to remember" (seed: u64) {
  var rng = random.new(seed), choices = signs_of(all_signs), signs = List<Sign>()
  rng.shuffle(edit choices)
  variety = 1 + rng.below(choices.size)
  while signs.size < 32 {
    signs.push(choices[rng.below(variety)])
    signs += signs.last_items(rng.below(9)).repeat(rng.below(3))
  }

  expect_best_brackets(signs)
}
