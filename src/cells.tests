import ./samples { signs_of, text_of }

fn repeats_in(text: Str) -> List<(Text, Size)> {
  find(signs_of(text)).filter(cell => cell.times > 1).map(cell => (text_of(cell.signs), cell.times))
}

test repeats_in {
  ""                        => []
  "1 2 3 4"                 => []
  "1 1 1 2"                 => []
  ". . . . ."               => [(".", 5)]
  "3 . 3 . 3 . 3 ."         => [("3 .", 4)]
  "5 1 2 1 2 1 6"           => [("1 2", 2)]
  "1 2 1 2 3 1 2 1 2 3"     => [("1 2 1 2 3", 2)]
  "3 . 3 . 4 - 5 4 - 5 4 -" => [("3 .", 2), ("4 - 5", 2)]
}

// Tries every way to begin.
fn fewest_signs(signs: [Sign]) -> Int {
  if signs.is_empty() { return 0 }
  var fewest = 1 + fewest_signs(signs[1..])
  for end in 4..=signs.size {
    for length in 1..end {
      if end % length == 0 and signs[..end].chunks(length).all(chunk => chunk == signs[..length]) {
        fewest = min(fewest, length + fewest_signs(signs[end..]))
      }
    }
  }

  fewest
}

test "no bracketing of a short part leaves less to remember" {
  for size in 0..=11 {
    for bits in 0..1 << size {
      signs = List.filled_by(size, at => if (bits >> at) % 2 == 1 { Sign.stroke(1) } else { :rest })
      expect signs_to_remember(find(signs)) == fewest_signs(signs)
    }
  }
}
