import ./samples { pulses_of, rotated, signs_of, text_of }

fn both_parts(text: Str) -> List<Text> {
  Player.all.map(player => text_of(part(pulses_of(text), player)))
}

test both_parts {
  "3p 4b 5s ."  => ["3 4 . .", ". 4 5 ."]
  "3p - 5s - -" => ["3 - . . .", ". . 5 - -"]
  "- 3p 5s -"   => [". 3 . .", "- . 5 -"]
  "3b . -"      => ["3 . .", "3 . ."]
  "- -"         => [". .", ". ."]
  ""            => ["", ""]
}

fn damping(text: Str) -> List<Key?> {
  signs = signs_of(text)
  List.filled_by(signs.size, at => damped_key(signs, at))
}

test damping {
  "3 4 . ." => [none, 3, 4, none]
  "3 3 - ." => [none, none, none, 3]
  "- . 3 4" => [none, 4, none, 3]
  ". 3 -"   => [3, none, none]
  "3"       => [none]
}

test "the parts don't depend on where the cycle starts" (pulses: List<Pulse>, offset: u8) {
  for player in Player.all {
    expect part(rotated(pulses, offset), player) == rotated(part(pulses, player), offset)
  }
}

test "players who strike and damp as shown sound only the melody" (pulses: List<Pulse>) {
  parts = Player.all.map(player => part(pulses, player))
  var ringing = [Set<Key>(), Set<Key>()], melody = Set<Key>()

  // The first time round only sets the keys ringing.
  for time in 0..2 * pulses.size {
    at = time % pulses.size
    if pulses[at] != :hold { melody = Set() }
    if pulses[at] is :note(note) { melody.add(note.key) }
    for player, signs in parts {
      if damped_key(signs, at) is some(key) { _ = ringing[player].swap_remove(key) }
      if signs[at] is :stroke(key) { ringing[player].add(key) }
    }

    if time >= pulses.size { expect ringing[0].union(ringing[1]) == melody }
  }
}
