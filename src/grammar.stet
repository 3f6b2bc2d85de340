// What a file says to someone who reads it by its legend. This is all for claims, and is written
// apart from the reader and the writer, which are both held to it.
part of notation

// **The file holds the score:** its limits, its melody and its pins, and under each player's name,
// with the brackets written out, exactly that player's part.
pub spec fn holds(text: [u8], score: Score) -> Bool {
  words = page.words_of(page.without_mark(text))
  is_sectioned(words)
    and is_number(section(words, :strokes), score.limits.strokes)
    and is_number(section(words, :leap), score.limits.leap)
    and (section(words, :melody) is some(melody) and is_melody(melody, score.pulses))
    and (section(words, :polos) is some(polos)
      and played(polos) == parts.part(score.pulses, :polos))
    and (section(words, :sangsih) is some(sangsih)
      and played(sangsih) == parts.part(score.pulses, :sangsih))
    and (section(words, :pinned) is some(pinned) and are_pins(pinned, score.pulses))
}

// **No cut makes it another piece.** Whatever is lost from its end, it holds this score or none.
pub spec fn is_safe_to_cut(text: [u8], score: Score) -> Bool {
  every size in 0..=text.size {
    every other: Score {
      if holds(text[..size], other) { other == score }
    }
  }
}

spec fn heading_named(word: [u8]) -> Heading? {
  if word == "strokes:" { return :strokes }
  if word == "leap:" { return :leap }
  if word == "melody:" { return :melody }
  if word == "polos:" { return :polos }
  if word == "sangsih:" { return :sangsih }
  if word == "pinned:" { :pinned } else { none }
}

spec fn last_heading(words: [List<u8>]) -> Heading? {
  word = words.last() else return none
  heading_named(word) else last_heading(words[..words.size - 1])
}

// The words from a heading up to the next, or none if it isn't there.
spec fn section(words: [List<u8>], heading: Heading) -> List<List<u8>>? {
  claim if last_heading(words) == heading { result is not none }

  word = words.last() else return none
  before = section(words[..words.size - 1], heading)
  if last_heading(words) != heading { return before }
  if heading_named(word) is none { (before else []) + [word] } else { [] }
}

// It begins with a heading, and has none twice.
spec fn is_sectioned(words: [List<u8>]) -> Bool {
  word = words.last() else return true
  before = words[..words.size - 1]
  is_sectioned(before) and match heading_named(word) {
    some(heading) => section(before, heading) is none
    none => last_heading(before) is not none
  }
}

spec fn is_number(words: List<List<u8>>?, number: Int) -> Bool {
  words is some(found) and found.size == 1 and parsed_int(found[0]) == number
}

spec fn sign_named(word: [u8]) -> Sign? {
  if word == "-" { return :hold }
  if word == "." { return :rest }
  if word.parse_digits(10) is some(key) and 1 <= key <= 10 { :stroke(key) } else { none }
}

spec fn is_melody(words: [List<u8>], pulses: [Pulse]) -> Bool {
  words.size == pulses.size
    and every at in 0..words.size { sign_named(words[at]) == pulses[at].sign() }
}

// Each word is the number of a pinned pulse, counting from 1, and no pinned pulse is left out.
spec fn are_pins(words: [List<u8>], pulses: [Pulse]) -> Bool {
  (every word in words {
    parsed_int(word) is some(number) and 1 <= number <= pulses.size
  }) and every at in 0..pulses.size { pulses[at].is_pinned() == names_pulse(words, at) }
}

spec fn names_pulse(words: [List<u8>], at: Int) -> Bool {
  any word in words { parsed_int(word) == at + 1 }
}

// The signs that a player plays from the words of a part, or none if they make no sense.
spec fn played(words: [List<u8>]) -> List<Sign>? {
  if reading_of(words) is some(reading) and reading.cell_start is none {
    reading.signs
  } else {
    none
  }
}

// The signs so far, and where a bracket began if it's still open.
spec data Reading { signs: List<Sign>, cell_start: Int? }

spec fn reading_of(words: [List<u8>]) -> Reading? {
  word = words.last() else return Reading { signs: [], cell_start: none }
  reading_after(try reading_of(words[..words.size - 1]), try mark_named(word))
}

spec fn reading_after(before: Reading, mark: Mark) -> Reading? {
  if mark.opens and before.cell_start is not none { return none }
  cell_start = if mark.opens { some(before.signs.size) } else { before.cell_start }
  signs = before.signs + [mark.sign]
  times = mark.times else return Reading { signs, cell_start }
  start = try cell_start
  if not 0 <= start < signs.size { return none }
  Reading { signs: signs[..start] + cells.repeated(signs[start..], times), cell_start: none }
}

spec fn mark_named(word: [u8]) -> Mark? {
  opens = word.starts_with("[")
  (name, ending) = word[Int(opens)..].cut(']')
  sign = try sign_named(name)
  count = ending else return Mark { opens, sign }
  if count.starts_with("x") and count[1..].parse_digits(10) is some(times) and times >= 1 {
    Mark { opens, sign, times }
  } else {
    none
  }
}
