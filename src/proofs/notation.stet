part of notation

proof fn starts_sectioned(words: [List<u8>], size: Int) {
  require 0 <= size <= words.size
  claim if is_sectioned(words) { is_sectioned(words[..size]) }

  if size < words.size { starts_sectioned(words[..words.size - 1], size) }
}

// So a part that makes no sense so far, or is already too long, can be refused at once.
proof fn readings_grow(words: [List<u8>], size: Int) {
  require 0 <= size <= words.size
  claim if reading_of(words) is some(whole) {
    reading_of(words[..size]) is some(start)
      and start.signs.size + words.size - size <= whole.signs.size
  }

  if size < words.size { readings_grow(words[..words.size - 1], size) }
}

// They differ at most in their pins.
spec fn have_same_lanes(first: [Pulse], second: [Pulse]) -> Bool {
  first.size == second.size and every at in 0..first.size {
    match (first[at], second[at]) {
      (:note(one), :note(other)) => one.key == other.key and one.lane == other.lane
      else => first[at] == second[at]
    }
  }
}

spec fn is_divided_by(pulses: [Pulse], melody: [Sign], polos: [Sign], sangsih: [Sign]) -> Bool {
  pulses.size == melody.size
    and (every at in 0..pulses.size { pulses[at].sign() == melody[at] })
    and parts.part(pulses, :polos) == polos
    and parts.part(pulses, :sangsih) == sangsih
}

proof fn same_parts(first: [Pulse], second: [Pulse]) {
  require have_same_lanes(first, second)
  claim parts.part(first, :polos) == parts.part(second, :polos)
  claim parts.part(first, :sangsih) == parts.part(second, :sangsih)

  // The reason is the same for each player.
  same_part(first, second, :polos)
  same_part(first, second, :sangsih)
}

proof fn same_part(first: [Pulse], second: [Pulse], player: Player) {
  require have_same_lanes(first, second)

  spec one = parts.part(first, player)
  spec other = parts.part(second, player)
  claim one == other

  // They agree on a pulse that isn't a hold, and so on each one after it, round the cycle.
  if first.find_where(pulse => pulse != :hold) is some(start) {
    prove one[start] == other[start]
    prove every at in start..first.size { one[at] == other[at] }
    prove one[first.size - 1] == other[first.size - 1]
    prove every at in 0..first.size { one[at] == other[at] }
  } else {
    prove every pulse in second { pulse == :hold }
  }
}

// It's read back as one word, which isn't a heading.
spec fn is_plain(word: [u8]) -> Bool { page.is_word(word) and not word.has(':') }

spec fn are_plain(words: [List<u8>]) -> Bool {
  every word in words { is_plain(word) }
}

proof fn number_is_plain(number: Int) {
  require 0 <= number <= Int.max_value()

  spec digits = signed_decimal(number)
  claim digits.size > 0 and every byte in digits { '0' <= byte <= '9' }
  claim parsed_int(digits) == number and digits.parse_digits(10) == number
}

// If the heading is new, `after` has this section as well as those of `before`.
spec fn gains_section(
  before: [List<u8>],
  after: [List<u8>],
  heading: Heading,
  body: [List<u8>],
) -> Bool {
  if not is_sectioned(before) or section(before, heading) is not none { return true }
  is_sectioned(after) and every each: Heading {
    section(after, each) == if each == heading { some(body) } else { section(before, each) }
  }
}

proof fn section_is_added(before: [List<u8>], label: [u8], heading: Heading, body: [List<u8>]) {
  require heading_named(label) == heading, are_plain(body)

  spec after = before + [label] + body
  claim gains_section(before, after, heading, body) and last_heading(after) == heading
  claim if has_colons_only_in_headings(before) { has_colons_only_in_headings(after) }

  if body.last() is some(last) {
    section_is_added(before, label, heading, body[..body.size - 1])
  }
}

spec fn spells_cell(words: [List<u8>], cell: Cell) -> Bool {
  words.size == cell.signs.size
    and cell.times >= 1
    and every at in 0..words.size { mark_named(words[at]) == Mark.within(cell, at) }
}

proof fn cell_is_played(before: [List<u8>], words: [List<u8>], cell: Cell) {
  require spells_cell(words, cell), words.size >= 1, played(before) is not none

  spec signs = played(before) else []
  claim played(before + words) == signs + cells.repeated(cell.signs, cell.times)

  cell_is_begun(before, words, cell, words.size - 1)
  prove (before + words)[..before.size + words.size - 1] == before + words[..words.size - 1]
  prove mark_named(words[words.size - 1]) == Mark.within(cell, words.size - 1)
  prove (signs + cell.signs)[signs.size..] == cell.signs
}

proof fn cell_is_begun(before: [List<u8>], words: [List<u8>], cell: Cell, count: Int) {
  require spells_cell(words, cell), 0 <= count < words.size, played(before) is not none

  spec signs = played(before) else []
  claim reading_of(before + words[..count]) is some(reading)
    and reading.signs == signs + cell.signs[..count]
    and reading.cell_start == if cell.times > 1 and count > 0 { some(signs.size) } else { none }

  if count > 0 { cell_is_begun(before, words, cell, count - 1) }
}
