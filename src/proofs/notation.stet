part of notation

proof fn starts_sectioned(words: [List<u8>], size: Int) {
  require 0 <= size <= words.size
  claim if is_sectioned(words) { is_sectioned(words[..size]) }

  if size < words.size { starts_sectioned(words[..words.size - 1], size) }
}

// So a part that makes no sense so far, or is already too long, can be refused at once.
proof fn readings_grow(words: [List<u8>], size: Int) {
  require 0 <= size <= words.size
  claim if reading_of(words) is some(whole) {
    reading_of(words[..size]) is some(start) and start.signs.size <= whole.signs.size
  }

  if size < words.size { readings_grow(words[..words.size - 1], size) }
}

// They differ at most in their pins.
spec fn have_same_lanes(first: [Pulse], second: [Pulse]) -> Bool {
  first.size == second.size and every at in 0..first.size {
    match (first[at], second[at]) {
      (:note(one), :note(other)) => one.key == other.key and one.lane == other.lane
      else => first[at] == second[at]
    }
  }
}

spec fn is_divided_by(pulses: [Pulse], melody: [Sign], polos: [Sign], sangsih: [Sign]) -> Bool {
  pulses.size == melody.size
    and (every at in 0..pulses.size { pulses[at].sign() == melody[at] })
    and parts.part(pulses, :polos) == polos
    and parts.part(pulses, :sangsih) == sangsih
}

proof fn same_parts(first: [Pulse], second: [Pulse]) {
  require have_same_lanes(first, second)
  claim parts.part(first, :polos) == parts.part(second, :polos)
  claim parts.part(first, :sangsih) == parts.part(second, :sangsih)

  same_part(first, second, :polos)
  same_part(first, second, :sangsih)
}

proof fn same_part(first: [Pulse], second: [Pulse], player: Player) {
  require have_same_lanes(first, second)

  spec one = parts.part(first, player)
  spec other = parts.part(second, player)
  claim one == other

  // They agree on a pulse that isn't a hold, and so on each one after it, round the cycle.
  if first.find_where(pulse => pulse != :hold) is some(start) {
    prove one[start] == other[start]
    prove every at in start..first.size { one[at] == other[at] }
    prove one[first.size - 1] == other[first.size - 1]
    prove every at in 0..first.size { one[at] == other[at] }
  } else {
    prove every pulse in second { pulse == :hold }
  }
}
