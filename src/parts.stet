// What each player does on each pulse. A part is always worked out from the score and never edited,
// so it can't drift away from the melody.
import ./cells { Cell }
import ./score { Key, Player, Pulse, Sign, plays }

pub data Part { player: Player, signs: List<Sign>, cells: List<Cell> }

pub fn Part.of(pulses: [Pulse], player: Player) -> Part {
  claim result.player == player and result.signs == part(pulses, player)
  claim cells.written_out(result.cells) == result.signs

  signs = part(pulses, player)
  Part { player, cells: cells.find(signs), signs }
}

// The pulse before `at` in a cycle of this size.
fn previous(at: Size, size: Size) -> Int {
  if at == 0 { size - 1 } else { at - 1 }
}

// A hold is written only for a player whose key is ringing. For the other, it's a rest.
spec fn is_written(sign: Sign, pulse: Pulse, player: Player, was_ringing: Bool) -> Bool {
  match pulse {
    :note(note) => sign == if plays(player, note.lane) { :stroke(note.key) } else { :rest }
    :hold => sign == if was_ringing { :hold } else { :rest }
    :rest => sign == :rest
  }
}

pub fn part(pulses: [Pulse], player: Player) -> List<Sign> {
  claim result.size == pulses.size
  claim every at in 0..pulses.size {
    is_written(result[at], pulses[at], player, result[previous(at, pulses.size)] != :rest)
  }

  // A cycle of nothing but holds has no note to ring on.
  claim if every pulse in pulses { pulse == :hold } {
    every sign in result { sign == :rest }
  }

  // A note at the end of the cycle can ring on into its start.
  final = pulses.find_last_where(pulse => pulse != :hold)
  rings_over = final is some(last) and pulses[last] is :note(note) and plays(player, note.lane)

  var signs = List<Sign>()
  for at, pulse in pulses {
    invariant every i in 0..at {
      is_written(
        signs[i],
        pulses[i],
        player,
        if i == 0 { rings_over } else { signs[i - 1] != :rest },
      )
    }

    invariant if at > (final else 0) { (signs[at - 1] != :rest) == rings_over }

    was_ringing = if at == 0 { rings_over } else { signs[at - 1] != :rest }
    signs.push(match pulse {
      :note(played) if plays(player, played.lane) => :stroke(played.key)
      :hold if was_ringing => :hold
      else => :rest
    })
  }

  signs
}

// **One melody.** On every pulse, the two parts add up to the melody.
pub proof fn parts_make_the_melody(pulses: [Pulse], at: Size) {
  require at < pulses.size

  spec polos = part(pulses, :polos)
  spec sangsih = part(pulses, :sangsih)
  spec before = previous(at, pulses.size)

  // Neither player does anything that isn't in the melody.
  claim polos[at] == pulses[at].sign() or polos[at] == :rest
  claim sangsih[at] == pulses[at].sign() or sangsih[at] == :rest

  // One of them does what's there, unless it's a hold that only lengthens a silence.
  claim polos[at] == pulses[at].sign()
    or sangsih[at] == pulses[at].sign()
    or (pulses[at] == :hold and polos[before] == :rest and sangsih[before] == :rest)
}

// **Lanes.** A note is struck by the players that it was given to, and by no other. This doesn't go
// by `plays`, as `part` and its claim both do.
pub proof fn notes_are_in_their_lanes(pulses: [Pulse], at: Size) {
  require at < pulses.size

  claim if pulses[at] is :note(note) {
    (part(pulses, :polos)[at] == :stroke(note.key)) == (note.lane != :sangsih)
      and (part(pulses, :sangsih)[at] == :stroke(note.key)) == (note.lane != :polos)
  }
}

// The key that's ringing during a pulse.
pub fn ringing_key(signs: [Sign], at: Size) -> Key? {
  require at < signs.size

  source =
    signs[..=at].last_where(sign => sign != :hold) else signs.last_where(sign => sign != :hold)
  if source is some(:stroke(key)) { key } else { none }
}

// The key to damp as a pulse begins. A bronze key rings until it's pinched, so even the partner's
// note or a rest is work for this player. A key that's struck again needs no damping.
pub fn damped_key(signs: [Sign], at: Size) -> Key? {
  require at < signs.size

  if signs[at] == :hold { return none }
  key = try ringing_key(signs, previous(at, signs.size))
  if signs[at] == :stroke(key) { none } else { key }
}
