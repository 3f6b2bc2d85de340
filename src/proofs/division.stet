// Ties looking back round the cycle, as the flags do, to reading it from the start.
part of division

spec fn is_part(signs: [Sign], pulses: [Pulse], player: Player) -> Bool {
  signs.size == pulses.size and every at in 0..signs.size {
    struck(pulses[at], player) == if signs[at] is :stroke(key) { some(key) } else { none }
  }
}

// Where the player last strikes, or -1.
spec fn last_stroke(pulses: [Pulse], player: Player) -> Int {
  claim -1 <= result < pulses.size
  claim every at in result + 1..pulses.size { struck(pulses[at], player) is none }
  claim result < 0 or struck(pulses[result], player) is not none
  claim last_key(pulses, player) == if result < 0 { none } else { struck(pulses[result], player) }

  last = pulses.last() else return -1
  if struck(last, player) is none {
    last_stroke(pulses[..pulses.size - 1], player)
  } else {
    pulses.size - 1
  }
}

// Where the player first strikes, or the end.
spec fn first_stroke(pulses: [Pulse], player: Player) -> Int {
  claim 0 <= result <= pulses.size
  claim every at in 0..result { struck(pulses[at], player) is none }
  claim result == pulses.size or struck(pulses[result], player) is not none
  claim first_key(pulses, player)
    == if result == pulses.size { none } else { struck(pulses[result], player) }

  last = pulses.last() else return 0
  before = first_stroke(pulses[..pulses.size - 1], player)
  if before == pulses.size - 1 and struck(last, player) is none { before + 1 } else { before }
}

proof fn wraps_once(signs: [Sign], time: Int) {
  require -signs.size <= time < signs.size
  claim limits.sign_at(signs, time) == signs[if time < 0 { time + signs.size } else { time }]
}

proof fn run_at(signs: [Sign], pulses: [Pulse], player: Player, at: Int, limit: Int) {
  require is_part(signs, pulses, player), 0 <= at < pulses.size, limit >= 1

  spec run = closing_run(pulses[..at], player)
  spec carried = closing_run(pulses, player)
  claim limits.breaks_stroke_limit(signs, at, limit)
    == (struck(pulses[at], player) is not none
      and (run >= limit or (run == at and (carried == pulses.size or carried + run >= limit))))

  wraps_once(signs, at)
  wraps_once(signs, at - run - 1)
  if carried < pulses.size { wraps_once(signs, -carried - 1) }
}

proof fn leap_at(signs: [Sign], pulses: [Pulse], player: Player, at: Int, limit: Int) {
  require is_part(signs, pulses, player), 0 <= at < pulses.size, limit >= 0

  spec from = last_key(pulses[..at], player) else last_key(pulses, player)
  claim limits.breaks_leap_limit(signs, at, limit)
    == (distance(from, struck(pulses[at], player)) > limit)

  if struck(pulses[at], player) is not none {
    spec earlier = last_stroke(pulses[..at], player)
    spec latest = if earlier >= 0 { earlier } else { last_stroke(pulses, player) - pulses.size }
    wraps_once(signs, latest)
  }
}

proof fn player_fits_unless_flagged(
  signs: [Sign],
  pulses: [Pulse],
  player: Player,
  allowed: Limits,
) {
  require is_part(signs, pulses, player)

  spec is_unflagged = every at in 0..pulses.size {
    not limits.breaks_stroke_limit(signs, at, allowed.strokes)
      and not limits.breaks_leap_limit(signs, at, allowed.leap)
  }

  spec plays_through = every at in 0..pulses.size {
    can_play(pulses[..at], pulses[at], player, allowed)
  }

  claim is_unflagged == (plays_through and can_repeat(pulses, player, allowed))

  spec first = first_stroke(pulses, player)
  spec opening = opening_run(pulses, player)
  if is_unflagged {
    prove every at in 0..pulses.size { can_play(pulses[..at], pulses[at], player, allowed) } by {
      run_at(signs, pulses, player, at, allowed.strokes)
      leap_at(signs, pulses, player, at, allowed.leap)
    }

    // The first stroke shows the leap back to the start, and the last of the opening run shows the
    // run.
    if first < pulses.size {
      leap_at(signs, pulses, player, first, allowed.leap)
      prove last_stroke(pulses[..first], player) < 0
      run_at(signs, pulses, player, max(opening - 1, 0), allowed.strokes)
      run_at(signs, pulses, player, pulses.size - 1, allowed.strokes)
      prove can_repeat(pulses, player, allowed)
    }
  } else if plays_through and can_repeat(pulses, player, allowed) {
    // The other way round, neither kind of flag is raised.
    prove every at in 0..pulses.size {
      not limits.breaks_stroke_limit(signs, at, allowed.strokes)
    } by {
      run_at(signs, pulses, player, at, allowed.strokes)
    }

    prove every at in 0..pulses.size { not limits.breaks_leap_limit(signs, at, allowed.leap) } by {
      leap_at(signs, pulses, player, at, allowed.leap)
      prove last_stroke(pulses[..at], player) >= 0 or at <= first
    }
  }
}
