// Checks each part against the composer's limits. The cycle repeats for ever, so whatever comes
// before its first pulse is its end.
import ./parts
import ./score { Key, Limits, Player, Score, Sign }

// The sign at any time in the endless repetition of a cycle, even before time 0.
pub spec fn sign_at(signs: [Sign], time: Int) -> Sign { signs[time.floor_mod(signs.size)] }

// **Strokes.** The player strikes on this pulse, and on each of the `limit` pulses before it.
pub spec fn breaks_stroke_limit(signs: [Sign], at: Int, limit: Int) -> Bool {
  every time in at - limit..=at { sign_at(signs, time) is :stroke(_) }
}

// **Leaps.** The player strikes more than `limit` keys away from their last stroke, which can't be
// more than a cycle ago.
pub spec fn breaks_leap_limit(signs: [Sign], at: Int, limit: Int) -> Bool {
  signs[at] is :stroke(to) and any time in at - signs.size..at {
    sign_at(signs, time) is :stroke(from)
      and (to - from).abs() > limit
      and every between in time + 1..at { sign_at(signs, between) is not :stroke(_) }
  }
}

// Any earlier time has the same sign as one within the last cycle.
proof fn repeats(signs: [Sign], at: Int, time: Int) {
  require signs.size > 0
  claim sign_at(signs, time) == sign_at(signs, at - (at - time).floor_mod(signs.size))
}

// Looks back from `at`, by one cycle at most.
fn sign_before(signs: [Sign], at: Size, distance: Size) -> Sign {
  require at < signs.size, distance <= signs.size
  claim result == sign_at(signs, at - distance)

  signs[if distance <= at { at - distance } else { at - distance + signs.size }]
}

pub fn is_one_too_many(signs: [Sign], at: Size, limit: Size) -> Bool {
  require at < signs.size
  claim result == breaks_stroke_limit(signs, at, limit)

  // A player with no gap in a whole cycle never gets one.
  for distance in 0..min(limit + 1, signs.size) {
    invariant every time in at - distance + 1..=at { sign_at(signs, time) is :stroke(_) }

    if sign_before(signs, at, distance) is not :stroke(_) { return false }
  }

  prove every time in at - limit..=at { sign_at(signs, time) is :stroke(_) } by {
    repeats(signs, at, time)
  }

  true
}

pub data Leap { from: Key, to: Key }

pub fn Leap.keys(self) -> Size { (@to - @from).abs() }

// The leap that lands on this pulse, if it's wider than the limit.
pub fn wide_leap(signs: [Sign], at: Size, limit: Size) -> Leap? {
  require at < signs.size
  claim (result is not none) == breaks_leap_limit(signs, at, limit)

  // The keys that are named are those of this stroke and of the last.
  claim if result is some(leap) {
    signs[at] == :stroke(leap.to) and any time in at - signs.size..at {
      sign_at(signs, time) == :stroke(leap.from)
        and every between in time + 1..at { sign_at(signs, between) is not :stroke(_) }
    }
  }

  :stroke(to) = signs[at] else return none
  for distance in 1..signs.size + 1 {
    invariant every time in at - distance + 1..at { sign_at(signs, time) is not :stroke(_) }

    if sign_before(signs, at, distance) is :stroke(from) {
      leap = Leap { from, to }
      return if leap.keys() > limit { leap } else { none }
    }
  }

  none
}

pub fn is_flagged(signs: [Sign], at: Size, limits: Limits) -> Bool {
  require at < signs.size
  claim result
    == (breaks_stroke_limit(signs, at, limits.strokes) or breaks_leap_limit(signs, at, limits.leap))

  is_one_too_many(signs, at, limits.strokes) or wide_leap(signs, at, limits.leap) is not none
}

// The pulses on which either player breaks a limit, in order.
pub fn flagged_pulses(score: Score) -> List<Size> {
  claim every at in 0..score.pulses.size {
    result.has(at) == any player: Player {
      is_flagged(parts.part(score.pulses, player), at, score.limits)
    }
  }

  // Each is in the cycle and is listed once, so the list can be counted and stepped through.
  claim every at in result { at < score.pulses.size }
  claim every j in 0..result.size {
    every i in 0..j { result[i] < result[j] }
  }

  polos = parts.part(score.pulses, :polos)
  sangsih = parts.part(score.pulses, :sangsih)
  var flagged = List<Size>()
  for at in 0..score.pulses.size {
    if is_flagged(polos, at, score.limits) or is_flagged(sangsih, at, score.limits) {
      flagged.push(at)
    }
  }

  flagged
}
