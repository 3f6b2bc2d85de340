// What it means for a division to fit, said one pulse at a time, as the search meets it. This is
// all for claims, and none of it is built into the program.
//
// Here a division is a list of pulses with their lanes. It may be just the start of a cycle.
part proofs/division

import ./limits
import ./parts
import ./score { Key, Lane, Limits, Note, Player, Pulse, Score, Sign, plays }

// **Pins.** All that completion may change about a pulse is the lane of a note that isn't pinned.
pub spec fn is_respected(before: Pulse, after: Pulse) -> Bool {
  after.sign() == before.sign()
    and after.is_pinned() == before.is_pinned()
    and (not before.is_pinned() or after == before)
}

// The pulse, if it's given to this lane. A pinned note stays where it is.
pub spec fn in_lane(pulse: Pulse, lane: Lane) -> Pulse {
  if pulse is :note(note) and not note.is_pinned { :note(Note { ..note, lane }) } else { pulse }
}

// The first pulses, one for each of the lanes.
pub spec fn with_lanes(pulses: [Pulse], lanes: [Lane]) -> [Pulse] {
  claim result.size == lanes.size
  claim every at in 0..min(lanes.size, pulses.size) { result[at] == in_lane(pulses[at], lanes[at]) }

  lane = lanes.last() else return []
  with_lanes(pulses, lanes[..lanes.size - 1])
    + [in_lane(pulses.get(lanes.size - 1) else :rest, lane)]
}

pub spec fn struck(pulse: Pulse, player: Player) -> Key? {
  if pulse is :note(note) and plays(player, note.lane) { note.key } else { none }
}

pub spec fn first_key(pulses: [Pulse], player: Player) -> Key? {
  decreases pulses.size

  last = pulses.last() else return none
  first_key(pulses[..pulses.size - 1], player) else struck(last, player)
}

pub spec fn last_key(pulses: [Pulse], player: Player) -> Key? {
  claim (result is none) == (first_key(pulses, player) is none)

  last = pulses.last() else return none
  struck(last, player) else last_key(pulses[..pulses.size - 1], player)
}

// The player's strokes in a row at the end.
pub spec fn closing_run(pulses: [Pulse], player: Player) -> Int {
  claim 0 <= result <= pulses.size
  claim every at in pulses.size - result..pulses.size { struck(pulses[at], player) is not none }
  claim result == pulses.size or struck(pulses[pulses.size - result - 1], player) is none

  last = pulses.last() else return 0
  if struck(last, player) is none { 0 } else { closing_run(pulses[..pulses.size - 1], player) + 1 }
}

// The same at the start.
pub spec fn opening_run(pulses: [Pulse], player: Player) -> Int {
  claim 0 <= result <= pulses.size
  claim every at in 0..result { struck(pulses[at], player) is not none }
  claim result == pulses.size or struck(pulses[result], player) is none

  last = pulses.last() else return 0
  before = opening_run(pulses[..pulses.size - 1], player)
  if before == pulses.size - 1 and struck(last, player) is not none { before + 1 } else { before }
}

// The keys from one stroke to the next, or 0 if either is missing.
pub spec fn distance(from: Key?, to: Key?) -> Int {
  if from is some(start) and to is some(end) { (end - start).abs() } else { 0 }
}

// The player can go on from `before` to `pulse`.
pub spec fn can_play(before: [Pulse], pulse: Pulse, player: Player, limits: Limits) -> Bool {
  struck(pulse, player) is none
    or (closing_run(before, player) < limits.strokes
      and distance(last_key(before, player), struck(pulse, player)) <= limits.leap)
}

// Both players keep the limits if they play it once through.
pub spec fn fits_once(pulses: [Pulse], limits: Limits) -> Bool {
  every at in 0..pulses.size {
    every player: Player { can_play(pulses[..at], pulses[at], player, limits) }
  }
}

// The player can go on from the end to the start.
pub spec fn can_repeat(pulses: [Pulse], player: Player, limits: Limits) -> Bool {
  first_key(pulses, player) is none
    or (closing_run(pulses, player) < pulses.size
      and closing_run(pulses, player) + opening_run(pulses, player) <= limits.strokes
      and distance(last_key(pulses, player), first_key(pulses, player)) <= limits.leap)
}

pub spec fn fits(pulses: [Pulse], limits: Limits) -> Bool {
  fits_once(pulses, limits) and every player: Player { can_repeat(pulses, player, limits) }
}

// `start` divides the first pulses of the score, or all of them, and respects their pins.
pub spec fn divides(start: [Pulse], score: Score) -> Bool {
  start.size <= score.pulses.size
    and every at in 0..start.size { is_respected(score.pulses[at], start[at]) }
}

// Some division of this many pulses keeps the pins, and the limits once through.
pub spec fn can_reach(score: Score, size: Int) -> Bool {
  any start: List<Pulse> {
    start.size == size and divides(start, score) and fits_once(start, score.limits)
  }
}

// **A division that fits** has the score's melody, pins and limits, and no stroke of it is flagged.
pub spec fn is_fitting_division(other: Score, score: Score) -> Bool {
  other.limits == score.limits
    and other.pulses.size == score.pulses.size
    and divides(other.pulses, score)
    and limits.flagged_pulses(other).is_empty()
}

// **The order of preference.** A lower rank is better, and an earlier number outweighs a later one.
pub spec fn rank(pulses: [Pulse]) -> (Int, Int, Int) {
  (doubled_notes, effort, against_custom) = rank_once(pulses)
  joining = effort_to_repeat(pulses, :polos) + effort_to_repeat(pulses, :sangsih)
  (doubled_notes, effort + joining, against_custom)
}

// The notes for both players, the effort, and the strokes on the other player's pulses, once
// through.
pub spec fn rank_once(pulses: [Pulse]) -> (Int, Int, Int) {
  last = pulses.last() else return (0, 0, 0)
  before = pulses[..pulses.size - 1]
  (doubled_notes, effort, against_custom) = rank_once(before)
  unusual_player: Player = if pulses.size % 2 == 1 { :sangsih } else { :polos }
  (
    doubled_notes + Int(last is :note(Note { lane: :both, .. })),
    effort + effort_to_play(before, last, :polos) + effort_to_play(before, last, :sangsih),
    against_custom + Int(struck(last, unusual_player) is not none),
  )
}

// The keys that the mallet travels, and two more if the player has just struck.
pub spec fn effort_to_play(before: [Pulse], pulse: Pulse, player: Player) -> Int {
  is_hurried = closing_run(before, player) > 0 and struck(pulse, player) is not none
  distance(last_key(before, player), struck(pulse, player)) + 2 * Int(is_hurried)
}

pub spec fn effort_to_repeat(pulses: [Pulse], player: Player) -> Int {
  is_hurried = closing_run(pulses, player) > 0 and opening_run(pulses, player) > 0
  distance(last_key(pulses, player), first_key(pulses, player)) + 2 * Int(is_hurried)
}

// So the search and the flags on the screen go by the same rule.
pub proof fn fits_unless_flagged(score: Score) {
  claim fits(score.pulses, score.limits) == limits.flagged_pulses(score).is_empty()

  player_fits_unless_flagged(parts.part(score.pulses, :polos), score.pulses, :polos, score.limits)
  player_fits_unless_flagged(
    parts.part(score.pulses, :sangsih),
    score.pulses,
    :sangsih,
    score.limits,
  )
  spec flagged = limits.flagged_pulses(score)
  prove if not flagged.is_empty() { flagged.has(flagged[0]) }
}
