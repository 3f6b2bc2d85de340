// Compares the search with a model that tries every division. The model goes by NOTES.md, and
// shares no code with the search or with its claims.
import random
import ./samples { pulses_of }
import ./score { Note }

// Pulses that have been given their lanes, from the start of the cycle.
type Division { pulses: List<Pulse> }

// The key that a player strikes on each pulse, or none.
fn Division.strokes(self, player: Player) -> List<Key?> {
  other: Lane = if player is :polos { :sangsih } else { :polos }
  @pulses.map(pulse => if pulse is :note(note) and note.lane != other { note.key } else { none })
}

// The tightest limits that it keeps. In a cycle that repeats, a player with no pause keeps none.
fn Division.needs(self, repeats: Bool) -> Limits? {
  var needed = Limits { strokes: 1, leap: 0 }
  for player in Player.all {
    strokes = @strokes(player)
    if repeats and not strokes.has(none) { return none }

    var run = 0, last: Key? = none
    for stroke in strokes.repeat(if repeats { 2 } else { 1 }) {
      run = if stroke is none { 0 } else { run + 1 }
      key = stroke else continue
      needed.strokes = max(needed.strokes, run)
      needed.leap = max(needed.leap, (key - (last else key)).abs())
      last = key
    }
  }

  needed
}

fn Division.fits(self, limits: Limits, repeats: Bool) -> Bool {
  @needs(repeats) is some(needed)
    and needed.strokes <= limits.strokes
    and needed.leap <= limits.leap
}

// Doubled notes, effort, and strokes on the other player's pulses. Lower is better.
fn Division.rank(self) -> (Int, Int, Int) {
  var effort = 0, against_custom = 0
  for player in Player.all {
    strokes = @strokes(player)
    for at, stroke in strokes {
      key = stroke else continue
      earlier = strokes[at..] + strokes[..at]
      effort += (key - (earlier.filter_map(each => each).last() else key)).abs()
      if earlier[earlier.size - 1] is not none { effort += 2 }

      is_odd_numbered = (at + 1) % 2 == 1
      if is_odd_numbered == (player is :sangsih) { against_custom += 1 }
    }
  }

  (@pulses.count(pulse => pulse is :note(note) and note.lane is :both), effort, against_custom)
}

fn given_to(pulse: Pulse, lane: Lane) -> Pulse {
  if pulse is :note(note) { :note(Note { ..note, lane }) } else { pulse }
}

type Outcome = divided(rank: (Int, Int, Int)) | refused(NoFit)

fn by_trying_all(score: Score) -> Outcome {
  var divisions: List<Division> = [Division { pulses: [] }]
  for at, pulse in score.pulses {
    is_free = pulse is :note(note) and not note.is_pinned
    options: List<Pulse> = if is_free {
      Lane.all.map(lane => given_to(pulse, lane))
    } else {
      [pulse]
    }

    divisions =
      divisions.flat_map(start => options.map(next => Division { pulses: start.pulses + [next] }))
    divisions.retain(each => each.fits(score.limits, repeats: false))
    if divisions.is_empty() { return :refused(:stuck_at(at)) }
  }

  divisions.retain(each => each.fits(score.limits, repeats: true))
  :divided(divisions.map(each => each.rank()).min() else return :refused(:cannot_repeat))
}

fn by_search(score: Score) -> Outcome {
  lanes = best_lanes(score) catch reason { return :refused(reason) }
  found = Division {
    pulses: List.filled_by(lanes.size, at => given_to(score.pulses[at], lanes[at])),
  }

  expect lanes.size == score.pulses.size and found.fits(score.limits, repeats: true)
  expect every at, pulse in score.pulses { not pulse.is_pinned() or found.pulses[at] == pulse }
  :divided(found.rank())
}

// Mostly notes, from some stretch of the instrument or all of it. One in five is pinned.
fn random_division(edit rng: random.Rng, size: Size) -> Division {
  span = 1 + rng.below(10)
  lowest = 1 + rng.below(11 - span)
  Division {
    pulses: List.filled_by(size, _ => match rng.below(12) {
      0 => Pulse.rest
      1 => :hold
      else => {
        lane = Lane.all[rng.below(5) % 3]
        :note(Note { key: lowest + rng.below(span), lane, is_pinned: rng.below(5) == 0 })
      }
    }),
  }
}

test "a melody that spans the instrument is divided" {
  score = Score { pulses: pulses_of("9 3 2s 1 7 9"), limits: Limits { strokes: 2, leap: 6 } }
  expect by_search(score) is :divided(_) and by_search(score) == by_trying_all(score)
}

test "on any keys and limits, it finds the easiest division or the pulse where none fits" (
  seed: u64,
) {
  set_time_limit(120s)
  var rng = random.new(seed)
  for _ in 0..10 {
    pulses = random_division(edit rng, 1 + rng.below(8)).pulses
    score = Score { pulses, limits: Limits { strokes: 1 + rng.below(4), leap: rng.below(10) } }
    expect by_search(score) == by_trying_all(score)
  }
}

// These are too long to try every division, so one is made first, and the limits are set to just
// let it through.
test "a long cycle that has a division gets one that's at least as easy" (seed: u64) {
  set_time_limit(120s)
  var rng = random.new(seed)
  known = random_division(edit rng, 8 + rng.below(25))
  limits = known.needs(repeats: true) else return
  pulses =
    known.pulses.map(pulse => if pulse.is_pinned() { pulse } else { given_to(pulse, :polos) })
  expect by_search(Score { pulses, limits }) is :divided(rank) and rank <= known.rank()
}

test "drafts on different keys are never taken for rivals" {
  keys: List<Key?> = [none] + List.filled_by(10, at => some(at + 1))
  hands = keys.flat_map(first_key => keys.map(last_key => Hand { first_key, last_key }))
  codes =
    hands.flat_map(polos => hands.map(sangsih => Draft { hands: [polos, sangsih] }.keys_code()))
  expect Set.of(codes).size == codes.size
}
