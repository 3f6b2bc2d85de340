// Finds the easiest division that keeps the pins and the limits.
//
// It goes through the pulses once, and extends every draft of a division in every allowed way. All
// that the rest of the cycle needs to know about a draft is how each player began and how they
// stand now. So a draft is dropped only when another is at least as good in all of that, and if no
// draft is left, no division fits.
part proofs/search

import ./division {
  can_play, can_reach, can_repeat, closing_run, distance, divides, fits, fits_once, in_lane,
  is_respected, rank, rank_once, struck, with_lanes,
}
import ./score { Key, Lane, Limits, Player, Pulse, Score, plays }

pub type NoFit =
  | stuck_at(Size)  // Nothing fits even as far as this pulse.
  | cannot_repeat   // Something fits once through, but not into the next cycle.

// The pulse that's named is the first that no division gets through. If none is named, some
// division gets to the end.
pub spec fn is_why_nothing_fits(reason: NoFit, score: Score) -> Bool {
  match reason {
    :stuck_at(at) =>
      at < score.pulses.size and can_reach(score, at) and not can_reach(score, at + 1)
    :cannot_repeat => can_reach(score, score.pulses.size)
  }
}

// How one player's part has gone so far. The runs count strokes in a row, at its start and its end.
data Hand { first_key: Key? = none, last_key: Key? = none, opening_run: Size = 0, run: Size = 0 }

// An earlier field outweighs any amount of a later one.
data Cost {
  doubled_notes: Int = 0,
  effort: Int = 0,
  // By custom, polos takes the strong pulses and sangsih the ones between.
  strokes_against_custom: Int = 0,
}

Cost is Ordered

// Striking again at once is as much effort as moving the mallet this many keys.
const hurry_effort = 2

// The lane that a draft chose for its latest pulse, and which of the drafts before that it extends.
data Choice { lane: Lane, parent: Size }

data Draft {
  hands: [Hand; 2] = [Hand {}, Hand {}],
  cost: Cost = Cost {},
  choice: Choice = Choice { lane: :polos, parent: 0 },
}

// Returns a lane for each pulse, which means nothing where there's no note.
pub fn best_lanes(score: Score) -> List<Lane> {
  claim if succeeds {
    result.size == score.pulses.size and fits(with_lanes(score.pulses, result), score.limits)
  }

  claim every whole: List<Pulse> {
    if whole.size == score.pulses.size and divides(whole, score) and fits(whole, score.limits) {
      succeeds and rank(with_lanes(score.pulses, result)) <= rank(whole)
    }
  }

  claim if fails reason { is_why_nothing_fits(reason, score) }

  var drafts: List<Draft> = [Draft {}], history = List<List<Choice>>()
  for at, pulse in score.pulses {
    invariant history.size == at and are_traceable(drafts, history, score)
    invariant not drafts.is_empty() and misses_nothing(drafts, at, score)

    spec parents = drafts
    proof reaches(drafts[0], history, score)
    drafts = extend_all(drafts, at, pulse, score.limits)
    proof still_misses_nothing(parents, drafts, at, score)
    if drafts.is_empty() { fail NoFit.stuck_at(at) }
    spec earlier = history
    history.push(drafts.map(draft => draft.choice))
    proof stay_traceable(parents, earlier, drafts, history, score)
  }

  proof reaches(drafts[0], history, score)
  closed = drafts.filter_map(draft => draft.closed(score.pulses.size, score.limits))
  prove every whole: List<Pulse> {
    if whole.size == score.pulses.size and divides(whole, score) and fits(whole, score.limits) {
      any draft in closed { draft.cost.as_rank() <= rank(whole) }
    }
  }

  best = closed.min_by(draft => draft.cost) else fail NoFit.cannot_repeat
  prove best.cost.as_rank() == rank(with_lanes(score.pulses, lanes_to(history, best.choice)))
  prove every draft in closed { best.cost.as_rank() <= draft.cost.as_rank() }
  trace_back(history, best.choice)
}

fn trace_back(history: [List<Choice>], last: Choice) -> List<Lane> {
  claim result == lanes_to(history, last)

  var lanes = List<Lane>(), choice = last
  for at in reverse 0..history.size {
    invariant lanes_to(history[..at], choice) + lanes.reversed() == lanes_to(history, last)

    lanes.push(choice.lane)
    if at > 0 { choice = history[at - 1][choice.parent] }
  }

  lanes.reversed()
}

fn allowed_lanes(pulse: Pulse) -> List<Lane> {
  claim every lane: Lane { result.has(lane) == is_allowed(pulse, lane) }

  :note(note) = pulse else return [:polos]
  if note.is_pinned { [note.lane] } else { [:polos, :sangsih, :both] }
}

fn extend_all(drafts: [Draft], at: Size, pulse: Pulse, limits: Limits) -> List<Draft> {
  claim every next in result { next.follows(drafts, at, pulse, limits) }
  claim every longer: List<Pulse> {
    if has_next_pulse(longer, at, pulse, limits) and has_match(drafts, longer[..at]) {
      has_match(result, longer)
    }
  }

  lanes = allowed_lanes(pulse)
  var groups = Map<Int, List<Draft>>()
  for parent, draft in drafts {
    invariant are_grouped(groups) and all_follow(groups, drafts, at, pulse, limits)

    for tried, lane in lanes {
      invariant are_grouped(groups) and all_follow(groups, drafts, at, pulse, limits)
      invariant have_tried(groups, drafts[..parent], lanes, at, pulse, limits)
      invariant have_tried(groups, [draft], lanes[..tried], at, pulse, limits)

      next = draft.extended(at, pulse, Choice { lane, parent }, limits) else continue
      add_to_group(edit groups, next)
    }
  }

  groups.values().flatten()
}

fn add_to_group(edit groups: Map<Int, List<Draft>>, next: Draft) {
  proved require are_grouped(groups)
  claim are_grouped(groups)
  claim every code, group in groups {
    every kept in group {
      kept == next or ((old groups).get(code) is some(before) and before.has(kept))
    }
  }

  claim every start: List<Pulse> {
    if is_matched_in(old groups, start) or next.matches(start) { is_matched_in(groups, start) }
  }

  keep_the_best(edit groups.get_or_insert(next.keys_code(), []), next)
}

// Adds a draft to those with the same keys, and drops any that another is as good as.
fn keep_the_best(edit rivals: List<Draft>, next: Draft) {
  proved require every rival in rivals { rival.has_same_keys(next) }
  claim every kept in rivals { kept == next or (old rivals).has(kept) }
  claim every start: List<Pulse> {
    if has_match(old rivals, start) or next.matches(start) { has_match(rivals, start) }
  }

  if rivals.any(rival => rival.is_as_good_as(next)) { return }
  rivals.retain(rival => not next.is_as_good_as(rival))
  rivals.push(next)
}

// Two drafts have the same code if their players began on the same keys, and are now on the same.
fn Draft.keys_code(self) -> Int {
  claim result == code_of_keys(self)

  var code = 0
  for hand in @hands {
    code = code << 8 | (hand.first_key else 0) << 4 | (hand.last_key else 0)
  }

  code
}

// For drafts with the same keys: whatever can follow `other` can follow this one, at no more cost.
fn Draft.is_as_good_as(self, other: Draft) -> Bool {
  claim every start: List<Pulse> {
    if result and @has_same_keys(other) and other.matches(start) { @matches(start) }
  }

  @cost <= other.cost and Player.all.all(player => {
    (mine, theirs) = (@hands[Int(player)], other.hands[Int(player)])
    mine.run <= theirs.run and mine.opening_run <= theirs.opening_run
  })
}

// Returns none if the choice would break a limit.
fn Draft.extended(self, at: Size, pulse: Pulse, choice: Choice, limits: Limits) -> Draft? {
  claim if result is some(next) { next.choice == choice }
  claim if is_allowed(pulse, choice.lane) and result is some(next) {
    next.extends(self, at, pulse, limits)
  }

  claim every longer: List<Pulse> {
    if has_next_pulse(longer, at, pulse, limits)
        and lane_of(longer[at]) == choice.lane
        and @matches(longer[..at]) {
      result is some(next) and next.matches(longer)
    }
  }

  var next = Draft { ..self, choice }
  if choice.lane is :both { next.cost.doubled_notes += 1 }
  for player in Player.all {
    edit hand = next.hands[Int(player)]
    if pulse is :note(note) and plays(player, choice.lane) {
      next.cost.effort += try hand.effort_to_strike(note.key, 1, limits)
      if (at % 2 == 0) != (player is :polos) { next.cost.strokes_against_custom += 1 }
      hand.strike(at, note.key)
    } else {
      hand.run = 0
    }
  }

  next
}

// Joins the end of a cycle of `size` pulses to its start. Returns none if that breaks a limit.
fn Draft.closed(self, size: Size, limits: Limits) -> Draft? {
  claim if result is some(closed) { closed.choice == @choice }
  claim every whole: List<Pulse> {
    if whole.size == size and @describes(whole) and result is some(closed) {
      closed.cost.as_rank() == rank(whole)
        and every player: Player { can_repeat(whole, player, limits) }
    }
  }

  claim every whole: List<Pulse> {
    if whole.size == size and @matches(whole) and fits(whole, limits) {
      result is some(closed) and closed.cost.as_rank() <= rank(whole)
    }
  }

  var closed = self
  for hand in @hands {
    first_key = hand.first_key else continue
    if hand.run == size { return none }  // This player would never get a pause.
    closed.cost.effort += try hand.effort_to_strike(first_key, hand.opening_run, limits)
  }

  closed
}

// The effort of going on to `key`, where `run` more strokes follow with no gap. That's 0 if there's
// a gap before the key. Returns none if it breaks a limit.
fn Hand.effort_to_strike(self, key: Key, run: Size, limits: Limits) -> Int? {
  leap = if @last_key is some(last) { (key - last).abs() } else { 0 }
  if leap > limits.leap or @run + run > limits.strokes { return none }
  leap + if @run > 0 and run > 0 { hurry_effort } else { 0 }
}

fn Hand.strike(edit self, at: Size, key: Key) {
  if @opening_run == at { @opening_run += 1 }
  @run += 1
  @first_key = @first_key else key
  @last_key = key
}
