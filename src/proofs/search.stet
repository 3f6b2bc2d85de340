// Each draft stands for a division of the pulses so far, which its choices lead back to.
part of search

spec fn is_allowed(pulse: Pulse, lane: Lane) -> Bool {
  if pulse is :note(note) { not note.is_pinned or lane == note.lane } else { lane == :polos }
}

spec fn Hand.describes(self, start: [Pulse], player: Player) -> Bool {
  @first_key == division.first_key(start, player)
    and @last_key == division.last_key(start, player)
    and @opening_run == division.opening_run(start, player)
    and @run == closing_run(start, player)
}

spec fn Cost.as_rank(self) -> (Int, Int, Int) { (@doubled_notes, @effort, @strokes_against_custom) }

spec fn Draft.describes(self, start: [Pulse]) -> Bool {
  @hands[0].describes(start, :polos)
    and @hands[1].describes(start, :sangsih)
    and @cost.as_rank() == rank_once(start)
}

// This draft is what `parent` becomes with one more pulse, which keeps the limits.
spec fn Draft.extends(self, parent: Draft, at: Int, pulse: Pulse, limits: Limits) -> Bool {
  every longer: List<Pulse> {
    if longer.size == at + 1
        and longer[at] == in_lane(pulse, @choice.lane)
        and parent.describes(longer[..at]) {
      @describes(longer)
        and can_play(longer[..at], longer[at], :polos, limits)
        and can_play(longer[..at], longer[at], :sangsih, limits)
    }
  }
}

spec fn Draft.follows(self, parents: [Draft], at: Int, pulse: Pulse, limits: Limits) -> Bool {
  opaque
  parents.get(@choice.parent) is some(parent) and @extends(parent, at, pulse, limits)
}

// The lanes that lead to a choice for the last pulse of the history.
spec fn lanes_to(history: [List<Choice>], last: Choice) -> [Lane] {
  claim result.size == history.size

  if history.is_empty() { return [] }
  earlier = history[..history.size - 1]
  lanes_to(earlier, earlier.last()?.get(last.parent) else last) + [last.lane]
}

spec fn Draft.is_traceable(self, history: [List<Choice>], score: Score) -> Bool {
  start = with_lanes(score.pulses, lanes_to(history, @choice))
  @describes(start) and fits_once(start, score.limits)
}

spec fn are_traceable(drafts: [Draft], history: [List<Choice>], score: Score) -> Bool {
  every index in 0..drafts.size {
    drafts[index].is_traceable(history, score)
      and if history.last() is some(row) { row.get(index) == drafts[index].choice }
  }
}

proof fn stays_traceable(
  parent: Draft,
  earlier: [List<Choice>],
  next: Draft,
  history: [List<Choice>],
  score: Score,
) {
  spec at = earlier.size

  require at < score.pulses.size, history.size == at + 1, history[..at] == earlier
  require parent.is_traceable(earlier, score),
    next.extends(parent, at, score.pulses[at], score.limits)
  require if earlier.last() is some(row) { row.get(next.choice.parent) == parent.choice }

  claim next.is_traceable(history, score)

  spec start = with_lanes(score.pulses, lanes_to(earlier, parent.choice))
  spec longer = with_lanes(score.pulses, lanes_to(history, next.choice))
  prove longer[..at] == start and longer[at] == in_lane(score.pulses[at], next.choice.lane)
  prove every i in 0..at { longer[..i] == start[..i] and longer[i] == start[i] }
}

proof fn stay_traceable(
  parents: [Draft],
  earlier: [List<Choice>],
  drafts: [Draft],
  history: [List<Choice>],
  score: Score,
) {
  spec at = earlier.size

  require at < score.pulses.size, history == earlier + [drafts.map(draft => draft.choice)]
  require are_traceable(parents, earlier, score)
  require every next in drafts { next.follows(parents, at, score.pulses[at], score.limits) }

  claim are_traceable(drafts, history, score)

  prove every next in drafts { next.is_traceable(history, score) } by {
    stays_traceable(parents[next.choice.parent], earlier, next, history, score)
  }
}

// A traceable draft is a division that gets this far.
proof fn reaches(draft: Draft, history: [List<Choice>], score: Score) {
  require history.size <= score.pulses.size, draft.is_traceable(history, score)
  claim can_reach(score, history.size)
}

// The other way round, every division that fits so far is matched by a draft that's on the same
// keys, and is no worse off.

spec fn Hand.matches(self, start: [Pulse], player: Player) -> Bool {
  @first_key == division.first_key(start, player)
    and @last_key == division.last_key(start, player)
    and @opening_run <= division.opening_run(start, player)
    and @run <= closing_run(start, player)
}

spec fn Draft.matches(self, start: [Pulse]) -> Bool {
  @hands[0].matches(start, :polos)
    and @hands[1].matches(start, :sangsih)
    and @cost.as_rank() <= rank_once(start)
}

spec fn has_match(drafts: [Draft], start: [Pulse]) -> Bool {
  any draft in drafts { draft.matches(start) }
}

spec fn is_matched_in(groups: Map<Int, List<Draft>>, start: [Pulse]) -> Bool {
  any _, group in groups { has_match(group, start) }
}

spec fn misses_nothing(drafts: [Draft], size: Int, score: Score) -> Bool {
  every start: List<Pulse> {
    if start.size == size and divides(start, score) and fits_once(start, score.limits) {
      has_match(drafts, start)
    }
  }
}

spec fn lane_of(pulse: Pulse) -> Lane {
  if pulse is :note(note) { note.lane } else { :polos }
}

// It ends with `pulse`, in a lane that keeps its pin and the limits.
spec fn has_next_pulse(longer: [Pulse], at: Int, pulse: Pulse, limits: Limits) -> Bool {
  at >= 0
    and longer.size == at + 1
    and is_respected(pulse, longer[at])
    and can_play(longer[..at], longer[at], :polos, limits)
    and can_play(longer[..at], longer[at], :sangsih, limits)
}

spec fn Draft.has_same_keys(self, other: Draft) -> Bool {
  @hands[0].first_key == other.hands[0].first_key
    and @hands[0].last_key == other.hands[0].last_key
    and @hands[1].first_key == other.hands[1].first_key
    and @hands[1].last_key == other.hands[1].last_key
}

spec fn code_of_keys(draft: Draft) -> Int {
  4096 * (draft.hands[0].first_key else 0)
    + 256 * (draft.hands[0].last_key else 0)
    + 16 * (draft.hands[1].first_key else 0)
    + (draft.hands[1].last_key else 0)
}

spec fn are_grouped(groups: Map<Int, List<Draft>>) -> Bool {
  every code, group in groups {
    every draft in group { code_of_keys(draft) == code }
  }
}

spec fn all_follow(
  groups: Map<Int, List<Draft>>,
  parents: [Draft],
  at: Int,
  pulse: Pulse,
  limits: Limits,
) -> Bool {
  every _, group in groups {
    every draft in group { draft.follows(parents, at, pulse, limits) }
  }
}

// The groups match whatever these parents can become in these lanes.
spec fn have_tried(
  groups: Map<Int, List<Draft>>,
  parents: [Draft],
  lanes: [Lane],
  at: Int,
  pulse: Pulse,
  limits: Limits,
) -> Bool {
  every longer: List<Pulse> {
    if has_next_pulse(longer, at, pulse, limits)
        and has_match(parents, longer[..at])
        and lanes.has(lane_of(longer[at])) {
      is_matched_in(groups, longer)
    }
  }
}

proof fn still_misses_nothing(parents: [Draft], drafts: [Draft], at: Int, score: Score) {
  require 0 <= at < score.pulses.size, misses_nothing(parents, at, score)
  require every longer: List<Pulse> {
    if has_next_pulse(longer, at, score.pulses[at], score.limits)
        and has_match(parents, longer[..at]) {
      has_match(drafts, longer)
    }
  }

  claim misses_nothing(drafts, at + 1, score)
}
