// Completes a partly divided passage. The search only proposes lanes, and this module decides what
// may be done with them.
import ./limits
import ./score { Lane, Note, Pulse, Score }
import ./search

// **Pins.** All that completion may change about a pulse is the lane of a note that isn't pinned.
spec fn is_respected(before: Pulse, after: Pulse) -> Bool {
  after.sign() == before.sign()
    and after.is_pinned() == before.is_pinned()
    and (not before.is_pinned() or after == before)
}

// Fails with a `search.NoFit` if no division keeps both the pins and the limits.
pub fn completed(score: Score) -> Score {
  claim if succeeds {
    result.limits == score.limits
      and result.pulses.size == score.pulses.size
      and every at in 0..score.pulses.size { is_respected(score.pulses[at], result.pulses[at]) }
  }

  claim if succeeds { limits.flagged_pulses(result).is_empty() }

  lanes = search.best_lanes(score)
  pulses = List.filled_by(score.pulses.size, at => moved(score.pulses[at], lanes[at]))
  divided = Score { ..score, pulses }
  if not limits.flagged_pulses(divided).is_empty() { panic("the search broke a limit") }
  divided
}

fn moved(pulse: Pulse, lane: Lane) -> Pulse {
  if pulse is :note(note) and not note.is_pinned { :note(Note { ..note, lane }) } else { pulse }
}
