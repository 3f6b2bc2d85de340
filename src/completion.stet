// Completes the division of the whole cycle. The search chooses the lanes, and this module gives
// them to the notes that aren't pinned.
import ./division { fits, in_lane, is_fitting_division, is_respected, rank, with_lanes }
import ./limits
import ./score { Lane, Note, Pulse, Score }
import ./search

// Fails with a `search.NoFit` if no division keeps both the pins and the limits.
pub fn completed(score: Score) -> Score {
  claim if succeeds {
    result.limits == score.limits
      and result.pulses.size == score.pulses.size
      and every at in 0..score.pulses.size { is_respected(score.pulses[at], result.pulses[at]) }
  }

  claim if succeeds { limits.flagged_pulses(result).is_empty() }

  // Of all the divisions that fit, none is preferred to this one.
  claim every other: Score {
    if succeeds and is_fitting_division(other, score) { rank(result.pulses) <= rank(other.pulses) }
  }

  // **No false refusal.** It fails only if there's no division that fits.
  claim if fails {
    every other: Score { not is_fitting_division(other, score) }
  }

  claim if fails reason { search.is_why_nothing_fits(reason, score) }

  prove every other: Score {
    fits(other.pulses, other.limits) == limits.flagged_pulses(other).is_empty()
  } by {
    division.fits_unless_flagged(other)
  }

  lanes = search.best_lanes(score)
  pulses = List.filled_by(score.pulses.size, at => moved(score.pulses[at], lanes[at]))
  divided = Score { ..score, pulses }
  prove divided.pulses == with_lanes(score.pulses, lanes)

  // The search's answer fits, so nothing in it is flagged.
  proof division.fits_unless_flagged(divided)
  divided
}

fn moved(pulse: Pulse, lane: Lane) -> Pulse {
  claim result == in_lane(pulse, lane)

  if pulse is :note(note) and not note.is_pinned { :note(Note { ..note, lane }) } else { pulse }
}
