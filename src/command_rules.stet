// Defines, for the claims on `App.apply`, what each command has to do and what it has to leave
// alone. `before` and `after` are the App on either side of one command.
part of app

spec fn is_carried_out(command: Command, before: App, after: App) -> Bool {
  (was, now, cursor) = (before.score, after.score, before.cursor)
  marked = before.passage()
  match command {
    // Entering, inserting or deleting keeps all the other pulses, with their lanes and pins.
    :enter(_) => differs_only_at(was, now, cursor)
    :insert_rest => now.pulses == was.pulses[..cursor] + [Pulse.rest] + was.pulses[cursor..]
    :delete | :delete_previous if marked is some(passage) =>
      now.pulses == was.pulses[..passage.first] + was.pulses[passage.end..]
    :delete => now.pulses == was.pulses[..cursor] + was.pulses[min(cursor + 1, was.pulses.size)..]
    :delete_previous => now.pulses == was.pulses[..max(cursor - 1, 0)] + was.pulses[cursor..]

    // **Working on a passage** changes its notes as asked, and no others.
    :place(lane) if marked is some(passage) => passage.is_placed(was, now, lane)
    :place(lane) => differs_only_at(was, now, cursor)
      and if was.pulses.get(cursor) is some(:note(note)) {
        now.pulses[cursor] == :note(Note { key: note.key, lane, is_pinned: true })
      }
    :toggle_pin if marked is some(passage) => passage.has_toggled_pins(was, now)
    :toggle_pin => differs_only_at(was, now, cursor)
    :transpose(direction) if marked is some(passage) => if after.notice is some(:no_key(reason)) {
      now == was and reason.direction == direction and passage.is_stopped_by(was, reason)
    } else {
      passage.is_transposed(was, now, direction)
    }
    :copy_passage if marked is some(passage) =>
      after.clipboard == was.pulses[passage.first..passage.end]
    :match_returns if marked is some(passage) => after.notice is some(:matched(outcome))
      and returns.is_matched(passage, was.pulses, now.pulses, outcome)
      and now.limits == was.limits
      and after.cursor == (outcome.first_pin else cursor)
    :transpose(_) | :copy_passage | :match_returns =>
      now == was and after.cursor == cursor and after.notice == :needs_passage
    :paste => is_pasted(before, after)

    :change_stroke_limit(_) | :change_leap_limit(_) => now.pulses == was.pulses
    :go_to_next_flag => is_at_next_flag(before, after)
    :complete => is_completed(before, after)

    // **Undo** brings back the score from before the last change, and redo takes that back.
    :undo => now == (before.past.last()?.score.value else was)
      and if now != was { after.future.last()?.score.value == was }
    :redo => now == (before.future.last()?.score.value else was)

    // These are held only to their kind.
    :step(_) | :go_to_start | :go_to_end | :toggle_rehearsal | :toggle_mark => true
  }
}

// Pasting inserts just the copy, and marks it.
spec fn is_pasted(before: App, after: App) -> Bool {
  (was, copied) = (before.score, before.clipboard)
  at = before.passage()?.end else before.cursor
  if copied.is_empty() or was.pulses.size + copied.size > 4096 {
    after.score == was
      and after.cursor == before.cursor
      and after.passage() == before.passage()
      and after.notice is not none
  } else {
    after.score.pulses == was.pulses[..at] + copied + was.pulses[at..]
      and after.passage() is some(pasted)
      and pasted.first == at
      and pasted.end == at + copied.size
  }
}

// Going to the next flag skips none, even where the cycle starts again.
spec fn is_at_next_flag(before: App, after: App) -> Bool {
  (from, to) = (before.cursor, after.cursor)
  flagged = limits.flagged_pulses(before.score)
  every at in flagged {
    flagged.has(to) and if at > from { from < to <= at } else { to > from or to <= at }
  }
}

// **Completion** always answers. It gives the best division that keeps the limits. It says that
// none fits only if that's so, and then it changes nothing.
spec fn is_completed(before: App, after: App) -> Bool {
  (was, now) = (before.score, after.score)
  now.limits == was.limits and match after.notice {
    some(:completed(_)) => limits.flagged_pulses(now).is_empty() and every other: Score {
      if is_fitting_division(other, was) { rank(now.pulses) <= rank(other.pulses) }
    }
    some(:no_fit(reason)) => now == was
      and after.past == before.past
      and after.future == before.future
      and search.is_why_nothing_fits(reason, was)
      and every other: Score { not is_fitting_division(other, was) }
    else => false
  }
}

// What a command may do to the score.
type Kind = looks | divides | writes | recalls

spec fn kind_of(command: Command) -> Kind {
  match command {
    :step(_) | :go_to_start | :go_to_end | :go_to_next_flag | :toggle_rehearsal => :looks
    :toggle_mark | :copy_passage => :looks
    :place(_) | :toggle_pin | :complete | :match_returns => :divides
    :change_stroke_limit(_) | :change_leap_limit(_) => :divides
    :enter(_) | :insert_rest | :delete | :delete_previous | :transpose(_) | :paste => :writes
    :undo | :redo => :recalls
  }
}

spec fn keeps_to_its_kind(command: Command, before: App, after: App) -> Bool {
  match kind_of(command) {
    :looks => after.score == before.score
    :divides => only_divides(command, before, after)
    :writes => after.score.limits == before.score.limits
    :recalls => true
  }
}

// **Dividing** never changes the melody. Nor does it move, free or add a pin, unless the composer
// placed or pinned that note, at the cursor or in the passage. Matching may only add pins.
spec fn only_divides(command: Command, before: App, after: App) -> Bool {
  (was, now) = (before.score.pulses, after.score.pulses)
  now.size == was.size and every at in 0..was.size {
    is_chosen = if before.passage() is some(passage) {
      passage.has(at)
    } else {
      at == before.cursor
    }

    now[at].sign() == was[at].sign()
      and ((command is :place(_) | :toggle_pin and is_chosen)
        or (command is :match_returns and not was[at].is_pinned())
        or now[at] == was[at]
        or not (was[at].is_pinned() or now[at].is_pinned()))
  }
}

// Each change to the score is kept for undo, and nothing else is.
spec fn is_kept_for_undo(command: Command, before: App, after: App) -> Bool {
  if after.score == before.score {
    kind_of(command) is :recalls or after.past == before.past
  } else {
    command is :undo
      or (after.past.size == before.past.size + 1
        and before.past.is_prefix_of(after.past)
        and after.past[before.past.size].score.value == before.score)
  }
}
