// The state of the editor, and what the composer can do to it. This module knows nothing about the
// screen or the keyboard.
import system { FsError }
import ./completion
import ./division { is_fitting_division, rank }
import ./limits
import ./matching { Outcome }
import ./parts { Part }
import ./passage { Direction, NoKey, Passage }
import ./returns
import ./score { Lane, LeapLimit, Note, Player, Pulse, Score, Sign, StrokeLimit, differs_only_at }
import ./search { NoFit }

// A paste can't make the cycle longer than this, though typing can.
pub const max_pasted_cycle = 4096

pub type Command =
  | step(Int)  // Moves the cursor by this many pulses.
  | go_to_start
  | go_to_end
  | enter(Sign)
  | insert_rest
  | delete
  | delete_previous
  | place(Lane)
  | toggle_pin
  | change_stroke_limit(i8)
  | change_leap_limit(i8)
  | go_to_next_flag
  | complete
  | undo
  | redo
  | toggle_rehearsal
  | toggle_mark
  | transpose(Direction)
  | copy_passage
  | paste
  | match_returns

// The answer to the last command, which is shown until the next.
pub type Notice =
  | completed(moved_notes: Size)
  | no_fit(NoFit)
  | needs_passage
  | no_key(NoKey)
  | copied(pulses: Size)
  | nothing_copied
  | too_long_to_paste
  | matched(Outcome)
  | sheet(SheetOutcome)

// What came of asking for a practice sheet.
pub type SheetOutcome = written | no_melody | is_score_file | not_a_sheet | failed(FsError)

// The score is shared, since the whole App is copied for every key.
type Version { score: Frozen<Score>, cursor: Size }
  claim @cursor <= @score.pulses.size

pub type App {
  pub readonly score: Score,
  // Finding cells is too slow to repeat for every frame, so these are renewed when the score
  // changes.
  pub readonly parts: List<Part>,
  // A pulse, or the empty place after the last one, where the melody grows.
  pub readonly cursor: Size = 0,
  // The pulse at which the passage was begun. Its other end is the cursor.
  mark: Size? = none,
  pub readonly notice: Notice? = none,
  // In a rehearsal, the cursor goes round the cycle by itself, until the next command.
  pub readonly is_rehearsing: Bool = false,
  // The last passage that was copied, which is empty until then. Undo leaves it alone.
  clipboard: List<Pulse> = [],
  past: List<Version> = [],
  future: List<Version> = [],
}
  claim @cursor <= @score.pulses.size
  claim if @mark is some(at) { at < @score.pulses.size }
  // The parts on the screen are never stale. The exceptions are the private steps of `apply`.
  claim every method except [perform_at_cursor, perform_on_passage, paste, restore, complete] {
    if (old self).has_fresh_parts() { @has_fresh_parts() }
  }

spec fn App.has_fresh_parts(self) -> Bool { @parts == parts_of(@score) }

pub fn App.new(score: Score) -> App {
  claim result.score == score and result.has_fresh_parts()

  App { score, parts: parts_of(score) }
}

fn parts_of(score: Score) -> List<Part> {
  claim result == [Part.of(score.pulses, :polos), Part.of(score.pulses, :sangsih)]

  Player.all.map(player => Part.of(score.pulses, player))
}

// The marked pulses. The place past the end counts as the last pulse.
pub fn App.passage(self) -> Passage? {
  claim (result is none) == (@mark is none)
  claim if result is some(passage) and @mark is some(mark) {
    last = @score.pulses.size - 1
    passage.first == min(mark, @cursor) and passage.end - 1 == min(max(mark, @cursor), last)
  }

  Passage.between(try @mark, min(@cursor, @score.pulses.size - 1))
}

// What a command may do to the score. The claims on `apply` hold each command to its kind.
type Kind = looks | divides | writes | recalls

spec fn kind_of(command: Command) -> Kind {
  match command {
    :step(_) | :go_to_start | :go_to_end | :go_to_next_flag | :toggle_rehearsal => :looks
    :toggle_mark | :copy_passage => :looks
    :place(_) | :toggle_pin | :complete | :match_returns => :divides
    :change_stroke_limit(_) | :change_leap_limit(_) => :divides
    :enter(_) | :insert_rest | :delete | :delete_previous | :transpose(_) | :paste => :writes
    :undo | :redo => :recalls
  }
}

spec fn has_same_melody(before: Score, after: Score) -> Bool {
  after.pulses.size == before.pulses.size
    and every at in 0..before.pulses.size { after.pulses[at].sign() == before.pulses[at].sign() }
}

pub fn App.apply(edit self, command: Command) {
  spec was = old @score
  spec cursor = old @cursor
  spec marked = (old self).passage()
  spec is_by_hand = command is :place(_) | :toggle_pin
  spec is_at_cursor = is_by_hand and marked is none
  claim if kind_of(command) is :looks { @score == was }
  claim if kind_of(command) is :writes { @score.limits == was.limits }
  claim if command is :change_stroke_limit(_) | :change_leap_limit(_) {
    @score.pulses == was.pulses
  }

  claim if is_at_cursor or command is :enter(_) { differs_only_at(was, @score, cursor) }
  claim if is_at_cursor
      and command is :place(lane)
      and was.pulses.get(cursor) is some(:note(note)) {
    @score.pulses[cursor] == :note(Note { key: note.key, lane, is_pinned: true })
  }

  // Inserting or deleting a pulse keeps all the others, with their lanes and pins.
  claim if command is :insert_rest {
    @score.pulses == was.pulses[..cursor] + [Pulse.rest] + was.pulses[cursor..]
  }

  claim if command is :delete and marked is none {
    @score.pulses == was.pulses[..cursor] + was.pulses[min(cursor + 1, was.pulses.size)..]
  }

  claim if command is :delete_previous and marked is none {
    @score.pulses == was.pulses[..max(cursor - 1, 0)] + was.pulses[cursor..]
  }

  // **Working on a passage** changes its notes as asked, and no others, or else matches its
  // returns.
  claim if marked is some(passage) {
    match command {
      :place(lane) => passage.is_placed(was, @score, lane)
      :toggle_pin => passage.has_toggled_pins(was, @score)
      :transpose(direction) => if @notice is some(:no_key(reason)) {
        @score == was and reason.direction == direction and passage.is_stopped_by(was, reason)
      } else {
        passage.is_transposed(was, @score, direction)
      }
      :delete | :delete_previous =>
        @score.pulses == was.pulses[..passage.first] + was.pulses[passage.end..]
      :match_returns => @notice is some(:matched(outcome))
        and returns.is_matched(passage, was.pulses, @score.pulses, outcome)
        and @score.limits == was.limits
        and @cursor == (outcome.first_pin else cursor)
      else => true
    }
  }

  claim if marked is none and command is :transpose(_) | :copy_passage | :match_returns {
    @score == was and @cursor == cursor and @notice == :needs_passage
  }

  // Only copying changes the copy, and pasting inserts just that.
  claim @clipboard
    == if command is :copy_passage and marked is some(passage) {
      was.pulses[passage.first..passage.end]
    } else {
      old @clipboard
    }

  claim if command is :paste {
    at = marked?.end else cursor
    if @clipboard.is_empty() or was.pulses.size + @clipboard.size > 4096 {
      @score == was and @cursor == cursor and @passage() == marked and @notice is not none
    } else {
      @score.pulses == was.pulses[..at] + @clipboard + was.pulses[at..]
        and @passage() is some(pasted)
        and pasted.first == at
        and pasted.end == at + @clipboard.size
    }
  }

  // Going to the next flag skips none, even where the cycle starts again.
  claim if command is :go_to_next_flag {
    every at in limits.flagged_pulses(was) {
      limits.flagged_pulses(was).has(@cursor)
        and if at > cursor { cursor < @cursor <= at } else { @cursor > cursor or @cursor <= at }
    }
  }

  // **Dividing** never changes the melody. Nor does it move, free or add a pin, unless the composer
  // placed or pinned that note, at the cursor or in the passage. Matching may only add pins.
  claim if kind_of(command) is :divides {
    has_same_melody(was, @score) and every at in 0..was.pulses.size {
      (is_at_cursor and at == cursor)
        or (is_by_hand and marked is some(passage) and passage.has(at))
        or (command is :match_returns and not was.pulses[at].is_pinned())
        or @score.pulses[at] == was.pulses[at]
        or not (was.pulses[at].is_pinned() or @score.pulses[at].is_pinned())
    }
  }

  // **Completion** always answers. It keeps the limits, or else says so and changes nothing.
  claim if command is :complete {
    @score.limits == was.limits and match @notice {
      some(:completed(_)) => limits.flagged_pulses(@score).is_empty()
      some(:no_fit(_)) => @score == was and @past == old @past and @future == old @future
      else => false
    }
  }

  claim every other: Score {
    if @notice is some(:completed(_)) and is_fitting_division(other, was) {
      rank(@score.pulses) <= rank(other.pulses)
    }
  }

  // It says that no division fits only if that's so.
  claim if @notice is some(:no_fit(reason)) {
    search.is_why_nothing_fits(reason, was)
      and every other: Score { not is_fitting_division(other, was) }
  }

  // **Undo** brings back the score from before the last change, and redo takes that back.
  claim if @score != was and command is not :undo {
    @past.size == old @past.size + 1
      and (old @past).is_prefix_of(@past)
      and @past[old @past.size].score.value == was
  }

  claim if @score == was and kind_of(command) is not :recalls { @past == old @past }
  claim if command is :undo { @score == ((old @past).last()?.score.value else was) }
  claim if command is :undo and @score != was { @future.last()?.score.value == was }
  claim if command is :redo { @score == ((old @future).last()?.score.value else was) }

  before = @version()
  @notice = none
  if command is not :toggle_rehearsal { @is_rehearsing = false }
  if @passage() is some(passage) {
    @perform_on_passage(passage, command)
  } else {
    @perform_at_cursor(command)
  }

  if @score == before.score.value { return }

  @parts = parts_of(@score)
  match command {
    :undo => @future.push(before)
    :redo => @past.push(before)
    else => {
      @past.push(before)
      @future.clear()
    }
  }
}

// Drops the mark, stops a rehearsal and clears the answer to the last command.
pub fn App.return_to_editing(edit self) {
  // Nothing else changes, so it isn't a step of undo.
  claim identical(self, App { ..old self, mark: none, is_rehearsing: false, notice: none })

  @mark = none
  @is_rehearsing = false
  @notice = none
}

pub fn App.report_sheet(edit self, outcome: SheetOutcome) {
  claim identical(self, App {
    ..old self,
    mark: none,
    is_rehearsing: false,
    notice: :sheet(outcome),
  })

  @return_to_editing()
  @notice = :sheet(outcome)
}

pub fn App.rehearse_next_pulse(edit self) {
  @cursor = if @cursor + 1 < @score.pulses.size { @cursor + 1 } else { 0 }
}

fn App.version(self) -> Version { Version { score: Frozen.of(@score), cursor: @cursor } }

fn App.restore(edit self, version: Version) {
  proved require @mark is none

  @score = version.score.value
  @cursor = version.cursor
}

// What each command does while a passage is marked.
fn App.perform_on_passage(edit self, passage: Passage, command: Command) {
  match command {
    // The cursor is one end of the passage, so moving it as usual stretches that.
    :step(_) | :go_to_start | :go_to_end | :go_to_next_flag => @perform_at_cursor(command)
    :toggle_mark => @mark = none
    :place(lane) => passage.place(edit @score, lane)
    :toggle_pin => passage.toggle_pins(edit @score)
    :delete | :delete_previous => {
      @mark = none
      @cursor = passage.first
      @score.pulses.remove_range(passage.first, passage.end)
    }
    :transpose(direction) => {
      passage.transpose(edit @score, direction) catch reason { @notice = :no_key(reason) }
    }
    :copy_passage => {
      @clipboard = copy @score.pulses[passage.first..passage.end]
      @notice = :copied(@clipboard.size)
    }
    :paste => @paste(passage.end)
    :match_returns => {
      outcome = matching.match_returns(edit @score, passage)
      @mark = none
      @cursor = outcome.first_pin else @cursor
      @notice = :matched(outcome)
    }
    // The rest have no use for a passage.
    else => {
      @mark = none
      @perform_at_cursor(command)
    }
  }
}

// What each command does while nothing is marked.
fn App.perform_at_cursor(edit self, command: Command) {
  proved require @mark is none or kind_of(command) is :looks

  end = @score.pulses.size
  match command {
    :step(pulses) => @cursor += pulses.clamp(-@cursor, end - @cursor)
    :go_to_start => @cursor = 0
    :go_to_end => @cursor = end
    :enter(sign) => {
      @score.enter(@cursor, sign)
      @cursor += 1
    }
    :insert_rest => @score.pulses.insert(@cursor, :rest)
    :delete => if @cursor < end { @score.pulses.remove(@cursor) }
    :delete_previous => if @cursor > 0 {
      @cursor -= 1
      @score.pulses.remove(@cursor)
    }
    :place(lane) => @score.place(@cursor, lane)
    :toggle_pin => @score.toggle_pin(@cursor)
    :change_stroke_limit(change) => {
      @score.limits.strokes = StrokeLimit.of(@score.limits.strokes + change) else return
    }
    :change_leap_limit(change) => {
      @score.limits.leap = LeapLimit.of(@score.limits.leap + change) else return
    }
    :go_to_next_flag => {
      flagged = limits.flagged_pulses(@score)
      @cursor = flagged.first_where(at => at > @cursor) else flagged.first() else return
    }
    :complete => @complete()
    :undo => if @past.pop() is some(version) { @restore(version) }
    :redo => if @future.pop() is some(version) { @restore(version) }
    :toggle_rehearsal => {
      @is_rehearsing = not @is_rehearsing and end > 0
      if @cursor == end { @cursor = 0 }
    }
    :toggle_mark => if end > 0 { @mark = min(@cursor, end - 1) }
    :transpose(_) | :copy_passage | :match_returns => @notice = :needs_passage
    :paste => @paste(@cursor)
  }
}

// Inserts the copy before the pulse at `at`, and marks the new pulses.
fn App.paste(edit self, at: Size) {
  require at <= @score.pulses.size

  if @clipboard.is_empty() {
    @notice = :nothing_copied
  } else if @score.pulses.size + @clipboard.size > max_pasted_cycle {
    @notice = :too_long_to_paste
  } else {
    @score.pulses.replace_range(at, at, @clipboard)
    @mark = at
    @cursor = at + @clipboard.size - 1
  }
}

fn App.complete(edit self) {
  divided = completion.completed(@score) catch reason {
    if reason is :stuck_at(at) { @cursor = at }
    @notice = :no_fit(reason)
    return
  }

  var moved_notes = 0
  for at, pulse in divided.pulses {
    if pulse != @score.pulses[at] { moved_notes += 1 }
  }

  @score = divided
  @notice = :completed(moved_notes)
}
