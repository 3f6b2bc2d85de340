// The state of the editor, and what the composer can do to it. This module knows nothing about the
// screen or the keyboard.
part command_rules

import system { FsError }
import ./completion
import ./division { is_fitting_division, rank }
import ./limits
import ./matching { Outcome }
import ./parts { Part }
import ./passage { Direction, NoKey, Passage }
import ./returns
import ./score { Lane, LeapLimit, Note, Player, Pulse, Score, Sign, StrokeLimit, differs_only_at }
import ./search { NoFit }

// A paste can't make the cycle longer than this, though typing can.
pub const max_pasted_cycle = 4096

pub type Command =
  | step(Int)  // Moves the cursor by this many pulses.
  | go_to_start
  | go_to_end
  | enter(Sign)
  | insert_rest
  | delete
  | delete_previous
  | place(Lane)
  | toggle_pin
  | change_stroke_limit(i8)
  | change_leap_limit(i8)
  | go_to_next_flag
  | complete
  | undo
  | redo
  | toggle_rehearsal
  | toggle_mark
  | transpose(Direction)
  | copy_passage
  | paste
  | match_returns

// The answer to the last command, which is shown until the next.
pub type Notice =
  | completed(moved_notes: Size)
  | no_fit(NoFit)
  | needs_passage
  | no_key(NoKey)
  | copied(pulses: Size)
  | nothing_copied
  | too_long_to_paste
  | matched(Outcome)
  | sheet(SheetOutcome)

// What came of asking for a practice sheet.
pub type SheetOutcome = written | no_melody | is_score_file | not_a_sheet | failed(FsError)

// The score is shared, since the whole App is copied for every key.
type Version { score: Frozen<Score>, cursor: Size }
  claim @cursor <= @score.pulses.size

pub type App {
  pub readonly score: Score,
  // Finding cells is too slow to repeat for every frame, so these are renewed when the score
  // changes.
  pub readonly parts: List<Part>,
  // A pulse, or the empty place after the last one, where the melody grows.
  pub readonly cursor: Size = 0,
  // The pulse at which the passage was begun. Its other end is the cursor.
  mark: Size? = none,
  pub readonly notice: Notice? = none,
  // In a rehearsal, the cursor goes round the cycle by itself, until the next command.
  pub readonly is_rehearsing: Bool = false,
  // The last passage that was copied, which is empty until then. Undo leaves it alone.
  clipboard: List<Pulse> = [],
  past: List<Version> = [],
  future: List<Version> = [],
}
  claim @cursor <= @score.pulses.size
  claim if @mark is some(at) { at < @score.pulses.size }
  // The parts on the screen are never stale. The exceptions are the private steps of `apply`.
  claim every method except [perform_at_cursor, perform_on_passage, paste, restore, complete] {
    if (old self).has_fresh_parts() { @has_fresh_parts() }
  }

spec fn App.has_fresh_parts(self) -> Bool { @parts == parts_of(@score) }

pub fn App.new(score: Score) -> App {
  claim result.score == score and result.has_fresh_parts()

  App { score, parts: parts_of(score) }
}

fn parts_of(score: Score) -> List<Part> {
  claim result == [Part.of(score.pulses, :polos), Part.of(score.pulses, :sangsih)]

  Player.all.map(player => Part.of(score.pulses, player))
}

// The marked pulses. The place past the end counts as the last pulse.
pub fn App.passage(self) -> Passage? {
  claim (result is none) == (@mark is none)
  claim if result is some(passage) and @mark is some(mark) {
    last = @score.pulses.size - 1
    passage.first == min(mark, @cursor) and passage.end - 1 == min(max(mark, @cursor), last)
  }

  Passage.between(try @mark, min(@cursor, @score.pulses.size - 1))
}

pub fn App.apply(edit self, command: Command) {
  // src/command_rules.stet defines these three.
  claim is_carried_out(command, old self, self)
  claim keeps_to_its_kind(command, old self, self)
  claim is_kept_for_undo(command, old self, self)

  // Only copying changes the copy, and only completion says whether a division fits.
  claim @clipboard == old @clipboard or (command is :copy_passage and old @mark is not none)
  claim if @notice is some(:completed(_) | :no_fit(_)) { command is :complete }

  before = @version()
  @notice = none
  if command is not :toggle_rehearsal { @is_rehearsing = false }
  if @passage() is some(passage) {
    @perform_on_passage(passage, command)
  } else {
    @perform_at_cursor(command)
  }

  if @score == before.score.value { return }

  @parts = parts_of(@score)
  match command {
    :undo => @future.push(before)
    :redo => @past.push(before)
    else => {
      @past.push(before)
      @future.clear()
    }
  }
}

// Drops the mark, stops a rehearsal and clears the answer to the last command.
pub fn App.return_to_editing(edit self) {
  // Nothing else changes, so it isn't a step of undo.
  claim identical(self, App { ..old self, mark: none, is_rehearsing: false, notice: none })

  @mark = none
  @is_rehearsing = false
  @notice = none
}

pub fn App.report_sheet(edit self, outcome: SheetOutcome) {
  claim identical(self, App {
    ..old self,
    mark: none,
    is_rehearsing: false,
    notice: :sheet(outcome),
  })

  @return_to_editing()
  @notice = :sheet(outcome)
}

pub fn App.rehearse_next_pulse(edit self) {
  @cursor = if @cursor + 1 < @score.pulses.size { @cursor + 1 } else { 0 }
}

fn App.version(self) -> Version { Version { score: Frozen.of(@score), cursor: @cursor } }

fn App.restore(edit self, version: Version) {
  proved require @mark is none

  @score = version.score.value
  @cursor = version.cursor
}

// What each command does while a passage is marked.
fn App.perform_on_passage(edit self, passage: Passage, command: Command) {
  match command {
    // The cursor is one end of the passage, so moving it as usual stretches that.
    :step(_) | :go_to_start | :go_to_end | :go_to_next_flag => @perform_at_cursor(command)
    :toggle_mark => @mark = none
    :place(lane) => passage.place(edit @score, lane)
    :toggle_pin => passage.toggle_pins(edit @score)
    :delete | :delete_previous => {
      @mark = none
      @cursor = passage.first
      @score.pulses.remove_range(passage.first, passage.end)
    }
    :transpose(direction) => {
      passage.transpose(edit @score, direction) catch reason { @notice = :no_key(reason) }
    }
    :copy_passage => {
      @clipboard = copy @score.pulses[passage.first..passage.end]
      @notice = :copied(@clipboard.size)
    }
    :paste => @paste(passage.end)
    :match_returns => {
      outcome = matching.match_returns(edit @score, passage)
      @mark = none
      @cursor = outcome.first_pin else @cursor
      @notice = :matched(outcome)
    }
    // The rest have no use for a passage.
    else => {
      @mark = none
      @perform_at_cursor(command)
    }
  }
}

// What each command does while nothing is marked.
fn App.perform_at_cursor(edit self, command: Command) {
  proved require @mark is none or kind_of(command) is :looks

  end = @score.pulses.size
  match command {
    :step(pulses) => @cursor += pulses.clamp(-@cursor, end - @cursor)
    :go_to_start => @cursor = 0
    :go_to_end => @cursor = end
    :enter(sign) => {
      @score.enter(@cursor, sign)
      @cursor += 1
    }
    :insert_rest => @score.pulses.insert(@cursor, :rest)
    :delete => if @cursor < end { @score.pulses.remove(@cursor) }
    :delete_previous => if @cursor > 0 {
      @cursor -= 1
      @score.pulses.remove(@cursor)
    }
    :place(lane) => @score.place(@cursor, lane)
    :toggle_pin => @score.toggle_pin(@cursor)
    :change_stroke_limit(change) => {
      @score.limits.strokes = StrokeLimit.of(@score.limits.strokes + change) else return
    }
    :change_leap_limit(change) => {
      @score.limits.leap = LeapLimit.of(@score.limits.leap + change) else return
    }
    :go_to_next_flag => {
      flagged = limits.flagged_pulses(@score)
      @cursor = flagged.first_where(at => at > @cursor) else flagged.first() else return
    }
    :complete => @complete()
    :undo => if @past.pop() is some(version) { @restore(version) }
    :redo => if @future.pop() is some(version) { @restore(version) }
    :toggle_rehearsal => {
      @is_rehearsing = not @is_rehearsing and end > 0
      if @cursor == end { @cursor = 0 }
    }
    :toggle_mark => if end > 0 { @mark = min(@cursor, end - 1) }
    :transpose(_) | :copy_passage | :match_returns => @notice = :needs_passage
    :paste => @paste(@cursor)
  }
}

// Inserts the copy before the pulse at `at`, and marks the new pulses.
fn App.paste(edit self, at: Size) {
  require at <= @score.pulses.size

  if @clipboard.is_empty() {
    @notice = :nothing_copied
  } else if @score.pulses.size + @clipboard.size > max_pasted_cycle {
    @notice = :too_long_to_paste
  } else {
    @score.pulses.replace_range(at, at, @clipboard)
    @mark = at
    @cursor = at + @clipboard.size - 1
  }
}

fn App.complete(edit self) {
  divided = completion.completed(@score) catch reason {
    if reason is :stuck_at(at) { @cursor = at }
    @notice = :no_fit(reason)
    return
  }

  var moved_notes = 0
  for at, pulse in divided.pulses {
    if pulse != @score.pulses[at] { moved_notes += 1 }
  }

  @score = divided
  @notice = :completed(moved_notes)
}
