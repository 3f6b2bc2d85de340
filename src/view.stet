// What the screen shows.
import extra/term_ui as ui
import extra/tui { Style }
import ./app { App, SheetOutcome, max_pasted_cycle }
import ./document { SaveStatus }
import ./instruments
import ./limits
import ./matching { Outcome }
import ./passage { Passage }
import ./practice_sheet
import ./score { Score }
import ./systems

const muted = Style { dim: true }
const success = Style { color: :green }
const warning = Style { color: :red, bold: true }

const writing_keys = [
  ("1-9 0", "key"),
  ("-", "hold"),
  (".", "rest"),
  ("←→", "move"),
  ("i", "insert"),
  ("P", "paste"),
  ("x", "delete"),
  ("u", "undo"),
  ("r", "redo"),
]

const dividing_keys = [
  ("↑", "polos"),
  ("↓", "sangsih"),
  ("b", "both"),
  ("p", "pin"),
  ("v", "mark"),
  ("c", "complete"),
  ("Space", "rehearse"),
  ("w", "sheet"),
  ("q", "quit"),
]

// While a passage is marked, these two take the place of those above.
const stretching_keys = [
  ("←→", "stretch"),
  ("↑", "polos"),
  ("↓", "sangsih"),
  ("b", "both"),
  ("p", "pin"),
  ("x", "delete"),
  ("u", "undo"),
  ("w", "sheet"),
  ("q", "quit"),
]

const passage_keys = [
  ("y", "copy"),
  ("P", "paste"),
  ("h", "higher"),
  ("l", "lower"),
  ("m", "match"),
  ("Esc", "unmark"),
]

pub fn show(app: App, columns: Size, saving: SaveStatus, has_comments_to_lose: Bool = false) {
  title_line(app, saving)
  limits_line(app.score)
  ui.canvas((edit frame) => systems.draw(edit frame, app))

  // A row of its own would leave no room for a second system at 80 by 24.
  if has_comments_to_lose {
    ui.label(" The next change will drop the comments that you added to this file.", style: warning)
  } else {
    ui.separator()
  }

  ui.canvas(height: :fixed(2), (edit frame) => instruments.draw(edit frame, app))

  // If both players break a limit, the second needs a line too, and takes one from the help.
  faults = faults_at_cursor(app)
  passage = app.passage()
  status_line(app, faults.first())
  if app.notice is none and faults is [_, second] {
    ui.label(" {second}", style: warning)
  } else if passage is none {
    help_line(writing_keys, columns)
  } else {
    help_line(stretching_keys, columns)
  }

  if passage is some(marked) {
    passage_line(marked, columns)
  } else {
    help_line(dividing_keys, columns)
  }
}

fn title_line(app: App, saving: SaveStatus) {
  ui.row(padding: (1, 0), () => {
    match saving {
      :saved | :waiting => {
        ui.label("Two Players, One Melody", style: Style { bold: true }, width: :fill)
        size = app.score.pulses.size
        if app.cursor < size { ui.label("Pulse {app.cursor + 1} of {size}   ") }
        ui.label(if saving is :saved { "Saved" } else { "Saving" }, style: muted)
      }
      :changed_elsewhere => {
        ui.label("Not saved: something else has changed the file. O overwrites it.", style: warning)
      }
      :failed(error) => ui.label("Not saved: {error.reason}", style: warning)
    }
  })
}

fn limits_line(score: Score) {
  flagged = limits.flagged_pulses(score).size
  ui.row(gap: 1, padding: (1, 0), () => {
    ui.label("Strokes in a row: {score.limits.strokes}")
    ui.label("[ ] ", style: muted)
    ui.label("Widest leap: {score.limits.leap}")
    ui.label("< >", style: muted)
    ui.spacer()
    if flagged == 0 {
      ui.label("Within the limits", style: success)
    } else {
      ui.label("{flagged.with_noun("pulse", "pulses")} flagged", style: warning)
      ui.label("n next", style: muted)
    }
  })
}

fn status_line(app: App, fault: Str?) {
  (text, style): (Text, Style) = match app.notice {
    none if app.score.pulses.is_empty() =>
      ("Type a melody. Keys go from 1 up to 10, which is typed as 0.", success)
    none if fault is some(why) => (why, warning)
    none => ("* is pinned, ! breaks a limit, and x damps a key.", muted)
    some(:completed(0)) => ("Complete. No note had to move.", success)
    some(:completed(moved)) => ("Complete. {moved.with_noun("note", "notes")} moved.", success)
    some(:no_fit(:stuck_at(at))) =>
      ("No division fits pulses 1 to {at + 1}. Free a pin or loosen a limit.", warning)
    some(:no_fit(:cannot_repeat)) =>
      ("No division fits where the cycle starts again. Free a pin or loosen a limit.", warning)
    some(:needs_passage) => ("Mark a passage first: press v, and move the cursor.", warning)
    some(:no_key(note)) =>
      ("The note on pulse {note.at + 1} can't go any {note.direction.name}.", warning)
    some(:copied(pulses)) => ("Copied {pulses.with_noun("pulse", "pulses")}.", success)
    some(:nothing_copied) => ("Nothing has been copied. Mark a passage, and press y.", warning)
    some(:too_long_to_paste) =>
      ("Not pasted: the cycle would exceed {max_pasted_cycle.with_commas()} pulses.", warning)
    some(:matched(outcome)) => describe_matching(outcome)
    some(:sheet(outcome)) => describe_sheet(outcome)
  }

  ui.label(" {text}", style: style)
}

fn describe_matching(outcome: Outcome) -> (Text, Style) {
  counts = "Returns: {outcome.matched} matched, {outcome.skipped} skipped."
  pin = outcome.first_pin else return (counts, success)
  ("{counts} The pin on pulse {pin + 1} is in the way.", warning)
}

fn describe_sheet(outcome: SheetOutcome) -> (Text, Style) {
  name = practice_sheet.path.display()
  match outcome {
    :written => ("The practice sheet was written to {name}.", success)
    :no_melody => ("There's no melody to write.", warning)
    :is_score_file => ("Can't write {name}: it's this score's own file.", warning)
    :not_a_sheet => ("Can't write {name}: what's there isn't a sheet. Move it first.", warning)
    // The longest reasons leave no room for the name.
    :failed(reason) => ("Can't write sheet: {reason}.", warning)
  }
}

// Says why the pulse is flagged, in a line for each player who breaks a limit there.
fn faults_at_cursor(app: App) -> List<Text> {
  (at, allowed) = (app.cursor, app.score.limits)
  var lines = List<Text>()
  if at == app.score.pulses.size { return lines }

  for part in app.parts {
    var faults = List<Text>()
    if limits.is_one_too_many(part.signs, at, allowed.strokes) {
      faults.push("{part.player.title} strikes more than {allowed.strokes} in a row.")
    }

    if limits.wide_leap(part.signs, at, allowed.leap) is some(leap) {
      faults.push("{part.player.title} leaps from {leap.from} to {leap.to}.")
    }

    if not faults.is_empty() { lines.push(faults.join("  ")) }
  }

  lines
}

fn passage_line(passage: Passage, columns: Size) {
  ui.row(() => {
    ui.label(" Marked {passage.first + 1} to {passage.end} ", style: systems.marked)
    help_line(passage_keys, columns)
  })
}

// The entries are two spaces apart if there's room, and otherwise one.
fn help_line(keys: [(Str, Str)], columns: Size) {
  spaced_out = keys.map(((key, meaning)) => " {key} {meaning}").join(" ")
  gap = if spaced_out.char_count() <= columns { " " } else { "" }
  runs = keys.flat_map(((key, meaning)) => [
    tui.Run { text: " {key} ", style: Style { bold: true } },
    tui.Run { text: "{meaning}{gap}", style: muted },
  ])
  ui.styled_text(runs)
}
