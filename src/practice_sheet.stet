// The whole cycle as plain text, to hand to the players.
import file_changes
import file_details
import io
import ./app { App, SheetOutcome }
import ./limits
import ./page
import ./score { Score }
import ./systems

pub const path: Path = "kotekan-sheet.txt"
const title = "Two Players, One Melody: practice sheet"

// The rows are those of a screen this wide, whatever the terminal's size.
const columns = 80

pub fn write(app: App, score_path: Path) -> SheetOutcome {
  claim (result == :no_melody) == app.score.pulses.is_empty()
  claim (result == :written) == (file_changes.Snapshot.replace_if_unchanged returned _)

  // The only thing that it writes is this score's sheet, under the sheet's name.
  claim never uses files except [files.read, file_changes.Snapshot.replace_if_unchanged]
  claim before file_changes.Snapshot.replace_if_unchanged(_, to, bytes) {
    to == path
      and not app.score.pulses.is_empty()
      and any text_of(shown) returned text { identical(shown, app) and text == bytes }
  }

  // **Someone else's file** is left alone, and so is the score's.
  claim before file_changes.Snapshot.replace_if_unchanged(seen, _, _) {
    is_at_sheet(score_path) returned false
      and (any file_changes.snapshot(from, _) returned found {
        from == path and identical(found, seen)
      })
      and if seen.bytes is some(bytes) { is_replaceable(bytes) }
  }

  if app.score.pulses.is_empty() { return :no_melody }
  replace_file(text_of(app), score_path) catch e { :failed(e.reason) }
}

fn replace_file(text: Str, score_path: Path) -> SheetOutcome {
  if is_at_sheet(score_path) { return :is_score_file }

  // Reading a pipe would freeze the screen, and a broken link could lead anywhere.
  if io.stat_no_follow(path) is not none and io.stat(path)?.kind != :file { return :not_a_sheet }

  seen = file_changes.snapshot(path)
  if seen.bytes is some(bytes) and not is_replaceable(bytes) { return :not_a_sheet }
  seen.replace_if_unchanged(path, text)
  :written
}

// This goes by where a save would land, since the score's file may still be missing or blank.
fn is_at_sheet(score_path: Path) -> Bool {
  io.is_within(path, file_details.resolve_link(score_path)) catch io.Error {
    reason: :missing | :not_folder | :denied | :invalid,
    ..,
  } {
    false  // No save can land anywhere, and that needn't stop the sheet.
  }
}

// An editor may have given a sheet a byte-order mark, or other line ends.
fn is_replaceable(contents: [u8]) -> Bool {
  claim if result {
    rest = page.without_mark(contents)
    rest.starts_with(title) or every byte in rest { byte.is_space() }
  }

  text = contents.strip_prefix("\u{feff}") else contents
  text.trim().is_empty() or text.cut('\n').0.trim_end() == title
}

fn text_of(app: App) -> Text {
  var text = "{title}\n{limits_line(app.score)}\n"
  for rows in systems.as_text(app, columns) {
    text.add("\n")

    // The cursor and the mark are only styles, but a pin is a sign, and the players don't need it.
    for row in rows.lines() { text.add("{row.replace("*", " ").trim_end()}\n") }
  }

  text
}

fn limits_line(score: Score) -> Text {
  verdict = match limits.flagged_pulses(score).size {
    0 => "Within the limits"
    1 => "1 pulse flagged"
    count => "{count} pulses flagged"  // Unlike the screen's, this count has no comma.
  }

  "Strokes in a row: {score.limits.strokes}. Widest leap: {score.limits.leap}. {verdict}."
}
