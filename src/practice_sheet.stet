// The whole cycle as plain text, to hand to the players.
import ./app { App }
import ./limits
import ./score { Score }
import ./sheet

const title = "Two Players, One Melody: practice sheet"

// The rows are those of a screen this wide, whatever the terminal's size.
const columns = 80

fn text_of(app: App) -> Text {
  var text = "{title}\n{limits_line(app.score)}\n"
  for system in sheet.systems_as_text(app, columns) {
    text.add("\n")

    // The cursor and the mark are only styles, but a pin is a sign, and the players don't need it.
    for row in system.lines() { text.add("{row.replace("*", " ").trim_end()}\n") }
  }

  text
}

fn limits_line(score: Score) -> Text {
  flagged = limits.flagged_pulses(score).size
  verdict = if flagged == 0 {
    "Within the limits"
  } else {
    "{flagged.with_noun("pulse", "pulses")} flagged"
  }

  "Strokes in a row: {score.limits.strokes}. Widest leap: {score.limits.leap}. {verdict}."
}
