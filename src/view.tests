import random
import ./cells
import ./keystrokes { end, home, left, right }
import ./samples { pulses_of }
import ./score { Lane, Limits, Note, Pulse, Score }
import ./sessions { app_after, frame_after, render, rows_after, says_after, screen_of }

// Shows one pulse of a score on the smallest terminal that README.md asks for.
fn screen_at(score: Score, at: Size) -> Text {
  var app = App.new(score)
  app.apply(:step(at))
  screen_of(app)
}

test "a screen of any size can be drawn" (columns: u8, rows: u8) {
  _ = frame_after("12-.0".repeat(9), (Int(columns), Int(rows)))
}

test "the instruments show what each player does at the cursor, and has to remember" {
  screen = frame_after("54-54-54.c{home}{right}").text()
  expect screen.contains("Polos     1  2  3  4  x  6  7  8  9 10   damp 5 ")
  expect screen.contains("Sangsih   1  2  3 ▐█▌ 5  6  7  8  9 10   strike 4 ")
  expect screen.contains("remember 3 of 9") and screen.contains("remember 6 of 9")
  expect frame_after("4-{left}").text().contains("let 4 ring")
}

test "a long part's count isn't cut in the middle of a number" {
  var rng = random.new(1), score = Score {}
  for key in [9, 10] + List.filled_by(1022, _ => 1 + rng.below(10)) {
    score.pulses.push(:note(Note { key }))
  }

  row = screen_at(score, 1).lines().first_where(line => line.contains("strike 10, damp 9"))
  expect row is some(line) and (line.ends_with(" of 1024") or not line.contains(" of "))
}

test "both players' faults are shown in full" {
  screen = frame_after("119{home}b{right}b{right}b").text()
  expect screen.contains("Polos strikes more than 2 in a row.  Polos leaps from 1 to 9.")
  expect screen.contains("Sangsih strikes more than 2 in a row.  Sangsih leaps from 1 to 9.")
}

test "at 80 by 24, no fault or count is cut off, on any score" (seed: u64) {
  set_time_limit(120s)
  var rng = random.new(seed)
  lanes: List<Lane> = [:both, :both, :both, :polos, :sangsih]
  score = Score {
    pulses: List.filled_by([4, 40, 1200][rng.below(3)], _ => {
      Pulse.note(Note { key: 1 + rng.below(10), lane: lanes[rng.below(lanes.size)] })
    }),
    limits: Limits { strokes: [1, 2, 10, 1000][rng.below(4)], leap: rng.below(10) },
  }

  var app = App.new(score), session = ui.Session.new((80, 24))
  for _ in 0..4 {
    screen = render(edit session, edit app).text()
    expect not screen.contains("…")
    for part in app.parts {
      name = part.player.title
      expect screen.contains("{name} strikes more than {score.limits.strokes} in a row.")
        == limits.is_one_too_many(part.signs, app.cursor, score.limits.strokes)
      if limits.wide_leap(part.signs, app.cursor, score.limits.leap) is some(leap) {
        expect screen.contains("{name} leaps from {leap.from} to {leap.to}.")
      }

      row = screen.lines().first_where(line => line.contains(name) and line.contains("remember"))
      count = "remember {cells.signs_to_remember(part.cells)}"
      expect row is some(line)
        and (line.ends_with("{count} of {score.pulses.size}")
          or (score.pulses.size >= 1000 and line.ends_with(count)))
    }

    if app.cursor + 1 < score.pulses.size { app.apply(:step(1)) }
  }
}

test "the help shows w at 80 by 24, and all its other keys too" {
  expect frame_after("12").text().lines().last_items(2) == [
    " 1-9 0 key  - hold  . rest  ←→ move  i insert  P paste  x delete  u undo  r redo",
    " ↑ polos ↓ sangsih b both p pin v mark c complete Space rehearse w sheet q quit",
  ]

  expect says_after("12v", "u undo w sheet q quit")
  expect frame_after("12", (100, 24)).text().contains("Space rehearse  w sheet  q quit")
}

test "the keys for passages are shown at 80 by 24, and two systems still fit" {
  melody = "12".repeat(16)
  for help in ["v mark", "P paste", "r redo", "q quit"] { expect says_after(melody, help) }
  for help in [
    "↑ polos", "p pin", "x delete", "y copy", "P paste", "h higher", "l lower", "m match",
    "Esc unmark",
  ] {
    expect says_after("{melody}v", help)
  }

  expect rows_after("{melody}{each("", "v")}", "Melody").size == 2
}

test "at 80 by 24, nothing about a passage is cut off, however large its numbers" {
  set_time_limit(120s)
  var app = App.new(Score { pulses: pulses_of("3p 3b 10b").repeat(3400) })
  var session = ui.Session.new((80, 24))
  session.send_keys("{end}v")
  screen = render(edit session, edit app).text()
  expect screen.contains("Marked 10200 to 10200") and screen.contains("Esc unmark")

  // Both players break a limit here, which takes a line from the help.
  session.send_keys(left)
  expect render(edit session, edit app).text().lines().last_items(2).map(line => line.trim()) == [
    "Sangsih leaps from 3 to 10.",
    "Marked 10200 to 10200  y copy  P paste  h higher  l lower  m match  Esc unmark",
  ]

  session.send_keys("m")
  expect render(edit session, edit app)
    .text()
    .contains("Returns: 6799 matched, 3400 skipped. The pin on pulse 1 is in the way.")
}

test "at 80 by 24, no answer about the sheet is cut off" (outcome: SheetOutcome) {
  var app = App.new(Score {}), session = ui.Session.new((80, 24))
  app.report_sheet(outcome)
  expect render(edit session, edit app).text().contains(describe_sheet(outcome).0)
}

test "at 80 by 24, the warning about comments is whole, and hides only the separator" {
  app = app_after("{"12".repeat(16)}{each("", "v", "c")}")
  (usual, warned) = (screen_of(app), screen_of(app, has_comments_to_lose: true))
  message = " The next change will drop the comments that you added to this file."
  expect warned == usual.replace("\n{"─".repeat(80)}\n", "\n{message}\n")
  expect warned.contains(message)
}
