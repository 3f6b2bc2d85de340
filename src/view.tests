import random
import ./cells
import ./editor
import ./keystrokes { backspace, down, end, escape, home, insert, left, page_up, right, up }
import ./samples { pulses_of }
import ./score { Lane, Limits, Note, Pulse, Score }
import ./sessions {
  app_after, frame_after, highlighted_after, marked_after, pulses_after, render, rows_after,
  says_after, screen_of, system_starts,
}

test "digits enter keys, and 0 is the tenth" {
  expect rows_after("19.0-", "Melody") == ["1 9 . 10 - ↺"]
}

test "typing replaces the pulse at the cursor" {
  expect rows_after("123{home}{right}7", "Melody") == ["1 7 3 ↺"]
}

test "pulses can be inserted and deleted" {
  expect rows_after("123{left}i", "Melody") == ["1 2 . 3 ↺"]
  expect rows_after("123{home}x", "Melody") == ["2 3 ↺"]
  expect rows_after("123{left}{backspace}", "Melody") == ["1 3 ↺"]
  expect rows_after("1x{home}{backspace}", "Melody") == ["1 ↺"]
}

test "a long melody is wrapped, and Page Up goes to the system above" {
  keys = "{"1234".repeat(4)}56{left}{page_up}9"
  expect rows_after(keys, "Melody") == ["1 9 3 4 1 2 3 4 1 2 3 4 1 2 3 4", "5 6 ↺"]
}

test "the screen follows the cursor" {
  expect ui.highlighted_text(frame_after("{"1".repeat(400)}7{left}")).trim() == "7"
  expect frame_after("{"1".repeat(400)}{home}{right}").text().contains("Pulse 2 of 400")
}

test "an empty cycle shows one system, with its end and no numbers" {
  expect rows_after("", "Melody") == ["↺"] and not says_after("", "╷")
}

test "the screen turns by whole screenfuls, and the end of a full system stays on it" {
  var keys = "12".repeat(16)
  expect system_starts(frame_after(keys).text()) == [1, 17]
  expect rows_after(keys, "Melody")[1].ends_with("↺")
  keys += "3"
  expect system_starts(frame_after(keys).text()) == [33]
  keys += "{left}{left}"
  expect system_starts(frame_after(keys).text()) == [1, 17]
  expect says_after(keys, "Pulse 32 of 33") and not says_after(keys, "↺")
  keys += page_up
  expect says_after(keys, "Pulse 16 of 33")
  keys += insert
  expect says_after(keys, "Pulse 16 of 34") and pulses_after(keys)[15] == :rest
}

test "a new note waits in the polos lane, and one that's moved is pinned" {
  keys = "3456{home}{up}{right}b{right}{down}"
  expect rows_after(keys, "Polos") == ["3* !4* . 6"]
  expect rows_after(keys, "Sangsih") == [". 4* 5* ."]
  expect rows_after(keys, "damp") == ["x6 x3 x4", "x4 x5"]
}

test "p pins a note where it is, or frees it" {
  expect rows_after("3.{home}p", "Polos") == ["3* ."]
  expect rows_after("3.{home}{down}p", "Sangsih") == ["3 ."]
}

test "a corrected note keeps its lane and its pin" {
  expect rows_after("3.{home}{down}7", "Sangsih") == ["7* ."]
}

test "a stroke that breaks a limit is flagged, and n goes to it and says why" {
  expect rows_after("1.9.888.", "Polos") == ["!1 . !9 . 8 8 !8 ."]
  expect frame_after("1.9.888.").text().contains("3 pulses flagged")
  expect frame_after("1.9.888.n").text().contains("Polos leaps from 8 to 1.")
  expect frame_after("1.9.888.nnn").text().contains("Polos strikes more than 2 in a row.")
}

test "the limits can be changed, as far as they make sense" {
  expect frame_after("1.9.888.]>>>>>").text().contains("Within the limits")
  expect rows_after("[[[<<<<<", "Strokes in a row:")[0].starts_with("1 [ ] Widest leap: 0 ")
  expect rows_after(">".repeat(12), "Strokes in a row:")[0].contains("Widest leap: 9 ")
}

test "c completes the division around the pins" {
  keys = "5454{home}{down}c"
  expect rows_after(keys, "Polos") == [". 4 . 4"] and rows_after(keys, "Sangsih") == ["5* . 5 ."]
  expect frame_after(keys).text().contains("Complete. 1 note moved.")
  expect frame_after("{keys}c").text().contains("Complete. No note had to move.")
  expect not frame_after("{keys}{right}").text().contains("Complete.")
}

test "c says so when no division fits, and moves nothing" {
  expect frame_after("159.c").text().contains("No division fits pulses 1 to 3.")
  expect ui.highlighted_text(frame_after("159.c")).trim() == "9"
  expect rows_after("159.c", "Sangsih") == [". . . ."]
  expect frame_after("123[c").text().contains("No division fits where the cycle starts again.")
}

test "repeated cells are bracketed beside each lane" {
  expect rows_after("54545434c", "repeat")
    == ["╭×3─────┬───────┬──────╮", "╰×4─────┴───────┴───────┴──────╯"]
}

test "a run of one sign has no ticks" {
  expect rows_after("1234", "repeat") == ["", "╰×4────────────╯"]
}

test "a bracket carries on into the next system" {
  expect rows_after("{"1234567".repeat(2)}9898", "repeat")[2] == "┬──────╮"
}

test "u undoes a whole completion, and r redoes it unless something else has changed" {
  expect rows_after("5454cu", "Sangsih") == [". . . ."]
  expect rows_after("5454cur", "Sangsih") == [". 4 . 4"]
  expect rows_after("123uu7r", "Melody") == ["1 7 ↺"]
}

test "the instruments show what each player does at the cursor, and has to remember" {
  screen = frame_after("54-54-54.c{home}{right}").text()
  expect screen.contains("Polos     1  2  3  4  x  6  7  8  9 10   damp 5 ")
  expect screen.contains("Sangsih   1  2  3 ▐█▌ 5  6  7  8  9 10   strike 4 ")
  expect screen.contains("remember 3 of 9") and screen.contains("remember 6 of 9")
  expect frame_after("4-{left}").text().contains("let 4 ring")
}

test "a rehearsal goes round the cycle until another key is pressed" {
  var app = App.new(Score {}), session = ui.Session.new((80, 24)), heard = ""
  session.send_keys("123 ")
  for beat in 0..7 {
    if beat == 4 { session.send_keys("p") }
    heard.add(ui.highlighted_text(render(edit session, edit app)).trim())
    session.advance(editor.rehearsal_pulse)
  }

  expect heard == "1231222"
}

// Shows one pulse of a score on the smallest terminal that README.md asks for.
fn screen_at(score: Score, at: Size) -> Text {
  var app = App.new(score)
  app.apply(:step(at))
  screen_of(app)
}

test "both players' faults are shown in full" {
  screen = frame_after("119{home}b{right}b{right}b").text()
  expect screen.contains("Polos strikes more than 2 in a row.  Polos leaps from 1 to 9.")
  expect screen.contains("Sangsih strikes more than 2 in a row.  Sangsih leaps from 1 to 9.")
}

test "a long part's count isn't cut in the middle of a number" {
  var rng = random.new(1), score = Score {}
  for key in [9, 10] + List.filled_by(1022, _ => 1 + rng.below(10)) {
    score.pulses.push(:note(Note { key }))
  }

  row = screen_at(score, 1).lines().first_where(line => line.contains("strike 10, damp 9"))
  expect row is some(line) and (line.ends_with(" of 1024") or not line.contains(" of "))
}

test "at 80 by 24, no fault or count is cut off, on any score" (seed: u64) {
  set_time_limit(120s)
  var rng = random.new(seed)
  lanes: List<Lane> = [:both, :both, :both, :polos, :sangsih]
  score = Score {
    pulses: List.filled_by([4, 40, 1200][rng.below(3)], _ => {
      Pulse.note(Note { key: 1 + rng.below(10), lane: lanes[rng.below(lanes.size)] })
    }),
    limits: Limits { strokes: [1, 2, 10, 1000][rng.below(4)], leap: rng.below(10) },
  }

  var app = App.new(score), session = ui.Session.new((80, 24))
  for _ in 0..4 {
    screen = render(edit session, edit app).text()
    expect not screen.contains("…")
    for part in app.parts {
      name = part.player.title
      expect screen.contains("{name} strikes more than {score.limits.strokes} in a row.")
        == limits.is_one_too_many(part.signs, app.cursor, score.limits.strokes)
      if limits.wide_leap(part.signs, app.cursor, score.limits.leap) is some(leap) {
        expect screen.contains("{name} leaps from {leap.from} to {leap.to}.")
      }

      row = screen.lines().first_where(line => line.contains(name) and line.contains("remember"))
      count = "remember {cells.signs_to_remember(part.cells)}"
      expect row is some(line)
        and (line.ends_with("{count} of {score.pulses.size}")
          or (score.pulses.size >= 1000 and line.ends_with(count)))
    }

    if app.cursor + 1 < score.pulses.size { app.apply(:step(1)) }
  }
}

test "a screen of any size can be drawn" (columns: u8, rows: u8) {
  _ = frame_after("12-.0".repeat(9), (Int(columns), Int(rows)))
}

test "a key that comes right after Esc isn't lost, but with nothing marked Alt does nothing" {
  expect rows_after("567v{home}{escape}x", "Melody") == ["6 7 ↺"]
  expect highlighted_after("567v{left}{escape}{home}") == ["5"]
  expect marked_after("567v{home}{escape}{each("z", escape)}") is none
  expect rows_after("567{home}{escape}x{escape}b{escape}1", "Polos") == ["!5 !6 !7"]
}

test "the keys for passages are shown at 80 by 24, and two systems still fit" {
  melody = "12".repeat(16)
  for help in ["v mark", "P paste", "r redo", "q quit"] { expect says_after(melody, help) }
  for help in [
    "↑ polos", "p pin", "x delete", "y copy", "P paste", "h higher", "l lower", "m match",
    "Esc unmark",
  ] {
    expect says_after("{melody}v", help)
  }

  expect rows_after("{melody}{each("", "v")}", "Melody").size == 2
}

test "at 80 by 24, nothing about a passage is cut off, however large its numbers" {
  set_time_limit(120s)
  var app = App.new(Score { pulses: pulses_of("3p 3b 10b").repeat(3400) })
  var session = ui.Session.new((80, 24))
  session.send_keys("{end}v")
  screen = render(edit session, edit app).text()
  expect screen.contains("Marked 10200 to 10200") and screen.contains("Esc unmark")

  // Both players break a limit here, which takes a line from the help.
  session.send_keys(left)
  expect render(edit session, edit app).text().lines().last_items(2).map(line => line.trim()) == [
    "Sangsih leaps from 3 to 10.",
    "Marked 10200 to 10200  y copy  P paste  h higher  l lower  m match  Esc unmark",
  ]

  session.send_keys("m")
  expect render(edit session, edit app)
    .text()
    .contains("Returns: 6799 matched, 3400 skipped. The pin on pulse 1 is in the way.")
}

test "at 80 by 24, no answer about the sheet is cut off" (outcome: SheetOutcome) {
  var app = App.new(Score {}), session = ui.Session.new((80, 24))
  app.report_sheet(outcome)
  expect render(edit session, edit app).text().contains(describe_sheet(outcome).0)
}

test "the help shows w at 80 by 24, and all its other keys too" {
  expect frame_after("12").text().lines().last_items(2) == [
    " 1-9 0 key  - hold  . rest  ←→ move  i insert  P paste  x delete  u undo  r redo",
    " ↑ polos ↓ sangsih b both p pin v mark c complete Space rehearse w sheet q quit",
  ]

  expect says_after("12v", "u undo w sheet q quit")
  expect frame_after("12", (100, 24)).text().contains("Space rehearse  w sheet  q quit")
}

test "at 80 by 24, the warning about comments is whole, and hides only the separator" {
  app = app_after("{"12".repeat(16)}{each("", "v", "c")}")
  (usual, warned) = (screen_of(app), screen_of(app, has_comments_to_lose: true))
  message = " The next change will drop the comments that you added to this file."
  expect warned == usual.replace("\n{"─".repeat(80)}\n", "\n{message}\n")
  expect warned.contains(message)
}
