// The keys for passages are in src/passage.tests, and those that save or quit in src/scenes/.
import ./editor
import ./keystrokes { backspace, down, escape, home, left, right, up }
import ./score { Score }
import ./sessions { frame_after, highlighted_after, marked_after, render, rows_after }

test "digits enter keys, and 0 is the tenth" {
  expect rows_after("19.0-", "Melody") == ["1 9 . 10 - ↺"]
}

test "typing replaces the pulse at the cursor" {
  expect rows_after("123{home}{right}7", "Melody") == ["1 7 3 ↺"]
}

test "pulses can be inserted and deleted" {
  expect rows_after("123{left}i", "Melody") == ["1 2 . 3 ↺"]
  expect rows_after("123{home}x", "Melody") == ["2 3 ↺"]
  expect rows_after("123{left}{backspace}", "Melody") == ["1 3 ↺"]
  expect rows_after("1x{home}{backspace}", "Melody") == ["1 ↺"]
}

test "a new note waits in the polos lane, and one that's moved is pinned" {
  keys = "3456{home}{up}{right}b{right}{down}"
  expect rows_after(keys, "Polos") == ["3* !4* . 6"]
  expect rows_after(keys, "Sangsih") == [". 4* 5* ."]
  expect rows_after(keys, "damp") == ["x6 x3 x4", "x4 x5"]
}

test "p pins a note where it is, or frees it" {
  expect rows_after("3.{home}p", "Polos") == ["3* ."]
  expect rows_after("3.{home}{down}p", "Sangsih") == ["3 ."]
}

test "a corrected note keeps its lane and its pin" {
  expect rows_after("3.{home}{down}7", "Sangsih") == ["7* ."]
}

test "a stroke that breaks a limit is flagged, and n goes to it and says why" {
  expect rows_after("1.9.888.", "Polos") == ["!1 . !9 . 8 8 !8 ."]
  expect frame_after("1.9.888.").text().contains("3 pulses flagged")
  expect frame_after("1.9.888.n").text().contains("Polos leaps from 8 to 1.")
  expect frame_after("1.9.888.nnn").text().contains("Polos strikes more than 2 in a row.")
}

test "the limits can be changed, as far as they make sense" {
  expect frame_after("1.9.888.]>>>>>").text().contains("Within the limits")
  expect rows_after("[[[<<<<<", "Strokes in a row:")[0].starts_with("1 [ ] Widest leap: 0 ")
  expect rows_after(">".repeat(12), "Strokes in a row:")[0].contains("Widest leap: 9 ")
}

test "c completes the division around the pins" {
  keys = "5454{home}{down}c"
  expect rows_after(keys, "Polos") == [". 4 . 4"] and rows_after(keys, "Sangsih") == ["5* . 5 ."]
  expect frame_after(keys).text().contains("Complete. 1 note moved.")
  expect frame_after("{keys}c").text().contains("Complete. No note had to move.")
  expect not frame_after("{keys}{right}").text().contains("Complete.")
}

test "c says so when no division fits, and moves nothing" {
  expect frame_after("159.c").text().contains("No division fits pulses 1 to 3.")
  expect ui.highlighted_text(frame_after("159.c")).trim() == "9"
  expect rows_after("159.c", "Sangsih") == [". . . ."]
  expect frame_after("123[c").text().contains("No division fits where the cycle starts again.")
}

test "u undoes a whole completion, and r redoes it unless something else has changed" {
  expect rows_after("5454cu", "Sangsih") == [". . . ."]
  expect rows_after("5454cur", "Sangsih") == [". 4 . 4"]
  expect rows_after("123uu7r", "Melody") == ["1 7 ↺"]
}

test "a rehearsal goes round the cycle until another key is pressed" {
  var app = App.new(Score {}), session = ui.Session.new((80, 24)), heard = ""
  session.send_keys("123 ")
  for beat in 0..7 {
    if beat == 4 { session.send_keys("p") }
    heard.add(ui.highlighted_text(render(edit session, edit app)).trim())
    session.advance(editor.rehearsal_pulse)
  }

  expect heard == "1231222"
}

test "a key that comes right after Esc isn't lost, but with nothing marked Alt does nothing" {
  expect rows_after("567v{home}{escape}x", "Melody") == ["6 7 ↺"]
  expect highlighted_after("567v{left}{escape}{home}") == ["5"]
  expect marked_after("567v{home}{escape}{each("z", escape)}") is none
  expect rows_after("567{home}{escape}x{escape}b{escape}1", "Polos") == ["!5 !6 !7"]
}
