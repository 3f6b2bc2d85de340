// Marking a passage and working on it, by its keys. src/matching.tests has those of m.
import extra/term_ui as ui
import ./app { App }
import ./keystrokes {
  backspace, delete, down, end, escape, go_to, home, left, mark, page_up, repeats_keys, right, up,
}
import ./samples { figure, pulses_of }
import ./sessions {
  app_after, frame_after, highlighted_after, marked_after, melody_after, part_after, pins_after,
  pulses_after, render, says_after,
}

test "the passage runs from the mark to the cursor, either way, and is highlighted" {
  keys = each("56789{home}{right}v{right}{right}", "56789{left}{left}v{left}{left}")
  expect highlighted_after(keys) == ["6 7 8", "Marked 2 to 4"]
}

test "a passage is highlighted on each system that it reaches" {
  expect highlighted_after("{"1".repeat(14)}2345{left}{left}v{left}{left}")
    == ["2 3", "4", "Marked 15 to 17"]
}

test "the place past the end counts as the last pulse, and an empty cycle can't be marked" {
  expect marked_after("567v") == "3 to 3" and marked_after("567{home}v{end}") == "1 to 3"
  expect marked_after("v") is none and marked_after("v5") is none
}

test "n and the page keys stretch the passage too" {
  expect marked_after("8.888.{home}vn") == "1 to 5"
  expect marked_after("{"1.".repeat(10)}v{page_up}") == "5 to 20"
}

test "v again or Esc drops the mark, and a key that means nothing doesn't" {
  expect highlighted_after("567v{home}{each("v", escape)}") == ["5"]
  expect marked_after("567v{home}z") == "1 to 3"
}

test "with nothing marked, Esc doesn't even clear the answer to the last command" {
  expect frame_after("5454c{escape}").text().contains("Complete.")
}

test "the other keys drop the mark, and then work as they do without it" {
  key = each("5", "0", "-", ".", "i", "[", "]", "<", ">", "c", "u", "r", " ")
  expect frame_after("54543u{home}v{right}{key}").text()
    == frame_after("54543u{home}{right}{key}").text()
}

test "a passage's notes are placed and pinned together, in one step, and stay marked" {
  (key, letter) = each((up, "p"), (down, "s"), ("b", "b"))
  keys = "12-.34{mark(2, 5)}{key}"
  expect pulses_after(keys) == pulses_of("1 2{letter} - . 3{letter} 4")
  expect marked_after(keys) == "2 to 5" and pulses_after("{keys}u") == pulses_of("1 2 - . 3 4")
}

test "p pins all of a passage's notes where they are, or frees them if all were pinned" {
  keys = "12-34{home}p{go_to(4)}{up}{mark(2, 4)}p"
  expect pulses_after(keys) == pulses_of("1p 2p - 3p 4") and marked_after(keys) == "2 to 4"
  expect pulses_after("{keys}p") == pulses_of("1p 2 - 3 4")
  expect pulses_after("12v{home}{down}ppp{escape}") == pulses_after("12v{home}{down}p")
  expect pulses_after("12v{home}{down}pp") == pulses_of("1s 2s")
}

test "deleting a passage drops the mark, and leaves the cursor where its first pulse was" {
  marking = each(mark(2, 4), "{go_to(4)}v{left}{left}")
  app = app_after("12345{left}b{marking}{each("x", delete, backspace)}")
  expect app.score.pulses == pulses_of("1 5b") and app.cursor == 1 and app.passage() is none
}

test "the whole cycle can be deleted, and brought back" {
  expect pulses_after("123v{home}x").is_empty()
  expect pulses_after("123v{home}xu") == pulses_of("1 2 3")
}

test "h and l move a passage's notes by one key, with their lanes and pins" {
  keys = "12-340{go_to(2)}{down}{mark(2, 5)}"
  expect pulses_after("{keys}h") == pulses_of("1 3s - 4 5 10")
  expect pulses_after("{keys}l") == pulses_of("1 1s - 2 3 10")
}

test "if a note can't move, none does, and the screen names the first" {
  keys = "1511{mark(2, 4)}l"
  expect melody_after(keys) == "1 5 1 1" and says_after(keys, "pulse 3 can't go any lower")
  expect marked_after(keys) == "2 to 4" and melody_after("{keys}u") == "1 5 1"
}

test "a passage is moved, pinned and freed, until typing drops its mark" {
  expect says_after("89-0h", "Mark a passage") and melody_after("89-0h") == "8 9 - 10"

  var keys = "89-0hv{home}h"
  expect melody_after(keys) == "8 9 - 10" and says_after(keys, "pulse 4 can't go any higher")
  keys += "l"
  expect melody_after(keys) == "7 8 - 9"
  keys += "p"
  expect pins_after(keys) == [1, 2, 4]
  keys += "p"
  expect pins_after(keys).is_empty()
  keys += "5"
  expect melody_after(keys) == "5 8 - 9" and marked_after(keys) is none
}

test "a divided figure is copied, repeated and moved to another pitch" {
  keys = repeats_keys
  expect pulses_after(keys) == pulses_of("{figure} {figure} 5p 6b 7s 5p 7s 6b 5p 7s {figure}")
  expect part_after(keys, :polos)[32..47] == "5 6 . 5 . 6 5 ."
  expect part_after(keys, :sangsih)[32..47] == ". 6 7 . 7 6 . 7"
  expect says_after(keys, "Within the limits") and marked_after(keys) == "25 to 32"
  expect app_after(keys).cursor == 31

  expect pulses_after("{keys}uuu") == pulses_of("{figure} ".repeat(3))
  expect marked_after("{keys}uuu") is none
}

test "a passage is cut, and pasted at the end" {
  expect says_after("12345P", "Nothing has been copied") and melody_after("12345P") == "1 2 3 4 5"

  var keys = "12345P{go_to(2)}{down}{mark(2, 3)}yx"
  expect melody_after(keys) == "1 4 5" and says_after(keys, "Pulse 2 of 3")
  keys += "{end}P{escape}x"
  expect part_after(keys, :polos) == "1 4 5 ." and part_after(keys, :sangsih) == ". . . 2"
  expect pins_after(keys) == [4]
}

test "P goes just after a passage that was marked backwards, and otherwise before the cursor" {
  expect melody_after("123{go_to(2)}v{home}yP") == "1 2 1 2 3"
  expect melody_after("123{go_to(2)}v{home}yvP") == "1 2 1 2 3"
  expect melody_after("123{mark(3, 3)}yv{go_to(2)}P") == "1 3 2 3"
}

test "the copy lasts until the next y with a passage, whatever is undone" {
  expect melody_after("12v{home}yuuP") == "1 2"
  expect says_after("12vyvy", "Mark a passage") and melody_after("12vyvyP") == "1 2 2"
  expect melody_after("12vyv{home}vyP") == "1 1 2"
}

test "P stops at 4,096 pulses, but typing doesn't" {
  set_time_limit(120s)
  var app = App.new(Score {}), session = ui.Session.new((80, 24))
  session.send_keys("34{"{home}v{end}yP{escape}".repeat(11)}")
  session.advance(1s)
  _ = render(edit session, edit app)
  full = app.score
  expect full.pulses == pulses_of("3 4").repeat(2048) and app.passage() is none

  // Even one more pulse is too many.
  session.send_keys(each("P", "vyP"))
  expect render(edit session, edit app).text().contains("the cycle would exceed 4,096 pulses")
  expect app.score == full

  session.send_keys("{end}5")
  _ = render(edit session, edit app)
  expect app.score.pulses.size == 4097
}
