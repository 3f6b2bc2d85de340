import extra/term_ui as ui
import ./keystrokes { home, insert, left, page_up, right }
import ./sessions { frame_after, pulses_after, rows_after, says_after, system_starts }

test "an empty cycle shows one system, with its end and no numbers" {
  expect rows_after("", "Melody") == ["↺"] and not says_after("", "╷")
}

test "a long melody is wrapped, and Page Up goes to the system above" {
  keys = "{"1234".repeat(4)}56{left}{page_up}9"
  expect rows_after(keys, "Melody") == ["1 9 3 4 1 2 3 4 1 2 3 4 1 2 3 4", "5 6 ↺"]
}

test "the screen follows the cursor" {
  expect ui.highlighted_text(frame_after("{"1".repeat(400)}7{left}")).trim() == "7"
  expect frame_after("{"1".repeat(400)}{home}{right}").text().contains("Pulse 2 of 400")
}

test "the screen turns by whole screenfuls, and the end of a full system stays on it" {
  var keys = "12".repeat(16)
  expect system_starts(frame_after(keys).text()) == [1, 17]
  expect rows_after(keys, "Melody")[1].ends_with("↺")
  keys += "3"
  expect system_starts(frame_after(keys).text()) == [33]
  keys += "{left}{left}"
  expect system_starts(frame_after(keys).text()) == [1, 17]
  expect says_after(keys, "Pulse 32 of 33") and not says_after(keys, "↺")
  keys += page_up
  expect says_after(keys, "Pulse 16 of 33")
  keys += insert
  expect says_after(keys, "Pulse 16 of 34") and pulses_after(keys)[15] == :rest
}

test "repeated cells are bracketed beside each lane" {
  expect rows_after("54545434c", "repeat")
    == ["╭×3─────┬───────┬──────╮", "╰×4─────┴───────┴───────┴──────╯"]
}

test "a run of one sign has no ticks" {
  expect rows_after("1234", "repeat") == ["", "╰×4────────────╯"]
}

test "a bracket carries on into the next system" {
  expect rows_after("{"1234567".repeat(2)}9898", "repeat")[2] == "┬──────╮"
}
