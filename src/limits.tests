import ./samples { pulses_of, rotated }
import ./score { LeapLimit, Pulse, StrokeLimit }

fn flagged(text: Str, strokes: StrokeLimit, leap: LeapLimit) -> List<Size> {
  flagged_pulses(Score { pulses: pulses_of(text), limits: Limits { strokes, leap } })
}

test "strokes beyond the limit are flagged" {
  expect flagged("1 1 . 1 1 1 1 .", 2, 9) == [5, 6]
  expect flagged("1 1 - 1 1 -", 2, 9) == []
  expect flagged("1p 1b 1s 1s .", 2, 9) == [3]
}

test "a run of strokes carries on into the next cycle" {
  expect flagged("1 . 1 1", 2, 9) == [0]
  expect flagged("1 1 . 1", 2, 9) == [1]
}

test "a player who never pauses breaks any limit" {
  expect flagged("1", 1000, 9) == [0]
  expect flagged("1b 1s", Size.largest(), 9) == [0, 1]
}

test "a leap is measured from the same player's last stroke, however long ago" {
  expect flagged("1p 9s 4p 9s", 9, 3) == []
  expect flagged("1 . . - 5 3 .", 9, 3) == [4]
}

test "the leap back to the start of the cycle counts" { expect flagged(". 1 3 5 .", 9, 2) == [1] }

test "silence and a lone note break nothing" {
  expect flagged("", 1, 0) == [] and flagged(". -", 1, 0) == [] and flagged("10 .", 1, 0) == []
}

type Few = Int where 1 <= it <= 4

test "no start of the cycle hides a fault" (
  pulses: List<Pulse>,
  strokes: Few,
  leap: LeapLimit,
  offset: u8,
) {
  limits = Limits { strokes, leap }
  turned = flagged_pulses(Score { pulses: rotated(pulses, offset), limits })
  expect turned.map(at => (at + offset) % pulses.size).sorted()
    == flagged_pulses(Score { pulses, limits })
}
