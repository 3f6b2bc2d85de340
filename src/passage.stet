// A stretch of the cycle that the composer has marked, and the changes that she can make to it.

// The pulses from `first` up to `end`. A passage doesn't cross the end of the cycle.
pub data Passage { first: Size, end: Size } where first < end

// The pulses from one to the other, in either direction, including both.
pub fn Passage.between(one: Size, other: Size) -> Passage {
  Passage { first: min(one, other), end: max(one, other) + 1 }
}

pub fn Passage.has(self, at: Int) -> Bool { @first <= at < @end }
