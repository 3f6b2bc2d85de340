// The composer's work: one cycle of a melody, which starts again after its last pulse.

// A gangsa has ten keys, which are numbered from the lowest.
pub type Key = Int where 1 <= it <= 10

// What number notation writes on one pulse. A hold lets the key before it ring on.
pub type Sign = stroke(Key) | hold | rest

pub fn Sign.text(self) -> Text {
  match self {
    :stroke(key) => "{key}"
    :hold => "-"
    :rest => "."
  }
}

pub data Score { pulses: List<Sign> = [] }

// Replaces the pulse at `at`, or adds one if that's the end.
pub fn Score.enter(edit self, at: Size, sign: Sign) {
  require at <= @pulses.size

  if at == @pulses.size { @pulses.push(sign) } else { @pulses[at] = sign }
}
