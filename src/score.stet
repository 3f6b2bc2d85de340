// The composer's work: one cycle of a melody, which starts again after its last pulse, and who
// plays each of its notes.

// A gangsa has ten keys, which are numbered from the lowest.
pub type Key = Int where 1 <= it <= 10

// What number notation writes on one pulse. A hold lets the key before it ring on.
pub type Sign = stroke(Key) | hold | rest

pub fn Sign.text(self) -> Text {
  match self {
    :stroke(key) => "{key}"
    :hold => "-"
    :rest => "."
  }
}

pub table Player | title: Str {
  polos          | "Polos"
  sangsih        | "Sangsih"
}

// There's no lane for nobody, so a note can't be dropped.
pub type Lane = polos | sangsih | both

pub table plays(player: Player, lane: Lane) -> Bool {
  _        | :both    => true
  :polos   | :polos   => true
  :sangsih | :sangsih => true
  _        | _        => false
}

pub data Note { key: Key, lane: Lane = :polos, is_pinned: Bool = false }

pub type Pulse = note(Note) | hold | rest

pub fn Pulse.of(sign: Sign) -> Pulse {
  match sign {
    :stroke(key) => :note(Note { key })
    :hold => :hold
    :rest => :rest
  }
}

pub fn Pulse.sign(self) -> Sign {
  match self {
    :note(note) => :stroke(note.key)
    :hold => :hold
    :rest => :rest
  }
}

pub fn Pulse.is_pinned(self) -> Bool { self is :note(note) and note.is_pinned }

pub type StrokeLimit = Size where it >= 1
pub type LeapLimit = Int where 0 <= it <= 9  // No two keys are further apart than 9.

// The most strokes that a player may make in a row, and the most keys between two of their strokes.
pub data Limits { strokes: StrokeLimit = 2, leap: LeapLimit = 3 }

pub data Score { pulses: List<Pulse> = [], limits: Limits = Limits {} }

// Replaces the pulse at `at`, or adds one if that's the end. A note whose key is corrected keeps
// its lane and its pin.
pub fn Score.enter(edit self, at: Size, sign: Sign) {
  require at <= @pulses.size

  if at == @pulses.size { return @pulses.push(Pulse.of(sign)) }
  @pulses[at] = match (@pulses[at], sign) {
    (:note(note), :stroke(key)) => :note(Note { ..note, key })
    else => Pulse.of(sign)
  }
}

// Gives a note to a lane, and pins it there. Does nothing where there's no note.
pub fn Score.place(edit self, at: Size, lane: Lane) {
  // Dividing the melody never changes it.
  claim @pulses.size == old @pulses.size
  claim every i in 0..@pulses.size { @pulses[i].sign() == (old @pulses)[i].sign() }

  some(:note(note)) = @pulses.get(at) else return
  @pulses[at] = :note(Note { ..note, lane, is_pinned: true })
}

pub fn Score.toggle_pin(edit self, at: Size) {
  some(:note(note)) = @pulses.get(at) else return
  @pulses[at] = :note(Note { ..note, is_pinned: not note.is_pinned })
}
