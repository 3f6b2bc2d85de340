// The composer's work: one cycle of a melody, which starts again after its last pulse, and who
// plays each of its notes.

// A gangsa has ten keys, which are numbered from the lowest.
pub type Key = Int where 1 <= it <= 10

// What number notation writes on one pulse. A hold lets the key before it ring on.
pub type Sign = stroke(Key) | hold | rest

pub fn Sign.text(self) -> Text {
  match self {
    :stroke(key) => "{key}"
    :hold => "-"
    :rest => "."
  }
}

pub table Player | title: Str {
  polos          | "Polos"
  sangsih        | "Sangsih"
}

// There's no lane for nobody, so a note can't be dropped.
pub type Lane = polos | sangsih | both

pub table plays(player: Player, lane: Lane) -> Bool {
  _        | :both    => true
  :polos   | :polos   => true
  :sangsih | :sangsih => true
  _        | _        => false
}

pub data Note { key: Key, lane: Lane = :polos, is_pinned: Bool = false }

pub type Pulse = note(Note) | hold | rest

pub fn Pulse.of(sign: Sign) -> Pulse {
  match sign {
    :stroke(key) => :note(Note { key })
    :hold => :hold
    :rest => :rest
  }
}

pub fn Pulse.sign(self) -> Sign {
  match self {
    :note(note) => :stroke(note.key)
    :hold => :hold
    :rest => :rest
  }
}

pub fn Pulse.is_pinned(self) -> Bool {
  // The claims about pins call this, and would say nothing if it missed one.
  claim result == (self is :note(Note { is_pinned: true, .. }))

  self is :note(note) and note.is_pinned
}

pub type StrokeLimit = Size where it >= 1
pub type LeapLimit = Int where 0 <= it <= 9  // No two keys are further apart than 9.

// The most strokes that a player may make in a row, and the most keys between two of their strokes.
pub data Limits { strokes: StrokeLimit = 2, leap: LeapLimit = 3 }

pub data Score { pulses: List<Pulse> = [], limits: Limits = Limits {} }

// Nothing differs but the pulse at `at`, which is where the melody grows if it's the end.
pub spec fn differs_only_at(before: Score, after: Score, at: Int) -> Bool {
  after.limits == before.limits
    and after.pulses.size >= before.pulses.size
    and every i in 0..after.pulses.size { i == at or before.pulses.get(i) == after.pulses[i] }
}

// Replaces the pulse at `at`, or adds one if that's the end. A note whose key is corrected keeps
// its lane and its pin.
pub fn Score.enter(edit self, at: Size, sign: Sign) {
  require at <= @pulses.size
  claim differs_only_at(old self, self, at) and at < @pulses.size and @pulses[at].sign() == sign
  claim if @pulses[at] is :note(note) {
    if (old @pulses).get(at) is some(:note(was)) {
      note.lane == was.lane and note.is_pinned == was.is_pinned
    } else {
      note.lane == :polos and not note.is_pinned
    }
  }

  if at == @pulses.size { return @pulses.push(Pulse.of(sign)) }
  @pulses[at] = match (@pulses[at], sign) {
    (:note(note), :stroke(key)) => :note(Note { ..note, key })
    else => Pulse.of(sign)
  }
}

// Gives a note to a lane, and pins it there. Does nothing where there's no note.
pub fn Score.place(edit self, at: Size, lane: Lane) {
  // Dividing the melody never changes it.
  claim @pulses.size == old @pulses.size
  claim every i in 0..@pulses.size { @pulses[i].sign() == (old @pulses)[i].sign() }

  claim if (old @pulses).get(at) is some(:note(note)) {
    differs_only_at(old self, self, at)
      and @pulses[at] == :note(Note { key: note.key, lane, is_pinned: true })
  } else {
    self == old self
  }

  some(:note(note)) = @pulses.get(at) else return
  @pulses[at] = :note(Note { ..note, lane, is_pinned: true })
}

pub fn Score.toggle_pin(edit self, at: Size) {
  claim if (old @pulses).get(at) is some(:note(note)) {
    differs_only_at(old self, self, at)
      and @pulses[at]
        == :note(Note { key: note.key, lane: note.lane, is_pinned: not note.is_pinned })
  } else {
    self == old self
  }

  some(:note(note)) = @pulses.get(at) else return
  @pulses[at] = :note(Note { ..note, is_pinned: not note.is_pinned })
}
