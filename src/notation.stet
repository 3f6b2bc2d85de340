// The saved file. It's plain text that can be handed to the players, and it's also all that the
// program needs to carry on, so there's no second file to fall out of step with it.
import ./cells { Cell }
import ./limits
import ./page { Page }
import ./parts { Part }
import ./score { Key, Lane, LeapLimit, Limits, Note, Pulse, Score, Sign, StrokeLimit }

const legend = """
  Two Players, One Melody
  Each sign is one pulse. A number strikes that key, - lets it ring, and . is silent.
  Damp a key at the next sign that isn't a -, unless that strikes it again.
  Play [ ]x3 three times in all. At the end, start again.
  """

pub type Heading = strokes | leap | melody | polos | sangsih | pinned

pub type Problem =
  | not_a_score
  | missing(Heading)
  | repeated(Heading)
  | bad_word(heading: Heading, word: Text)
  | unclosed_bracket(Heading)
  | wrong_length(Heading)
  | differs_from_melody(pulse: Size)

pub Problem is Shown {
  fn text(self) -> LogLine {
    match self {
      :not_a_score => "it doesn't begin with a heading, such as strokes:"
      :missing(heading) => "there's nothing for {heading.name}"
      :repeated(heading) => "it gives {heading.name} twice"
      :bad_word(heading, word) => "{word} doesn't belong under {heading.name}"
      :unclosed_bracket(part) => "a bracket under {part.name} isn't closed"
      :wrong_length(part) => "the {part.name} part isn't as long as the melody"
      :differs_from_melody(pulse) => "the parts don't make the melody at pulse {pulse + 1}"
    }
  }
}

pub fn write(score: Score) -> Text {
  var file = Page.new()
  file.add_comment(legend)
  file.add_blank_line()
  add_number(edit file, :strokes, score.limits.strokes)
  add_number(edit file, :leap, score.limits.leap)
  flagged = limits.flagged_pulses(score).size
  if flagged > 0 {
    file.add_comment("These limits are broken on {flagged.with_noun("pulse", "pulses")}.")
  }

  add_section(edit file, :melody, [score.pulses.map(pulse => pulse.sign().text())])
  add_section(edit file, :polos, write_cells(Part.of(score.pulses, :polos).cells))
  add_section(edit file, :sangsih, write_cells(Part.of(score.pulses, :sangsih).cells))
  add_section(edit file, :pinned, [write_pins(score.pulses)])
  file.text
}

fn add_number(edit file: Page, heading: Heading, number: Int) {
  file.add_line(["{heading.name}:", "{number}"])
}

fn add_section(edit file: Page, heading: Heading, paragraphs: [List<Text>]) {
  file.add_blank_line()
  file.add_line(["{heading.name}:"])
  for paragraph in paragraphs { file.add_paragraph(paragraph) }
}

// Returns paragraphs of words, since each bracket gets lines of its own.
fn write_cells(part: [Cell]) -> List<List<Text>> {
  var paragraphs = List<List<Text>>(), unrepeated = List<Text>()
  for cell in part {
    var words = cell.signs.map(sign => sign.text())
    if cell.times == 1 {
      unrepeated.append(words)
      continue
    }

    words[0].insert(0, "[")
    words[words.size - 1].add("]x{cell.times}")
    paragraphs.push(replace(edit unrepeated, []))
    paragraphs.push(words)
  }

  paragraphs + [unrepeated]
}

fn write_pins(pulses: [Pulse]) -> List<Text> {
  var pinned = List<Text>()
  for at, pulse in pulses {
    if pulse.is_pinned() { pinned.push("{at + 1}") }
  }

  pinned
}

// A file may have been edited by hand, so this fails with a Problem unless its parts make its
// melody.
pub fn read(text: Str) -> Score {
  sections = Sections.of(text)
  strokes = StrokeLimit.of(sections.number(:strokes)) else fail sections.bad_number(:strokes)
  leap = LeapLimit.of(sections.number(:leap)) else fail sections.bad_number(:leap)
  melody =
    sections.words(:melody).map(word => sign_of(word) else fail Problem.bad_word(:melody, word))
  polos = read_part(sections.words(:polos), :polos, melody.size)
  sangsih = read_part(sections.words(:sangsih), :sangsih, melody.size)

  var pulses = melody.map(sign => Pulse.of(sign))
  for at, edit pulse in pulses {
    if edit pulse is :note(note) { note.lane = lane_of(polos[at], sangsih[at]) }
  }

  (true_polos, true_sangsih) = (parts.part(pulses, :polos), parts.part(pulses, :sangsih))
  for at in 0..pulses.size {
    if polos[at] != true_polos[at] or sangsih[at] != true_sangsih[at] {
      fail Problem.differs_from_melody(at)
    }
  }

  var score = Score { pulses, limits: Limits { strokes, leap } }
  for word in sections.words(:pinned) {
    at = pulse_index(word) else fail Problem.bad_word(:pinned, word)
    some(:note(note)) = score.pulses.get(at) else fail Problem.bad_word(:pinned, word)
    score.place(at, note.lane)
  }

  score
}

// If neither player strikes, the check against the melody will find that out.
fn lane_of(polos: Sign, sangsih: Sign) -> Lane {
  if sangsih is not :stroke(_) { :polos } else if polos is :stroke(_) { :both } else { :sangsih }
}

fn pulse_index(word: Str) -> Size? { Size.of((try Size.of(try word.to_int())) - 1) }

fn sign_of(word: Str) -> Sign? {
  if word == "-" { return :hold }
  if word == "." { return :rest }
  :stroke(try Key.of(try word.parse_digits(10)))
}

// Writes out the brackets. `size` is the melody's, which stops a huge count from filling the
// memory.
fn read_part(words: [Text], heading: Heading, size: Size) -> List<Sign> {
  var signs = List<Sign>(), cell_start: Size? = none
  for word in words {
    bad = Problem.bad_word(heading, word)
    if word.starts_with("[") {
      if cell_start is not none { fail bad }
      cell_start = signs.size
    }

    (sign, count) = word.trim_prefix("[").cut_text("]x")
    signs.push(sign_of(sign) else fail bad)
    digits = count else continue
    start = cell_start.take() else fail bad
    times = digits.parse_digits(10) else fail bad
    if times == 0 { fail bad }

    cell = copy signs[start..]
    if times > (size - start) / cell.size { fail Problem.wrong_length(heading) }
    for _ in 1..times { signs.extend(cell) }
  }

  if cell_start is not none { fail Problem.unclosed_bracket(heading) }
  if signs.size != size { fail Problem.wrong_length(heading) }
  signs
}

// The words under each heading, without the comments.
type Sections { by_heading: Map<Heading, List<Text>> }

fn Sections.of(text: Str) -> Sections {
  var by_heading = Map<Heading, List<Text>>(), current: Heading? = none
  for word in page.read_words(text) {
    if word.strip_suffix(":") is some(name) and Heading.from_name(name) is some(heading) {
      if by_heading.has(heading) { fail Problem.repeated(heading) }
      by_heading[heading] = []
      current = heading
    } else {
      by_heading[current else fail Problem.not_a_score].push(word)
    }
  }

  Sections { by_heading }
}

fn Sections.words(self, heading: Heading) -> [Text] {
  @by_heading.get(heading) else fail Problem.missing(heading)
}

fn Sections.number(self, heading: Heading) -> Int {
  [word] = @words(heading) else fail @bad_number(heading)
  word.to_int() else fail @bad_number(heading)
}

fn Sections.bad_number(self, heading: Heading) -> Problem {
  last = @words(heading).last() else return :missing(heading)
  :bad_word(heading, last)
}
