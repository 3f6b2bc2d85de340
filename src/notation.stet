// The saved file. It's plain text that can be handed to the players, and it's also all that the
// program needs to carry on, so there's no second file to fall out of step with it.
part grammar, proofs/cuts, proofs/notation

import ./cells { Cell }
import ./limits
import ./page { Page }
import ./parts
import ./score { Key, Lane, LeapLimit, Limits, Note, Player, Pulse, Score, Sign, StrokeLimit }

const legend = """
  Two Players, One Melody
  Each sign is one pulse. A number strikes that key, - lets it ring, and . is silent.
  Damp a key at the next sign that isn't a -, unless that strikes it again.
  Play [ ]x3 three times in all. At the end, start again.
  """

pub type Heading = strokes | leap | melody | polos | sangsih | pinned

pub type Problem =
  | not_a_score
  | missing(Heading)
  | repeated(Heading)
  | bad_word(heading: Heading, word: Text)
  | unclosed_bracket(Heading)
  | wrong_length(Heading)
  | differs_from_melody(pulse: Size)

pub Problem is Shown {
  fn text(self) -> LogLine {
    match self {
      :not_a_score => "it doesn't begin with a heading, such as strokes:"
      :missing(heading) => "there's nothing for {heading.name}"
      :repeated(heading) => "it gives {heading.name} twice"
      :bad_word(heading, word) => "{word} doesn't belong under {heading.name}"
      :unclosed_bracket(part) => "a bracket under {part.name} isn't closed"
      :wrong_length(part) => "the {part.name} part isn't as long as the melody"
      :differs_from_melody(pulse) => "the parts don't make the melody at pulse {pulse + 1}"
    }
  }
}

pub fn write(score: Score) -> Text {
  claim holds(result, score)
  claim is_safe_to_cut(result, score)

  var file = Page.new()
  file.add_comment(legend)
  file.add_blank_line()
  add_number(edit file, :strokes, score.limits.strokes)
  add_number(edit file, :leap, score.limits.leap)
  flagged = limits.flagged_pulses(score).size
  if flagged > 0 { file.add_comment(broken_limits_comment(flagged)) }

  add_section(edit file, :melody, [write_melody(score.pulses)])
  add_section(edit file, :pinned, [write_pins(score.pulses)])

  // The file has to end with a part. One that's cut short no longer makes the melody, whereas any
  // start of a list of pins is another list of pins.
  add_section(edit file, :polos, write_part(score.pulses, :polos))
  add_section(edit file, :sangsih, write_part(score.pulses, :sangsih))
  prove holds(file.text, score)
  proof ends_safely(file.text, score)
  file.text
}

fn broken_limits_comment(flagged: Size) -> Text {
  "These limits are broken on {flagged.with_noun("pulse", "pulses")}."
}

// Whether the text has a comment that `write` never writes, and that a save would therefore drop.
pub fn has_added_comments(text: Str) -> Bool {
  page.read_comments(text).any(comment => not is_own_comment(comment))
}

fn is_own_comment(comment: Str) -> Bool {
  legend.lines().has(comment) or comment.words().any(word => {
    count = word.replace(",", "").to_int() else return false
    flagged = Size.of(count) else return false
    comment == broken_limits_comment(flagged)
  })
}

// **Saving.** A score comes back exactly as it was.
pub proof fn comes_back(score: Score) {
  claim if write(score) returns text { read(text) == score }
}

fn add_number(edit file: Page, heading: Heading, number: Size) {
  claim gains_section((old file).words(), file.words(), heading, [signed_decimal(number)])
  claim if has_colons_only_in_headings((old file).words()) {
    has_colons_only_in_headings(file.words())
  }

  proof section_is_added(file.words(), heading.label(), heading, [signed_decimal(number)])
  file.add_line([heading.label(), "{number}"])
}

fn add_section(edit file: Page, heading: Heading, paragraphs: [List<Text>]) {
  proved require are_plain(paragraphs.flat_map(each => each))
  claim gains_section((old file).words(), file.words(), heading, paragraphs.flat_map(each => each))
  claim last_heading(file.words()) == heading
  claim if has_colons_only_in_headings((old file).words()) {
    has_colons_only_in_headings(file.words())
  }

  proof section_is_added(file.words(), heading.label(), heading, paragraphs.flat_map(each => each))
  file.add_blank_line()
  file.add_line([heading.label()])
  spec before = file.words()
  for at, paragraph in paragraphs {
    invariant file.words() == before + paragraphs[..at].flat_map(each => each)

    file.add_paragraph(paragraph)
  }
}

fn Heading.label(self) -> Text {
  claim heading_named(result) == self and page.is_word(result)

  "{@name}:"
}

fn write_melody(pulses: [Pulse]) -> List<Text> {
  claim is_melody(result, pulses) and are_plain(result)

  pulses.map(pulse => write_sign(pulse.sign()))
}

fn write_sign(sign: Sign) -> Text {
  claim sign_named(result) == sign
    and is_plain(result)
    and not result.has('[')
    and not result.has(']')

  sign.text()
}

// Returns paragraphs of words, since each bracket gets lines of its own.
fn write_part(pulses: [Pulse], player: Player) -> List<List<Text>> {
  spec words = result.flat_map(each => each)
  claim played(words) == parts.part(pulses, player) and are_plain(words)

  found = cells.find(parts.part(pulses, player))
  var paragraphs = List<List<Text>>(), unrepeated = List<Text>()
  for at, cell in found {
    invariant played(paragraphs.flat_map(each => each) + unrepeated)
      == cells.written_out(found[..at])

    spec so_far = paragraphs.flat_map(each => each) + unrepeated
    cell_words = write_cell(cell)
    spec with_cell = so_far + cell_words
    proof cell_is_played(so_far, cell_words, cell)
    if cell.times == 1 {
      unrepeated.append(cell_words)
    } else {
      paragraphs.push(replace(edit unrepeated, []))
      paragraphs.push(cell_words)
    }

    prove paragraphs.flat_map(each => each) + unrepeated == with_cell
  }

  paragraphs.push(unrepeated)
  paragraphs
}

fn write_cell(cell: Cell) -> List<Text> {
  require cell.times >= 1
  claim spells_cell(result, cell) and are_plain(result)

  List.filled_by(cell.signs.size, at => Mark.within(cell, at).text())
}

fn write_pins(pulses: [Pulse]) -> List<Text> {
  claim are_pins(result, pulses) and are_plain(result)

  var pinned = List<Text>()
  for at, pulse in pulses {
    if pulse.is_pinned() { pinned.push("{at + 1}") }
  }

  pinned
}

// A file may have been edited by hand, so this fails with a Problem unless its parts make its
// melody.
pub fn read(text: Str) -> Score {
  // It accepts just the files that hold a score, and returns that score.
  claim if succeeds { holds(text, result) }
  claim every score: Score {
    if holds(text, score) { succeeds and result == score }
  }

  sections = Sections.of(text)
  strokes = StrokeLimit.of(sections.number(:strokes)) else fail sections.bad_number(:strokes)
  leap = LeapLimit.of(sections.number(:leap)) else fail sections.bad_number(:leap)
  melody = read_melody(sections.words(:melody))
  polos = read_part(sections.words(:polos), :polos, melody.size)
  sangsih = read_part(sections.words(:sangsih), :sangsih, melody.size)
  var pulses = divided_by(melody, polos, sangsih)
  spec unpinned = pulses
  read_pins(sections.words(:pinned), edit pulses)
  proof same_parts(unpinned, pulses)
  Score { pulses, limits: Limits { strokes, leap } }
}

fn read_melody(words: [Text]) -> List<Sign> {
  claim succeeds == every word in words { sign_named(word) is not none }
  claim if succeeds {
    result.size == words.size and every at in 0..words.size { sign_named(words[at]) == result[at] }
  }

  words.map(word => sign_of(word) else fail Problem.bad_word(:melody, word))
}

// Gives each note to the players who strike it, and fails unless their parts then come out as
// given.
fn divided_by(melody: [Sign], polos: [Sign], sangsih: [Sign]) -> List<Pulse> {
  require polos.size == melody.size, sangsih.size == melody.size
  claim if succeeds {
    is_divided_by(result, melody, polos, sangsih)
      and every pulse in result { not pulse.is_pinned() }
  }

  claim every other: List<Pulse> {
    if is_divided_by(other, melody, polos, sangsih) { succeeds and have_same_lanes(result, other) }
  }

  pulses = List.filled_by(melody.size, at => pulse_of(melody[at], lane_of(polos[at], sangsih[at])))
  prove every other: List<Pulse> {
    if is_divided_by(other, melody, polos, sangsih) { have_same_lanes(pulses, other) }
  }

  prove every other: List<Pulse> {
    if is_divided_by(other, melody, polos, sangsih) {
      is_divided_by(pulses, melody, polos, sangsih)
    }
  } by {
    same_parts(pulses, other)
  }

  (true_polos, true_sangsih) = (parts.part(pulses, :polos), parts.part(pulses, :sangsih))
  for at in 0..pulses.size {
    if polos[at] != true_polos[at] or sangsih[at] != true_sangsih[at] {
      fail Problem.differs_from_melody(at)
    }
  }

  pulses
}

fn pulse_of(sign: Sign, lane: Lane) -> Pulse {
  if sign is :stroke(key) { :note(Note { key, lane }) } else { Pulse.of(sign) }
}

// If neither player strikes, the check against the melody will find that out.
fn lane_of(polos: Sign, sangsih: Sign) -> Lane {
  if sangsih is not :stroke(_) { :polos } else if polos is :stroke(_) { :both } else { :sangsih }
}

fn read_pins(words: [Text], edit pulses: List<Pulse>) {
  proved require every pulse in pulses { not pulse.is_pinned() }
  claim have_same_lanes(old pulses, pulses)
  claim if succeeds { are_pins(words, pulses) }
  claim every other: List<Pulse> {
    if have_same_lanes(old pulses, other) and are_pins(words, other) { succeeds }
  }

  for word in words {
    at = pulse_index(word) else fail Problem.bad_word(:pinned, word)
    some(:note(note)) = pulses.get(at) else fail Problem.bad_word(:pinned, word)
    pulses[at] = :note(Note { ..note, is_pinned: true })
  }
}

fn pulse_index(word: Str) -> Size? { Size.of((try Size.of(try word.to_int())) - 1) }

fn sign_of(word: Str) -> Sign? {
  claim result == sign_named(word)

  if word == "-" { return :hold }
  if word == "." { return :rest }
  :stroke(try Key.of(try word.parse_digits(10)))
}

// One word of a part. It may open a bracket, and it may close one that's played so many times.
data Mark { opens: Bool = false, sign: Sign, times: Times? = none }

type Times = Int where it >= 1

fn Mark.within(cell: Cell, at: Size) -> Mark {
  require at < cell.signs.size, cell.times >= 1

  is_bracketed = cell.times > 1
  closes = is_bracketed and at == cell.signs.size - 1
  Mark {
    opens: is_bracketed and at == 0,
    sign: cell.signs[at],
    times: if closes { cell.times } else { none },
  }
}

fn Mark.text(self) -> Text {
  claim mark_named(result) == self and is_plain(result)

  name = write_sign(@sign)
  ending = if @times is some(times) { "]x{times}" } else { "" }
  proof number_is_plain(@times else 1)
  "{if @opens { "[" } else { "" }}{name}{ending}"
}

fn Mark.of(word: Str) -> Mark? {
  claim result == mark_named(word)

  opens = word.starts_with("[")
  (name, ending) = word.trim_prefix("[").cut(']')
  sign = try sign_of(name)
  count = ending else return Mark { opens, sign }
  digits = try count.strip_prefix("x")
  Mark { opens, sign, times: try Times.of(try digits.parse_digits(10)) }
}

// Writes out the brackets. `size` is the melody's, which stops a huge count from filling the
// memory.
fn read_part(words: [Text], heading: Heading, size: Size) -> List<Sign> {
  claim succeeds == (played(words) is some(signs) and signs.size == size)
  claim if succeeds { played(words) == result }

  var signs = List<Sign>(), cell_start: Size? = none
  for at, word in words {
    invariant reading_of(words[..at]) is some(reading)
      and reading.signs == signs
      and reading.cell_start == cell_start
    invariant if cell_start is some(start) { start < signs.size }

    proof readings_grow(words, at + 1)
    bad = Problem.bad_word(heading, word)
    mark = Mark.of(word) else fail bad
    if mark.opens {
      if cell_start is not none { fail bad }
      cell_start = signs.size
    }

    signs.push(mark.sign)
    times = mark.times else continue
    start = cell_start.take() else fail bad
    cell = copy signs[start..]
    prove (times > (size - start) / cell.size) == (start + cell.size * times > size)
    prove reading_of(words[..at + 1]) is some(reading)
      and reading.signs.size == start + cell.size * times
    if times > (size - start) / cell.size { fail Problem.wrong_length(heading) }
    spec before = signs[..start]
    for written in 1..times {
      invariant signs == before + cells.repeated(cell, written)

      signs.extend(cell)
    }
  }

  if cell_start is not none { fail Problem.unclosed_bracket(heading) }
  if signs.size != size { fail Problem.wrong_length(heading) }
  signs
}

// The words under each heading, without the comments.
type Sections { by_heading: Map<Heading, List<Text>> }

fn Sections.of(text: Str) -> Sections {
  spec all = page.words_of(page.without_mark(text))
  claim succeeds == is_sectioned(all)
  claim if succeeds {
    every heading: Heading { result.by_heading.get(heading) == section(all, heading) }
  }

  var by_heading = Map<Heading, List<Text>>(), current: Heading? = none
  words = page.read_words(text)
  for at, word in words {
    invariant is_sectioned(all[..at]) and current == last_heading(all[..at])
    invariant every heading: Heading { by_heading.get(heading) == section(all[..at], heading) }

    proof starts_sectioned(all, at + 1)
    if heading_of(word) is some(heading) {
      if by_heading.has(heading) { fail Problem.repeated(heading) }
      by_heading[heading] = []
      current = heading
    } else {
      by_heading[current else fail Problem.not_a_score].push(word)
    }
  }

  Sections { by_heading }
}

fn heading_of(word: Str) -> Heading? {
  claim result == heading_named(word)

  Heading.from_name(try word.strip_suffix(":"))
}

fn Sections.words(self, heading: Heading) -> [Text] {
  @by_heading.get(heading) else fail Problem.missing(heading)
}

fn Sections.number(self, heading: Heading) -> Int {
  [word] = @words(heading) else fail @bad_number(heading)
  word.to_int() else fail @bad_number(heading)
}

fn Sections.bad_number(self, heading: Heading) -> Problem {
  last = @words(heading).last() else return :missing(heading)
  :bad_word(heading, last)
}
