import ./samples { pulses_of }

const sample = """
  strokes: 2
  leap: 3

  melody:
    3 4 5 3 4 5 10 -

  pinned:
    1 2 3 5 6 7

  polos:
    [3 4 .]x2
    . .

  sangsih:
    [. 4 5]x2
    10 -

  """

const sample_legend = """
  # Two Players, One Melody
  # Each sign is one pulse. A number strikes that key, - lets it ring, and . is silent.
  # Damp a key at the next sign that isn't a -, unless that strikes it again.
  # Play [ ]x3 three times in all. At the end, start again.
  """

fn sample_score() -> Score { Score { pulses: pulses_of("3p 4b 5s 3 4b 5s 10s -") } }

test "each part is written with its repeated cells bracketed" {
  warned = sample.replace("leap: 3\n", "leap: 3\n# These limits are broken on 2 pulses.\n")
  expect write(sample_score()) == "{sample_legend}\n\n{warned}"
}

test "a long part is written sixteen signs to a line" {
  text = write(Score { pulses: pulses_of("1 2 3 4 5 6 7 8 9 10 9 8 7 6 5 4 3 2") })
  expect text.contains("polos:\n  1 2 3 4 5 6 7 8 9 10 9 8 7 6 5 4\n  3 2\n\n")
}

test "a file is read, however its lines are laid out" {
  expect read(sample) == sample_score()
  expect read("\u{feff}{sample}") == sample_score()
  expect read(sample.replace("\n", " # a remark\r\n")) == sample_score()
  expect read(sample.replace("\n", " ")) == sample_score()
}

test "a file that was saved with its pins last still opens" {
  pins = "pinned:\n  1 2 3 5 6 7\n"
  expect read("{sample_legend}\n\n{sample.replace("{pins}\n", "")}\n{pins}") == sample_score()
}

test "a file that's written by hand may end with its pins, and needs no last newline" {
  by_hand = "strokes: 2\nleap: 3\nmelody: 3 4 5 3\npolos: 3 . 5 .\nsangsih: . 4 . 3\npinned: 1 2"
  expect read(by_hand)
    == Score { pulses: pulses_of("3p 4s 5") + [:note(Note { key: 3, lane: :sangsih })] }
}

test "any score comes back as it was" (score: Score) { expect read(write(score)) == score }

fn with_repeats(figures: [(List<Pulse>, u8)], max_times: u8) -> Score {
  var score = Score {}
  for (figure, times) in figures.first_items(4) {
    for _ in 0..times % (max_times + 1) { score.pulses.extend(figure.first_items(20)) }
  }

  score
}

test "so does one that's full of repeats" (figures: List<(List<Pulse>, u8)>) {
  score = with_repeats(figures, 4)
  expect read(write(score)) == score
}

test "a file that's cut at any byte is refused, or is the same score" (
  figures: List<(List<Pulse>, u8)>,
  allowed: Limits,
) {
  set_time_limit(120s)

  // A count of two digits can be cut in the middle, as can key 10.
  score = Score { ..with_repeats(figures.first_items(2), 12), limits: allowed }
  text = write(score)
  for size in 0..text.size {
    opened = read(text[..size]) catch _ { continue }
    expect opened == score
  }
}

fn problem_after(before: Str, after: Str) -> Text {
  _ = read(sample.replace(before, after)) catch problem { return "{problem}" }
  "none"
}

test problem_after {
  "strokes", "milk"                => "it doesn't begin with a heading, such as strokes:"
  "leap: 3", ""                    => "there's nothing for leap"
  "leap: 3", "leap:"               => "there's nothing for leap"
  "leap: 3", "leap: 3 leap: 4"     => "it gives leap twice"
  "leap: 3", "leap: 10"            => "\"10\" doesn't belong under leap"
  "strokes: 2", "strokes: 0"       => "\"0\" doesn't belong under strokes"
  "strokes: 2", "strokes: two"     => "\"two\" doesn't belong under strokes"
  "[3 4 .]x2", "[3 11 .]x2"        => "\"11\" doesn't belong under polos"
  ".]x2", ".]xx"                   => "\".]xx\" doesn't belong under polos"
  ".]x2", ".]2"                    => "\".]2\" doesn't belong under polos"
  "5 10 -", "5 11 -"               => "\"11\" doesn't belong under melody"
  "[3 4 .]x2", "[3 4 . 3 4 ."      => "a bracket under polos isn't closed"
  "[3 4 .]x2", "[3 [4 .]x2"        => "\"[4\" doesn't belong under polos"
  "[3 4 .]x2", "3 4 .]x2"          => "\".]x2\" doesn't belong under polos"
  ".]x2", ".]x0"                   => "\".]x0\" doesn't belong under polos"
  ".]x2", ".]x1"                   => "the polos part isn't as long as the melody"
  "5]x2", "5]x9000000000000000000" => "the sangsih part isn't as long as the melody"
  "[. 4 5]", "[. 4 .]"             => "the parts don't make the melody at pulse 3"
  "[. 4 5]", "[. 3 5]"             => "the parts don't make the melody at pulse 2"
  ". .\n", ". -\n"                 => "the parts don't make the melody at pulse 8"
  "6 7", "6 8"                     => "\"8\" doesn't belong under pinned"
  "6 7", "6 9"                     => "\"9\" doesn't belong under pinned"
  "6 7", "6 0"                     => "\"0\" doesn't belong under pinned"
}

test "a saved file has no added comment, whatever an editor does to its line ends" (score: Score) {
  text = write(score)
  expect not has_added_comments(text)
  expect not has_added_comments("\u{feff}{text.replace("\n", " \r\n")}")
}

test "nor has one with thousands of flags" {
  text = write(Score { pulses: pulses_of("3 4").repeat(600) })
  expect text.contains("broken on 1,200 pulses") and not has_added_comments(text)
}

test "a remark at the end of any line counts as added, even within the program's own comments" {
  lines = write(Score { pulses: pulses_of("3 4 5 3") }).lines().map(line => "{line}")
  at = each(0..lines.size)
  var annotated = lines
  annotated[at].add(each(" # slowly", "#", " # These limits are broken on purpose."))
  expect has_added_comments(annotated.join("\n"))
}
