// The lowest layer of the saved file, which is words and comments on lines. Only the words count.
part proofs/page

const words_per_line = 16

// The words of a text. A comment runs from # to the end of its line.
pub spec fn words_of(text: [u8]) -> [List<u8>] { text.line_list().flat_map(line => words_on(line)) }

spec fn words_on(line: [u8]) -> List<List<u8>> { line.cut('#').0.word_list() }

// Some editors put a byte-order mark at the start.
pub spec fn without_mark(text: [u8]) -> [u8] {
  if text.starts_with("\u{feff}") { text[3..] } else { text }
}

// `short` is the first few of the words, and its last may have lost its end.
pub spec fn is_cut_from(short: [List<u8>], words: [List<u8>]) -> Bool {
  last = short.last() else return true
  at = short.size - 1
  at < words.size and short[..at] == words[..at] and last.size > 0 and words[at].starts_with(last)
}

pub fn read_words(text: Str) -> List<Str> {
  claim result == words_of(without_mark(text))

  var words = List<Str>()
  lines = text.lines()
  for at, line in lines {
    invariant words == lines[..at].flat_map(each => words_on(each))

    words.append(line.cut('#').0.words().list())
  }

  words
}

// What follows the # on each line that has one.
pub fn read_comments(text: Str) -> List<Str> {
  text.lines().filter_map(line => (try line.cut('#').1).trim())
}

// It's read back as one word.
pub spec fn is_word(word: [u8]) -> Bool {
  word.size > 0 and every byte in word { ' ' < byte <= '~' and byte != '#' }
}

// A text that's being written, a whole line at a time.
pub type Page { pub readonly text: Text = "" }
  claim @text.is_empty() or (@text[0] <= '~' and @text[@text.size - 1] == '\n')

pub spec fn Page.words(self) -> [List<u8>] {
  claim result == words_of(without_mark(@text))

  words_of(@text)
}

pub fn Page.new() -> Page {
  claim result.words().is_empty()

  Page {}
}

pub fn Page.add_blank_line(edit self) {
  claim @words() == (old self).words()

  @add_text_line("")
}

pub fn Page.add_comment(edit self, comment: Str) {
  claim @words() == (old self).words()

  for line in comment.lines() { @add_text_line("# {line}") }
}

pub fn Page.add_line(edit self, words: [Text], is_indented: Bool = false) {
  proved require every word in words { is_word(word) }
  claim @words() == (old self).words() + words

  proof joined_words_read_back(words)
  line = words.join(" ")
  @add_text_line(if is_indented { "  {line}" } else { line })
}

// Adds as many indented lines as the words need.
pub fn Page.add_paragraph(edit self, words: [Text]) {
  proved require every word in words { is_word(word) }
  claim @words() == (old self).words() + words

  var at: Size = 0
  while at < words.size {
    end = min(at + words_per_line, words.size)
    @add_line(words[at..end], is_indented: true)
    at = end
  }
}

fn Page.add_text_line(edit self, line: Str) {
  proved require not line.has('\n') and (line.is_empty() or line[0] <= '~')
  proved require not line.ends_with("\r") or line.starts_with("#")
  claim @words() == (old self).words() + words_on(line)

  proof lines_join(@text, line + "\n")
  proof one_line(line)
  @text.add("{line}\n")
}
