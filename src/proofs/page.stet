part of page

proof fn lines_join(first: [u8], second: [u8]) {
  require first.is_empty() or first[first.size - 1] == '\n'
  claim (first + second).line_list() == first.line_list() + second.line_list()
  decreases first.size

  if not first.is_empty() {
    spec end = first.find_or_end('\n')
    lines_join(first[end + 1..], second)
  }
}

proof fn one_line(line: [u8]) {
  require not line.has('\n'), not line.ends_with("\r") or line.starts_with("#")
  claim words_of(line + "\n") == words_on(line)

  prove (line + "\n").find_or_end('\n') == line.size
}

proof fn joined_words_read_back(words: [List<u8>]) {
  require every word in words { is_word(word) }
  claim words.join(" ").word_list() == words
  claim every byte in words.join(" ") { ' ' <= byte <= '~' and byte != '#' }

  if words.last() is some(last) {
    prove last.word_list() == [last]
    joined_words_read_back(words[..words.size - 1])
  }
}

pub proof fn cut_text_has_cut_words(text: [u8], size: Int) {
  require 0 <= size <= text.size
  claim is_cut_from(words_of(text[..size]), words_of(text))
  decreases text.size

  spec end = text.find_or_end('\n')
  first_line(text)
  first_line(text[..size])
  if size <= end {
    prove text[..size].find_or_end('\n') == size
    prove text[..end][..size] == text[..size]
    cut_line_has_cut_words(text[..end], size)
    stays_cut(
      [],
      words_on(text[..size]),
      words_on(text[..end]),
      words_of(text[min(end + 1, text.size)..]),
    )
  } else {
    spec rest = text[end + 1..]
    prove text[..size].find_or_end('\n') == end
    prove text[..size][end + 1..] == rest[..size - end - 1]
    prove text[..size][..end] == text[..end]
    cut_text_has_cut_words(rest, size - end - 1)
    stays_cut(words_on(text[..end]), words_of(rest[..size - end - 1]), words_of(rest), [])
  }
}

proof fn stays_cut(before: [List<u8>], short: [List<u8>], words: [List<u8>], after: [List<u8>]) {
  require is_cut_from(short, words), every word in before { word.size > 0 }
  claim is_cut_from(before + short, before + words + after)
}

proof fn first_line(text: [u8]) {
  spec end = text.find_or_end('\n')
  claim words_of(text) == words_on(text[..end]) + words_of(text[min(end + 1, text.size)..])
  claim every word in words_on(text[..end]) { word.size > 0 }

  words_are_not_empty(text[..end].cut('#').0)
  if 0 < end < text.size and text[end - 1] == '\r' {
    return_is_ignored(text[..end - 1])
    prove text[..end] == text[..end - 1] + "\r"
  }
}

proof fn words_are_not_empty(line: [u8]) {
  claim every word in line.word_list() { word.size > 0 }
}

proof fn return_is_ignored(line: [u8]) {
  claim words_on(line + "\r") == words_on(line)

  return_is_space(line)
  prove (line + "\r").cut('#').0 == if line.has('#') { line.cut('#').0 } else { line + "\r" }
}

proof fn return_is_space(line: [u8]) {
  claim (line + "\r").word_list() == line.word_list()
  decreases line.size

  spec start = line.word_start(0)
  if start < line.size {
    spec end = line.word_end(start + 1)
    prove (line + "\r").word_start(0) == start
    prove (line + "\r").word_end(start + 1) == end
    prove (line + "\r")[end..] == line[end..] + "\r"
    return_is_space(line[end..])
  }
}

proof fn cut_line_has_cut_words(line: [u8], size: Int) {
  require 0 <= size <= line.size
  claim is_cut_from(words_on(line[..size]), words_on(line))

  spec code = line.cut('#').0
  prove line[..size].cut('#').0 == code[..min(size, code.size)]
  cut_run_has_cut_words(code, min(size, code.size))
}

proof fn cut_run_has_cut_words(line: [u8], size: Int) {
  require 0 <= size <= line.size
  claim is_cut_from(line[..size].word_list(), line.word_list())
  decreases line.size

  spec start = line.word_start(0)
  prove line[..size].word_start(0) == min(start, size)
  if start < size {
    spec end = line.word_end(start + 1)
    prove line[..size].word_end(start + 1) == min(end, size)
    if end < size {
      cut_run_has_cut_words(line[end..], size - end)
      prove line[..size][end..] == line[end..][..size - end]
      prove line[..size].word_list() == [line[start..end]] + line[end..][..size - end].word_list()
      stays_cut(
        [line[start..end]],
        line[end..][..size - end].word_list(),
        line[end..].word_list(),
        [],
      )
    } else {
      prove line[..size].word_list() == [line[start..size]]
    }
  }
}
