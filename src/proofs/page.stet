part of page

proof fn lines_join(first: [u8], second: [u8]) {
  require first.is_empty() or first[first.size - 1] == '\n'
  claim (first + second).line_list() == first.line_list() + second.line_list()
  decreases first.size

  if not first.is_empty() {
    spec end = first.find_or_end('\n')
    lines_join(first[end + 1..], second)
  }
}

proof fn one_line(line: [u8]) {
  require not line.has('\n'), not line.ends_with("\r") or line.starts_with("#")
  claim words_of(line + "\n") == words_on(line)

  prove (line + "\n").find_or_end('\n') == line.size
}

proof fn joined_words_read_back(words: [List<u8>]) {
  require every word in words { is_word(word) }
  claim words.join(" ").word_list() == words
  claim every byte in words.join(" ") { ' ' <= byte <= '~' and byte != '#' }

  if words.last() is some(last) {
    prove last.word_list() == [last]
    joined_words_read_back(words[..words.size - 1])
  }
}

// Cutting a text only loses words from its end, and perhaps part of the last that's left. That's so
// of each line, with or without its comment.
pub proof fn cut_text_has_cut_words(text: [u8], size: Int) {
  require 0 <= size <= text.size
  claim is_cut_from(words_of(text[..size]), words_of(text))
  decreases text.size

  spec end = text.find_or_end('\n')
  first_line(text)
  if size <= end {
    cut_line_has_cut_words(text[..end], size)
  } else {
    spec rest = text[end + 1..]
    cut_text_has_cut_words(rest, size - end - 1)
  }
}

proof fn first_line(text: [u8]) {
  spec end = text.find_or_end('\n')
  claim words_of(text) == words_on(text[..end]) + words_of(text[min(end + 1, text.size)..])
  claim every word in words_on(text[..end]) { word.size > 0 }

  if 0 < end < text.size and text[end - 1] == '\r' {
    return_is_ignored(text[..end - 1])
    prove text[..end] == text[..end - 1] + "\r"
  }
}

proof fn return_is_ignored(line: [u8]) {
  claim words_on(line + "\r") == words_on(line)

  return_is_space(line)
}

proof fn return_is_space(line: [u8]) {
  claim (line + "\r").word_list() == line.word_list()
  decreases line.size

  spec start = line.word_start(0)
  if start < line.size {
    spec end = line.word_end(start + 1)
    return_is_space(line[end..])
  }
}

proof fn cut_line_has_cut_words(line: [u8], size: Int) {
  require 0 <= size <= line.size
  claim is_cut_from(words_on(line[..size]), words_on(line))

  spec code = line.cut('#').0
  cut_run_has_cut_words(code, min(size, code.size))
}

proof fn cut_run_has_cut_words(line: [u8], size: Int) {
  require 0 <= size <= line.size
  claim is_cut_from(line[..size].word_list(), line.word_list())
  decreases line.size

  spec start = line.word_start(0)
  if start < size {
    spec end = line.word_end(start + 1)
    if end < size { cut_run_has_cut_words(line[end..], size - end) }
  }
}
