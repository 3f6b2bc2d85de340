part of page

proof fn lines_join(first: [u8], second: [u8]) {
  require first.is_empty() or first[first.size - 1] == '\n'
  claim (first + second).line_list() == first.line_list() + second.line_list()
  decreases first.size

  if not first.is_empty() {
    spec end = first.find_or_end('\n')
    lines_join(first[end + 1..], second)
  }
}

proof fn one_line(line: [u8]) {
  require not line.has('\n'), not line.ends_with("\r") or line.starts_with("#")
  claim words_of(line + "\n") == words_on(line)

  prove (line + "\n").find_or_end('\n') == line.size
}

proof fn joined_words_read_back(words: [List<u8>]) {
  require every word in words { is_word(word) }
  claim words.join(" ").word_list() == words
  claim every byte in words.join(" ") { ' ' <= byte <= '~' and byte != '#' }

  if words.last() is some(last) {
    prove last.word_list() == [last]
    joined_words_read_back(words[..words.size - 1])
  }
}
