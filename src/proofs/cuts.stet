// Why a file that ends with the sangsih part can't be cut into another piece. A cut that keeps that
// heading keeps all the other sections whole, and what's left of the part is too short, unless key
// 10 has become key 1, which isn't the melody's.
part of notation

// So a word that's cut short never becomes a heading.
spec fn has_colons_only_in_headings(words: [List<u8>]) -> Bool {
  every word in words { heading_named(word) is not none or not word.has(':') }
}

proof fn ends_safely(text: [u8], score: Score) {
  require holds(text, score), not text.starts_with("\u{feff}")
  require last_heading(page.words_of(text)) == :sangsih
  require has_colons_only_in_headings(page.words_of(text))
  claim is_safe_to_cut(text, score)

  prove every size in 0..=text.size {
    every other: Score {
      if holds(text[..size], other) { other == score }
    }
  } by {
    cut_holds_no_other(text, size, score, other)
  }
}

proof fn cut_holds_no_other(text: [u8], size: Int, score: Score, other: Score) {
  require 0 <= size <= text.size, holds(text, score), holds(text[..size], other)
  require not text.starts_with("\u{feff}")

  spec words = page.words_of(text)
  spec short = page.words_of(text[..size])

  require last_heading(words) == :sangsih, has_colons_only_in_headings(words)

  claim other == score

  prove page.without_mark(text[..size]) == text[..size]
  page.cut_text_has_cut_words(text, size)
  only_last_section_is_cut(short, words, :sangsih)
  prove section(short, :melody) == section(words, :melody)
  cut_part_keeps_its_strokes(section(short, :sangsih) else [], section(words, :sangsih) else [])
  prove other.pulses.size == score.pulses.size
  prove every at in 0..score.pulses.size { other.pulses[at] == score.pulses[at] } by {
    parts.notes_are_in_their_lanes(score.pulses, at)
    parts.notes_are_in_their_lanes(other.pulses, at)
    prove other.pulses[at].sign() == score.pulses[at].sign()
    prove other.pulses[at].is_pinned() == score.pulses[at].is_pinned()
  }
}

proof fn only_last_section_is_cut(short: [List<u8>], words: [List<u8>], heading: Heading) {
  require page.is_cut_from(short, words), section(short, heading) is not none
  require is_sectioned(words), has_colons_only_in_headings(words)
  claim section(words, heading) is not none
  claim if last_heading(words) == heading {
    page.is_cut_from(section(short, heading) else [], section(words, heading) else [])
      and every each: Heading {
        each == heading or section(short, each) == section(words, each)
      }
  }

  spec at = words.size - 1
  if short.size < words.size {
    only_last_section_is_cut(short, words[..at], heading)
  } else {
    cut_word_is_no_heading(short[at], words[at])
  }
}

proof fn cut_word_is_no_heading(short: [u8], word: [u8]) {
  require word.starts_with(short), heading_named(word) is not none or not word.has(':')
  claim short == word or heading_named(short) is none
}

proof fn cut_part_keeps_its_strokes(short: [List<u8>], words: [List<u8>]) {
  require page.is_cut_from(short, words), played(short) is not none, played(words) is not none

  spec kept = played(short) else []
  spec signs = played(words) else []

  require kept.size == signs.size

  claim every at in 0..signs.size { (kept[at] is :stroke(_)) == (signs[at] is :stroke(_)) }

  if not short.is_empty() {
    spec last = short.size - 1
    readings_grow(words, short.size)
    cut_mark(short[last], words[last])
    if reading_of(short[..last]) is some(before)
        and mark_named(short[last]) is some(cut)
        and mark_named(words[last]) is some(whole) {
      cut_mark_plays_no_more(before, cut, whole)
    }
  }
}

proof fn cut_mark_plays_no_more(before: Reading, cut: Mark, whole: Mark) {
  require is_cut_mark(cut, whole)
  claim if reading_after(before, cut) is some(kept)
      and kept.cell_start is none
      and reading_after(before, whole) is some(all) {
    kept.signs.size <= all.signs.size
      and if kept.signs.size == all.signs.size {
        every at in 0..all.signs.size {
          (kept.signs[at] is :stroke(_)) == (all.signs[at] is :stroke(_))
        }
      }
  }
}

proof fn cut_mark(short: [u8], word: [u8]) {
  require word.starts_with(short), mark_named(short) is not none, mark_named(word) is not none
  claim mark_named(short) is some(cut)
    and mark_named(word) is some(whole)
    and is_cut_mark(cut, whole)

  spec from = Int(word.starts_with("["))
  spec end = short[from..].find_or_end(']')
  if end < short.size - from {
    spec digits = word[from + end + 2..]
    fewer_digits_are_less(digits, short.size - from - end - 2)
  }
}

spec fn is_cut_mark(cut: Mark, whole: Mark) -> Bool {
  cut.opens == whole.opens and match cut.times {
    some(fewer) => cut.sign == whole.sign and whole.times is some(times) and fewer <= times
    none => (cut.sign is :stroke(_)) == (whole.sign is :stroke(_))
  }
}

proof fn fewer_digits_are_less(digits: [u8], size: Int) {
  require 0 <= size <= digits.size
  claim value_of_digits(digits[..size], 10) <= value_of_digits(digits, 10)

  if size < digits.size { fewer_digits_are_less(digits[..digits.size - 1], size) }
}
