// What the claims say about the white space between words. None of this runs, except to test a
// saved job as it's read.

// Nothing that's put after such a text can run into its last word.
pub spec fn ends_in_gap(text: [u8]) -> Bool { text.size == 0 or text[text.size - 1].is_space() }

// Cutting the text at this byte splits no word.
pub spec fn is_between_words(text: [u8], at: Size) -> Bool {
  at == 0 or at >= text.size or text[at - 1].is_space()
}

pub spec fn is_all_space(text: [u8]) -> Bool {
  every byte in text { byte.is_space() }
}

// `padded` is `text`, with nothing but white space around it.
pub spec fn is_padded(padded: [u8], text: [u8]) -> Bool {
  any at in 0..=padded.size - text.size {
    is_all_space(padded[..at])
      and padded[at..at + text.size] == text
      and is_all_space(padded[at + text.size..])
  }
}

pub proof fn padding(before: [u8], text: [u8], after: [u8]) {
  require is_all_space(before) and is_all_space(after)
  claim is_padded(before + text + after, text)

  padded = before + text + after
  prove padded[..before.size] == before and padded[before.size + text.size..] == after
}

// Two texts keep their words when they're joined, if there's a gap between them.
proof fn words_of_join(start: [u8], end: [u8]) {
  require ends_in_gap(start) or end.size == 0 or end[0].is_space()
  decreases start.size
  claim (start + end).word_list() == start.word_list() + end.word_list()

  from = start.word_start(0)
  if from < start.size { words_of_join(start[start.word_end(from + 1)..], end) }
}

pub proof fn words_before_space(text: [u8], at: Int) {
  require 0 <= at <= text.size and is_all_space(text[at..])
  claim text[..at].word_list() == text.word_list()

  words_of_join(text[..at], text[at..])
}

pub proof fn words_without_blank_lines(text: [u8]) {
  decreases text.size

  spec closed_up = text.replace("\n\n", "\n")
  claim closed_up.word_list() == text.word_list()
  claim if ends_in_gap(text) { ends_in_gap(closed_up) }

  if text.find_bytes("\n\n") is some(at) {
    words_without_blank_lines(text[at + 2..])
    words_of_join(text[..at + 2], text[at + 2..])
    words_before_space(text[..at + 2], at)
  }
}

pub proof fn words_of_padded(padded: [u8], text: [u8]) {
  require is_padded(padded, text)
  claim padded.word_list() == text.word_list()
}
