// What the claims say about the white space between words. None of this runs, except when a saved
// job is read.

// Nothing that's put after such a text can run into its last word.
pub spec fn ends_in_gap(text: [u8]) -> Bool { text.size == 0 or text[text.size - 1].is_space() }

// Cutting the text at this byte splits no word.
pub spec fn is_between_words(text: [u8], at: Size) -> Bool {
  at == 0 or at >= text.size or text[at - 1].is_space()
}

pub spec fn is_all_space(text: [u8]) -> Bool {
  every byte in text { byte.is_space() }
}

// `padded` is `text`, with nothing but white space around it.
pub spec fn is_padded(padded: [u8], text: [u8]) -> Bool {
  any at in 0..=padded.size - text.size {
    is_all_space(padded[..at])
      and padded[at..at + text.size] == text
      and is_all_space(padded[at + text.size..])
  }
}

pub proof fn padding(before: [u8], text: [u8], after: [u8]) {
  require is_all_space(before) and is_all_space(after)
  claim is_padded(before + text + after, text)

  padded = before + text + after
  prove padded[..before.size] == before and padded[before.size + text.size..] == after
  prove padded[before.size..before.size + text.size] == text
}
