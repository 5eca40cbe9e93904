// What the claims say about the white space between words. None of this runs, except when a saved
// job is read.

// Nothing that's put after such a text can run into its last word.
pub spec fn ends_in_gap(text: [u8]) -> Bool { text.size == 0 or text[text.size - 1].is_space() }

// Cutting the text at this byte splits no word.
pub spec fn is_between_words(text: [u8], at: Size) -> Bool {
  at == 0 or at >= text.size or text[at - 1].is_space()
}
