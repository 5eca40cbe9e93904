// The mark that a typist puts in a word that's hard to read.
import unicode
import ./typing { closed_up }

// It's typed as "[?]". Going by its start also keeps typed text from passing for one of the
// report's numbered marks.
const doubt_mark = "[?"

pub fn has_doubt(reading: Str) -> Bool { reading.contains(doubt_mark) }

// Returns a reading for her to confirm or correct. The mark comes off each word that ends with it,
// as in "skate[?]". Anywhere else it stands for something unread, as in "1[?]5", and so it stays.
pub fn as_guessed(reading: Str) -> Text {
  parts = closed_up(reading.trim()).split_text("[?]")
  var text: Text = parts[0]
  for at in 1..parts.size {
    rest_of_word = parts[at].cut(' ').0.cut('\n').0
    ends_word = parts[at - 1].char_list().last() is some(last)
      and is_spelling(last)
      and not rest_of_word.chars.any(is_spelling)
    text.add(if ends_word { parts[at] } else { "[?]{parts[at]}" })
  }

  text
}

fn is_spelling(char: Char) -> Bool { unicode.is_letter(char) or unicode.is_digit(char) }
