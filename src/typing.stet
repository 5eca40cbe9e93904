// What counts as typed text. Its only white space is the space and the line feed.
import unicode
import ./white_space { ends_in_gap }

// Makes pasted text like typed text: any line break becomes a line feed, any other white space
// becomes a space, and control characters are left out.
pub fn clean(pasted: Str) -> Text {
  var text = ""
  for char in pasted.replace("\r\n", "\n").chars {
    match char {
      '\n'..='\r' | '\u{85}' | '\u{2028}' | '\u{2029}' => text.push('\n')
      '\t' | '\u{a0}' | '\u{1680}' | '\u{2000}'..='\u{200a}' | '\u{202f}' | '\u{205f}'
        | '\u{3000}' => text.push(' ')
      '\u{0}'..='\u{1f}' | '\u{7f}'..='\u{9f}' | '\u{feff}' => {}
      else => text.push_char(char)
    }
  }

  text
}

expect clean("12\x0b5\x0c7\u{205f}8\u{1680}9") == "12\n5\n7 8 9"
expect clean("cod\t12\u{a0}kg\r\nhake\rling\x1b[2J") == "cod 12 kg\nhake\nling[2J"

pub fn is_blank(typed: Str) -> Bool { clean(typed).is_blank() }

// Puts a typing in the form in which it's compared: each paragraph ends with one blank line, and an
// accented letter is spelled one way, however the keyboard sent it.
pub fn tidy(typed: Str) -> Text {
  claim ends_in_gap(result.bytes)

  var text = ""
  for lines in unicode.nfc(clean(typed)).lines().split_where(line => line.is_blank()) {
    if not lines.is_empty() { text.add("{lines.join("\n").trim_end()}\n\n") }
  }

  text
}

expect tidy("\n  cod \nhake \n \n\nle\u{301}ng") == "  cod \nhake\n\nléng\n\n"
expect tidy(" \n") == ""

// The blank line that ends it is included.
pub fn next_paragraph(text: Str) -> Str {
  claim text.starts_with(result) and (result == text or result.ends_with("\n\n"))
  claim every at in 0..result.size - 2 { not (result[at] == '\n' and result[at + 1] == '\n') }

  (_, rest) = text.cut_text("\n\n")
  text[..text.size - (rest else "").size]
}

// Returns what's left of a paragraph from this byte on, which is nothing if one has just ended.
pub fn rest_of_paragraph(text: Str, at: Size) -> Str {
  if text[..at].ends_with("\n\n") { "" } else { next_paragraph(text[at..]) }
}

// Returns the first paragraph of a draft, tidied.
pub fn first_paragraph(draft: Str) -> Text {
  claim ends_in_gap(result.bytes) and tidy(draft).starts_with(result)

  next_paragraph(tidy(draft))
}

// Takes out the blank line that ends each paragraph of the text.
pub fn closed_up(text: Str) -> Text {
  claim result.bytes.word_list() == text.bytes.word_list()
  claim if ends_in_gap(text.bytes) { ends_in_gap(result.bytes) }

  proof white_space.words_without_blank_lines(text.bytes)
  text.replace("\n\n", "\n")
}
