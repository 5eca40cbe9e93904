// What counts as typed text. Its only white space is the space and the line feed.

// Makes pasted text like typed text: any line break becomes a line feed, any other white space
// becomes a space, and control characters are left out.
pub fn clean(pasted: Str) -> Text {
  var text = ""
  for char in pasted.replace("\r\n", "\n").chars {
    match char {
      '\n' | '\r' | '\u{85}' | '\u{2028}' | '\u{2029}' => text.push('\n')
      '\t' | '\u{a0}' | '\u{2000}'..='\u{200a}' | '\u{202f}' | '\u{3000}' => text.push(' ')
      '\u{0}'..='\u{1f}' | '\u{7f}'..='\u{9f}' | '\u{feff}' => {}
      else => text.push_char(char)
    }
  }

  text
}

expect clean("cod\t12\u{a0}kg\r\nhake\rling\x1b[2J") == "cod 12 kg\nhake\nling[2J"
