test "no kind of white space is dropped, which would run two numbers together" {
  for code in 0..=0x3000 {
    gap = Char.of(u32(code)) else continue
    if gap.is_space() or unicode.trim("{gap}").is_empty() {
      expect clean("12{gap}5") is "12 5" | "12\n5"
    }
  }
}

table Symbol | text: Str {
  letter     | "a"
  digit      | "1"
  point      | "."
  minus      | "−"
  space      | " "
  tab        | "\t"
  line_feed  | "\n"
  windows    | "\r\n"
  soft_line  | "\x0b"
}

// The words of each line that has any.
fn words_by_line(text: Str) -> List<List<Text>> {
  lines = text.replace("\x0b", "\n").lines().map(line => line.words().map(word => copy word))
  lines.filter(line => not line.is_empty())
}

test "tidying keeps every word, on its own line" (symbols: List<Symbol>) {
  typed = symbols.map(symbol => symbol.text).join("")
  tidied = tidy(typed)
  expect words_by_line(tidied) == words_by_line(typed)
  expect tidy(tidied) == tidied and tidied.is_empty() == is_blank(typed)
}
