// Splits a typing into words, in the form in which two typings are lined up.
import unicode
import ./compare { is_figure }
import ./punctuation
import ./white_space { is_between_words }

// What a word is the first word of.
pub type Opening = nothing | line | paragraph

// Keys for a whole line. None of them depends on its case, on a space next to a letter, or on
// punctuation that's being ignored.
pub data Line {
  // For its letters, digits, signs and points. A line is a copy of another if this is the same.
  key: Int,
  // For its digits alone, if it has any, and for those with their signs and points.
  digits: Int?,
  figures: Int,
}

pub data Word {
  // Its bytes in the text. They include the white space after it, and any indentation before it, so
  // the words of a text cover all of it, and a line is a run of whole words.
  start: Size,
  end: Size,
  opens: Opening,
  is_on_first_line: Bool,
  // Words have the same key if they have the same letters and digits, in any case. Keys only find
  // which words belong together. They never decide that two words agree.
  key: Int,
  // Those letters and digits, and their last byte, which rules out most joins quickly.
  spelling: Text,
  ending: u8?,
  line: Line,
}

// Gives each spelling a number, so that words are quick to compare.
pub type Keys { numbers: Map<Text, Int> = Map(), ignores_punctuation: Bool }

pub fn Keys.new(ignores_punctuation: Bool = false) -> Keys { Keys { ignores_punctuation } }

fn Keys.number(edit self, spelling: Str) -> Int {
  next = @numbers.size
  @numbers.get_or_insert(spelling, next)
}

const gaps = ascii_set(" \n")

pub fn split(text: Str, edit keys: Keys) -> List<Word> {
  claim every word in result {
    word.end <= text.size and is_between_words(text.bytes, word.end)
  }

  var words = List<Word>(), opens = Opening.paragraph, is_on_first_line = true
  var start = 0, ink_start = text.skip(0, gaps), line = Line.new("", edit keys)
  while ink_start < text.size {
    ink_end = ink_start + (text[ink_start..].find_in(gaps) else text.size - ink_start)
    next_ink = text.skip(ink_end, gaps)
    gap = text[ink_end..next_ink]
    end = if gap.find_last('\n') is some(at) { ink_end + at + 1 } else { next_ink }

    spelling = bare_spelling(text[ink_start..ink_end])
    if opens is not :nothing { line = Line.new(text[ink_start..].cut('\n').0, edit keys) }
    (key, ending) = (keys.number(spelling), spelling.bytes.last())
    words.push(Word { start, end, opens, is_on_first_line, key, spelling, ending, line })

    opens = match gap.count("\n") {
      0 => :nothing
      1 => :line
      else => :paragraph
    }

    if opens is not :nothing { is_on_first_line = false }
    (start, ink_start) = (end, next_ink)
  }

  words
}

// Returns true if both texts have some word, whatever its case and punctuation.
pub fn have_one_in_common(first: Str, second: Str) -> Bool {
  spellings = Set.of(first.words().map(bare_spelling))
  second.words().any(word => spellings.has(bare_spelling(word)))
}

fn bare_spelling(word: Str) -> Text {
  var spelling = ""
  for char in word.chars {
    if unicode.is_letter(char) or unicode.is_digit(char) {
      spelling.push_char(unicode.fold_char(char))
    }
  }

  spelling
}

fn Line.new(text: Str, edit keys: Keys) -> Line {
  var chars = text.char_list(), digits = "", figures = ""
  if keys.ignores_punctuation { chars = punctuation.strip(chars, keeps_lone_marks: true) }
  for char in chars {
    if unicode.is_digit(char) { digits.push_char(char) }
    if is_figure(char) {
      figures.push_char(char)
    } else if not figures.is_empty() and not figures.ends_with(" ") {
      figures.push(' ')
    }
  }

  numbers = if digits.is_empty() { "" } else { figures.trim_end() }
  Line {
    key: keys.number("{bare_spelling(text)} {numbers}"),
    digits: if digits.is_empty() { none } else { keys.number(digits) },
    figures: keys.number(numbers),
  }
}

// What begins at this position, which may be the end of the text.
pub fn opening_at(words: [Word], at: Size) -> Opening {
  if at == words.size { :paragraph } else { words[at].opens }
}

// Returns the position after the last word of the line that has the word at `at`.
pub fn line_end(words: [Word], at: Size) -> Size {
  var end = at + 1
  while opening_at(words, end) is :nothing { end += 1 }
  end
}

// Returns the position of the first word of the line that has the word at `at`.
pub fn line_start(words: [Word], at: Size) -> Size {
  var start = at
  while words[start].opens is :nothing { start -= 1 }
  start
}

test "words cover the text, and know what they open" {
  text = "  Cod  12.5\n  hake \n\nling\n"
  var keys = Keys.new()
  words = split(text, edit keys)
  expect words.map(word => copy text[word.start..word.end])
    == ["  Cod  ", "12.5\n", "  hake \n\n", "ling\n"]
  expect words.map(word => word.opens) == [:paragraph, :nothing, :line, :paragraph]
  expect words[0].line == words[1].line and words[1].line.key != words[2].line.key
}

test "a key leaves out case, punctuation and a gap" {
  var keys = Keys.new()
  words = split("12.5 KG 125kg, 126kg", edit keys)
  expect words[0].spelling + words[1].spelling == words[2].spelling
  expect words[2].key != words[3].key
}
