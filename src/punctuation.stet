// Says which punctuation the second typist can choose to ignore. A mark that could be part of a
// number is never among it.
import unicode
import ./compare { is_figure }

// A question mark isn't one of these, since observers write it when they're unsure.
pub fn is_mark(char: Char) -> Bool {
  is_sign_or_point(char) or char is ':' | ';' | '!' | '(' | ')' | '\'' | '"' | '‘'..='\u{201f}'
}

fn is_sign_or_point(char: Char) -> Bool { char is '.' | ',' or is_hyphen(char) }

fn is_hyphen(char: Char) -> Bool { char is '-' | '\u{2010}' | '\u{2011}' }

// Returns the text without the marks that can be ignored. A word that's nothing but marks stays
// whole if `keeps_lone_marks` is true.
pub fn strip(chars: [Char], keeps_lone_marks: Bool) -> List<Char> {
  ahead = digits_ahead(chars)
  var kept = List<Char>(), is_whole = false
  for at, char in chars {
    if at == 0 or chars[at - 1] is ' ' | '\n' {
      is_whole = keeps_lone_marks and starts_with_lone_marks(chars[at..])
    }

    if is_whole or not is_mark(char) or is_in_number(kept.last(), char, ahead[at + 1]) {
      kept.push(char)
    }
  }

  kept
}

fn starts_with_lone_marks(chars: [Char]) -> Bool {
  chars.first_where(char => not is_mark(char)) is none | some(' ' | '\n')
}

// Returns true if the marks at the end of a reading can't be judged without what follows it. They
// may be part of a number there, or the other typist may have joined a lone mark there to a word.
pub fn depends_on_rest(reading: Str, rest: Str) -> Bool {
  if rest.words().first() is some(word) and word.chars.all(is_mark) { return true }

  next = rest.chars.first_where(char => char is '\n' or is_numeral(char) or unicode.is_letter(char))
  chars = reading.char_list()
  next is some(char) and strip(chars + [char], true) != strip(chars, true) + [char]
}

// The marks between two of a text's other characters, and those of them that are words by
// themselves.
data Seam { marks: List<Char> = [], lone: List<Char> = [] }

// Returns true if, wherever either text has a word that's nothing but marks, the other has it too,
// or has the very same marks there with other spacing.
pub fn have_same_lone_marks(first: [Char], second: [Char]) -> Bool {
  (his, hers) = (seams(first), seams(second))
  if his.size != hers.size { return false }
  for at, seam in his {
    if seam.lone != hers[at].lone and seam.marks != hers[at].marks { return false }
  }

  true
}

fn seams(chars: [Char]) -> List<Seam> {
  var found = List<Seam>(), seam = Seam {}
  for word in chars.split_where(char => char is ' ' | '\n') {
    if word.all(is_mark) { seam.lone.extend(word) }
    for char in word {
      if is_mark(char) { seam.marks.push(char) } else { found.push(replace(edit seam, Seam {})) }
    }
  }

  found.push(seam)
  found
}

// What comes next on a line, if all but letters and digits are passed over. `letter` is only for
// one that comes at once.
type Ahead = digit | spaced_digit | letter | other

// Returns what's ahead at each position, including the end.
fn digits_ahead(chars: [Char]) -> List<Ahead> {
  var ahead = List.filled(chars.size + 1, Ahead.other)
  for at in reverse 0..chars.size { ahead[at] = ahead_from(chars[at], ahead[at + 1]) }
  ahead
}

fn ahead_from(char: Char, next: Ahead) -> Ahead {
  if is_numeral(char) { return :digit }
  if not is_figure(char) and unicode.is_letter(char) { return :letter }
  if char is '\n' or next is :letter | :other { return :other }
  if char is ' ' { :spaced_digit } else { next }
}

// Returns true if the mark could be a sign or a decimal point, or keeps two figures apart.
fn is_in_number(before: Char?, mark: Char, ahead: Ahead) -> Bool {
  follows_digit = before is some(char) and is_numeral(char)
  match ahead {
    :digit => is_sign_or_point(mark) or (before is some(char) and is_figure(char))
    :spaced_digit => is_hyphen(mark) or (is_sign_or_point(mark) and follows_digit)
    :letter => false
    :other => is_hyphen(mark) and follows_digit
  }
}

// Returns true for a digit of any script, and for a figure such as ½.
fn is_numeral(char: Char) -> Bool {
  char is '0'..='9' or unicode.category(char) is :decimal_number | :letter_number | :other_number
}
