// Says which punctuation the second typist can choose to ignore. A mark that could be part of a
// number is never among it.
import unicode
import ./compare { amounts, feet_and_inches, is_figure, last_digit, number_at_end, substance }

// A question mark isn't one of these, since observers write it when they're unsure.
pub fn is_mark(char: Char) -> Bool {
  is_sign_or_point(char) or is_quote(char) or char is ':' | ';' | '!' | '(' | ')'
}

fn is_quote(char: Char) -> Bool { char is '\'' | '"' | '‘'..='\u{201f}' }

fn is_sign_or_point(char: Char) -> Bool { char is '.' | ',' or is_hyphen(char) }

fn is_hyphen(char: Char) -> Bool { char is '-' | '\u{2010}' | '\u{2011}' }

// Returns the text without the marks that can be ignored. A word that's nothing but marks stays
// whole if `keeps_lone_marks` is true. `next` is what comes after the text.
pub fn strip(chars: [Char], keeps_lone_marks: Bool, next: Ahead = :other) -> List<Char> {
  claim amounts(result) == amounts(chars) and substance(result) == substance(chars)
  claim feet_and_inches(result) == feet_and_inches(chars)

  var kept = List<Char>(), sieve = Sieve.new(chars, keeps_lone_marks, next)
  for at, char in chars {
    invariant amounts(kept) == amounts(chars[..at]) and substance(kept) == substance(chars[..at])
    invariant if sieve.ahead[at] is :digit { number_at_end(kept) == number_at_end(chars[..at]) }
    invariant kept.last() == sieve.before or (kept.last() is some(last) and is_quote(last))
    invariant feet_and_inches(kept) == feet_and_inches(chars[..at])
    invariant last_digit(kept) == last_digit(chars[..at])
      or (at > 0
        and is_mark(chars[at - 1])
        and not sieve.is_whole
        and sieve.ahead[at] is not :digit
        and not ends_in_feet_or_inches(chars[..at]))

    // The sieve doesn't hold a mark for feet or inches, so the hyphen counts in 6'- as in 6-.
    if sieve.holds(chars, at) or ends_in_feet_or_inches(chars[..at + 1]) { kept.push(char) }
  }

  kept
}

// Goes through a text, and picks out all but the punctuation that's no part of a number.
pub type Sieve {
  keeps_lone_marks: Bool,
  pub readonly ahead: List<Ahead>,
  // The current word is nothing but marks, and is being kept.
  pub readonly is_whole: Bool = false,
  // The last character that it held.
  pub readonly before: Char? = none,
}

pub fn Sieve.new(chars: [Char], keeps_lone_marks: Bool, next: Ahead = :other) -> Sieve {
  Sieve { keeps_lone_marks, ahead: digits_ahead(chars, next) }
}

// Returns true if the character at this position counts. Each position has to be asked in turn.
pub fn Sieve.holds(edit self, chars: [Char], at: Size) -> Bool {
  if at == 0 or chars[at - 1] is ' ' | '\n' {
    @is_whole = @keeps_lone_marks and starts_with_lone_marks(chars[at..])
  }

  char = chars[at]
  counts = @is_whole or not is_mark(char) or is_in_number(@before, char, @ahead[at + 1])
  if counts { @before = char }
  counts
}

// Returns true if the last character may stand for feet, inches or minutes. Inches are also typed
// as two apostrophes.
fn ends_in_feet_or_inches(chars: [Char]) -> Bool {
  [before, mark] = chars.last_items(2) else return false
  if is_numeral(before) { return is_quote(mark) }
  chars.size > 2
    and is_numeral(chars[chars.size - 3])
    and is_apostrophe(before)
    and is_apostrophe(mark)
}

fn is_apostrophe(char: Char) -> Bool { char is '\'' | '‘' | '’' }

fn starts_with_lone_marks(chars: [Char]) -> Bool {
  chars.first_where(char => not is_mark(char)) is none | some(' ' | '\n')
}

// Returns false if cutting each text at its position, which is between words, may part a lone mark
// from the same mark in the other.
pub fn are_level(first: Str, first_at: Size, second: Str, second_at: Size) -> Bool {
  leading_marks(first[first_at..]) == leading_marks(second[second_at..])
    or not (touches_lone_mark(first, first_at) or touches_lone_mark(second, second_at))
}

fn leading_marks(text: Str) -> Text {
  var marks = ""
  for char in text.chars {
    if is_mark(char) { marks.push_char(char) } else if char is not ' ' | '\n' { break }
  }

  marks
}

fn touches_lone_mark(text: Str, at: Size) -> Bool {
  before = text[..at].trim_end()
  last_word = before[(before.bytes.find_last_where(byte => byte.is_space()) else 0)..].trim_start()
  is_lone(text[at..].words().first() else "") or is_lone(last_word)
}

pub fn is_lone(word: Str) -> Bool { not word.is_empty() and word.chars.all(is_mark) }

// The marks between two of a text's other characters, and those of them that are words by
// themselves.
data Seam { marks: List<Char> = [], lone: List<Char> = [] }

// Returns true if, wherever either text has a word that's nothing but marks, the other has it too,
// or has those marks there with other spacing.
pub fn have_same_lone_marks(first: [Char], second: [Char]) -> Bool {
  (his, hers) = (seams(first), seams(second))
  if his.size != hers.size { return false }
  for at, seam in his {
    // Marks of the same kind are counted too, so that a closing quote can't pass for a ditto mark.
    (other, kinds) = (hers[at], seam.lone + hers[at].lone)
    is_respaced =
      seam.marks.filter(mark => kinds.has(mark)) == other.marks.filter(mark => kinds.has(mark))
    if seam.lone != other.lone and not is_respaced { return false }
  }

  true
}

fn seams(chars: [Char]) -> List<Seam> {
  var found = List<Seam>(), seam = Seam {}
  for word in chars.split_where(char => char is ' ' | '\n') {
    if word.all(is_mark) { seam.lone.extend(word) }
    for char in word {
      if is_mark(char) { seam.marks.push(char) } else { found.push(replace(edit seam, Seam {})) }
    }
  }

  found.push(seam)
  found
}

// What comes next, if all but letters and digits are passed over.
pub type Ahead =
  | digit         // a digit in the same word
  | spaced_digit  // one further along the line
  | far_digit     // one on a later line, or beyond words that may be left out
  | letter        // a letter, with nothing passed over
  | other

// Returns what's ahead at each position, including the end.
fn digits_ahead(chars: [Char], at_end: Ahead) -> List<Ahead> {
  claim result.size == chars.size + 1
  claim every at, char in chars { result[at] == ahead_from(char, result[at + 1]) }

  var ahead = List.filled(chars.size + 1, at_end)
  for at in reverse 0..chars.size { ahead[at] = ahead_from(chars[at], ahead[at + 1]) }
  ahead
}

fn ahead_from(char: Char, next: Ahead) -> Ahead {
  if is_numeral(char) { return :digit }
  if not is_mark(char) and not is_figure(char) and unicode.is_letter(char) { return :letter }
  match (char, next) {
    (_, :letter | :other) => :other
    ('\n', _) => :far_digit
    (' ', :digit) => :spaced_digit
    else => next
  }
}

// Returns true if the mark could be a sign or a decimal point, or keeps two figures apart.
fn is_in_number(before: Char?, mark: Char, ahead: Ahead) -> Bool {
  follows_digit = before is some(char) and is_numeral(char)
  match ahead {
    :digit => is_sign_or_point(mark) or (before is some(char) and is_figure(char))
    :spaced_digit => is_hyphen(mark) or (is_sign_or_point(mark) and follows_digit)
    :far_digit => is_hyphen(mark)
    :letter => false
    :other => is_hyphen(mark) and follows_digit
  }
}

// Returns true for a digit of any script, and for a figure such as ½.
pub fn is_numeral(char: Char) -> Bool {
  if is_mark(char) { return false }  // This keeps the claims from resting on Unicode's tables.
  char is '0'..='9' or unicode.category(char) is :decimal_number | :letter_number | :other_number
}
