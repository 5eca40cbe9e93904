// Decides whether two readings of the same words agree.
import json { Json }
import unicode
import ./doubt { has_doubt }
import ./punctuation { Ahead }

pub table Spacing | description: Str {
  exact           | "every space counts"
  extra           | "extra spaces ignored"
  loose           | "spaces and line breaks ignored"
}

// The differences that the second typist has chosen to ignore.
pub data Tolerance {
  ignores_case: Bool = false,
  spacing: Spacing = :extra,
  ignores_punctuation: Bool = false,
}

// An earlier build refuses a field that it doesn't know, so a choice is saved only once it's made.
pub Tolerance is Json { omits_defaults = true }

pub fn Tolerance.counting_punctuation(self) -> Tolerance {
  Tolerance { ..self, ignores_punctuation: false }
}

// Returns true if the readings differ only in ways that are tolerated.
pub fn agree(first: Str, second: Str, tolerance: Tolerance) -> Bool {
  claim if first == second { result }

  // Whatever is tolerated, each digit has the same signs, points and digits before it.
  claim if result { amounts(first.char_list()) == amounts(second.char_list()) }

  // No mark for feet, inches or minutes is ignored. Only the space before one can be.
  claim if result and tolerance.spacing is not :loose {
    feet_and_inches(first.char_list()) == feet_and_inches(second.char_list())
  }

  // They have the same letters, and all else that's neither punctuation nor white space.
  claim if result and not tolerance.ignores_case {
    substance(first.char_list()) == substance(second.char_list())
  }

  claim if result {
    substance(first.char_list()).map(without_case)
      == substance(second.char_list()).map(without_case)
  }

  // While punctuation counts, they have the same digits, signs and points, grouped in the same way.
  claim if result and not tolerance.ignores_punctuation {
    numbers(first.char_list()) == numbers(second.char_list())
  }

  // Unless case or punctuation is ignored, they differ in nothing but white space.
  claim if result and not tolerance.ignores_case and not tolerance.ignores_punctuation {
    ink(first.char_list()) == ink(second.char_list())
  }

  (his, hers) = (first.char_list(), second.char_list())
  if normal_form(his, tolerance) == normal_form(hers, tolerance) { return true }
  tolerance.ignores_punctuation and agree_without_punctuation(his, hers, tolerance)
}

// Returns true if the readings agree, and neither is marked as a guess.
pub fn is_agreed(first: Str, second: Str, tolerance: Tolerance) -> Bool {
  agree(first, second, tolerance) and not has_doubt(first) and not has_doubt(second)
}

// Returns true if the readings agree, but wouldn't if their punctuation counted.
pub fn is_excused(first: Str, second: Str, tolerance: Tolerance) -> Bool {
  tolerance.ignores_punctuation
    and not is_agreed(first, second, tolerance.counting_punctuation())
    and is_agreed(first, second, tolerance)
}

// A word that's nothing but punctuation counts. But if all spaces are ignored, the other typist may
// have joined it to a word, so then those are compared by themselves.
fn agree_without_punctuation(first: [Char], second: [Char], tolerance: Tolerance) -> Bool {
  bare_form(first, tolerance) == bare_form(second, tolerance)
    and (tolerance.spacing is not :loose or punctuation.have_same_lone_marks(first, second))
}

// Returns the normal form of the text without its punctuation. `next` is what comes after the text.
pub fn bare_form(chars: [Char], tolerance: Tolerance, next: Ahead = :other) -> List<Char> {
  keeps_lone_marks = tolerance.spacing is not :loose
  normal_form(punctuation.strip(chars, keeps_lone_marks, next), tolerance)
}

// Returns the text with each tolerated difference of case or spacing taken out.
pub fn normal_form(chars: [Char], tolerance: Tolerance) -> List<Char> {
  claim numbers(result) == numbers(chars)
  claim amounts(result) == amounts(chars)
  claim if tolerance.spacing is not :loose { feet_and_inches(result) == feet_and_inches(chars) }
  claim if not tolerance.ignores_case { ink(result) == ink(chars) }
  claim substance(result)
    == if tolerance.ignores_case { substance(chars).map(without_case) } else { substance(chars) }

  var form = List<Char>()
  for at, char in chars {
    invariant numbers(form) == numbers(chars[..at])
    invariant ends_in_number(form) == ends_in_number(chars[..at])
    invariant amounts(form) == amounts(chars[..at])
    invariant number_at_end(form) == number_at_end(chars[..at])
    invariant if tolerance.spacing is not :loose {
      feet_and_inches(form) == feet_and_inches(chars[..at])
        and last_digit(form) == last_digit(chars[..at])
    }

    invariant if not tolerance.ignores_case { ink(form) == ink(chars[..at]) }
    invariant substance(form)
      == if tolerance.ignores_case {
        substance(chars[..at]).map(without_case)
      } else {
        substance(chars[..at])
      }

    if char is ' ' | '\n' {
      add_gap(edit form, char, tolerance.spacing)
      continue
    }

    spec form_before = form

    // A gap between figures always stays, since "1 2" isn't "12" and "- 5" may not be "-5".
    if tolerance.spacing is :loose and form.last() == ' ' {
      if not (is_figure(char) and form.size >= 2 and is_figure(form[form.size - 2])) {
        _ = form.pop()
      }
    }

    // Taking out a gap left all but the white space as it was.
    prove substance(form) == substance(form_before) and ink(form) == ink(form_before)
    form.push(if tolerance.ignores_case { without_case(char) } else { char })
  }

  form
}

// Adds a space or a line feed. Blank lines are never compared.
fn add_gap(edit form: List<Char>, gap: Char, spacing: Spacing) {
  require gap is ' ' | '\n'

  match (spacing, form.last(), gap) {
    (_, none | some('\n'), '\n') => {}
    (:exact, _, _) => form.push(gap)
    (_, none | some('\n'), _) => {}
    (:extra, some(' '), '\n') => {
      _ = form.pop()
      form.push('\n')
    }
    (_, some(' '), _) => {}
    (:extra, _, _) => form.push(gap)
    (:loose, _, _) => form.push(' ')
  }
}

// Marks, figures and gaps are left alone, so that the claims about numbers and punctuation don't
// rest on Unicode's case tables.
fn without_case(char: Char) -> Char {
  folded = unicode.fold_char(char)
  if punctuation.is_mark(char) or punctuation.is_mark(folded) { return char }
  if is_figure(char) or is_figure(folded) or folded is ' ' | '\n' { char } else { folded }
}

// Returns true for anything that can be part of a number, a time, a fraction or a position.
pub fn is_figure(char: Char) -> Bool {
  match char {
    '0'..='9' | '.' | ',' | '·' | '\u{66b}' | '/' | ':' | '\'' => true
    '+' | '-' | '−' | '±' | '‐'..='―' | '<' | '>' | '~' => true
    else => unicode.category(char) is :decimal_number | :letter_number | :other_number
  }
}

// The spec's "digits, signs or decimal points". A comma is the decimal point in much of the world.
spec fn is_in_number(char: Char) -> Bool { char is '0'..='9' | '+' | '-' | '−' | '±' | '.' | ',' }

spec fn ends_in_number(chars: [Char]) -> Bool {
  chars.size > 0 and is_in_number(chars[chars.size - 1])
}

// Each unbroken run of digits, signs and points in the text, with a space before it.
pub spec fn numbers(chars: [Char]) -> [Char] {
  last = chars.last() else return []
  before = chars[..chars.size - 1]
  if not is_in_number(last) { return numbers(before) }
  numbers(before) + if ends_in_number(before) { [last] } else { [' ', last] }
}

pub spec fn number_at_end(chars: [Char]) -> [Char] {
  last = chars.last() else return []
  if is_in_number(last) { number_at_end(chars[..chars.size - 1]) + [last] } else { [] }
}

// Each digit in the text, with the unbroken run of digits, signs and points before it. So "-1.5,"
// gives " -1 -1.5", and only what comes after a number's last digit is left out.
pub spec fn amounts(chars: [Char]) -> [Char] {
  last = chars.last() else return []
  amounts(chars[..chars.size - 1])
    + if last is '0'..='9' { [' '] + number_at_end(chars) } else { [] }
}

// Each digit that has an apostrophe or a quotation mark directly after it, with that mark.
pub spec fn feet_and_inches(chars: [Char]) -> [Char] {
  last = chars.last() else return []
  before = chars[..chars.size - 1]
  is_quote = last is '\'' | '"' | '\u{2018}'..='\u{201f}'
  feet_and_inches(before)
    + if is_quote and last_digit(before) is some(digit) { [digit, last] } else { [] }
}

// Returns none unless the text ends with a digit.
pub spec fn last_digit(chars: [Char]) -> Char? {
  if chars.last() is some('0'..='9') { chars.last() } else { none }
}

// Full stops, commas, colons, semicolons, exclamation marks, hyphens, round brackets, apostrophes
// and quotation marks.
spec fn is_punctuation(char: Char) -> Bool {
  char is '.' | ',' | ':' | ';' | '!' | '-' | '\u{2010}' | '\u{2011}' | '(' | ')' | '\'' | '"'
    | '\u{2018}'..='\u{201f}'
}

pub spec fn substance(chars: [Char]) -> [Char] {
  chars.filter(char => char is not ' ' | '\n' and not is_punctuation(char))
}

spec fn ink(chars: [Char]) -> [Char] { chars.filter(char => char is not ' ' | '\n') }
