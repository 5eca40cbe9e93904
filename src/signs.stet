// Says when a mark at the end of a word counts because a digit follows, though punctuation is being
// ignored. A commit is cut between words, so a sign or a point may be parted from its digit.
//
// - If the typist's own next word has the digit, as in "12. 5", the two words stay in one piece,
//   and are compared as a whole. `needs_next_word` says so.
// - The digit may also be the other typist's, or beyond a line that she'll leave out, or in the
//   hidden rest of his paragraph. The piece with the mark is then a stop by itself. `find_stops`
//   says which those are.
import unicode
import ./compare { Tolerance, bare_form, is_excused }
import ./cutting { Cut }
import ./punctuation { Ahead, is_lone, is_numeral, strip }

// Returns true if two readings agree only without their punctuation, and the words after them may
// make that count. Each `rest` is what that typist has after the reading.
pub fn needs_next_word(
  first: Str,
  first_rest: Str,
  second: Str,
  second_rest: Str,
  tolerance: Tolerance,
) -> Bool {
  is_excused(first, second, tolerance)
    and (depends_on_rest(first, first_rest) or depends_on_rest(second, second_rest))
}

fn depends_on_rest(reading: Str, rest: Str) -> Bool {
  // The other typist may have joined a lone mark to the word before it.
  if not reading.ends_with("\n") and is_lone(rest.words().first() else "") { return true }
  if leads_to_digit(rest) != true { return false }

  chars = reading.char_list()
  strip(chars, keeps_lone_marks: true, next: :digit) != strip(chars, keeps_lone_marks: true)
}

// Says of each cut whether it's a stop for a mark at its end. `hidden_rest` is what's left of his
// paragraph after the last.
pub fn find_stops(cuts: [Cut], hidden_rest: Str, tolerance: Tolerance) -> List<Bool> {
  claim result.size == cuts.size
  claim every at, cut in cuts {
    if result[at] { differ_before_digit(cut.first, cut.second, tolerance) }
  }

  claim if cuts.size == 1 and leads_to_digit(hidden_rest) != true { not result[0] }

  var are_stops = List.filled(cuts.size, false)
  var is_before_digit = leads_to_digit(hidden_rest) else false
  for at, cut in reverse cuts {
    invariant if at == cuts.size { is_before_digit == (leads_to_digit(hidden_rest) else false) }

    are_stops[at] = is_before_digit and differ_before_digit(cut.first, cut.second, tolerance)

    // Either reading may be taken, and one with no letter or digit passes on what's after it.
    is_before_digit = (leads_to_digit(cut.first) else is_before_digit)
      or (leads_to_digit(cut.second) else is_before_digit)
  }

  are_stops
}

// Returns true if the readings agree, but would differ in a sign or a point if a digit came next.
pub fn differ_before_digit(first: Str, second: Str, tolerance: Tolerance) -> Bool {
  // In the middle of both lines, a typist's own digit would be in this piece. So this one is
  // further off, where only a sign counts.
  next: Ahead = if first.ends_with(" ") and second.ends_with(" ") { :far_digit } else { :digit }
  is_excused(first, second, tolerance)
    and bare_form(first.char_list(), tolerance, next)
      != bare_form(second.char_list(), tolerance, next)
}

// Returns true if a digit comes before any letter, or none if the text has neither.
pub fn leads_to_digit(text: Str) -> Bool? {
  claim if text.is_empty() { result is none }

  text.chars.first_where(char => is_numeral(char) or unicode.is_letter(char)).map(is_numeral)
}
