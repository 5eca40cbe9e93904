// The rule by which earlier builds ignored punctuation. It differs from today's only in that a mark
// for feet, inches or minutes didn't count. This is just for reading the jobs that they saved.
import ./compare { Tolerance, amounts, normal_form, number_at_end, substance }
import ./doubt { has_doubt }
import ./punctuation { Sieve }

// Returns true if such a build would have called the readings agreed, for ignoring their
// punctuation.
pub fn was_excused(first: Str, second: Str, tolerance: Tolerance) -> Bool {
  claim if result { amounts(first.char_list()) == amounts(second.char_list()) }

  if not tolerance.ignores_punctuation or has_doubt(first) or has_doubt(second) { return false }

  (his, hers) = (first.char_list(), second.char_list())
  keeps_lone_marks = tolerance.spacing is not :loose
  normal_form(strip(his, keeps_lone_marks), tolerance)
      == normal_form(strip(hers, keeps_lone_marks), tolerance)
    and (keeps_lone_marks or punctuation.have_same_lone_marks(his, hers))
}

fn strip(chars: [Char], keeps_lone_marks: Bool) -> List<Char> {
  claim amounts(result) == amounts(chars) and substance(result) == substance(chars)

  var kept = List<Char>(), sieve = Sieve.new(chars, keeps_lone_marks)
  for at, char in chars {
    invariant amounts(kept) == amounts(chars[..at]) and substance(kept) == substance(chars[..at])
    invariant kept.last() == sieve.before
    invariant if sieve.ahead[at] is :digit { number_at_end(kept) == number_at_end(chars[..at]) }

    if sieve.holds(chars, at) { kept.push(char) }
  }

  kept
}
