// Keeps a commit from being paired with a paragraph that only looks like hers. Hauls are written to
// a pattern, so the closest match for one that he missed is the next, which she has yet to type.
//
// Hints don't come through here, since they would then tell her when her numbers are wrong.
import unicode
import ./align { Earlier, Step }
import ./compare { Tolerance, is_agreed, numbers }
import ./search
import ./typing { next_paragraph }
import ./white_space { is_between_words }

// Fewer pairs of numbers than this can't tell another paragraph from a mistyped one.
const min_number_pairs = 3

// Returns the steps of a commit. If her paragraph lines up with nothing, they cover none of
// `first`.
pub fn commit_steps(first: Str, second: Str, earlier: Earlier, tolerance: Tolerance) -> List<Step> {
  claim align.splits_no_word(result, first.bytes, second.bytes)

  // His next paragraph is taken whole if it agrees with hers. That comes before both rules.
  spec agrees = matches_next(first, second, tolerance)
  claim if agrees { result.last()?.first_end == next_paragraph(first).size }
  claim if is_agreed(next_paragraph(first), second, tolerance) { result.size == 1 }

  claim if not agrees
      and has_other_numbers(first, second, closest_steps(first, second, earlier, tolerance)) {
    covers_nothing(result)
  }

  claim if not agrees and is_repeat(second, earlier) and not comes_next(first, second) {
    covers_nothing(result)
  }

  // Whatever she commits, she's never shown text in which most of the numbers aren't hers.
  claim agrees or covers_nothing(result) or not has_other_numbers(first, second, result)

  // Nothing but those rules sets the closest steps aside.
  claim agrees
    or result == closest_steps(first, second, earlier, tolerance)
    or has_other_numbers(first, second, closest_steps(first, second, earlier, tolerance))
    or is_repeat(second, earlier) and not starts_with_words(first, second)

  next = next_paragraph(first)
  if compare.agree(next, second, tolerance) { return agreeing_steps(next, second, tolerance) }

  is_typed_again = same_words(second, earlier.second) or same_words(second, earlier.first)
  if not is_typed_again or starts_with_words(first, second) {
    steps = closest_steps(first, second, earlier, tolerance)
    if not mostly_differ(number_pairs(first, second, steps)) { return steps }
  }

  align.with_nothing(second, earlier, tolerance)
}

// Returns steps that cover all of two paragraphs that agree. The search goes by words and lines, so
// it can miss that they differ only in their spacing. It's used only to keep a doubt's stop short.
fn agreeing_steps(first: Str, second: Str, tolerance: Tolerance) -> List<Step> {
  claim align.splits_no_word(result, first.bytes, second.bytes)
  claim every step in result { step.first_end <= first.size }

  var steps = List<Step>()
  if not is_agreed(first, second, tolerance) {
    steps = align.steps(first, second, Earlier {}, is_committed: true, tolerance)
      .map(step => Step { ..step, kind: :words })
  }

  whole = Step { kind: :words, first_end: first.size, second_end: second.size }
  if steps.last() != whole { steps.push(whole) }
  steps
}

// Her paragraph agrees with his next, though both may have a doubt in them.
pub spec fn matches_next(first: Str, second: Str, tolerance: Tolerance) -> Bool {
  compare.agree(next_paragraph(first), second, tolerance)
}

pub spec fn covers_nothing(steps: [Step]) -> Bool {
  every step in steps { step.first_end == 0 }
}

// The steps set three or more numbers against each other, and more than half of them differ.
pub spec fn has_other_numbers(first: Str, second: Str, steps: [Step]) -> Bool {
  pairs = number_pairs(first, second, steps)
  pairs.size >= 3
    and pairs.count(pair => pair.first != pair.second)
      > pairs.count(pair => pair.first == pair.second)
}

pub spec fn is_repeat(second: Str, earlier: Earlier) -> Bool {
  same_words(second, earlier.second) or same_words(second, earlier.first)
}

// The first typing goes on with these very words, and not just with the start of the last one.
pub spec fn comes_next(first: Str, second: Str) -> Bool {
  any end in 0..=first.size {
    (end == first.size or first[end] is ' ' | '\n') and same_words(first[..end], second)
  }
}

// Returns the steps for a paragraph that isn't his next, if it weren't for the two rules.
pub fn closest_steps(
  first: Str,
  second: Str,
  earlier: Earlier,
  tolerance: Tolerance,
) -> List<Step> {
  claim align.splits_no_word(result, first.bytes, second.bytes)

  is_next = starts_with_words(first, second)
  if not is_next and is_behind(second, earlier) {
    return align.with_nothing(second, earlier, tolerance)
  }

  start = if is_next { 0 } else { passed_over(first, second, earlier) }
  align.all_skipped(first[..start], tolerance)
    + align.steps(first[start..], second, earlier, is_committed: true, tolerance)
      .map(step => Step { ..step, first_end: start + step.first_end })
}

// If she missed a paragraph, or he repeated one, she's ahead of him, and each of hers would be set
// against his one before. Returns how many bytes of `first` she has passed. It takes two of her
// paragraphs in a row to show that, since one alone may just be on the paper twice.
fn passed_over(first: Str, second: Str, earlier: Earlier) -> Size {
  claim is_between_words(first.bytes, result)

  if same_words(earlier.first, earlier.second) { return 0 }

  var rest = first, word_count = 0
  while rest.cut_text("\n\n") is (passed, some(after)) {
    invariant rest.size <= first.size and rest.bytes == first.bytes[first.size - rest.size..]

    word_count += passed.words().count()
    if word_count > search.reach { break }
    if same_words(passed, earlier.second) and starts_with_words(after, second) {
      return first.size - after.size
    }

    rest = after
  }

  0
}

// If he missed a paragraph and hers was paired with a later one like it, she's behind him, and is
// now typing what that commit uncovered. This too takes two of her paragraphs in a row to show.
fn is_behind(second: Str, earlier: Earlier) -> Bool {
  has_in_a_row(earlier.all_first, earlier.second, second)
    and not has_in_a_row(earlier.all_second, earlier.second, second)
}

fn has_in_a_row(text: Str, one: Str, next: Str) -> Bool {
  paragraphs = text.split_text("\n\n")
  for at in 1..paragraphs.size {
    if same_words(paragraphs[at], next) and same_words(paragraphs[at - 1], one) { return true }
  }

  false
}

// This ignores case and spacing, whatever she has chosen, and never punctuation or a number.
fn same_words(first: Str, second: Str) -> Bool {
  claim if first.trim() == second.trim() { result }
  claim if result {
    numbers(first.trim().char_list()) == numbers(second.trim().char_list())
  }

  compare.agree(first.trim(), second.trim(), Tolerance { ignores_case: true, spacing: :loose })
}

// Returns true if some whole words at the start of `text` are the same as `start`.
fn starts_with_words(text: Str, start: Str) -> Bool {
  claim if result { comes_next(text, start) }

  var left = start.char_list().count(char => char is not ' ' | '\n'), end = 0
  for char in text.chars {
    invariant 0 <= end <= text.size and _rest.bytes == text.bytes[end..]

    if char is not ' ' | '\n' { left -= 1 } else if left <= 0 { break }
    end += char.utf8_size()
  }

  same_words(text[..end], start)
}

// The digits of one of his numbers, and of one of hers.
data Pair { first: List<Char> = [], second: List<Char> = [] }

fn mostly_differ(pairs: [Pair]) -> Bool {
  pairs.size >= min_number_pairs and 2 * pairs.count(pair => pair.first != pair.second) > pairs.size
}

// Returns the numbers that the steps set against each other. Within one disagreement they needn't
// be in the same step, since "98kg" against "210 kg" takes two.
fn number_pairs(first: Str, second: Str, steps: [Step]) -> List<Pair> {
  claim result.size <= steps.size

  // Where every number faces a number, those are exactly the pairs.
  spec facing = digits_by_step(first, second, steps)
  claim if is_even(facing) { result == numbered(facing) }

  var pairs = List<Pair>(), pair = Pair {}, first_at = 0, second_at = 0
  for at, step in steps {
    spec done = digits_by_step(first, second, steps[..at])

    invariant first_at == (steps[..at].last()?.first_end else 0)
      and second_at == (steps[..at].last()?.second_end else 0)
    invariant if is_even(done) { pair == Pair {} and pairs == numbered(done) }

    (his, hers) = (first[first_at..step.first_end], second[second_at..step.second_end])
    (first_at, second_at) = (step.first_end, step.second_end)
    if step.kind is :words {
      (his_digits, her_digits) = (digits(his), digits(hers))
      if not his_digits.is_empty() { pair.first = his_digits }
      if not her_digits.is_empty() { pair.second = her_digits }
    }

    if not pair.first.is_empty() and not pair.second.is_empty() {
      pairs.push(replace(edit pair, Pair {}))
    } else if step.kind is not :words or hers.ends_with("\n") or same_words(his, hers) {
      pair = Pair {}
    }
  }

  pairs
}

// Returns nothing for a word that isn't a number.
fn digits(word: Str) -> List<Char> { word.char_list().filter(unicode.is_digit) }

// The digits that each typist has in each step that's within a line.
spec fn digits_by_step(first: Str, second: Str, steps: [Step]) -> [Pair] {
  step = steps.last() else return []
  before = steps[..steps.size - 1]
  his = first.slice(before.last()?.first_end else 0, step.first_end) else ""
  hers = second.slice(before.last()?.second_end else 0, step.second_end) else ""
  pair = Pair {
    first: his.char_list().filter(unicode.is_digit),
    second: hers.char_list().filter(unicode.is_digit),
  }

  digits_by_step(first, second, before) + if step.kind is :words { [pair] } else { [] }
}

spec fn is_even(pairs: [Pair]) -> Bool {
  every pair in pairs { pair.first.is_empty() == pair.second.is_empty() }
}

spec fn numbered(pairs: [Pair]) -> [Pair] { pairs.filter(pair => not pair.first.is_empty()) }
