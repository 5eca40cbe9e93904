// Keeps a commit from being paired with a paragraph that only looks like hers. Hauls are written to
// a pattern, so the closest match for one that he missed is the next, which she has yet to type.
//
// Hints don't come through here, since they mustn't depend on whether her numbers are right.
import unicode
import ./align { Earlier, Step }
import ./compare { Tolerance }

// Fewer pairs of numbers than this can't tell another paragraph from a mistyped one.
const min_number_pairs = 3

// Returns the steps of a commit. If her paragraph lines up with nothing, they cover none of
// `first`.
pub fn commit_steps(first: Str, second: Str, earlier: Earlier) -> List<Step> {
  is_repeat = same_words(second, earlier.second) or same_words(second, earlier.first)
  if not is_repeat or starts_with_words(first, second) {
    steps = align.steps(first, second, earlier, is_committed: true)
    if not mostly_differ(number_pairs(first, second, steps)) { return steps }
  }

  align.steps("", second, earlier, is_committed: true)
}

// This ignores all that a typist can choose to, and so never a digit, a sign or a point.
fn same_words(first: Str, second: Str) -> Bool {
  compare.agree(first.trim(), second.trim(), Tolerance { ignores_case: true, spacing: :loose })
}

// Returns true if some whole words at the start of `text` are the same as `start`.
fn starts_with_words(text: Str, start: Str) -> Bool {
  var left = start.char_list().count(char => char is not ' ' | '\n'), end = 0
  for char in text.chars {
    if char is not ' ' | '\n' { left -= 1 } else if left <= 0 { break }
    end += char.utf8_size()
  }

  same_words(text[..end], start)
}

// The digits of one of his numbers, and of one of hers.
data Pair { first: Text = "", second: Text = "" }

fn mostly_differ(pairs: [Pair]) -> Bool {
  pairs.size >= min_number_pairs and 2 * pairs.count(pair => pair.first != pair.second) > pairs.size
}

// Returns the numbers that the steps set against each other. Within one disagreement they needn't
// be in the same step, since "98kg" against "210 kg" takes two.
fn number_pairs(first: Str, second: Str, steps: [Step]) -> List<Pair> {
  var pairs = List<Pair>(), pair = Pair {}, first_at = 0, second_at = 0
  for step in steps {
    (his, hers) = (first[first_at..step.first_end], second[second_at..step.second_end])
    (first_at, second_at) = (step.first_end, step.second_end)
    if step.kind is :words {
      if digits(his) is some(number) { pair.first = number }
      if digits(hers) is some(number) { pair.second = number }
    }

    if pair.first != "" and pair.second != "" {
      pairs.push(replace(edit pair, Pair {}))
    } else if step.kind is not :words or hers.ends_with("\n") or same_words(his, hers) {
      pair = Pair {}
    }
  }

  pairs
}

// Returns none for a word that isn't a number.
fn digits(word: Str) -> Text? {
  found = word.chars.filter(unicode.is_digit)
  if found.is_empty() { none } else { found.map(digit => "{digit}").join("") }
}
