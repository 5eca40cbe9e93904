// Lines up the second typist's paragraph with the first typing, and says what each part is.
import json { Json }
import ./compare { Tolerance }
import ./search { Stride }
import ./white_space { is_between_words }
import ./words { Keys, Word, line_end, opening_at }

pub type Kind =
  | words          // words within a line, which may or may not agree
  | skipped_line   // a line that only the first typing has
  | first_repeat   // the same, where it's a copy of the line next to it
  | extra_line     // a line that only the second typing has
  | second_repeat  // the same, where she has typed it before

pub Kind is Json

// A step covers the bytes of each typing from where the last one ended.
pub data Step { kind: Kind, first_end: Size, second_end: Size }

// What's been committed, as each typist had it. `first` and `second` are the last paragraph alone.
pub data Earlier {
  first: Text = "",
  second: Text = "",
  all_first: Text = "",
  all_second: Text = "",
}

// Returns true if what's still hidden begins where one of his paragraphs does.
pub fn Earlier.ends_his_paragraph(self) -> Bool {
  @all_first.is_empty() or @all_first.ends_with("\n\n")
}

pub spec fn splits_no_word(steps: [Step], first: [u8], second: [u8]) -> Bool {
  every step in steps {
    is_between_words(first, step.first_end) and is_between_words(second, step.second_end)
  }
}

// Returns steps that cover all of `second`, and as much of the start of `first` as goes with it.
pub fn steps(
  first: Str,
  second: Str,
  earlier: Earlier,
  is_committed: Bool,
  tolerance: Tolerance = Tolerance {},
) -> List<Step> {
  claim splits_no_word(result, first.bytes, second.bytes)
  claim every step in result { step.first_end <= first.size }

  var keys = Keys.new(tolerance.ignores_punctuation)
  first_words = words.split(first, edit keys)
  second_words = words.split(second, edit keys)
  repeats = repeated_lines(second_words, words.split(earlier.second, edit keys))

  // If the last paragraph was paired with a look-alike that came after it, she's now typing lines
  // that it has used up. Passing over those cheaply gets the typings back in step.
  used_up = repeated_lines(second_words, words.split(earlier.first, edit keys))
  repeated = repeats.union(used_up)
  var path = search.cheapest_path(first_words, second_words, is_committed, at => repeated.has(at))

  // Short lines are cheaper to pair with anything than to leave unmatched.
  if is_committed and has_nothing_in_common(first_words, second_words, path) {
    path = search.cheapest_path([], second_words, is_committed, at => repeated.has(at))
  }

  var found = List<Step>()
  for run in path.chunks_by(stride => stride.is_match(first_words, second_words)) {
    invariant splits_no_word(found, first.bytes, second.bytes)

    if is_committed and missed_lines(first_words, second_words, run) is some((his, hers)) {
      found.append(steps_around(first_words, second_words, his, hers, repeats))
      continue
    }

    for stride in run {
      first_end = end_of(first_words, stride.first_end)
      second_end = end_of(second_words, stride.second_end)
      match stride.move {
        :skip(_) =>
          found.append(skipped_steps(first_words, stride.first_start, stride.first_end, second_end))
        :add_line =>
          found.push(Step { kind: added_kind(stride.second_start, repeats), first_end, second_end })
        :pair | :join_first(_) | :join_second(_) | :add =>
          found.push(Step { kind: :words, first_end, second_end })
      }
    }
  }

  if is_committed and path.last() is some(last) {
    end = end_of_repeats(first_words, last.first_end)
    found.append(skipped_steps(first_words, last.first_end, end, second.size))
  }

  found
}

// A paragraph of fewer words than this may be mistyped throughout, and still be the same one.
const min_words_to_tell = 3

fn has_nothing_in_common(first: [Word], second: [Word], path: [Stride]) -> Bool {
  second.size >= min_words_to_tell and not path.any(stride => stride.is_match(first, second))
}

fn added_kind(line_start: Size, repeats: Set<Size>) -> Kind {
  if repeats.has(line_start) { :second_repeat } else { :extra_line }
}

// Some of a typist's words: the end of a line, then whole lines, and then the start of a line. Any
// of the three may be empty.
data Span { start: Size, lines_start: Size, lines_end: Size, end: Size }

// Returns none if the words are all in the middle of one line.
fn span(text: [Word], start: Size, end: Size) -> Span? {
  var lines_start = start, lines_end = end
  while opening_at(text, lines_start) is :nothing {
    if lines_start == end { return none }
    lines_start += 1
  }

  while opening_at(text, lines_end) is :nothing { lines_end -= 1 }
  Span { start, lines_start, lines_end, end }
}

fn Span.has_lines(self) -> Bool { @lines_start < @lines_end }

// Where the typings differ next to a missed line, the search may put a word on the wrong side of
// that line, or set the line against the word. Returns his words and hers, if it has done so here.
fn missed_lines(first: [Word], second: [Word], run: [Stride]) -> (Span, Span)? {
  // One pair of words is a mistyping, and several may be all that tells one haul from the next.
  pairs = run.count(stride => stride.move is :pair)
  if run[0].is_match(first, second) or run.size == 1 or pairs > 1 { return none }

  last = run[run.size - 1]
  his = try span(first, run[0].first_start, last.first_end)
  hers = try span(second, run[0].second_start, last.second_end)
  cuts = [(his.start, hers.start)] + run.map(stride => (stride.first_end, stride.second_end))
  are_apart =
    cuts.has((his.lines_start, hers.lines_start)) and cuts.has((his.lines_end, hers.lines_end))
  if his.has_lines() == hers.has_lines() or are_apart { none } else { (his, hers) }
}

// Returns a step for each whole line, and one for the words on each side of them.
fn steps_around(
  first: [Word],
  second: [Word],
  his: Span,
  hers: Span,
  repeats: Set<Size>,
) -> List<Step> {
  claim every step in result {
    ends_word(first, step.first_end) and ends_word(second, step.second_end)
  }

  var found = List<Step>()
  (first_end, second_end) = (end_of(first, his.lines_start), end_of(second, hers.lines_start))
  if his.start < his.lines_start or hers.start < hers.lines_start {
    found.push(Step { kind: :words, first_end, second_end })
  }

  found.append(skipped_steps(first, his.lines_start, his.lines_end, second_end))
  var start = hers.lines_start
  while start < hers.lines_end {
    end = line_end(second, start)
    found.push(Step {
      kind: added_kind(start, repeats),
      first_end,
      second_end: end_of(second, end),
    })

    start = end
  }

  if his.lines_end < his.end or hers.lines_end < hers.end {
    found.push(Step {
      kind: :words,
      first_end: end_of(first, his.end),
      second_end: end_of(second, hers.end),
    })
  }

  found
}

// Returns the steps of a paragraph of hers that lines up with nothing. Each of her lines is one.
pub fn with_nothing(second: Str, earlier: Earlier, tolerance: Tolerance) -> List<Step> {
  claim splits_no_word(result, [], second.bytes)
  claim every step in result { step.first_end == 0 }

  steps("", second, earlier, is_committed: true, tolerance)
}

// Returns steps for a first typing that the second typist has nothing for.
pub fn all_skipped(first: Str, tolerance: Tolerance) -> List<Step> {
  claim splits_no_word(result, first.bytes, [])
  claim every step in result { step.first_end <= first.size and step.second_end == 0 }

  var keys = Keys.new(tolerance.ignores_punctuation)
  first_words = words.split(first, edit keys)
  skipped_steps(first_words, 0, first_words.size, 0)
}

spec fn ends_word(text: [Word], at: Size) -> Bool {
  at == 0 or any word in text { at == word.end }
}

// Returns where the first `count` words end, in bytes.
fn end_of(text: [Word], count: Size) -> Size {
  if count == 0 { 0 } else { text[count - 1].end }
}

// Returns the start of each line that's a copy of one before it, there or in `earlier`.
fn repeated_lines(text: [Word], earlier: [Word]) -> Set<Size> {
  var seen = Set<Int>(), repeats = Set<Size>()
  for word in earlier { seen.add(word.line.key) }
  for at, word in text {
    if word.opens is :nothing { continue }
    if seen.has(word.line.key) { repeats.add(at) } else { seen.add(word.line.key) }
  }

  repeats
}

// Returns a step for each line, or part of one, among these words of the first typing.
fn skipped_steps(first: [Word], from: Size, to: Size, second_end: Size) -> List<Step> {
  claim every step in result {
    step.second_end == second_end and any word in first { step.first_end == word.end }
  }

  var found = List<Step>(), start = from
  while start < to {
    end = min(line_end(first, start), to)
    kind: Kind = if first[start].opens is :nothing or opening_at(first, end) is :nothing {
      :words
    } else if repeats_line_above(first, start) or repeats_line_above(first, end) {
      :first_repeat
    } else {
      :skipped_line
    }

    found.push(Step { kind, first_end: end_of(first, end), second_end })
    start = end
  }

  found
}

fn repeats_line_above(text: [Word], start: Size) -> Bool {
  0 < start < text.size and text[start].line.key == text[start - 1].line.key
}

// If the first typist repeated a paragraph's last line, the copies are settled with that paragraph.
fn end_of_repeats(first: [Word], from: Size) -> Size {
  var end = from
  while opening_at(first, end) is :line and repeats_line_above(first, end) {
    end = line_end(first, end)
  }

  end
}
