// Lines up the second typist's paragraph with the first typing, and says what each part is.
import json { Json }
import ./compare { Tolerance }
import ./search { Stride }
import ./white_space { is_between_words }
import ./words { Keys, Word, line_end, opening_at }

pub type Kind =
  | words          // words within a line, which may or may not agree
  | skipped_line   // a line that only the first typing has
  | first_repeat   // the same, where it's a copy of the line next to it
  | extra_line     // a line that only the second typing has
  | second_repeat  // the same, where she has typed it before

pub Kind is Json

// A step covers the bytes of each typing from where the last one ended.
pub data Step { kind: Kind, first_end: Size, second_end: Size }

// What's been committed, as each typist had it. `first` and `second` are the last paragraph alone.
pub data Earlier {
  first: Text = "",
  second: Text = "",
  all_first: Text = "",
  all_second: Text = "",
}

// Returns true if what's still hidden begins where one of his paragraphs does.
pub fn Earlier.ends_his_paragraph(self) -> Bool {
  @all_first.is_empty() or @all_first.ends_with("\n\n")
}

pub spec fn splits_no_word(steps: [Step], first: [u8], second: [u8]) -> Bool {
  every step in steps {
    is_between_words(first, step.first_end) and is_between_words(second, step.second_end)
  }
}

// Returns steps that cover all of `second`, and as much of the start of `first` as goes with it.
pub fn steps(
  first: Str,
  second: Str,
  earlier: Earlier,
  is_committed: Bool,
  tolerance: Tolerance = Tolerance {},
) -> List<Step> {
  claim splits_no_word(result, first.bytes, second.bytes)
  claim every step in result { step.first_end <= first.size }

  var keys = Keys.new(tolerance.ignores_punctuation)
  first_words = words.split(first, edit keys)
  second_words = words.split(second, edit keys)
  typed_before = repeated_lines(second_words, words.split(earlier.second, edit keys))

  // If the last paragraph was paired with a look-alike that came after it, she's now typing lines
  // that it has used up. Passing over those cheaply gets the typings back in step.
  used_up = repeated_lines(second_words, words.split(earlier.first, edit keys))
  path = best_path(first_words, second_words, is_committed, typed_before.union(used_up))
  stretches = if is_committed {
    committed_stretches(first_words, second_words, path)
  } else {
    path.map(stretch_of)
  }

  var found = List<Step>(), first_at = 0, second_at = 0
  for stretch in stretches {
    first_end = end_of(first_words, stretch.first_end)
    second_end = end_of(second_words, stretch.second_end)
    match stretch.content {
      :words => found.push(Step { kind: :words, first_end, second_end })
      :his_words =>
        found.append(skipped_steps(first_words, first_at, stretch.first_end, second_end))
      :her_line => {
        kind: Kind = if typed_before.has(second_at) { :second_repeat } else { :extra_line }
        found.push(Step { kind, first_end, second_end })
      }
    }

    (first_at, second_at) = (stretch.first_end, stretch.second_end)
  }

  found
}

// `cheap_lines` has the start of each line of hers that costs little to leave unmatched.
fn best_path(
  first: [Word],
  second: [Word],
  is_committed: Bool,
  cheap_lines: Set<Size>,
) -> List<Stride> {
  path = search.cheapest_path(first, second, is_committed, at => cheap_lines.has(at))

  // Short lines are cheaper to pair with anything than to leave unmatched.
  if is_committed and has_nothing_in_common(first, second, path) {
    return search.cheapest_path([], second, is_committed, at => cheap_lines.has(at))
  }

  path
}

// A paragraph of fewer words than this may be mistyped throughout, and still be the same one.
const min_words_to_tell = 3

fn has_nothing_in_common(first: [Word], second: [Word], path: [Stride]) -> Bool {
  second.size >= min_words_to_tell and not path.any(stride => stride.is_match(first, second))
}

type Content =
  | words      // words within a line, from either typist or both
  | his_words  // what only he has, which may be any number of lines
  | her_line   // a line that only she has

// Every step is made from a stretch. It counts in words, and starts where the last one ended.
data Stretch { content: Content, first_end: Size, second_end: Size }

fn stretch_of(stride: Stride) -> Stretch {
  content: Content = match stride.move {
    :skip(_) => :his_words
    :add_line => :her_line
    :pair | :join_first(_) | :join_second(_) | :add => :words
  }

  Stretch { content, first_end: stride.first_end, second_end: stride.second_end }
}

// A commit follows the path, except around a missed line, and takes in his repeats of its last
// line.
fn committed_stretches(first: [Word], second: [Word], path: [Stride]) -> List<Stretch> {
  var found = List<Stretch>()
  for run in path.chunks_by(stride => stride.is_match(first, second)) {
    if missed_lines(first, second, run) is some((his, hers)) {
      found.append(stretches_around(second, his, hers))
    } else {
      for stride in run { found.push(stretch_of(stride)) }
    }
  }

  if path.last() is some(last) {
    first_end = end_of_repeats(first, last.first_end)
    found.push(Stretch { content: :his_words, first_end, second_end: second.size })
  }

  found
}

// Some of a typist's words: the end of a line, then whole lines, and then the start of a line. Any
// of the three may be empty.
data Span { start: Size, lines_start: Size, lines_end: Size, end: Size }

// Returns none if the words are all in the middle of one line.
fn span(text: [Word], start: Size, end: Size) -> Span? {
  var lines_start = start, lines_end = end
  while opening_at(text, lines_start) is :nothing {
    if lines_start == end { return none }
    lines_start += 1
  }

  while opening_at(text, lines_end) is :nothing { lines_end -= 1 }
  Span { start, lines_start, lines_end, end }
}

fn Span.has_lines(self) -> Bool { @lines_start < @lines_end }

// Where the typings differ next to a missed line, the search may put a word on the wrong side of
// that line, or set the line against the word. Returns his words and hers, if it has done so here.
fn missed_lines(first: [Word], second: [Word], run: [Stride]) -> (Span, Span)? {
  // One pair of words is a mistyping, and several may be all that tells one haul from the next.
  pairs = run.count(stride => stride.move is :pair)
  if run[0].is_match(first, second) or run.size == 1 or pairs > 1 { return none }

  last = run[run.size - 1]
  his = try span(first, run[0].first_start, last.first_end)
  hers = try span(second, run[0].second_start, last.second_end)
  cuts = [(his.start, hers.start)] + run.map(stride => (stride.first_end, stride.second_end))
  are_apart =
    cuts.has((his.lines_start, hers.lines_start)) and cuts.has((his.lines_end, hers.lines_end))
  if his.has_lines() == hers.has_lines() or are_apart { none } else { (his, hers) }
}

// Returns the whole lines that one typist missed, with the words on each side of them kept apart.
fn stretches_around(second: [Word], his: Span, hers: Span) -> List<Stretch> {
  var found = List<Stretch>()
  if his.start < his.lines_start or hers.start < hers.lines_start {
    found.push(Stretch {
      content: :words,
      first_end: his.lines_start,
      second_end: hers.lines_start,
    })
  }

  var second_end = hers.lines_start
  found.push(Stretch { content: :his_words, first_end: his.lines_end, second_end })
  while second_end < hers.lines_end {
    second_end = line_end(second, second_end)
    found.push(Stretch { content: :her_line, first_end: his.lines_end, second_end })
  }

  if his.lines_end < his.end or hers.lines_end < hers.end {
    found.push(Stretch { content: :words, first_end: his.end, second_end: hers.end })
  }

  found
}

// Returns the steps of a paragraph of hers that lines up with nothing. Each of her lines is one.
pub fn with_nothing(second: Str, earlier: Earlier, tolerance: Tolerance) -> List<Step> {
  claim splits_no_word(result, [], second.bytes)
  claim every step in result { step.first_end == 0 }

  steps("", second, earlier, is_committed: true, tolerance)
}

// Returns steps for a first typing that the second typist has nothing for.
pub fn all_skipped(first: Str, tolerance: Tolerance) -> List<Step> {
  claim splits_no_word(result, first.bytes, [])
  claim every step in result { step.first_end <= first.size and step.second_end == 0 }

  var keys = Keys.new(tolerance.ignores_punctuation)
  first_words = words.split(first, edit keys)
  skipped_steps(first_words, 0, first_words.size, 0)
}

// Returns where the first `count` words end, in bytes.
fn end_of(text: [Word], count: Size) -> Size {
  if count == 0 { 0 } else { text[count - 1].end }
}

// Returns the start of each line that's a copy of one before it, there or in `earlier`.
fn repeated_lines(text: [Word], earlier: [Word]) -> Set<Size> {
  var seen = Set<Int>(), repeats = Set<Size>()
  for word in earlier { seen.add(word.line.key) }
  for at, word in text {
    if word.opens is :nothing { continue }
    if seen.has(word.line.key) { repeats.add(at) } else { seen.add(word.line.key) }
  }

  repeats
}

// Returns a step for each line, or part of one, among these words of the first typing.
fn skipped_steps(first: [Word], from: Size, to: Size, second_end: Size) -> List<Step> {
  claim every step in result {
    step.second_end == second_end and any word in first { step.first_end == word.end }
  }

  var found = List<Step>(), start = from
  while start < to {
    end = min(line_end(first, start), to)
    kind: Kind = if first[start].opens is :nothing or opening_at(first, end) is :nothing {
      :words
    } else if repeats_line_above(first, start) or repeats_line_above(first, end) {
      :first_repeat
    } else {
      :skipped_line
    }

    found.push(Step { kind, first_end: end_of(first, end), second_end })
    start = end
  }

  found
}

fn repeats_line_above(text: [Word], start: Size) -> Bool {
  0 < start < text.size and text[start].line.key == text[start - 1].line.key
}

// If the first typist repeated a paragraph's last line, the copies are settled with that paragraph.
fn end_of_repeats(first: [Word], from: Size) -> Size {
  var end = from
  while opening_at(first, end) is :line and repeats_line_above(first, end) {
    end = line_end(first, end)
  }

  end
}
