// Finds the cheapest way to explain the second typist's words by the start of what's left of the
// first typing. It's an edit distance over words, in which whole lines come cheap, and the end of
// the first typing is free.
//
// Nothing here decides what's verified. A poor path costs the typist extra stops, and may uncover
// more of the first typing than it should.
import ./words { Opening, Word, opening_at }

// How many words the search looks ahead and behind, which is about three handwritten pages.
pub const reach = 1000

// A word that's different, missing or extra.
const word_cost = 4

// A line that has the same digits, but other signs or points. It's charged once for the line, so
// that a row of figures still lines up if one typist has commas for all the points.
const signs_cost = 3

// Several words of a line typed as one, up to more than a handwritten line holds.
const join_cost = 1
const max_joined_words = 20

// These are above `word_cost`, so that a slip in one word never looks like a slip of a line.
const repeated_line_cost = 5
const first_skipped_line_cost = 6
const further_skipped_line_cost = 2

// However long a skip is, a line or two after it are enough to find the place again.
const max_skipped_lines_cost = 18
const max_skipped_words_cost = 20

// A line of the second typing, which may be one that the first doesn't have.
data AddedLine {
  words: [Word],
  is_repeat: Bool,
  // The keys of the lines next to it, if it has any.
  above: Int?,
  below: Int?,
  // It ends a committed paragraph, and isn't further on in the first typing either.
  is_new_ending: Bool,
}

// The cost of the line, if it's added just before this position in the first typing.
fn AddedLine.cost_at(self, first: [Word], at: Size) -> Int {
  if @is_repeat { return repeated_line_cost }

  // A line is unmatched once about half of its words would have to be different.
  usual = 5 + @words.size * 3 / 2
  if @fills_gap(first, at) { return min(usual, first_skipped_line_cost) }

  // To be paired with the next paragraph's first line while her own paragraph goes on, it has to be
  // nearly the same.
  is_running_on = @words[0].opens is :line and opening_at(first, at) is :paragraph
  if is_running_on { min(usual, 9 + @words.size / 2) } else { usual }
}

// Returns true if he has just what she has on each side of the line, and nothing between. He has
// skipped it then, however long it is, and however like the next.
fn AddedLine.fills_gap(self, first: [Word], at: Size) -> Bool {
  next = opening_at(first, at)
  if next is :nothing or first.get(at - 1)?.line.key != @above { return false }
  if @below is not none { return first.get(at)?.line.key == @below }
  @above is not none and @is_new_ending and next is :paragraph
}

// Running on into the first typist's next paragraph is dear, since that would uncover it.
const running_on_cost = 6

// The cost of pairing words that open different things.
table opening_cost(first: Opening, second: Opening) -> Int {
  :paragraph | :paragraph => 0
  :paragraph | _          => running_on_cost
  :nothing   | :nothing   => 0
  :nothing   | _          => 1
  :line      | :nothing   => 1
  :line      | _          => 0
}

// What it costs to start a pairing at these words, apart from their spelling.
fn placing_cost(his: Word, hers: Word) -> Int {
  opens: Opening = if starts_late(his, hers) { :line } else { his.opens }
  if opens is :nothing or hers.opens is :nothing { return opening_cost(opens, hers.opens) }

  has_other_signs = his.line.digits == hers.line.digits and his.line.figures != hers.line.figures
  opening_cost(opens, hers.opens) + if has_other_signs { signs_cost } else { 0 }
}

// If his first line is a later one of hers, he has missed a start, and she isn't running on.
fn starts_late(his: Word, hers: Word) -> Bool { his.start == 0 and not hers.is_on_first_line }

// If his first line is only like a later one of hers, he may have missed her whole paragraph. This
// is weighed against uncovering nothing, and has no say in which of her lines goes with his.
fn late_start_cost(first: [Word], second: [Word], path: [Stride]) -> Int {
  stride = path.first_where(stride => stride.first_end > 0) else return 0
  if stride.move is :skip(_) { return 0 }

  (his, hers) = (first[0], second[stride.second_start])
  if not starts_late(his, hers) or his.line.key == hers.line.key { return 0 }
  if stride.is_match(first, second) { running_on_cost } else { word_cost }
}

// The cost of ending a committed paragraph just before this opening in the first typing.
table ending_cost(next: Opening) -> Int {
  :paragraph => 0
  :line      => 4
  :nothing   => 9
}

// The cost of a committed paragraph that lines up with nothing.
const no_match_cost = 2

pub type Move =
  | pair              // a word of each typing
  | join_first(u16)   // this many words of the first, and one of the second
  | join_second(u16)  // one word of the first, and this many of the second
  | add               // a word of the second
  | add_line          // a line of the second
  | skip(u16)         // this many words of the first

// A move, and the words of each typing that it covers.
pub data Stride {
  move: Move,
  first_start: Size,
  first_end: Size,
  second_start: Size,
  second_end: Size,
}

// Returns true if both typists have these words, apart from case, punctuation and spaces.
pub fn Stride.is_match(self, first: [Word], second: [Word]) -> Bool {
  match @move {
    :pair => first[@first_start].key == second[@second_start].key
    :join_first(_) | :join_second(_) => true
    :add | :add_line | :skip(_) => false
  }
}

// The cheapest ways to reach some positions in the first typing, with a certain number of the
// second typist's words used.
data Row { start: Size = 0, costs: List<Int> = [] }

const unreachable = 1 << 50

fn Row.cost_at(self, at: Int) -> Int { @costs.get(at - @start) else unreachable }

fn Row.cheapest(self) -> Size {
  @start + (@costs.find_min_by(cost => cost) else panic("a row is never empty"))
}

// The rows that a move can come from.
data Sources { recent: List<Row> = [], line_start: Row = Row {} }

// The row in which this many fewer of the second typist's words were used.
fn Sources.back(self, count: Size) -> read Row { @recent[@recent.size - count] }

data Choice { cost: Int, move: Move }

fn Choice.consider(edit self, cost: Int, move: Move) {
  if cost < @cost { self = Choice { cost, move } }
}

// A position in the row from which a skip could start, and the skip's cost from there.
data Takeoff { cost: Int = unreachable, at: Size = 0 }

// `is_repeat` says whether the line that starts at a position of `second` has come up before.
// `is_committed` is false while the typist may still add to her paragraph.
pub fn cheapest_path(
  first: [Word],
  second: [Word],
  is_committed: Bool,
  is_repeat: fn(Size) -> Bool,
) -> List<Stride> {
  var sources = Sources {}
  var moves = List<(Size, List<Move>)>(), center = 0
  for used in 0..=second.size {
    ends_line = opening_at(second, used) is not :nothing
    added: AddedLine? = if used > 0 and ends_line {
      start = words.line_start(second, used - 1)
      AddedLine {
        words: second[start..used],
        is_repeat: is_repeat(start),
        above: second.get(start - 1)?.line.key,
        below: second.get(used)?.line.key,
        is_new_ending: is_committed
          and used == second.size
          and not first.any(word => word.line.key == second[start].line.key),
      }
    } else {
      none
    }

    (row, row_moves) = fill_row(first, second, used, center, sources, added)
    moves.push((row.start, row_moves))
    center = row.cheapest()
    if ends_line { sources.line_start = row }
    if sources.recent.size == max_joined_words { _ = sources.recent.remove(0) }
    sources.recent.push(row)
  }

  var last = copy sources.back(1)
  if is_committed {
    for offset, edit cost in last.costs {
      at = last.start + offset
      cost += if at == 0 { no_match_cost } else { ending_cost(opening_at(first, at)) }
    }
  }

  end = last.cheapest()
  path = trace_back(moves, second, end)
  is_worth_uncovering = last.cost_at(end) + late_start_cost(first, second, path) < last.cost_at(0)
  if is_worth_uncovering { path } else { trace_back(moves, second, 0) }
}

fn fill_row(
  first: [Word],
  second: [Word],
  used: Size,
  center: Size,
  sources: Sources,
  added: AddedLine?,
) -> (Row, List<Move>) {
  var row = Row { start: max(center - reach, 0) }, moves = List<Move>()
  var near_line = Takeoff {}, far_line = Takeoff {}, far_word = Takeoff {}
  for at in row.start..=min(center + reach, first.size) {
    // Of equal costs, the one that's considered first wins.
    var best = Choice { cost: if used == 0 and at == 0 { 0 } else { unreachable }, move: :pair }
    if at > 0 and used > 0 {
      consider_pairs(edit best, first[..at], second[..used], sources)
    }

    if added is some(line) {
      best.consider(sources.line_start.cost_at(at) + line.cost_at(first, at), :add_line)
    }

    starts_line = opening_at(first, at) is not :nothing
    if starts_line {
      for takeoff in [near_line, far_line] { best.consider_skip(takeoff, at) }
    }

    best.consider_skip(far_word, at)
    if used > 0 and not is_whole_line(second, used - 1) {
      best.consider(sources.back(1).cost_at(at) + word_cost, :add)
    }

    if at > 0 and not is_whole_line(first, at - 1) {
      best.consider(row.cost_at(at - 1) + word_cost, :skip(1))
    }

    row.costs.push(best.cost)
    moves.push(best.move)

    far_word.keep_cheaper(best.cost + max_skipped_words_cost, at)
    if starts_line {
      near_line.cost += further_skipped_line_cost
      near_line.keep_cheaper(best.cost + first_skipped_line_cost, at)
      far_line.keep_cheaper(best.cost + max_skipped_lines_cost, at)
    }
  }

  (row, moves)
}

fn Takeoff.keep_cheaper(edit self, cost: Int, at: Size) {
  if cost < @cost { self = Takeoff { cost, at } }
}

fn Choice.consider_skip(edit self, takeoff: Takeoff, landing: Size) {
  if takeoff.cost < @cost {
    self = Choice { cost: takeoff.cost, move: :skip(u16(landing - takeoff.at)) }
  }
}

// Considers the moves that end with the last word of each list.
fn consider_pairs(edit best: Choice, first: [Word], second: [Word], sources: Sources) {
  (his, hers) = (first.size - 1, second.size - 1)
  spelling_cost = if first[his].key == second[hers].key { 0 } else { word_cost }
  best.consider(
    sources.back(1).cost_at(his) + spelling_cost + placing_cost(first[his], second[hers]),
    :pair,
  )

  // A lone sign or other punctuation only joins the word after it.
  if first[his].ending == second[hers].ending and first[his].ending is not none {
    consider_joins(edit best, first, second, sources)
  }
}

fn consider_joins(edit best: Choice, first: [Word], second: [Word], sources: Sources) {
  (his, hers) = (first.size - 1, second.size - 1)
  each_join(second[hers], first, count => {
    from = first.size - count
    cost = sources.back(1).cost_at(from) + join_cost + placing_cost(first[from], second[hers])
    best.consider(cost, :join_first(u16(count)))
  })

  each_join(first[his], second, count => {
    layout_cost = placing_cost(first[his], second[second.size - count])
    cost = sources.back(count).cost_at(his) + join_cost + layout_cost
    best.consider(cost, :join_second(u16(count)))
  })
}

// Passes on each number of words, at the end of `text` and on one line, that spell `word` if
// they're run together.
fn each_join(word: Word, text: [Word], found: fn(Size)) {
  var rest = word.spelling[..]
  for count in 1..=min(text.size, max_joined_words) {
    part = text[text.size - count]
    rest = rest.strip_suffix(part.spelling) else return
    if rest.is_empty() and count > 1 { found(count) }
    if part.opens is not :nothing { return }
  }
}

fn is_whole_line(text: [Word], at: Size) -> Bool {
  text[at].opens is not :nothing and opening_at(text, at + 1) is not :nothing
}

fn trace_back(moves: [(Size, List<Move>)], second: [Word], end: Size) -> List<Stride> {
  var path = List<Stride>(), first_end = end, second_end = second.size
  while first_end > 0 or second_end > 0 {
    (row_start, row) = moves[second_end]
    move = row[first_end - row_start]
    (first_start, second_start) = match move {
      :pair => (first_end - 1, second_end - 1)
      :join_first(count) => (first_end - count, second_end - 1)
      :join_second(count) => (first_end - 1, second_end - count)
      :add => (first_end, second_end - 1)
      :add_line => (first_end, words.line_start(second, second_end - 1))
      :skip(count) => (first_end - count, second_end)
    }

    path.push(Stride { move, first_start, first_end, second_start, second_end })
    (first_end, second_end) = (first_start, second_start)
  }

  path.reversed()
}
