// The typists' text with a checker's amendments in place.
import json { Json }

// What a checker typed for a line. This has to stay true of a saved job, or a line could vanish or
// pass for a mark.
pub type Correction = Text where not it.is_empty() and not it.contains("[?")

// A correction or a queried wording may have several lines.
pub type Amendment = corrected(Correction) | struck_out | queried(wording: Text, note: Text)

pub Amendment is Json

// A line of the typists' text that isn't blank. Lines are numbered from 1.
pub data Line {
  // As the typists left it, and its number in their text.
  typed: Text,
  typed_number: Size,
  amendment: Amendment?,
  // What stands for it in the amended text, and where that begins, or would if it's struck out.
  rows: List<Text>,
  number: Size,
}

// `line` is where its mark is in the amended text.
pub data Query { line: Size, wording: Text, note: Text }

pub data Amended { lines: List<Line> = [], rows: List<Text> = [], queries: List<Query> = [] }

// Each amendment is kept under its line's position among those that aren't blank. The queries'
// marks are numbered after the typists' `mark_count`.
pub fn Amended.new(
  typists_text: Str,
  mark_count: Size,
  amendments: Map<Size, Amendment>,
) -> Amended {
  // Each of the typists' lines is there once, in order, with its own amendment or else as it was.
  claim result.lines.map(line => line.typed.bytes) == filled(typists_text.lines())
  claim every at, line in result.lines {
    line.amendment == amendments.get(at) and follows_amendment(line)
  }

  // The text has what stands for those lines, each at its number, and nothing else but blank lines.
  claim not_blank(result.rows) == not_blank(result.lines.flat_map(line => line.rows))
  claim every line in result.lines { is_at_its_number(line, result.rows) }

  // Each queried line is listed, with the line that its mark is on.
  claim result.queries.size == result.lines.count(line => line.amendment is some(:queried(_, _)))
  claim every at, query in result.queries {
    result.rows.get(query.line - 1) == mark(mark_count + at + 1)
  }

  var amended = Amended {}, needs_blank = false
  typed_lines = typists_text.lines()
  for at, typed in typed_lines {
    invariant amended.lines.map(line => line.typed.bytes) == filled(typed_lines[..at])

    if typed.is_empty() {
      needs_blank = not amended.rows.is_empty()
      continue
    }

    amendment = copy amendments.get(amended.lines.size)
    number = amended.rows.size + if needs_blank { 2 } else { 1 }
    if amendment is some(:queried(wording, note)) {
      amended.queries.push(Query { line: number, wording, note })
    }

    // The blank line above a paragraph waits for a line that isn't struck out.
    rows = rows_for(typed, amendment, mark_count + amended.queries.size)
    if needs_blank and not rows.is_empty() {
      amended.rows.push("")
      needs_blank = false
    }

    amended.rows.extend(rows)
    amended.lines.push(Line { typed, typed_number: at + 1, amendment, rows, number })
  }

  amended
}

spec fn filled(lines: [Str]) -> [[u8]] {
  lines.filter(line => not line.is_empty()).map(line => line.bytes)
}

spec fn not_blank(rows: [Text]) -> [Text] { rows.filter(row => not row.is_empty()) }

spec fn follows_amendment(line: Line) -> Bool {
  match line.amendment {
    none => line.rows.size == 1 and line.rows[0] == line.typed
    some(:corrected(wording)) =>
      line.rows.map(row => row.bytes) == wording.bytes.split('\n').remaining()
    some(:struck_out) => line.rows.is_empty()
    some(:queried(_, _)) => line.rows.size == 1 and line.rows[0].starts_with("[?")
  }
}

spec fn is_at_its_number(line: Line, rows: [Text]) -> Bool {
  every at, row in line.rows { rows.get(line.number - 1 + at) == row }
}

fn rows_for(typed: Str, amendment: Amendment?, mark_number: Int) -> List<Text> {
  match amendment {
    none => [typed]
    some(:corrected(wording)) => wording.split('\n').map(row => copy row)
    some(:struck_out) => []
    some(:queried(_, _)) => [mark(mark_number)]
  }
}

pub fn mark(number: Int) -> Text { "[?{number}]" }

pub fn Line.has_mark(self) -> Bool { @rows.any(row => row.contains("[?")) }

pub fn Amended.text(self) -> Text { @rows.map(row => "{row}\n").join("") }

// Returns the position of the line that has this number in the typists' text.
pub fn Amended.position_of(self, typed_number: Int) -> Size {
  @lines.partition_point(line => line.typed_number < typed_number)
}
