// The typists' text with a checker's amendments in place.
import json { Json }

// This has to stay true of a saved job, or a line could vanish or pass for a mark.
pub type Wording = Text where not it.is_empty() and not it.contains("[?")

// A correction or a queried wording may have several lines.
pub type Amendment = corrected(Wording) | struck_out | queried(wording: Text, note: Text)

pub Amendment is Json

// A line of the typists' text that isn't blank. Lines are numbered from 1.
pub data Line {
  // As the typists left it, and its number in their text.
  typed: Text,
  typed_number: Size,
  amendment: Amendment?,
  // What stands for it in the amended text, and where that begins, or would if it's struck out.
  rows: List<Text>,
  number: Size,
}

// `line` is where its mark is in the amended text.
pub data Query { line: Size, wording: Text, note: Text }

pub data Amended { lines: List<Line> = [], rows: List<Text> = [], queries: List<Query> = [] }

// Each amendment is kept under its line's position among those that aren't blank. The queries'
// marks are numbered after the typists' `mark_count`.
pub fn Amended.new(
  typists_text: Str,
  mark_count: Size,
  amendments: Map<Size, Amendment>,
) -> Amended {
  var amended = Amended {}, needs_blank = false
  for at, typed in typists_text.lines() {
    if typed.is_empty() {
      needs_blank = not amended.rows.is_empty()
      continue
    }

    amendment = copy amendments.get(amended.lines.size)
    number = amended.rows.size + if needs_blank { 2 } else { 1 }
    if amendment is some(:queried(wording, note)) {
      amended.queries.push(Query { line: number, wording, note })
    }

    // The blank line above a paragraph waits for a line that isn't struck out.
    rows = rows_for(typed, amendment, mark_count + amended.queries.size)
    if needs_blank and not rows.is_empty() {
      amended.rows.push("")
      needs_blank = false
    }

    amended.rows.extend(rows)
    amended.lines.push(Line { typed, typed_number: at + 1, amendment, rows, number })
  }

  amended
}

fn rows_for(typed: Str, amendment: Amendment?, mark_number: Int) -> List<Text> {
  match amendment {
    none => [typed]
    some(:corrected(wording)) => wording.split('\n').map(row => copy row)
    some(:struck_out) => []
    some(:queried(_, _)) => [mark(mark_number)]
  }
}

pub fn mark(number: Int) -> Text { "[?{number}]" }

pub fn Line.has_mark(self) -> Bool { @rows.any(row => row.contains("[?")) }

pub fn Amended.text(self) -> Text { @rows.map(row => "{row}\n").join("") }

// Returns the position of the line that has this number in the typists' text.
pub fn Amended.position_of(self, typed_number: Int) -> Size {
  @lines.partition_point(line => line.typed_number < typed_number)
}
