// All that the second typist is told about the first typing before she commits. It's about whole
// lines, and holds no text, since "this word differs" would let her guess until she matched.
import ./align { Step }

pub type Slip =
  | skipped(count: Size)  // the first typing has this many lines above this one that she doesn't
  | repeated
  | unmatched

// `line` counts the draft's lines from 0.
pub data Hint { line: Size, slip: Slip }

// A reason to look at the paper again before a commit, which can't be taken back.
pub type Caution =
  | no_match              // nothing in the first typing lines up with the paragraph
  | skipped(count: Size)  // several lines would be uncovered that she hasn't typed
  | goes_on               // the first typist's paragraph doesn't end where hers does

const gaps = ascii_set(" \n")

pub fn for_lines(draft: Str, steps: [Step]) -> List<Hint> {
  var hints = List<Hint>(), line = 0, counted = 0, start = 0
  for step in steps {
    ink_start = draft.skip(start, gaps)
    line += draft[counted..ink_start].count("\n")
    (counted, start) = (ink_start, step.second_end)

    match step.kind {
      :words => {}
      :extra_line => hints.push(Hint { line, slip: :unmatched })
      :second_repeat => hints.push(Hint { line, slip: :repeated })
      :skipped_line | :first_repeat => add_skipped_line(edit hints, line)
    }
  }

  hints
}

fn add_skipped_line(edit hints: List<Hint>, line: Size) {
  if hints.last() is some(last) and last.line == line and last.slip is :skipped(count) {
    hints[hints.size - 1].slip = :skipped(count + 1)
  } else {
    hints.push(Hint { line, slip: :skipped(1) })
  }
}

// `uncovered` is the part of the first typing that the steps cover.
pub fn caution(uncovered: Str, steps: [Step]) -> Caution? {
  skipped = steps.count(step => step.kind is :skipped_line | :first_repeat)
  if uncovered.is_empty() { return :no_match }
  if skipped > 1 { return :skipped(skipped) }
  if uncovered.ends_with("\n\n") { none } else { :goes_on }
}
