// All that the second typist is told about the first typing before she commits. It's about whole
// lines, and holds no text, since "this word differs" would let her guess until she matched.
import ./align { Step }
import ./paragraph { Piece }
import ./typing { next_paragraph }
import ./words

pub type Slip =
  | skipped(count: Size)  // the first typing has this many lines above this one that she doesn't
  | repeated
  | unmatched

// `line` counts the draft's lines from 0.
pub data Hint { line: Size, slip: Slip }

// A reason to look at the paper again before a commit, which can't be taken back.
pub type Caution =
  | no_match              // nothing in the first typing lines up with the paragraph
  | skipped(count: Size)  // several lines would be uncovered that she hasn't typed
  | skipped_paragraph     // so would a whole paragraph, however short
  | goes_on               // the first typist's paragraph doesn't end where hers does

const gaps = ascii_set(" \n")

pub fn for_lines(draft: Str, steps: [Step]) -> List<Hint> {
  var hints = List<Hint>(), line = 0, counted = 0, start = 0
  for step in steps {
    ink_start = draft.skip(start, gaps)
    line += draft[counted..ink_start].count("\n")
    (counted, start) = (ink_start, step.second_end)

    match step.kind {
      :words => {}
      :extra_line => hints.push(Hint { line, slip: :unmatched })
      :second_repeat => hints.push(Hint { line, slip: :repeated })
      :skipped_line | :first_repeat => add_skipped_line(edit hints, line)
    }
  }

  hints
}

fn add_skipped_line(edit hints: List<Hint>, line: Size) {
  if hints.last() is some(last) and last.line == line and last.slip is :skipped(count) {
    hints[hints.size - 1].slip = :skipped(count + 1)
  } else {
    hints.push(Hint { line, slip: :skipped(1) })
  }
}

// `uncovered` is the part of the first typing that's in the pieces of a commit, and
// `starts_paragraph` says whether it begins where one of his paragraphs does.
pub fn caution(uncovered: Str, pieces: [Piece], starts_paragraph: Bool) -> Caution? {
  claim if skips_paragraph(pieces, starts_paragraph) { result is not none }
  claim if is_one_agreed_piece(pieces) and uncovered.ends_with("\n\n") { result is none }

  skipped = pieces.count(piece => piece.kind is :skipped_line | :first_repeat)
  if uncovered.is_empty() { return :no_match }
  if skipped > 1 { return :skipped(skipped) }

  is_one_paragraph = next_paragraph(uncovered).size == uncovered.size
  if has_untyped_paragraph(pieces, starts_paragraph, is_one_paragraph) { return :skipped_paragraph }
  if uncovered.ends_with("\n\n") { none } else { :goes_on }
}

// The pieces have one of his paragraphs from start to end, with nothing of hers set against it.
// `starts_paragraph` says whether they begin where one of his does.
pub spec fn skips_paragraph(pieces: [Piece], starts_paragraph: Bool) -> Bool {
  any last in 0..pieces.size { ends_skipped_paragraph(pieces, last, starts_paragraph) }
}

spec fn ends_skipped_paragraph(pieces: [Piece], at: Int, starts_paragraph: Bool) -> Bool {
  0 <= at < pieces.size
    and pieces[at].first.ends_with("\n\n")
    and pieces[at].second.is_empty()
    and is_skipped_so_far(pieces, at, starts_paragraph)
}

// One of his paragraphs starts by this position, and nothing of hers is set against it until then.
spec fn is_skipped_so_far(pieces: [Piece], end: Int, starts_paragraph: Bool) -> Bool {
  end <= pieces.size and any start in 0..=end {
    (if start == 0 { starts_paragraph } else { pieces[start - 1].first.ends_with("\n\n") })
      and every at in start..end { pieces[at].first.is_empty() or pieces[at].second.is_empty() }
  }
}

spec fn is_one_agreed_piece(pieces: [Piece]) -> Bool {
  pieces.size == 1 and pieces[0].status is :agreed and not pieces[0].second.is_empty()
}

// The search may set a stray word of hers against a paragraph that she skipped, so it takes a word
// in common to have typed one. But if his is the only one, she may have mistyped it throughout.
fn has_untyped_paragraph(pieces: [Piece], starts_paragraph: Bool, is_one_paragraph: Bool) -> Bool {
  claim if skips_paragraph(pieces, starts_paragraph) { result }
  claim if is_one_agreed_piece(pieces) { not result }

  var is_untyped = starts_paragraph
  for at, piece in pieces {
    invariant if is_skipped_so_far(pieces, at, starts_paragraph) { is_untyped }

    spec was_untyped = is_untyped
    var end = 0
    while end < piece.first.size {
      invariant if was_untyped and (end == 0 or piece.second.is_empty()) { is_untyped }
      invariant if piece.first.bytes[..end].ends_with("\n\n") {
        is_untyped and not (was_untyped and piece.second.is_empty())
      }

      part = next_paragraph(piece.first[end..])
      end += part.size
      is_typed = not piece.second.is_empty()
        and (is_one_paragraph
          or piece.status is :agreed
          or words.have_one_in_common(part, piece.second))
      if is_typed { is_untyped = false }
      if piece.first[..end].ends_with("\n\n") {
        if is_untyped { return true }
        is_untyped = true
      }
    }
  }

  false
}
