// Decides whether a checker may change a ruling, and keeps each amendment with its own line.
//
// A ruling changes one run of the text's words. The words on either side stay as they are, so they
// tell a line from another that reads the same.
import diff
import ./amended { Amendment, Line, mark }
import ./amending { Outcome, Refusal }
import ./job { Place }
import ./paragraph { Paragraph, Piece, Ruling }
import ./record { Effect, Standing }
import ./report { Report }

pub fn outcome(
  paragraphs: [Paragraph],
  amendments: Map<Size, Amendment>,
  place: Place,
  ruling: Ruling,
) -> Outcome {
  ruled = with_ruling(paragraphs, place, ruling)
  (before, after) = (Report.new(paragraphs), Report.new(ruled))
  if after == before { fail Refusal.changes_nothing }

  site = Site.new(paragraphs, amendments, place)
  lines = before.amended(amendments).lines
  positions = new_positions(site.shapes(lines), site.shapes(after.amended(Map()).lines))
  var moved = Map<Size, Amendment>()
  for at, line in lines {
    amendment = line.amendment else continue
    position = positions[at] else fail Refusal.disturbs_amended_line(line.number)
    moved[position] = amendment
  }

  (was, now) = (reading(paragraphs, place), reading(ruled, place))
  Outcome { effect: Effect { action: :ruled_on, line: site.line, was, now }, amendments: moved }
}

fn with_ruling(paragraphs: [Paragraph], place: Place, ruling: Ruling) -> List<Paragraph> {
  require paragraphs[place.paragraph].pieces[place.piece].allows(ruling)

  var ruled = copy paragraphs
  ruled[place.paragraph].settle(place.piece, ruling)
  ruled
}

fn reading(paragraphs: [Paragraph], place: Place) -> Standing {
  done = paragraphs[place.paragraph]
  text = done.verified(place.piece) else return :uncertain
  if text.trim().is_empty() { :nothing } else { :text(done.pieces[place.piece].unbroken(text)) }
}

// Where a disagreement's reading is in the typists' text, or would be. That's the same whatever its
// ruling is. `line` is its number in the amended text.
data Site { words_before: Size, words_after: Size, line: Size }

// It's found by leaving the reading uncertain, and looking for its mark.
fn Site.new(paragraphs: [Paragraph], amendments: Map<Size, Amendment>, place: Place) -> Site {
  marked = Report.new(with_ruling(paragraphs, place, :uncertain("")))
  earlier_marks = paragraphs[..place.paragraph].sum(done => mark_count(done.pieces))
    + mark_count(paragraphs[place.paragraph].pieces[..place.piece])
  (before, some(after)) =
    marked.text.cut_text(mark(earlier_marks + 1)) else panic("each uncertain reading has its mark")

  // The amendments below the mark may be on the wrong lines here, but they don't move it.
  amended = marked.amended(amendments)
  Site {
    words_before: before.words().count(),
    words_after: after.words().count(),
    line: amended.lines[amended.position_of(marked.uncertain[earlier_marks].line)].number,
  }
}

fn mark_count(pieces: [Piece]) -> Size { pieces.count(piece => piece.is_unverified()) }

// What has to stay the same about an amended line: its text, and whether it has words from before
// the reading and from after it. Spaces at its end come and go with the line below.
data Shape { text: Text, starts_before: Bool, ends_after: Bool }

fn Site.shapes(self, lines: [Line]) -> List<Shape> {
  reading_end = lines.sum(line => line.typed.words().count()) - @words_after
  var shapes = List<Shape>(), start = 0
  for line in lines {
    end = start + line.typed.words().count()
    shapes.push(Shape {
      text: line.typed.trim_end(),
      starts_before: start < @words_before,
      ends_after: end > reading_end,
    })

    start = end
  }

  shapes
}

// Returns where each line is afterward, or none if it's been altered, split, joined or removed.
fn new_positions(before: [Shape], after: [Shape]) -> List<Size?> {
  var positions = List<Size?>()
  for at, shape in before {
    guess = if shape.starts_before { at } else { at + after.size - before.size }
    is_kept = not shape.is_within_reading() and after.get(guess) == shape
    positions.push(if is_kept { guess } else { none })
  }

  // Lines that are wholly part of the reading have only their text to go by.
  (from, to) =
    (before.count(shape => shape.starts_before), after.count(shape => shape.starts_before))
  for change in diff.items(
    before.filter(Shape.is_within_reading),
    after.filter(Shape.is_within_reading),
  ) {
    if change is :same(was, now) { positions[from + was] = to + now }
  }

  positions
}

fn Shape.is_within_reading(self) -> Bool { not @starts_before and not @ends_after }
