// A committed paragraph: both typings of it, cut into pieces that agree and pieces to settle.
import json { Json }
import ./align { Kind, Step }
import ./compare { Tolerance, amounts, is_agreed, is_excused, numbers }
import ./cutting
import ./doubt { has_doubt }
import ./punctuation { leads_to_digit }
import ./white_space { ends_in_gap, is_padded }

// What someone decided after looking at the paper.
pub type Ruling = first | second | written(Text) | uncertain(note: Text)

pub type Status = agreed | open | ruled(Ruling)

// Each reading includes the white space after it, and is empty if that typist has nothing here.
pub data Piece { kind: Kind, first: Text, second: Text, status: Status }

pub type Paragraph { pub readonly tolerance: Tolerance, pub readonly pieces: List<Piece> }
  // This is also tested when a job is read, so editing its file can't make two readings agree.
  claim every piece in @pieces {
    if piece.status is :agreed { piece.could_have_agreed(@tolerance) }
  }

  // No word or number is split between two pieces, where each half might agree by itself.
  claim every piece in @pieces {
    ends_in_gap(piece.first.bytes) and ends_in_gap(piece.second.bytes)
  }

  // She's never stopped over nothing.
  claim every piece in @pieces { piece.status is :agreed or not piece.layout().is_empty() }

  // A guess is never verified with its mark still in it.
  claim every piece in @pieces {
    if piece.status is :ruled(ruling) { not piece.keeps_doubt(ruling) }
  }

pub Paragraph is Json

pub spec fn Piece.keeps_doubt(self, ruling: Ruling) -> Bool {
  match ruling {
    :first => @first.contains("[?")
    :second => @second.contains("[?")
    :written(text) => text.contains("[?")
    :uncertain(_) => false
  }
}

pub fn Piece.allows(self, ruling: Ruling) -> Bool {
  claim result == not @keeps_doubt(ruling)

  match ruling {
    :first => not has_doubt(@first)
    :second => not has_doubt(@second)
    :written(text) => not has_doubt(text)
    :uncertain(_) => true
  }
}

// A piece that an earlier build committed stays agreed. `is_fresh` holds a new one to today's rule.
fn Piece.could_have_agreed(self, tolerance: Tolerance) -> Bool {
  is_agreed(@first, @second, tolerance)
    or (compare.agreed_without_units(@first, @second, tolerance)
      and not has_doubt(@first)
      and not has_doubt(@second))
}

pub spec fn first_typing(pieces: [Piece]) -> [u8] { pieces.flat_map(piece => piece.first.bytes) }

pub spec fn second_typing(pieces: [Piece]) -> [u8] { pieces.flat_map(piece => piece.second.bytes) }

// The pieces have one of his paragraphs from start to end, with nothing of hers set against it.
// `starts_paragraph` says whether they begin where one of his does.
pub spec fn skips_paragraph(pieces: [Piece], starts_paragraph: Bool) -> Bool {
  any last in 0..pieces.size { ends_skipped_paragraph(pieces, last, starts_paragraph) }
}

spec fn ends_skipped_paragraph(pieces: [Piece], at: Int, starts_paragraph: Bool) -> Bool {
  0 <= at < pieces.size
    and pieces[at].first.ends_with("\n\n")
    and pieces[at].second.is_empty()
    and is_skipped_so_far(pieces, at, starts_paragraph)
}

// One of his paragraphs starts by this position, and nothing of hers is set against it until then.
pub spec fn is_skipped_so_far(pieces: [Piece], end: Int, starts_paragraph: Bool) -> Bool {
  end <= pieces.size and any start in 0..=end {
    (if start == 0 { starts_paragraph } else { pieces[start - 1].first.ends_with("\n\n") })
      and every at in start..end { pieces[at].first.is_empty() or pieces[at].second.is_empty() }
  }
}

// Only a real disagreement, a marked doubt or what may be a sign or a point is left to settle, and
// nothing is settled yet.
pub spec fn is_fresh(paragraph: Paragraph, tolerance: Tolerance) -> Bool {
  paragraph.tolerance == tolerance and every piece in paragraph.pieces {
    piece.status == (if is_agreed(piece.first, piece.second, tolerance) { :agreed } else { :open })
      or (piece.status is :open and differ_before_digit(piece.first, piece.second, tolerance))
  }
}

// The steps only say where to cut. The claims hold wherever that is, so long as it's between words.
// `is_before_digit` says that his paragraph goes on after `first`, with a digit.
pub fn Paragraph.new(
  first: Str,
  second: Str,
  steps: [Step],
  tolerance: Tolerance,
  is_before_digit: Bool = false,
) -> Paragraph {
  proved require ends_in_gap(first.bytes) and ends_in_gap(second.bytes)
  proved require align.splits_no_word(steps, first.bytes, second.bytes)
  claim first_typing(result.pieces) == first.bytes and second_typing(result.pieces) == second.bytes
  claim is_fresh(result, tolerance)
  claim if steps.size == 1 and is_agreed(first, second, tolerance) and not is_before_digit {
    result.pieces.size == 1 and result.pieces[0].status is :agreed
  }

  var pieces = List<Piece>(), first_at = 0, second_at = 0
  stretches = cutting.grouped(first, second, steps, tolerance)
  for at, stretch in stretches {
    invariant first_typing(pieces) == first.bytes[..first_at]
    invariant second_typing(pieces) == second.bytes[..second_at]
    invariant if stretches.size <= 1 { pieces.is_empty() and first_at == 0 and second_at == 0 }

    if at == stretches.size - 1 { break }
    (his, hers) = (first[first_at..stretch.first_end], second[second_at..stretch.second_end])
    pieces.push(Piece.new(stretch.kind, his, hers, tolerance))
    (first_at, second_at) = (stretch.first_end, stretch.second_end)
  }

  last_kind = stretches.last()?.kind else :words
  pieces.push(Piece.new(last_kind, first[first_at..], second[second_at..], tolerance))
  spec was = pieces
  stop_at_signs(edit pieces, tolerance, is_before_digit)
  proof flat_map_same(was, piece => piece.first.bytes, pieces, piece => piece.first.bytes)
  proof flat_map_same(was, piece => piece.second.bytes, pieces, piece => piece.second.bytes)
  Paragraph { tolerance, pieces }
}

// A mark at the end of a piece counts if the verified text could have a digit next. That may come
// from either typist, and from beyond a line that she'll leave out.
fn stop_at_signs(edit pieces: List<Piece>, tolerance: Tolerance, ends_before_digit: Bool) {
  claim pieces.size == old pieces.size
    and every at, piece in pieces { is_same_or_stopped((old pieces)[at], piece, tolerance) }

  claim if pieces.size == 1 and not ends_before_digit { pieces == old pieces }

  var is_before_digit = ends_before_digit
  for at in reverse 0..pieces.size {
    invariant if at == pieces.size { is_before_digit == ends_before_digit }

    edit piece = pieces[at]
    if is_before_digit and differ_before_digit(piece.first, piece.second, tolerance) {
      piece.status = :open
    }

    is_before_digit = (leads_to_digit(piece.first) else is_before_digit)
      or (leads_to_digit(piece.second) else is_before_digit)
  }
}

spec fn is_same_or_stopped(was: Piece, now: Piece, tolerance: Tolerance) -> Bool {
  now == was
    or (now == Piece { ..was, status: :open }
      and differ_before_digit(was.first, was.second, tolerance))
}

// Returns true if the readings agree, but would differ in a sign or a point if a digit came next.
// In the middle of both lines only a sign does, since `cutting` has seen to any point of a number.
fn differ_before_digit(first: Str, second: Str, tolerance: Tolerance) -> Bool {
  digit = if first.ends_with(" ") and second.ends_with(" ") { "\n0" } else { "0" }
  is_excused(first, second, tolerance) and not is_agreed(first + digit, second + digit, tolerance)
}

fn Piece.new(kind: Kind, first: Str, second: Str, tolerance: Tolerance) -> Piece {
  Piece {
    kind,
    first,
    second,
    status: if is_agreed(first, second, tolerance) { :agreed } else { :open },
  }
}

pub fn Paragraph.first_text(self) -> Text {
  claim result.bytes == first_typing(@pieces)

  proof joining(@pieces)
  @pieces.map(piece => piece.first).join("")
}

pub fn Paragraph.second_text(self) -> Text {
  claim result.bytes == second_typing(@pieces)

  proof joining(@pieces)
  @pieces.map(piece => piece.second).join("")
}

proof fn joining(pieces: [Piece]) {
  claim pieces.map(piece => piece.first.bytes).join("") == first_typing(pieces)
  claim pieces.map(piece => piece.second.bytes).join("") == second_typing(pieces)

  if pieces.size > 0 { joining(pieces[..pieces.size - 1]) }
}

// Records a ruling on one disagreement, in place of any earlier one.
pub fn Paragraph.settle(edit self, at: Size, take ruling: Ruling) {
  require at < @pieces.size and @pieces[at].status is not :agreed
  proved require if at < @pieces.size { not @pieces[at].keeps_doubt(ruling) }
  claim @pieces.size == old @pieces.size and @tolerance == old @tolerance
  claim @pieces[at] == Piece { ..(old @pieces)[at], status: :ruled(old ruling) }
  claim every other in 0..@pieces.size {
    if other != at { @pieces[other] == (old @pieces)[other] }
  }

  @pieces[at].status = :ruled(ruling)
}

// Returns the verified text of a piece, or none if it has none. Where the typists agree, it's
// spelled and spaced as the second one had it.
pub fn Paragraph.verified(self, at: Size) -> Text? {
  require at < @pieces.size
  claim (result is none) == (@pieces[at].status is :open | :ruled(:uncertain(_)))
  claim if @pieces[at].status is :ruled(:first) { result == @pieces[at].first }
  claim if @pieces[at].status is :agreed | :ruled(:second) { result == @pieces[at].second }

  // A correction comes out exactly as it was typed, with nothing but white space around it.
  claim if @pieces[at].status is :ruled(:written(typed)) {
    result is some(text) and is_padded(text.bytes, typed.bytes)
  }

  claim if result is some(text) { ends_in_gap(text.bytes) }

  // No number is verified unless both typists typed it or someone ruled on it.
  claim if result is some(text) and @pieces[at].status is not :ruled(_) {
    amounts(text.char_list()) == amounts(@pieces[at].first.char_list())
      and amounts(text.char_list()) == amounts(@pieces[at].second.char_list())
  }

  claim if result is some(text)
      and @pieces[at].status is not :ruled(_)
      and not @tolerance.ignores_punctuation {
    numbers(text.char_list()) == numbers(@pieces[at].first.char_list())
      and numbers(text.char_list()) == numbers(@pieces[at].second.char_list())
  }

  piece = @pieces[at]
  match piece.status {
    :agreed | :ruled(:second) => piece.second
    :ruled(:first) => piece.first
    :ruled(:written(text)) => @in_place(at, text)
    :open | :ruled(:uncertain(_)) => none
  }
}

// Returns `text` with the white space that it needs to stand in for a piece.
pub fn Paragraph.in_place(self, at: Size, text: Str) -> Text {
  claim is_padded(result.bytes, text.bytes)
  claim if @pieces[at].status is not :agreed { ends_in_gap(result.bytes) }

  reading = @pieces[at].layout()
  indent = reading[..reading.size - reading.trim_start().size]
  gap = reading[reading.trim_end().size..]
  proof white_space.padding(indent.bytes, text.bytes, gap.bytes)
  if not text.is_empty() { return "{indent}{text}{gap}" }

  // Taking out the end of a line leaves its line break.
  starts_line = at == 0 or @pieces[at - 1].layout().ends_with("\n")
  if gap.contains("\n") and not starts_line { gap } else { "" }
}

// The reading that stands for a piece until it's settled.
pub fn Piece.layout(self) -> Str {
  if @second.is_empty() { @first } else { @second }
}

// Returns the piece at which her own paragraph starts. What only he typed before that is the end of
// an earlier paragraph of his, or whole ones that she skipped.
pub fn Paragraph.own_start(self) -> Size {
  claim result <= @pieces.size
  claim every piece in @pieces[..result] { piece.first.is_empty() or piece.second.is_empty() }

  var start = 0
  for at, piece in @pieces {
    if not piece.first.is_empty() and not piece.second.is_empty() { break }
    if piece.ends_his_paragraph() { start = at + 1 }
  }

  start
}

// Returns true if it has a mark in the text.
pub fn Piece.is_unverified(self) -> Bool { @status is :open | :ruled(:uncertain(_)) }

pub fn Piece.ends_his_paragraph(self) -> Bool { @first.ends_with("\n\n") }

// Returns the text that stands for this piece, as it goes inside a paragraph. A reading has a blank
// line wherever its typist ended one. Only a blank line that she typed in a correction stays.
pub fn Piece.unbroken(self, text: Str) -> Text {
  claim result.bytes.word_list() == text.bytes.word_list()
  claim if ends_in_gap(text.bytes) { ends_in_gap(result.bytes) }

  proof white_space.words_without_blank_lines(text.bytes)
  if @status is not :ruled(:written(_)) { return text.replace("\n\n", "\n") }
  if text.ends_with("\n\n") { text[..text.size - 1] } else { text }
}
