// A committed paragraph: both typings of it, cut into pieces that agree and pieces to settle.
part paragraph_rulings

import json { Json }
import ./align { Kind, Step }
import ./compare { Tolerance, amounts, is_agreed, is_excused, numbers }
import ./cutting
import ./doubt { has_doubt }
import ./old_jobs
import ./punctuation { leads_to_digit }
import ./white_space { ends_in_gap, is_padded }

pub type Status = agreed | open | ruled(Ruling)

// Each reading includes the white space after it, and is empty if that typist has nothing here.
pub data Piece { kind: Kind, first: Text, second: Text, status: Status }

pub type Paragraph { pub readonly tolerance: Tolerance, pub readonly pieces: List<Piece> }
  // This is also tested when a job is read, so editing its file can't make two readings agree.
  claim every piece in @pieces {
    if piece.status is :agreed { piece.could_have_agreed(@tolerance) }
  }

  // No word or number is split between two pieces, where each half might agree by itself.
  claim every piece in @pieces {
    ends_in_gap(piece.first.bytes) and ends_in_gap(piece.second.bytes)
  }

  // She's never stopped over nothing.
  claim every piece in @pieces { piece.status is :agreed or not piece.layout().is_empty() }

  // A guess is never verified with its mark still in it.
  claim every piece in @pieces {
    if piece.status is :ruled(ruling) { not piece.keeps_doubt(ruling) }
  }

pub Paragraph is Json

// A piece that an earlier build committed stays agreed. `is_fresh` holds a new one to today's rule.
fn Piece.could_have_agreed(self, tolerance: Tolerance) -> Bool {
  is_agreed(@first, @second, tolerance) or old_jobs.was_excused(@first, @second, tolerance)
}

pub spec fn first_typing(pieces: [Piece]) -> [u8] { pieces.flat_map(piece => piece.first.bytes) }

pub spec fn second_typing(pieces: [Piece]) -> [u8] { pieces.flat_map(piece => piece.second.bytes) }

// Only a real disagreement, a marked doubt or what may be a sign or a point is left to settle, and
// nothing is settled yet.
pub spec fn is_fresh(paragraph: Paragraph, tolerance: Tolerance) -> Bool {
  paragraph.tolerance == tolerance and every piece in paragraph.pieces {
    piece.status == (if is_agreed(piece.first, piece.second, tolerance) { :agreed } else { :open })
      or (piece.status is :open and differ_before_digit(piece.first, piece.second, tolerance))
  }
}

// The steps only say where to cut. The claims hold wherever that is, so long as it's between words.
// `is_before_digit` says that his paragraph goes on after `first`, with a digit.
pub fn Paragraph.new(
  first: Str,
  second: Str,
  steps: [Step],
  tolerance: Tolerance,
  is_before_digit: Bool = false,
) -> Paragraph {
  proved require ends_in_gap(first.bytes) and ends_in_gap(second.bytes)
  proved require align.splits_no_word(steps, first.bytes, second.bytes)
  claim first_typing(result.pieces) == first.bytes and second_typing(result.pieces) == second.bytes
  claim is_fresh(result, tolerance)
  claim if steps.size == 1 and is_agreed(first, second, tolerance) and not is_before_digit {
    result.pieces.size == 1 and result.pieces[0].status is :agreed
  }

  var pieces = List<Piece>(), first_at = 0, second_at = 0
  stretches = cutting.grouped(first, second, steps, tolerance)
  for at, stretch in stretches {
    invariant first_typing(pieces) == first.bytes[..first_at]
    invariant second_typing(pieces) == second.bytes[..second_at]
    invariant if stretches.size <= 1 { pieces.is_empty() and first_at == 0 and second_at == 0 }

    if at == stretches.size - 1 { break }
    (his, hers) = (first[first_at..stretch.first_end], second[second_at..stretch.second_end])
    pieces.push(Piece.new(stretch.kind, his, hers, tolerance))
    (first_at, second_at) = (stretch.first_end, stretch.second_end)
  }

  last_kind = stretches.last()?.kind else :words
  pieces.push(Piece.new(last_kind, first[first_at..], second[second_at..], tolerance))
  spec was = pieces
  stop_at_signs(edit pieces, tolerance, is_before_digit)
  proof flat_map_same(was, piece => piece.first.bytes, pieces, piece => piece.first.bytes)
  proof flat_map_same(was, piece => piece.second.bytes, pieces, piece => piece.second.bytes)
  Paragraph { tolerance, pieces }
}

// A mark at the end of a piece counts if the verified text could have a digit next. That may come
// from either typist, and from beyond a line that she'll leave out.
fn stop_at_signs(edit pieces: List<Piece>, tolerance: Tolerance, ends_before_digit: Bool) {
  claim pieces.size == old pieces.size
    and every at, piece in pieces { is_same_or_stopped((old pieces)[at], piece, tolerance) }

  claim if pieces.size == 1 and not ends_before_digit { pieces == old pieces }

  var is_before_digit = ends_before_digit
  for at in reverse 0..pieces.size {
    invariant if at == pieces.size { is_before_digit == ends_before_digit }

    edit piece = pieces[at]
    if is_before_digit and differ_before_digit(piece.first, piece.second, tolerance) {
      piece.status = :open
    }

    is_before_digit = (leads_to_digit(piece.first) else is_before_digit)
      or (leads_to_digit(piece.second) else is_before_digit)
  }
}

spec fn is_same_or_stopped(was: Piece, now: Piece, tolerance: Tolerance) -> Bool {
  now == was
    or (now == Piece { ..was, status: :open }
      and differ_before_digit(was.first, was.second, tolerance))
}

// Returns true if the readings agree, but would differ in a sign or a point if a digit came next.
// In the middle of both lines only a sign does, since `cutting` has seen to any point of a number.
fn differ_before_digit(first: Str, second: Str, tolerance: Tolerance) -> Bool {
  digit = if first.ends_with(" ") and second.ends_with(" ") { "\n0" } else { "0" }
  is_excused(first, second, tolerance) and not is_agreed(first + digit, second + digit, tolerance)
}

fn Piece.new(kind: Kind, first: Str, second: Str, tolerance: Tolerance) -> Piece {
  Piece {
    kind,
    first,
    second,
    status: if is_agreed(first, second, tolerance) { :agreed } else { :open },
  }
}

pub fn Paragraph.first_text(self) -> Text {
  claim result.bytes == first_typing(@pieces)

  proof joining(@pieces)
  @pieces.map(piece => piece.first).join("")
}

pub fn Paragraph.second_text(self) -> Text {
  claim result.bytes == second_typing(@pieces)

  proof joining(@pieces)
  @pieces.map(piece => piece.second).join("")
}

proof fn joining(pieces: [Piece]) {
  claim pieces.map(piece => piece.first.bytes).join("") == first_typing(pieces)
  claim pieces.map(piece => piece.second.bytes).join("") == second_typing(pieces)

  if pieces.size > 0 { joining(pieces[..pieces.size - 1]) }
}

// The reading that stands for a piece until it's settled.
pub fn Piece.layout(self) -> Str {
  if @second.is_empty() { @first } else { @second }
}

// Returns the piece at which her own paragraph starts. What only he typed before that is the end of
// an earlier paragraph of his, or whole ones that she skipped.
pub fn Paragraph.own_start(self) -> Size {
  claim result <= @pieces.size
  claim every piece in @pieces[..result] { piece.first.is_empty() or piece.second.is_empty() }

  var start = 0
  for at, piece in @pieces {
    if not piece.first.is_empty() and not piece.second.is_empty() { break }
    if piece.ends_his_paragraph() { start = at + 1 }
  }

  start
}

pub fn Piece.ends_his_paragraph(self) -> Bool { @first.ends_with("\n\n") }
