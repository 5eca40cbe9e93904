// A committed paragraph: both typings of it, cut into pieces that agree and pieces to settle.
part paragraph_rulings

import json { Json }
import ./align { Kind, Step }
import ./compare { Tolerance, amounts, is_agreed, numbers }
import ./cutting { Cut }
import ./doubt { has_doubt }
import ./old_jobs
import ./signs { differ_before_digit }
import ./typing { closed_up }
import ./white_space { ends_in_gap, is_padded }

pub type Status = agreed | open | ruled(Ruling)

// Each reading includes the white space after it, and is empty if that typist has nothing here.
pub data Piece { kind: Kind, first: Text, second: Text, status: Status }

pub type Paragraph { pub readonly tolerance: Tolerance, pub readonly pieces: List<Piece> }
  // This is also tested when a job is read, so editing its file can't make two readings agree.
  claim every piece in @pieces {
    if piece.status is :agreed { piece.could_have_agreed(@tolerance) }
  }

  // No word or number is split between two pieces, where each half might agree by itself.
  claim every piece in @pieces {
    ends_in_gap(piece.first.bytes) and ends_in_gap(piece.second.bytes)
  }

  // She's never stopped over nothing.
  claim every piece in @pieces { piece.status is :agreed or not piece.layout().is_empty() }

  // A guess is never verified with its mark still in it.
  claim every piece in @pieces {
    if piece.status is :ruled(ruling) { not piece.keeps_doubt(ruling) }
  }

pub Paragraph is Json

// A piece that an earlier build committed stays agreed. `is_fresh` holds a new one to today's rule.
fn Piece.could_have_agreed(self, tolerance: Tolerance) -> Bool {
  is_agreed(@first, @second, tolerance) or old_jobs.was_excused(@first, @second, tolerance)
}

pub spec fn first_typing(pieces: [Piece]) -> [u8] { pieces.flat_map(piece => piece.first.bytes) }

pub spec fn second_typing(pieces: [Piece]) -> [u8] { pieces.flat_map(piece => piece.second.bytes) }

// Only a real disagreement, a marked doubt or what may be a sign or a point is left to settle, and
// nothing is settled yet.
pub spec fn is_fresh(paragraph: Paragraph, tolerance: Tolerance) -> Bool {
  paragraph.tolerance == tolerance and every piece in paragraph.pieces {
    piece.status == (if is_agreed(piece.first, piece.second, tolerance) { :agreed } else { :open })
      or (piece.status is :open and differ_before_digit(piece.first, piece.second, tolerance))
  }
}

// `hidden_rest` is what's left of his paragraph after `first`. None of it goes in the pieces.
pub fn Paragraph.new(
  first: Str,
  second: Str,
  steps: [Step],
  tolerance: Tolerance,
  hidden_rest: Str = "",
) -> Paragraph {
  proved require ends_in_gap(first.bytes) and ends_in_gap(second.bytes)
  proved require align.splits_no_word(steps, first.bytes, second.bytes)
  claim first_typing(result.pieces) == first.bytes and second_typing(result.pieces) == second.bytes
  claim is_fresh(result, tolerance)
  claim if steps.size == 1
      and is_agreed(first, second, tolerance)
      and signs.leads_to_digit(hidden_rest) != true {
    result.pieces.size == 1 and result.pieces[0].status is :agreed
  }

  cuts = cutting.cut_up(first, second, steps, tolerance)
  is_sign_stop = signs.find_stops(cuts, hidden_rest, tolerance)
  pieces = List.filled_by(cuts.size, at => Piece.new(cuts[at], is_sign_stop[at], tolerance))
  proof flat_map_same(cuts, cut => cut.first.bytes, pieces, piece => piece.first.bytes)
  proof flat_map_same(cuts, cut => cut.second.bytes, pieces, piece => piece.second.bytes)
  Paragraph { tolerance, pieces }
}

fn Piece.new(cut: Cut, is_sign_stop: Bool, tolerance: Tolerance) -> Piece {
  is_stop = is_sign_stop or not is_agreed(cut.first, cut.second, tolerance)
  Piece {
    kind: cut.kind,
    first: cut.first,
    second: cut.second,
    status: if is_stop { :open } else { :agreed },
  }
}

pub fn Paragraph.first_text(self) -> Text {
  claim result.bytes == first_typing(@pieces)

  proof joining(@pieces)
  @pieces.map(piece => piece.first).join("")
}

pub fn Paragraph.second_text(self) -> Text {
  claim result.bytes == second_typing(@pieces)

  proof joining(@pieces)
  @pieces.map(piece => piece.second).join("")
}

proof fn joining(pieces: [Piece]) {
  claim pieces.map(piece => piece.first.bytes).join("") == first_typing(pieces)
  claim pieces.map(piece => piece.second.bytes).join("") == second_typing(pieces)

  if pieces.size > 0 { joining(pieces[..pieces.size - 1]) }
}

// The reading that stands for a piece until it's settled.
pub fn Piece.layout(self) -> Str {
  if @second.is_empty() { @first } else { @second }
}

// Returns the piece at which her own paragraph starts. What only he typed before that is the end of
// an earlier paragraph of his, or whole ones that she skipped.
pub fn Paragraph.own_start(self) -> Size {
  claim result <= @pieces.size
  claim every piece in @pieces[..result] { piece.first.is_empty() or piece.second.is_empty() }

  var start = 0
  for at, piece in @pieces {
    if not piece.first.is_empty() and not piece.second.is_empty() { break }
    if piece.ends_his_paragraph() { start = at + 1 }
  }

  start
}

pub fn Piece.ends_his_paragraph(self) -> Bool { @first.ends_with("\n\n") }
