// What the verified text has to be made of, for the claims in report.stet. None of this runs, and
// it calls none of the code that it judges.
import ./paragraph { Piece }

// A piece, and the words that stand for it in the verified text.
pub spec data Part { piece: Piece, words: List<List<u8>> }

pub spec data Order { parts: List<Part> }

// The text has the words of each piece's reading, correction or mark, once each, with nothing but
// white space between them. No word is split, and no two run together.
pub spec fn is_made_of(text: [u8], pieces: [Piece]) -> Bool {
  any order: Order {
    is_arrangement(order.parts, parts(pieces)) and text.word_list() == words_of(order.parts)
  }
}

// What only he typed may go back above what only she typed. Nothing else may move.
pub spec fn is_arrangement(arranged: [Part], parts: [Part]) -> Bool {
  is_permutation(arranged, parts) and his(arranged) == his(parts) and hers(arranged) == hers(parts)
}

pub spec fn his(parts: [Part]) -> [Part] { parts.filter(part => not part.piece.first.is_empty()) }

pub spec fn hers(parts: [Part]) -> [Part] { parts.filter(part => not part.piece.second.is_empty()) }

pub spec fn words_of(parts: [Part]) -> List<List<u8>> { parts.flat_map(part => part.words) }

pub spec fn unverified(pieces: [Piece]) -> [Piece] {
  pieces.filter(piece => piece.status is :open | :ruled(:uncertain(_)))
}

// A mark's number is its place in the list of uncertain readings.
pub spec fn parts(pieces: [Piece]) -> [Part] {
  piece = pieces.last() else return []
  parts(pieces[..pieces.size - 1]) + [part(piece, unverified(pieces).size)]
}

pub spec fn part(piece: Piece, mark_number: Int) -> Part {
  text: [u8] = match piece.status {
    :agreed | :ruled(:second) => piece.second.bytes
    :ruled(:first) => piece.first.bytes
    :ruled(:written(correction)) => correction.bytes
    :open | :ruled(:uncertain(_)) => "[?".bytes + signed_decimal(mark_number) + "]".bytes
  }

  Part { piece, words: text.word_list() }
}

// The parts of each block, one block after another.
pub spec fn in_turn(blocks: [List<Part>]) -> [Part] { blocks.flat_map(block => block) }

// A part may go at the end of any block, unless that would put it above an earlier one of the same
// typist's.
pub proof fn adding_to_block(blocks: [List<Part>], home: Int, earlier: [Part], new: Part) {
  require 0 <= home < blocks.size and is_arrangement(in_turn(blocks), earlier)
  require new.piece.first.is_empty()
    or every at in home + 1..blocks.size { his(blocks[at]).is_empty() }
  require new.piece.second.is_empty() or home == blocks.size - 1
  claim is_arrangement(in_turn(blocks.with_item_at(home, blocks[home] + [new])), earlier + [new])

  (above, below) = (in_turn(blocks[..home]) + blocks[home], in_turn(blocks[home + 1..]))
  prove in_turn(blocks) == above + below
  prove in_turn(blocks.with_item_at(home, blocks[home] + [new])) == above + [new] + below
  if not new.piece.first.is_empty() { none_of_his(blocks[home + 1..]) }
  inserting(above, below, earlier, new)
}

proof fn inserting(above: [Part], below: [Part], earlier: [Part], new: Part) {
  require is_arrangement(above + below, earlier)
  require new.piece.first.is_empty() or his(below).is_empty()
  require new.piece.second.is_empty() or below.is_empty()
  claim is_arrangement(above + [new] + below, earlier + [new])
}

proof fn none_of_his(blocks: [List<Part>]) {
  require every block in blocks { his(block).is_empty() }
  claim his(in_turn(blocks)).is_empty()
}

pub proof fn words_in_turn(blocks: [List<Part>]) {
  claim words_of(in_turn(blocks)) == blocks.flat_map(block => words_of(block))
}
