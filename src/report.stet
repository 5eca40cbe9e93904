// What a job produces: the verified text, and the list of readings that remain uncertain.
import ./amended { Amended, Amendment, Query, mark }
import ./paragraph { Paragraph, Piece }
import ./report_spec { Part, in_turn, is_arrangement, unverified, words_of }
import ./showing { on_one_line }
import ./typing { closed_up }
import ./white_space { ends_in_gap }

// `line` is where its mark is in the verified text, counting from 1.
pub data Uncertain { line: Int, piece: Piece }

// `text` has a numbered mark, such as [?1], in place of each uncertain reading and queried line.
pub data Report { text: Text = "", uncertain: List<Uncertain> = [], queries: List<Query> = [] }

// The report as the typists' rulings leave it, with no amendments.
pub fn Report.new(paragraphs: [Paragraph]) -> Report {
  // The list has exactly the readings that are neither agreed nor settled, in order.
  claim result.uncertain.map(entry => entry.piece)
    == paragraphs.flat_map(done => unverified(done.pieces))

  // The text has each verified piece and each mark once, and nothing else but white space.
  claim report_spec.is_made_of(result.text.bytes, paragraphs.flat_map(done => done.pieces))

  var layout = Layout {}, uncertain = List<Uncertain>()
  for at, done in paragraphs {
    invariant layout.pieces == paragraphs[..at].flat_map(done => done.pieces)

    layout.add(done, edit uncertain)
  }

  (text, lines_above) = joined(layout.blocks)
  for at, edit entry in uncertain { entry.line += lines_above[layout.marked_blocks[at]] }
  proof made_of_blocks(text.bytes, layout)
  Report { text, uncertain }
}

proof fn made_of_blocks(text: [u8], layout: Layout) {
  require text.word_list() == layout.blocks.flat_map(block => block.bytes.word_list())
  claim report_spec.is_made_of(text, layout.pieces)

  flat_map_same(
    layout.blocks,
    block => block.bytes.word_list(),
    layout.parts,
    parts => words_of(parts),
  )
  report_spec.words_in_turn(layout.parts)
}

// Returns the blocks with a blank line between them, and how many lines are above each.
fn joined(blocks: [Text]) -> (Text, List<Int>) {
  claim result.0.bytes.word_list() == blocks.flat_map(block => block.bytes.word_list())

  var text = "", lines_above = List<Int>(), line_count = 0
  for block in blocks {
    invariant text.is_empty() or text.ends_with("\n\n")

    lines_above.push(line_count)
    if block.trim().is_empty() { continue }
    lines = "{ending_its_line(block)}\n"
    proof white_space.words_before_space(lines.bytes, lines.size - 1)
    text.add(lines)
    line_count += lines.count("\n")
  }

  if not text.is_empty() { text.truncate(text.size - 1) }
  (text, lines_above)
}

fn ending_its_line(block: Str) -> Text {
  claim result.bytes.word_list() == block.bytes.word_list() and result.ends_with("\n")

  trimmed = block.trim_end()
  proof white_space.words_before_space(block.bytes, trimmed.size)
  "{trimmed}\n"
}

// The verified text as it's put together. Each block is a paragraph of it, or is empty. Which block
// a piece goes in doesn't depend on any ruling, so a ruling can't split or join paragraphs.
type Layout {
  blocks: List<Text> = [],
  // The block that has the start of his paragraph, if its end is still to come.
  unfinished: Size? = none,
  // The block that each mark is in.
  marked_blocks: List<Size> = [],
  // The pieces so far, and which of them are in each block.
  pieces: ProofOnly<List<Piece>> = proof_only([]),
  parts: ProofOnly<List<List<Part>>> = proof_only([]),
}
  // Each block has the words of its parts, and the blocks have every part between them.
  claim @blocks.size == @parts.size
  claim every at, block in @blocks {
    ends_in_gap(block.bytes) and block.bytes.word_list() == words_of(@parts[at])
  }
  claim is_arrangement(in_turn(@parts), report_spec.parts(@pieces))

  // The rest of his paragraph can't end up above anything that he typed before it.
  claim if @unfinished is some(block) {
    block < @blocks.size and has_none_of_his(@parts, block + 1)
  }

spec fn has_none_of_his(blocks: [List<Part>], from: Int) -> Bool {
  every at in max(from, 0)..blocks.size { report_spec.his(blocks[at]).is_empty() }
}

// Each entry's line is counted from the start of its block.
fn Layout.add(edit self, done: Paragraph, edit uncertain: List<Uncertain>) {
  proved require uncertain.size == unverified(@pieces).size
  claim uncertain.map(entry => entry.piece)
    == (old uncertain).map(entry => entry.piece) + unverified(done.pieces)
  claim @pieces == old @pieces + done.pieces and uncertain.size == unverified(@pieces).size

  // Any of the pieces before her paragraph may begin one that she skipped.
  (first_new, start) = (@blocks.size, done.own_start())
  own = first_new + start
  @open_blocks(start + 1)

  for at, piece in done.pieces {
    invariant uncertain.size == unverified(@pieces).size
    invariant uncertain.map(entry => entry.piece)
      == (old uncertain).map(entry => entry.piece) + unverified(done.pieces[..at])
    invariant at >= start or has_none_of_his(@parts, first_new + at)
    invariant if at < start and @unfinished is some(block) { block < first_new + at }

    home = if at >= start or piece.first.is_empty() { own } else { @unfinished else first_new + at }
    part = done.verified(at) else {
      uncertain.push(Uncertain { line: @blocks[home].count("\n") + 1, piece })
      @marked_blocks.push(home)
      done.in_place(at, mark(uncertain.size))
    }

    proof if piece.status is :ruled(:written(typed)) {
      white_space.words_of_padded(part.bytes, typed.bytes)
    }

    proof if piece.status is :open | :ruled(:uncertain(_)) {
      white_space.words_of_padded(
        part.bytes,
        "[?".bytes + signed_decimal(uncertain.size) + "]".bytes,
      )
    }

    @put(home, piece, part)
  }

  // A last line that she skipped may yet be added below, or the rest of this one beside it.
  if not @blocks[own].is_empty() and not done.first_text().ends_with(" ") {
    @blocks[own] = ending_its_line(@blocks[own])
  }
}

fn Layout.open_blocks(edit self, count: Size) {
  claim @blocks.size == old @blocks.size + count and has_none_of_his(@parts, old @blocks.size)
  claim @pieces == old @pieces and @unfinished == old @unfinished

  for added in 0..count {
    invariant @blocks.size == old @blocks.size + added and has_none_of_his(@parts, old @blocks.size)

    @blocks.push("")
    @parts = proof_only(@parts + [[]])
  }
}

// Puts the text that stands for a piece at the end of a block.
fn Layout.put(edit self, home: Size, piece: Piece, text: Str) {
  spec part = report_spec.part(piece, unverified(old @pieces + [piece]).size)
  proved require home < @blocks.size
    and ends_in_gap(text.bytes)
    and text.bytes.word_list() == part.words
  proved require piece.first.is_empty() or has_none_of_his(@parts, home + 1)
  proved require piece.second.is_empty() or home == @blocks.size - 1
  claim @pieces == old @pieces + [piece] and @blocks.size == old @blocks.size
  claim @unfinished == old @unfinished
    or not piece.first.is_empty() and (@unfinished is none or @unfinished == home)
  claim every at in 0..@parts.size {
    if at != home or piece.first.is_empty() {
      report_spec.his(@parts[at]) == report_spec.his((old @parts)[at])
    }
  }

  proof report_spec.adding_to_block(@parts, home, report_spec.parts(@pieces), part)
  @parts = proof_only(@parts.with_item_at(home, @parts[home] + [part]))
  @pieces = proof_only(@pieces + [piece])
  if not piece.first.is_empty() {
    @unfinished = if piece.ends_his_paragraph() { none } else { home }
  }

  add_to_block(edit @blocks[home], piece.unbroken(text))
}

fn add_to_block(edit block: Text, text: Str) {
  proved require ends_in_gap(block.bytes) and ends_in_gap(text.bytes)
  claim ends_in_gap(block.bytes)
  claim block.bytes.word_list() == (old block).bytes.word_list() + text.bytes.word_list()

  // Of a reading that's taken out, only a line break can be left, and it may have no line to end.
  if text.trim().is_empty() and (block.is_empty() or block.ends_with("\n")) { return }
  block.add(text)
}

// Returns the typists' report with the amendments in place.
pub fn Report.with_amendments(self, amendments: Map<Size, Amendment>) -> Report {
  claim result.text == @amended(amendments).text()
    and result.queries == @amended(amendments).queries
  claim result.uncertain.map(entry => entry.piece) == @uncertain.map(entry => entry.piece)

  amended = @amended(amendments)
  uncertain = @uncertain.map(entry => Uncertain {
    ..entry,
    line: amended.lines[amended.position_of(entry.line)].number,
  })

  Report { text: amended.text(), uncertain, queries: amended.queries }
}

pub fn Report.amended(self, amendments: Map<Size, Amendment>) -> Amended {
  Amended.new(@text, @uncertain.size, amendments)
}

pub fn Report.uncertain_list(self) -> Text {
  var list = ""
  for at, entry in @uncertain {
    piece = entry.piece
    list.add(
      "{mark(at + 1)} line {entry.line}{if piece.status is :open { ", not looked at yet" } else { "" }}\n"
    )
    (his, hers) = (closed_up(piece.first), closed_up(piece.second))
    list.add("  first typing:  {on_one_line(his, :dropped, beside: hers)}\n")
    list.add("  second typing: {on_one_line(hers, :dropped, beside: his)}\n")
    if piece.status is :ruled(:uncertain(note)) and not note.is_empty() {
      list.add("  note:          {note}\n")
    }
  }

  for at, query in @queries {
    list.add("{mark(@uncertain.size + at + 1)} line {query.line}\n")
    list.add("  queried:       {on_one_line(query.wording, :dropped)}\n")
    list.add("  note:          {query.note}\n")
  }

  list
}
