// What a job produces: the verified text, and the list of readings that remain uncertain.
import ./paragraph { Paragraph, Piece }

// `line` is where its mark is in the verified text, counting from 1.
pub data Uncertain { line: Int, piece: Piece }

// `text` has a numbered mark, such as [?1], in place of each uncertain reading.
pub data Report { text: Text = "", uncertain: List<Uncertain> = [] }

spec fn unverified(pieces: [Piece]) -> [Piece] {
  pieces.filter(piece => piece.status is :open | :ruled(:uncertain(_)))
}

pub fn Report.new(paragraphs: [Paragraph]) -> Report {
  // The list has exactly the readings that are neither agreed nor settled, in order.
  claim result.uncertain.map(entry => entry.piece)
    == paragraphs.flat_map(done => unverified(done.pieces))

  var layout = Layout {}, uncertain = List<Uncertain>()
  for done in paragraphs { layout.add(done, edit uncertain) }

  var text = "", lines_above = List<Int>(), line_count = 0
  for block in layout.blocks {
    lines_above.push(line_count)
    if block.trim().is_empty() { continue }
    lines = "{block.trim_end()}\n\n"
    text.add(lines)
    line_count += lines.count("\n")
  }

  for at, edit entry in uncertain { entry.line += lines_above[layout.marked_blocks[at]] }
  _ = text.pop()
  Report { text, uncertain }
}

// The verified text as it's put together. Each block is a paragraph of it, or is empty. Which block
// a piece goes in doesn't depend on any ruling, so a ruling can't split or join paragraphs.
data Layout {
  blocks: List<Text> = [],
  // The block that has the start of his paragraph, if its end is still to come.
  unfinished: Size? = none,
  // The block that each mark is in.
  marked_blocks: List<Size> = [],
}

// Each entry's line is counted from the start of its block.
fn Layout.add(edit self, done: Paragraph, edit uncertain: List<Uncertain>) {
  claim uncertain.map(entry => entry.piece)
    == (old uncertain).map(entry => entry.piece) + unverified(done.pieces)

  // Any of the pieces before her paragraph may begin one that she skipped.
  (first_new, start) = (@blocks.size, done.own_start())
  own = first_new + start
  @blocks.grow_to(own + 1, "")

  for at, piece in done.pieces {
    home = if at >= start or piece.first.is_empty() { own } else { @unfinished else first_new + at }
    if not piece.first.is_empty() {
      @unfinished = if piece.ends_his_paragraph() { none } else { home }
    }

    part = done.verified(at) else {
      uncertain.push(Uncertain { line: @blocks[home].count("\n") + 1, piece })
      @marked_blocks.push(home)
      done.in_place(at, mark(uncertain.size))
    }

    // Of a reading that's taken out, only a line break can be left, and it may have no line to end.
    edit block = @blocks[home]
    if part.trim().is_empty() and (block.is_empty() or block.ends_with("\n")) { continue }
    block.add(piece.unbroken(part))
  }

  // A last line that she skipped may yet be added below.
  if not @blocks[own].is_empty() { @blocks[own] = "{@blocks[own].trim_end()}\n" }
}

fn mark(number: Int) -> Text { "[?{number}]" }

pub fn Report.uncertain_list(self) -> Text {
  var list = ""
  for at, entry in @uncertain {
    piece = entry.piece
    list.add(
      "{mark(at + 1)} line {entry.line}{if piece.status is :open { ", not looked at yet" } else { "" }}\n"
    )
    list.add("  first typing:  {on_one_line(piece.first)}\n")
    list.add("  second typing: {on_one_line(piece.second)}\n")
    if piece.status is :ruled(:uncertain(note)) and not note.is_empty() {
      list.add("  note:          {note}\n")
    }
  }

  list
}

fn on_one_line(reading: Str) -> Text {
  if reading.is_empty() { "(nothing)" } else { reading.trim().replace("\n", "↵") }
}
