// What a job produces: the verified text, and the list of readings that remain uncertain.
import ./paragraph { Paragraph, Piece }

// `line` is where its mark is in the verified text, counting from 1.
pub data Uncertain { line: Int, piece: Piece }

// `text` has a numbered mark, such as [?1], in place of each uncertain reading.
pub data Report { text: Text = "", uncertain: List<Uncertain> = [] }

spec fn unverified(pieces: [Piece]) -> [Piece] {
  pieces.filter(piece => piece.status is :open | :ruled(:uncertain(_)))
}

pub fn Report.new(paragraphs: [Paragraph]) -> Report {
  // The list has exactly the readings that are neither agreed nor settled, in order.
  claim result.uncertain.map(entry => entry.piece)
    == paragraphs.flat_map(done => unverified(done.pieces))

  var text = "", uncertain = List<Uncertain>()
  for at, done in paragraphs {
    carried = if at == 0 { 0 } else { carried_over(paragraphs[at - 1], done) }
    if carried > 0 { end_with(edit text, "\n") }
    add_pieces(done, carried, edit text, edit uncertain)
  }

  end_with(edit text, "\n")
  Report { text, uncertain }
}

// If she missed the end of one paragraph, that's settled at the start of the next. Returns how many
// pieces that takes, since they belong before the blank line.
fn carried_over(previous: Paragraph, next: Paragraph) -> Size {
  uncovered = previous.first_text()
  if uncovered.is_empty() or uncovered.ends_with("\n\n") { return 0 }
  for at, piece in next.pieces {
    if not piece.second.is_empty() { break }
    if piece.first.ends_with("\n\n") { return at + 1 }
  }

  0
}

// The paragraph begins at the piece `start`.
fn add_pieces(done: Paragraph, start: Size, edit text: Text, edit uncertain: List<Uncertain>) {
  claim uncertain.map(entry => entry.piece)
    == (old uncertain).map(entry => entry.piece) + unverified(done.pieces)

  for at, piece in done.pieces {
    if at == start { end_with(edit text, "\n\n") }
    part = done.verified(at) else {
      uncertain.push(Uncertain { line: text.count("\n") + 1, piece })
      done.in_place(at, mark(uncertain.size))
    }

    text.add(part)
  }
}

fn end_with(edit text: Text, gap: Str) {
  text.truncate(text.trim_end().size)
  if not text.is_empty() { text.add(gap) }
}

fn mark(number: Int) -> Text { "[?{number}]" }

pub fn Report.uncertain_list(self) -> Text {
  var list = ""
  for at, entry in @uncertain {
    piece = entry.piece
    list.add(
      "{mark(at + 1)} line {entry.line}{if piece.status is :open { ", not looked at yet" } else { "" }}\n"
    )
    list.add("  first typing:  {on_one_line(piece.first)}\n")
    list.add("  second typing: {on_one_line(piece.second)}\n")
    if piece.status is :ruled(:uncertain(note)) and not note.is_empty() {
      list.add("  note:          {note}\n")
    }
  }

  list
}

fn on_one_line(reading: Str) -> Text {
  if reading.is_empty() { "(nothing)" } else { reading.trim().replace("\n", "↵") }
}
