// What a job produces: the verified text, and the list of readings that remain uncertain.
import ./paragraph { Paragraph, Piece }

// `line` is where its mark is in the verified text, counting from 1.
pub data Uncertain { line: Int, piece: Piece }

// `text` has a numbered mark, such as [?1], in place of each uncertain reading.
pub data Report { text: Text = "", uncertain: List<Uncertain> = [] }

spec fn unverified(pieces: [Piece]) -> [Piece] {
  pieces.filter(piece => piece.status is :open | :ruled(:uncertain(_)))
}

pub fn Report.new(paragraphs: [Paragraph]) -> Report {
  // The list has exactly the readings that are neither agreed nor settled, in order.
  claim result.uncertain.map(entry => entry.piece)
    == paragraphs.flat_map(done => unverified(done.pieces))

  var text = "", uncertain = List<Uncertain>(), line = 1
  for done in paragraphs {
    body = paragraph_text(done, line, edit uncertain)
    if body.is_empty() { continue }
    text.add(if text.is_empty() { "{body}\n" } else { "\n{body}\n" })
    line += body.count("\n") + 2
  }

  Report { text, uncertain }
}

fn paragraph_text(done: Paragraph, first_line: Int, edit uncertain: List<Uncertain>) -> Text {
  claim uncertain.map(entry => entry.piece)
    == (old uncertain).map(entry => entry.piece) + unverified(done.pieces)

  var text = "", line = first_line
  for at, piece in done.pieces {
    part = done.verified(at) else {
      uncertain.push(Uncertain { line, piece })
      done.in_place(at, mark(uncertain.size))
    }

    text.add(part)
    line += part.count("\n")
  }

  text.trim_end()
}

fn mark(number: Int) -> Text { "[?{number}]" }

pub fn Report.uncertain_list(self) -> Text {
  var list = ""
  for at, entry in @uncertain {
    piece = entry.piece
    list.add(
      "{mark(at + 1)} line {entry.line}{if piece.status is :open { ", not looked at yet" } else { "" }}\n"
    )
    list.add("  first typing:  {on_one_line(piece.first)}\n")
    list.add("  second typing: {on_one_line(piece.second)}\n")
    if piece.status is :ruled(:uncertain(note)) and not note.is_empty() {
      list.add("  note:          {note}\n")
    }
  }

  list
}

fn on_one_line(reading: Str) -> Text {
  if reading.is_empty() { "(nothing)" } else { reading.trim().replace("\n", "↵") }
}
