// How a paragraph's disagreements are settled, and the text that each ruling gives.
part of paragraph

// What someone decided after looking at the paper.
pub type Ruling = first | second | written(Text) | uncertain(note: Text)

pub spec fn Piece.keeps_doubt(self, ruling: Ruling) -> Bool {
  match ruling {
    :first => @first.contains("[?")
    :second => @second.contains("[?")
    :written(text) => text.contains("[?")
    :uncertain(_) => false
  }
}

pub fn Piece.allows(self, ruling: Ruling) -> Bool {
  claim result == not @keeps_doubt(ruling)

  match ruling {
    :first => not has_doubt(@first)
    :second => not has_doubt(@second)
    :written(text) => not has_doubt(text)
    :uncertain(_) => true
  }
}

// Records a ruling on one disagreement, in place of any earlier one.
pub fn Paragraph.settle(edit self, at: Size, take ruling: Ruling) {
  require at < @pieces.size and @pieces[at].status is not :agreed
  proved require if at < @pieces.size { not @pieces[at].keeps_doubt(ruling) }
  claim @pieces.size == old @pieces.size and @tolerance == old @tolerance
  claim @pieces[at] == Piece { ..(old @pieces)[at], status: :ruled(old ruling) }
  claim every other in 0..@pieces.size {
    if other != at { @pieces[other] == (old @pieces)[other] }
  }

  @pieces[at].status = :ruled(ruling)
}

// Returns the verified text of a piece, or none if it has none. Where the typists agree, it's
// spelled and spaced as the second one had it.
pub fn Paragraph.verified(self, at: Size) -> Text? {
  require at < @pieces.size
  claim (result is none) == (@pieces[at].status is :open | :ruled(:uncertain(_)))
  claim if @pieces[at].status is :ruled(:first) { result == @pieces[at].first }
  claim if @pieces[at].status is :agreed | :ruled(:second) { result == @pieces[at].second }

  // A correction comes out exactly as it was typed, with nothing but white space around it.
  claim if @pieces[at].status is :ruled(:written(typed)) {
    result is some(text) and is_padded(text.bytes, typed.bytes)
  }

  claim if result is some(text) { ends_in_gap(text.bytes) }

  // No number is verified unless both typists typed it or someone ruled on it.
  claim if result is some(text) and @pieces[at].status is not :ruled(_) {
    amounts(text.char_list()) == amounts(@pieces[at].first.char_list())
      and amounts(text.char_list()) == amounts(@pieces[at].second.char_list())
  }

  claim if result is some(text)
      and @pieces[at].status is not :ruled(_)
      and not @tolerance.ignores_punctuation {
    numbers(text.char_list()) == numbers(@pieces[at].first.char_list())
      and numbers(text.char_list()) == numbers(@pieces[at].second.char_list())
  }

  piece = @pieces[at]
  match piece.status {
    :agreed | :ruled(:second) => piece.second
    :ruled(:first) => piece.first
    :ruled(:written(text)) => @in_place(at, text)
    :open | :ruled(:uncertain(_)) => none
  }
}

// Returns `text` with the white space that it needs to stand in for a piece.
pub fn Paragraph.in_place(self, at: Size, text: Str) -> Text {
  claim is_padded(result.bytes, text.bytes)
  claim if @pieces[at].status is not :agreed { ends_in_gap(result.bytes) }

  reading = @pieces[at].layout()
  indent = reading[..reading.size - reading.trim_start().size]
  gap = reading[reading.trim_end().size..]
  proof white_space.padding(indent.bytes, text.bytes, gap.bytes)
  if not text.is_empty() { return "{indent}{text}{gap}" }

  // Taking out the end of a line leaves its line break.
  starts_line = at == 0 or @pieces[at - 1].layout().ends_with("\n")
  if gap.contains("\n") and not starts_line { gap } else { "" }
}

// Returns true if it has a mark in the text.
pub fn Piece.is_unverified(self) -> Bool { @status is :open | :ruled(:uncertain(_)) }

// Returns the text that stands for this piece, as it goes inside a paragraph. A reading has a blank
// line wherever its typist ended one. Only a blank line that she typed in a correction stays.
pub fn Piece.unbroken(self, text: Str) -> Text {
  claim result.bytes.word_list() == text.bytes.word_list()
  claim if ends_in_gap(text.bytes) { ends_in_gap(result.bytes) }

  if @status is not :ruled(:written(_)) { return closed_up(text) }
  if not text.ends_with("\n\n") { return text }

  proof white_space.words_before_space(text.bytes, text.size - 1)
  text[..text.size - 1]
}
