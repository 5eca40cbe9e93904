// One set of notes on its way from paper to verified text. This is all that's saved.
//
// No other module can read the first typing once it's handed over. It leaves here only inside a
// committed paragraph, and main.stet lists the functions that may look at it.
import json { Json }
import unicode
import ./align { Earlier, Step }
import ./amended { Amended, Amendment }
import ./amending { Outcome, Refusal, Request }
import ./compare { Tolerance }
import ./hints { Caution, Hint }
import ./lookalike { closest_steps, comes_next, has_other_numbers, is_repeat }
import ./paragraph { Paragraph, Piece, Ruling, Status, first_typing, second_typing }
import ./record { Effect, Entry, Phrase }
import ./report { Report }
import ./reruling
import ./typing
import ./veiled { Veiled }
import ./white_space { ends_in_gap }

pub type Stage = first_typing | second_typing | typed_twice

pub type Job {
  pub readonly stage: Stage = :first_typing,
  // What the current typist has typed and not yet handed over or committed.
  pub readonly draft: Text = "",
  pub readonly tolerance: Tolerance = Tolerance {},
  // The part of the first typing that no commit has uncovered.
  hidden: Veiled = Veiled(""),
  pub readonly paragraphs: List<Paragraph> = [],
  // This is none until a checker changes something.
  checks: Checks? = none,
}
  // These four are also tested when a job is read.
  claim ends_in_gap(@hidden.contents())
  claim if @stage is :first_typing { @hidden.contents().is_empty() and @paragraphs.is_empty() }
  claim if @stage is :typed_twice { @hidden.contents().is_empty() }
  claim if @checks is not none { @stage is :typed_twice }

  // No entry is ever lost or altered.
  claim every pub method {
    (old self).record().size <= @record().size
      and @record()[..(old self).record().size] == (old self).record()
  }

  // Once the record has begun, nothing changes a ruling or an amendment without adding an entry.
  claim every pub method {
    @record().is_empty() or @is_as_in(old self) or @record().size == (old self).record().size + 1
  }

  // Nothing takes a commit back, or changes what either typist had in it.
  claim every pub method { is_continued_by(old @paragraphs, @paragraphs) }

  // Once it's handed over, the first typing is always there in full, uncovered or hidden.
  claim every pub method {
    if (old @stage) is not :first_typing {
      @stage is not :first_typing
        and uncovered(@paragraphs) + @hidden.contents()
          == uncovered(old @paragraphs) + (old @hidden).contents()
    }
  }

pub Job is Json { is_saved = true }

// Each amendment is kept under its line's position among those of the typists' text that aren't
// blank, and so it has to be moved when a ruling adds or removes a line above it.
data Checks { amendments: Map<Size, Amendment>, record: List<Entry> } where not record.is_empty()

// What a checker asks for.
pub type Change = amend(line: Size, Request) | rule(Place, Ruling)

// Where a piece is in the job.
pub data Place { paragraph: Size, piece: Size }

spec fn is_continued_by(earlier: [Paragraph], later: [Paragraph]) -> Bool {
  earlier.size <= later.size and every at, committed in earlier {
    first_typing(later[at].pieces) == first_typing(committed.pieces)
      and second_typing(later[at].pieces) == second_typing(committed.pieces)
  }
}

spec fn uncovered(paragraphs: [Paragraph]) -> [u8] {
  paragraphs.flat_map(committed => first_typing(committed.pieces))
}

// The rulings, the amendments and the record are all the same.
pub spec fn Job.is_as_in(self, earlier: Job) -> Bool {
  @paragraphs == earlier.paragraphs and identical(@checks, earlier.checks)
}

pub spec fn Job.has_one_more_entry(self, earlier: Job, name: Str) -> Bool {
  @record().size == earlier.record().size + 1
    and @record()[..earlier.record().size] == earlier.record()
    and @record()[earlier.record().size].name == name
}

pub fn Job.new() -> Job { Job {} }

pub fn Job.set_draft(edit self, text: Str) {
  claim self == Job { ..old self, draft: @draft } and @draft == text

  @draft = text
}

// This applies to the paragraphs that are committed from now on.
pub fn Job.set_tolerance(edit self, tolerance: Tolerance) {
  claim self == Job { ..old self, tolerance }

  @tolerance = tolerance
}

// Ends the first typing, and hides it.
pub fn Job.hand_over(edit self) {
  require @stage is :first_typing
  claim @stage is :second_typing and @draft.is_empty() and @paragraphs == old @paragraphs
  claim @hidden.contents() == typing.tidy(old @draft).bytes

  @hidden = Veiled(typing.tidy(@draft))
  @draft = ""
  @stage = :second_typing
}

// Says which of these lines, the start of a draft, are out of step with the first typing.
pub fn Job.hints(self, lines: Str) -> List<Hint> {
  typed = unicode.nfc(typing.clean(lines))
  hints.for_lines(
    typed,
    align.steps(@hidden.text(), typed, @earlier(), is_committed: false, @tolerance),
  )
}

// Returns a reason not to commit this draft's first paragraph yet.
pub fn Job.caution(self, draft: Str) -> Caution? {
  // She's never questioned about a paragraph that agrees with his next.
  spec first = @hidden.text()
  spec second = typing.first_paragraph(draft)
  spec his_next = typing.next_paragraph(first)
  claim if compare.is_agreed(his_next, second, @tolerance)
      and his_next.ends_with("\n\n")
      and not second.is_empty() {
    result is none
  }

  // Otherwise, either rule for look-alike paragraphs leads to her being told that nothing lines up.
  spec differs = not lookalike.matches_next(first, second, @tolerance)
  claim if differs
      and has_other_numbers(first, second, closest_steps(first, second, @earlier(), @tolerance)) {
    result == :no_match
  }

  claim if differs and is_repeat(second, @earlier()) and not comes_next(first, second) {
    result == :no_match
  }

  (typed, earlier) = (typing.first_paragraph(draft), @earlier())
  steps = lookalike.commit_steps(@hidden.text(), typed, earlier, @tolerance)
  hints.caution(@covered_by(steps), @compared(typed, steps).pieces, earlier.ends_his_paragraph())
}

// Commits the draft's first paragraph, and uncovers the part of the first typing that goes with it.
pub fn Job.commit(edit self) {
  require @stage is :second_typing and not typing.is_blank(@draft)
  claim @paragraphs.size == old @paragraphs.size + 1
  claim @paragraphs[..old @paragraphs.size] == old @paragraphs
  claim @stage is :second_typing and @tolerance == old @tolerance

  // It's judged by the tolerance that she has chosen, and none of it starts out settled.
  claim paragraph.is_fresh(@paragraphs[old @paragraphs.size], @tolerance)

  // The new paragraph has all that's no longer in her draft, and all that's no longer hidden.
  spec typed = typing.first_paragraph(old @draft)
  claim second_typing(@paragraphs[old @paragraphs.size].pieces) == typed.bytes
  claim typed.bytes + @draft.bytes == typing.tidy(old @draft).bytes
  claim first_typing(@paragraphs[old @paragraphs.size].pieces) + @hidden.contents()
    == (old @hidden).contents()

  // If she has typed his next paragraph, apart from what she chose to ignore, there's no stop.
  spec his_next = typing.next_paragraph((old @hidden).text())
  claim if compare.is_agreed(his_next, typed, @tolerance) {
    every piece in @paragraphs[old @paragraphs.size].pieces { piece.status is :agreed }
  }

  // That paragraph is all that's uncovered, even if it has a doubt in it.
  claim if compare.agree(his_next, typed, @tolerance) {
    first_typing(@paragraphs[old @paragraphs.size].pieces) == his_next.bytes
  }

  // If she was told that nothing lines up, nothing is uncovered.
  claim if (old self).caution(old @draft) == :no_match {
    @hidden.contents() == (old @hidden).contents()
  }

  // She's given a reason not to commit before any whole paragraph that she skipped is uncovered.
  spec seen = uncovered(old @paragraphs)
  claim if (old self).caution(old @draft) returns none {
    not hints.skips_paragraph(
      @paragraphs[old @paragraphs.size].pieces,
      seen.is_empty() or seen.ends_with("\n\n"),
    )
  }

  second = @take_paragraph()
  @uncover(second, lookalike.commit_steps(@hidden.text(), second, @earlier(), @tolerance))
}

// Commits the draft's first paragraph as one that lines up with nothing. This isn't among the
// functions that main.stet lets read the hidden typing, so its stops can't depend on that.
pub fn Job.commit_alone(edit self) {
  require @stage is :second_typing and not typing.is_blank(@draft)
  claim @paragraphs.size == old @paragraphs.size + 1
  claim @paragraphs[..old @paragraphs.size] == old @paragraphs
  claim @stage is :second_typing and @tolerance == old @tolerance
  claim paragraph.is_fresh(@paragraphs[old @paragraphs.size], @tolerance)

  // The new paragraph has all that's no longer in her draft.
  spec typed = typing.first_paragraph(old @draft)
  claim second_typing(@paragraphs[old @paragraphs.size].pieces) == typed.bytes
  claim typed.bytes + @draft.bytes == typing.tidy(old @draft).bytes

  // It shows her none of the first typing, and loses none of it.
  claim first_typing(@paragraphs[old @paragraphs.size].pieces).is_empty()
  claim @hidden.contents() == (old @hidden).contents()

  second = @take_paragraph()
  steps = align.with_nothing(second, @earlier(), @tolerance)
  @paragraphs.push(Paragraph.new("", second, steps, @tolerance))
}

pub fn Job.has_hidden_text(self) -> Bool { not @hidden.text().is_empty() }

// Records that the paper has no more. What's left of the first typing has to be settled.
pub fn Job.finish(edit self) {
  require @stage is :second_typing and typing.is_blank(@draft)
  claim @stage is :typed_twice and @hidden.contents().is_empty()
  claim @paragraphs[..old @paragraphs.size] == old @paragraphs
  claim @paragraphs.size
    == old @paragraphs.size + if (old @hidden).contents().is_empty() { 0 } else { 1 }
  claim every rest in @paragraphs[old @paragraphs.size..] {
    first_typing(rest.pieces) == (old @hidden).contents()
      and second_typing(rest.pieces).is_empty()
      and paragraph.is_fresh(rest, old @tolerance)
  }

  if @has_hidden_text() {
    rest = @hidden.text()
    @paragraphs.push(Paragraph.new(rest, "", align.all_skipped(rest, @tolerance), @tolerance))
  }

  @hidden = Veiled("")
  @draft = ""
  @stage = :typed_twice
}

// Takes the first paragraph out of her draft, tidied, and leaves her the rest.
fn Job.take_paragraph(edit self) -> Text {
  claim result == typing.first_paragraph(old @draft)
  claim result.bytes + @draft.bytes == typing.tidy(old @draft).bytes

  taken = typing.first_paragraph(@draft)
  @draft = typing.tidy(@draft)[taken.size..]
  taken
}

fn Job.uncover(edit self, second: Str, steps: [Step]) {
  proved require @stage is :second_typing and ends_in_gap(second.bytes)
  proved require align.splits_no_word(steps, @hidden.contents(), second.bytes)

  @paragraphs.push(@compared(second, steps))
  @hidden = Veiled(@hidden.text()[@covered_by(steps).size..])
}

// Returns the paragraph that a commit with these steps would add.
fn Job.compared(self, second: Str, steps: [Step]) -> Paragraph {
  proved require ends_in_gap(second.bytes)
  proved require align.splits_no_word(steps, @hidden.contents(), second.bytes)

  first = @covered_by(steps)
  hidden_rest = typing.rest_of_paragraph(@hidden.text(), first.size)
  Paragraph.new(first, second, steps, @tolerance, hidden_rest)
}

fn Job.covered_by(self, steps: [Step]) -> Str { @hidden.text()[..steps.last()?.first_end else 0] }

fn Job.earlier(self) -> Earlier {
  claim if @paragraphs.last() is some(last) {
    result.first.bytes == first_typing(last.pieces)
      and result.second.bytes == second_typing(last.pieces)
  } else {
    result.first.is_empty() and result.second.is_empty()
  }

  claim result.all_first.bytes == uncovered(@paragraphs)

  last = @paragraphs.last() else return Earlier {}
  var earlier = Earlier { first: last.first_text(), second: last.second_text() }
  for done in @paragraphs {
    earlier.all_first.add(done.first_text())
    earlier.all_second.add(done.second_text())
  }

  earlier
}

// Records a typist's ruling on one disagreement, in place of any earlier one.
pub fn Job.settle(edit self, place: Place, ruling: Ruling) {
  require place.paragraph < @paragraphs.size and @record().is_empty()
  proved require @allows(place, ruling)
  spec was = (old @paragraphs)[place.paragraph]
  claim @paragraphs[place.paragraph].pieces == was.pieces.with_item_at(place.piece, Piece {
    ..was.pieces[place.piece],
    status: :ruled(ruling),
  })

  // Nothing else changes.
  claim self == Job { ..old self, paragraphs: @paragraphs }
  claim @paragraphs.size == old @paragraphs.size
  claim @paragraphs[place.paragraph].tolerance == was.tolerance
  claim every other in 0..@paragraphs.size {
    if other != place.paragraph { @paragraphs[other] == (old @paragraphs)[other] }
  }

  @put_ruling(place, ruling)
}

fn Job.put_ruling(edit self, place: Place, ruling: Ruling) {
  require place.paragraph < @paragraphs.size
  proved require @allows(place, ruling)
  claim is_continued_by(old @paragraphs, @paragraphs)
  claim uncovered(@paragraphs) == uncovered(old @paragraphs)
  claim if (old self).is_all_ruled() { @is_all_ruled() }

  @paragraphs[place.paragraph].settle(place.piece, ruling)
}

// Every change that a checker has made, oldest first.
pub fn Job.record(self) -> [Entry] {
  if @checks is some(checks) { checks.record[..] } else { [] }
}

fn Job.amendments(self) -> Map<Size, Amendment> {
  if @checks is some(checks) { checks.amendments } else { Map() }
}

pub fn Job.report(self) -> Report {
  // Until a change is on the record, it's exactly as the typists left it.
  claim if @record().is_empty() { result == Report.new(@paragraphs) }
  claim if @checks is some(checks) {
    result == Report.new(@paragraphs).with_amendments(checks.amendments)
  }

  typists = Report.new(@paragraphs)
  if @checks is some(checks) { typists.with_amendments(checks.amendments) } else { typists }
}

pub fn Job.amended(self) -> Amended { Report.new(@paragraphs).amended(@amendments()) }

// Returns the disagreement behind the first of the typists' marks on the line at this position.
pub fn Job.first_mark_on(self, line: Size) -> Place? {
  typists = Report.new(@paragraphs)
  number = typists.amended(Map()).lines[line].typed_number
  at = try typists.uncertain.find_where(entry => entry.line == number)
  @disagreements().filter(place => @piece(place).is_unverified())[at]
}

// Returns what the change would put on the record, or fails with the reason why it's refused.
pub fn Job.preview(self, change: Change) -> Effect { @outcome(change, "").effect }

// Makes a checker's change and puts it on the record, or fails with the reason why it's refused.
pub fn Job.make(edit self, change: Change, name: Phrase, typed_reason: Str, time: Moment) {
  require @is_complete()
  claim @stage is :typed_twice and @is_all_ruled()
  claim if fails { identical(self, old self) } else { @has_one_more_entry(old self, name) }
  claim if succeeds and @record().last() is some(entry) {
    entry.time == time and entry.reason == record.phrase(typed_reason)
  }

  // The entry and the amendments come from one and the same decision.
  claim if succeeds and @record().last() is some(entry) {
    outcome = (old self).outcome(change, entry.reason)
    entry.effect == outcome.effect and identical(@amendments(), outcome.amendments)
  }

  // Amending a line changes no ruling, and no other line's amendment.
  claim if change is :amend(line, _) {
    @paragraphs == old @paragraphs and every other: Size {
      if other != line {
        @amendments().get(other) == (old self).amendments().get(other)
      }
    }
  }

  reason = record.phrase(typed_reason) else fail Refusal.blank_reason
  Outcome { effect, amendments } = @outcome(change, reason)
  if change is :rule(place, ruling) { @put_ruling(place, ruling) }
  @checks = Checks { amendments, record: @record() + [Entry { time, name, reason, effect }] }
}

fn Job.outcome(self, change: Change, reason: Str) -> Outcome {
  match change {
    :amend(line, request) =>
      amending.outcome(Report.new(@paragraphs), @amendments(), line, request, reason)
    :rule(place, ruling) => reruling.outcome(@paragraphs, @amendments(), place, ruling)
  }
}

// Every piece that the typists didn't agree on, settled or not, in order.
pub fn Job.disagreements(self) -> List<Place> {
  claim every place in result { @is_disagreement(place) }
  claim every place: Place {
    if @is_disagreement(place) { result.has(place) }
  }

  claim every later in 0..result.size {
    every earlier in 0..later { is_before(result[earlier], result[later]) }
  }

  var places = List<Place>()
  for number, committed in @paragraphs {
    for at, piece in committed.pieces {
      invariant every place: Place {
        if @is_disagreement(place) and is_before(place, Place { paragraph: number, piece: at }) {
          places.has(place)
        }
      }

      if piece.status is not :agreed { places.push(Place { paragraph: number, piece: at }) }
    }
  }

  places
}

pub fn Job.piece(self, place: Place) -> read Piece {
  @paragraphs[place.paragraph].pieces[place.piece]
}

// Returns the first piece that nobody has ruled on. She's stopped for as long as there is one.
pub fn Job.first_open(self) -> Place? {
  claim (result is none) == @is_all_ruled()
  claim if result is some(found) { @has_place(found) and @status(found) is :open }
  claim if result is some(found) {
    every place: Place {
      if @has_place(place) and is_before(place, found) { @status(place) is not :open }
    }
  }

  places = @disagreements()
  prove every number, committed in @paragraphs {
    every at, piece in committed.pieces {
      if piece.status is :open { places.has(Place { paragraph: number, piece: at }) }
    }
  }

  places.first_where(place => @piece(place).status is :open)
}

// Returns true once both typings are done, and everything that they differ on has been ruled on.
pub fn Job.is_complete(self) -> Bool {
  claim result == (@stage is :typed_twice and @is_all_ruled())

  // A job never counts as finished while some of the first typing hasn't been compared.
  claim if result { @hidden.contents().is_empty() }

  @stage is :typed_twice and @first_open() is none
}

pub spec fn Job.is_all_ruled(self) -> Bool {
  every committed in @paragraphs {
    every piece in committed.pieces { piece.status is not :open }
  }
}

pub spec fn Job.has_place(self, place: Place) -> Bool {
  place.paragraph < @paragraphs.size and place.piece < @paragraphs[place.paragraph].pieces.size
}

pub spec fn Job.allows(self, place: Place, ruling: Ruling) -> Bool {
  if @has_place(place) {
    not @paragraphs[place.paragraph].pieces[place.piece].keeps_doubt(ruling)
  }
}

pub spec fn Job.status(self, place: Place) -> Status {
  require @has_place(place)

  @paragraphs[place.paragraph].pieces[place.piece].status
}

pub spec fn Job.is_disagreement(self, place: Place) -> Bool {
  @has_place(place) and @status(place) is not :agreed
}

spec fn is_before(place: Place, other: Place) -> Bool {
  place.paragraph < other.paragraph
    or (place.paragraph == other.paragraph and place.piece < other.piece)
}
