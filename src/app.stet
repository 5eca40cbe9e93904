// The state of the interface, and what a typist can do to it.
part app_checker

import extra/tui { Editor, Event }
import ./amended { Amended, Line }
import ./amending { Refusal, Request }
import ./compare { Spacing, Tolerance }
import ./doubt { as_guessed, has_doubt }
import ./hints { Caution, Hint }
import ./job { Change, Job, Place }
import ./paragraph { Ruling, first_typing, second_typing }
import ./record { Effect, Phrase }
import ./report { Report }
import ./store { Store }
import ./typing
import ./veiled { Veiled }

// What's asked before a step that can't be taken back.
pub type Question = hand_over | commit(Caution) | commit_alone | finish(has_more: Bool)

// What's being typed about a disagreement.
pub type Reply = correction | note

pub type Screen =
  | typing
  | asking(Question)
  | settling(Place)
  | replying(Place, Reply)
  | summary(Frozen<Report>)
  | checking(CheckStep)

pub type App {
  // This is always the job as it was last saved. Only the editor is ever ahead of the disk.
  pub readonly job: Job,
  pub readonly editor: Editor,
  pub readonly screen: Screen = :typing,
  // The highlighted row of the screen's menu.
  pub choice: Size? = none,
  // The correction, note or reason that's being typed.
  pub readonly reply: Editor = Editor.new([]),
  pub readonly hints: List<Hint> = [],
  // Why the last save failed, until one succeeds.
  pub readonly save_failure: Text? = none,
  // This is none for a typist.
  pub readonly checker: Checker? = none,
}
  // The screens draw this job, so nothing that's uncovered or settled is shown until it's saved.
  claim every pub method { @job == old @job or Store.save(job: @job) returned :saved }

  claim if @checker is not none { @job.stage is :typed_twice and @job.is_all_ruled() }

  // A checker changes nothing in the text, not even a ruling, without an entry in her name.
  claim every pub method {
    if (old @checker) is some(checker) {
      @checker?.name == checker.name
        and (@job.is_as_in(old @job) or @job.has_one_more_entry(old @job, checker.name))
    }
  }

  claim every pub method {
    if suits(old @screen, old @job) { suits(@screen, @job) }
  }

// While a disagreement is open, she can do nothing but settle. The summary is of a finished job.
spec fn suits(screen: Screen, job: Job) -> Bool {
  match screen {
    :settling(_) | :replying(_, _) => true
    :typing | :asking(_) => job.is_all_ruled()
    :summary(_) | :checking(_) => job.is_all_ruled() and job.stage is :typed_twice
  }
}

pub fn App.new(take job: Job) -> App {
  claim result.job == old job and suits(result.screen, result.job)

  var app = App { editor: Editor.with_text(job.draft, []), job }
  app.refresh_hints()
  app.resume()
  app
}

// Goes to the next thing to be done. There's no typing while a disagreement is open.
pub fn App.resume(edit self) {
  claim match @job.first_open() {
    some(place) => @screen is :settling(shown) and shown == place
    none if @job.stage is :typed_twice and @checker is not none => @screen is :checking(:reading)
    none if @job.stage is :typed_twice =>
      @screen is :summary(report) and report.value == Report.new(@job.paragraphs)
    none => @screen is :typing
  }

  claim suits(@screen, @job) and @job == old @job

  // No ruling is highlighted, so Enter alone settles nothing.
  claim @choice is none

  if @job.first_open() is some(place) { return @go_to(:settling(place)) }
  @go_to(
    if @job.stage is not :typed_twice {
      :typing
    } else if @checker is none {
      :summary(Frozen.of(Report.new(@job.paragraphs)))
    } else {
      :checking(:reading)
    }
  )
}

pub fn App.cancel_reply(edit self, place: Place) { @go_to(:settling(place)) }

fn App.go_to(edit self, screen: Screen) {
  @screen = screen
  @choice = if screen is :asking(_) { 0 } else { none }
}

// Applies a key or a paste to the draft, which is shown `columns` wide. Returns false for an event
// that means nothing to an editor.
pub fn App.edit_draft(edit self, event: Event, columns: Size) -> Bool {
  if event is :key(:enter, :plain) and @is_after_paragraph() {
    @end_draft()
    return true
  }

  lines_before = lines_around_cursor(@editor)
  is_handled = edit_text(edit @editor, event, columns)

  // A line that's half typed would look like a slip, so hints wait until she leaves it.
  if lines_around_cursor(@editor) != lines_before { @refresh_hints() }
  is_handled
}

// Returns true if the second typist is on a blank line at the end of what she has typed.
fn App.is_after_paragraph(self) -> Bool {
  @job.stage is :second_typing
    and @editor.before_cursor.trim_end_chars(" ").ends_with("\n")
    and @editor.after_cursor.is_blank()
    and not typing.is_blank(@editor.before_cursor)
}

fn lines_around_cursor(editor: Editor) -> (Size, Size) {
  (editor.before_cursor.count("\n"), editor.after_cursor.count("\n"))
}

fn App.refresh_hints(edit self) {
  claim identical(self, App { ..old self, hints: @hints })

  draft = @editor.text()
  finished_lines = if draft.find_last('\n') is some(at) { draft[..at + 1] } else { "" }
  @hints = if @job.stage is :second_typing { @job.hints(finished_lines) } else { [] }
}

pub fn App.edit_reply(edit self, event: Event, columns: Size) -> Bool {
  edit_text(edit @reply, event, columns)
}

fn edit_text(edit editor: Editor, event: Event, columns: Size) -> Bool {
  match event {
    :key(:enter, :plain) => editor.handle_event(:paste("\n"))
    :key(:tab, :plain) => editor.handle_event(:key(:char(' '), :plain))
    :key(:up, :plain) => editor.move_by_row(is_down: false, columns)
    :key(:down, :plain) => editor.move_by_row(is_down: true, columns)
    :paste(text) => editor.handle_event(:paste(typing.clean(text)))
    else => editor.handle_event(event)
  }
}

pub fn App.toggle_case(edit self) {
  @set_tolerance(Tolerance { ..@job.tolerance, ignores_case: not @job.tolerance.ignores_case })
}

pub fn App.cycle_spacing(edit self) {
  spacing = Spacing.all[(Int(@job.tolerance.spacing) + 1) % Spacing.all.size]
  @set_tolerance(Tolerance { ..@job.tolerance, spacing })
}

pub fn App.toggle_punctuation(edit self) {
  ignores_punctuation = not @job.tolerance.ignores_punctuation
  @set_tolerance(Tolerance { ..@job.tolerance, ignores_punctuation })
  @refresh_hints()
}

fn App.set_tolerance(edit self, tolerance: Tolerance) {
  var next = @job_with_draft()
  next.set_tolerance(tolerance)
  _ = @adopt(next)
}

// The typist says that she has come to the end of what she's typing.
pub fn App.end_draft(edit self) {
  require @screen is :typing | :asking(_)

  claim if Store.save returned :saved {
    is_committed(old self, self)
  } else {
    is_only_asked(old self, self)
  }

  // If there's a reason not to commit, she's given it, and nothing is committed yet.
  spec typed = (old @editor).text()
  claim if (old @job).stage is :second_typing
      and not typing.is_blank(typed)
      and (old @job).caution(typed) is some(caution) {
    @screen is :asking(:commit(given)) and given == caution and @job == old @job
  }

  draft = @editor.text()
  if @job.stage is :first_typing {
    if not typing.is_blank(draft) { @go_to(:asking(:hand_over)) }
  } else if typing.is_blank(draft) {
    @go_to(:asking(:finish(@job.has_hidden_text())))
  } else if @job.caution(draft) is some(caution) {
    @hints = @job.hints(draft)  // Her last line counts as finished now.
    @go_to(:asking(:commit(caution)))
  } else {
    // allow(slow-guard): it's one pass over the draft.
    @advance(next => next.commit())
  }
}

// Asks whether to commit her paragraph alone. The question is the same whatever is hidden.
pub fn App.offer_alone(edit self) {
  require @screen is :typing | :asking(_)
  claim never uses Veiled.text
  claim if @job.stage is :second_typing and not typing.is_blank(@editor.text()) {
    identical(self, App { ..old self, screen: :asking(:commit_alone), choice: 0 })
  } else {
    identical(self, old self)
  }

  if @job.stage is :second_typing and not typing.is_blank(@editor.text()) {
    @go_to(:asking(:commit_alone))
  }
}

pub fn App.confirm(edit self, question: Question) {
  claim if Store.save never returned :saved { is_only_asked(old self, self) }
  claim if question is :commit(_) and Store.save returned :saved { is_committed(old self, self) }
  claim if question is :commit_alone and Store.save returned :saved {
    is_committed(old self, self) and uncovers_nothing(@job)
  }

  match question {
    :hand_over => @advance(next => next.hand_over())
    // allow(slow-guard): it's one pass over the draft.
    :commit(_) => @advance(next => next.commit())
    // allow(slow-guard): it's one pass over the draft.
    :commit_alone => @advance(next => next.commit_alone())
    // allow(slow-guard): it's one pass over the draft.
    :finish(_) => @advance(next => next.finish())
  }
}

// All that she can have learned is in the hints and the question.
spec fn is_only_asked(before: App, after: App) -> Bool {
  identical(after, App {
    ..before,
    hints: after.hints,
    screen: after.screen,
    choice: after.choice,
    save_failure: after.save_failure,
  })
    and (after.choice is none | some(0) or after.choice == before.choice)
    and if before.job.is_all_ruled() and before.job.stage is not :typed_twice {
      after.screen is :typing | :asking(_)
    }
}

// The first paragraph that she had typed is now the job's last, and her editor has the rest.
spec fn is_committed(before: App, after: App) -> Bool {
  typed = before.editor.text()
  pieces = after.job.paragraphs.last()?.pieces else []
  after.job.paragraphs.size == before.job.paragraphs.size + 1
    and second_typing(pieces) == typing.first_paragraph(typed).bytes
    and second_typing(pieces) + after.editor.text().bytes == typing.tidy(typed).bytes
    and if before.job.caution(typed) == :no_match { uncovers_nothing(after.job) }
}

// The job's last paragraph has none of the first typing.
spec fn uncovers_nothing(job: Job) -> Bool {
  first_typing(job.paragraphs.last()?.pieces else []).is_empty()
}

// Takes a step that uses the draft. It's saved before anything that it uncovers is shown, or
// else she could look, crash, and type the paragraph again.
fn App.advance(edit self, step: fn(edit Job)) {
  var next = @job_with_draft()
  step(edit next)
  if @adopt(next) {
    // This is a new editor, so that its undo can't bring the old text back.
    @editor = Editor.with_text(@job.draft, [])
    @refresh_hints()
  }

  @resume()
}

// Takes one typist's reading. If it's marked as a guess, it has to be confirmed without the mark.
pub fn App.choose(edit self, place: Place, ruling: Ruling) {
  require ruling is :first | :second

  piece = @job.piece(place)
  reading = if ruling is :first { copy piece.first } else { copy piece.second }
  if has_doubt(reading) {
    @begin_reply(place, :correction, as_guessed(reading))
  } else {
    @settle(place, ruling)
  }
}

// It starts from her earlier correction, if she has made one.
pub fn App.begin_correction(edit self, place: Place) {
  piece = @job.piece(place)
  text: Text = match piece.status {
    :ruled(:written(earlier)) => earlier
    else => as_guessed(piece.layout())
  }

  @begin_reply(place, :correction, text)
}

pub fn App.begin_note(edit self, place: Place) {
  text: Text = if @job.piece(place).status is :ruled(:uncertain(earlier)) { earlier } else { "" }
  @begin_reply(place, :note, text)
}

fn App.begin_reply(edit self, place: Place, reply: Reply, text: Str) {
  @reply = Editor.with_text(text, [])
  @go_to(:replying(place, reply))
}

// A correction that still has a doubt in it is only a note on an uncertain reading.
pub fn App.send_reply(edit self, place: Place, reply: Reply) {
  text = typing.tidy(@reply.text()).trim()
  is_certain = reply is :correction and not has_doubt(text)
  @settle(place, if is_certain { :written(text) } else { :uncertain(text.replace("\n", " ")) })
}

// Goes back to a disagreement, so that its ruling can be changed. That's the latest one while she's
// typing, and afterward the first that's uncertain.
pub fn App.review(edit self) {
  places = @job.disagreements()
  uncertain = places.first_where(place => @job.piece(place).status is :ruled(:uncertain(_)))
  chosen = if @job.stage is :typed_twice { uncertain else places.first() } else { places.last() }
  if chosen is some(place) { @go_to(:settling(place)) }
}

// Moves to the disagreement that's `offset` after this one, if there is one.
pub fn App.step(edit self, place: Place, offset: Int) {
  places = @job.disagreements()
  at = places.find(place) else panic("only a disagreement is ever shown")
  if places.get(at + offset) is some(next) { @go_to(:settling(next)) }
}

fn App.settle(edit self, place: Place, ruling: Ruling) {
  proved require @job.allows(place, ruling)
  claim if Store.save returned :saved { @job.status(place) == :ruled(ruling) }

  if @checker is not none { return @ask_reason(:rule(place, ruling)) }

  var next = @job_with_draft()
  next.settle(place, ruling)
  if @adopt(next) { @resume() }
}

// Returns false if there's typing that couldn't be saved.
pub fn App.save_draft(edit self) -> Bool {
  @editor.text() == @job.draft or @adopt(@job_with_draft())
}

fn App.job_with_draft(self) -> Job {
  var next = copy @job
  next.set_draft(@editor.text())
  next
}

// Makes `next` the job, but only once it's on the disk.
fn App.adopt(edit self, take next: Job) -> Bool {
  proved require if @checker is not none { next.stage is :typed_twice and next.is_all_ruled() }
  claim if result { @job == old next } else { @job == old @job }
  claim if result { Store.save(job: old next) returned :saved }
  claim before Store.save(_, last) { last == old @job }

  @save_failure = match Store.save(next, @job) {
    :saved => none
    :failed(reason) => reason
    :timed_out | :canceled | :malformed => "the save was interrupted"
  }

  if @save_failure is not none { return false }
  @job = next
  true
}
