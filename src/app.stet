// The state of the interface, and what a typist can do to it.
import extra/tui { Editor, Event }
import ./compare { Spacing, Tolerance }
import ./hints { Caution, Hint }
import ./job { Job, Place }
import ./paragraph { Ruling }
import ./store { Store }
import ./typing

// What's asked before a step that can't be taken back.
pub type Question = hand_over | commit(Caution)

// What's being typed about a disagreement.
pub type Reply = correction | note

pub type Screen = typing | asking(Question) | settling(Place) | replying(Place, Reply)

pub type App {
  // This is always the job as it was last saved. Only the editor is ever ahead of the disk.
  pub readonly job: Job,
  pub readonly editor: Editor,
  pub readonly screen: Screen = :typing,
  // The highlighted row of the screen's menu.
  pub choice: Size? = none,
  pub reply: Text = "",
  pub readonly hints: List<Hint> = [],
  // Why the last save failed, until one succeeds.
  pub readonly save_failure: Text? = none,
}

pub fn App.new(take job: Job) -> App {
  var app = App { editor: Editor.with_text(job.draft, []), job }
  app.refresh_hints()
  app.resume()
  app
}

// Goes to the next thing to be done. There's no typing while a disagreement is open.
pub fn App.resume(edit self) {
  @go_to(if @job.first_open() is some(place) { :settling(place) } else { :typing })
}

pub fn App.go_to(edit self, screen: Screen) {
  @screen = screen
  @choice = if screen is :asking(_) { 0 } else { none }
}

// Applies a key or a paste to the draft, which is shown `columns` wide. Returns false for an event
// that means nothing to an editor.
pub fn App.edit_draft(edit self, event: Event, columns: Size) -> Bool {
  if event is :key(:enter, :plain) and @is_after_paragraph() {
    @end_draft()
    return true
  }

  lines_before = lines_around_cursor(@editor)
  is_handled = edit_text(edit @editor, event, columns)

  // A line that's half typed would look like a slip, so hints wait until she leaves it.
  if lines_around_cursor(@editor) != lines_before { @refresh_hints() }
  is_handled
}

// Returns true if the second typist is on an empty line at the end of what she has typed.
fn App.is_after_paragraph(self) -> Bool {
  @job.stage is :second_typing
    and @editor.before_cursor.ends_with("\n")
    and @editor.after_cursor.is_blank()
    and not typing.is_blank(@editor.before_cursor)
}

fn lines_around_cursor(editor: Editor) -> (Size, Size) {
  (editor.before_cursor.count("\n"), editor.after_cursor.count("\n"))
}

fn App.refresh_hints(edit self) {
  draft = @editor.text()
  finished_lines = if draft.find_last('\n') is some(at) { draft[..at + 1] } else { "" }
  @hints = if @job.stage is :second_typing { @job.hints(finished_lines) } else { [] }
}

fn edit_text(edit editor: Editor, event: Event, columns: Size) -> Bool {
  match event {
    :key(:enter, :plain) => editor.handle_event(:paste("\n"))
    :key(:tab, :plain) => editor.handle_event(:key(:char(' '), :plain))
    :key(:up, :plain) => editor.move_by_row(false, columns)
    :key(:down, :plain) => editor.move_by_row(true, columns)
    :paste(text) => editor.handle_event(:paste(typing.clean(text)))
    else => editor.handle_event(event)
  }
}

pub fn App.toggle_case(edit self) {
  @set_tolerance(Tolerance { ..@job.tolerance, ignores_case: not @job.tolerance.ignores_case })
}

pub fn App.cycle_spacing(edit self) {
  spacing = Spacing.all[(Int(@job.tolerance.spacing) + 1) % Spacing.all.size]
  @set_tolerance(Tolerance { ..@job.tolerance, spacing })
}

fn App.set_tolerance(edit self, tolerance: Tolerance) {
  var next = @job_with_draft()
  next.set_tolerance(tolerance)
  _ = @adopt(next)
}

// The typist says that she has come to the end of what she's typing.
pub fn App.end_draft(edit self) {
  draft = @editor.text()
  if typing.is_blank(draft) { return }
  if @job.stage is :first_typing { return @go_to(:asking(:hand_over)) }
  if @job.caution(draft) is some(caution) { @go_to(:asking(:commit(caution))) } else { @commit() }
}

pub fn App.confirm(edit self, question: Question) {
  match question {
    :hand_over => @hand_over()
    :commit(_) => @commit()
  }
}

fn App.hand_over(edit self) {
  var next = @job_with_draft()
  next.hand_over()
  if @adopt(next) { @clear_editor() }
  @resume()
}

// The commit is saved before anything is shown. Otherwise she could look, crash, and type it again.
fn App.commit(edit self) {
  var next = @job_with_draft()
  next.commit()
  if @adopt(next) { @clear_editor() }
  @resume()
}

// Takes one typist's reading. If it's marked as a guess, it has to be confirmed without the mark.
pub fn App.choose(edit self, place: Place, ruling: Ruling, reading: Str) {
  if paragraph.has_doubt(reading) {
    @begin_correction(place, reading)
  } else {
    @settle(place, ruling)
  }
}

pub fn App.begin_correction(edit self, place: Place, reading: Str) {
  @reply = match @job.piece(place).status {
    :ruled(:written(earlier)) => earlier
    else => reading.replace("[?]", "").trim()
  }

  @go_to(:replying(place, :correction))
}

pub fn App.begin_note(edit self, place: Place) {
  @reply = if @job.piece(place).status is :ruled(:uncertain(earlier)) { earlier } else { "" }
  @go_to(:replying(place, :note))
}

// A correction that still has a doubt in it is only a note on an uncertain reading.
pub fn App.send_reply(edit self, place: Place, reply: Reply) {
  text = typing.tidy(@reply).trim()
  is_certain = reply is :correction and not paragraph.has_doubt(text)
  @settle(place, if is_certain { :written(text) } else { :uncertain(text.replace("\n", " ")) })
}

// Goes back to the latest disagreement, so that a ruling can be changed.
pub fn App.review(edit self) {
  if @job.disagreements().last() is some(place) { @go_to(:settling(place)) }
}

// Moves to the disagreement that's `offset` after this one, if there is one.
pub fn App.step(edit self, place: Place, offset: Int) {
  places = @job.disagreements()
  at = places.find(place) else panic("only a disagreement is ever shown")
  if places.get(at + offset) is some(next) { @go_to(:settling(next)) }
}

fn App.settle(edit self, place: Place, ruling: Ruling) {
  var next = @job_with_draft()
  next.settle(place, ruling)
  if @adopt(next) { @resume() }
}

// This makes a new editor, so that its undo can't bring the old text back.
fn App.clear_editor(edit self) {
  @editor = Editor.new([])
  @hints = []
}

// Returns false if there's typing that couldn't be saved.
pub fn App.save_draft(edit self) -> Bool {
  @editor.text() == @job.draft or @adopt(@job_with_draft())
}

fn App.job_with_draft(self) -> Job {
  var next = copy @job
  next.set_draft(@editor.text())
  next
}

// Makes `next` the job, but only once it's on the disk.
fn App.adopt(edit self, take next: Job) -> Bool {
  claim if result { @job == old next } else { @job == old @job }
  claim if result { Store.save(job: old next) returned :saved }

  @save_failure = match Store.save(next) {
    :saved => none
    :failed(reason) => reason
    :timed_out | :canceled | :malformed => "the save was interrupted"
  }

  if @save_failure is not none { return false }
  @job = next
  true
}
