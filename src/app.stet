// The state of the interface, and what a typist can do to it.
import extra/tui { Editor, Event }
import ./compare { Spacing, Tolerance }
import ./hints { Hint }
import ./job { Job }
import ./store { Store }
import ./typing

// What's asked before a step that can't be taken back.
pub type Question = hand_over

pub type Screen = typing | asking(Question)

pub type App {
  // This is always the job as it was last saved. Only the editor is ever ahead of the disk.
  pub readonly job: Job,
  pub readonly editor: Editor,
  pub readonly screen: Screen = :typing,
  // The highlighted row of the screen's menu.
  pub choice: Size? = none,
  pub readonly hints: List<Hint> = [],
  // Why the last save failed, until one succeeds.
  pub readonly save_failure: Text? = none,
}

pub fn App.new(take job: Job) -> App {
  var app = App { editor: Editor.with_text(job.draft, []), job }
  app.refresh_hints()
  app
}

fn App.go_to(edit self, screen: Screen) {
  @screen = screen
  @choice = if screen is :asking(_) { 0 } else { none }
}

// Applies a key or a paste to the draft, which is shown `columns` wide. Returns false for an event
// that means nothing to an editor.
pub fn App.edit_draft(edit self, event: Event, columns: Size) -> Bool {
  lines_before = lines_around_cursor(@editor)
  is_handled = edit_text(edit @editor, event, columns)

  // A line that's half typed would look like a slip, so hints wait until she leaves it.
  if lines_around_cursor(@editor) != lines_before { @refresh_hints() }
  is_handled
}

fn lines_around_cursor(editor: Editor) -> (Size, Size) {
  (editor.before_cursor.count("\n"), editor.after_cursor.count("\n"))
}

fn App.refresh_hints(edit self) {
  draft = @editor.text()
  finished_lines = if draft.find_last('\n') is some(at) { draft[..at + 1] } else { "" }
  @hints = if @job.stage is :second_typing { @job.hints(finished_lines) } else { [] }
}

fn edit_text(edit editor: Editor, event: Event, columns: Size) -> Bool {
  match event {
    :key(:enter, :plain) => editor.handle_event(:paste("\n"))
    :key(:tab, :plain) => editor.handle_event(:key(:char(' '), :plain))
    :key(:up, :plain) => editor.move_by_row(false, columns)
    :key(:down, :plain) => editor.move_by_row(true, columns)
    :paste(text) => editor.handle_event(:paste(typing.clean(text)))
    else => editor.handle_event(event)
  }
}

pub fn App.toggle_case(edit self) {
  @set_tolerance(Tolerance { ..@job.tolerance, ignores_case: not @job.tolerance.ignores_case })
}

pub fn App.cycle_spacing(edit self) {
  spacing = Spacing.all[(Int(@job.tolerance.spacing) + 1) % Spacing.all.size]
  @set_tolerance(Tolerance { ..@job.tolerance, spacing })
}

fn App.set_tolerance(edit self, tolerance: Tolerance) {
  var next = @job_with_draft()
  next.set_tolerance(tolerance)
  _ = @adopt(next)
}

// The typist says that she has come to the end of what she's typing.
pub fn App.end_draft(edit self) {
  if @job.stage is :first_typing and not typing.is_blank(@editor.text()) {
    @go_to(:asking(:hand_over))
  }
}

pub fn App.keep_typing(edit self) { @go_to(:typing) }

pub fn App.confirm(edit self, question: Question) {
  match question {
    :hand_over => @hand_over()
  }
}

fn App.hand_over(edit self) {
  var next = @job_with_draft()
  next.hand_over()
  if @adopt(next) { @clear_editor() }
  @go_to(:typing)
}

// This makes a new editor, so that its undo can't bring the old text back.
fn App.clear_editor(edit self) {
  @editor = Editor.new([])
  @hints = []
}

// Returns false if there's typing that couldn't be saved.
pub fn App.save_draft(edit self) -> Bool {
  @editor.text() == @job.draft or @adopt(@job_with_draft())
}

fn App.job_with_draft(self) -> Job {
  var next = copy @job
  next.set_draft(@editor.text())
  next
}

// Makes `next` the job, but only once it's on the disk.
fn App.adopt(edit self, take next: Job) -> Bool {
  @save_failure = match Store.save(next) {
    :saved => none
    :failed(reason) => reason
    :timed_out | :canceled | :malformed => "the save was interrupted"
  }

  if @save_failure is not none { return false }
  @job = next
  true
}
