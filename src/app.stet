// The state of the interface, and what a typist can do to it.
import extra/tui { Editor, Event }
import ./job { Job }
import ./store { Store }
import ./typing

pub type App {
  // This is always the job as it was last saved. Only the editor is ever ahead of the disk.
  pub readonly job: Job,
  pub readonly editor: Editor,
  // Why the last save failed, until one succeeds.
  pub readonly save_failure: Text? = none,
}

pub fn App.new(take job: Job) -> App { App { editor: Editor.with_text(job.draft, []), job } }

// Applies a key or a paste to the draft, which is shown `columns` wide. Returns false for an event
// that means nothing to an editor.
pub fn App.edit_draft(edit self, event: Event, columns: Size) -> Bool {
  edit_text(edit @editor, event, columns)
}

fn edit_text(edit editor: Editor, event: Event, columns: Size) -> Bool {
  match event {
    :key(:enter, :plain) => editor.handle_event(:paste("\n"))
    :key(:tab, :plain) => editor.handle_event(:key(:char(' '), :plain))
    :key(:up, :plain) => editor.move_by_row(false, columns)
    :key(:down, :plain) => editor.move_by_row(true, columns)
    :paste(text) => editor.handle_event(:paste(typing.clean(text)))
    else => editor.handle_event(event)
  }
}

// Returns false if there's typing that couldn't be saved.
pub fn App.save_draft(edit self) -> Bool {
  @editor.text() == @job.draft or @adopt(@job_with_draft())
}

fn App.job_with_draft(self) -> Job {
  var next = copy @job
  next.set_draft(@editor.text())
  next
}

// Makes `next` the job, but only once it's on the disk.
fn App.adopt(edit self, take next: Job) -> Bool {
  @save_failure = match Store.save(next) {
    :saved => none
    :failed(reason) => reason
    :timed_out | :canceled | :malformed => "the save was interrupted"
  }

  if @save_failure is not none { return false }
  @job = next
  true
}
