// One set of notes on its way from paper to verified text. This is all that's saved.
import json { Json }

pub type Job {
  // What the current typist has typed and not yet committed.
  pub readonly draft: Text = "",
}

pub Job is Json { is_saved = true }

pub fn Job.new() -> Job { Job {} }

pub fn Job.set_draft(edit self, text: Str) { @draft = text }
