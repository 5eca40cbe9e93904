// Keeps a job in a folder of its own.
import file_changes { Snapshot }
import io
import json
import ./job { Job }

pub port Store {
  // `last` is the job as this editor last read or saved it. No other is ever saved over.
  save(job: Job, last: Job) keeps within forever -> saved | failed(Text)
}

pub data JobFolder { path: Path }

fn JobFolder.file(self) -> Path { "{@path}/job.json" }

// It's removed at every save, so it has a name that nobody would give a backup.
fn JobFolder.spare(self) -> Path { "{@path}/job.json.during-save" }

// Returns none if no job has been saved here.
pub fn JobFolder.load(self) -> Job? {
  saved = io.read(@file()) catch io.Error { reason: :missing, .. } { return none }
  json.decode_saved<Job>(saved)
}

const has_changed = "the job has changed on the disk. Quit, and open it again."

pub JobFolder is Store {
  fn save(self, job: Job, last: Job) -> Store.save {
    claim if result is :saved {
      any Snapshot.replace_if_unchanged(_, _, contents, _) returned _ {
        contents == json.encode(job).bytes
      }
    }

    // The folder's lock can't see to this, since it goes with the folder if that's moved away.
    claim before Snapshot.replace_if_unchanged(seen, _, _, _) { is_copy_of(seen, last) }

    // A signal mustn't stop a save between putting the file in place and taking it back.
    as_cleanup(() => {
      seen = file_changes.snapshot(@file()) catch e { return :failed("{e.unquoted()}") }
      if not is_copy_of(seen, last) { return :failed(has_changed) }

      outcome: Store.save = {
        if seen.bytes is not none { @make_spare(last, job) }
        @replace_or_undo(seen, json.encode(job))
      } catch e {
        :failed("{e.unquoted()}")
      }

      io.remove(@spare(), durable: false) catch _ {}  // The outcome is the same if this fails.
      outcome
    })
  }
}

// An earlier build may have spelled the same job another way. A new job has no file yet.
fn is_copy_of(file: Snapshot, job: Job) -> Bool {
  saved = file.bytes else return job == Job.new()
  saved == json.encode(job).bytes or ((json.decode_saved<Job>(saved) == job) catch _ { false })
}

// The old file is copied first, since a disk that has begun to fail may manage no more than a
// rename.
fn JobFolder.make_spare(self, last: Job, next: Job) {
  io.remove(@spare(), durable: false)  // A crash may have left one that's someone else's.
  io.copy_file(@file(), @spare())      // This gives it the job's permissions.

  // A crash may leave this one too, so it mustn't show a typing that has been handed over.
  is_hand_over = last.stage is :first_typing and next.stage is not :first_typing
  if is_hand_over { io.save(@spare(), with_draft_unreadable(last)) }
}

// Returns JSON that reads back as the same job, with each character of the draft as its number.
fn with_draft_unreadable(job: Job) -> Text {
  escaped = job.draft.chars
    .map(char => if Int(char) <= 0xffff { "\\u{Int(char).hex(4)}" } else { "{char}" })
    .join("")
  json.encode(job).replace("\"draft\":{json.encode(job.draft)}", "\"draft\":\"{escaped}\"")
}

// A save can fail after the new file is in place, when its folder is synced. The reports would then
// have a change that she was told wasn't made.
fn JobFolder.replace_or_undo(self, seen: Snapshot, contents: Str) -> Store.save {
  seen.replace_if_unchanged(@file(), contents) catch e {
    if e.reason is :changed { return :failed(has_changed) }

    may_be_in_place = (io.read_text(@file()) == contents) catch _ { true }
    if may_be_in_place {
      @put_back(seen) catch _ {
        return :failed("{e.unquoted()}. The job may have it all the same.")
      }
    }

    return :failed("{e.unquoted()}")
  }

  :saved
}

fn JobFolder.put_back(self, seen: Snapshot) {
  if seen.bytes is none {
    io.remove(@file(), durable: false)
  } else {
    io.rename(@spare(), @file(), durable: false)
  }

  io.sync_parent(@file()) catch _ {}  // It has been taken back, unless the power goes too.
}
