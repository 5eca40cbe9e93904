// Keeps a job in a folder of its own.
import file_changes { Snapshot }
import io
import json
import ./job { Job }

pub port Store {
  // `last` is the job as this editor last read or saved it. No other is ever saved over.
  save(job: Job, last: Job) keeps within forever -> saved | failed(Text)
}

pub data JobFolder { path: Path }

// Returns none if no job has been saved here.
pub fn JobFolder.load(self) -> Job? {
  saved = io.read("{@path}/job.json") catch io.Error { reason: :missing, .. } { return none }
  json.decode_saved<Job>(saved)
}

const has_changed = "the job has changed on the disk. Quit, and open it again."

pub JobFolder is Store {
  fn save(self, job: Job, last: Job) -> Store.save {
    claim if result is :saved {
      any Snapshot.replace_if_unchanged(_, _, contents, _) returned _ {
        contents == json.encode(job).bytes
      }
    }

    // The folder's lock can't see to this, since it goes with the folder if that's moved away.
    claim before Snapshot.replace_if_unchanged(seen, _, _, _) { is_copy_of(seen, last) }

    contents = json.encode(job)
    {
      seen = file_changes.snapshot("{@path}/job.json")
      if not is_copy_of(seen, last) { return :failed(has_changed) }
      if job.record().is_empty() {
        seen.replace_if_unchanged("{@path}/job.json", contents)
      } else {
        @save_or_undo(seen, contents)
      }
    } catch e {
      return :failed(if e.reason is :changed { has_changed } else { "{e.unquoted()}" })
    }

    :saved
  }
}

// An earlier build may have spelled the same job another way. A new job has no file yet.
fn is_copy_of(file: Snapshot, job: Job) -> Bool {
  saved = file.bytes else return job == Job.new()
  saved == json.encode(job).bytes or ((json.decode_saved<Job>(saved) == job) catch _ { false })
}

// A save can fail after the new file is in place, when its folder is synced. The reports would then
// have a change that the checker was told wasn't made, and her next one would erase its entry. The
// old file is copied first, since a disk that has begun to fail may manage no more than a rename.
fn JobFolder.save_or_undo(self, seen: Snapshot, contents: Str) {
  file: Path = "{@path}/job.json"
  spare: Path = "{@path}/job.json.old"
  io.remove(spare, durable: false)  // A crash may have left one that's someone else's.
  io.copy_file(file, spare)
  seen.replace_if_unchanged(file, contents) catch e {
    may_be_in_place =
      e.reason is not :changed and ((io.read_text(file) == contents) catch _ { true })
    if may_be_in_place {
      io.rename(spare, file, durable: false)
      io.sync_parent(file)
    }

    fail e
  }

  io.remove(spare, durable: false) catch _ {}  // The change is saved, whether or not this works.
}
