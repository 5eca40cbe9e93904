// Keeps a job in a folder of its own.
import io
import json
import ./job { Job }

pub port Store {
  save(job: Job) keeps within forever -> saved | failed(Text)
}

pub data JobFolder { path: Path }

// Returns none if no job has been saved here.
pub fn JobFolder.load(self) -> Job? {
  saved = io.read("{@path}/job.json") catch io.Error { reason: :missing, .. } { return none }
  json.decode_saved<Job>(saved)
}

pub JobFolder is Store {
  fn save(self, job: Job) -> Store.save {
    claim if result is :saved {
      any io.save(_, contents, _) returned _ { contents == json.encode(job).bytes }
    }

    contents = json.encode(job)
    {
      if job.record().is_empty() {
        io.save("{@path}/job.json", contents)
      } else {
        @save_or_undo(contents)
      }
    } catch e {
      return :failed("{e.unquoted()}")
    }

    :saved
  }
}

// A save can fail after the new file is in place, when its folder is synced. The reports would then
// have a change that the checker was told wasn't made, and her next one would erase its entry. The
// old file is copied first, since a disk that has begun to fail may manage no more than a rename.
fn JobFolder.save_or_undo(self, contents: Str) {
  file: Path = "{@path}/job.json"
  spare: Path = "{@path}/job.json.old"
  io.remove(spare, durable: false)  // A crash may have left one that's someone else's.
  io.copy_file(file, spare)
  io.save(file, contents) catch e {
    may_be_in_place = (io.read_text(file) == contents) catch _ { true }
    if may_be_in_place {
      io.rename(spare, file, durable: false)
      io.sync_parent(file)
    }

    fail e
  }

  io.remove(spare, durable: false) catch _ {}  // The change is saved, whether or not this works.
}
