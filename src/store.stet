// Keeps a job in a folder of its own.
import io
import json
import ./job { Job }

pub port Store {
  save(job: Job) keeps within forever -> saved | failed(Text)
}

pub data JobFolder { path: Path }

// Returns none if no job has been saved here.
pub fn JobFolder.load(self) -> Job? {
  saved = io.read("{@path}/job.json") catch io.Error { reason: :missing, .. } { return none }
  json.decode_saved<Job>(saved)
}

pub JobFolder is Store {
  fn save(self, job: Job) -> Store.save {
    claim if result is :saved {
      any io.save(_, contents, _) returned _ { contents == json.encode(job).bytes }
    }

    io.save("{@path}/job.json", json.encode(job)) catch e { return :failed("{e.unquoted()}") }
    :saved
  }
}
