import system { FakeDisk }
import ./compare
import ./desk { commit, finished, handed_over, make }

with Fs, Disk, FileInfo, FileControl = FakeDisk.new()

type Change = first_save | draft | hand_over | choice | commit | finish | ruling | amendment

const notes = "Two porpoises, 120 fm"

// Returns a job before and after the change.
fn jobs(change: Change) -> (Job, Job) {
  var last = match change {
    :first_save | :draft | :hand_over => Job.new()
    :choice | :commit | :finish => handed_over(notes)
    :ruling => finished(notes, notes.replace("120", "126"))
    :amendment => finished(notes, notes)
  }

  if change is :draft | :hand_over { last.set_draft(notes) }
  var next = copy last
  match change {
    :first_save | :hand_over => next = handed_over(notes)
    :draft => next.set_draft("{notes} deep")
    :choice => next.set_tolerance(compare.Tolerance { ignores_case: true })
    :commit => commit(edit next, notes)
    :finish => next.finish()
    :ruling => next.settle(next.disagreements()[0], :first)
    :amendment => make(edit next, :amend(0, :query))
  }

  (last, next)
}

fn folder_with(job: Job) -> JobFolder {
  io.make_folders("trip")
  if job != Job.new() { io.save("trip/job.json", json.encode(job)) }
  JobFolder { path: "trip" }
}

type Fault = one_call(Int) | syncs_after(Int)

// No save makes this many calls.
const max_calls = 90

test "whichever call of a save fails, the job is what the editor is told that it is" {
  (last, next) = jobs(each(Change.all))
  folder = folder_with(last)
  fault: Fault = if each(true, false) {
    :one_call(each(0..=max_calls))
  } else {
    :syncs_after(each(0..8))
  }

  match fault {
    :one_call(count) => Fs.failing_calls = [count]
    :syncs_after(count) => Fs.syncs_before_failure = count
  }

  is_saved = folder.save(next, last) is :saved
  if fault is :one_call(store.max_calls) { expect not Fs.failing_calls.is_empty() }
  (Fs.failing_calls, Fs.syncs_before_failure) = ([], none)
  expect (folder.load() else Job.new()) == if is_saved { next } else { last }
  if not is_saved { expect not io.exists("trip/job.json.during-save") }

  // She can try again once the disk works.
  expect is_saved or (folder.save(next, last) is :saved and folder.load() == next)
}

test "no crash leaves the first typing readable once it's handed over" {
  (last, next) = jobs(:hand_over)
  folder = folder_with(last)
  Disk.power_loss_after = each(0..30)
  _ = folder.save(next, last)
  Disk.restart(each(0..10))
  saved = folder.load()
  expect saved == last or saved == next
  if saved == next {
    expect not Fs.files.any((_, contents) => contents.contains("porpoises"))
  }
}

test "a spare that hides the draft reads back as the same job" (draft: Text) {
  var typed = Job.new()
  typed.set_draft(draft)
  expect json.decode_saved<Job>(with_draft_unreadable(typed)) == typed
}

test "a save leaves a backup alone, and nothing else behind" {
  (last, next) = jobs(each(Change.all))
  folder = folder_with(last)
  io.save("trip/job.json.old", "a backup")
  expect folder.save(next, last) is :saved
  expect io.list_names("trip") == ["job.json", "job.json.old"]
}

test "she's told if a failed save can't be taken back either" {
  (last, next) = jobs(:commit)
  folder = folder_with(last)
  Fs.failing_changes = [each(0..30)] + List.filled(9, 0)
  outcome = folder.save(next, last)
  Fs.failing_changes = []
  if outcome is :failed(reason) and folder.load() == next { expect reason.contains("may have it") }
}
