// twice COMMAND JOB
//
// Copies handwritten notes by having two people type them. JOB is the folder that holds their work.
import cli
import io
import json
import screen_io { ScreenIo }
import terminal
import extra/term_ui as ui
import ./app { App }
import ./job { Job }
import ./record
import ./store { JobFolder, Store }
import ./veiled { Veiled }
import ./view

// Nothing reads the hidden typing, except to save or load it, or to do one of these five things.
claim never uses Veiled.text except [
  Job.hints,
  Job.caution,
  Job.has_hidden_text,
  Job.commit,
  Job.finish,
  JobFolder.save,
  JobFolder.load,
]

// The screens can't ask a job for any of those themselves. These methods of App have claims on what
// they do with the answers.
claim never uses Job.hints except [App.refresh_hints, App.end_draft]
claim never uses Job.caution except [App.end_draft]
claim never uses Job.has_hidden_text except [App.end_draft, Job.finish]
claim never uses Job.commit except [App.end_draft, App.confirm]
claim never uses Job.finish except [App.confirm]

// Copies handwritten notes by having two people type them, and comparing the two.
data Options { command: Command }

type Command =
  | first(job: cli.File)              // start or resume the first typing
  | second(job: cli.File)             // type it again, and settle the disagreements
  | check(job: cli.File, name: Text)  // amend the finished text, on the record
  | text(job: cli.File)               // print the verified text
  | uncertain(job: cli.File)          // print the readings that remain uncertain
  | changes(job: cli.File)            // print the record of what checkers have changed

Options is cli.Cli { command as "COMMAND" }

// How long the program has to finish after a signal such as SIGTERM.
const time_to_stop = 5s

type Failure { message: LogLine }

fn load(folder: JobFolder) -> Job? {
  folder.load() catch e {
    fail match e {
      io.Error(problem) => Failure { message: "can't read the job: {problem}" }
      json.Error(problem) => Failure { message: "the job's file is damaged: {problem}" }
    }
  }
}

fn load_existing(folder: JobFolder) -> Job {
  load(folder) else fail Failure { message: "there's no job in that folder" }
}

// Keeps a second editor out of the job. Once either had saved, the other's saves would be refused.
fn lock(folder: JobFolder) -> io.Lock {
  io.lock("{folder.path}/", 0s) catch e {
    if e.reason is :busy { fail Failure { message: "someone else has this job open" } }
    fail Failure { message: "can't open the job: {e}" }
  }
}

fn type_first(folder: JobFolder) -> u8 {
  io.make_folders(folder.path) catch e { fail Failure { message: "can't start the job: {e}" } }
  _lock = lock(folder)
  job = load(folder) else Job.new()
  if job.stage is not :first_typing {
    fail Failure { message: "the first typing has been handed over, and is hidden now" }
  }

  run_editor(folder, App.new(job))
}

fn type_second(folder: JobFolder) -> u8 {
  _lock = lock(folder)
  job = load_existing(folder)
  if job.stage is :first_typing {
    fail Failure { message: "the first typing hasn't been handed over yet" }
  }

  if not job.record().is_empty() {
    fail Failure {
      message: "a checker has changed this job, so open it with: twice check JOB NAME",
    }
  }

  run_editor(folder, App.new(job))
}

fn check_text(folder: JobFolder, typed_name: Str) -> u8 {
  name = record.phrase(typed_name)
    else fail Failure { message: "the checker's name can't be blank" }
  _lock = lock(folder)
  job = load_existing(folder)
  if not job.is_complete() {
    fail Failure { message: "this job isn't finished, so it can't be checked" }
  }

  run_editor(folder, App.for_checker(job, name))
}

// Takes over the terminal until the typist leaves, and then saves the draft, however she left.
fn run_editor(folder: JobFolder, take app: App) -> u8 {
  is_first_typist = app.job.stage is :first_typing
  name = "{folder.path.display()}"
  (ending, received) = terminal.full_screen(time_to_stop, screen => with ScreenIo = screen.io() {
    ui.run(edit app, ui.Options { uses_mouse: false }, (edit draft, edit provider) => {
      with ui.View = edit provider, Store = folder { view.show(edit draft, name) }
    })
  }) catch e {
    fail Failure { message: "can't use the terminal: {e}" }
  }

  // This takes effect when main returns.
  if received is some(signal) { Signals.exit_with_signal(signal) }

  is_saved = with Store = folder { app.save_draft() }
  if not is_saved {
    Console.print(app.editor.text())
    fail Failure { message: "can't save your typing, so it's printed above" }
  }

  if is_first_typist and app.job.stage is not :first_typing {
    Console.print("Handed over. The second typist runs: twice second {name}")
  }

  if app.job.is_complete() {
    Console.print("Finished. For the results, run:\n  twice text {name}\n  twice uncertain {name}")
    if app.checker is not none { Console.print("  twice changes {name}") }
  }

  match ending {
    :quit => 0
    :interrupted => 130  // as a shell reports Ctrl-C
  }
}

// Prints one of the reports. A job that's still under way has them too, of what's been committed.
fn print_report(folder: JobFolder, report: fn(Job) -> Text) -> u8 {
  job = load_existing(folder)
  io.write_stdout(report(job)) catch e { fail Failure { message: "the output was lost: {e}" } }

  if job.is_complete() {
    0
  } else {
    io.report(3, "twice: this job isn't finished, so that's only part of it")
  }
}

fn run(command: Command) -> u8 {
  // What's handed in is the verified text of the saved job, and exit code 0 means that it's all of
  // it.
  claim if succeeds and command is :text(_) {
    any load_existing(_) returned job {
      io.printed() == job.report().text.bytes and (result == 0) == job.is_complete()
    }
  }

  claim if succeeds and command is :uncertain(_) {
    any load_existing(_) returned job {
      io.printed() == job.report().uncertain_list().bytes and (result == 0) == job.is_complete()
    }
  }

  claim if succeeds and command is :changes(_) {
    any load_existing(_) returned job {
      io.printed() == record.listing(job.record()).bytes and (result == 0) == job.is_complete()
    }
  }

  match command {
    :first(job) => type_first(JobFolder { path: job.path() })
    :second(job) => type_second(JobFolder { path: job.path() })
    :check(job, name) => check_text(JobFolder { path: job.path() }, name)
    :text(job) => print_report(JobFolder { path: job.path() }, saved => saved.report().text)
    :uncertain(job) =>
      print_report(JobFolder { path: job.path() }, saved => saved.report().uncertain_list())
    :changes(job) =>
      print_report(JobFolder { path: job.path() }, saved => record.listing(saved.record()))
  }
}

fn main() -> u8 {
  options = cli.read<Options>("twice") catch e { return cli.report(e) }
  run(options.command) catch failure { io.report(1, "twice: {failure.message}") }
}
