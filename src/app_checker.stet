// What a checker can do to a finished job.
part of app

// `text` is the job's, as it was last saved.
pub data Checker { name: Phrase, text: Frozen<Amended> }

pub fn App.for_checker(take job: Job, name: Phrase) -> App {
  require job.is_complete()

  var app = App.new(job)
  app.checker = Checker { name, text: Frozen.of(app.job.amended()) }
  app.resume()
  app
}

// Moves to the next line that has a numbered mark, and from the last one to the first.
pub fn App.next_mark(edit self, lines: [Line]) {
  below = lines[min(@line + 1, lines.size)..].find_where(Line.has_mark).map(at => @line + 1 + at)
  @line = below else lines.find_where(Line.has_mark) else @line
}
