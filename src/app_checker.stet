// What a checker can do to a finished job.
part of app

pub data Checker {
  name: Phrase,
  // This is the job's, as it was last saved.
  text: Frozen<Amended>,
  // The position of the line that she's on.
  line: Size = 0,
  // Why her last key was refused.
  refusal: Refusal? = none,
}

// How far she has got with a change. `explaining` is the reason, which comes last.
pub type CheckStep = reading | choosing | correcting | explaining(Change, Effect)

pub fn App.for_checker(take job: Job, name: Phrase) -> App {
  require job.is_complete()

  var app = App.new(job)
  app.checker = Checker { name, text: Frozen.of(app.job.amended()) }
  app.resume()
  app
}

// Only a checker's screens lead here.
fn App.own_checker(self) -> read Checker { @checker else panic("a typist isn't checking") }

pub fn App.move_to(edit self, line: Size) {
  if edit @checker is some(checker) { checker.line = line }
}

// Says why her key was refused, or with none, stops saying so.
pub fn App.set_refusal(edit self, refusal: Refusal?) {
  if edit @checker is some(checker) { checker.refusal = refusal }
}

// Moves to the next line that has a numbered mark, and from the last one to the first.
pub fn App.next_mark(edit self, lines: [Line]) {
  line = @own_checker().line
  below = lines[min(line + 1, lines.size)..].find_where(Line.has_mark).map(at => line + 1 + at)
  @move_to(below else lines.find_where(Line.has_mark) else line)
}

// A line with a typists' mark can't be amended, so its disagreement is opened instead.
pub fn App.open_line(edit self) {
  require @checker is not none

  marked = @job.first_mark_on(@own_checker().line)
  @go_to(if marked is some(place) { :settling(place) } else { :checking(:choosing) })
}

// A correction starts from the line's latest wording.
pub fn App.begin_correcting(edit self, line: Line) {
  require @checker is not none

  wording = amending.latest_wording(line)
  if amending.refusal(line, :correct(wording)) is some(refusal) { return @set_refusal(refusal) }

  @reply = Editor.with_text(wording, [])
  @go_to(:checking(:correcting))
}

pub fn App.request(edit self, request: Request) {
  require @checker is not none

  @ask_reason(:amend(@own_checker().line, request))
}

// If the change is refused, she stays where she is, with what she has typed.
fn App.ask_reason(edit self, change: Change) {
  effect = @job.preview(change) catch refusal { return @set_refusal(refusal) }

  @reply = Editor.new([])
  @go_to(:checking(:explaining(change, effect)))
}

// Makes the change, with the reason that she has typed.
pub fn App.send_reason(edit self, change: Change, effect: Effect) {
  var checker = copy @own_checker(), next = copy @job

  // allow(slow-guard): it's one pass over the job, which is about to be saved anyway.
  next.make(change, checker.name, @reply.text(), Clock.now()) catch refusal {
    return @set_refusal(refusal)
  }

  if not @adopt(next) { return }
  checker.text = Frozen.of(@job.amended())

  // A ruling may be far from the line that she was on, and may add or remove lines above it.
  if change is :rule(_, _) {
    checker.line = checker.text.lines.find_last_where(line => line.number <= effect.line) else 0
  }

  @checker = checker
  @resume()
}
