// What a checker can do to a finished job.
part of app

// `text` is the job's, as it was last saved.
pub data Checker { name: Phrase, text: Frozen<Amended> }

// How far she has got with a change. `explaining` is the reason, which comes last.
pub type CheckStep = reading | choosing | correcting | explaining(Change, Effect)

pub fn App.for_checker(take job: Job, name: Phrase) -> App {
  require job.is_complete()

  var app = App.new(job)
  app.checker = Checker { name, text: Frozen.of(app.job.amended()) }
  app.resume()
  app
}

// Moves to the next line that has a numbered mark, and from the last one to the first.
pub fn App.next_mark(edit self, lines: [Line]) {
  below = lines[min(@line + 1, lines.size)..].find_where(Line.has_mark).map(at => @line + 1 + at)
  @line = below else lines.find_where(Line.has_mark) else @line
}

// A line with a typists' mark can't be amended, so its disagreement is opened instead.
pub fn App.open_line(edit self) {
  require @checker is not none

  @go_to(
    if @job.first_mark_on(@line) is some(place) { :settling(place) } else { :checking(:choosing) }
  )
}

// A correction starts from the line's latest wording.
pub fn App.begin_correcting(edit self, line: Line) {
  require @checker is not none

  wording = amending.latest_wording(line)
  @refusal = amending.refusal(line, :correct(wording))
  if @refusal is not none { return }

  @reply = Editor.with_text(wording, [])
  @go_to(:checking(:correcting))
}

pub fn App.request(edit self, request: Request) {
  require @checker is not none

  @ask_reason(:amend(@line, request))
}

// If the change is refused, she stays where she is, with what she has typed.
fn App.ask_reason(edit self, change: Change) {
  effect = @job.preview(change) catch refusal {
    @refusal = refusal
    return
  }

  @reply = Editor.new([])
  @go_to(:checking(:explaining(change, effect)))
}

// Makes the change, with the reason that she has typed.
pub fn App.send_reason(edit self, change: Change, effect: Effect) {
  name = copy (@checker else panic("only a checker is asked for a reason")).name
  var next = copy @job

  // allow(slow-guard): it's one pass over the job, which is about to be saved anyway.
  next.make(change, name, @reply.text(), Clock.now()) catch refusal {
    @refusal = refusal
    return
  }

  if not @adopt(next) { return }
  text = @job.amended()

  // A ruling may be far from the line that she was on, and may add or remove lines above it.
  if change is :rule(_, _) {
    @line = text.lines.find_last_where(line => line.number <= effect.line) else 0
  }

  @checker = Checker { name, text: Frozen.of(text) }
  @resume()
}
