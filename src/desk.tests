// Helpers that run the view with no terminal and no disk.
import time
import extra/term_ui as ui
import extra/tui { Frame, Run }
import ./app { App }
import ./job { Change, Job }
import ./paragraph { Paragraph }
import ./record
import ./store { Store }
import ./view

pub const up = "\x1b[A"
pub const down = "\x1b[B"
pub const left = "\x1b[D"
pub const right = "\x1b[C"
pub const home = "\x1b[H"
pub const end = "\x1b[F"
pub const page_up = "\x1b[5~"
pub const page_down = "\x1b[6~"
pub const tab = "\t"
pub const escape = "\x1b"
pub const ctrl_r = "\x12"
pub const ctrl_u = "\x15"
pub const enter = "\r"
pub const ctrl_d = "\x04"
pub const f2 = "\x1bOQ"
pub const f3 = "\x1b[13~"
pub const f4 = "\x1bOS"
pub const f5 = "\x1b[15~"

// The keys that choose a row of a disagreement's menu.
pub const take_his = down + enter
pub const take_hers = down + down + enter
pub const neither = up + up + enter
pub const cannot_tell = up + enter

// The keys that answer a question with something other than "Keep typing".
pub const go_ahead = down + enter
pub const commit_alone = down + down + enter

// The keys that open a checker's menu for a line, and choose one of its rows.
pub const correct = enter + down + enter
pub const strike_out = enter + down + down + enter
pub const query = enter + up + up + enter
pub const restore = enter + up + enter

pub shared type FakeStore { pub saved: Job? = none, pub is_full: Bool = false }

pub FakeStore is Store {
  fn save(edit self, job: Job, _last: Job) -> Store.save {
    if @is_full { return :failed("the disk is full") }
    @saved = job
    :saved
  }
}

// A typist's app and her terminal.
pub data Desk { app: App, session: ui.Session }

pub fn Desk.new(take job: Job) -> Desk {
  Desk { app: App.new(job), session: ui.Session.new((80, 24)) }
}

pub fn Desk.checking(take job: Job) -> Desk {
  Desk { app: App.for_checker(job, "QC1"), session: ui.Session.new((80, 24)) }
}

// Types the keys, and returns what's then on the screen.
pub fn Desk.press(edit self, keys: Str) -> Text { @frame_after(keys).text() }

// The same, with the styles and the cursor.
pub fn Desk.look_after(edit self, keys: Str) -> (List<List<Run>>, (Int, Int)?) {
  frame = @frame_after(keys)
  (frame.runs(), frame.cursor)
}

fn Desk.frame_after(edit self, keys: Str) -> Frame {
  @session.send_keys(keys)
  @session.render((edit provider) => with ui.View = edit provider { view.show(edit @app, "trip") })
}

pub fn Desk.wait(edit self, time: Duration) -> Text {
  @session.advance(time)
  @press("")
}

// Presses the keys, and then commits her paragraph. In each typing, " / " separates lines.
pub fn committed(first: Str, keys: Str, second: Str) -> Desk {
  var desk = Desk.new(handed_over(first.replace(" / ", "\n")))
  _ = desk.press(keys + second.replace(" / ", enter) + ctrl_d)
  expect desk.app.job.paragraphs.size == 1
  desk
}

// Presses the keys, and returns the verified text, in which " / " separates lines.
pub fn Desk.text_after(edit self, keys: Str) -> Text {
  _ = @press(keys)
  @app.job.report().text.trim().replace("\n", " / ")
}

// The paragraph that she last committed.
pub fn Desk.paragraph(self) -> Paragraph {
  @app.job.paragraphs.last() else panic("she has committed one")
}

// Returns a job that's ready for the second typist.
pub fn handed_over(first: Str) -> Job {
  var job = Job.new()
  job.set_draft(first)
  job.hand_over()
  job
}

// Commits every paragraph of the text.
pub fn commit(edit job: Job, second: Str) {
  job.set_draft(second)
  while job.draft != "" { job.commit() }
}

// Returns his reading and hers, for each stop of the paragraph.
pub fn stops(done: Paragraph) -> List<(Text, Text)> {
  done.pieces.filter(piece => piece.status is not :agreed).map(piece => (piece.first, piece.second))
}

// Returns a finished job in which she has left every disagreement uncertain.
pub fn finished(first: Str, second: Str) -> Job {
  var job = handed_over(first)
  commit(edit job, second)
  job.finish()
  while job.first_open() is some(place) { job.settle(place, :uncertain("")) }
  job
}

pub const two_hauls = """
  Haul 1 depth 54 fm
  cod 120 kg kept
  hake 85 kg kept

  No birds seen

  Haul 2 depth 61 fm
  cod 98 kg kept
  hake 12 kg kept

  """

// Its line 8 is "cod [?1] kg kept".
pub fn two_hauls_job() -> Job { finished(two_hauls, two_hauls.replace("98", "93")) }

pub fn five_past_two() -> Moment { time.parse("2027-01-09T14:05:59Z") else panic("it's a time") }

// Makes a change as the checker QC1.
pub fn make(edit job: Job, change: Change, reason: Str = "see paper") {
  job.make(change, "QC1", reason, five_past_two())
}

// Each entry of the record in a few words, as in "corrected line 3: hake 85 > hake 35".
pub fn entries(job: Job) -> List<Text> {
  record.listing(job.record()).lines().chunks(4).map(rows => {
    heading = rows[0].cut_text("QC1 ").1 else panic("QC1 makes every change")
    "{heading}: {rows[1][10..]} > {rows[2][10..]}"
  })
}
