// The screen on which one disagreement is settled against the paper.
import extra/term_ui as ui
import extra/tui { Run, Style }
import ./app { App, Reply }
import ./compare
import ./doubt { has_doubt }
import ./job { Job, Place }
import ./paragraph { Piece }
import ./readings
import ./sheet
import ./widgets { key_bar, menu }

pub fn show(edit app: App, place: Place, reply: Reply?) {
  piece = copy app.job.piece(place)
  ui.panel("Paragraph {place.paragraph + 1}", height: :fill, () => {
    ui.canvas(
      (edit frame) => readings.draw_around(
        edit frame,
        app.job.paragraphs[place.paragraph],
        place.piece,
      )
    )
  })

  ui.panel("{position(app.job, place)}: {description(piece)}", () => {
    both_readings(place, piece)
    ui.separator()
    if reply is some(kind) {
      reply_input(edit app, place, kind)
    } else {
      rulings(edit app, place, piece)
    }
  })

  if reply is none {
    navigation(edit app, place)
  } else {
    key_bar([("Enter", "settle"), ("Esc", "back")])
  }
}

fn navigation(edit app: App, place: Place) {
  var keys: List<(Str, Str)> = [
    ("↑↓", "choose"),
    ("Enter", "settle"),
    ("←→", "other disagreements"),
  ]
  if app.job.first_open() is none { keys.push(("Esc", "back")) }
  key_bar(keys + [("Ctrl-Q", "quit")])
  if ui.is_pressed(:left) { app.step(place, -1) }
  if ui.is_pressed(:right) { app.step(place, 1) }
  if ui.is_pressed(:escape) { app.resume() }
}

fn position(job: Job, place: Place) -> Text {
  pieces = job.paragraphs[place.paragraph].pieces
  number = pieces[..place.piece + 1].count(piece => piece.status is not :agreed)
  "Disagreement {number} of {pieces.count(piece => piece.status is not :agreed)}"
}

fn description(piece: Piece) -> Str {
  match piece.kind {
    :skipped_line => "did the second typist skip this line?"
    :extra_line => "did the first typist skip this line?"
    :first_repeat => "did the first typist repeat this line?"
    :second_repeat => "did the second typist repeat this line?"
    :words if has_doubt(piece.first + piece.second) => "marked as hard to read"
    :words if figures(piece.first) != figures(piece.second) => "the numbers differ"
    :words => "the typings differ"
  }
}

// The words of a reading that have a digit in them, cut down to their figures.
fn figures(reading: Str) -> List<List<Char>> {
  numbered = reading.words().filter(word => word.bytes.any(byte => byte.is_digit()))
  numbered.map(word => word.chars.filter(compare.is_figure))
}

// Long readings scroll, so that the menu below them is always on the screen.
fn both_readings(place: Place, piece: Piece) {
  (first, second) = readings.side_by_side(piece.first, piece.second)
  ui.scroll(
    "readings {place.paragraph} {place.piece}",
    takes_focus: false,
    height: :at_most(8),
    () => {
      reading(" First typing ", first)
      reading(" Second typing", second)
    },
  )
}

fn reading(title: Str, take runs: List<Run>) {
  ui.row(gap: 2, () => {
    ui.label(title, style: Style { bold: true }, width: :fixed(14))
    ui.styled_text(runs, width: :fill)
  })
}

type Choice = first | second | neither | cannot_tell

fn rulings(edit app: App, place: Place, piece: Piece) {
  rows = Choice.all.map(choice => label(choice, piece))
  row = menu(rows, edit app.choice) else return
  match Choice.all[row] {
    :first => app.choose(place, :first)
    :second => app.choose(place, :second)
    :neither => app.begin_correction(place)
    :cannot_tell => app.begin_note(place)
  }
}

// A row of the menu. The ruling that stands has a tick.
fn label(choice: Choice, piece: Piece) -> Text {
  match (choice, piece.status) {
    (:first, status) =>
      "The first typing is right{effect(piece.first, piece.second)}{tick(status is :ruled(:first))}"
    (:second, status) => "The second typing is right{effect(piece.second, piece.first)}{tick(status is :ruled(:second))}"
    (:neither, :ruled(:written(text))) => "Neither ✓ {text.replace("\n", "↵")}"
    (:neither, _) => "Neither: type what the paper says"
    (:cannot_tell, :ruled(:uncertain(note))) => "Can't tell ✓ {note}"
    (:cannot_tell, _) => "Can't tell: list it as uncertain"
  }
}

fn tick(stands: Bool) -> Str {
  if stands { " ✓" } else { "" }
}

fn effect(chosen: Str, other: Str) -> Str {
  if chosen.is_empty() {
    ": leave it out"
  } else if other.is_empty() {
    ": it's on the paper"
  } else {
    ""
  }
}

fn reply_input(edit app: App, place: Place, reply: Reply) {
  ui.label(match reply {
    :correction => " What does the paper say? Ctrl-J starts a new line."
    :note => " A note for the list of uncertain readings, if you have one:"
  })

  if ui.is_pressed(:enter) { app.send_reply(place, reply) }
  if ui.is_pressed(:escape) { app.cancel_reply(place) }
  reply_sheet(edit app, 3)
}

pub fn reply_sheet(edit app: App, rows: Size) {
  ui.column(height: :fixed(rows), () => ui.with_size((columns, _) => {
    ui.on_event(event => app.edit_reply(event, sheet.text_columns(columns)))
    ui.canvas((edit frame) => sheet.draw(edit frame, app.reply))
  }))
}
