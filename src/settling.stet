// The screen on which one disagreement is settled against the paper.
import extra/term_ui as ui
import extra/tui { Run, Style }
import ./app { App }
import ./compare
import ./job { Job, Place }
import ./paragraph { Piece }
import ./readings
import ./widgets { key_bar, menu }

pub fn show(edit app: App, place: Place) {
  piece = copy app.job.piece(place)
  ui.panel("Paragraph {place.paragraph + 1}", height: :fill, () => {
    ui.canvas(
      (edit frame) => readings.draw_around(
        edit frame,
        app.job.paragraphs[place.paragraph],
        place.piece,
      )
    )
  })

  ui.panel("{position(app.job, place)}: {description(piece)}", () => {
    both_readings(place, piece)
    ui.separator()
    rulings(edit app, place, piece)
  })

  key_bar([("↑↓", "choose"), ("Enter", "settle"), ("Ctrl-Q", "quit")])
}

fn position(job: Job, place: Place) -> Text {
  pieces = job.paragraphs[place.paragraph].pieces
  number = pieces[..place.piece + 1].count(piece => piece.status is not :agreed)
  "Disagreement {number} of {pieces.count(piece => piece.status is not :agreed)}"
}

fn description(piece: Piece) -> Str {
  match piece.kind {
    :skipped_line => "did the second typist skip this line?"
    :extra_line => "did the first typist skip this line?"
    :first_repeat => "did the first typist repeat this line?"
    :second_repeat => "did the second typist repeat this line?"
    :words if paragraph.has_doubt(piece.first + piece.second) => "marked as hard to read"
    :words if figures(piece.first) != figures(piece.second) => "the numbers differ"
    :words => "the typings differ"
  }
}

// The words of a reading that have a digit in them, cut down to their figures.
fn figures(reading: Str) -> List<List<Char>> {
  numbered = reading.words().filter(word => word.bytes.any(byte => byte.is_digit()))
  numbered.map(word => word.chars.filter(compare.is_figure))
}

// Long readings scroll, so that the menu below them is always on the screen.
fn both_readings(place: Place, piece: Piece) {
  (first, second) = readings.side_by_side(piece.first, piece.second)
  ui.scroll(
    "readings {place.paragraph} {place.piece}",
    takes_focus: false,
    height: :at_most(8),
    () => {
      reading(" First typing ", first)
      reading(" Second typing", second)
    },
  )
}

fn reading(title: Str, take runs: List<Run>) {
  ui.row(gap: 2, () => {
    ui.label(title, style: Style { bold: true }, width: :fixed(14))
    ui.styled_text(runs, width: :fill)
  })
}

fn rulings(edit app: App, place: Place, piece: Piece) {
  first = "The first typing is right{effect(piece.first, piece.second)}"
  second = "The second typing is right{effect(piece.second, piece.first)}"
  match menu([first, second], edit app.choice) {
    none => {}
    some(0) => app.settle(place, :first)
    some(_) => app.settle(place, :second)
  }
}

fn effect(chosen: Str, other: Str) -> Str {
  if chosen.is_empty() {
    ": leave it out"
  } else if other.is_empty() {
    ": it's on the paper"
  } else {
    ""
  }
}
