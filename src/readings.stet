// Turns committed text into styled runs.
import diff
import extra/tui { Frame, Run, Style }
import ./paragraph { Paragraph }
import ./sheet
import ./showing { on_one_line, visible }
import ./typing { closed_up }

const differing = Style { color: :yellow, bold: true, reverse: true }

// Returns the two readings, with the characters that differ picked out.
pub fn side_by_side(first: Str, second: Str) -> (List<Run>, List<Run>) {
  if first.is_empty() or second.is_empty() { return (alone(first), alone(second)) }

  his = closed_up(first).char_list()
  hers = closed_up(second).char_list()
  var first_runs = List<Run>(), second_runs = List<Run>()
  for change in diff.items(his, hers) {
    match change {
      :same(at, _) => {
        first_runs.push(Run { text: "{his[at]}" })
        second_runs.push(Run { text: "{his[at]}" })
      }
      :removed(at) => first_runs.push(Run { text: visible(his[at]), style: differing })
      :added(at) => second_runs.push(Run { text: visible(hers[at]), style: differing })
    }
  }

  (without_final_gap(first_runs), without_final_gap(second_runs))
}

fn alone(reading: Str) -> List<Run> {
  style = if reading.is_empty() { Style { dim: true, italic: true } } else { Style {} }
  [Run { text: on_one_line(reading, :kept), style }]
}

fn without_final_gap(take runs: List<Run>) -> List<Run> {
  while runs.last() is some(last) and last.text.is_blank() { _ = runs.pop() }
  runs
}

// A piece as it stands: verified, uncertain or still to settle.
fn piece_run(paragraph: Paragraph, at: Size) -> Run {
  piece = paragraph.pieces[at]
  if paragraph.verified(at) is some(text) {
    return Run {
      text,
      style: Style { color: if piece.status is :agreed { :usual } else { :green } },
    }
  }

  if piece.status is :open {
    return Run { text: piece.layout(), style: Style { color: :yellow } }
  }

  Run { text: paragraph.in_place(at, "[?]"), style: Style { color: :magenta } }
}

// A run for each piece. The only blank lines are those above her own paragraph.
fn piece_runs(paragraph: Paragraph) -> List<Run> {
  var runs = List.filled_by(paragraph.pieces.size, at => piece_run(paragraph, at))
  for at in paragraph.own_start()..runs.size {
    runs[at].text = paragraph.pieces[at].unbroken(runs[at].text)
  }

  runs
}

// Draws the paragraph, scrolled to one piece, which is marked even on a terminal with no styles.
pub fn draw_around(edit frame: Frame, paragraph: Paragraph, current: Size) {
  piece = paragraph.pieces[current]
  var marked = paragraph.in_place(current, "»{piece.layout().trim()}«")
  if current >= paragraph.own_start() { marked = piece.unbroken(marked) }
  gap_start = marked.trim_end().size
  var runs = piece_runs(paragraph)
  runs[current] = Run { text: marked[..gap_start], style: differing }
  runs.insert(current + 1, Run { text: marked[gap_start..] })

  rows = wrapped(runs, frame.columns)
  focus = rows.find_where(row => row.any(run => run.style == differing)) else 0
  _ = sheet.draw_around(edit frame, rows, focus)
}

// Draws the end of the paragraph, so that the typist can find her place on the paper.
pub fn draw_end(edit frame: Frame, paragraph: Paragraph) {
  rows = wrapped(piece_runs(paragraph), frame.columns)
  _ = sheet.draw_around(edit frame, rows, rows.size)
}

fn wrapped(runs: [Run], columns: Size) -> List<List<Run>> {
  var rows = tui.wrap(runs, max(columns - 2, 1))
  while rows.last() is some(last) and last.all(run => run.text.is_blank()) { _ = rows.pop() }
  for edit row in rows {
    tui.trim_row_end(edit row)
    row.insert(0, Run { text: " " })
  }

  rows
}

fn picked_out(runs: [Run]) -> Text {
  runs.map(run => if run.style == differing { "[{run.text}]" } else { copy run.text }).join("")
}

test "what differs is picked out, even if it's a space or can't be seen" {
  (first, second, expected) = each(
    ("12.5 ", "125 ", "12[.]5 / 125"),
    ("12 5\n", "125\n\n", "12[␣]5 / 125"),
    ("kg\n", "kg ", "kg[↵] / kg[␣]"),
    ("co\u{200b}d ", "cod ", "co[<U+200b>]d / cod"),
    ("a line\n", "", "a line / (nothing)"),
  )
  (his, hers) = side_by_side(first, second)
  expect "{picked_out(his)} / {picked_out(hers)}" == expected
}
