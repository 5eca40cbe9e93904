// The screen on which a checker reads and amends the finished text.
import extra/term_ui as ui
import extra/tui { Style }
import ./amended { Line }
import ./app { App }
import ./widgets { key_bar }

pub fn show(edit app: App, lines: [Line]) {
  ui.panel("Verified text", height: :fill, () => {
    app.line = ui.list("lines", lines.size, app.line, at => {
      if at > 0 and lines[at].typed_number > lines[at - 1].typed_number + 1 { ui.label("") }

      draw_line(lines[at], at == app.line)
    })
  })

  key_bar([("↑↓", "move"), ("Tab", "next mark"), ("Ctrl-Q", "quit")])
  if ui.is_pressed(:tab) { app.next_mark(lines) }
}

// The current line and the amended ones stand out even on a terminal with no styles.
fn draw_line(line: Line, is_current: Bool) {
  (tag, style) = match line.amendment {
    none => ("", Style {})
    some(:corrected(_)) => ("corrected", Style { color: :green })
    some(:struck_out) => ("struck out", Style { color: :red, strike: true })
    some(:queried(_, _)) => ("queried", Style { color: :magenta })
  }

  if line.rows.is_empty() { draw_row(is_current, "", line.typed, tag, style) }
  for at, row in line.rows { draw_row(is_current, "{line.number + at}", row, tag, style) }
}

fn draw_row(is_current: Bool, number: Str, text: Str, tag: Str, style: Style) {
  ui.row(gap: 2, () => {
    ui.label("{if is_current { "▸" } else { " " }}{number.pad_start(5)}", style: Style {
      dim: true,
    })

    ui.text(text, style: style, width: :fill)
    if not tag.is_empty() { ui.label(tag, style: Style { color: style.color }) }
  })
}
