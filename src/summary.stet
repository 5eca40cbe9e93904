// The screen that shows a finished job.
import extra/term_ui as ui
import ./app { App }
import ./report { Report }
import ./widgets { key_bar }

pub fn show(edit app: App, report: Report) {
  count = report.uncertain.size
  lines_panel("text", "Verified text", report.text, :fill)
  if count == 0 {
    ui.label(" No reading is uncertain.")
  } else {
    title = count.with_noun("uncertain reading", "uncertain readings")
    lines_panel("uncertain", title, report.uncertain_list(), :percent(40))
  }

  key_bar([
    ("↑↓", "scroll"),
    ("Tab", "other panel"),
    ("Ctrl-R", "review rulings"),
    ("Ctrl-Q", "quit"),
  ])
  if ui.is_pressed(:char('r'), mods: :ctrl) { app.review() }
}

fn lines_panel(name: Str, title: Str, text: Str, height: ui.Length) {
  lines = text.lines()
  ui.panel(title, height: height, padding: (1, 0), () => {
    ui.scroll_list(name, lines.size, at => ui.text(lines[at]))
  })
}
