// What the screen shows, and what each key does.
import extra/term_ui as ui
import extra/tui { Run, Style }
import ./app { App }
import ./sheet

const autosave_interval = 1s

// This runs again after every key or timer, so the state changes only inside a handler.
pub fn show(edit app: App, job_name: Str) {
  title_bar(job_name, "first typing")
  draft_panel(edit app, "Type the notes line for line, with a blank line between paragraphs")
  if app.save_failure is some(reason) {
    ui.text(" Not saved: {reason}", style: Style { color: :red, bold: true })
  }

  key_bar([("Ctrl-Q", "save and quit")])
  if ui.is_pressed(:char('q'), mods: :ctrl) { ui.quit() }
  if ui.every("autosave", autosave_interval) { _ = app.save_draft() }
}

fn title_bar(job_name: Str, stage: Str) {
  bar = Style { reverse: true }
  ui.row(gap: 2, padding: (1, 0), style: bar, () => {
    ui.label("Type It Twice", style: Style { ..bar, bold: true })
    ui.label(job_name, style: bar, width: :fill)
    ui.label(stage, style: bar)
  })
}

fn draft_panel(edit app: App, title: Str) {
  ui.panel(title, height: :fill, () => ui.with_size((columns, _) => {
    ui.on_event(event => app.edit_draft(event, sheet.text_columns(columns)))
    ui.canvas((edit frame) => sheet.draw(edit frame, app.editor))
  }))
}

fn key_bar(keys: [(Str, Str)]) {
  var runs = List<Run>()
  for (key, action) in keys {
    runs.push(Run { text: " {key} ", style: Style { color: :cyan, bold: true } })
    runs.push(Run { text: "{action} " })
  }

  ui.styled_text(runs)
}
