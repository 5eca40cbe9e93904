// The parts that several screens share.
import extra/term_ui as ui
import extra/tui { Run, Style }

pub fn title_bar(job_name: Str, stage: Str) {
  ui.row(gap: 2, padding: (1, 0), style: Style { reverse: true }, () => {
    ui.label("Type It Twice", style: Style { bold: true })
    ui.label(job_name, width: :fill)
    ui.label(stage)
  })
}

pub fn key_bar(keys: [(Str, Str)]) { ui.styled_text(key_runs(keys)) }

// Returns how many rows a key bar takes in a window of this width.
pub fn key_bar_rows(keys: [(Str, Str)], columns: Size) -> Size {
  tui.wrap(key_runs(keys), max(columns, 1)).size
}

fn key_runs(keys: [(Str, Str)]) -> List<Run> {
  var runs = List<Run>()
  for (key, action) in keys {
    runs.push(Run { text: " {key} ", style: Style { color: :cyan, bold: true } })
    runs.push(Run { text: "{action} " })
  }

  runs
}

// Returns the row that's chosen, at Enter. Only the arrows move the highlight, and no letter or
// digit is a shortcut, since a typist who is looking at the paper types on for a while after a menu
// opens.
pub fn menu(rows: [Text], edit choice: Size?) -> Size? {
  for at, row in rows {
    is_chosen = choice == at
    ui.label(if is_chosen { " ▸ {row} " } else { "   {row}" }, style: Style { reverse: is_chosen })
  }

  if ui.is_pressed(:down) {
    choice = if choice is some(at) { (at + 1) % rows.size } else { 0 }
  }

  if ui.is_pressed(:up) { choice = ((choice else 0) + rows.size - 1) % rows.size }
  if ui.is_pressed(:enter) { choice } else { none }
}
