// Draws an editor's text with numbered lines, wrapped, and scrolled to the cursor.
import extra/tui { Editor, Frame, Run, Style }
import ./hints { Hint }

const gutter_columns = 6

// How wide the text is in a sheet of this width.
pub fn text_columns(columns: Size) -> Size { max(columns - gutter_columns, 2) }

pub fn draw(edit frame: Frame, editor: Editor, hints: [Hint] = []) {
  columns = text_columns(frame.columns)
  text = editor.text()
  lines = text.split('\n').list()
  cursor_line = editor.before_cursor.count("\n")

  // A line takes at least one row, so those that are further from the cursor can't be in sight.
  var rows = List<List<Run>>(), cursor = (0, 0)
  for at in max(cursor_line - frame.rows, 0)..min(cursor_line + frame.rows + 1, lines.size) {
    for hint in hints {
      if hint.line == at and hint.slip is :skipped(_) { rows.append(hint_rows(hint, columns)) }
    }

    var line = Editor.with_text(lines[at], [])
    if at == cursor_line { line.set_cursor(last_line(editor.before_cursor).size) }
    (wrapped, (column, row)) = line.rows(columns)
    if at == cursor_line { cursor = (gutter_columns + column, rows.size + row) }
    for part, runs in wrapped {
      rows.push([gutter(if part == 0 { "{at + 1}" } else { "" })] + runs)
    }

    for hint in hints {
      if hint.line == at and hint.slip is not :skipped(_) { rows.append(hint_rows(hint, columns)) }
    }
  }

  top = draw_around(edit frame, rows, cursor.1)
  frame.cursor = (cursor.0, cursor.1 - top)
}

// Draws the rows that fit, with `focus` as near the middle as it can be. Returns the first one.
pub fn draw_around(edit frame: Frame, rows: [List<Run>], focus: Int) -> Size {
  top = max(min(focus - frame.rows / 2, rows.size - frame.rows), 0)
  for row, runs in rows[top..].first_items(frame.rows) { frame.put_row(0, row, runs) }
  top
}

fn hint_rows(hint: Hint, columns: Size) -> List<List<Run>> {
  text = match hint.slip {
    :skipped(count) =>
      "→ Skipped? The first typing has {count.with_noun("more line", "more lines")} here."
    :repeated => "↑ Repeated? You've typed this line before."
    :unmatched => "↑ The first typing has no line like this one here."
  }

  tui.wrap([Run { text, style: Style { color: :yellow } }], columns)
    .map(runs => [gutter("")] + runs)
}

fn gutter(label: Str) -> Run {
  Run { text: "{label.pad_start(gutter_columns - 2)}  ", style: Style { dim: true } }
}

fn last_line(text: Str) -> Str {
  (before, after) = text.cut_last('\n')
  after else before
}
