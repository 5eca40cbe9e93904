// The screen on which a checker reads and amends the finished text.
import extra/term_ui as ui
import extra/tui { Style }
import ./amended { Line }
import ./amending { Refusal }
import ./app { App, CheckStep, Checker }
import ./job { Change }
import ./record { Effect }
import ./settling
import ./widgets { key_bar, menu }

pub fn show(edit app: App, checker: Checker, step: CheckStep) {
  lines = checker.text.lines
  var selected = checker.line
  ui.panel("Verified text", height: :fill, () => {
    selected = ui.list("lines", lines.size, checker.line, at => {
      if at > 0 and lines[at].typed_number > lines[at - 1].typed_number + 1 { ui.label("") }

      draw_line(lines[at], is_current: at == checker.line)
    })

    app.move_to(selected)
  })

  match step {
    :reading => {
      key_bar([
        ("↑↓", "move"),
        ("Tab", "next mark"),
        ("Enter", "amend"),
        ("Ctrl-R", "review rulings"),
        ("Ctrl-Q", "quit"),
      ])
      if ui.is_pressed(:char('r'), mods: :ctrl) { app.review() }
      if ui.is_pressed(:tab) { app.next_mark(lines) }
      if not lines.is_empty() and ui.is_pressed(:enter) { app.open_line() }
    }
    :choosing => amendment_menu(edit app, lines[selected])
    :correcting => correction_input(edit app, lines[selected])
    :explaining(change, effect) => reason_input(edit app, change, effect)
  }
}

// The current line and the amended ones stand out even on a terminal with no styles.
fn draw_line(line: Line, is_current: Bool) {
  (tag, style) = match line.amendment {
    none => ("", Style {})
    some(:corrected(_)) => ("corrected", Style { color: :green })
    some(:struck_out) => ("struck out", Style { color: :red, strike: true })
    some(:queried(_, _)) => ("queried", Style { color: :magenta })
  }

  if line.rows.is_empty() { draw_row(is_current, "", line.typed, tag, style) }
  for at, row in line.rows { draw_row(is_current, "{line.number + at}", row, tag, style) }
}

fn draw_row(is_current: Bool, number: Str, text: Str, tag: Str, style: Style) {
  ui.row(gap: 2, () => {
    ui.label("{if is_current { "▸" } else { " " }}{number.pad_start(5)}", style: Style {
      dim: true,
    })

    ui.text(text, style: style, width: :fill)
    if not tag.is_empty() { ui.label(tag, style: Style { color: style.color }) }
  })
}

table Choice | label: Text {
  correct    | "Correct"
  strike_out | "Strike out"
  query      | "Query"
  restore    | "Restore"
}

fn amendment_menu(edit app: App, line: Line) {
  keys: List<(Str, Str)> = [("↑↓", "choose"), ("Enter", "confirm")]
  dialog(edit app, "Amend line {line.number}", keys, (edit inner) => {
    // A long line scrolls, so that the menu below it is always on the screen.
    ui.scroll(
      "line",
      takes_focus: false,
      height: :at_most(8),
      () => draw_line(line, is_current: false),
    )
    ui.separator()
    row = menu(Choice.all.map(choice => copy choice.label), edit inner.choice) else return
    match Choice.all[row] {
      :correct => inner.begin_correcting(line)
      :strike_out => inner.request(:strike_out)
      :query => inner.request(:query)
      :restore => inner.request(:restore)
    }
  })
}

fn correction_input(edit app: App, line: Line) {
  keys: List<(Str, Str)> = [("Enter", "go on"), ("Ctrl-J", "new line")]
  dialog(edit app, "Correct line {line.number}", keys, (edit inner) => {
    ui.label(" What does the paper say?")
    if ui.is_pressed(:enter) { inner.request(:correct(inner.reply.text())) }
    settling.reply_sheet(edit inner, 6)
  })
}

// Nothing of the change is shown yet, since it isn't saved.
fn reason_input(edit app: App, change: Change, effect: Effect) {
  title = "Line {effect.line} will be {effect.action.description}"
  dialog(edit app, title, [("Enter", "save it, on the record")], (edit inner) => {
    ui.label(" What's the reason?")
    if ui.is_pressed(:enter) { inner.send_reason(change, effect) }
    settling.reply_sheet(edit inner, 3)
  })
}

fn dialog(edit app: App, title: Str, keys: [(Str, Str)], body: fn(edit App)) {
  ui.dialog(title, title, width: :percent(95), () => {
    if ui.is_pressed(:escape) { app.resume() }
    body(edit app)
    key_bar(keys + [("Esc", "abandon")])
  })
}

pub fn explanation(refusal: Refusal) -> Text {
  match refusal {
    :changes_nothing => "That would change nothing."
    :blank_correction => "A correction can't be blank. To take the line out, strike it out."
    :doubt_in_correction => "A correction can't have [? in it. If you can't tell, query the line."
    :has_typists_mark => "A line with a typists' mark can't be amended until that's ruled on."
    :is_struck_out => "This line is struck out, so it can only be restored."
    :is_not_amended => "This line isn't amended, so there's nothing to restore."
    :disturbs_amended_line(number) =>
      "That ruling would change line {number}, which is amended. Restore it first."
    :blank_reason => "The reason can't be blank."
  }
}
