// What the screen shows, and what each key does.
import extra/term_ui as ui
import extra/tui { Style }
import ./app { App, Question }
import ./checking
import ./compare { Tolerance }
import ./job { Stage }
import ./paragraph { Paragraph }
import ./readings
import ./settling
import ./sheet
import ./summary
import ./typing
import ./widgets { key_bar, key_bar_rows, menu, title_bar }

const autosave_interval = 1s

// This runs again after every key or timer, so the state changes only inside a handler.
pub fn show(edit app: App, job_name: Str) {
  ui.intercept_keys(event => {
    app.set_refusal(none)
    if event is :key(:char('q'), :ctrl) { ui.quit() }
    event is :key(:char('q'), :ctrl)
  })

  title_bar(job_name, if app.checker is none { stage_name(app.job.stage) } else { "checking" })
  if app.save_failure is some(reason) {
    ui.text(" Not saved: {reason}", style: Style { color: :red, bold: true })
  }

  if app.checker is some(checker) and checker.refusal is some(refusal) {
    ui.text(" {checking.explanation(refusal)}", style: Style { color: :red, bold: true })
  }

  match copy app.screen {
    :typing | :asking(_) if app.job.stage is :first_typing => first_typing(edit app)
    :typing | :asking(_) => second_typing(edit app)
    :settling(place) => settling.show(edit app, place, none)
    :replying(place, reply) => settling.show(edit app, place, reply)
    :summary(report) => summary.show(edit app, report.value)
    :checking(step) => if copy app.checker is some(checker) {
      checking.show(edit app, checker, step)
    }
  }

  if app.screen is :asking(question) { ask(edit app, question) }
  if ui.every("autosave", autosave_interval) { _ = app.save_draft() }
}

table stage_name(stage: Stage) -> Str {
  :first_typing  => "first typing"
  :second_typing => "second typing"
  :typed_twice   => "typed twice"
}

fn first_typing(edit app: App) {
  draft_panel(edit app, "Type the notes line for line, with a blank line between paragraphs")
  ui.label(" Put [?] in a word that you can't make out.", style: Style { dim: true })
  key_bar([("Ctrl-D", "hand over to the second typist"), ("Ctrl-Q", "save and quit")])
}

// A panel's border takes a row above its text and one below.
const border_rows = 2
const min_draft_rows = border_rows + 1
const max_context_rows = 2

// In a small window the line that she's typing comes first, then the keys, and then the end of her
// last paragraph.
fn second_typing(edit app: App) {
  bars = key_bars(app.job.tolerance, has_draft: not typing.is_blank(app.editor.text()))
  ui.with_size((columns, rows) => {
    spare_rows = rows - min_draft_rows - bars.sum(keys => key_bar_rows(keys, columns))
    context_rows = min(spare_rows - border_rows, max_context_rows)
    if context_rows > 0 and app.job.paragraphs.last() is some(last) {
      ui.panel("Paragraph {app.job.paragraphs.size}: {outcome(last)}", () => {
        ui.canvas(height: :fixed(context_rows), (edit frame) => readings.draw_end(edit frame, last))
      })
    }

    height: ui.Length = if spare_rows < 0 { :fixed(min_draft_rows) } else { :fill }
    draft_panel(edit app, "Type paragraph {app.job.paragraphs.size + 1}, line for line", height)
    for keys in bars { key_bar(keys) }
  })

  if ui.is_pressed(:char('r'), mods: :ctrl) { app.review() }
  if ui.is_pressed(:function(2)) { app.toggle_case() }
  if ui.is_pressed(:function(3)) { app.cycle_spacing() }
  if ui.is_pressed(:function(4)) { app.offer_alone() }
  if ui.is_pressed(:function(5)) { app.toggle_punctuation() }
}

fn key_bars(tolerance: Tolerance, has_draft: Bool) -> List<List<(Str, Str)>> {
  case = if tolerance.ignores_case { "case ignored" } else { "case counts" }
  marks = if tolerance.ignores_punctuation { "punctuation ignored" } else { "punctuation counts" }
  ending = if has_draft { "or a blank line: commit" } else { "the paper has no more" }
  [
    [("F2", case), ("F3", tolerance.spacing.description), ("F5", marks)],
    [("Ctrl-D", ending), ("F4", "commit alone")],
    [("Ctrl-R", "review rulings"), ("Ctrl-Q", "quit")],
  ]
}

fn outcome(done: Paragraph) -> Text {
  stops = done.pieces.count(piece => piece.status is not :agreed)
  uncertain = done.pieces.count(piece => piece.status is :ruled(:uncertain(_)))
  if stops == 0 {
    "both typings agree"
  } else {
    "{stops - uncertain} settled, {uncertain} uncertain"
  }
}

fn draft_panel(edit app: App, title: Str, height: ui.Length = :fill) {
  if ui.is_pressed(:char('d'), mods: :ctrl) { app.end_draft() }
  ui.panel(title, height: height, () => ui.with_size((columns, _) => {
    ui.on_event(event => app.edit_draft(event, sheet.text_columns(columns)))

    // The question about committing alone says nothing of the first typing, even behind it.
    hints = if app.screen is :asking(:commit_alone) { [] } else { app.hints[..] }
    ui.canvas((edit frame) => sheet.draw(edit frame, app.editor, hints))
  }))
}

// `alone` is the answer that commits her paragraph alone, if that's offered as well.
data Dialog { title: Text, explanation: Text, go_on: Text, alone: Text? = none }

fn dialog_for(question: Question) -> Dialog {
  match question {
    :hand_over => Dialog {
      title: "Hand over?",
      explanation: "Your typing will be hidden, and you won't be able to change it.",
      go_on: "Hand it over",
    }
    :commit(caution) => Dialog {
      title: "Look at the paper before you commit",
      explanation: match caution {
        :no_match =>
          "Nothing in the first typing lines up with this paragraph. Are you in the right place?"
        :skipped(count) => "The first typing has {count} lines that you don't. If they're on the paper, type them now, before you see them."
        :skipped_paragraph => "The first typing has a whole paragraph that you don't. If it's on the paper, type it now, before you see it."
        :goes_on => "The first typing's paragraph goes on after yours ends. If the paper's does too, type the rest. If not, it stays hidden until your next paragraph."
      },
      go_on: "Commit it as it is",
      alone: match caution {
        :no_match => none
        :skipped(_) | :skipped_paragraph => "Commit it alone, if you haven't skipped anything"
        :goes_on => "Commit it alone, if the first typist missed it"
      },
    }
    :commit_alone => Dialog {
      title: "Commit this paragraph alone?",
      explanation: "Do this if the first typist missed it, or if you've already been shown their typing of it. Nothing is uncovered, and you'll settle each of your lines against the paper.",
      go_on: "Commit it alone",
    }
    :finish(has_more) => Dialog {
      title: "Is that the end of the paper?",
      explanation: if has_more {
        "The first typing goes on. If the paper does too, type the rest. If you finish now, you'll settle what's left line by line."
      } else {
        "The first typing ends here too. Once you finish, you can change rulings, but not type any more."
      },
      go_on: "Finish",
    }
  }
}

fn ask(edit app: App, question: Question) {
  dialog = dialog_for(question)
  var answers: List<Text> = ["Keep typing", dialog.go_on]
  if dialog.alone is some(answer) { answers.push(answer) }

  ui.dialog("question", dialog.title, width: :fixed(64), () => {
    ui.text(dialog.explanation)
    ui.label("")
    if menu(answers, edit app.choice) is some(row) {
      match row {
        0 => app.resume()
        1 => app.confirm(question)
        else => app.confirm(:commit_alone)
      }

      // The first typist's part is over.
      if question is :hand_over and app.job.stage is :second_typing { ui.quit() }
    }

    ui.label("")
    key_bar([("↑↓", "choose"), ("Enter", "confirm"), ("Esc", "keep typing")])
    if ui.is_pressed(:escape) { app.resume() }
  })
}
