import ./desk {
  Desk, FakeStore, cannot_tell, commit_alone, ctrl_d, down, enter, f2, f3, f4, f5, go_ahead,
  handed_over, neither, up,
}
import ./job { Job }
import ./store { Store }

with Store = FakeStore {}

test "lines are numbered, and an earlier one can be mended" {
  var desk = Desk.new(Job.new())
  screen = desk.press("cod 12\rhake 7{up}5")
  expect screen.contains("1  cod 125") and screen.contains("2  hake 7")
}

test "the cursor's line stays in sight in a long draft" {
  var desk = Desk.new(Job.new())
  for number in 1..=60 { _ = desk.press("haul {number}\r") }
  expect desk.press("").contains("60  haul 60")
  expect desk.press(up.repeat(60)).contains("1  haul 1 ")
}

test "a paste is cleaned" {
  var desk = Desk.new(Job.new())
  _ = desk.press("\x1b[200~cod\t12\r\nhake\x07\x1b[201~")
  expect desk.app.editor.text() == "cod 12\nhake"
}

test "Tab types a space, so that two numbers don't run together" {
  var desk = Desk.new(Job.new())
  _ = desk.press("12\t5")
  expect desk.app.editor.text() == "12 5"
}

test "the draft is saved each second, and a failure shows until a save succeeds" {
  var desk = Desk.new(Job.new())
  Store.is_full = true
  _ = desk.press("cod")
  expect desk.wait(1s).contains("Not saved: the disk is full")
  Store.is_full = false
  expect not desk.wait(1s).contains("Not saved")
  expect Store.saved?.draft == "cod"
}

test "handing over asks first, and then ends the first typist's session" {
  var desk = Desk.new(Job.new())
  expect not desk.press(ctrl_d).contains("Hand over?")
  expect desk.press("cod 12{ctrl_d}").contains("Hand over?")
  expect desk.press("xyz{enter}5").contains("1  cod 125")

  expect not desk.press(ctrl_d + go_ahead).contains("cod")
  expect desk.session.has_quit() and Store.saved?.stage == :second_typing
}

test "a hand-over that can't be saved doesn't happen" {
  var desk = Desk.new(Job.new())
  Store.is_full = true
  screen = desk.press("cod 12" + ctrl_d + go_ahead)
  expect screen.contains("Not saved") and screen.contains("cod 12") and not desk.session.has_quit()
}

const notes = "Left port at 0415\nGear fouled on a wreck\nCod 12.5 kg\n\nTwo porpoises off the bow"

test "a skipped line is pointed out without being shown, and the hint goes once it's typed" {
  var desk = Desk.new(handed_over(notes))
  expect not desk.press("Left port at 0415\rCod 12.5 kg").contains("Skipped?")
  screen = desk.press(enter)
  expect screen.contains("Skipped? The first typing has 1 more line here.")
    and not screen.contains("Gear")

  expect not desk.press("{up}{enter}{up}Gear fouled on a wreck{down}").contains("Skipped?")
}

test "a repeated line is pointed out" {
  var desk = Desk.new(handed_over(notes))
  expect desk.press("Left port at 0415\r".repeat(2)).contains("Repeated?")
}

test "F2 and F3 choose what's ignored" {
  var desk = Desk.new(handed_over(notes))
  expect desk.press("").contains("F2 case counts  F3 extra spaces ignored")
  expect desk.press(f2 + f3).contains("F2 case ignored  F3 spaces and line breaks ignored")
  expect desk.press(f3).contains("F3 every space counts")
  expect Store.saved?.tolerance.spacing == :exact
}

test "F5 ignores punctuation or stops ignoring it, and every key fits on the screen" {
  var desk = Desk.new(handed_over(notes))
  expect desk.press("").contains("F5 punctuation counts")
  expect desk.press("{f5}{f2}{f3}Left").lines().last_items(3).map(row => copy row.trim()) == [
    "F2 case ignored  F3 spaces and line breaks ignored  F5 punctuation ignored",
    "Ctrl-D or a blank line: commit  F4 commit alone",
    "Ctrl-R review rulings  Ctrl-Q quit",
  ]
  expect Store.saved?.tolerance.ignores_punctuation == true
  expect desk.press(f5).contains("ignored  F5 punctuation counts")
}

test "F5 does nothing in the first typing, behind a question, or if it can't be saved" {
  (job, keys, is_full) = each(
    (Job.new(), "cod", false),
    (handed_over(notes), "cod{f4}", false),
    (handed_over(notes), "cod", true),
  )
  var desk = Desk.new(job)
  _ = desk.press(keys)
  Store.is_full = is_full
  expect not desk.press(f5).contains("punctuation ignored")
  expect not desk.app.job.tolerance.ignores_punctuation
}

test "F5 brings the hints up to date" {
  var desk = Desk.new(handed_over("cod 12.\nhake 13."))
  expect not desk.press("cod 12.\rcod 12\r").contains("Repeated?")
  expect desk.press(f5).contains("Repeated?")
}

// The rows of the menu in a question, down to the blank line below them.
fn answers(screen: Str) -> List<Text> {
  rows = screen.lines().map(line => line.split_text("│").get(2)?.trim() else "")
  first = rows.find_where(row => row.contains("Keep typing")) else return []
  rows[first..].split_where(row => row.is_empty())[0].map(row => copy row)
}

test "a question offers to commit alone as its last answer, wherever that's any different" {
  as_it_is = "Commit it as it is"
  (draft, expected): (Text, List<Text>) = each(
    ("Cod 12.5 kg", [as_it_is, "Commit it alone, if you haven't skipped anything"]),
    ("Left port at 0415", [as_it_is, "Commit it alone, if the first typist missed it"]),
    ("Vessel Marigold, Newlyn", [as_it_is]),
    ("", ["Finish"]),
  )
  var desk = Desk.new(handed_over(notes))
  expect answers(desk.press(draft + ctrl_d)) == ["▸ Keep typing"] + expected
}

test "the question about a skipped paragraph doesn't show it, and offers to commit alone" {
  var desk = Desk.new(handed_over("No birds seen\n\nHaul 2 hake 98 kg"))
  screen = desk.press("Haul 2 hake 98 kg" + ctrl_d)
  expect screen.contains("has a whole paragraph that you don't") and not screen.contains("birds")
  expect answers(screen)
    == ["▸ Keep typing", "Commit it as it is", "Commit it alone, if you haven't skipped anything"]
}

test "a paragraph that can't be saved isn't committed alone" {
  var desk = Desk.new(handed_over(notes))
  Store.is_full = true
  screen = desk.press("Left port at 0415" + ctrl_d + commit_alone)
  expect screen.contains("Not saved") and screen.contains("1  Left port at 0415")
  expect desk.app.job == handed_over(notes)
}

const haul_1 = "Haul 1 depth 54 fm\ncod 120 kg kept\nhake 35 kg kept"
const haul_2 = "Haul 2 depth 61 fm\ncod 98 kg kept\nhake 12 kg kept"

test "F4 asks first, in the same way whatever is hidden, and Enter goes back to the draft" {
  var desk = Desk.new(handed_over("{haul_1}\n\n{haul_2}"))
  var other = Desk.new(handed_over("No birds seen"))
  typing_screen = desk.press(haul_1.replace("\n", enter))
  expect typing_screen.contains("F4 commit alone")
  expect desk.look_after(f4) == other.look_after(haul_1.replace("\n", enter) + f4)
  expect answers(desk.press("")) == ["▸ Keep typing", "Commit it alone"]
  expect desk.press(enter) == typing_screen and desk.app.job.paragraphs.is_empty()

  screen = desk.press(up + "\x7f".repeat("\ncod 120 kg kept".size) + ctrl_d)
  expect screen.contains("Disagreement 1 of 1: did the second typist skip this line?")
}

test "F4 does nothing if nothing is typed, or in the first typing" {
  (job, keys) = each((handed_over(notes), ""), (handed_over(notes), " \r "), (Job.new(), "cod 12"))
  var desk = Desk.new(job)
  before = desk.press(keys)
  expect desk.press(f4) == before and desk.app.screen is :typing
}

test "F4 commits one paragraph, even if it agrees with his, and leaves her the rest" {
  var desk = Desk.new(handed_over("Cod 12 kg\n\nWind rose"))
  screen = desk.press("\x1b[200~Cod 12 kg\r\rWind rose\x1b[201~" + f4 + go_ahead)
  expect screen.contains("Disagreement 1 of 1: did the first typist skip this line?")
  expect Store.saved == desk.app.job and desk.app.editor.text() == "Wind rose\n\n"
}

test "the line that she's typing shows in a small window" {
  var desk = Desk.new(handed_over("cod 1 kg\n\nhake 2 kg"))
  desk.session = ui.Session.new(each((80, 10), (40, 12)))
  expect desk.press("cod 1 kg{ctrl_d}hake").contains("1  hake")
}

test "as the window shrinks, her last paragraph goes first, and then the end of the key bar" {
  (rows, context, last_keys): (Size, List<Str>, Str) = each(
    (11, ["cod 1 kg", "ling 3 kg"], "Ctrl-R review rulings Ctrl-Q quit"),
    (10, ["ling 3 kg"], "Ctrl-R review rulings Ctrl-Q quit"),
    (9, [], "Ctrl-R review rulings Ctrl-Q quit"),
    (6, [], "Ctrl-D or a blank line: commit F4 commit alone …"),
  )
  var desk = Desk.new(handed_over("cod 1 kg\nling 3 kg\n\nhake 2 kg"))
  desk.session = ui.Session.new((80, rows))
  screen = desk.press("cod 1 kg{enter}ling 3 kg{ctrl_d}hake")
  for line in ["cod 1 kg", "ling 3 kg"] { expect screen.contains(line) == context.has(line) }
  expect screen.contains("1  hake") and screen.contains("F2 case counts")
  expect screen.contains("F4 commit alone") and screen.words().list().join(" ").ends_with(last_keys)
}

type Input = first_typing | first_paragraph | next_paragraph | correction | note

// Returns a job, and the keys that lead to the input.
fn way_to(input: Input) -> (Job, Text) {
  job = handed_over("cod 1 kg\n\nhake 2 kg")
  match input {
    :first_typing => (Job.new(), "")
    :first_paragraph => (job, f3)
    :next_paragraph => (job, "cod 1 kg{ctrl_d}{f2}{f3}{f5}")
    :correction => (job, "cod 7 kg{ctrl_d}{neither}")
    :note => (job, "cod 7 kg{ctrl_d}{cannot_tell}")
  }
}

test "whatever a typist is typing shows in any window from 80 by 10 or 40 by 12 up" {
  (job, keys) = way_to(each(Input.all))
  columns = each(40, 47, 60, 80, 120)
  var desk = Desk.new(job)
  desk.session = ui.Session.new((columns, each(0..6) + if columns < 80 { 12 } else { 10 }))
  expect desk.press("{keys}ling").contains("ling")

  // The reason why a save failed takes a row too.
  Store.is_full = true
  _ = desk.press(" ray")
  expect desk.wait(1s).contains("ling ray")
}
