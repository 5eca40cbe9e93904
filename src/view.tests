import ./desk {
  Desk, FakeStore, cannot_tell, commit_alone, ctrl_d, down, enter, f2, f3, f4, f5, go_ahead,
  handed_over, neither, stops, take_hers, take_his, up,
}
import ./job { Job }
import ./store { Store }

with Store = FakeStore {}

test "lines are numbered, and an earlier one can be mended" {
  var desk = Desk.new(Job.new())
  screen = desk.press("cod 12\rhake 7{up}5")
  expect screen.contains("1  cod 125") and screen.contains("2  hake 7")
}

test "the cursor's line stays in sight in a long draft" {
  var desk = Desk.new(Job.new())
  for number in 1..=60 { _ = desk.press("haul {number}\r") }
  expect desk.press("").contains("60  haul 60")
  expect desk.press(up.repeat(60)).contains("1  haul 1 ")
}

test "a paste is cleaned" {
  var desk = Desk.new(Job.new())
  _ = desk.press("\x1b[200~cod\t12\r\nhake\x07\x1b[201~")
  expect desk.app.editor.text() == "cod 12\nhake"
}

test "Tab types a space, so that two numbers don't run together" {
  var desk = Desk.new(Job.new())
  _ = desk.press("12\t5")
  expect desk.app.editor.text() == "12 5"
}

test "the draft is saved each second, and a failure shows until a save succeeds" {
  var desk = Desk.new(Job.new())
  Store.is_full = true
  _ = desk.press("cod")
  expect desk.wait(1s).contains("Not saved: the disk is full")
  Store.is_full = false
  expect not desk.wait(1s).contains("Not saved")
  expect Store.saved?.draft == "cod"
}

test "handing over asks first, and then ends the first typist's session" {
  var desk = Desk.new(Job.new())
  expect not desk.press(ctrl_d).contains("Hand over?")
  expect desk.press("cod 12{ctrl_d}").contains("Hand over?")
  expect desk.press("xyz{enter}5").contains("1  cod 125")

  expect not desk.press(ctrl_d + go_ahead).contains("cod")
  expect desk.session.has_quit() and Store.saved?.stage == :second_typing
}

test "a hand-over that can't be saved doesn't happen" {
  var desk = Desk.new(Job.new())
  Store.is_full = true
  screen = desk.press("cod 12" + ctrl_d + go_ahead)
  expect screen.contains("Not saved") and screen.contains("cod 12") and not desk.session.has_quit()
}

const notes = "Left port at 0415\nGear fouled on a wreck\nCod 12.5 kg\n\nTwo porpoises off the bow"

test "a skipped line is pointed out without being shown, and the hint goes once it's typed" {
  var desk = Desk.new(handed_over(notes))
  expect not desk.press("Left port at 0415\rCod 12.5 kg").contains("Skipped?")
  screen = desk.press(enter)
  expect screen.contains("Skipped? The first typing has 1 more line here.")
    and not screen.contains("Gear")

  expect not desk.press("{up}{enter}{up}Gear fouled on a wreck{down}").contains("Skipped?")
}

test "a repeated line is pointed out" {
  var desk = Desk.new(handed_over(notes))
  expect desk.press("Left port at 0415\r".repeat(2)).contains("Repeated?")
}

test "F2 and F3 choose what's ignored" {
  var desk = Desk.new(handed_over(notes))
  expect desk.press("").contains("F2 case counts  F3 extra spaces ignored")
  expect desk.press(f2 + f3).contains("F2 case ignored  F3 spaces and line breaks ignored")
  expect desk.press(f3).contains("F3 every space counts")
  expect Store.saved?.tolerance.spacing == :exact
}

test "F5 ignores punctuation or stops ignoring it, and every key fits on the screen" {
  var desk = Desk.new(handed_over(notes))
  expect desk.press("").contains("F5 punctuation counts")
  expect desk.press("{f5}{f2}{f3}Left").lines().last_items(3).map(row => copy row.trim()) == [
    "F2 case ignored  F3 spaces and line breaks ignored  F5 punctuation ignored",
    "Ctrl-D or a blank line: commit  F4 commit alone",
    "Ctrl-R review rulings  Ctrl-Q quit",
  ]
  expect Store.saved?.tolerance.ignores_punctuation == true
  expect desk.press(f5).contains("ignored  F5 punctuation counts")
}

test "F5 does nothing in the first typing, behind a question, or if it can't be saved" {
  (job, keys, is_full) = each(
    (Job.new(), "cod", false),
    (handed_over(notes), "cod{f4}", false),
    (handed_over(notes), "cod", true),
  )
  var desk = Desk.new(job)
  _ = desk.press(keys)
  Store.is_full = is_full
  expect not desk.press(f5).contains("punctuation ignored")
  expect not desk.app.job.tolerance.ignores_punctuation
}

test "F5 brings the hints up to date" {
  var desk = Desk.new(handed_over("cod 12.\nhake 13."))
  expect not desk.press("cod 12.\rcod 12\r").contains("Repeated?")
  expect desk.press(f5).contains("Repeated?")
}

// Presses the keys and commits her paragraph. In each typing, " / " separates lines.
fn committed(first: Str, keys: Str, second: Str) -> Desk {
  var desk = Desk.new(handed_over(first.replace(" / ", "\n")))
  _ = desk.press(keys + second.replace(" / ", enter) + ctrl_d)
  expect desk.app.job.paragraphs.size == 1
  desk
}

test "punctuation is no stop after F5, and the text is hers" {
  first = `Net torn, mended on deck. / Capt's log says (roughly) "no damage"`
  second = "Net torn; mended on deck / Capts log says roughly no damage"
  desk = committed(first, f5, second)
  expect stops(desk.paragraph()) == []
    and desk.app.job.report().text == second.replace(" / ", "\n") + "\n"
  expect stops(committed(first, each("", f5 + f5), second).paragraph()).size == 4
}

test "F5 works together with F2 and F3" {
  seal = "Seal near cod-end, alive"
  expect stops(committed(seal, f5, "Seal near codend alive").paragraph()) == []
  expect stops(committed(seal, f5, "Seal near cod end alive").paragraph())
    == [("cod-end, ", "cod end ")]
  expect stops(committed(seal, f5 + f3, "Seal near cod end alive").paragraph()) == []

  (first, second) = ("Wind rose. Gear stowed, all well", "Wind rose, gear stowed all well.")
  expect stops(committed(first, f5, second).paragraph()) == [("Gear ", "gear ")]
  expect stops(committed(first, f5 + f2, second).paragraph()) == []
}

test "a stop, a ruling and the list keep the punctuation that was typed" {
  first = "Net torn, mended on deck. / Seas rough, no sample."
  second = "Net torn mended on dock / Seas rough no sample"
  var desk = committed(first, f5, second)
  expect stops(desk.paragraph()) == [("deck.\n", "dock\n")]
    and desk.press("").contains("First typing   deck.")
  _ = desk.press(take_his)
  expect desk.app.job.report().text == "Net torn mended on deck.\nSeas rough no sample\n"

  desk = committed(first, f5, second)
  _ = desk.press(cannot_tell + enter)
  expect desk.app.job.report().uncertain_list()
    == "[?1] line 1\n  first typing:  deck.\n  second typing: dock\n"
}

test "a ditto mark and a question mark are stops after F5" {
  first = `cod kept, iced / " disc., small / skate? released`
  desk = committed(first, each(f5, f5 + f3), "cod kept iced / disc small / skate released")
  expect stops(desk.paragraph()) == [(`" disc., `, "disc "), ("skate? ", "skate ")]
}

test "a skipped line is the only stop after F5" {
  first = "Net torn, port wing. / Mended on deck. / Seas rough, no sample."
  var desk = committed(first, f5, "Net torn port wing / Seas rough no sample")
  expect stops(desk.paragraph()) == [("Mended on deck.\n", "")]
  expect desk.press("").contains("did the second typist skip this line?")
}

test "a sign and a decimal point are stops after F5, and other punctuation by a number isn't" {
  first = "Haul 3, cod 12.5 kg. / Air -2 C (at 04:15). / Depth 54."
  expect stops(committed(first, f5, "Haul 3 cod 125 kg / Air 2 C at 04:15 / Depth 54").paragraph())
    == [("12.5 ", "125 "), ("-2 ", "2 ")]
}

// The rows of the menu in a question, down to the blank line below them.
fn answers(screen: Str) -> List<Text> {
  rows = screen.lines().map(line => line.split_text("│").get(2)?.trim() else "")
  first = rows.find_where(row => row.contains("Keep typing")) else return []
  rows[first..].split_where(row => row.is_empty())[0].map(row => copy row)
}

test "a question offers to commit alone as its last answer, wherever that's any different" {
  as_it_is = "Commit it as it is"
  (draft, expected): (Text, List<Text>) = each(
    ("Cod 12.5 kg", [as_it_is, "Commit it alone, if you haven't skipped anything"]),
    ("Left port at 0415", [as_it_is, "Commit it alone, if the first typist missed it"]),
    ("Vessel Marigold, Newlyn", [as_it_is]),
    ("", ["Finish"]),
  )
  var desk = Desk.new(handed_over(notes))
  expect answers(desk.press(draft + ctrl_d)) == ["▸ Keep typing"] + expected
}

test "the question about a skipped paragraph doesn't show it, and offers to commit alone" {
  var desk = Desk.new(handed_over("No birds seen\n\nHaul 2 hake 98 kg"))
  screen = desk.press("Haul 2 hake 98 kg" + ctrl_d)
  expect screen.contains("has a whole paragraph that you don't") and not screen.contains("birds")
  expect answers(screen)
    == ["▸ Keep typing", "Commit it as it is", "Commit it alone, if you haven't skipped anything"]
}

test "a paragraph that can't be saved isn't committed alone" {
  var desk = Desk.new(handed_over(notes))
  Store.is_full = true
  screen = desk.press("Left port at 0415" + ctrl_d + commit_alone)
  expect screen.contains("Not saved") and screen.contains("1  Left port at 0415")
  expect desk.app.job == handed_over(notes)
}

const haul_1 = "Haul 1 depth 54 fm\ncod 120 kg kept\nhake 35 kg kept"
const haul_2 = "Haul 2 depth 61 fm\ncod 98 kg kept\nhake 12 kg kept"

test "F4 asks first, in the same way whatever is hidden, and Enter goes back to the draft" {
  var desk = Desk.new(handed_over("{haul_1}\n\n{haul_2}"))
  var other = Desk.new(handed_over("No birds seen"))
  typing_screen = desk.press(haul_1.replace("\n", enter))
  expect typing_screen.contains("F4 commit alone")
  expect desk.look_after(f4) == other.look_after(haul_1.replace("\n", enter) + f4)
  expect answers(desk.press("")) == ["▸ Keep typing", "Commit it alone"]
  expect desk.press(enter) == typing_screen and desk.app.job.paragraphs.is_empty()

  screen = desk.press(up + "\x7f".repeat("\ncod 120 kg kept".size) + ctrl_d)
  expect screen.contains("Disagreement 1 of 1: did the second typist skip this line?")
}

test "F4 does nothing if nothing is typed, or in the first typing" {
  (job, keys) = each((handed_over(notes), ""), (handed_over(notes), " \r "), (Job.new(), "cod 12"))
  var desk = Desk.new(job)
  before = desk.press(keys)
  expect desk.press(f4) == before and desk.app.screen is :typing
}

test "F4 commits one paragraph, even if it agrees with his, and leaves her the rest" {
  var desk = Desk.new(handed_over("Cod 12 kg\n\nWind rose"))
  screen = desk.press("\x1b[200~Cod 12 kg\r\rWind rose\x1b[201~" + f4 + go_ahead)
  expect screen.contains("Disagreement 1 of 1: did the first typist skip this line?")
  expect Store.saved == desk.app.job and desk.app.editor.text() == "Wind rose\n\n"
}

// Presses the keys, and returns the text, in which " / " separates lines.
fn text_after(edit desk: Desk, keys: Str) -> Text {
  _ = desk.press(keys)
  desk.app.job.report().text.trim().replace("\n", " / ")
}

const heading = "Haul 1 depth 54 fm"

test "a heading that he missed is one stop, and the word below it is another" {
  (his, hers, rest) = each(("120", "126", "kg cod kept"), ("cod", "cad", "120"))
  below = "{rest} / 85 kg hake kept"
  var desk = committed("{his} {below}", "", "{heading} / {hers} {below}")
  expect stops(desk.paragraph()) == [("", "{heading}\n"), ("{his} ", "{hers} ")]
  expect text_after(edit desk, take_hers + take_his) == "{heading} / {his} {below}"
}

test "a word that only she has stays below a heading that she missed" {
  var desk = committed("{heading} / 48 61 55", "", "52 48 61 55")
  expect stops(desk.paragraph()) == [("{heading}\n", ""), ("", "52 ")]
  expect text_after(edit desk, take_his + take_hers) == "{heading} / 52 48 61 55"
}

test "a mark for feet, inches or minutes is a stop after F5, and other quotation marks aren't" {
  shark = "Shark about 6' long"
  (first, second, expected): (Str, Str, List<(Text, Text)>) = each(
    (shark, `Shark about 6" long`, [("6' ", `6" `)]),
    (shark, "Shark about 6 long", [("6' ", "6 ")]),
    (shark, "Shark, about 6' long.", []),
    ("at 41°55.6'N", "at 41°55.6N", [("41°55.6'N\n\n", "41°55.6N\n\n")]),
    (`Capt's log says "no damage"`, "Capts log says no damage", []),
    (`log says "lost 2"`, "log says lost 2", [("2\"\n\n", "2\n\n")]),
  )
  expect stops(committed(first, f5, second).paragraph()) == expected
}

test "a minus sign at the end of a line is a stop, even if she skips or repeats a line there" {
  first = "Calm, air temp- / 2 C at dawn / wind west"
  (second, slip): (Str, (Text, Text)) = each(
    ("Calm air temp / wind west", ("2 C at dawn\n", "")),
    ("Calm air temp / Calm air temp / 2 C at dawn / wind west", ("", "Calm air temp\n")),
  )
  var desk = committed(first, f5, second)
  expect stops(desk.paragraph()).sorted() == [slip, ("temp-\n", "temp\n")]
  expect text_after(edit desk, take_his.repeat(2)) == "Calm air temp- / 2 C at dawn / wind west"
}

test "the line that she's typing shows in a small window" {
  var desk = Desk.new(handed_over("cod 1 kg\n\nhake 2 kg"))
  desk.session = ui.Session.new(each((80, 10), (40, 12)))
  expect desk.press("cod 1 kg{ctrl_d}hake").contains("1  hake")
}

type Input = first_typing | first_paragraph | next_paragraph | correction | note

// Returns a job, and the keys that lead to the input.
fn way_to(input: Input) -> (Job, Text) {
  job = handed_over("cod 1 kg\n\nhake 2 kg")
  match input {
    :first_typing => (Job.new(), "")
    :first_paragraph => (job, f3)
    :next_paragraph => (job, "cod 1 kg{ctrl_d}{f2}{f3}{f5}")
    :correction => (job, "cod 7 kg{ctrl_d}{neither}")
    :note => (job, "cod 7 kg{ctrl_d}{cannot_tell}")
  }
}

test "whatever a typist is typing shows in any window from 80 by 10 or 40 by 12 up" {
  (job, keys) = way_to(each(Input.all))
  columns = each(40, 47, 60, 80, 120)
  var desk = Desk.new(job)
  desk.session = ui.Session.new((columns, each(0..6) + if columns < 80 { 12 } else { 10 }))
  expect desk.press("{keys}ling").contains("ling")

  // The reason why a save failed takes a row too.
  Store.is_full = true
  _ = desk.press(" ray")
  expect desk.wait(1s).contains("ling ray")
}
