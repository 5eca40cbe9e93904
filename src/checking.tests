import ./desk {
  Desk, FakeStore, cannot_tell, correct, ctrl_r, ctrl_u, down, end, enter, entries, escape,
  finished, home, make, neither, page_down, page_up, query, restore, right, strike_out, tab,
  take_hers, take_his, two_hauls_job, up,
}
import ./store { Store }

with Store = FakeStore {}

// The rows of the text's panel that have something on them, with single spaces.
fn rows(screen: Str) -> List<Text> {
  inside = screen.lines().filter_map(row => row.strip_prefix("│").map(rest => copy rest))
  inside.map(row => row.replace("│", "").words().list().join(" ")).filter(row => row != "")
}

fn current(screen: Str) -> Text {
  rows(screen).filter_map(row => row.strip_prefix("▸").map(rest => copy rest.trim())).join(" / ")
}

test "the text is shown with its line numbers, and the amended lines are marked" {
  var job = two_hauls_job()
  make(edit job, :amend(1, :correct("cod 120 kg kept\nling 7 kg kept")))
  make(edit job, :amend(3, :strike_out))
  make(edit job, :amend(6, :query))
  var desk = Desk.checking(job)
  expect rows(desk.press(home)) == [
    "▸ 1 Haul 1 depth 54 fm",
    "2 cod 120 kg kept corrected",
    "3 ling 7 kg kept corrected",
    "4 hake 85 kg kept",
    "No birds seen struck out",
    "6 Haul 2 depth 61 fm",
    "7 cod [?1] kg kept",
    "8 [?2] queried",
  ]
}

test "the keys move among the lines that aren't blank, and Tab among the marks" {
  var job = two_hauls_job()
  make(edit job, :amend(1, :query))
  var desk = Desk.checking(job)
  expect current(desk.press(up + down.repeat(3))) == "5 No birds seen"
  expect current(desk.press(end + down)) == "9 hake 12 kg kept"
  expect current(desk.press(tab)) == "2 [?2] queried"
  expect current(desk.press(tab)) == "8 cod [?1] kg kept"
  expect current(desk.press(up + up)) == "5 No birds seen"
  expect current(desk.press(home)) == "1 Haul 1 depth 54 fm"
}

test "paging through a long text passes over no line" {
  lines = List.filled_by(60, at => "haul{at}x {"cod 12 kg ".repeat(at % 4 * 5)}end")
  notes = lines.chunks(2).map(pair => pair.join("\n")).join("\n\n")
  var desk = Desk.checking(finished(notes, notes))
  for key in [page_down, page_up] {
    var seen = desk.press("")
    for _ in 0..20 { seen.add(desk.press(key)) }
    expect List.filled_by(60, at => at).all(at => seen.contains("haul{at}x"))
    expect current(desk.press("")).contains(if key == page_down { "haul59x" } else { "haul0x" })
  }
}

test "a line is corrected from its wording, and changes only once there's a reason" {
  var desk = Desk.checking(two_hauls_job())
  expect desk.press(down + down + correct).contains("1  hake 85 kg kept")
  asked = desk.press("{ctrl_u}hake 35 kg kept{enter}")
  expect asked.contains("Line 3 will be corrected") and not asked.contains("hake 35")
  expect Store.saved is none

  expect current(desk.press("both\nmisread{enter}")) == "3 hake 35 kg kept corrected"
  expect entries(desk.app.job) == ["corrected line 3: hake 85 kg kept > hake 35 kg kept"]
  expect desk.app.job.record()[0].reason == "both misread" and Store.saved == desk.app.job
  expect desk.press(correct).contains("1  hake 35 kg kept")
}

test "several lines are amended as one, and a struck-out line stays until it's restored" {
  var desk = Desk.checking(two_hauls_job())
  before = desk.app.job.report()
  screen = desk.press("{down}{correct}\n\nling 7 kg kept{enter}missed{enter}")
  expect current(screen) == "2 cod 120 kg kept corrected / 3 ling 7 kg kept corrected"
  expect current(desk.press("{down}{down}{strike_out}stray{enter}")) == "No birds seen struck out"
  for keys in [correct, strike_out, query] {
    expect desk.press(keys).contains("it can only be restored")
    _ = desk.press(escape)
  }

  _ = desk.press("{up}{up}{restore}no{enter}{down}{down}{restore}no{enter}")
  expect desk.app.job.report() == before
  expect entries(desk.app.job).map(entry => copy entry.cut(':').0)
    == ["corrected line 2", "struck out line 6", "restored line 2", "restored line 5"]
}

test "a queried line becomes a mark, with the reason as its note" {
  var desk = Desk.checking(two_hauls_job())
  expect current(desk.press("{down}{query}scale suspect{enter}")) == "2 [?2] queried"
  expect desk.app.job.report().uncertain_list().ends_with("  note:          scale suspect\n")
  expect desk.press(correct).contains("1  cod 120 kg kept")
}

test "what's refused says why and keeps what was typed, and Esc abandons it" {
  (keys, why, kept): (Text, Str, Str) = each(
    ("{correct}{ctrl_u}hake 3[?] kg kept{enter}", "can't have [? in it", "hake 3[?] kg kept"),
    ("{correct}{ctrl_u} {enter}", "A correction can't be blank", " "),
    ("{correct}{enter}", "That would change nothing", "hake 85 kg kept"),
    ("{strike_out}   {enter}", "The reason can't be blank", "   "),
    (restore, "nothing to restore", ""),
  )
  var desk = Desk.checking(two_hauls_job())
  before = desk.press(down + down)
  expect desk.press(keys).contains(why) and desk.app.reply.text() == kept
  expect desk.press(escape) == before and Store.saved is none
}

test "a correction outlasts a blank reason" {
  var desk = Desk.checking(two_hauls_job())
  expect desk.press("{correct}s{enter}{enter}").contains("The reason can't be blank")
  expect current(desk.press("plural{enter}")) == "1 Haul 1 depth 54 fms corrected"
}

test "typing on without looking amends nothing" (typed: List<u8>) {
  var desk = Desk.checking(two_hauls_job())
  for byte in typed {
    _ = desk.press(if 32 <= byte < 127 { "{Char(byte)}" } else { enter })
  }

  expect Store.saved is none and desk.app.screen is :checking(:reading | :choosing)
}

test "a change that can't be saved isn't made, and can be made again" {
  var desk = Desk.checking(two_hauls_job())
  Store.is_full = true
  expect desk.press("{strike_out}stray{enter}").contains("Not saved: the disk is full")
  expect desk.app.job == two_hauls_job() and desk.app.reply.text() == "stray"

  Store.is_full = false
  screen = desk.press(enter)
  expect current(screen) == "Haul 1 depth 54 fm struck out" and not screen.contains("Not saved")
  expect desk.app.job.record().size == 1
}

test "a mark opens its disagreement, and a ruling needs a reason and an unamended line" {
  var desk = Desk.checking(two_hauls_job())
  expect desk.press("{down}{query}scale suspect{enter}{tab}{enter}").contains("cod »93« kg kept")
  expect desk.press(take_his + enter).contains("The reason can't be blank")
  screen = desk.press("clear under a lamp{enter}")
  expect current(screen) == "8 cod 98 kg kept" and rows(screen).has("2 [?1] queried")
  expect entries(desk.app.job)[1] == "ruled on line 8: (uncertain) > 98"

  _ = desk.press("{correct}{ctrl_u}cod 88 kg kept{enter}misread{enter}")
  expect desk.press(ctrl_r + take_hers).contains("would change line 8, which is amended")
  expect desk.app.job.record().size == 3

  _ = desk.press("{escape}")
  _ = desk.press("{restore}no{enter}{home}")
  expect current(desk.press("{ctrl_r}{take_hers}it's a 3{enter}")) == "8 cod 93 kg kept"
  expect entries(desk.app.job)[4] == "ruled on line 8: 98 > 93" and Store.saved == desk.app.job
}

test "a refused ruling keeps what was typed for it" {
  var job = two_hauls_job()
  make(edit job, :rule(job.disagreements()[0], :first))
  make(edit job, :amend(5, :strike_out))
  var desk = Desk.checking(job)
  screen = desk.press("{ctrl_r}{each(neither, cannot_tell)}{ctrl_u}9 or 7{enter}")
  expect screen.contains("Restore it first") and screen.contains("1  9 or 7")
  expect Store.saved is none
}

test "a note needs a reason too, and a ruling that's confirmed or abandoned makes no entry" {
  var desk = Desk.checking(two_hauls_job())
  expect desk.press(ctrl_r + cannot_tell + enter).contains("That would change nothing")
  expect desk.press("smudged{enter}").contains("What's the reason?")
  expect current(desk.press(escape)) == "1 Haul 1 depth 54 fm" and Store.saved is none

  _ = desk.press("{ctrl_r}{cannot_tell}smudged{enter}looked again{enter}")
  expect desk.app.job.report().uncertain_list().ends_with("  note:          smudged\n")
  expect entries(desk.app.job) == ["ruled on line 8: (uncertain) > (uncertain)"]
}

test "Enter opens the line's own first mark, whatever its number" {
  var desk = Desk.checking(
    finished(
      "Left port at 0415\nCod 12 kg\n\nWind rose from 4 to 8 by dusk",
      "Left port at 0415\n\nTwo porpoises\n\nWind rose from 5 to 9 by dusk",
    )
  )
  for (line, opened) in [
    ("2 [?2]", "»Cod 12 kg«"),
    ("4 [?1]", "»Two porpoises«"),
    ("6 Wind rose from [?3] to [?4] by dusk", "»5«"),
  ] {
    expect current(desk.press(tab)) == line and desk.press(enter).contains(opened)
    _ = desk.press(escape)
  }
}

test "a text whose only line is ruled out can have it ruled back in" {
  var desk = Desk.checking(finished("Net torn", ""))
  expect rows(desk.press("{enter}{take_hers}stray{enter}{enter}{tab}{end}")).is_empty()
  expect current(desk.press("{ctrl_r}{take_his}it's there{enter}")) == "1 Net torn"
  expect entries(desk.app.job)[1] == "ruled on line 1: (nothing) > Net torn"
}

test "the record keeps a reading's indentation, and the list leaves it out" {
  var desk = Desk.checking(finished("Catch\n  cod 120 kg", "Catch\n  cad 120 kg"))
  expect desk.app.job.report().uncertain_list()
    == "[?1] line 2\n  first typing:  cod\n  second typing: cad\n"

  _ = desk.press("{tab}{enter}{take_his}clear{enter}{query}torn{enter}")
  expect entries(desk.app.job)
    == ["ruled on line 2: (uncertain) >   cod", "queried line 2:   cod 120 kg > (uncertain)"]
  expect desk.app.job.report().uncertain_list()
    == "[?1] line 2\n  queried:       cod 120 kg\n  note:          torn\n"
}

test "a line that's corrected back to the typists' wording is amended until it's restored" {
  var desk = Desk.checking(finished("cod 120 kg", "cod 120 kg"))
  _ = desk.press("{correct}{ctrl_u}cod 126 kg{enter}misread{enter}")
  expect current(desk.press("{correct}{ctrl_u}cod 120 kg{enter}no{enter}"))
    == "1 cod 120 kg corrected"
  expect current(desk.press("{restore}no{enter}")) == "1 cod 120 kg"
  expect entries(desk.app.job)[2..] == ["restored line 1: cod 120 kg > cod 120 kg"]
}

test "a corrected line that's struck out is shown in the typists' wording, and restored to it" {
  var desk = Desk.checking(finished("hake 85 kg", "hake 85 kg"))
  _ = desk.press("{correct}{ctrl_u}hake 35 kg{enter}misread{enter}")
  expect current(desk.press("{strike_out}stray{enter}")) == "hake 85 kg struck out"
  expect entries(desk.app.job)[1] == "struck out line 1: hake 35 kg > (nothing)"
  expect desk.text_after("{restore}no{enter}") == "hake 85 kg"
}

table Stroke | keys: Text {
  next       | down
  last       | end
  mark       | tab
  open       | enter
  accept     | down + enter
  second_row | down + down + enter
  third_row  | up + up + enter
  last_row   | up + enter
  send       | "x" + enter
  new_line   | "\ny"
  review     | ctrl_r
  later      | right
  back       | escape
}

test "whatever a checker presses, on a screen of any size, each change adds one entry" (
  strokes: List<Stroke>,
  columns: u8,
  rows_high: u8,
) {
  var desk = Desk.checking(finished("Cod 12 kg\nHake 7 kg\nNet torn", "Cod 13 kg\nHake 7 kg"))
  desk.session.resize((Int(columns), rows_high % 64))
  for stroke in strokes {
    before = copy desk.app.job
    _ = desk.press(stroke.keys)
    record = desk.app.job.record()
    if desk.app.job != before {
      expect record[..record.size - 1] == before.record() and Store.saved == desk.app.job
    }
  }
}
