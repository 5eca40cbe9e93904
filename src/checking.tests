import ./desk {
  Desk, FakeStore, down, end, finished, home, make, page_down, page_up, tab, two_hauls_job, up,
}
import ./store { Store }

with Store = FakeStore {}

// The rows of the text's panel that have something on them, with single spaces.
fn rows(screen: Str) -> List<Text> {
  inside = screen.lines().filter_map(row => row.strip_prefix("│").map(rest => copy rest))
  inside.map(row => row.replace("│", "").words().list().join(" ")).filter(row => row != "")
}

fn current(screen: Str) -> Text {
  rows(screen).filter_map(row => row.strip_prefix("▸").map(rest => copy rest.trim())).join(" / ")
}

test "the text is shown with its line numbers, and the amended lines are marked" {
  var job = two_hauls_job()
  make(edit job, :amend(1, :correct("cod 120 kg kept\nling 7 kg kept")))
  make(edit job, :amend(3, :strike_out))
  make(edit job, :amend(6, :query))
  var desk = Desk.checking(job)
  expect rows(desk.press(home)) == [
    "▸ 1 Haul 1 depth 54 fm",
    "2 cod 120 kg kept corrected",
    "3 ling 7 kg kept corrected",
    "4 hake 85 kg kept",
    "No birds seen struck out",
    "6 Haul 2 depth 61 fm",
    "7 cod [?1] kg kept",
    "8 [?2] queried",
  ]
}

test "the keys move among the lines that aren't blank, and Tab among the marks" {
  var job = two_hauls_job()
  make(edit job, :amend(1, :query))
  var desk = Desk.checking(job)
  expect current(desk.press(up + down.repeat(3))) == "5 No birds seen"
  expect current(desk.press(end + down)) == "9 hake 12 kg kept"
  expect current(desk.press(tab)) == "2 [?2] queried"
  expect current(desk.press(tab)) == "8 cod [?1] kg kept"
  expect current(desk.press(up + up)) == "5 No birds seen"
  expect current(desk.press(home)) == "1 Haul 1 depth 54 fm"
}

test "paging through a long text passes over no line" {
  lines = List.filled_by(60, at => "haul{at}x {"cod 12 kg ".repeat(at % 4 * 5)}end")
  notes = lines.chunks(2).map(pair => pair.join("\n")).join("\n\n")
  var desk = Desk.checking(finished(notes, notes))
  for key in [page_down, page_up] {
    var seen = desk.press("")
    for _ in 0..20 { seen.add(desk.press(key)) }
    expect List.filled_by(60, at => at).all(at => seen.contains("haul{at}x"))
    expect current(desk.press("")).contains(if key == page_down { "haul59x" } else { "haul0x" })
  }
}
