import ./desk {
  Desk, FakeStore, cannot_tell, ctrl_d, ctrl_r, ctrl_u, enter, escape, f2, go_ahead, handed_over,
  left, neither, right, take_hers, take_his, up,
}
import ./job { Job }
import ./report { Report }
import ./store { Store }
import ./typing

with Store = FakeStore {}

const notes = "Left port at 0415\nGear fouled on a wreck\nCod 12.5 kg\n\nTwo porpoises off the bow"
const with_wrong_weight = "Left port at 0415\rGear fouled on a wreck\rCod 125 kg"

test "a paragraph that agrees doesn't stop her" {
  ending = each(ctrl_d, "\r\r", "\r \r")
  var desk = Desk.new(handed_over(notes))
  screen = desk.press("{f2}left  port at 0415\rGear fouled on a wreck\rCOD 12.5 kg{ending}")
  expect screen.contains("Paragraph 1: both typings agree") and screen.contains("Type paragraph 2")
  expect not screen.contains("porpoises")
}

test "a wrong number is shown only after the commit, and is settled by a choice" {
  var desk = Desk.new(handed_over(notes))
  expect not desk.press(with_wrong_weight + enter).contains("12.5")
  screen = desk.press(ctrl_d)
  expect screen.contains("Disagreement 1 of 1: the numbers differ")
    and screen.contains("Cod »125« kg")
  expect screen.contains("First typing   12.5") and screen.contains("Second typing  125")

  settled = desk.press(take_his)
  expect settled.contains("1 settled, 0 uncertain") and settled.contains("Cod 12.5 kg")
}

test "a skipped or repeated line is one stop" {
  var desk = Desk.new(handed_over(notes))
  screen = desk.press("Left port at 0415\rCod 12.5 kg\rCod 12.5 kg{ctrl_d}")
  expect screen.contains("1 of 2: did the second typist skip this line?")
  expect desk.press(take_his).contains("2 of 2: did the second typist repeat this line?")
  expect desk.press(take_his).contains("2 settled")
}

test "typing on without looking settles nothing" (typed: List<u8>) {
  var desk = Desk.new(handed_over(notes))
  _ = desk.press(with_wrong_weight + ctrl_d)
  for byte in typed {
    _ = desk.press(if 32 <= byte < 127 { "{Char(byte)}" } else { enter })
  }

  expect desk.app.job.first_open() is not none
}

test "an early commit is questioned, and the rest stays hidden either way" {
  var desk = Desk.new(handed_over(notes))
  question = desk.press("Left port at 0415{ctrl_d}")
  expect question.contains("paragraph goes on after yours") and not question.contains("Gear")
  expect desk.press(enter).contains("Type paragraph 1")

  screen = desk.press(ctrl_d + go_ahead)
  expect screen.contains("Type paragraph 2") and not screen.contains("Gear")
}

test "a commit that can't be saved shows nothing" {
  var desk = Desk.new(handed_over(notes))
  Store.is_full = true
  screen = desk.press(with_wrong_weight + ctrl_d)
  expect screen.contains("Not saved")
    and screen.contains("Cod 125 kg")
    and not screen.contains("12.5")
}

test "a ruling that can't be saved is asked for again" {
  var desk = Desk.new(handed_over(notes))
  _ = desk.press(with_wrong_weight + ctrl_d)
  Store.is_full = true
  screen = desk.press(take_his)
  expect screen.contains("Not saved") and screen.contains("Disagreement 1 of 1")
}

fn statuses(desk: Desk) -> List<paragraph.Status> {
  desk.app.job.disagreements().map(place => desk.app.job.piece(place).status)
}

test "she can type what the paper says, starting from her own reading" {
  var desk = Desk.new(handed_over(notes))
  _ = desk.press(with_wrong_weight + ctrl_d)
  expect desk.press(neither).contains("What does the paper say?")
  expect desk.press(".7{enter}").contains("Cod 125.7 kg")
}

test "she can leave a reading uncertain, with a note" {
  var desk = Desk.new(handed_over(notes))
  _ = desk.press(with_wrong_weight + ctrl_d + cannot_tell + "oops")
  expect desk.press(escape).contains("Can't tell") and statuses(desk) == [:open]

  screen = desk.press("{cannot_tell}water stain{enter}")
  expect screen.contains("0 settled, 1 uncertain") and screen.contains("Cod [?] kg")
  expect statuses(desk) == [:ruled(:uncertain("water stain"))]
}

test "a guess is verified only once its mark is off" {
  var desk = Desk.new(handed_over("one skate[?] and 1[?]5 cod"))
  expect desk.press("one skate[?] and 1[?]5 cod{ctrl_d}").contains("marked as hard to read")
  expect desk.press(take_his).contains("What does the paper say?")
  _ = desk.press("{enter}{take_his}{ctrl_u}1[?]5{enter}")
  expect statuses(desk) == [:ruled(:written("skate")), :ruled(:uncertain("1[?]5"))]
}

test "there's no way back to typing past an open disagreement" {
  var desk = Desk.new(handed_over(notes))
  _ = desk.press(with_wrong_weight + ctrl_d)
  expect desk.press(escape).contains("Disagreement 1 of 1")
}

test "an earlier ruling can be changed, and the draft is kept meanwhile" {
  var desk = Desk.new(handed_over("cod 12 kg\n\nhake 7 kg\n\nling"))
  _ = desk.press("cod 13 kg{ctrl_d}{take_his}hake 8 kg{ctrl_d}{take_his}lin")
  expect desk.press(ctrl_r + right).contains("hake »8« kg")
  screen = desk.press(left + left)
  expect screen.contains("cod »13« kg") and screen.contains("The first typing is right ✓")

  expect desk.press(take_hers + "g").contains("1  ling")
  expect statuses(desk) == [:ruled(:second), :ruled(:first)]
}

test "a line that she takes is shown with the rest of its paragraph" {
  var desk = Desk.new(handed_over("Cod lengths, cm\n41\n42\n42\n\nNo birds seen"))
  rows = desk.press("Cod lengths, cm\r41\r42{ctrl_d}").lines().map(row => copy row)
  expect rows[4].contains("42") and rows[5].contains("»42«")
  expect desk.press(take_his).count("42") == 2
}

test "his guess, once it's confirmed, doesn't bring his blank line with it" {
  var desk = Desk.new(handed_over("one big cod and a skate[?]\n\nray[?] on deck at dawn today"))
  _ = desk.press("one big cod and a skate ray on deck at dawn today{ctrl_d}{take_his}{enter}")
  expect statuses(desk) == [:ruled(:written("skate\nray"))]
}

test "a commit whose save may not have finished shows nothing, and can be made again" {
  var desk = Desk.new(handed_over(notes))
  Store.save.answer_next(each(:timed_out, :canceled, :malformed))
  screen = desk.press(with_wrong_weight + ctrl_d)
  expect screen.contains("Not saved: the save was interrupted") and not screen.contains("12.5")
  expect desk.press(ctrl_d).contains("Disagreement 1 of 1")
}

test "a correction is shown when she comes back to it, and she can mend it" {
  var desk = Desk.new(handed_over(notes))
  _ = desk.press(with_wrong_weight + ctrl_d + neither + ".7" + enter)
  expect desk.press(ctrl_r).contains("Neither ✓ 125.7")
  _ = desk.press(neither + "5" + enter)
  expect statuses(desk) == [:ruled(:written("125.75"))]
}

test "a draft of two paragraphs comes out as two" {
  keys = each("\x1b[200~Cod 12 kg\r\rWind rose\x1b[201~", "Cod 12 kg\r \rWind rose")
  var desk = Desk.new(handed_over("Cod 12 kg\n\nWind rose"))
  _ = desk.press(keys + ctrl_d + ctrl_d)
  expect Report.new(desk.app.job.paragraphs).text == "Cod 12 kg\n\nWind rose\n"
}

test "a draft is committed a paragraph at a time, and the rest stays hidden meanwhile" {
  var desk = Desk.new(handed_over("Cod 12 kg\n\nTwo porpoises"))
  _ = desk.press("\x1b[200~Cod 13 kg\r\rTwo dolphins\x1b[201~{ctrl_d}")
  expect Store.saved?.draft == "Two dolphins\n\n"
  screen = desk.press(take_his)
  expect screen.contains("1  Two dolphins") and not screen.contains("porpoises")
  expect desk.press(enter).contains("porpoises")
}

test "Tab in a correction types a space, so that two numbers don't run together" {
  var desk = Desk.new(handed_over(notes))
  _ = desk.press(with_wrong_weight + ctrl_d + neither + ctrl_u + "12\t5" + enter)
  expect statuses(desk) == [:ruled(:written("12 5"))]
}

table Keystroke | keys: Str {
  digit         | "1"
  space         | " "
  tab           | "\t"
  new_line      | "\n"
  erase         | "\x7f"
  back          | left
  above         | up
  paste         | "\x1b[200~2\t3\x0b4\x1b[201~"
}

test "keys type the same in a correction as in a draft" (strokes: List<Keystroke>) {
  keys = strokes.map(stroke => stroke.keys).join("")
  var drafting = Desk.new(Job.new()), desk = Desk.new(handed_over(notes))
  _ = drafting.press(keys)
  _ = desk.press(with_wrong_weight + ctrl_d + neither + ctrl_u + keys + enter)
  expect statuses(desk) == [:ruled(:written(typing.tidy(drafting.app.editor.text()).trim()))]
}

test "a word that neither could read stays uncertain if she only confirms it" {
  var desk = Desk.new(handed_over("cod [?] kg"))
  _ = desk.press("cod [?] kg{ctrl_d}{take_his}{enter}")
  expect Report.new(desk.app.job.paragraphs).text == "cod [?1] kg\n"
}

test "a mark that stands for something unread is never dropped by confirming alone" {
  before = each("", "1", "1.", "-", "(")
  after = each("", "5", ".5", "kg", ",")
  choice = each(take_his, take_hers, neither)
  reading = "cod {before}[?]{after} at dawn"
  var desk = Desk.new(handed_over(reading))
  _ = desk.press(reading + ctrl_d + choice + enter)

  // Only a mark that comes after a whole word says that the word is a guess.
  is_guess = before == "1" and after is "" | ","
  verified = if is_guess { "1{after}" } else { "[?1]" }
  expect Report.new(desk.app.job.paragraphs).text == "cod {verified} at dawn\n"
}

table Verdict | keys: Text {
  his         | take_his + enter
  hers        | take_hers + enter
  corrected   | neither + ctrl_u + "ray" + enter
  unsure      | cannot_tell + ctrl_u + "wet" + enter
}

test "a ruling comes out the same, whichever one it replaces" {
  (earlier, later) = (each(Verdict.all), each(Verdict.all))
  var changed = Desk.new(handed_over("one skate[?] aboard"))
  var direct = Desk.new(handed_over("one skate[?] aboard"))
  _ = changed.press("one shark[?] aboard" + ctrl_d + earlier.keys + ctrl_r + later.keys)
  _ = direct.press("one shark[?] aboard" + ctrl_d + later.keys)
  expect statuses(changed) == statuses(direct) and statuses(direct) != [:open]
}

test "if she goes back and takes a guess, she's offered that guess" {
  var desk = Desk.new(handed_over("one skate[?] aboard"))
  _ = desk.press("one shark aboard{ctrl_d}{neither}{ctrl_u}ray{enter}")
  _ = desk.press(ctrl_r + take_his + enter)
  expect statuses(desk) == [:ruled(:written("skate"))]
}

test "a note is still in the list after she confirms her ruling again" {
  var desk = Desk.new(handed_over("cod 120 kg"))
  _ = desk.press("cod 126 kg{ctrl_d}{cannot_tell}ink smudged{enter}")
  expect desk.press(ctrl_r + cannot_tell).contains("A note for the list")
  expect desk.press(enter).contains("Type paragraph 2")
  expect Report.new(desk.app.job.paragraphs).uncertain_list()
    == "[?1] line 1\n  first typing:  120\n  second typing: 126\n  note:          ink smudged\n"
}
