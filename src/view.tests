import ./desk { Desk, FakeStore, up }
import ./job { Job }
import ./store { Store }

with Store = FakeStore {}

test "lines are numbered, and an earlier one can be mended" {
  var desk = Desk.new(Job.new())
  screen = desk.press("cod 12\rhake 7{up}5")
  expect screen.contains("1  cod 125") and screen.contains("2  hake 7")
}

test "the cursor's line stays in sight in a long draft" {
  var desk = Desk.new(Job.new())
  for number in 1..=60 { _ = desk.press("haul {number}\r") }
  expect desk.press("").contains("60  haul 60")
  expect desk.press(up.repeat(60)).contains("1  haul 1 ")
}

test "a paste is cleaned" {
  var desk = Desk.new(Job.new())
  _ = desk.press("\x1b[200~cod\t12\r\nhake\x07\x1b[201~")
  expect desk.app.editor.text() == "cod 12\nhake"
}

test "the draft is saved each second, and a failure shows until a save succeeds" {
  var desk = Desk.new(Job.new())
  Store.is_full = true
  _ = desk.press("cod")
  expect desk.wait(1s).contains("Not saved: the disk is full")
  Store.is_full = false
  expect not desk.wait(1s).contains("Not saved")
  expect Store.saved?.draft == "cod"
}
