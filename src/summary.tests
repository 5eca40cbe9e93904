import ./desk {
  Desk, FakeStore, cannot_tell, ctrl_d, ctrl_r, enter, escape, f2, f3, f4, go_ahead, handed_over,
  left, right, take_his,
}
import ./store { Store }

with Store = FakeStore {}

const finish = ctrl_d + go_ahead

test "the job ends only when she says that the paper does" {
  var desk = Desk.new(handed_over("Cod 12 kg"))
  expect desk.press("Cod 12 kg{ctrl_d}").contains("Type paragraph 2")
  expect desk.press(ctrl_d).contains("The first typing ends here too")
  screen = desk.press(go_ahead)
  expect screen.contains("Verified text") and screen.contains("Cod 12 kg")
  expect screen.contains("No reading is uncertain")
}

test "finishing early is questioned, and leaves the rest to settle" {
  var desk = Desk.new(handed_over("Cod 12 kg\n\nTwo porpoises"))
  question = desk.press("Cod 12 kg{ctrl_d}{ctrl_d}")
  expect question.contains("The first typing goes on") and not question.contains("porpoises")
  expect desk.press(go_ahead).contains("did the second typist skip this line?")
  expect desk.press(take_his).contains("Verified text")
}

test "an uncertain reading can be settled after the job is finished" {
  var desk = Desk.new(handed_over("Cod 12 kg at 40 fm"))
  screen = desk.press("Cod 13 kg at 48 fm{ctrl_d}{take_his}{cannot_tell}{enter}{finish}")
  expect screen.contains("Cod 12 kg at [?1] fm") and screen.contains("1 uncertain reading")
  expect desk.press(ctrl_r).contains("»48«")
  expect desk.press(take_his).contains("Cod 12 kg at 40 fm")
}

test "a finished job is reviewed from its first uncertain reading, or else its first ruling" {
  var desk = Desk.new(handed_over("cod 120 kg\n\nhake 85 kg\n\nling 7 kg"))
  for typed in ["cod 126 kg", "hake 35 kg", "ling 1 kg"] {
    _ = desk.press(typed + ctrl_d + take_his)
  }

  expect desk.press(finish + ctrl_r).contains("»126«")
  expect desk.press(right + cannot_tell + enter).contains("1 uncertain reading")
  expect desk.press(ctrl_r).contains("»35«")
}

table Stroke | keys: Text {
  right_line | "Cod 12 kg at dawn\r"
  wrong_line | "Cod 13 kg at dawn\r"
  new_line   | "\r"
  commit     | ctrl_d
  accept     | take_his  // These keys also answer a question.
  give_up    | cannot_tell
  review     | ctrl_r
  back       | escape
  earlier    | left
  later      | right
  case       | f2
  spacing    | f3
  alone      | f4
  erase      | "\x7f"
}

test "whatever she presses, on a screen of any size, a paragraph that she never types stays hidden" (
  strokes: List<Stroke>,
  columns: u8,
  rows: u8,
) {
  var desk = Desk.new(handed_over("Cod 12 kg at dawn\nCod 12 kg at dawn\n\nZZ ZZZ Z ZZ"))
  desk.session.resize((Int(columns), rows % 64))
  for stroke in strokes {
    screen = desk.press(stroke.keys)
    expect desk.app.job.stage is :typed_twice or not screen.contains("Z")
  }
}

type Strokes = List<Stroke> where it.size <= 12

// The claims stop at what the screens may read. This compares what they draw.
test "her screen is the same whatever is hidden, apart from the hints and the question" (
  strokes: Strokes,
  other_rest: Text,
) {
  (other_weight, is_full) = each((12, false), (47, false), (47, true))
  var one = Desk.new(handed_over("Cod 12 kg at dawn\n\nHake 7 kg\nNet torn\n\nWind rose"))
  var other = Desk.new(handed_over("Cod {other_weight} kg at dawn\n\nLing {other_rest}"))
  Store.is_full = is_full
  for stroke in [Stroke.right_line] + strokes + [Stroke.commit] {
    (seen, other_seen) = (one.look_after(stroke.keys), other.look_after(stroke.keys))
    if one.app.job.paragraphs != other.app.job.paragraphs { break }
    if one.app.screen != other.app.screen { break }
    if one.app.hints == other.app.hints { expect seen == other_seen }
  }
}
