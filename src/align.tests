import random
import ./desk { FakeStore, committed, stops, take_hers, take_his }
import ./slips { Slip }
import ./store { Store }

with Store = FakeStore {}

// Returns each step that isn't plain words, with its text, and then what's left of the first.
fn outline(first: Str, second: Str, earlier: Earlier = Earlier {}) -> List<Text> {
  var lines = List<Text>(), first_at = 0, second_at = 0
  for step in steps(first, second, earlier, is_committed: true) {
    text = first[first_at..step.first_end] + second[second_at..step.second_end]
    if step.kind is not :words { lines.push("{step.kind.name}: {text.trim()}") }
    (first_at, second_at) = (step.first_end, step.second_end)
  }

  expect second_at == second.size
  if first_at < first.size { lines.push("left: {first[first_at..].trim()}") }
  lines
}

const haul_1 = "Haul 1 cod 120 kg at 54 fm\n"
const haul_2 = "Haul 2 cod 95 kg at 54 fm\n"
const haul_3 = "Haul 3 cod 80 kg at 54 fm\n"
const weather = "Wind rose to a gale by dusk\n"

test "a skipped, repeated or extra line is named, even among look-alikes" {
  all = haul_1 + haul_2 + haul_3
  expect outline(all, haul_1 + haul_3) == ["skipped_line: {haul_2.trim()}"]
  expect outline(all, haul_2 + haul_3) == ["skipped_line: {haul_1.trim()}"]
  expect outline(haul_1 + haul_3, all) == ["extra_line: {haul_2.trim()}"]
  expect outline(all, haul_1 + all) == ["second_repeat: {haul_1.trim()}"]
  expect outline(all, all + haul_3) == ["second_repeat: {haul_3.trim()}"]
  expect outline(haul_1 + all, all) == ["first_repeat: {haul_1.trim()}"]
  expect outline(all + haul_3, all) == ["first_repeat: {haul_3.trim()}"]
}

test "a line of one word can be skipped or repeated" {
  expect outline("12\n13\n14\n15\n", "12\n14\n15\n") == ["skipped_line: 13"]
  expect outline("12\n13\n", "12\n12\n13\n") == ["second_repeat: 12"]
}

test "text that she hasn't reached is left alone" {
  expect outline(haul_1 + weather, haul_1) == ["left: {weather.trim()}"]
  expect outline("{haul_1.trim()} {weather}", haul_1) == ["left: {weather.trim()}"]
  expect outline(haul_1, weather) == ["extra_line: {weather.trim()}", "left: {haul_1.trim()}"]
  expect outline("{haul_1}\n{haul_3}", haul_1 + haul_2)
    == ["extra_line: {haul_2.trim()}", "left: {haul_3.trim()}"]
}

test "lines that are broken in other places still line up" {
  expect outline(haul_1 + weather, "{haul_1.trim()} {weather}") == []
  expect outline(
    "{haul_1}\n{weather}",
    "Haul 1 cod\n120 kg at 54 fm Wind rose\nto a gale by dusk\n",
  ) == []
}

test "the place is found again after a skipped page" {
  page = List.filled_by(60, number => "Tow {number} had nothing in the net\n").join("")
  found = outline(page + haul_1 + haul_2 + weather, haul_1 + haul_2)
  expect found.count(line => line.starts_with("skipped_line")) == 60 and found.size == 61
}

test "after a paragraph was paired with a look-alike, the next gets back in step" {
  earlier = Earlier { first: haul_2, second: haul_1 }
  expect outline(haul_3, haul_2, earlier)
    == ["extra_line: {haul_2.trim()}", "left: {haul_3.trim()}"]
}

// Returns what `outline` should say of a slip that's about to be made.
fn slip_outline(slip: Slip, at: Size, first: [Text], second: [Text]) -> Text {
  match slip {
    :she_skips => "skipped_line: {first[at].trim()}"
    :she_repeats => "second_repeat: {second[at].trim()}"
    :he_skips => "extra_line: {second[at].trim()}"
    :he_repeats => "first_repeat: {first[at].trim()}"
  }
}

test "one slip of a line is found among typos, in a table of look-alike lines" (
  seed: u32,
  slip: Slip,
) {
  var rng = random.new(seed)
  lines = List.filled_by(12, row => "Haul {row} cod {100 + row} kg at {50 + row} fm\n")
  at = 1 + rng.below(10)
  var first = copy lines, second = copy lines
  for row in 0..12 {
    if row != at and rng.below(4) == 0 { second[row] = lines[row].replace("cod", "cdo") }
  }

  expected = slip_outline(slip, at, first, second)
  slip.apply(at, edit first, edit second)
  next = "Haul 12 cod 112 kg at 62 fm"
  expect outline("{first.join("")}\n{next}\n", second.join("")) == [expected, "left: {next}"]
}

const same_digits = ["125", "12.5", "1.25", "-125", "-12.5", "+12.5", "12,5", "12:5", "1/25"]

test "one slip of a line is found among lines that differ only in signs and points" (
  seed: u32,
  slip: Slip,
  joins_units: Bool,
) {
  var rng = random.new(seed), lines = same_digits.map(number => "air at {number} C\n")
  rng.shuffle(edit lines)
  at = 1 + rng.below(lines.size - 2)
  var first = copy lines
  var second = lines.map(line => if joins_units { line.replace(" C", "C") } else { copy line })
  expected = slip_outline(slip, at, first, second)
  slip.apply(at, edit first, edit second)
  expect outline(first.join(""), second.join("")) == [expected]
}

table Piece | text: Str {
  cod       | "cod"
  one       | "1"
  dash      | "-"
  accent    | "é"
  space     | " "
  line_feed | "\n"
}

test "the steps cover the second typing, whatever the two hold" (
  first: List<Piece>,
  second: List<Piece>,
) {
  _ = outline(
    first.map(piece => piece.text).join(""),
    "{second.map(piece => piece.text).join("")}x\n",
  )
}

const heading = "Haul 1 depth 54 fm"

test "a heading that he missed is one stop, and the word below it is another" {
  (his, hers, rest) = each(("120", "126", "kg cod kept"), ("cod", "cad", "120"))
  below = "{rest} / 85 kg hake kept"
  var desk = committed("{his} {below}", "", "{heading} / {hers} {below}")
  expect stops(desk.paragraph()) == [("", "{heading}\n"), ("{his} ", "{hers} ")]
  expect desk.text_after(take_hers + take_his) == "{heading} / {his} {below}"
}

test "a word that only she has stays below a heading that she missed" {
  var desk = committed("{heading} / 48 61 55", "", "52 48 61 55")
  expect stops(desk.paragraph()) == [("{heading}\n", ""), ("", "52 ")]
  expect desk.text_after(take_his + take_hers) == "{heading} / 52 48 61 55"
}
