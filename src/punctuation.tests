import ./desk { FakeStore, cannot_tell, committed, enter, f2, f3, f5, stops, take_his }
import ./store { Store }

with Store = FakeStore {}

fn stripped(text: Str, keeps_lone_marks: Bool = true) -> Text {
  strip(text.char_list(), keeps_lone_marks).map(char => "{char}").join("")
}

test "each kind of punctuation is taken out, and leaves no space" {
  for mark in ".,:;!-\u{2010}\u{2011}()'\"‘’‚“”„".chars {
    expect stripped("{mark}cod{mark}end{mark}\n") == "codend\n"
  }
}

test "a question mark stays, and so does all that isn't punctuation" {
  for other in "?/[]*&%°+−–—…«·".chars { expect stripped("cod{other}, ling") == "cod{other} ling" }
}

test "a word that's nothing but punctuation stays whole, if that's asked for" {
  text = "\" disc., - (?) ...\n''"
  expect stripped(text) == "\" disc - ? ...\n''"
  expect stripped(text, keeps_lone_marks: false) == " disc  ? \n"
}

test "a mark that could be part of a number stays" {
  joined =
    "12.5 12,5 1,200.5 .5 -2 -.5 \u{2010}2 -~2 +/-2 -½ ١.٢ No.5 air-2 10-12 12:30 5'6 12(5 2-"
  for text in joined.words() { expect stripped(text) == text }
  for text in ["12. 5", "12, 5", "air- 2", "air-\n2", "6'-", "6', 7'"] {
    expect stripped(text) == text
  }
}

test "a mark that's only next to a number is taken out" {
  (text, expected) = each(
    ("cod 12.", "cod 12"),
    ("12, hake: 7.5; (-2)!", "12 hake 7.5 -2"),
    ("No. 5, \"haul 3\"", "No 5 haul 3\""),
    ("\"haul 3.\" '4 boxes'", "haul 3. 4 boxes"),
    ("\"about 6'\"", "about 6'"),
    ("Haul 3: 120 kg., 4 boxes", "Haul 3 120 kg 4 boxes"),
    ("3-inch,mesh:6", "3inchmesh6"),
    ("cod 12.\n5 hake", "cod 12\n5 hake"),
  )
  expect stripped(text) == expected
}

test "punctuation is no stop after F5, and the text is hers" {
  first = `Net torn, mended on deck. / Capt's log says (roughly) "no damage"`
  second = "Net torn; mended on deck / Capts log says roughly no damage"
  desk = committed(first, f5, second)
  expect stops(desk.paragraph()) == []
    and desk.app.job.report().text == second.replace(" / ", "\n") + "\n"
  expect stops(committed(first, each("", f5 + f5), second).paragraph()).size == 4
}

test "F5 works together with F2 and F3" {
  seal = "Seal near cod-end, alive"
  expect stops(committed(seal, f5, "Seal near codend alive").paragraph()) == []
  expect stops(committed(seal, f5, "Seal near cod end alive").paragraph())
    == [("cod-end, ", "cod end ")]
  expect stops(committed(seal, f5 + f3, "Seal near cod end alive").paragraph()) == []

  (first, second) = ("Wind rose. Gear stowed, all well", "Wind rose, gear stowed all well.")
  expect stops(committed(first, f5, second).paragraph()) == [("Gear ", "gear ")]
  expect stops(committed(first, f5 + f2, second).paragraph()) == []
}

test "a stop, a ruling and the list keep the punctuation that was typed" {
  first = "Net torn, mended on deck. / Seas rough, no sample."
  second = "Net torn mended on dock / Seas rough no sample"
  var desk = committed(first, f5, second)
  expect stops(desk.paragraph()) == [("deck.\n", "dock\n")]
    and desk.press("").contains("First typing   deck.")
  _ = desk.press(take_his)
  expect desk.app.job.report().text == "Net torn mended on deck.\nSeas rough no sample\n"

  desk = committed(first, f5, second)
  _ = desk.press(cannot_tell + enter)
  expect desk.app.job.report().uncertain_list()
    == "[?1] line 1\n  first typing:  deck.\n  second typing: dock\n"
}

test "a ditto mark and a question mark are stops after F5" {
  first = `cod kept, iced / " disc., small / skate? released`
  desk = committed(first, each(f5, f5 + f3), "cod kept iced / disc small / skate released")
  expect stops(desk.paragraph()) == [(`" disc., `, "disc "), ("skate? ", "skate ")]
}

test "a skipped line is the only stop after F5" {
  first = "Net torn, port wing. / Mended on deck. / Seas rough, no sample."
  var desk = committed(first, f5, "Net torn port wing / Seas rough no sample")
  expect stops(desk.paragraph()) == [("Mended on deck.\n", "")]
  expect desk.press("").contains("did the second typist skip this line?")
}

test "a sign and a decimal point are stops after F5, and other punctuation by a number isn't" {
  first = "Haul 3, cod 12.5 kg. / Air -2 C (at 04:15). / Depth 54."
  expect stops(committed(first, f5, "Haul 3 cod 125 kg / Air 2 C at 04:15 / Depth 54").paragraph())
    == [("12.5 ", "125 "), ("-2 ", "2 ")]
}

test "a mark for feet, inches or minutes is a stop after F5, and other quotation marks aren't" {
  shark = "Shark about 6' long"
  (first, second, expected): (Str, Str, List<(Text, Text)>) = each(
    (shark, `Shark about 6" long`, [("6' ", `6" `)]),
    (shark, "Shark about 6 long", [("6' ", "6 ")]),
    (shark, "Shark, about 6' long.", []),
    ("at 41°55.6'N", "at 41°55.6N", [("41°55.6'N\n\n", "41°55.6N\n\n")]),
    (`Capt's log says "no damage"`, "Capts log says no damage", []),
    (`log says "lost 2"`, "log says lost 2", [("2\"\n\n", "2\n\n")]),
  )
  expect stops(committed(first, f5, second).paragraph()) == expected
}
