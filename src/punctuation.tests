fn stripped(text: Str, keeps_lone_marks: Bool = true) -> Text {
  strip(text.char_list(), keeps_lone_marks).map(char => "{char}").join("")
}

test "each kind of punctuation is taken out, and leaves no space" {
  for mark in ".,:;!-\u{2010}\u{2011}()'\"‘’‚“”„".chars {
    expect stripped("{mark}cod{mark}end{mark}\n") == "codend\n"
  }
}

test "a question mark stays, and so does all that isn't punctuation" {
  for other in "?/[]*&%°+−–—…«·".chars { expect stripped("cod{other}, ling") == "cod{other} ling" }
}

test "a word that's nothing but punctuation stays whole, if that's asked for" {
  text = "\" disc., - (?) ...\n''"
  expect stripped(text) == "\" disc - ? ...\n''"
  expect stripped(text, keeps_lone_marks: false) == " disc  ? \n"
}

test "a mark that could be part of a number stays" {
  joined =
    "12.5 12,5 1,200.5 .5 -2 -.5 \u{2010}2 -~2 +/-2 -½ ١.٢ No.5 air-2 10-12 12:30 5'6 12(5 2-"
  for text in joined.words() { expect stripped(text) == text }
  for text in ["12. 5", "12, 5", "air- 2", "air-\n2", "6'-", "6', 7'"] {
    expect stripped(text) == text
  }
}

test "a mark that's only next to a number is taken out" {
  (text, expected) = each(
    ("cod 12.", "cod 12"),
    ("12, hake: 7.5; (-2)!", "12 hake 7.5 -2"),
    ("No. 5, \"haul 3\"", "No 5 haul 3\""),
    ("\"haul 3.\" '4 boxes'", "haul 3. 4 boxes"),
    ("\"about 6'\"", "about 6'"),
    ("Haul 3: 120 kg., 4 boxes", "Haul 3 120 kg 4 boxes"),
    ("3-inch,mesh:6", "3inchmesh6"),
    ("cod 12.\n5 hake", "cod 12\n5 hake"),
  )
  expect stripped(text) == expected
}
