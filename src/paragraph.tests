import ./desk { stops }

fn compared(first: Str, second: Str, tolerance: Tolerance = Tolerance {}) -> Paragraph {
  Paragraph.new(
    first,
    second,
    align.steps(first, second, align.Earlier {}, is_committed: true),
    tolerance,
  )
}

// Returns the paragraph's text, with every disagreement given the same ruling.
fn ruled(first: Str, second: Str, ruling: Ruling, tolerance: Tolerance = Tolerance {}) -> Text {
  var paragraph = compared(first, second, tolerance), text = ""
  for at in 0..paragraph.pieces.size {
    if paragraph.pieces[at].status is :open { paragraph.settle(at, ruling) }
    text.add(paragraph.verified(at) else "?")
  }

  text
}

const lenient = Tolerance { ignores_case: true, spacing: :loose }

test "only the words that differ are stops" {
  expect stops(compared("cod 12.5 kg at -2 C\n", "cod 125 kg at 2 C\n"))
    == [("12.5 ", "125 "), ("-2 ", "2 ")]
  expect stops(compared("one big cod\n", "one cod\n")) == [("big ", "")]
  expect stops(compared("a cod 1\n2 hake b\n", "a cod 7\n8 hake b\n"))
    == [("1\n", "7\n"), ("2 ", "8 ")]
}

test "a tolerated difference isn't a stop" {
  (first, second) = ("Bycatch: 12 kg\nof  ling\n", "by catch : 12kg of ling\n")
  expect stops(compared(first, second, lenient)) == []
  expect stops(compared(first, second)) == [("Bycatch: 12 kg\n", "by catch : 12kg ")]
  expect stops(compared("of  ling\n", "of ling\n")) == []
  expect stops(compared("of  ling\n", "of ling\n", Tolerance { spacing: :exact }))
    == [("of  ", "of ")]
}

test "a number that's split in two is a stop, whatever is tolerated" {
  expect stops(compared("cod 12 5 kg\n", "cod 125 kg\n", lenient)) == [("12 5 ", "125 ")]
  expect stops(compared("at - 2 C\n", "at -2 C\n", lenient)) == [("- 2 ", "-2 ")]
}

test "a word that both typists doubt is a stop" {
  expect stops(compared("one skate[?] aboard\n", "one skate[?] aboard\n"))
    == [("skate[?] ", "skate[?] ")]
}

test "each ruling gives its own text" {
  (first, second) = ("cod 12 kg\nhake\n", "cod 17 kg\nhake\n")
  expect ruled(first, second, :first) == first and ruled(first, second, :second) == second
  expect ruled(first, second, :written("11")) == "cod 11 kg\nhake\n"
  expect ruled(first, second, :uncertain("")) == "cod ?kg\nhake\n"
}

test "a ruling leaves line breaks where they belong" {
  expect ruled("cod 12 kg\nhake 7\n", "cod 12\nhake 7\n", :first, lenient) == "cod 12 kg\nhake 7\n"
  expect ruled("cod 12\nhake 7\n", "cod 17\nhake 7\n", :written("")) == "cod \nhake 7\n"
  expect ruled("a b\nc d\ne f\n", "a b\ne f\n", :written("")) == "a b\ne f\n"
  expect ruled("a b\n  c d\ne f\n", "a b\ne f\n", :written("c x")) == "a b\n  c x\ne f\n"
}

test "a file in which different numbers are called agreed is refused" {
  saved = json.encode(compared("cod 12\n", "cod 12\n"))
  expect json.try_decode<Paragraph>(saved) is not none
  expect json.try_decode<Paragraph>(saved.replace(`"first":"cod 12`, `"first":"cod 17`)) is none
}

fn unpunctuated(spacing: compare.Spacing = :extra) -> Tolerance {
  Tolerance { spacing, ignores_punctuation: true }
}

test "ignored punctuation is no part of a stop next to it, and stays as she typed it" {
  (first, second) = ("Net torn, deck. (wet), 12.\n", "Net torn; dock wet 12\n")
  tolerance = unpunctuated(each(compare.Spacing.all))
  expect stops(compared(first, second, tolerance)) == [("deck. ", "dock ")]
  expect ruled(first, second, :first, tolerance) == "Net torn; deck. wet 12\n"
}

test "a sign or a point is a stop even if a space parts it from its digit" {
  (his, hers): (Text, Text) = each(
    ("12. 5 ", "12 5 "),
    ("12 5 ", "12, 5 "),
    ("12. 5 ", "12 6 "),
    ("12. ? 5 ", "12 ? 5 "),
    ("air- 2 ", "air 2 "),
    ("air- 2 ", "air -2 "),
    ("air-\n2 ", "air\n2 "),
  )
  tolerance = unpunctuated(each(compare.Spacing.all))
  expect stops(compared("Dawn, {his}C.\n", "Dawn {hers}C\n", tolerance)) == [(his, hers)]
}

test "a sign is a stop if only the other typist has its digit, but a comma before a word isn't" {
  expect stops(compared("air- C\n", "air 2 C\n", unpunctuated())) == [("air- ", "air "), ("", "2 ")]
  expect stops(compared("Haul 3, cod 120\n", "Haul 3 120\n", unpunctuated())) == [("cod ", "")]
}

test "a point is a stop even if the other typist has a line of her own before its digit" {
  expect stops(
    compared("cod 12. 5 kg kept\n", "cod 12\nno birds seen\n5 kg kept\n", unpunctuated(:loose))
  ) == [("12. ", "12\n"), ("", "no birds seen\n")]
}

test "a hyphen that no digit follows is no stop next to a skipped line" {
  expect stops(
    compared("seal near cod-\nend alive\nwind west\n", "seal near cod\nwind west\n", unpunctuated())
  ) == [("end alive\n", "")]
}

test "a lone mark that the other typist joined to a word is settled with that word" {
  (first, second) = ("Haul 2, bycatch: ling, ray\n", "Haul 2 bycatch : ling ray\n")
  expect stops(compared(first, second, unpunctuated())) == [("bycatch: ling, ", "bycatch : ling ")]
  expect stops(compared(first, second, unpunctuated(:loose))) == []
}

test "ignored punctuation and ignored line breaks cost no stop together" {
  (first, second) = each(
    ("Wind rose. Cod 12kg,\n", "Wind rose Cod 12\n(kg)\n"),
    ("Wind, seal alive!\n", "Wind seal alive\n!\n"),
    ("Seal near cod-\nend, alive\n", "Seal near cod end alive\n"),
    ("Haulkg -\n4.5\n", "Haul kg;- 4.5\n"),
    ("Haul -\ncod;\n", "Haul -cod\n"),
    ("Wind, seal (alive)!\n", "Wind seal alive\n!\n"),
    ("Haul\n(-2)\n- cod\n", "Haul-2\n-\n  cod\n"),
    ("Haul\n-  -\ncod;\n", "Haul   -  -cod\n"),
    ("iced,\n\" disc\n", "iced\n\"disc\n"),
  )
  expect stops(compared("{first}air at -7 C\n", "{second}air at 7 C\n", unpunctuated(:loose)))
    == [("-7 ", "7 ")]
}
