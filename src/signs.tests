import ./desk {
  Desk, FakeStore, commit, committed, ctrl_d, f5, go_ahead, handed_over, stops, take_his,
}
import ./slips { Slip, Typist }
import ./store { Store }

with Store = FakeStore {}

test "a minus sign at the end of a line is a stop, even if she skips or repeats a line there" {
  first = "Calm, air temp- / 2 C at dawn / wind west"
  (second, slip): (Str, (Text, Text)) = each(
    ("Calm air temp / wind west", ("2 C at dawn\n", "")),
    ("Calm air temp / Calm air temp / 2 C at dawn / wind west", ("", "Calm air temp\n")),
  )
  var desk = committed(first, f5, second)
  expect stops(desk.paragraph()).sorted() == [slip, ("temp-\n", "temp\n")]
  expect desk.text_after(take_his.repeat(2)) == "Calm air temp- / 2 C at dawn / wind west"
}

test "a hyphen where she stops short is a stop only if his hidden line starts with a digit" {
  (hidden, expected): (Str, List<(Text, Text)>) =
    each(("2 C at dawn", [("temp-\n", "temp\n\n")]), ("cold at dawn", []))
  var desk = Desk.new(handed_over("Calm, air temp-\n{hidden}"))
  expect desk.press("{f5}Calm air temp{ctrl_d}").contains("paragraph goes on after yours")
  expect not desk.press(go_ahead).contains("dawn") and desk.app.job.has_hidden_text()
  expect stops(desk.paragraph()) == expected
}

// The paper has a sign at the end of its second line, and that sign's digit on its third.
test "a sign that one typist left out is a stop, whichever lines either skips or repeats" (
  slips: List<(Slip, u8)>,
  drops_sign: Typist,
  has_last_line: Bool,
  spacing: compare.Spacing,
) {
  var paper: List<Text> = ["Left port in fog, engine sound", "Calm, air temp-", "2 C at dawn"]
  if has_last_line { paper.push("wind west and backing by noon") }
  var copies = [copy paper, copy paper]
  copies[Int(drops_sign)][1] = "Calm air temp"
  for (slip, place) in slips.first_items(2) {
    lines = copies[Int(slip.typist)]
    at = Int(place) % lines.size
    if slip.is_repeat or not lines[at].contains("temp") {
      slip.apply(at, edit copies[0], edit copies[1])
    }
  }

  var job = handed_over(copies[0].join("\n"))
  job.set_tolerance(Tolerance { spacing, ignores_punctuation: true })
  commit(edit job, copies[1].join("\n"))
  job.finish()

  // If both of them skipped the digit, nothing shows that it's a sign.
  facing = job.paragraphs[0].pieces.last_where(
    piece => piece.first.contains("temp") and piece.second.contains("temp")
  )
  if copies.any(lines => lines.has(paper[2])) { expect facing?.status != :agreed }
}

const endings = ["", "-", ".", ",", "'", ")", "-)", " -"]

test "readings differ before a digit exactly when typing one after both would part them" {
  (word, gaps) = (each("temp", "12"), each((" ", " "), (" ", "\n"), ("\n", "\n"), ("\n", "\n\n")))
  tolerance = Tolerance { spacing: each(compare.Spacing.all), ignores_punctuation: true }

  // In the middle of both lines, the digit counts as it would on the next line.
  digit = if gaps == (" ", " ") { "\n0" } else { "0" }
  for his in endings {
    for hers in endings {
      (first, second) = ("{word}{his}{gaps.0}", "{word}{hers}{gaps.1}")
      is_parted = compare.agree(first, second, tolerance)
        and not compare.agree(first + digit, second + digit, tolerance)
      expect differ_before_digit(first, second, tolerance) == is_parted
    }
  }
}
