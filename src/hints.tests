import ./compare { Tolerance }
import ./desk { commit, handed_over }

const notes = """
  Left port at 0415 in fog
  Haul 1 cod 120 kg
  Haul 2 cod 95 kg
  Gear fouled on a wreck

  Two porpoises off the bow
  """

fn hints_for(lines: Str) -> List<Hint> { handed_over(notes).hints(lines) }

test "a slip is pointed out at the line that shows it" {
  expect hints_for("") == [] and hints_for("\n\n") == []
  expect hints_for("Left port at 0415 in fog\nHaul 2 cod 95 kg\n")
    == [Hint { line: 1, slip: :skipped(1) }]
  expect hints_for("\nGear fouled on a wreck\n") == [Hint { line: 1, slip: :skipped(3) }]
  expect hints_for("Left port at 0415 in fog\n".repeat(2)) == [Hint { line: 1, slip: :repeated }]
  expect hints_for("Vessel Marigold out of Newlyn\n") == [Hint { line: 0, slip: :unmatched }]
}

test "a guess at a number gets no hint, whether it's right or wrong" (
  guess: u16,
  is_negative: Bool,
) {
  sign = if is_negative { "-" } else { "" }
  draft = "Left port at 0415 in fog\nHaul 1 cod {sign}{guess} kg\n"
  expect hints_for(draft) == [] and handed_over(notes).caution(draft) == :goes_on
}

// This is a limit, which README.md gives. Numbers have to count here, since they may be all that
// tells a skipped haul from the next.
test "hints favor the right number if she types a line twice, or garbles it" {
  for his in [12, 13] {
    job = handed_over("Net torn\nCod {his} kg at dawn")
    expect job.hints("Net torn\nCod 12 kg at dawn\nCod 13 kg at dawn\n")
      == [Hint { line: if his == 12 { 2 } else { 1 }, slip: :unmatched }]
    expect job.hints("Net torn\nCod 12 kg at dawnCod 12 kg at dawn\n").is_empty() == (his == 12)
  }
}

test "a paragraph that's typed again is a repeat" {
  var job = handed_over(notes)
  commit(edit job, notes.cut_text("\n\n").0)
  expect job.hints("Left port at 0415 in fog\n") == [Hint { line: 0, slip: :repeated }]
}

test "a commit is questioned only if it looks early or misplaced" {
  job = handed_over(notes)
  whole = notes.cut_text("\n\n").0
  expect job.caution(whole) is none
  expect job.caution(whole.replace("120", "127")) is none
  expect job.caution(whole.replace("Haul 1 cod 120 kg\n", "")) is none
  expect job.caution(whole.replace("\nGear fouled on a wreck", "")) == :goes_on
  expect job.caution("Gear fouled on a wreck") == :skipped(3)
  expect job.caution("Vessel Marigold out of Newlyn") == :no_match
}

test "two skipped lines are questioned, even if they're the same" {
  job = handed_over("Haul 1 cod 12 kg\nnet came up empty\nnet came up empty\nWind rose to a gale")
  expect job.caution("Haul 1 cod 12 kg\nWind rose to a gale") == :skipped(2)
}

type Skipped = List<Bool> where 2 <= it.size <= 6

test "she's asked about as many skipped lines as the hint gives" (are_empty: Skipped) {
  skipped = are_empty.map(is_empty => if is_empty { "net came up empty\n" } else { "net torn\n" })
  (above, below) = ("Left port at 0415 in fog\n", "Wind rose to a gale by dusk and fell again\n")
  job = handed_over(above + skipped.join("") + below)
  expect job.hints(above + below) == [Hint { line: 1, slip: :skipped(skipped.size) }]
  expect job.caution(above + below) == :skipped(skipped.size)
}

table Remark | text: Str {
  word       | "Calm"
  line       | "No birds seen"
  long_line  | "Steamed north overnight to new grounds"
  two_lines  | "Calm\nNo birds seen"
}

// Words of hers that he doesn't have, which the search may set against what she skipped.
table Stray | text: Str {
  no_words  | ""
  word      | "Then "
  line      | "Haul 2\n"
  long_line | "Haul 2 on rough ground\n"
}

test "no paragraph that she skipped is uncovered without a question" (
  remark: Remark,
  stray: Stray,
  is_inside_hers: Bool,
  is_after_alone: Bool,
  tolerance: Tolerance,
) {
  (above, below) = ("Haul 1 cod 120 kg\nling 7 kg", "hake 98 kg kept\nskate 12 kg returned alive")
  var job = handed_over("{above}\n\n{remark.text}\n\n{below}"), draft = "{stray.text}{below}"
  job.set_tolerance(tolerance)
  if is_inside_hers { draft = "{above}\n{draft}" } else { commit(edit job, above) }
  if is_after_alone {
    job.set_draft("Wind rose")
    job.commit_alone()
  }

  caution = job.caution(draft)
  commit(edit job, draft)
  expect job.paragraphs.any(done => done.first_text().contains(remark.text)) and caution is not none
}

test "one skipped line inside his paragraph brings no question, wherever her last commit ended" {
  (above, below) = ("Haul 1 cod 120 kg\nling 7 kg", "hake 98 kg kept\nskate 12 kg returned alive")
  gaps_around = each(("\n", "\n"), ("\n\n", "\n"), ("\n", "\n\n"))
  var job = handed_over("{above}{gaps_around.0}No birds seen{gaps_around.1}{below}")
  expect job.caution("{above}\n{below}") is none

  commit(edit job, above)
  expect job.caution(below) is none
  job.set_draft("Wind rose")
  job.commit_alone()
  expect job.caution(below) is none
}

test "a short paragraph that she runs into her next isn't skipped, even if it's mistyped" {
  typed = each("No birds seen\n", "No birds seen ", "NO BIRDS, SEEN\n", "Mo bird seen\n")
  job = handed_over("No birds seen\n\nhake 98 kg kept\nskate 12 kg returned alive")
  expect job.caution("{typed}hake 98 kg kept\nskate 12 kg returned alive") is none
}

test "a short paragraph that she joins to a word isn't skipped, if she ignores line breaks" {
  var job = handed_over("Haul 1 cod 12\n\nkg\n\nNet torn on a wreck\n\nWind rose")
  job.set_tolerance(Tolerance { spacing: :loose })
  expect job.caution("Haul 1 cod 12kg Net torn on a wreck") is none
}

test "she's told of a skipped paragraph, and not just that his next goes on" {
  job = handed_over("No birds seen\n\nhake 98 kg kept\nskate 12 kg returned alive")
  expect job.caution("hake 98 kg kept") == :skipped_paragraph
}

test "a line gets no hint for how the keyboard sent its accents" {
  line = "Mare\u{301}e e\u{301}tale, pe\u{302}che\u{301} e\u{301}perlan\n"
  expect handed_over(line + "Wind rose").hints(line) == []
}
