import random
import ./desk { commit, handed_over, stops }
import ./report { Report }
import ./slips { Slip, Typist }

const two_paragraphs = "Left port at 0415\nCod 12.5 kg\n\nTwo porpoises off the bow"

test "a commit uncovers one paragraph, and its disagreements are open until they're settled" {
  var job = handed_over(two_paragraphs)
  expect job.draft == "" and job.paragraphs.is_empty()

  commit(edit job, "Left port at 0415\nCod 125 kg")
  expect job.paragraphs[0].first_text() == "Left port at 0415\nCod 12.5 kg\n\n"
  expect job.first_open() == Place { paragraph: 0, piece: 1 }

  job.settle(Place { paragraph: 0, piece: 1 }, :first)
  commit(edit job, "Two porpoises off the bow")
  expect job.first_open() is none and not job.is_complete()

  job.finish()
  expect job.is_complete() and job.paragraphs.size == 2
}

test "the first typing's next paragraph stays hidden, even if he didn't mark where it starts" {
  gap = each("\n", " ")
  var job = handed_over(two_paragraphs.replace("\n\n", gap))
  commit(edit job, "Left port at 0415\nCod 12.5 kg")
  expect job.hidden.text() == "Two porpoises off the bow\n\n"
}

test "a paragraph that the first typist missed uncovers nothing" {
  var job = handed_over(two_paragraphs)
  commit(edit job, "Vessel Marigold, out of Newlyn")
  expect job.paragraphs[0].first_text() == ""
}

test "short lines that have no word in common with his paragraph don't uncover it" {
  (first, draft) =
    each(("Wind rose again", "Crew\nAnn\nBo"), ("ZZ ZZZ Z ZZ", "Cod 13 kg at d\na\nw\nn"))
  var job = handed_over(first)
  expect job.caution(draft) == :no_match
  commit(edit job, draft)
  expect job.paragraphs[0].first_text() == ""
}

test "one word in common is enough for short lines, and two words need none" {
  expect handed_over("Crew\nAnne\nBob").caution("crew\nAnn\nBo") is none
  expect handed_over("Anne\nBob").caution("Ann\nBo") is none
}

test "what's left of the first typing at the end has to be settled" {
  var job = handed_over(two_paragraphs)
  commit(edit job, "Left port at 0415\nCod 12.5 kg")
  job.finish()
  expect not job.is_complete()
  expect job.disagreements().map(place => job.piece(place).first)
    == ["Two porpoises off the bow\n\n"]
}

test "a tolerance applies from when it's chosen" {
  var job = handed_over("COD 1\n\nHAKE 2")
  commit(edit job, "cod 1")
  job.set_tolerance(Tolerance { ignores_case: true })
  commit(edit job, "hake 2")
  expect job.disagreements() == [Place { paragraph: 0, piece: 0 }]
}

test "the saved job reads back, and doesn't show the hidden text" {
  var job = handed_over(two_paragraphs)
  commit(edit job, "Left port at 0415\nCod 125 kg")
  saved = json.encode(job)
  expect json.decode_saved<Job>(saved) == job and not saved.contains("porpoises")
}

test "any two typings are compared in full" (first: Text, drafts: List<Text>) {
  var job = handed_over(first), typed = ""
  for draft in drafts {
    if typing.is_blank(draft) { continue }
    commit(edit job, draft)
    typed.add(typing.tidy(draft))
  }

  job.finish()
  expect job.paragraphs.map(done => done.first_text()).join("") == typing.tidy(first)
  expect job.paragraphs.map(done => done.second_text()).join("") == typed
}

test "a paragraph that's committed alone is a stop for each line, and leaves his typing as it was" (
  first: Text,
  draft: Text,
  tolerance: Tolerance,
) {
  var job = handed_over("{draft}\n\n{first}")
  hidden = copy job.hidden
  job.set_tolerance(tolerance)
  job.set_draft("{draft}\ncod 12 kg")
  lines = typing.first_paragraph(job.draft).trim_end().lines().map(line => copy line.trim())
  job.commit_alone()
  expect job.hidden == hidden and job.paragraphs[0].first_text() == ""
  expect job.disagreements().map(place => copy job.piece(place).second.trim()) == lines
}

// This is a file that an earlier build wrote. Its hidden typing is "ling".
const saved_job = `
  {"stage":"second_typing","draft":"li","tolerance":{"ignores_case":true,"spacing":"extra"},
  "hidden":"bGluZwoK","paragraphs":[{"tolerance":{"ignores_case":true,"spacing":"extra"},"pieces":[
  {"kind":"words","first":"cod ","second":"cod ","status":"agreed"},
  {"kind":"words","first":"12 ","second":"13 ","status":{"ruled":"first"}},
  {"kind":"words","first":"kg, ","second":"kg, ","status":"agreed"},
  {"kind":"words","first":"skate[?] ","second":"skate[?] ","status":{"ruled":{"written":"skate"}}},
  {"kind":"words","first":"and ","second":"and ","status":"agreed"},
  {"kind":"words","first":"ray\n\n","second":"rat\n\n","status":{"ruled":{"uncertain":"wet"}}}]}]}
  `

test "a job that an earlier build saved carries on" {
  var job = json.decode_saved<Job>(saved_job)
  expect not job.tolerance.ignores_punctuation
  expect json.encode(job) == saved_job.replace("\n", "").replace(`,"spacing":"extra"`, "")
  commit(edit job, job.draft + "ng")
  job.finish()
  expect job.is_complete()
  expect Report.new(job.paragraphs).text == "cod 12 kg, skate and [?1]\n\nling\n"
}

test "a job whose file has been edited to break a rule is refused" {
  (was, now) = each(
    ("second_typing", "typed_twice"),  // It would count as finished without "ling".
    ("second_typing", "first_typing"),
    (`"12 "`, `"12"`),                   // It would run into the next word.
    (`{"written":"skate"}`, `"first"`),  // It would verify a guess.
  )
  expect json.decode_saved<Job>(saved_job.replace(was, now)) fails json.Error { .. }
}

test "a line break that she chose to ignore isn't taken for a repeated line" {
  var job = handed_over("Haul\nHake\n  Hake")
  job.set_tolerance(Tolerance { spacing: :loose })
  commit(edit job, "Haul\nHakeHake")
  expect job.disagreements() == []
}

test "ignored line breaks cost no stop and no question, even next to a real difference" {
  (first, second): (Text, Text) = each(
    ("Haul-2", "Haul\n-2"),
    ("Haul  kg\nkg  -2", "Haulkgkg-2"),
    ("Haul" + "(kept)".repeat(8), "Haul" + " \n(kept)".repeat(8)),
  )
  loose = Tolerance { spacing: :loose }
  expect stops(lined_up("{first}\nair at -7 C", "{second}\nair at 7 C", loose)) == [("-7 ", "7 ")]
}

// How one typist's copy may differ from the paper at a word, and still be the same reading.
type Quirk =
  | none_at_all
  | capitals
  | two_spaces
  | indent
  | line_break
  | run_together
  | brackets
  | semicolon

type Quirks = List<(Token, Quirk, Quirk, Bool)> where 1 <= it.size <= 40

table Token | text: Str {
  cod       | "cod"
  hake      | "Hake"
  unit      | "kg"
  count     | "12"
  depth     | "4.5"
  cold      | "-2"
  dash      | "-"
  aside     | "(kept)"
}

// `gap` is what the paper has before the word.
fn add_word(edit typed: Text, gap: Str, word: Str, quirk: Quirk, tolerance: Tolerance) {
  joins_figures = typed.trim_end_chars(added_marks).bytes.last() is some('0'..='9' | '-')
    and word[0] is '0'..='9' | '-'
  typed.add(match (quirk, tolerance.spacing) {
    (:two_spaces, :extra | :loose) => " {gap}"
    (:indent, :extra | :loose) => "{gap}  "
    (:line_break, :loose) => if gap == " " { "\n" } else { " " }
    (:run_together, :loose) if not joins_figures => ""
    else => gap
  })

  is_punctuated = tolerance.ignores_punctuation and word != "-"
  typed.add(match quirk {
    :capitals if tolerance.ignores_case => word.upper_ascii()
    :brackets if is_punctuated => "({word})"
    :semicolon if is_punctuated => "{word};"
    else => word
  })
}

const added_marks = ascii_set(");")

// Returns his copy and hers.
fn quirky_copies(quirks: Quirks, tolerance: Tolerance) -> (Text, Text) {
  var first = "Haul", second = "Haul"
  for (token, his, hers, starts_line) in quirks {
    gap = if starts_line { "\n" } else { " " }
    add_word(edit first, gap, token.text, his, tolerance)
    add_word(edit second, gap, token.text, hers, tolerance)
  }

  (first, second)
}

// Commits her paragraph, which has to line up with his, and returns it.
fn lined_up(first: Str, second: Str, tolerance: Tolerance = Tolerance {}) -> Paragraph {
  var job = handed_over("{first}\n\nWind rose by dusk")
  job.set_tolerance(tolerance)
  expect job.caution(second) is none
  commit(edit job, second)
  expect job.paragraphs.size == 1
  job.paragraphs[0]
}

test "she's never stopped for differences that she chose to ignore" (
  quirks: Quirks,
  tolerance: Tolerance,
) {
  (first, second) = quirky_copies(quirks, tolerance)
  expect stops(lined_up(first, second, tolerance)) == []
}

test "a wrong number among ignored differences is the only stop" (
  quirks: Quirks,
  tolerance: Tolerance,
) {
  (first, second) = quirky_copies(quirks, tolerance)

  // This line has as many numbers as can be run together above it, so the paragraphs always line
  // up.
  last = List.filled_by(42, length => "{100 + length}").join(" ")
  expect stops(lined_up("{first}\n{last} -7 C", "{second}\n{last} 7 C", tolerance))
    == [("-7 ", "7 ")]
}

// This is a limit, which README.md gives. The search goes by words.
test "a paragraph that's mostly run together lines up only if it agrees" {
  var job = handed_over("Haul\nkg\nHake(kept)\nHake cod\nHake\nair at -7 C")
  job.set_tolerance(Tolerance { spacing: :loose })
  expect job.caution("HaulkgHake (kept)Hake codHake\nair at -7 C") is none
  expect job.caution("HaulkgHake (kept)Hake codHake\nair at 7 C") == :no_match
}

test "a line that differs from its neighbor by a sign isn't a repeat, and is one stop" {
  (above, below) = ("Dawn watch\nair 2.5 C\n", "air -2.5 C\nWind rose\n")
  expect handed_over("{above}Wind rose").hints(above + below)
    == [Hint { line: 2, slip: :unmatched }]
  expect stops(lined_up(above + below, "Dawn watch\nair 2.5 C\nWind rose"))
    == [("air -2.5 C\n", "")]
}

test "the first line of a list is one stop if he missed it" {
  expect stops(lined_up("42\n43\n44", "41\n42\n43\n44")) == [("", "41\n")]
}

test "a long line that he missed doesn't uncover his next paragraph" {
  rows = List.filled_by(6, at => "cod of length 2{at} cm kept on ice in the hold\n")
  var job = handed_over("{rows[0]}{rows[1]}{rows[3]}\n{rows[4]}{rows[5]}")
  commit(edit job, rows[..4].join(""))
  expect job.hidden.text() == "{rows[4]}{rows[5]}\n" and job.disagreements().size == 1
}

table Row | before: Str      | after: Str {
  bare    | ""               | ""
  short   | "cod "           | " kg"
  long    | "cod of length " | " cm kept on ice in the hold"
}

test "a skipped or repeated line is one stop, wherever it is in its paragraph" (
  seed: u32,
  row: Row,
  slip: Slip,
  ignores_punctuation: Bool,
) {
  var rng = random.new(seed)
  paper = List.filled_by(3, list => {
    List.filled_by(2 + rng.below(4), at => "{row.before}{list + 1}{at}{row.after}")
  })

  var his = copy paper, hers = copy paper
  list = rng.below(3)
  at = rng.below(paper[list].size)
  slip.apply(at, edit his[list], edit hers[list])

  // If she ignores punctuation, each of them ends each line however they like.
  endings = ["", ".", ",", ":"][..if ignores_punctuation { 4 } else { 1 }]
  for edit lines in his {
    for edit line in lines { line.add(endings[rng.below(endings.size)]) }
  }

  for edit lines in hers {
    for edit line in lines { line.add(endings[rng.below(endings.size)]) }
  }

  var job = handed_over(his.map(lines => lines.join("\n")).join("\n\n"))
  job.set_tolerance(Tolerance { ignores_punctuation })
  for lines in hers { commit(edit job, lines.join("\n")) }
  job.finish()
  readings = job.disagreements().map(place => job.piece(place).first + job.piece(place).second)
  expect readings.map(reading => copy reading.trim().trim_end_chars(line_endings))
    == [paper[list][at]]
}

const line_endings = ascii_set(".,:")

test "a line that she types again with other punctuation is a repeat, if she ignores that" {
  var job = handed_over("cod 12.\nhake 13.\nling 14.")
  job.set_tolerance(Tolerance { ignores_punctuation: true })
  expect job.hints("cod 12\ncod 12,\n") == [Hint { line: 1, slip: :repeated }]
  expect job.hints("cod 12\ncod 1.2\n") != [Hint { line: 1, slip: :repeated }]
}

test "positions that she types without spaces cost no stop, next to a real difference" {
  first = "shot 54° 31' N 2° 11' W\ncod 120 kg\nhauled 54° 32' N 2° 12' W"
  second = "shot 54°31'N 2°11'W\ncod 126 kg\nhauled 54°32'N 2°12'W"
  expect stops(lined_up(first, second, Tolerance { spacing: :loose })) == [("120 ", "126 ")]
}

test "twenty words of a line can be typed as one, by either typist" {
  apart = "a b c d e f g h i j k l m n o p q r s t"
  joined = apart.replace(" ", "")
  (first, second): (Text, Text) = each((apart, joined), (joined, apart))
  expect stops(lined_up("{first} 120 kg", "{second} 126 kg", Tolerance { spacing: :loose }))
    == [("120 ", "126 ")]
}

type Parts = Int where 2 <= it <= 20
type Groups = List<(Parts, Bool, Bool)> where 1 <= it.size <= 8

test "words that either typist runs together line up, however little else there is" (
  groups: Groups,
  is_weight_first: Bool,
) {
  var first = "", second = ""
  for at, (count, he_joins, ends_line) in groups {
    parts = List.filled_by(count, part => if part % 3 == 2 { "N" } else { "{at}{part}°" })
    gap = if ends_line { "\n" } else { " " }
    first.add(parts.join(if he_joins { "" } else { " " }) + gap)
    second.add(parts.join(if he_joins { " " } else { "" }) + gap)
  }

  (first, second) = if is_weight_first {
    ("cod 120 kg\n{first}", "cod 126 kg\n{second}")
  } else {
    ("{first}cod 120 kg", "{second}cod 126 kg")
  }

  expect stops(lined_up(first, second, Tolerance { spacing: :loose })) == [("120 ", "126 ")]
}

type WordSlip = first_mistyped | first_missed | second_mistyped | last_mistyped_above
type Width = Int where 2 <= it <= 6

// Returns the lines that come of taking, at each stop, whichever reading has words of the paper.
fn settled_truly(edit job: Job, paper: Str) -> List<Text> {
  while job.first_open() is some(place) {
    his = copy job.piece(place).first
    is_his = not his.is_empty() and his.words().all(word => paper.words().has(word))
    job.settle(place, if is_his { :first } else { :second })
  }

  job.report().text.lines().map(line => copy line.trim())
}

test "a missed line and a slip in a word next to it are two stops, which give back the paper" (
  missed_width: Width,
  other_width: Width,
) {
  (misses_line, slips, slip) = (each(Typist.all), each(Typist.all), each(WordSlip.all))
  missed = if slip is :last_mistyped_above { 1 } else { each(0, 1) }
  lines = List.filled_by(missed + 4, row => {
    List.filled_by(if row == missed { missed_width } else { other_width }, at => "w{row}{at}")
  })

  var copies = [copy lines, copy lines]
  edit slipped = copies[Int(slips)]
  match slip {
    :first_mistyped => slipped[missed + 1][0].add("x")
    :first_missed => _ = slipped[missed + 1].remove(0)
    :second_mistyped => slipped[missed + 1][1].add("x")
    :last_mistyped_above => slipped[0][other_width - 1].add("x")
  }

  _ = copies[Int(misses_line)].remove(missed)
  typed = copies.map(rows => rows.map(row => row.join(" ")).join("\n"))
  paper = lines.map(row => row.join(" "))
  var job = handed_over("{typed[0]}\n\nWind rose by dusk")
  commit(edit job, typed[1])
  expect job.disagreements().size == 2 and job.hidden.text() == "Wind rose by dusk\n\n"
  expect settled_truly(edit job, paper.join(" ")) == paper
}

test "a line that he missed is told from a look-alike with a slip, even if it's the first" {
  above = each("", "Haul 1 depth 54 fm\n")
  (his, hers): (Text, Text) = each(("hake ", "hoke "), ("85 ", "86 "))
  below = "hake 85 kg kept\nling 7 kg kept"
  expect stops(lined_up(above + below, "{above}cod 120 kg kept\n{below.replace(his, hers)}"))
    == [("", "cod 120 kg kept\n"), (his, hers)]
}

test "a paragraph that he missed uncovers nothing for having a later line a little like his next" {
  expect handed_over("cod 98 kg").caution("No birds seen\nhake 12 kg") == :no_match
}
