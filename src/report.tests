import random
import ./compare { Spacing, Tolerance }
import ./desk { commit, handed_over }
import ./job { Job }
import ./paragraph { Ruling }

fn settle_next(edit job: Job, ruling: Ruling) {
  job.settle(job.first_open() else panic("nothing is open"), ruling)
}

test "an uncertain or open reading is a mark in the text, and an entry in the list" {
  var job = handed_over(
    "Left at 0415\nCod 12.5 kg\n\nWind SW 4\nGear fouled on a wreck\nHome by 1900 hours"
  )
  commit(edit job, "Left at 0475\nCod 125 kg")
  settle_next(edit job, :written("0445"))
  settle_next(edit job, :uncertain("water stain"))
  commit(edit job, "Wind SW 4\nHome by 1900 hours")

  report = Report.new(job.paragraphs)
  expect report.text == "Left at 0445\nCod [?1] kg\n\nWind SW 4\n[?2]\nHome by 1900 hours\n"
  expect report.uncertain_list() == """
    [?1] line 2
      first typing:  12.5
      second typing: 125
      note:          water stain
    [?2] line 5, not looked at yet
      first typing:  Gear fouled on a wreck
      second typing: (nothing)

    """
}

test "a paragraph that's ruled out leaves no gap" {
  var job = handed_over("Cod 12 kg\n\nTwo porpoises seen")
  for draft in ["Cod 12 kg", "Cod 12 kg", "Two dolphins seen"] { commit(edit job, draft) }
  settle_next(edit job, :first)
  report = Report.new(job.paragraphs)
  expect report.text == "Cod 12 kg\n\nTwo [?1] seen\n" and report.uncertain[0].line == 3
}

test "a last line that she skipped goes back at the end of its own paragraph" {
  notes = "Left port at 0415\nCod 12 kg\n\nWind rose to a gale\nHome by dusk\n"
  var job = handed_over(notes)
  commit(edit job, "Left port at 0415")
  commit(edit job, "Wind rose to a gale")
  job.finish()
  settle_next(edit job, :first)
  settle_next(edit job, :first)
  expect Report.new(job.paragraphs).text == notes
}

// Commits each draft, finishes, and gives the stops these rulings in order.
fn report_of(first: Str, drafts: [Str], rulings: [Ruling]) -> Report {
  var job = handed_over(first)
  for draft in drafts { commit(edit job, draft) }
  job.finish()
  for ruling in rulings { settle_next(edit job, ruling) }
  expect job.is_complete()
  Report.new(job.paragraphs)
}

test "the word that ends his paragraph doesn't end hers" {
  report = report_of(
    "Haul 1 depth 54 fm\ncod 12 kg kept\n\nWind rose by dusk",
    ["Haul 1 depth 54 fm\ncod 12 kg kpet\nhake 40 kg disc.", "Wind rose by dusk"],
    [:first, :second],
  )
  expect report.text
    == "Haul 1 depth 54 fm\ncod 12 kg kept\nhake 40 kg disc.\n\nWind rose by dusk\n"
}

test "a last line that only he typed twice stays with its list" {
  first = "Cod lengths, cm\n41\n42\n42\n\nNo birds seen\n"
  drafts = ["Cod lengths, cm\n41\n42", "No birds seen"]
  expect report_of(first, drafts, [:first]).text == first

  report = report_of(first, drafts, [:uncertain("")])
  expect report.text == "Cod lengths, cm\n41\n42\n[?1]\n\nNo birds seen\n"
  expect report.uncertain_list().starts_with("[?1] line 4\n")
}

test "a skipped paragraph stays one of its own, even if its last line is ruled out" {
  first = "Gear fouled on a wreck\nNet torn\n\nWind rose to a gale by dusk and then fell\n"
  drafts = ["Wind rose to a gale by dusk and then fell"]
  expect report_of(first, drafts, [:first, :first]).text == first
  expect report_of(first, drafts, [:first, :second]).text == first.replace("Net torn\n", "")
}

test "a skipped last line goes back past a paragraph that only she typed" {
  report = report_of(
    "Left port at 0415\nCod 12 kg\n\nWind rose to a gale",
    ["Left port at 0415", "Two porpoises", "Wind rose to a gale"],
    [:uncertain(""), :uncertain("")],
  )
  expect report.text == "Left port at 0415\n[?2]\n\n[?1]\n\nWind rose to a gale\n"
  expect report.uncertain.map(entry => entry.line) == [4, 2]
}

test "a paragraph that she skipped in the middle of her own doesn't split it" {
  (before, after) =
    ("Left port at 0415 in fog", "Wind rose to a gale by dusk and then fell away again")
  report = report_of("{before}\n\nNet torn\n\n{after}", ["{before}\n{after}"], [:first])
  expect report.text == "{before}\nNet torn\n{after}\n"
}

test "a blank line that she types in a correction stays" {
  report = report_of("cod 12 kg", ["cod 12 k"], [:written("kg\n\nhake")])
  expect report.text == "cod 12 kg\n\nhake\n"
}

test "a reading that she takes is kept, even if it can't be seen" {
  expect report_of("\u{200b} cod 12 kg", ["* cod 12 kg"], [:first]).text == "\u{200b} cod 12 kg\n"
}

const vocabulary = [
  "cod", "Hake", "kg", "12.5", "-2", "120", "haul", "at", "fm", "0415", "net", "7",
]

fn random_line(edit rng: random.Rng) -> Text {
  List.filled_by(1 + rng.below(8), _ => copy vocabulary[rng.below(vocabulary.size)]).join(" ")
}

// Copies a paragraph's lines, with slips of every kind.
fn careless_copy(lines: [Text], edit rng: random.Rng) -> Text {
  var copied = List<Text>()
  for line in lines {
    match rng.below(12) {
      0 => {}
      1 => copied.extend([copy line, copy line])
      2 => copied.push(random_line(edit rng))
      3 => copied.push(line.replace(".", "").replace("-", ""))
      4 => copied.push(line.replace(" kg", "kg").replace(" 7", "7"))
      5 => copied.push(line.replace(" at ", "\n").upper_ascii())
      else => copied.push(line)
    }
  }

  copied.join("\n")
}

// The words of the text that have digits, with only their digits, signs and points.
fn numbers_in(text: Str) -> List<Text> {
  text.split_in(ascii_set_where(byte => byte is not '0'..='9' | '.' | '-'))
    .filter(run => run != "")
    .map(run => copy run)
}

test "siding with one typist throughout gives that typist's numbers" (
  seed: u32,
  tolerance: Tolerance,
  sides_with_first: Bool,
) {
  var rng = random.new(seed)
  paper = List.filled_by(4, _ => List.filled_by(1 + rng.below(5), _ => random_line(edit rng)))
  first = paper.map(lines => careless_copy(lines, edit rng)).join("\n\n")
  drafts = paper.map(lines => careless_copy(lines, edit rng)).filter(draft => draft != "")

  var job = handed_over(first)
  job.set_tolerance(tolerance)
  for draft in drafts { commit(edit job, draft) }
  job.finish()
  while job.first_open() is not none {
    settle_next(edit job, if sides_with_first { :first } else { :second })
  }

  report = Report.new(job.paragraphs)
  expected = if sides_with_first { first } else { drafts.join("\n\n") }
  expect numbers_in(report.text) == numbers_in(expected) and report.uncertain.is_empty()
  if not sides_with_first { expect report.text.trim() == expected.trim() }
}

// Returns a line of words that are in no other line.
fn unique_line(number: Int, word_count: Size) -> Text {
  List.filled_by(word_count, at => "w{number}x{at}").join(" ")
}

// Copies lines with slips of every kind, and ends paragraphs wherever it likes.
fn paragraphs_at_random(lines: [Text], edit rng: random.Rng) -> List<Text> {
  var text = ""
  for line in lines {
    copied = match rng.below(9) {
      0 => continue
      1 => "{line}\n{line}"
      2 => "{line}q"
      3 => line.cut_last(' ').0
      else => line
    }

    text.add(copied + [" ", "\n", "\n", "\n", "\n\n", "\n\n"][rng.below(6)])
  }

  text.split_text("\n\n").filter(part => not part.is_blank()).map(part => copy part)
}

test "whatever the rulings, each of her paragraphs is whole, and each mark is on its line" (
  seed: u32,
) {
  var rng = random.new(seed)
  lines = List.filled_by(16, number => unique_line(number, 1 + rng.below(5)))

  // Only she types in capitals, which shows whose each verified word is.
  var job = handed_over(paragraphs_at_random(lines, edit rng).join("\n\n"))
  drafts = paragraphs_at_random(lines, edit rng).map(draft => draft.upper_ascii())
  job.set_tolerance(Tolerance { ignores_case: true, spacing: Spacing.all[rng.below(3)] })
  for draft in drafts { commit(edit job, draft) }
  job.finish()
  rulings: List<Ruling> = [:first, :first, :second, :written(""), :written("x"), :uncertain("")]
  while job.first_open() is not none { settle_next(edit job, rulings[rng.below(rulings.size)]) }

  report = Report.new(job.paragraphs)
  verified = report.text.split_text("\n\n")
  for draft in drafts { expect verified.count(part => shares_word(part, draft)) <= 1 }
  for part in verified {
    expect drafts.count(draft => shares_word(part, draft)) <= 1
    expect not part.lines().any(line => line.is_blank())
  }

  for at, entry in report.uncertain {
    expect report.text.lines()[entry.line - 1].contains("[?{at + 1}]")
  }

  expect report.with_amendments(Map()) == report
}

test "the report is the same however many paragraphs she types before she commits" (seed: u32) {
  var rng = random.new(seed)
  lines = List.filled_by(16, number => unique_line(number, 1 + rng.below(5)))
  var singly = handed_over(paragraphs_at_random(lines, edit rng).join("\n\n"))
  var together = copy singly, draft = ""
  for paragraph in paragraphs_at_random(lines, edit rng) {
    commit(edit singly, paragraph)
    draft.add(paragraph + ["\n\n", "\n \n", "\n\n\n"][rng.below(3)])
    if rng.below(3) == 0 { commit(edit together, replace(edit draft, "")) }
  }

  commit(edit together, draft)
  expect Report.new(together.paragraphs) == Report.new(singly.paragraphs)
}

fn shares_word(text: Str, other: Str) -> Bool { text.words().any(word => other.words().has(word)) }

type Typist = both | he | she

// Leaves out the order, which can't be known where each typist missed what the other has.
fn lines_by_paragraph(text: Str) -> List<List<Text>> {
  text.split_text("\n\n").map(part => part.lines().map(line => copy line).sorted()).sorted()
}

test "every line that's on the paper ends up in the paragraph that it has there" (seed: u32) {
  var rng = random.new(seed)
  var paper = List<Text>(), his = List<Text>(), drafts = List<Text>()
  for number in 0..6 {
    whole = [Typist.both, :both, :he, :she][rng.below(4)]
    var on_paper = "", first = "", second = ""
    size = 1 + rng.below(4)

    // Whoever types the paragraph has this line. It's long, so that the two copies are lined up
    // however much else is missing, since nothing else says that they're one paragraph.
    sure = rng.below(size)
    for at in 0..size {
      line = unique_line(10 * number + at, if at == sure { 80 } else { 20 }) + "\n"
      typist = if whole is :both and at != sure { Typist.all[rng.below(3)] } else { whole }

      // She'll rule out a line that he made up.
      if typist is :he and at != sure and rng.below(3) == 0 {
        first.add("stray {line}")
        continue
      }

      on_paper.add(line)
      if typist is not :she { first.add(line) }
      if typist is not :he { second.add(line) }
    }

    paper.push(on_paper)
    his.push(first)
    if second != "" { drafts.push(second) }
  }

  var job = handed_over(his.join("\n"))
  for draft in drafts { commit(edit job, draft) }
  job.finish()

  // Next to a long skip, a line that both typed may come up as two stops. She takes it once.
  var taken = Set<Text>()
  while job.first_open() is some(place) {
    piece = copy job.piece(place)
    line = piece.layout().trim()
    is_wanted = not line.starts_with("stray") and not taken.has(line)
    taken.add(line)
    job.settle(place, if is_wanted == piece.second.is_empty() { :first } else { :second })
  }

  expect lines_by_paragraph(Report.new(job.paragraphs).text) == lines_by_paragraph(paper.join("\n"))
}

test "the end of a line that she missed goes back on that line" {
  first = "Cod 12 kg kept on ice below\n\nWind rose by dusk\n"
  expect report_of(first, ["Cod 12 kg kept", "Wind rose by dusk"], [:first, :first]).text == first
}

fn filled_lines(text: Str) -> List<Text> {
  text.lines().filter(line => not line.is_blank()).map(line => copy line.trim())
}

// She has only one paragraph, since each of hers ends a line whatever the rulings are.
test "siding with him throughout gives his lines, wherever she stops" (seed: u32) {
  var rng = random.new(seed)
  lines = List.filled_by(4, number => unique_line(number, 1 + rng.below(8)))
  first = paragraphs_at_random(lines, edit rng).join("\n\n")
  typed = paragraphs_at_random(lines, edit rng).join("\n")

  var job = handed_over(first)
  commit(edit job, typed.first_bytes(rng.below(typed.size + 1)))
  job.finish()
  while job.first_open() is not none { settle_next(edit job, :first) }
  expect filled_lines(Report.new(job.paragraphs).text) == filled_lines(first)
}

test "the list shows an uncertain line break" {
  expect report_of("cod 12 kg\nhake 7", ["cod 12 kg hake 7"], [:uncertain("")]).uncertain_list()
    == "[?1] line 1\n  first typing:  kg↵\n  second typing: kg␣\n"
}

test "two readings that differ never look the same in the list" {
  gaps = [" ", "  ", "\n", " \n", "\n ", "\u{200b} "]
  (his, hers) = (each(gaps), each(gaps))
  var job = handed_over("cod 12 kg{his}hake 7")
  job.set_tolerance(Tolerance { spacing: :exact })
  commit(edit job, "cod 12 kg{hers}hake 7")

  list = Report.new(job.paragraphs).uncertain_list().replace("\u{200b}", "")
  readings =
    list.lines().filter_map(line => line.cut_text("typing:").1.map(rest => copy rest.trim()))
  expect readings.is_empty() == (his == hers)
  for pair in readings.chunks(2) { expect pair[0] != pair[1] }
}
