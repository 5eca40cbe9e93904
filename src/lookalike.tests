import random
import ./compare { Tolerance }
import ./desk {
  Desk, FakeStore, commit, commit_alone, ctrl_d, enter, f4, go_ahead, handed_over, stops, take_hers,
  take_his,
}
import ./hints
import ./report { Report }
import ./slips { Slip }
import ./store { Store }
import ./job

with Store = FakeStore {}

const trip: List<Text> = [
  "Haul 1 depth 54 fm\ncod 120 kg kept\nhake 35 kg kept",
  "Haul 2 depth 61 fm\ncod 98 kg kept\nhake 12 kg kept",
  "Haul 3 depth 47 fm\ncod 210 kg kept\nhake 66 kg kept",
  "Haul 4 depth 58 fm\ncod 75 kg kept\nhake 29 kg kept",
  "Haul 5 depth 63 fm\ncod 143 kg kept\nhake 81 kg kept",
]

const nothing_lines_up = "Nothing in the first typing lines up"

// Types a paragraph and asks to commit it. Returns what's then on the screen.
fn type_in(edit desk: Desk, paragraph: Str) -> Text {
  desk.press(paragraph.replace("\n", enter) + ctrl_d)
}

fn expect_agreement(edit desk: Desk, paragraphs: [Text]) {
  for paragraph in paragraphs {
    screen = type_in(edit desk, paragraph)
    expect desk.app.screen is :typing and screen.contains("both typings agree")
  }
}

fn verified_text(desk: Desk) -> Text { Report.new(desk.app.job.paragraphs).text }

test "a haul that he missed uncovers nothing, and the rest agree" {
  var desk = Desk.new(handed_over((trip[..1] + trip[2..]).join("\n\n")))
  expect_agreement(edit desk, trip[..1])
  var shown = type_in(edit desk, trip[1])
  expect shown.contains(nothing_lines_up)

  shown.add(desk.press(go_ahead))
  expect shown.contains("Disagreement 1 of 3")
  shown.add(verified_text(desk) + Report.new(desk.app.job.paragraphs).uncertain_list())
  for _ in 0..3 { shown.add(desk.press(take_hers)) }
  expect not ["Haul 3", "47", "210", "66"].any(his => shown.contains(his))

  expect_agreement(edit desk, trip[2..])
  expect verified_text(desk) == trip.join("\n\n") + "\n"
}

test "a haul that she types twice uncovers nothing, and the rest agree" {
  var desk = Desk.new(handed_over(trip.join("\n\n")))
  expect_agreement(edit desk, trip[..1])
  expect type_in(edit desk, trip[0]).contains(nothing_lines_up)
  expect desk.press(go_ahead).contains("1 of 3: did the second typist repeat this line?")
  expect desk.app.job.paragraphs[1].first_text() == ""

  _ = desk.press(take_his.repeat(3))
  expect_agreement(edit desk, trip[1..])
  expect verified_text(desk) == trip.join("\n\n") + "\n"
}

test "a haul lines up until more than half of its numbers differ" {
  two_wrong = trip[0].replace("120", "126").replace("35", "85")
  var desk = Desk.new(handed_over(trip.join("\n\n")))
  expect type_in(edit desk, two_wrong).contains("Disagreement 1 of 2")

  desk = Desk.new(handed_over(trip.join("\n\n")))
  expect type_in(edit desk, two_wrong.replace("54", "59")).contains(nothing_lines_up)
}

test "commas for points are stops, and still line up" {
  weights = "cod 12.5 kg\nhake 3.5 kg\nling 7.25 kg"
  var desk = Desk.new(handed_over(weights))
  expect type_in(edit desk, weights.replace(".", ",")).contains("Disagreement 1 of 3")
}

fn gear_haul(number: Int, weight: Int) -> Text {
  "Haul {number} mesh 6 in\ndoors 80 m\nwarp 200 m\ncod {weight} kg"
}

test "a missed haul that shares most of its numbers uncovers the next one, and no more" {
  paper = [gear_haul(1, 120), gear_haul(2, 98), gear_haul(3, 210), gear_haul(4, 75)]
  var desk = Desk.new(handed_over((paper[..1] + paper[2..]).join("\n\n")))
  expect_agreement(edit desk, paper[..1])
  expect type_in(edit desk, paper[1]).contains("Disagreement 1 of 2")
  expect desk.app.job.paragraphs[1].first_text().trim() == paper[2]

  _ = desk.press(take_hers.repeat(2))
  expect type_in(edit desk, paper[2]).contains(nothing_lines_up)
  _ = desk.press(go_ahead + take_hers.repeat(4))
  expect desk.app.job.paragraphs[2].first_text() == ""
  expect_agreement(edit desk, paper[3..])
}

test "a paragraph that's on the paper twice agrees twice" {
  paper: List<Text> = ["No catch, net empty", "No catch, net empty", "Wind rose"]
  var desk = Desk.new(handed_over(paper.join("\n\n")))
  expect_agreement(edit desk, paper)
}

// The pattern that a trip's hauls are written to. The haul's own number always changes.
data Pattern { weights: Lines, fixed_numbers: Lines, remarks: Lines }
type Lines = Int where 0 <= it <= 4

// Returns eight hauls, no two of which share a weight.
fn drawn_trip(pattern: Pattern, edit rng: random.Rng) -> List<Text> {
  List.filled_by(8, haul => {
    var lines: List<Text> = ["Haul {haul + 1} shot and hauled"]
    for at in 0..pattern.fixed_numbers { lines.push("warp marked at {200 + at} m") }
    for species in ["cod", "hake", "ling", "skate"][..pattern.weights] {
      lines.push("{species} sorted and weighed {10 + rng.below(90)}{haul} kg")
    }

    for remark in ["no birds", "sea calm", "net sound", "deck hosed"][..pattern.remarks] {
      lines.push(remark)
    }

    lines.join("\n")
  })
}

test "one slip of a paragraph doesn't put the rest of any trip out of step" (
  seed: u32,
  pattern: Pattern,
  slip: Slip,
  is_in_capitals: Bool,
) {
  var rng = random.new(seed)
  paper = drawn_trip(pattern, edit rng)
  slipped = rng.below(4)
  var his = paper.map(haul => if is_in_capitals { haul.upper_ascii() } else { copy haul })
  var hers = copy paper
  slip.apply(slipped, edit his, edit hers)

  // She comes to his second copy only after she has typed the first.
  met_at = if slip is :he_repeats { slipped + 1 } else { slipped }

  var job = handed_over(his.join("\n\n")), seen = "", seen_early = 0
  job.set_tolerance(Tolerance { ignores_case: true })
  for at, draft in hers {
    if seen.contains(draft.lower_ascii()) and not hers[..at].has(draft) { seen_early += 1 }
    caution = job.caution(draft)
    commit(edit job, draft)
    done = job.paragraphs[at]
    seen.add(done.first_text().lower_ascii())

    if caution == :no_match {
      expect done.first_text() == "" and done.pieces.size == draft.lines().size
    }

    if at < met_at or at > met_at + 1 {
      expect caution is none and done.pieces.all(piece => piece.status is :agreed)
    }
  }

  changing = 1 + pattern.weights
  is_distinct = changing > pattern.fixed_numbers and changing + pattern.fixed_numbers >= 3
  expect seen_early <= if slip is :he_skips and not is_distinct { 1 } else { 0 }
  expect not job.has_hidden_text()
}

fn caution_for(first: Str, draft: Str) -> hints.Caution? { handed_over(first).caution(draft) }

test "only numbers that are set against numbers count, and it takes three" {
  expect caution_for("cod 12 kg and hake 13 kg", "cod 22 kg and hake 23 kg") is none
  expect caution_for("cod 12 kg\nhake 13 kg\nling 4 kg", "cod 22 kg\nhake 23 kg\nling 4 kg")
    == :no_match
  expect caution_for("cod 12 kg\nhake 13 kg\nling l4 kg", "cod 22 kg\nhake 23 kg\nling IA kg")
    is none
  expect caution_for(
    "cod 12 kg\nhake 13 kg\nno birds",
    "cod 22 kg\nhake 23 kg\nling 4 kg\nno birds",
  ) is none
}

test "a missed haul is told apart however the units are spaced" {
  joined = trip.map(haul => haul.replace(" kg", "kg").replace(" fm", "fm"))
  expect caution_for(joined[2], trip[1]) == :no_match
    and caution_for(trip[2], joined[1]) == :no_match
  expect caution_for(joined[1], trip[1]) is none and caution_for(trip[1], joined[1]) is none
}

test "a paragraph that she types again lines up only with the same text" {
  (next, expected): (Str, hints.Caution?) = each(
    ("Nets out, air -2 C", none),
    ("NETS OUT,\nair -2C", none),
    ("Nets out, air -2 C\nWind rose", :goes_on),
    ("Nets out, air 2 C", :no_match),
    ("Nets out, air -2 Celsius", :no_match),
    ("Wind rose\n\nNets out, air -2 C", :no_match),
  )
  var job = handed_over("Nets out, air -2 C\n\n{next}")
  commit(edit job, "Nets out, air -2 C")
  expect job.caution("Nets out, air -2 C") == expected
}

test "a paragraph that differs from her last by a sign or a point isn't a repeat" {
  draft = each("air 2.5 C at dawn", "air -25 C at dawn")
  var job = handed_over("air -2.5 C at dawn\n\nair 3 C at dawn")
  commit(edit job, "air -2.5 C at dawn")
  expect job.caution(draft) is none
}

test "wrong numbers get no hint, however many there are" {
  expect handed_over(trip[2]).hints(trip[1] + "\n") == []
}

test "after she misses a haul that's much like the next, the trip gets back in step" {
  paper = List.filled_by(5, at => gear_haul(at + 1, 100 + at))
  var desk = Desk.new(handed_over(paper.join("\n\n")))
  expect_agreement(edit desk, paper[..1])
  expect type_in(edit desk, paper[2]).contains("Disagreement 1 of 2")
  _ = desk.press(take_his.repeat(2))

  expect type_in(edit desk, paper[3]).contains("The first typing has 4 lines that you don't")
  _ = desk.press(go_ahead + take_his.repeat(4))
  expect_agreement(edit desk, paper[4..])
  expect verified_text(desk) == paper.join("\n\n") + "\n"
}

test "a slip that happens to match a later haul doesn't skip to it" {
  paper: List<Text> = ["No catch", gear_haul(2, 98), "No catch", gear_haul(4, 98)]
  var job = handed_over(paper.join("\n\n"))
  commit(edit job, paper[0])
  commit(edit job, paper[3])
  expect job.paragraphs[1].first_text().trim() == paper[1]
}

test "catching up passes over no more than a thousand words" {
  (word_count, expected): (Size, hints.Caution) = each((900, :skipped(2)), (1100, :no_match))
  long = List.filled_by(word_count, at => "w{at}").join(" ")
  var job = handed_over("Net torn\n\n{long}\n\nNet worn\n\nWind rose")
  commit(edit job, "Net worn")
  expect job.paragraphs[0].first_text() == "Net torn\n\n"
  expect job.caution("Wind rose") == expected
}

test "a missed remark that recurs uncovers one haul early, and not every one" {
  remark = "No birds or mammals seen during the haul"
  paper = trip.flat_map(haul => [copy haul, remark])
  var job = handed_over((paper[..1] + paper[2..]).join("\n\n"))
  for draft in paper { commit(edit job, draft) }

  // At first, nothing tells this from her having missed the second haul.
  expect job.paragraphs[1].first_text().trim() == "{trip[1]}\n\n{remark}"
  expect job.paragraphs[2].first_text() == "" and job.paragraphs[3].first_text() == ""
  expect job.disagreements().all(place => place.paragraph <= 3)
}

type Remark = same_each_time | numbered | alternating

fn remark_after(haul: Int, remark: Remark) -> Text {
  match remark {
    :same_each_time => "No birds or mammals seen during the haul"
    :numbered => "No birds or mammals seen during haul {haul + 1}\nWind steady from the west"
    :alternating if haul % 2 == 0 => "No birds or mammals seen during the haul"
    :alternating => "Gulls and gannets followed until the net was aboard"
  }
}

test "one slip of a paragraph doesn't put the rest out of step, even if remarks recur" (
  seed: u32,
  pattern: Pattern,
  slip: Slip,
  remark: Remark,
) {
  var rng = random.new(seed), paper = List<Text>()
  for at, haul in drawn_trip(pattern, edit rng) {
    paper.extend([copy haul, remark_after(at, remark)])
  }

  slipped = rng.below(4)
  var his = copy paper, hers = copy paper
  slip.apply(slipped, edit his, edit hers)

  var job = handed_over(his.join("\n\n"))
  for draft in hers { commit(edit job, draft) }

  // A remark comes up again within four paragraphs. She has to type those that it passed over, and
  // one more haul with its remark if that haul is a look-alike.
  expect job.disagreements().all(place => place.paragraph <= slipped + 6)
  expect not job.has_hidden_text()
}

const no_birds = "No birds seen"

// Says that each line that she's stopped at is on the paper as she typed it.
fn keep_hers(edit desk: Desk) -> Text {
  var shown = ""
  while desk.app.screen is :settling(_) { shown.add(desk.press(take_hers)) }
  shown
}

test "a remark that he missed can be committed alone, and the next haul stays hidden" {
  paper = trip[..3].flat_map(haul => [copy haul, no_birds])
  var desk = Desk.new(handed_over((paper[..1] + paper[2..]).join("\n\n")))
  expect_agreement(edit desk, paper[..1])
  var shown = type_in(edit desk, no_birds)
  expect shown.contains("The first typing has 3 lines that you don't")

  shown.add(desk.press(commit_alone))
  expect shown.contains("Disagreement 1 of 1")
  shown.add(keep_hers(edit desk))
  expect not ["Haul 2", "61", "98", "hake 12"].any(his => shown.contains(his))

  expect_agreement(edit desk, paper[2..])
  expect verified_text(desk) == paper.join("\n\n") + "\n"
}

test "whichever remark he misses, she can keep all that follows it hidden" (
  seed: u32,
  pattern: Pattern,
  is_alternating: Bool,
) {
  var rng = random.new(seed), paper = List<Text>()
  remark: Remark = if is_alternating { :alternating } else { :same_each_time }
  for at, haul in drawn_trip(pattern, edit rng)[..4] {
    paper.extend([copy haul, remark_after(at, remark)])
  }

  missed = 1 + 2 * rng.below(4)
  var desk = Desk.new(handed_over((paper[..missed] + paper[missed + 1..]).join("\n\n")))
  expect_agreement(edit desk, paper[..missed])
  question = type_in(edit desk, paper[missed])
  _ = desk.press(if question.contains(nothing_lines_up) { go_ahead } else { commit_alone })
  expect desk.app.job.paragraphs.get(missed)?.first_text() == ""

  _ = keep_hers(edit desk)
  expect_agreement(edit desk, paper[missed + 1..])
  expect verified_text(desk) == paper.join("\n\n") + "\n" and not desk.app.job.has_hidden_text()
}

test "she's asked before a paragraph of one line is uncovered, and either answer is one stop" {
  (answer, stop): (Text, (Text, Text)) =
    each((commit_alone, ("", "No birds seen\n\n")), (go_ahead, ("Haul 2 hake 98 kg\n\n", "")))
  paper: List<Text> = ["Haul 1 cod 120 kg", no_birds, "Haul 2 hake 98 kg", no_birds]
  var desk = Desk.new(handed_over((paper[..1] + paper[2..]).join("\n\n")))
  expect_agreement(edit desk, paper[..1])
  question = type_in(edit desk, no_birds)
  expect desk.app.screen is :asking(_) and not question.contains("hake")

  _ = desk.press(answer)
  expect desk.app.job.paragraphs.flat_map(stops) == [stop]
  if answer == commit_alone {
    _ = keep_hers(edit desk)
    expect_agreement(edit desk, paper[2..])
    expect verified_text(desk) == paper.join("\n\n") + "\n"
  }
}

test "she gets back in step among look-alike hauls by committing one alone" {
  paper = List.filled_by(5, at => gear_haul(at + 1, [120, 98, 210, 75, 33][at]))
  hers = paper.map(haul => haul.replace("doors", "door"))
  var desk = Desk.new(handed_over((paper[..1] + paper[2..]).join("\n\n")))
  for at, count in [1, 3, 4, 1, 1] {
    keys = hers[at].replace("\n", enter) + if at == 2 { f4 + go_ahead } else { ctrl_d }
    expect desk.press(keys).contains("Disagreement 1 of {count}")
    _ = keep_hers(edit desk)
  }

  expect desk.app.job.paragraphs.map(done => copy done.first_text().trim())
    == [paper[0], paper[2], "", paper[3], paper[4]]
}

test "whichever haul he misses, she can get back in step, though every haul has a difference" (
  seed: u32,
  pattern: Pattern,
) {
  var rng = random.new(seed)
  paper = drawn_trip(pattern, edit rng)[..5]
  missed = rng.below(3)
  var desk = Desk.new(handed_over((paper[..missed] + paper[missed + 1..]).join("\n\n")))
  for at, haul in paper {
    _ = desk.press(haul.replace("hauled", "hawled").replace("\n", enter))

    // She commits a haul alone if she has been shown his typing of it already.
    is_seen = desk.app.job.paragraphs.any(done => done.first_text().contains(haul))
    if desk.press(if is_seen { f4 } else { ctrl_d }).contains("Keep typing") {
      _ = desk.press(go_ahead)
    }

    _ = keep_hers(edit desk)
    faced = desk.app.job.paragraphs.get(at)?.first_text()
    if is_seen { expect faced == "" } else if at != missed { expect faced == "{haul}\n\n" }
  }

  expect not desk.app.job.has_hidden_text()
}

test "a haul that she commits alone by mistake comes up with her next, and can be left out" {
  var desk = Desk.new(handed_over(trip[..3].join("\n\n")))
  expect_agreement(edit desk, trip[..1])
  expect desk.press(trip[1].replace("\n", enter) + f4 + go_ahead).contains("Disagreement 1 of 3")
  _ = keep_hers(edit desk)

  expect type_in(edit desk, trip[2]).contains("The first typing has 3 lines that you don't")
  screen = desk.press(go_ahead)
  expect screen.contains("Disagreement 1 of 3")
    and screen.contains("The second typing is right: leave it out")
  _ = keep_hers(edit desk)
  expect verified_text(desk) == trip[..3].join("\n\n") + "\n"
}

test "a paragraph still lines up if she has typed the same two in a row before" {
  paper: List<Text> = ["Steamed north overnight", no_birds, trip[0], "Steamed north overnight"]
  var desk = Desk.new(handed_over((paper + ["No bird seen"]).join("\n\n")))
  expect_agreement(edit desk, paper)
  expect type_in(edit desk, no_birds).contains("Disagreement 1 of 1")
  expect desk.app.job.paragraphs.flat_map(stops) == [("bird ", "birds ")]
}

fn ignoring_punctuation(first: Str) -> job.Job {
  var begun = handed_over(first)
  begun.set_tolerance(Tolerance { ignores_punctuation: true })
  begun
}

test "word for word still means with the same punctuation, even if she ignores that" {
  (draft, next, expected): (Str, Str, hints.Caution?) = each(
    ("No birds seen.", "No birds seen.", none),
    ("No birds seen.", "No birds seen", none),
    ("No birds seen.", "No birds seen\nWind rose", :no_match),
    ("No birds seen", "No seals seen", none),
  )
  var typed = ignoring_punctuation("No birds seen.\n\n{next}")
  commit(edit typed, "No birds seen.")
  expect typed.caution(draft) == expected
}

test "she's found to be behind him, unless she agrees with his next paragraph" {
  (next, expected): (Text, hints.Caution?) =
    each(("{trip[1]}.", none), ("{trip[1]}. Wind rose", :no_match))
  remark = "No birds or mammals seen during the haul"
  var typed = ignoring_punctuation([trip[0], trip[1], remark, next].join("\n\n"))
  commit(edit typed, "{remark}\n\n{trip[0]}")
  expect typed.paragraphs[0].first_text().contains(trip[1])
  expect typed.caution(trip[1]) == expected
}

test "she's found to be ahead of him, unless she agrees with his next paragraph" {
  (draft, expected): (Text, hints.Caution?) =
    each(("Net worn", none), ("Net warn", :skipped_paragraph))
  var typed = ignoring_punctuation("Net torn\n\nNet worn.\n\n{draft}\n\nWind rose")
  commit(edit typed, "Net worn.")
  expect typed.caution(draft) == expected
}

test "a faultless trip stays in step with F5, though its remarks recur" {
  paper: List<Text> = each(
    [
      "Haul 1 depth 54 fm\ncod 120 kg kept",
      "No birds seen.",
      "Catch not sampled.",
      "Haul 2 depth 61 fm\ncod 98 kg kept",
      "No birds seen",
      "Catch not sampled",
    ],
    ["No catch, net empty", "No catch, net empty"],
  )
  hers = paper.map(typed => typed.replace(".", "").replace(",", ""))
  var desk = Desk.new(ignoring_punctuation(paper.join("\n\n")))
  expect_agreement(edit desk, hers)
  expect verified_text(desk) == hers.join("\n\n") + "\n"
}

// With so few to draw from, a trip has the same paragraph twice, and the same two in a row.
table Note | text: Str {
  birds    | "No birds seen"
  sample   | "Catch not sampled"
  haul     | "Haul 1 depth 54 fm\ncod 120 kg kept"
  doubtful | "One skate[?] aboard"
}

type Habit = plain | full_stop | capitals | spaced
type Notes = List<(Note, Habit, Habit)> where it.size <= 10

fn typed_with(note: Note, habit: Habit, tolerance: Tolerance) -> Text {
  match habit {
    :full_stop if tolerance.ignores_punctuation => "{note.text}."
    :capitals if tolerance.ignores_case => note.text.upper_ascii()
    :spaced if tolerance.spacing is :loose => note.text.replace(" ", "\n")
    else => note.text
  }
}

test "if each paragraph agrees with his, she's never questioned, or shown one early" (
  notes: Notes,
  tolerance: Tolerance,
) {
  his = notes.map(((note, habit, _)) => typed_with(note, habit, tolerance))
  var job = handed_over(his.join("\n\n"))
  job.set_tolerance(tolerance)
  for at, (note, _, habit) in notes {
    draft = typed_with(note, habit, tolerance)
    expect job.caution(draft) is none

    commit(edit job, draft)
    found = stops(job.paragraphs[at])
    expect job.paragraphs[at].first_text().trim() == his[at]
    expect found.size == (if note is :doubtful { 1 } else { 0 })
      and found.all(((reading, _)) => reading.contains("[?]"))
  }
}
