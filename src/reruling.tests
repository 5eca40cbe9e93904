import random
import ./amended { Correction }
import ./amending { Request }
import ./compare { Spacing, Tolerance }
import ./desk { commit, entries, finished, handed_over, make, two_hauls_job }
import ./job { Change, Job }

// Rules on the job's first disagreement.
fn rule(edit job: Job, ruling: Ruling) { make(edit job, :rule(job.disagreements()[0], ruling)) }

fn correct(edit job: Job, position: Size, wording: Str) {
  make(edit job, :amend(position, :correct(wording)))
}

test "a ruling renumbers the queries, and is refused while it would alter an amended line" {
  var job = two_hauls_job()
  make(edit job, :amend(1, :query), "scale suspect")
  rule(edit job, :first)
  expect job.report().text.lines()[1] == "[?1]" and job.report().text.lines()[7] == "cod 98 kg kept"
  expect entries(job)[1] == "ruled on line 8: (uncertain) > 98"

  correct(edit job, 5, "cod 88 kg kept")
  before = copy job
  expect rule(edit job, each(:second, :uncertain(""))) fails Refusal.disturbs_amended_line(8)
  expect job == before and job.record().size == 3

  make(edit job, :amend(5, :restore))
  rule(edit job, :second)
  expect job.report().text.lines()[7] == "cod 93 kg kept"
  expect entries(job)[4] == "ruled on line 8: 98 > 93"
}

test "an amendment stays with its own line, and not with one that reads the same" {
  first = "Haul 1 depth 54 fm\ncod 120 kg kept\nling 7 kg kept\nhake 85 kg kept\n\nHaul 2 depth 61 fm\nhake 85 kg kept\n"
  var job = finished(first, first.replace("ling 7 kg kept\n", ""))
  correct(edit job, 5, "hake 35 kg kept")
  rule(edit job, :second)
  expect job.report().text.lines()[2] == "hake 85 kg kept"
  expect job.report().text.lines()[5] == "hake 35 kg kept"
  expect entries(job) == [
    "corrected line 7: hake 85 kg kept > hake 35 kg kept",
    "ruled on line 3: (uncertain) > (nothing)",
  ]
}

test "of two lines that read the same, the one that a ruling removes is known" {
  var job = finished("Cod lengths, cm\n41\n42\n42\n43", "Cod lengths, cm\n41\n42\n43")
  disputed = job.report().uncertain[0].line - 1
  agreed = if disputed == 2 { 3 } else { 2 }
  rule(edit job, :first)

  var refused = copy job
  correct(edit refused, disputed, "47")
  expect rule(edit refused, :second) fails Refusal.disturbs_amended_line(_)

  correct(edit job, agreed, "47")
  rule(edit job, :second)
  expect job.report().text == "Cod lengths, cm\n41\n47\n43\n"
}

test "a ruling that would split or join an amended line is refused" {
  (from, to, position): (Ruling, Ruling, Size) =
    each((:first, :second, 0), (:first, :second, 1), (:second, :first, 0))
  var job = finished("cod 12 kg\nhake 7", "cod 12 kg hake 7")
  rule(edit job, from)
  make(edit job, :amend(position, each(:correct("ling"), :strike_out, :query)))
  expect rule(edit job, to) fails Refusal.disturbs_amended_line(_)
}

test "a line isn't lost in a split whose halves both read as it did" {
  var job = finished("cod 12 kg", "cod 13 kg")
  rule(edit job, :first)
  correct(edit job, 0, "ling")
  expect rule(edit job, :written("12 kg\ncod 12")) fails Refusal.disturbs_amended_line(1)
}

test "a reading of several lines can change around the one that's amended" {
  var job = finished("Left port at 0415\nNet torn\nHome by dusk", "Left port at 0415\nHome by dusk")
  rule(edit job, :written("Net torn\nGear lost"))
  correct(edit job, 2, "Gear found")
  rule(edit job, :written("Fog\n\nNet torn\nGear lost\nGale"))
  expect job.report().text == "Left port at 0415\nFog\n\nNet torn\nGear found\nGale\nHome by dusk\n"
  expect entries(job)[2] == "ruled on line 2: Net torn↵Gear lost > Fog↵↵Net torn↵Gear lost↵Gale"
  expect rule(edit job, :first) fails Refusal.disturbs_amended_line(5)
}

test "a paragraph that's ruled back in has the number at which it comes into the amended text" {
  (before, after) = ("Left port at 0415 in fog", "Wind rose to a gale by dusk and then fell away")
  var job = finished("{before}\n\nNet torn\n\n{after}", "{before}\n\n{after}")
  rule(edit job, :second)
  correct(edit job, 0, "Left port\nat 0445")
  correct(edit job, 1, "Calm")
  rule(edit job, :first)
  expect job.report().text == "Left port\nat 0445\n\nNet torn\n\nCalm\n"
  expect entries(job)[3] == "ruled on line 4: (nothing) > Net torn"
}

test "a space at the end of an amended line doesn't keep the line below from being ruled out" {
  var job = finished("Left port at 0415", "Left port at 0415 \nNet torn")
  expect job.report().text == "Left port at 0415 \n[?1]\n"
  correct(edit job, 0, "Left port at 0445")
  rule(edit job, :first)
  expect job.report().text == "Left port at 0445\n"
}

test "a new note is on the record, and a ruling that comes out the same is not" {
  var job = two_hauls_job()
  expect rule(edit job, :uncertain("")) fails Refusal.changes_nothing
  rule(edit job, :uncertain("smudged"))
  rule(edit job, :first)
  expect rule(edit job, each(:first, :written("98"))) fails Refusal.changes_nothing
  expect entries(job)
    == ["ruled on line 8: (uncertain) > (uncertain)", "ruled on line 8: (uncertain) > 98"]
}

test "the record shows a ruling on a line break" {
  var job = finished("cod 12 kg\nhake 7", "cod 12 kg hake 7")
  rule(edit job, :first)
  rule(edit job, :second)
  expect entries(job)[1] == "ruled on line 1: kg↵ > kg␣"
}

// README.md's rules for checking, for a job in which no two lines read the same. `typists` gets the
// rulings alone, and each amended line is known by its wording there.
data Model { typists: Job, amendments: Map<Text, Amendment> = Map() }

fn Model.typed_lines(self) -> List<Text> {
  @typists.report().text.lines().filter(line => line != "").map(line => copy line.trim_end())
}

fn Model.text(self) -> Text {
  report = @typists.report()
  var paragraphs = List<Text>(), marks = report.uncertain.size
  for typed in report.text.split_text("\n\n") {
    var text = ""
    for line in typed.lines() {
      match @amendments.get(line.trim_end()) {
        none => text.add("{line}\n")
        some(:corrected(wording)) => text.add("{wording}\n")
        some(:struck_out) => {}
        some(:queried(_, _)) => {
          marks += 1
          text.add("[?{marks}]\n")
        }
      }
    }

    if text != "" { paragraphs.push(text) }
  }

  paragraphs.join("\n")
}

// Returns false if the change is refused, or changes nothing.
fn Model.make(edit self, change: Change, reason: Str) -> Bool {
  match change {
    :rule(place, ruling) => {
      var next = copy self
      next.typists.settle(place, ruling)
      if next.typists.report() == @typists.report() { return false }
      if @amendments.any((line, _) => not next.typed_lines().has(line)) { return false }
      self = next
    }
    :amend(at, request) => {
      line = copy @typed_lines()[at]
      had = copy @amendments.get(line)
      if line.contains("[?") or (had == :struck_out and request is not :restore) { return false }
      match request {
        :correct(wording) =>
          @amendments[line] = :corrected(Correction.of(wording) else return false)
        :strike_out => @amendments[line] = :struck_out
        :query => @amendments[line] = :queried("", reason)
        :restore => return @amendments.swap_remove(line) is not none
      }
    }
  }

  true
}

// Copies ten lines with slips, in words that are in no other line.
fn careless_typing(edit rng: random.Rng) -> Text {
  var text = ""
  for number in 0..10 {
    if rng.below(6) == 0 { continue }
    for at in 0..3 {
      text.add("w{number}x{at}{if rng.below(8) == 0 { "q" } else { "" }} ")
    }

    text.add("z{number}" + [" ", " \n", "\n", "\n", "\n", "\n\n"][rng.below(6)])
  }

  text
}

fn random_change(model: Model, step: Int, edit rng: random.Rng) -> Change? {
  (places, line_count) = (model.typists.disagreements(), model.typed_lines().size)
  if rng.below(2) == 0 {
    place = try rng.choice(places)
    own = "p{place.paragraph}n{place.piece}"
    rulings: List<Ruling> = [
      :first,
      :second,
      :uncertain(""),
      :written(""),
      :written("{own}b"),
      :written("{own}a\n{own}b"),
      :written("{own}a\n\n{own}b\n{own}c"),
    ]
    return :rule(place, try rng.choice(rulings))
  }

  if line_count == 0 { return none }
  requests: List<Request> = [
    :correct("c{step}"),
    :correct("c{step}\nd{step}"),
    :strike_out,
    :query,
    :restore,
  ]
  :amend(rng.below(line_count), try rng.choice(requests))
}

// Returns the number, in the amended text, of the typists' line that has these words.
fn Model.number_of(self, words: Str) -> Int {
  line = @typed_lines().first_where(line => line.contains(words)) else panic("they're on a line")
  var probe = copy self
  probe.amendments[line] = :corrected("here")
  (probe.text().lines().find("here") else panic("it was just put there")) + 1
}

// What the entry says was there, or is now, begins on the entry's line.
fn Model.has_on_line(self, effect: Effect, standing: Standing) -> Bool {
  match standing {
    :nothing => true
    :uncertain => @text().lines()[effect.line - 1].contains("[?")
    :text(words) if effect.action is :ruled_on =>
      @number_of(words.cut('\n').0.trim()) == effect.line
    :text(words) => @text().lines()[effect.line - 1..].join("\n").starts_with(words.trim_end())
  }
}

test "whatever a checker does, the reports and the record agree with a plain model" (seed: u32) {
  var rng = random.new(seed)

  // Only she types in capitals, so that a line that's taken from both doesn't read the same twice.
  var job = handed_over(careless_typing(edit rng))
  job.set_tolerance(Tolerance { ignores_case: true, spacing: Spacing.all[rng.below(3)] })
  commit(edit job, careless_typing(edit rng).upper_ascii())
  job.finish()
  while job.first_open() is some(place) {
    job.settle(place, [Ruling.first, :second, :uncertain("")][rng.below(3)])
  }

  var model = Model { typists: job }
  for step in 0..30 {
    change = random_change(model, step, edit rng) else continue
    (before, model_before) = (copy job, copy model)
    is_made = model.make(change, "reason {step}")
    make(edit job, change, "reason {step}") catch _ {}
    if not is_made {
      expect job == before
      continue
    }

    report = job.report()
    expect report.text == model.text() and job.paragraphs == model.typists.paragraphs

    // Every mark is in the list, with its line.
    headings =
      report.uncertain_list().lines().filter(row => row.starts_with("[?")).map(row => copy row)
    expect headings.size == report.text.count("[?")
    for at, heading in headings {
      line = report.text.lines().find_where(row => row.contains("[?{at + 1}]"))
      expect line is some(found) and heading == "[?{at + 1}] line {found + 1}"
    }

    expect job.record()[..job.record().size - 1] == before.record()
    effect = job.record()[job.record().size - 1].effect
    expect model_before.has_on_line(effect, effect.was)
    expect model.has_on_line(effect, effect.now)
  }
}
