import ./desk { entries, finished, make, two_hauls_job }
import ./job { Job }

// Rules on the job's first disagreement.
fn rule(edit job: Job, ruling: Ruling) { make(edit job, :rule(job.disagreements()[0], ruling)) }

fn correct(edit job: Job, position: Size, wording: Str) {
  make(edit job, :amend(position, :correct(wording)))
}

test "a ruling renumbers the queries, and is refused while it would alter an amended line" {
  var job = two_hauls_job()
  make(edit job, :amend(1, :query), "scale suspect")
  rule(edit job, :first)
  expect job.report().text.lines()[1] == "[?1]" and job.report().text.lines()[7] == "cod 98 kg kept"
  expect entries(job)[1] == "ruled on line 8: (uncertain) > 98"

  correct(edit job, 5, "cod 88 kg kept")
  before = copy job
  expect rule(edit job, each(:second, :uncertain(""))) fails Refusal.disturbs_amended_line(8)
  expect job == before and job.record().size == 3

  make(edit job, :amend(5, :restore))
  rule(edit job, :second)
  expect job.report().text.lines()[7] == "cod 93 kg kept"
  expect entries(job)[4] == "ruled on line 8: 98 > 93"
}

test "an amendment stays with its own line, and not with one that reads the same" {
  first = "Haul 1 depth 54 fm\ncod 120 kg kept\nling 7 kg kept\nhake 85 kg kept\n\nHaul 2 depth 61 fm\nhake 85 kg kept\n"
  var job = finished(first, first.replace("ling 7 kg kept\n", ""))
  correct(edit job, 5, "hake 35 kg kept")
  rule(edit job, :second)
  expect job.report().text.lines()[2] == "hake 85 kg kept"
  expect job.report().text.lines()[5] == "hake 35 kg kept"
  expect entries(job) == [
    "corrected line 7: hake 85 kg kept > hake 35 kg kept",
    "ruled on line 3: (uncertain) > (nothing)",
  ]
}

test "of two lines that read the same, the one that a ruling removes is known" {
  var job = finished("Cod lengths, cm\n41\n42\n42\n43", "Cod lengths, cm\n41\n42\n43")
  disputed = job.report().uncertain[0].line - 1
  agreed = if disputed == 2 { 3 } else { 2 }
  rule(edit job, :first)

  var refused = copy job
  correct(edit refused, disputed, "47")
  expect rule(edit refused, :second) fails Refusal.disturbs_amended_line(_)

  correct(edit job, agreed, "47")
  rule(edit job, :second)
  expect job.report().text == "Cod lengths, cm\n41\n47\n43\n"
}

test "a ruling that would split or join an amended line is refused" {
  (from, to, position): (Ruling, Ruling, Size) =
    each((:first, :second, 0), (:first, :second, 1), (:second, :first, 0))
  var job = finished("cod 12 kg\nhake 7", "cod 12 kg hake 7")
  rule(edit job, from)
  make(edit job, :amend(position, each(:correct("ling"), :strike_out, :query)))
  expect rule(edit job, to) fails Refusal.disturbs_amended_line(_)
}

test "a line isn't lost in a split whose halves both read as it did" {
  var job = finished("cod 12 kg", "cod 13 kg")
  rule(edit job, :first)
  correct(edit job, 0, "ling")
  expect rule(edit job, :written("12 kg\ncod 12")) fails Refusal.disturbs_amended_line(1)
}

test "a reading of several lines can change around the one that's amended" {
  var job = finished("Left port at 0415\nNet torn\nHome by dusk", "Left port at 0415\nHome by dusk")
  rule(edit job, :written("Net torn\nGear lost"))
  correct(edit job, 2, "Gear found")
  rule(edit job, :written("Fog\n\nNet torn\nGear lost\nGale"))
  expect job.report().text == "Left port at 0415\nFog\n\nNet torn\nGear found\nGale\nHome by dusk\n"
  expect entries(job)[2] == "ruled on line 2: Net torn↵Gear lost > Fog↵↵Net torn↵Gear lost↵Gale"
  expect rule(edit job, :first) fails Refusal.disturbs_amended_line(5)
}

test "a paragraph that's ruled back in has the number at which it comes into the amended text" {
  (before, after) = ("Left port at 0415 in fog", "Wind rose to a gale by dusk and then fell away")
  var job = finished("{before}\n\nNet torn\n\n{after}", "{before}\n\n{after}")
  rule(edit job, :second)
  correct(edit job, 0, "Left port\nat 0445")
  correct(edit job, 1, "Calm")
  rule(edit job, :first)
  expect job.report().text == "Left port\nat 0445\n\nNet torn\n\nCalm\n"
  expect entries(job)[3] == "ruled on line 4: (nothing) > Net torn"
}

test "a space at the end of an amended line doesn't keep the line below from being ruled out" {
  var job = finished("Left port at 0415", "Left port at 0415 \nNet torn")
  expect job.report().text == "Left port at 0415 \n[?1]\n"
  correct(edit job, 0, "Left port at 0445")
  rule(edit job, :first)
  expect job.report().text == "Left port at 0445\n"
}

test "a new note is on the record, and a ruling that comes out the same is not" {
  var job = two_hauls_job()
  expect rule(edit job, :uncertain("")) fails Refusal.changes_nothing
  rule(edit job, :uncertain("smudged"))
  rule(edit job, :first)
  expect rule(edit job, each(:first, :written("98"))) fails Refusal.changes_nothing
  expect entries(job)
    == ["ruled on line 8: (uncertain) > (uncertain)", "ruled on line 8: (uncertain) > 98"]
}

test "the record shows a ruling on a line break" {
  var job = finished("cod 12 kg\nhake 7", "cod 12 kg hake 7")
  rule(edit job, :first)
  rule(edit job, :second)
  expect entries(job)[1] == "ruled on line 1: kg↵ > kg␣"
}
