import json
import ./desk { entries, five_past_two, make, two_hauls, two_hauls_job }
import ./job { Job }
import ./record

// The positions of some lines of the two hauls, among those that aren't blank.
const cod = 1
const hake = 2
const remark = 3
const marked = 5

test "a correction changes its line alone, and is on the record" {
  var job = two_hauls_job()
  before = job.report()
  make(edit job, :amend(hake, :correct("hake 35 kg kept")), "both misread")
  expect job.report().text == before.text.replace("85", "35")
  expect job.report().uncertain_list() == before.uncertain_list()
  expect record.listing(job.record()) == """
    1. 2027-01-09 14:05 UTC, QC1 corrected line 3
      was:    hake 85 kg kept
      now:    hake 35 kg kept
      reason: both misread

    """
}

test "restoring brings the reports back, and adds to the record" {
  var job = two_hauls_job()
  before = job.report()
  make(edit job, :amend(cod, :correct("cod 120 kg kept\n \n\nling 7 kg kept \n")))
  make(edit job, :amend(remark, :strike_out))
  expect job.report().text.lines().size == 8
  expect job.report().text.contains("hake 85 kg kept\n\nHaul 2")
  expect job.report().uncertain_list().starts_with("[?1] line 7\n")

  make(edit job, :amend(cod, :restore))
  make(edit job, :amend(remark, :restore))
  expect job.report() == before
  expect entries(job) == [
    "corrected line 2: cod 120 kg kept > cod 120 kg kept↵ling 7 kg kept",
    "struck out line 6: No birds seen > (nothing)",
    "restored line 2: cod 120 kg kept↵ling 7 kg kept > cod 120 kg kept",
    "restored line 5: (nothing) > No birds seen",
  ]
}

test "a query lists the latest wording, and a later amendment replaces it" {
  var job = two_hauls_job()
  make(edit job, :amend(cod, :correct("cod 20\nling 7")))
  make(edit job, :amend(cod, :query), "scale suspect")
  expect make(edit job, :amend(cod, :query), " scale  suspect") fails Refusal.changes_nothing
  make(edit job, :amend(cod, :query), "scale broken")
  expect job.report()
    .uncertain_list()
    .ends_with("[?2] line 2\n  queried:       cod 20↵ling 7\n  note:          scale broken\n")

  make(edit job, :amend(cod, :correct("cod 20\nling 7")))
  expect job.report().queries.is_empty()
  expect entries(job)[1..] == [
    "queried line 2: cod 20↵ling 7 > (uncertain)",
    "queried line 2: (uncertain) > (uncertain)",
    "corrected line 2: (uncertain) > cod 20↵ling 7",
  ]
}

test "what's refused changes nothing" {
  (line, request, reason, expected): (Size, Request, Str, Refusal) = each(
    (hake, :correct("hake 3[?] kg kept"), "why", :doubt_in_correction),
    (hake, :correct("hake 3[\x01?1] kg kept"), "why", :doubt_in_correction),
    (hake, :correct(" \n\u{a0}\u{200b}"), "why", :blank_correction),
    (hake, :correct("hake 85 kg kept"), "why", :changes_nothing),
    (hake, :correct("\nhake 85 kg kept \n"), "why", :changes_nothing),
    (hake, :strike_out, " \t\n", :blank_reason),
    (hake, :restore, "why", :is_not_amended),
    (remark, :correct("Gulls"), "why", :is_struck_out),
    (remark, :strike_out, "why", :is_struck_out),
    (remark, :query, "why", :is_struck_out),
    (marked, :correct("cod 98 kg kept"), "why", :has_typists_mark),
    (marked, :strike_out, "why", :has_typists_mark),
    (marked, :query, "why", :has_typists_mark),
  )
  var job = two_hauls_job()
  make(edit job, :amend(remark, :strike_out))
  before = copy job
  refusal: Refusal? = {
    make(edit job, :amend(line, request), reason)
    none
  } catch why {
    why
  }

  expect refusal == expected and job == before
}

test "the record shows a correction of the indentation alone" {
  var job = two_hauls_job()
  make(edit job, :amend(remark, :correct(" No birds seen")))
  expect entries(job) == ["corrected line 5: No␣birds␣seen > ␣No␣birds␣seen"]
}

test "a name or a reason is tidied to one line" {
  expect record.phrase(" Ann\r\n\n\tLe\u{301}e \x1b ") == "Ann Lée"
  expect record.phrase(each("", " \n", "\u{200b}", "\x07")) is none
}

test "the amendments and the record read back" {
  var job = two_hauls_job()
  make(edit job, :amend(cod, :query))
  make(edit job, :amend(hake, :correct("hake 35\nling 7")))
  make(edit job, :amend(remark, :strike_out))
  saved = json.encode(job)
  expect json.decode_saved<Job>(saved) == job

  // Its file can't be edited to hold a mark that isn't listed, or a change that nobody signed.
  (was, now) = each(("hake 35", "hake [?1]"), ("QC1", " "), ("see paper", ""))
  expect json.decode_saved<Job>(saved.replace(was, now)) fails json.Error { .. }
}
