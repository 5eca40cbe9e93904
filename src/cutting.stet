// Decides where a commit is cut into pieces. Lining up gives a step for each word, and the passes
// here join those into what she reads as one agreement or one stop.
import ./align { Kind, Step }
import ./compare { Tolerance, is_agreed, is_excused }
import ./punctuation
import ./signs
import ./white_space { ends_in_gap }

// Both readings of one piece, before it's judged.
pub data Cut { kind: Kind, first: Str, second: Str }

// The steps only say where to cut. The claims hold wherever that is, so long as it's between words.
pub fn cut_up(first: Str, second: Str, steps: [Step], tolerance: Tolerance) -> List<Cut> {
  proved require ends_in_gap(first.bytes) and ends_in_gap(second.bytes)
  proved require align.splits_no_word(steps, first.bytes, second.bytes)
  claim result.flat_map(cut => cut.first.bytes) == first.bytes
    and result.flat_map(cut => cut.second.bytes) == second.bytes
  claim every cut in result {
    ends_in_gap(cut.first.bytes) and ends_in_gap(cut.second.bytes)
  }

  claim if steps.size == 1 {
    result.size == 1 and result[0].first == first and result[0].second == second
  }

  var cuts = List<Cut>(), first_at = 0, second_at = 0
  stretches = grouped(first, second, steps, tolerance)
  for at, stretch in stretches {
    invariant cuts.flat_map(cut => cut.first.bytes) == first.bytes[..first_at]
    invariant cuts.flat_map(cut => cut.second.bytes) == second.bytes[..second_at]

    if at == stretches.size - 1 { break }
    (his, hers) = (first[first_at..stretch.first_end], second[second_at..stretch.second_end])
    cuts.push(Cut { kind: stretch.kind, first: his, second: hers })
    (first_at, second_at) = (stretch.first_end, stretch.second_end)
  }

  last_kind = stretches.last()?.kind else :words
  cuts.push(Cut { kind: last_kind, first: first[first_at..], second: second[second_at..] })
  cuts
}

// Returns a step for each piece.
fn grouped(first: Str, second: Str, steps: [Step], tolerance: Tolerance) -> List<Step> {
  merged = merge(first, second, tie(first, second, steps, tolerance), tolerance)
  if tolerance.spacing is not :loose { return merged }

  // What agrees with its punctuation is found first, so that ignoring that can't hide it.
  joined = rejoin(first, second, merged, tolerance.counting_punctuation())
  if tolerance.ignores_punctuation { rejoin(first, second, joined, tolerance) } else { joined }
}

// Joins a word to the next if that may make its punctuation count, as in "12. 5" against "12 5".
fn tie(first: Str, second: Str, steps: [Step], tolerance: Tolerance) -> List<Step> {
  claim result.size <= steps.size and every step in result { steps.has(step) }

  var tied = List<Step>()
  for step in steps {
    if tied.last() is some(last) and last.kind is :words and step.kind is :words {
      (his, hers) = readings_of(last, tied.get(tied.size - 2), first, second)
      (his_rest, her_rest) = (first[last.first_end..], second[last.second_end..])
      if signs.needs_next_word(his, his_rest, hers, her_rest, tolerance) { _ = tied.pop() }
    }

    tied.push(step)
  }

  tied
}

// What the two typings have in one step.
type Likeness = same | excused | different

// Joins neighboring words that match, and neighboring words on a line that don't. Words that agree
// only without their punctuation stay by themselves, since they might not agree as part of more.
fn merge(first: Str, second: Str, steps: [Step], tolerance: Tolerance) -> List<Step> {
  claim result.size <= steps.size and every step in result { steps.has(step) }

  var merged = List<Step>(), first_at = 0, second_at = 0, previous = Likeness.different
  for step in steps {
    (his, hers) = (first[first_at..step.first_end], second[second_at..step.second_end])

    // A word that ends only one typist's line stays with any difference after it, so that either
    // reading of the two puts the line break in the right place.
    is_match = is_agreed(his, hers, tolerance) and his.ends_with("\n") == hers.ends_with("\n")
    likeness: Likeness = if not is_match {
      :different
    } else if is_excused(his, hers, tolerance) {
      :excused
    } else {
      :same
    }

    starts_line = first[..first_at].ends_with("\n") and second[..second_at].ends_with("\n")
    continues = step.kind is :words
      and merged.last()?.kind == :words
      and likeness == previous
      and (likeness is :same or (likeness is :different and not starts_line))
    if continues { _ = merged.pop() }
    merged.push(step)
    (first_at, second_at, previous) = (step.first_end, step.second_end, likeness)
  }

  merged
}

// Where line breaks are ignored, "12kg" against "12" and "kg" on two lines looks like a wrong word
// and an extra line. This joins such stops, if they agree when they're taken together.
fn rejoin(first: Str, second: Str, stretches: [Step], tolerance: Tolerance) -> List<Step> {
  claim result.size <= stretches.size
  claim if align.splits_no_word(stretches, first.bytes, second.bytes) {
    align.splits_no_word(result, first.bytes, second.bytes)
  }

  // Stretches can only agree if his lead in characters is the same before and after them.
  var kept = List<Step>(), lead = 0, kept_at_lead = Map.of_pairs([(0, 0)])
  for stretch in stretches {
    (his, hers) = readings_of(stretch, kept.last(), first, second)
    lead += ink_count(his, tolerance) - ink_count(hers, tolerance)
    var joined = stretch
    if kept_at_lead.get(lead) is some(count) and count < kept.size {
      (all_his, all_hers) = readings_of(stretch, kept[..count].last(), first, second)
      if is_agreed(all_his, all_hers, tolerance) {
        kept.truncate(count)
        joined.kind = :words
      }
    }

    kept.push(joined)

    // Ignored marks add nothing to the lead, so it doesn't show that one typist is past a lone one.
    is_level = not tolerance.ignores_punctuation
      or punctuation.are_level(first, stretch.first_end, second, stretch.second_end)
    if is_level { kept_at_lead[lead] = kept.size }
  }

  kept
}

// Returns both readings, from the end of an earlier step to the end of this one.
fn readings_of(step: Step, earlier: Step?, first: Str, second: Str) -> (Str, Str) {
  (first_start, second_start) = (earlier?.first_end else 0, earlier?.second_end else 0)
  (first[first_start..step.first_end], second[second_start..step.second_end])
}

fn ink_count(reading: Str, tolerance: Tolerance) -> Int {
  marks = if tolerance.ignores_punctuation {
    reading.char_list().count(punctuation.is_mark)
  } else {
    0
  }

  reading.char_count() - reading.count(" ") - reading.count("\n") - marks
}
