// Decides whether a checker may amend a line, and what that would do.
import ./amended { Amendment, Correction, Line }
import ./doubt { has_doubt }
import ./record { Action, Effect, Standing }
import ./report { Report }
import ./typing

pub type Request = correct(typed: Text) | strike_out | query | restore

pub type Refusal =
  | changes_nothing
  | blank_correction
  | doubt_in_correction
  | has_typists_mark
  | is_struck_out
  | is_not_amended
  | disturbs_amended_line(number: Size)
  | blank_reason

// What goes on the record, and all the amendments as they are afterward.
pub data Outcome { effect: Effect, amendments: Map<Size, Amendment> }

// `at` is the line's position among those of the typists' text that aren't blank.
pub fn outcome(
  typists: Report,
  take amendments: Map<Size, Amendment>,
  at: Size,
  request: Request,
  reason: Str,
) -> Outcome {
  // The entry says what stood for that line and what does now, and a typists' mark is never
  // amended.
  claim if succeeds {
    was = typists.amended(old amendments).lines[at]
    not was.typed.contains("[?")
      and result.effect.line == was.number
      and describes(result.effect.was, was.typed, (old amendments).get(at))
      and describes(result.effect.now, was.typed, result.amendments.get(at))
  }

  line = copy typists.amended(amendments).lines[at]
  if refusal(line, request) is some(why) { fail why }

  (action, amendment): (Action, Amendment?) = match request {
    :correct(typed) => (:corrected, :corrected(correction(line, typed)))
    :strike_out => (:struck_out, :struck_out)
    :query => (:queried, :queried(latest_wording(line), reason))
    :restore => (:restored, none)
  }

  if amendment == line.amendment { fail Refusal.changes_nothing }
  (was, now) = (standing(line.typed, line.amendment), standing(line.typed, amendment))
  if amendment is some(new) { amendments[at] = new } else { _ = amendments.swap_remove(at) }
  Outcome { effect: Effect { action, line: line.number, was, now }, amendments }
}

spec fn describes(standing: Standing, typed: Str, amendment: Amendment?) -> Bool {
  match standing {
    :nothing => amendment is some(:struck_out)
    :uncertain => amendment is some(:queried(_, _))
    :text(text) => if amendment is some(:corrected(wording)) {
      text == wording
    } else {
      amendment is none and text == typed
    }
  }
}

// Returns a reason why the line can't be amended in this way, whatever is typed.
pub fn refusal(line: Line, request: Request) -> Refusal? {
  if has_doubt(line.typed) { return :has_typists_mark }

  match (line.amendment, request) {
    (none, :restore) => :is_not_amended
    (_, :restore) => none
    (some(:struck_out), _) => :is_struck_out
    else => none
  }
}

pub fn latest_wording(line: Line) -> Str {
  match line.amendment {
    some(:corrected(wording)) => wording
    some(:queried(wording, _)) => wording
    none | some(:struck_out) => line.typed
  }
}

fn correction(line: Line, typed: Str) -> Correction {
  rows =
    typing.tidy(typed).lines().filter(row => not row.is_blank()).map(row => copy row.trim_end())
  if rows.is_empty() { fail Refusal.blank_correction }

  wording = Correction.of(rows.join("\n")) else fail Refusal.doubt_in_correction
  if wording == latest_wording(line).trim_end() and line.amendment is not some(:queried(_, _)) {
    fail Refusal.changes_nothing
  }

  wording
}

fn standing(typed: Str, amendment: Amendment?) -> Standing {
  match amendment {
    none => :text(typed)
    some(:corrected(wording)) => :text(wording)
    some(:struck_out) => :nothing
    some(:queried(_, _)) => :uncertain
  }
}
