// The record of what checkers have changed, and how it's printed.
import json { Json }
import time
import ./showing { on_one_line }
import ./typing

// A name or a reason.
pub type Phrase = Text where not it.is_blank() and not it.has('\n')

pub table Action | description: Str {
  corrected      | "corrected"
  struck_out     | "struck out"
  queried        | "queried"
  restored       | "restored"
  ruled_on       | "ruled on"
}

// What stands in the text for a line, or for a reading that's ruled on.
pub type Standing = nothing | uncertain | text(Text)

// `line` is where the text began at the time, or where it came in if it was absent.
pub data Effect { action: Action, line: Size, was: Standing, now: Standing }

pub data Entry { time: Moment, name: Phrase, reason: Phrase, effect: Effect }

pub Entry is Json

// Returns none if it's blank.
pub fn phrase(typed: Str) -> Phrase? { Phrase.of(typing.tidy(typed).words().list().join(" ")) }

pub fn listing(entries: [Entry]) -> Text {
  var list = ""
  for at, entry in entries {
    effect = entry.effect
    list.add("{at + 1}. {to_the_minute(entry.time)} UTC, ")
    list.add("{entry.name} {effect.action.description} line {effect.line}\n")
    list.add("  was:    {effect.was.shown(beside: effect.now)}\n")
    list.add("  now:    {effect.now.shown(beside: effect.was)}\n")
    list.add("  reason: {entry.reason}\n")
  }

  list
}

fn to_the_minute(moment: Moment) -> Text {
  clock = time.time_of_day(moment)
  "{time.date(moment)} {clock.hour.zero_pad(2)}:{clock.minute.zero_pad(2)}"
}

fn Standing.shown(self, beside: Standing) -> Text {
  match (self, beside) {
    (:nothing, _) => showing.nothing
    (:uncertain, _) => "(uncertain)"
    (:text(own), :text(other)) => on_one_line(own, :kept, beside: other)
    (:text(own), _) => on_one_line(own, :kept)
  }
}
