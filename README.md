# Type It Twice

Type It Twice is a terminal editor for copying handwritten notes accurately, such as a fisheries
observer's notes of a trip. One person types them. A second types them again without seeing the
first version, and settles each disagreement against the paper. The result is a verified text, and a
list of the readings that remain uncertain.

This page calls the first typist **he** and the second **she**. When she has typed a paragraph, she
**commits** it, which can't be taken back. That **uncovers** the part of his typing that goes with
it, and the two are compared. A **reading** is what one typist has at some place. A **stop** is a
place where she has to look at the paper before she goes on, and her **ruling** is what she decides
there.

## An example
Run `stet build`, and put tmp/main on your PATH as `twice`. Each set of notes is a **job**, which is
kept in a folder. This one is called `trip`.

1. He runs `twice first trip`, and types these two paragraphs:

       Cod 12.5 kg at -2 C

       Two porpoises

   He presses Ctrl-D, ↓ and Enter to hand over. His typing is now hidden.
2. She runs `twice second trip`, types `Cod 125 kg at 2 C`, and presses Ctrl-D to commit it.
3. The first stop is `12.5` against `125`. He was right, so she presses ↓ and Enter to take his
   reading.
4. The second is `-2` against `2`, and she can't tell. She presses ↑ and Enter to leave it
   uncertain, types the note `smudged`, and presses Enter.
5. She types `Two porpoises`, and presses Ctrl-D. The typings agree, so there's no stop.
6. The paper has no more, so she presses Ctrl-D, ↓ and Enter to finish, and Ctrl-Q to leave.

The two reports are then:

    $ twice text trip
    Cod 12.5 kg at [?1] C

    Two porpoises
    $ twice uncertain trip
    [?1] line 1
      first typing:  -2
      second typing: 2
      note:          smudged

The text has a numbered mark in place of each uncertain reading, and the list says what each typist
had there. For a job that isn't finished, the reports print what's been committed so far, and exit
with 3.

## Typing
Both typists copy line for line, with a blank line between paragraphs, and put `[?]` in a word that
they can't make out. Ctrl-Q leaves at any point, and the same command carries on from there.

As she types, hints point out a line that she may have skipped or repeated. They show none of his
text.

    ╭ Type paragraph 1, line for line ────────────────────────────╮
    │   1  Haul 1 cod 120 kg at 54 fm                             │
    │      → Skipped? The first typing has 1 more line here.      │
    │   2  Haul 3 hake 80 kg at 51 fm                             │
    │   3  Haul 3 hake 80 kg at 51 fm                             │
    │      ↑ Repeated? You've typed this line before.             │

| Her key | What it does |
|-|-|
| Ctrl-D, or Enter on a blank last line | Commits the paragraph. If the typings agree, she goes straight on |
| ↑ ↓, then Enter | Rules on a stop. She takes either reading, types a correction, or leaves it uncertain |
| Ctrl-R, then ← → | Goes back to earlier rulings, even after the job is finished, until a checker changes it |
| F2 | Ignores case, or stops ignoring it |
| F3 | Chooses whether to ignore extra spaces, all spaces and line breaks, or no spaces |
| F4 | Commits the paragraph alone, after asking, so that none of his typing is uncovered |
| F5 | Ignores punctuation, or stops ignoring it |
| Ctrl-D with nothing typed | Says that the paper has no more, and finishes the job |

### What she can ignore
At first, only extra spaces are ignored. Her choices are saved with the job, and apply to the
paragraphs that she commits afterward. Where the typists agree, the text is as she typed it.

Whatever is ignored, `12.5` never agrees with `125`, `12,5` or `12. 5`, nor `-2` with `2` or `- 2`.

Punctuation is `. , : ; ! - ( )`, apostrophes and quotation marks, straight or curly. Dashes, an
ellipsis typed as one character and angled quotation marks aren't included. Punctuation isn't a
space, so `cod-end` agrees with `codend`, but with `cod end` only if all spaces are ignored too. A
question mark always counts. So does a word that's nothing but punctuation, such as a ditto mark,
and a mark that could be part of a number, as in `.5`, `10-12`, `12:30`, `12. 5`, `6'` or `6½"`.

### A missed or repeated paragraph
A commit **lines up** her paragraph with his typing, to find what to set each of her words against.
A paragraph that agrees with his next one, under what she has chosen to ignore, is always set
against that one, with no question. The rest of this section is about one that doesn't.

The notes on each haul of the net follow a pattern, so the closest match for one that he missed is
the next. Two rules keep that one hidden. A number here is a word with a digit in it.

- If a commit would set three or more of her numbers against numbers of his, and more than half of
  those pairs have different digits, her paragraph lines up with nothing. For this count alone, only
  the digits are compared, so `12,5` against `12.5` isn't different. It's still a stop.
- If her paragraph is word for word the one that she last committed, or the text that her last
  commit uncovered, it lines up with nothing, unless the hidden typing has that same text next.
  Punctuation counts here, even after F5.

She's asked before she commits a paragraph that lines up with nothing. If she does, nothing is
uncovered, and each of her lines is one stop.

### When to commit alone
The typings can't always show who missed what, but she has the paper. A paragraph that she commits
alone is like one that lines up with nothing: nothing is uncovered, and each of her lines is one
stop. Whatever he has there stays hidden for a later commit or the finish.

- **She's told that he has lines or a paragraph that she doesn't, and she has skipped nothing.** He
  may have missed a remark that comes up again, and what's between is still to come on the paper.
  Committing alone is the last answer to that question, and to the one that says that his paragraph
  goes on.
- **She has already been shown his typing of the paragraph that she's on.** He missed one, and hers
  are each being set against his next. Committing this one alone, by F4, gets her back in step.

If he did have the paragraph, or had typed one twice, she's asked about those lines at her next
commit. She then commits it as it is, and leaves each of them out.

She's asked before a commit uncovers two or more lines that she skipped, or a whole paragraph of any
length. One skipped line inside a paragraph brings no question.

## Checking
Both typists can misread a figure, or skip a line. `twice check JOB NAME` opens a finished job, so
that a third person, the **checker**, can amend its text. Every change asks for a reason, and goes
on the **record**.

    ╭ Verified text ──────────────────────────────────────────────╮
    │     1  Haul 1 depth 54 fm                                   │
    │     2  [?2]                                         queried │
    │▸    3  hake 35 kg kept                            corrected │
    │                                                             │
    │        No birds seen                             struck out │
    │                                                             │
    │     5  cod [?1] kg kept                                     │

| Key | What it does |
|-|-|
| ↑ ↓, Page Up, Page Down, Home, End | Moves among the lines that aren't blank |
| Tab | Goes to the next mark, such as `[?1]` |
| Enter | Opens the line's menu, or its disagreement if it has one of the typists' marks |
| Ctrl-R, then ← → | Reviews the rulings |
| Esc | Abandons the change |

- **Correct** edits the line's latest wording. Ctrl-J starts another line, and they're amended as
  one from then on. Blank lines are dropped. A correction can't be blank or have `[?` in it.
- **Strike out** takes the line out of the text. It stays on this screen, and can only be restored.
- **Query** replaces the line with a mark, and lists its latest wording as uncertain, with the
  reason as its note. These marks are numbered after the typists', from the top down.
- **Restore** removes the line's amendment. A line has one at most, and a later one replaces it.

An amendment stays with its own line when a ruling adds or removes others. A ruling that would
alter, split, join or remove an amended line is refused until that line is restored.

The two reports give the amended text and its line numbers. `twice changes JOB` prints the record:

    1. 2027-01-09 14:05 UTC, QC1 corrected line 3
      was:    hake 85 kg kept
      now:    hake 35 kg kept
      reason: both misread

The line number is where that text began at the time, or where it came in if it was absent. For a
ruling, `was` and `now` give the reading. What would change nothing makes no entry. Once there is an
entry, `second` refuses the job, so that no ruling is changed off the record.

## When a save fails
The screen says `Not saved`, and why. The hand-over, commit, ruling or checker's change is taken
back. A typist keeps the draft, which is printed on leaving if it still can't be saved.

An editor saves only over the job that it last read or saved. If the folder has another by now, as
after a backup is restored, it leaves that alone, and the save fails.

## Limits
**Differences that bring no stop**
- With F5, a mark beside an unread or mistyped digit is ignored. So `12.?` agrees with `12?`, and
  `-O.5`, typed with a letter O, agrees with `O.5`.
- With F5 and all spaces ignored, a ditto mark can agree with a quotation mark, as `12 " kept` does
  with `12 "kept"`.
- A number in the wrong column of a table agrees, unless every space counts.

**Stops that can mislead**
- Lines that differ only by a symbol, or by a sign with no digit, are taken for repeats, as
  `otoliths +` and `otoliths -` are. She may then be asked whether a line that's on the paper is a
  repeat, and leaving it out would drop it.
- Taking a reading that has `[?]` can lose its line break.
- One slip can cost more than one stop if the lines next to it, or in the next paragraph, are the
  same as others.
- A missed line of a word or two can share its stop with as many words that the other typist missed
  next to it. If both are on the paper, she types them as a correction.
- Lining up goes by words, and finds up to 20 on a line that are typed as one. With all spaces
  ignored, a paragraph whose words are mostly run together across lines, or split in different
  places, may line up with nothing, unless it agrees from end to end.

**Seeing his typing early**
- If he misses a closing remark that the next haul also ends with, that haul can be uncovered with
  no question. It gets into the text twice if she says that it's on the paper, and later types it.
- A paragraph that he missed can uncover the next one if it shares most of its numbers with that
  one, or has fewer than three pairs to count. A line that's so unlike his that it's a stop of its
  own has no pairs.
- If either of them misses a paragraph that's much like the next, hers can be set against the wrong
  one, which is then uncovered with no question. So can a paragraph of one or two words. A paragraph
  that she skipped also passes for typed if it's set against words of hers, and has one of them.
- Hints go by whole lines, but numbers count in matching the lines. So a typist who types a line
  twice, with two guesses at a number, is told which line is the odd one out. The question before a
  commit can be used to test a guess too.

**Getting back in step**
- After a missed paragraph, it can take two in a row that both typed word for word to find the place
  again, within 1,000 words. Punctuation counts for that, so a full stop that F5 ignores can keep
  look-alike hauls out of step.
- F4 helps only if she's behind him. She may be ahead, because she missed a paragraph or he repeated
  one. The trip then stays out of step if that's over 1,000 words, or if the hauls are look-alikes
  with a difference in every one. The look-alikes bring no question.

**The record and the saved job**
- A note that a checker replaces is kept nowhere.
- If the disk fails so badly that a change can't be taken back, the job may have it after all, and
  the screen says so. That editor then saves no more, so quit and open the job again. The job may
  also have the change if the power goes before taking it back has reached the disk. Either way it
  has all of the change, and a checker's comes with its entry.
- An editor can't see a job that's put in its folder in the instant between its last look and its
  save.

**Earlier builds**
- In a paragraph that an earlier build committed, `6'` may have agreed with `6"`, and that stands.
- A build that has no F5 can't open a job that's ignoring punctuation, or that has a paragraph which
  was committed that way.
- Don't open a checked job with a build that has no `check`. It may print the text without its
  amendments, and drop them and the record if it saves the job.

## What's proved, and what's only tested
It's proved that text is verified only where the typists agree or someone has settled it. Lining the
typings up is a best guess, and is only tested, as is how much a commit uncovers. A wrong guess
makes extra stops and may uncover text early, but it can't verify anything. What the screens draw
and which key does what are only tested too.

The proofs don't rule out a crash, and they're about the job as one editor holds it. Below, a
**piece** is a part of a committed paragraph, with his reading and hers. Each piece is either agreed
or a stop. `stet prove --list-claims` gives the exact claims.

### Comparing
These are proved:
- Readings agree only if they have the same digits (0 to 9), with the same signs, points and commas
  joined to the front of each or between them. So `-1.5` never agrees with `1.5` or `-15`.
- Unless all spaces are ignored, `6'` agrees with neither `6"` nor `6`, and so for any digit.
- Readings that agree differ only in white space, in punctuation, and in case if that's ignored.
  While case and punctuation both count, they differ only in white space. Identical readings always
  agree.
- A new piece is agreed only if its readings agree and have no `[?]`. Readings like that are never a
  stop, unless they agree only because punctuation is ignored.

It's only tested that each chosen difference really is ignored, and which letters differ only in
case. So are figures such as `½`, and the other marks that count in spite of F5, such as a ditto
mark, the colon in `12:30`, two apostrophes for inches, and a sign or a point that's parted from its
digit.

### Committing and settling
These are proved:
- A commit holds her whole paragraph and all that it uncovers, cut only between words. It's judged
  by what she has chosen to ignore, and none of it starts out settled.
- Nothing takes a commit back, and finishing uncovers all that's left.
- A paragraph that agrees with his next uncovers just that one, unless she commits it alone. If it
  has no `[?]`, it brings no stop. Nor is it questioned, given the blank line that tidying puts
  after his.
- A piece has verified text exactly when it's agreed or settled, and no ruling verifies a `[?`.
- A ruling changes only its own piece, and a correction comes out as it was recorded.
- She can't type on while a stop is open. A job is finished exactly when both typings are done and
  no stop is open.

It's only tested that blank lines and control characters are tidied as they should be, that a word
next to a missed line stays on its own line, and that each line of a paragraph committed alone is
one stop.

### What stays hidden
These are proved:
- His hidden typing is read only for hints and questions, to commit or finish, and to save or load.
  Hints and questions can't hold any of its text.
- Nothing is uncovered until the commit or the finish has been saved.
- If either rule for a missed or repeated paragraph applies to the closest match that was found,
  she's told that nothing lines up, and committing anyway uncovers nothing.
- A paragraph that she commits alone uncovers nothing, and loses none of his typing.
- She's asked before a commit uncovers a whole paragraph of his with nothing of hers set against it.

It's only tested that the screens show nothing more, and when the other questions are asked. So are
how numbers pair up when some face none, what "word for word" ignores, and that a repeat is let
through if he has it next. Nothing is proved about how much she can work out from a hint or from
timing.

### Checking
These are proved:
- No entry of the record is ever removed or altered, and neither typing is changed.
- A checker changes no ruling or amendment without exactly one new entry in her name, which is saved
  with it. A change that's refused changes nothing.
- An entry has the time and the reason that it was given. For an amendment, it also has the line's
  number, and what stood there before and after.
- Amending a line changes no ruling and no other amendment, and is refused if the line has a
  typists' mark.

It's only tested that the amendment is the one that she asked for, and that it stays with its line
through a ruling. So are which rulings are refused, what a ruling's entry says, what counts as no
change, and which jobs `check` and `second` refuse.

### The reports
These are proved:
- Before it's amended, the text has the words of each verified piece and a numbered mark for each
  other piece, once each. Each typist's words stay in that typist's order.
- The uncertain readings are exactly those other pieces, in the order of their marks' numbers.
- The amended text has the typists' lines in order, each as it was or as it was amended. There's a
  query for each queried line, with the line that its mark is on.
- `text`, `uncertain` and `changes` print their reports of the job that they loaded. Unless they
  fail, they exit with 0 exactly when it's finished.

The layout is only tested, which includes line breaks, paragraphs and the lines given for the
typists' marks. So is the last step, which writes out the amended lines, the list and the record. It
therefore isn't proved that the printed list has every uncertain reading, or the printed record
every entry.

### Saving
It's proved that the editor takes up a changed job only once it has been saved. It's only tested
that a failed save is taken back, and that what's saved reads back, even after a crash or a power
cut.

Some rules are checked as the program runs:
- Each save checks that the file still has the job that this editor last read or saved.
- A saved job is refused if it breaks a rule, as when it has a verified guess, an entry with no
  name, or agreed readings that agree by neither today's rule nor the earlier one.
- Each call checks that a commit has some text, that a ruling is on a stop, that a checker's change
  is to a finished job, and that no typist's ruling follows an entry.
