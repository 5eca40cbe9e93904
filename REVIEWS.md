# Reviews

## 2027-01-09, at b764f97
A slash separates lines. Everything here was seen in the built program, on a pseudo-terminal.

### What was tried
- About 70 pairs of readings at the edges of F5's rules, with and without all spaces ignored.
- 6,000 drawn paragraphs with one slip each, among differences that F2, F3 and F5 ignore. All but 11
  cost exactly one stop. Those 11 all had spaces ignored, and run-together words or a ditto mark.
- 4,000 jobs of odd text and random keys, some on tiny terminals, in which checkers made 13,303
  changes. Nothing panicked, the record only grew, and each mark was listed with its right line.
- Trips with missed, look-alike and recurring paragraphs, keys pressed behind a dialog, a failed
  save, SIGHUP and SIGTERM, two editors, links, a file cut short, and a folder replaced while open.
- Tables of up to 6,000 lines. Enter or ↑ takes 0.3 s in a draft of 1,000 lines.

### Bugs
**1. If a job's folder is replaced while an editor is open, that editor silently overwrites it.**

- Input: finish the job J, `cod 120 kg / hake 85 kg`, and leave `twice check J QC1` open. Run
  `mv J J.bak; cp -r J.bak J`, as restoring a backup would. In `twice check J QC2`, strike out line 1
  and leave. `twice changes J` prints QC2's entry. Now QC1 queries line 2.
- Right answer: one of the two is refused, or both entries are kept. NOTES.md says that only one
  editor can have a job open, and rule 13 says that no entry is ever lost.
- What it did: both were told that their change was saved. The record now has only QC1's entry, as
  number 1, and `cod 120 kg` is back in the text. QC2's entry is in neither folder.
- A whole typing is lost in the same way. Leave `twice second J` open, run `mv J J.old`, and type
  and hand over another trip with `twice first J`. One key in the old editor replaces that trip with
  the old job, with no warning.

**2. With F5, a sign at the end of a line is dropped if the line after it is a stop.** It's rare.

- Input: he types `Calm, air temp- / 2 C at dawn / wind west`. She presses F5, types
  `Calm air temp / wind west`, and rules that the line that she skipped is on the paper.
- Right answer: a stop for the hyphen too. Rule 2 says that a sign always stops her, and NOTES.md
  says that a hyphen still counts with a line break before the digit. It is a stop if she doesn't
  skip the line.
- What it did: the skipped line was the only stop. The text is `Calm air temp / 2 C at dawn /
  wind west`, and she was never shown his hyphen. There's no stop for it either if she types her
  first line twice, and then the other two.

### For the owner to decide
README.md or NOTES.md allows each of these, but each could hurt a user.

1. **Recurring remarks can put a correct trip out of step.** He types six paragraphs: haul 1,
   `No birds seen.`, `Catch not sampled.`, `Haul 2 depth 61 fm / cod 98 kg kept`, `No birds seen`,
   `Catch not sampled`. She presses F5, and types all six with no full stops. Every paragraph agrees,
   yet at her third she's told that he has 4 lines that she doesn't. If she commits it as it is, she
   sees haul 2 before typing it, and if she says of each stop that it's on the paper, the text has
   that catch twice. Committing alone costs two questions and two stops. Likewise, if he types
   `No catch, net empty` twice and she leaves the comma out of both, her second lines up with
   nothing. Both happen without F5 too. The ticket keeps the paragraph rules as they were, but rule 5
   says that an ignored difference doesn't stop her. Should a paragraph that agrees with his next
   always be taken?
2. **An ignored full stop keeps a trip from getting back in step.** Haul N is `Haul N mesh 6 in /
   doors 80 m / warp 200 m / cod W kg`. He ends each with a full stop and misses haul 2. She types
   all six without it, with F5 on. Her hauls 2 to 5 each uncover his next one, with no question. With
   no full stops she's back in step at haul 4. Should "word for word" ignore what F5 ignores?
3. **Feet agree with inches, and minutes with seconds.** With F5, `net 6' deep` agrees with
   `net 6" deep`, and `41' 30" N` with `41" 30' N`. NOTES.md already asks about this.
4. **A point beside an unread or mistyped digit is ignored.** With F5, `12.? kg` agrees with
   `12? kg`, and `12.O kg` (a letter O) with `12O kg`.
5. **A ditto mark can come or go with no stop.** With F5 and all spaces ignored, `cod 12 " kept`
   agrees with `cod 12 "kept"`, and `log says "ok" / cod 12 kg` with `log says ok / " cod 12 kg`.
   With F5 alone, `cod "? kg` agrees with `cod ? kg`. The ticket says that a ditto mark counts.
6. **A hint tells her which of two guesses is his.** Against `cod 120 kg`, she types both
   `cod 126 kg` and `cod 120 kg`, and only the first is flagged.

### Also noticed
- With F5 and all spaces ignored, a commit's time can grow with the square of its length. For lines
  such as `" 37 " - (ok), "` against `" 37 " - ok`, 1,500 took 4 s and 6,000 took 57 s. No
  handwritten paragraph is that long.
- README.md warns that a build with no `check` would drop a checked job's record. Built with today's
  toolchain, 62f3924 refused the job that was tried, and left it alone.

## 2027-01-09, a second look, at bc1712d
A slash separates lines, and two separate paragraphs. Everything here was seen in the built program,
with the default settings. The two bugs above weren't tried again, and no code has changed since.

### What was tried
- Disk faults, which the first review left out. Each sync, rename and removal in a checker's save
  was made to fail, once and for good, and the reports always matched what she was told. A kill
  during a save left no readable copy of the first typing after the hand-over.
- About 40,000 drawn paragraphs with one or two slips, by either typist or both, looking for extra
  stops, text uncovered early, and stops whose rulings can't give back the paper.
- 3,000 drawn trips with slips of words, lines and paragraphs. Siding with either typist throughout
  gave that typist's lines, except once, where she had ended a paragraph in the middle of his line.
- 600 jobs from each of three earlier builds. All opened with the same words. Without F5, today's
  build gave the same reports for the same keys as the last build that had no F5.
- Control keys, other terminals' function keys, keys typed ahead of a hand-over, a slow paste, a
  closed terminal, a job inside a job, a full output, and a report typed back in as notes.
- A paste of 400,000 lines (2 s), and a trip of 5,000 lines (11 ms for each commit).

### Bugs
**1. If he misses a paragraph's first line, a word of the next line can end up above it.** It also
takes a difference in that line's first word.

- Input: the paper has `Haul 1 depth 54 fm / 120 kg cod kept / 85 kg hake kept`. He misses the
  heading. She types all three lines, with `126` for `120`. At each stop she says truly whether the
  reading is on the paper.
- Right answer: two stops, for the heading and for `120` against `126`, and then the paper's text.
  A skipped line costs one stop (rule 5), and none of these lines is the same as another.
- What it did: three stops, which were `120` against nothing, nothing against the heading, and
  nothing against `126`. The two weights were never set side by side. The verified text is
  `120 Haul 1 depth 54 fm / kg cod kept / 85 kg hake kept`, with nothing uncertain. No choice of
  readings gives the paper, so she has to notice, leave out a true reading, and type a correction.
- `cod` against `cad` as the first word does the same. It's right if the difference is in the second
  word, or the heading isn't the paragraph's first line.
- It also happens the other way round. He types `Haul 1 depth 54 fm / 48 61 55`, missing a length,
  and she types only `52 48 61 55`. The text is `52 Haul 1 depth 54 fm / 48 61 55`.

**2. A typist's ruling, commit or hand-over can take effect after she's told that it wasn't saved.**
It takes a disk that fails as the job's folder is synced.

- Input: finish a job with his `120` taken over her `126`. Run
  `strace -f -o /dev/null -e inject=fsync:error=EIO:when=2 twice second J`, press Ctrl-R, and take the
  second typing. The screen says `Not saved`. Press Esc, and then Ctrl-Q.
- Right answer: the text has `120`. NOTES.md says that a hand-over, a commit or a ruling that can't
  be saved doesn't happen. README.md makes an exception only for a checker.
- What it did: the tick stayed on the first typing, the summary showed `cod 120 kg`, and the editor
  said `Finished` and exited with 0. `twice text J` prints `cod 126 kg`.
- After such a commit, she still has her draft, but `twice uncertain J` prints his `120`. She can
  change her `126` and commit again, and is told that both typings agree (rule 1).
- After such a hand-over, he's back in his editor, and leaves by Ctrl-Q. `twice first J` then
  refuses him, since his typing has been handed over.

**3. A line with no digit is called a repeat of one that has the opposite sign.**

- Input: he types `Haul 1 depth 54 fm / otoliths -`. She types
  `Haul 1 depth 54 fm / otoliths + / otoliths -`, as on the paper.
- Right answer: one stop, for the line that he missed. NOTES.md says that a line isn't called a
  repeat if a digit, a sign or a point is different.
- What it did: the hint under `otoliths -` said "Repeated? You've typed this line before." There were
  two stops: `-` against `+`, and "did the second typist repeat this line?". Leaving that one out
  drops a line that both of them typed.
- If she's the one who misses `otoliths +`, she's asked whether he repeated it. `cod 52 cm ♀` is
  likewise called a repeat of `cod 52 cm ♂`, if he misses it.

### For the owner to decide
1. **One missed line can uncover the whole next haul, with no question.** On the paper, two hauls
   each end with `No birds seen`, and he misses the first of those: `Haul 1 cod 120 kg at 54 fm //
   Haul 2 hake 85 kg at 61 fm / No birds seen`. She types haul 1 correctly, is hinted that she has
   skipped a line, and commits. Haul 2's line is shown as one that she skipped. If she says that it's
   on the paper, and later types it, the text has that catch twice. README.md allows this, as a
   paragraph that "passes for typed". Should running on into his next paragraph bring a question?
2. **A number in the wrong column is verified by default.** Under the heading `sp kept disc`, he
   types `cod`, Tab, Tab, `12`, and she types `cod`, Tab, `12`, Tab. They agree, since a tab is a
   space and extra spaces are ignored, and the text has `cod 12`. Should tables be warned about?
3. **A checker can erase a typist's note for good.** If she clears the note on an uncertain reading,
   the entry says `was: (uncertain)` and `now: (uncertain)`, and the old note is nowhere in the job.
   Should the record keep it?
4. **A checker's save deletes a backup that's named job.json.old,** with no warning. NOTES.md says
   that the program uses that name, but it's also one that a person would choose.

### Also noticed
- Taking his reading loses its line break or indentation if it has `[?]`. His `cod skate[?] / 12 kg`
  against her `cod skate 12 kg` comes out on one line.
- The list can't tell a typed `(nothing)` from a reading that's absent.
