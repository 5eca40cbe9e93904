# Reviews

## 2027-01-09, at b764f97
A slash separates lines. Everything here was seen in the built program, on a pseudo-terminal.

### What was tried
- About 70 pairs of readings at the edges of F5's rules, with and without all spaces ignored.
- 6,000 drawn paragraphs with one slip each, among differences that F2, F3 and F5 ignore. All but 11
  cost exactly one stop. Those 11 all had spaces ignored, and run-together words or a ditto mark.
- 4,000 jobs of odd text and random keys, some on tiny terminals, in which checkers made 13,303
  changes. Nothing panicked, the record only grew, and each mark was listed with its right line.
- Trips with missed, look-alike and recurring paragraphs, keys pressed behind a dialog, a failed
  save, SIGHUP and SIGTERM, two editors, links, a file cut short, and a folder replaced while open.
- Tables of up to 6,000 lines. Enter or ↑ takes 0.3 s in a draft of 1,000 lines.

### Bugs
**1. If a job's folder is replaced while an editor is open, that editor silently overwrites it.**

- Input: finish the job J, `cod 120 kg / hake 85 kg`, and leave `twice check J QC1` open. Run
  `mv J J.bak; cp -r J.bak J`, as restoring a backup would. In `twice check J QC2`, strike out line 1
  and leave. `twice changes J` prints QC2's entry. Now QC1 queries line 2.
- Right answer: one of the two is refused, or both entries are kept. NOTES.md says that only one
  editor can have a job open, and rule 13 says that no entry is ever lost.
- What it did: both were told that their change was saved. The record now has only QC1's entry, as
  number 1, and `cod 120 kg` is back in the text. QC2's entry is in neither folder.
- A whole typing is lost in the same way. Leave `twice second J` open, run `mv J J.old`, and type
  and hand over another trip with `twice first J`. One key in the old editor replaces that trip with
  the old job, with no warning.

**2. With F5, a sign at the end of a line is dropped if the line after it is a stop.** It's rare.

- Input: he types `Calm, air temp- / 2 C at dawn / wind west`. She presses F5, types
  `Calm air temp / wind west`, and rules that the line that she skipped is on the paper.
- Right answer: a stop for the hyphen too. Rule 2 says that a sign always stops her, and NOTES.md
  says that a hyphen still counts with a line break before the digit. It is a stop if she doesn't
  skip the line.
- What it did: the skipped line was the only stop. The text is `Calm air temp / 2 C at dawn /
  wind west`, and she was never shown his hyphen. There's no stop for it either if she types her
  first line twice, and then the other two.

### For the owner to decide
README.md or NOTES.md allows each of these, but each could hurt a user.

1. **Recurring remarks can put a correct trip out of step.** He types six paragraphs: haul 1,
   `No birds seen.`, `Catch not sampled.`, `Haul 2 depth 61 fm / cod 98 kg kept`, `No birds seen`,
   `Catch not sampled`. She presses F5, and types all six with no full stops. Every paragraph agrees,
   yet at her third she's told that he has 4 lines that she doesn't. If she commits it as it is, she
   sees haul 2 before typing it, and if she says of each stop that it's on the paper, the text has
   that catch twice. Committing alone costs two questions and two stops. Likewise, if he types
   `No catch, net empty` twice and she leaves the comma out of both, her second lines up with
   nothing. Both happen without F5 too. The ticket keeps the paragraph rules as they were, but rule 5
   says that an ignored difference doesn't stop her. Should a paragraph that agrees with his next
   always be taken?
2. **An ignored full stop keeps a trip from getting back in step.** Haul N is `Haul N mesh 6 in /
   doors 80 m / warp 200 m / cod W kg`. He ends each with a full stop and misses haul 2. She types
   all six without it, with F5 on. Her hauls 2 to 5 each uncover his next one, with no question. With
   no full stops she's back in step at haul 4. Should "word for word" ignore what F5 ignores?
3. **Feet agree with inches, and minutes with seconds.** With F5, `net 6' deep` agrees with
   `net 6" deep`, and `41' 30" N` with `41" 30' N`. NOTES.md already asks about this.
4. **A point beside an unread or mistyped digit is ignored.** With F5, `12.? kg` agrees with
   `12? kg`, and `12.O kg` (a letter O) with `12O kg`.
5. **A ditto mark can come or go with no stop.** With F5 and all spaces ignored, `cod 12 " kept`
   agrees with `cod 12 "kept"`, and `log says "ok" / cod 12 kg` with `log says ok / " cod 12 kg`.
   With F5 alone, `cod "? kg` agrees with `cod ? kg`. The ticket says that a ditto mark counts.
6. **A hint tells her which of two guesses is his.** Against `cod 120 kg`, she types both
   `cod 126 kg` and `cod 120 kg`, and only the first is flagged.

### Also noticed
- With F5 and all spaces ignored, a commit's time can grow with the square of its length. For lines
  such as `" 37 " - (ok), "` against `" 37 " - ok`, 1,500 took 4 s and 6,000 took 57 s. No
  handwritten paragraph is that long.
- README.md warns that a build with no `check` would drop a checked job's record. Built with today's
  toolchain, 62f3924 refused the job that was tried, and left it alone.
