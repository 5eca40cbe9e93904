# Type It Twice

A terminal editor for copying handwritten notes accurately. One person types them. A second types
them again without seeing the first version, and after each paragraph settles the disagreements
against the paper. The result is a verified text, and a list of the readings that remain uncertain.

Build it with `stet build`, and put tmp/main on your PATH as `twice`. A job is a folder.

    twice first trip14                        # type the notes, then Ctrl-D to hand over
    twice second trip14                       # type them again, and settle the disagreements
    twice text trip14 > verified.txt
    twice uncertain trip14 > uncertain.txt

Both typists copy line for line, with a blank line between paragraphs, and put `[?]` in a word that
they can't make out. Ctrl-Q leaves at any point, and the same command carries on from there.

## The second typing

    ╭ Type paragraph 1, line for line ────────────────────────────╮
    │   1  Haul 1 cod 120 kg at 54 fm                             │
    │      → Skipped? The first typing has 1 more line here.      │
    │   2  Haul 3 hake 80 kg at 51 fm                             │
    │   3  Haul 3 hake 80 kg at 51 fm                             │
    │      ↑ Repeated? You've typed this line before.             │

| Key | What it does |
|-|-|
| Ctrl-D, or Enter on a blank last line | Commits the paragraph. If the typings agree, you go straight on |
| ↑ ↓, then Enter | Settles a disagreement: take either reading, type another, or leave it uncertain |
| Ctrl-R, then ← → | Goes back to earlier rulings, even after the job is finished |
| F2 | Ignores case, or stops ignoring it |
| F3 | Chooses whether to ignore extra spaces (the default), all spaces and line breaks, or no spaces |
| Ctrl-D with nothing typed | Says that the paper has no more, and finishes the job |

Whatever is ignored, `12.5` never agrees with `125`, `12,5` or `12. 5`, nor `-2` with `2` or `- 2`.

The verified text has a mark such as `[?1]` in place of each uncertain reading, and the list gives
its line, both typings and your note. For a job that isn't finished, `text` and `uncertain` print
what's been committed so far, and exit with 3.

## A missed or repeated paragraph
Hauls are written to a pattern, so the closest match for one that the first typist missed is the
next. Two rules keep that one hidden. A number here is a word with a digit in it.

- If a commit would set three or more of her numbers against numbers of his, and more than half of
  those pairs have different digits, her paragraph lines up with nothing. For this count alone, only
  the digits are compared, so `12,5` against `12.5` isn't different. It's still a stop.
- If her paragraph is word for word the one that she last committed, or the text that her last
  commit uncovered, it lines up with nothing, unless the hidden typing has that same text next.

She's asked before she commits a paragraph that lines up with nothing. If she does, nothing is
uncovered, and each of her lines is one stop.

The rules have a limit: a missed paragraph that shares most of its numbers with the next can still
uncover that one early. So can one that has fewer than three pairs to count. A line that's so unlike
his that it's a stop of its own has no pairs.

## What's proved
- Two readings agree only if they have the same digits (0 to 9), signs (`+ - − ±`), points and
  commas, in the same unbroken runs, whatever is being ignored. Unless case is ignored, they differ
  only in white space. Identical readings agree.
- A piece of a paragraph has verified text exactly when its readings agree and have no `[?]`, or
  someone has settled it. The list of uncertain readings has exactly the other pieces. A ruling on
  one piece changes no other.
- A committed paragraph holds all of the second typing and all that it uncovers of the first, once
  blank lines and control characters have been tidied. Finishing uncovers all the rest.
- If she's told that nothing lines up with a paragraph, committing it uncovers nothing. Deciding
  what lines up is only tested.

The compiler keeps the hidden typing private to src/job.stet, whose hints can't hold text.

## What's only tested
Lining the typings up is only tested, and so are the two rules above and how much a commit uncovers.
It's a best guess. A wrong guess makes extra stops and may uncover text early, but can't verify
anything.

Also only tested are that each chosen difference really is ignored, other kinds of figure such as
`½`, the tidying, the screens and keys, how the two reports are laid out (paragraphs and line
numbers too), and that a commit is on the disk before anything is shown. A saved job's agreed
readings are checked again when it's read.
