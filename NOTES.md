# Notes

## Rules that must always hold
1. I don't see the first typing until I've committed my own paragraph, and I can't take a commit
   back once I've seen it.
2. A difference in a digit, a sign or a decimal point always stops me, whatever I chose to ignore,
   and even next to a skipped or repeated line.
3. Nothing is in the verified text unless we both typed it, or someone settled or amended it on
   purpose. Every other reading is a mark, which is in the list of uncertain ones with its right
   line.
4. Nothing that either of us typed is dropped from the comparison, and neither typing is ever
   changed. F5 takes no punctuation out of them, and never makes two readings agree if their letters
   differ.
5. I'm not stopped for a difference that I chose to ignore. If each of my paragraphs agrees with
   his, I'm never questioned, and never shown one early.
6. A skipped or repeated line costs me one stop, not the rest of the page, and one missed or
   repeated paragraph doesn't put the rest of the trip out of step. Where the typings can't show
   that I'm behind him, F4 gets me back. README.md gives the limits.
7. A paragraph that lines up with nothing, or that I commit alone, shows me none of the first
   typing, and loses none of it.
8. No whole paragraph of his that I skipped is uncovered without my being asked first. This goes by
   the lining up, which may take mine for a mistyping of the one that I skipped.
9. Taking a reading never splits my paragraph.
10. What I've committed or settled is saved before it's shown, and so is a checker's change,
    together with its entry. What the screen says is saved is still there after a crash, and what it
    says isn't saved isn't. No save erases someone else's work, and no entry is ever lost or
    altered. README.md gives the limit where a failed save can't be taken back.
11. The text differs from what the typists left only by changes that are in the record, each with a
    name and a reason.
12. An amendment stays with its own line. A ruling that would alter, split, join or remove an
    amended line is refused until that line is restored.

## Other rules
**Hints and questions**
- A hint says only that a whole line is skipped, repeated or unmatched. A live "this word differs"
  would let her guess until she matched. The two rules for look-alike paragraphs don't apply to
  hints.
- A commit is questioned if nothing lines up with it, if it skips two or more lines or a whole
  paragraph, or if his paragraph goes on. She's told the first of those that applies.
- A paragraph of his counts as skipped if nothing of hers is set against it, or only words that it
  doesn't have. But if it's all that a commit uncovers, hers is taken for a mistyping of it.
- A question has "Keep typing" first and highlighted. The one that says that nothing lines up
  doesn't offer to commit alone, since that would be no different.
- F4's question tells her nothing about the first typing, so no hint is drawn behind it. With
  nothing typed, F4 does nothing.

**Lining up**
- A commit takes one paragraph, and the rest of her draft waits in the editor. It uncovers his
  typing only as far as she got, and the rest of his paragraph waits for her next one.
- Each skipped, repeated or extra line is a stop of its own. A line isn't called a repeat if a
  letter or a digit is different, or if it has a digit and differs in a sign or a point. A symbol
  such as `♀`, or a sign on a line with no digit, doesn't tell two lines apart.
- A difference next to a missed line is a stop of its own, and stays on its own line. But if the
  missed line faces words of the other typist's one for one, they're taken for a mistyping of it.
- Punctuation that's ignored doesn't count in matching lines either, for a commit or for the hints.
- A paragraph that agrees with his next is set against that one even if both have `[?]`.
- "Word for word" ignores case, spaces and line breaks, whatever she has chosen to ignore, but no
  difference in a number. The same text is "next" even if his paragraph goes on.
- A paragraph of three or more words lines up with nothing if the closest match has none of them. So
  does one that comes after a skip of more than 1,000 words.
- She's found to be ahead of him once the hidden typing has her last paragraph and her new one, word
  for word and in a row. The commit then takes what's before the new one as skipped.
- She's found to be behind him once the uncovered text has those two in that way. The new one then
  lines up with nothing, unless he has it next, or she has typed the same two in a row before.

**Comparing**
- Tabs and other kinds of space become plain spaces, and every kind of line break a plain one. Other
  control characters are dropped. Blank lines are never compared.
- A gap between two figures always counts, and figures include `/ : ' < > ~` and dashes. So
  "No. 5" and "No.5" are a stop.
- These are the marks that could be part of a number, and so count even after F5:
  - A full stop, a comma or a hyphen counts if the next letter or digit in its word is a digit, as
    in `No.5`. Other marks count there if they follow a figure, as in `5'6`.
  - With a space or a line break before that digit, a hyphen still counts, as in `air- 2`. So does a
    full stop or a comma between two numbers on one line, as in `41, 42`. Such a stop shows the
    words on both sides.
  - A hyphen also counts if only the other typist has that digit next, if a line that may be left
    out comes between, or if the digit is in the hidden rest of his paragraph. It's then a stop by
    itself.
  - A hyphen that follows a digit counts unless a letter comes next, so in `2-` but not in `3-inch`.
  - An apostrophe or a quotation mark counts if it directly follows a digit or a fraction, even
    where it closes a quotation. A straight one then differs from a curly one. The second of two
    apostrophes counts there too, so `6''` against `6'` is a stop.
- F5 never stops two readings from agreeing. So if all spaces are ignored, a word that's nothing but
  punctuation still agrees with the same marks joined to a word, as `cod - end` does with `cod-end`.

**Settling**
- A word with `[?` in it is a stop even if both typed it. A correction that has the mark becomes a
  note on an uncertain reading. She's offered a guess such as `skate[?]` without its mark, but a
  mark that's alone or inside a word stays for her to replace.
- No letter or digit settles anything, and no ruling is highlighted at first, so that typing on
  without looking can't settle a disagreement.
- Ctrl-R opens the latest stop while she's typing. In a finished job it opens the first that's
  uncertain, or else the first of all.
- In a small window, the line that she's typing keeps its row. The end of her last paragraph shrinks
  or goes first, and then the key bar is cut short.

**The reports**
- Paragraphs end where she ended them. A blank line that she types in a correction stays.
- A line that only he typed goes in the paragraph where he had it, and a whole paragraph that she
  skipped stays one of its own. If she skipped it in the middle of her own, its lines go where he
  had them, with no blank line on either side.
- The typists' marks are numbered in the order in which the stops came up. A line that goes back to
  an earlier paragraph can have a higher number than a mark below it.
- The list and the record spell out an invisible character, and a space or a line break if that's
  the only difference. Otherwise the record keeps a reading's indentation, and the list leaves it
  out.

**Checking**
- A checker's menu always has its four rows. A change that's refused, or that would change nothing,
  says why before a reason is asked for.
- A correction keeps its indentation, and loses any spaces at the ends of its lines.
- A line that's corrected back to the typists' wording is still amended until it's restored.
- A queried line's latest wording is the one that was queried. Querying it again replaces the note.
- A struck-out line is shown in the typists' wording, which is what restoring it brings back.
- A ruling changes nothing if the text and the list come out the same. Nor does it alter an amended
  line by changing only the spaces at its end.
- Enter on a line with several of the typists' marks opens the first. Tab stops only at numbered
  marks, and wraps round to the top.
- Each run of white space in a name or a reason becomes one space.

**Saving**
- A draft is saved every second.
- The saved file doesn't hold the hidden typing as readable text, but needn't be encrypted.
- Only one editor can have a job open, unless its folder is replaced meanwhile. The reports can be
  printed at any time.
- An editor may save over an exact copy of its job. If the job has changed, is damaged or has gone,
  each save fails until the editor is opened again.
- While a job is being saved, its folder also has job.json.during-save. One that a failure or a
  crash leaves behind is never read, doesn't show a typing that has been handed over, and goes at
  the next save.
