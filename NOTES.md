# Notes

## Rules that must always hold
1. I don't see the first typing until I've committed my own paragraph, and I can't take a commit
   back once I've seen it.
2. A difference in a digit, a sign or a decimal point always stops me, whatever I chose to ignore,
   and even next to a skipped or repeated line.
3. Nothing is in the verified text unless we both typed it, or someone settled or amended it on
   purpose. Every other reading is a mark, which is in the list of uncertain ones with its right line.
4. Nothing that either of us typed is dropped from the comparison, and neither typing is ever changed.
   F5 takes no punctuation out of them, and never makes two readings agree if their letters differ.
5. I'm not stopped for a difference that I chose to ignore. If each of my paragraphs agrees with his,
   I'm never questioned, and never shown one early.
6. A skipped or repeated line costs me one stop, not the rest of the page, and one missed or repeated
   paragraph doesn't put the rest of the trip out of step. Where the typings can't show that I'm
   behind him, F4 gets me back. README.md gives the limits.
7. A paragraph that lines up with nothing, or that I commit alone, shows me none of the first typing,
   and loses none of it.
8. No whole paragraph of his that I skipped is uncovered without my being asked first. This goes by
   the lining up, which may take mine for a mistyping of the one that I skipped.
9. Taking a reading never splits my paragraph.
10. What the screen says is saved is still there after a crash, and what it says isn't saved isn't. A
    checker's change and its entry are saved together before either is shown. No save erases someone
    else's work, and no entry is ever lost or altered. README.md gives the limit where a failed save
    can't be taken back.
11. The text differs from what the typists left only by changes that are in the record, each with a
    name and a reason.
12. An amendment stays with its own line. A ruling that would alter, split, join or remove an amended
    line is refused until that line is restored.

## Other rules
- Hints are about whole lines only: skipped, repeated or unmatched. A live "this word differs" would
  let her guess until she matched.
- Numbers count in matching lines, even for hints, since they may be all that tells a skipped haul
  from the next. That matters more than that she could test a guess on purpose.
- A commit uncovers the first typing only as far as she got. The rest of his paragraph waits for her
  next one.
- The saved file doesn't hold the hidden typing as readable text, but needn't be encrypted.
- Where the typists agree apart from an ignored difference, the verified text has the second's form.
- Blank lines are never compared. Paragraphs end where the second typist ended them.
- A commit takes one paragraph. If her draft has more, the rest waits in the editor.
- A line that only he typed goes in the paragraph where he had it, and a whole paragraph that she
  skipped stays one of its own. A blank line that she types in a correction stays.
- If she skips a whole paragraph of his in the middle of her own, hers isn't split. Its lines go
  where he had them, with no blank line on either side.
- The typists' marks are numbered in the order in which the stops came up. A line that goes back to
  an earlier paragraph can have a higher number than a mark below it.
- The list of uncertain readings spells out an invisible character, and a space or a line break if
  that's the only difference.
- A choice of what to ignore applies to the paragraphs committed after it.
- A gap between two figures always counts, and figures include `/ : ' < > ~` and dashes. So
  "No. 5" and "No.5" are a stop.
- While punctuation is ignored, it still counts where it could be part of a number:
  - A full stop, a comma or a hyphen counts if the next letter or digit in its word is a digit, as in
    `.5`, `-2` and `No.5`. Other marks count there if they follow a figure, as in `12:30` and `5'6`.
  - With a space or a line break before that digit, a hyphen still counts, as in `air- 2`. So does a
    full stop or a comma between two numbers on one line, as in `41, 42`. Such a stop shows the words
    on both sides.
  - A hyphen also counts if only the other typist has that digit next, if a line that may be left out
    comes between, or if the digit is in the hidden rest of his paragraph. It's then a stop by itself.
  - A hyphen that follows a digit counts unless a letter comes next, so in `2-` but not in `3-inch`.
  - An apostrophe or a quotation mark counts if it directly follows a digit or a fraction, even where
    it closes a quotation. A straight one then differs from a curly one. The second of two
    apostrophes counts there too, which makes `6''` against `6'` a stop.
- Dashes, an ellipsis typed as one character, and angled quotation marks aren't punctuation for F5.
- F5 never stops two readings from agreeing. So if all spaces are ignored, a word that's nothing but
  punctuation still agrees with the same marks joined to a word, as `cod - end` does with `cod-end`.
- Punctuation that's ignored doesn't count in matching lines either, for a commit or for the hints.
- A word with `[?` in it is a stop even if both typed it, and can't be verified with the mark in it.
  A correction that has the mark becomes a note on an uncertain reading. She's offered a guess such
  as `skate[?]` without its mark, but a mark that's alone or inside a word stays for her to replace.
- No letter or digit settles anything, and no ruling is highlighted at first, so that typing on
  without looking can't settle a disagreement.
- She can't type the next paragraph until each disagreement is settled or left uncertain.
- Each skipped, repeated or extra line is a stop of its own. A line isn't called a repeat if a letter
  or a digit is different, or if it has a digit and differs in a sign or a point. Other symbols, and
  signs on a line with no digit, don't tell two lines apart.
- Rules 5 and 6 have two limits. A slip can cost more than one stop if the lines next to it, or in the next
  paragraph, are the same as others. And it holds for up to 20 words of one line typed as one.
- A difference next to a missed line is a stop of its own, and stays on its own line. But if the
  missed line faces words of the other typist's one for one, they're taken for a mistyping of it.
- A commit is questioned first if nothing lines up with it, if it skips two or more lines or a whole
  paragraph, or if the first typist's paragraph goes on. She's told the first of those that applies.
- A paragraph of his counts as skipped if nothing of hers is set against it, or only words that it
  doesn't have. But if it's all that a commit uncovers, hers is taken for a mistyping of it.
- A question before a commit has "Keep typing" first and highlighted, and committing alone last. The
  one that says that nothing lines up doesn't offer that, since it would be no different.
- F4 asks first, with "Keep typing" highlighted. That question tells her nothing about the first
  typing, so no hint is drawn behind it. With nothing typed, F4 does nothing.
- A paragraph that agrees with his next, under what she has chosen to ignore, is set against that one,
  even if both have `[?]`. The rules for missed or repeated paragraphs apply only if it doesn't.
- "Word for word" ignores case, spaces and line breaks, whatever she has chosen to ignore. It never
  ignores punctuation, even after F5, or any difference in a number. The same text is "next" even if
  his paragraph goes on.
- A paragraph of three or more words lines up with nothing if the closest match has none of them.
- The two rules for look-alike paragraphs apply to commits, and not to hints.
- If she misses a paragraph that's much like the next, or he repeats one, her next is set against it
  or lines up with nothing. Once the hidden typing has both her last paragraph and her new one, word
  for word and in a row, a commit takes what's before the new one as skipped.
- If he misses a paragraph that's much like a later one, hers may be set against that one, and
  uncover what's between. Once the uncovered text has both her last paragraph and her new one, word
  for word and in a row, the new one lines up with nothing. It still lines up if the hidden typing
  has it next, or if she has typed the same two in a row before.
- A skip of more than 1,000 words isn't recognized. Her paragraph then lines up with nothing.
- In a small window, the line that she's typing keeps its row. The end of her last paragraph shrinks
  or goes first, and then the key bar is cut short.
- A hand-over, a commit or a ruling that can't be saved doesn't happen. A draft is saved every
  second, and is printed on leaving if it can't be.
- Tabs and other kinds of space become plain spaces, and every kind of line break a plain one. Other
  control characters are dropped.
- Only one editor can have a job open, unless its folder is replaced meanwhile. The reports can be
  printed at any time.
- An editor saves only over the job that it last read or saved, or an exact copy of it. If that has
  changed, is damaged or has gone, each save fails and says so, until the editor is opened again.
- A checker's menu always has its four rows. One that can't apply to the line is refused, and says why.
- A change that's refused, or that would change nothing, says so before a reason is asked for.
- A correction keeps its indentation, and loses any spaces at the ends of its lines.
- A line that's corrected back to the typists' wording is still amended until it's restored.
- A queried line's latest wording is the one that was queried. Querying it again replaces the note.
- A struck-out line is shown in the typists' wording, which is what restoring it brings back.
- A ruling changes nothing if the text and the list come out the same. Nor does it alter an amended
  line by changing only the spaces at its end.
- Enter on a line with several of the typists' marks opens the first.
- In `check`, Tab stops only at numbered marks, and wraps round to the top.
- Tidying a name or a reason turns each run of white space into one space.
- While a job is being saved, its folder also has job.json.during-save. One that a failure or a crash
  leaves behind is never read, and doesn't show a typing that has been handed over.
