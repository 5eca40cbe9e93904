# Notes

## Open questions
- **How much may the second typist learn as she types?** The spec has the editor align the typings
  as she goes, and also keeps the first one hidden. A live "this word differs" would let her guess
  until she matched, so she's told only about whole lines: skipped, repeated or unmatched.
- **What if the typists end a paragraph in different places?** Showing all of the first typist's
  paragraph could show text that she has yet to type. So a commit uncovers the first typing only as
  far as she got, and the rest waits for her next paragraph.
- **Must the first typing be safe from someone who sets out to read it?** Taken as no. The program
  never shows it, and the saved file doesn't hold it as readable text, but it isn't encrypted.

## Rules that must always hold
1. I don't see the first typing until I've committed my own paragraph, and I can't take a commit
   back once I've seen it.
2. A difference in a digit, a sign or a decimal point always stops me, whatever I chose to ignore.
3. Nothing is in the verified text unless we both typed it or someone settled it on purpose. Every
   other reading is in the list of uncertain ones.
4. Nothing that either of us typed is dropped from the comparison.
5. I'm not stopped for a difference that I chose to ignore, and a skipped or repeated line costs me
   one stop, not the rest of the page.
6. What I've committed or settled is still there after a crash.

## Other rules
- Where the typists agree apart from an ignored difference, the verified text has the second's form.
- Blank lines are never compared. Paragraphs end where the second typist ended them.
- A choice of what to ignore applies to the paragraphs committed after it.
- A gap between two figures always counts, and figures include `/ : ' < > ~` and dashes. So
  "No. 5" and "No.5" are a stop.
- A word with `[?` in it is a stop even if both typed it, and can't be verified with the mark in it.
  A correction that has the mark becomes a note on an uncertain reading.
- No letter or digit settles anything, and no ruling is highlighted at first, so that typing on
  without looking can't settle a disagreement.
- She can't type the next paragraph until each disagreement is settled or left uncertain.
- Each skipped, repeated or extra line is a stop of its own.
- A commit is questioned first if nothing lines up with it, if it skips two or more lines, or if the
  first typist's paragraph goes on.
- A skip of more than 1,000 words isn't recognized. Her paragraph then lines up with nothing.
- A hand-over, a commit or a ruling that can't be saved doesn't happen. A draft is saved every
  second, and is printed on leaving if it can't be.
- Tabs and other kinds of space become plain spaces, and control characters are dropped.
- Only one editor can have a job open. The reports can be printed at any time.
