# Notes

## Open questions
- **How much may the second typist learn as she types?** The spec has the editor align the typings
  as she goes, and also keeps the first one hidden. A live "this word differs" would let her guess
  until she matched, so she's told only about whole lines: skipped, repeated or unmatched.
- **What if the typists end a paragraph in different places?** Showing all of the first typist's
  paragraph could show text that she has yet to type. So a commit uncovers the first typing only as
  far as she got, and the rest waits for her next paragraph.
- **Must the first typing be safe from someone who sets out to read it?** Taken as no. The program
  never shows it, and the saved file doesn't hold it as readable text, but it isn't encrypted.

## Rules that must always hold
1. I don't see the first typing until I've committed my own paragraph, and I can't take a commit
   back once I've seen it.
2. A difference in a digit, a sign or a decimal point always stops me, whatever I chose to ignore.
3. Nothing is in the verified text unless we both typed it or someone settled it on purpose. Every
   other reading is in the list of uncertain ones.
4. Nothing that either of us typed is dropped from the comparison.
5. I'm not stopped for a difference that I chose to ignore, and a skipped or repeated line costs me
   one stop, not the rest of the page.
6. What I've committed or settled is still there after a crash.
