# Notes

## Open questions
- **How wide is text in braille?** The broker measures print, in terminal columns, and leaves
  translation to the student's screen reader. If a braille code takes more cells than the print
  does, as with capital and number signs, the student has to ask for a smaller width.
- **Should a lecture be recorded?** SPEC.md doesn't ask for it, so nothing is written to disk, and a
  restart ends every lecture.
- **Who may read?** A captioner needs a token. A student needs only the lecture's name, so a private
  lecture needs a name that's hard to guess.

## Rules that must always hold
1. No line is wider than my display, whether it's speech, a speaker's name or a note.
2. I get every word, in order, unless a marker stands where words were skipped.
3. Every correction to what I was sent reaches me: in place while my display can still edit the
   words, and otherwise as a labeled correction.
4. Words are never shown under the wrong speaker's name.
5. Text doesn't scroll faster than my pace, and I'm told when that leaves me behind.
6. Only my lecture's captioner can put words in it.
