# Notes

## Open questions
None.

## Rules that must always hold
1. No line is wider than my display, whether it's speech, a speaker's name or a note.
2. I get every word, in order, unless a marker stands where words were skipped.
3. Every correction to what I was sent reaches me: in place while my display can still edit the
   words, and otherwise as a labeled correction. A recap's lines, and those above them, can't be
   edited.
4. Words are never shown under the wrong speaker's name. No new line shows me speech under a name
   that the captioner has already corrected, and I lose no words by it.
5. Text doesn't scroll faster than my pace, and I'm told when that leaves me behind. Only my own
   `JUMP` and the marker in rule 7 don't wait for it.
6. Only my lecture's captioner can put words in it.
7. If the broker cuts my captions short while I'm still receiving them, my display says so, within
   its width. Only a panic or a limit on memory may close my connection with no marker.
8. However many students are reading, they leave room for a captioner to connect.
9. Recaps give me each word that I skipped exactly once, whatever its text, or tell me how many are
   left. They never repeat speech that I was sent.
10. I can always tell recapped words from what's being said now, and who said them.
11. Reading a recap costs me no other word and no correction.
12. Changing my width keeps my place, my gaps and the recaps that I've asked for, and changes
    nothing for any other student.
13. If a `FIX` keeps a word, no correction tells me that it wasn't said. If I had that word, I don't
    lose it, whenever I jump.

## Other rules

### Connections
- A student who sends a new `READ` is a new reader, and gets no corrections to what they read
  before. A lecture that has ended can still be joined.
- A `READ` of a lecture that doesn't exist gets `ERR no_lecture`, even if students have no room.
- Students get `[Gap: captioner disconnected]` at the place where she left without `END`, or
  replaced her connection. They get `[Gap: words may be missing]` in place of a `SAY` that was
  refused, even if she sends it again. Each marker is given once, so a recap gives one that stands
  before its first word only if the student hasn't had it, and never one that follows its gap.
- A student who closes their sending side gets `[Gap: captions stopped]`, but no `BYE`.
- A client gets `BYE idle` only for a minute's silence before its first line is complete.

### Lines and their timing
- Width is in print columns, and braille translation is the screen reader's job.
- Words are what spaces separate, and are shown with one space between them, in any language. One
  that's wider than the display is cut, with no hyphen.
- A speaker's label has lines of its own, and is repeated when speech resumes after any note.
- Labels and notes take reading time too. A word counts once for each 12 columns, or part of them.
- On a live display, words join the bottom line as soon as they're said. After a correction in
  place, its new words get their reading time, and nothing scrolls for at least five words' time.
- A correction restarts a word's time to settle, and `END` settles the words that aren't laid out
  yet. A settled line of speech waits up to five seconds for words that would fill it.
- After a `WIDTH`, whatever hasn't been sent is cut and wrapped for the new width, including the
  rest of a word, a label or a note. A correction in place keeps the line breaks from before it, but
  from its own line down it may wrap a label, or the text under one number, again.

### What comes next
- The rows that are laid out come first, such as the rest of a note or of a long word, a line whose
  label has been sent, or the words that an edit has pushed along. `JUMP`, warnings, answers to
  `WHERE` and corrections all wait for those. Within a recap, they wait only for the rest of a note,
  a label or a word.
- After those rows, a jump's marker comes first, then a warning or an answer to `WHERE`, then the
  corrections, then a recap with its opening note, and then the unread words.
- But if a word changes when it has partly scrolled away, its correction comes once any note that
  has begun is finished, and quotes it whole. After `ASSIGN`, the unsent part follows under the new
  label, and doesn't wait to settle. After `FIX` or `DELETE`, that part is never sent as speech. A
  jump comes after all of that.
- A warning gives the age of the oldest unread word, and how many are unread. Deleted words count
  for neither. The next comes once the lag has doubled, or has grown by two minutes, plus the time
  that the warning takes to read.
- A settled student's `JUMP` keeps the words that were said within the settling time, even after
  `END`.

### Labeled corrections
- Unsent corrections to one word are merged. A note gives new words in full, but more than 20 old
  ones by their count and their ends, as in `Bob, not Ann, said the 300 words from "…" to "…"`.
- Skipped words aren't corrected until a recap has passed them, and their marker's count never is.
  But if a `FIX` covers both those and words that the student has, its note quotes the skipped ones.
- A word that a note has quoted gets another note if it changes, even if it's skipped or unread, or
  is also edited in place.
- If a note has to go ahead of an older one that an edit pushed off the display, and may be about
  the same words, it's sent again after that one.
- A `FIX` moves a word if one number loses it and another gains it, whatever its case and the
  punctuation around it. So does one that takes out the later copy of a repeated word, as in
  "no no", or that puts a word back elsewhere before the student is told that it was removed. The
  note runs from the first number that changed to the last, and on to the nearest copy of a repeated
  word that was taken out. Moves that overlap share a note, if it hasn't begun.
- A move's note has three wordings of its own. It names each speaker, if the words have several by
  then, as in `Ann said "…", then Bob said "…", not "…"`. It denies any other word that scrolled
  away meanwhile, as in `not "…" or "…"`. If no text has changed, but the student may have lost a
  word, it only gives the passage, as in `Ann said "you must never mix"`.

### Recaps
- A recap makes another `RECAP` busy from when it's asked for until its closing note has begun, even
  if a `JUMP` is waiting to stop it.
- A gap whose words are all deleted isn't recapped, so they aren't corrected. If one is put back,
  the gap can be recapped again, even by a `RECAP all` that has gone on to a later gap.
- A `RECAP` that comes partway through `[End of lecture]` is given, and the end is then announced
  again. A `RECAP later` that's sent during the last recap is a new request, which a `JUMP` leaves
  standing.
