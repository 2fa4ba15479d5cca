# Notes

## Open questions
None.

## Rules that must always hold
1. No line is wider than my display, whether it's speech, a speaker's name or a note.
2. I get every word, in order, unless a marker stands where words were skipped.
3. Every correction to what I was sent reaches me: in place while my display can still edit the
   words, and otherwise as a labeled correction. A recap's lines, and those above them, can't be
   edited.
4. Words are never shown under the wrong speaker's name. No new line shows me speech under a name
   that the captioner has already corrected, and I lose no words by it.
5. Text doesn't scroll faster than my pace, and I'm told when that leaves me behind. Only my own
   `JUMP` and the marker in rule 7 don't wait for it.
6. Only my lecture's captioner can put words in it.
7. If the broker cuts my captions short while I'm still receiving them, my display says so, within
   its width. Only a panic or a limit on memory may close my connection with no marker.
8. However many students are reading, they leave room for a captioner to connect.
9. Recaps give me each word that I skipped exactly once, or tell me how many are left, and never
   repeat speech that I was sent.
10. I can always tell recapped words from what's being said now, and who said them.
11. Reading a recap costs me no other word and no correction.
12. Changing my width keeps my place, my gaps and the recaps that I've asked for.
13. My `WIDTH` changes nothing for any other student.
14. No correction tells me that a word wasn't said when the captioner's `FIX` kept it.
15. A `FIX` never costs me a word that I had and that it kept, whenever I jump.
16. Any text that the broker accepts can be recapped to its end.

## Other rules
- Width is in print columns, and braille translation is the screen reader's job.
- Nothing is written to disk, so a restart ends every lecture.
- A lecture's name is all that a student needs, and there's no quota for an address.
- A lecture expires two hours after its captioner leaves, whoever is still reading.
- A student who sends a new `READ` is a new reader, and gets no corrections to what they read
  before.
- A speaker's label has lines of its own, and is repeated when speech resumes after any note.
- A refused `SPEAKER` leaves no speaker, so `SAY` is refused until another is accepted.
- If a `SAY`'s words are refused, students get `[Gap: words may be missing]` in their place. It
  stays even if the captioner sends them again.
- Words are what spaces separate, and are shown with one space between them, in any language. One
  that's wider than the display is cut, with no hyphen. Lectures' names ignore case.
- Labels and notes take reading time too. A word counts once for each 12 columns, or part of them.
- On a live display, words join the bottom line as soon as they're said. After a correction in
  place, its new words get their reading time, and nothing scrolls for at least five words' time.
- A correction restarts a word's time to settle, and `END` settles the words that aren't laid out
  yet. A settled line of speech waits up to five seconds for words that would fill it.
- A labeled correction goes ahead of the student's unread words, and doesn't wait for its own words
  to settle. But if a settled student's next line changes after its label was sent, their labeled
  corrections wait for that line, for up to the settling time.
- A correction quotes up to two neighboring numbers, which may hold a whole passage that a `FIX` put
  in. It never quotes across an interruption unless a `FIX` moved words across it. Unsent
  corrections to one word are merged.
- A `FIX` moves a word if one number loses it and another gains it, whatever its case and the
  punctuation around it. So does one that takes out the later copy of a repeated word, as in
  "no no", or that puts a word back elsewhere before the student is told that it was removed.
- A move's note runs from the first number that changed to the last, and on to the nearest copy of
  a repeated word that was taken out. Moves that overlap share a note, if it hasn't begun.
- If a move changes no text but may have cost the student a word, its note only gives the passage,
  as in `Ann said "you must never mix"`.
- If a move's words have several speakers by the time of its note, it names each, as in
  `Ann said "…", then Bob said "…", not "…"`. It also denies any other word that scrolled away
  meanwhile, as in `not "…" or "…"`.
- A word that a note has quoted gets another note if it changes, even if it's unread or is also
  edited in place.
- If a note has to go ahead of an older one that an edit pushed off the display, and may be about
  the same words, it's sent again after that one.
- A correction gives new words in full, but more than 20 old ones by their count and their ends, as
  in `Bob, not Ann, said the 300 words from "…" to "…"`.
- If a word changes when it has partly scrolled away, its labeled correction comes next, and quotes
  it whole. After `ASSIGN`, the unsent part follows under the new label, and doesn't wait to settle.
  After `FIX` or `DELETE`, that part is never sent as speech. The lines already sent aren't edited.
- A note that has begun is finished before any correction. So are the rows that are laid out for
  words that haven't changed, such as the rest of a long one: a correction doesn't break into those.
- Words that a student skipped aren't corrected for them until a recap has passed them, and their
  marker's count never is. But if a `FIX` covers both those and words that they have, a labeled
  correction quotes the skipped ones, which are then corrected like any others. A recap still gives
  them.
- A warning gives the age of the oldest unread word, and how many are unread. Deleted words count
  for neither. The next comes once the lag has doubled, or has grown by two minutes, plus the time
  that the warning takes to read.
- `JUMP` first finishes the rows that are laid out, such as the rest of a note or of a long word, or
  the words that an edit has pushed along. If that long word changes meanwhile, the jump comes after
  its correction and whatever follows that. For a settled reader, it keeps the words that were said
  within the settling time, even after `END`.
- A recap that has been asked for but hasn't begun makes another `RECAP` busy, and so does one that
  a `JUMP` hasn't yet stopped. It's over once its closing note has begun.
- A recap waits for a line whose label has been sent, as `JUMP` does.
- A `RECAP` that comes partway through `[End of lecture]` is given, and the end is then announced
  again.
- Warnings, answers to `WHERE` and corrections go ahead of a recap's opening note too. Within a
  recap, they and `JUMP` wait only for the rest of a note, a label or a word.
- A gap whose words are all deleted isn't recapped, so they aren't corrected. If one is put back,
  the gap can be recapped again, even by a `RECAP all` that has gone on to a later gap.
- A marker for a disconnection or for refused words is given once. So a recap gives one that stands
  before its first word only if the student hasn't had it, and never one that follows its gap.
- A `RECAP later` that's sent during the last recap is a new request, which a `JUMP` leaves
  standing.
- After a `WIDTH`, the rest of a word, a label or a note that has begun goes on at the new width. A
  word that was cut for the old width, but not yet sent, is cut only if the new one needs it.
- A correction in place keeps the line breaks from before the last `WIDTH`. From its own line down,
  it may wrap a label, or the text under one word's number, again.
- If a captioner leaves without `END`, or replaces her connection, students get
  `[Gap: captioner disconnected]` at that place in the lecture.
- A student who closes their sending side gets `[Gap: captions stopped]` too, but no `BYE`.
- A `READ` of a lecture that doesn't exist gets `ERR no_lecture`, even if students have no room.
- An ended lecture can still be joined, until it expires or its name is used again.
- A client gets `BYE idle` only for a minute's silence before its first line is complete.
