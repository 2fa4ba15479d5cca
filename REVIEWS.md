# Reviews

## 2027-01-08, at c5a3bc6

All on the built broker, over TCP. I tried the ticket's commands, replies and timings for `WIDTH`,
the edges of options and ranges, commands sent together or cut short, a stranger, a repeat, a full
hall with half-sent greetings, a shutdown, and 300 students in a lecture of 190,000 words. About
3,000 students also read random lectures with odd Unicode, while they changed width, jumped and
recapped. I checked their lines' numbers, labels and edits, the width of plain and Chinese text, and
that each reached `BYE ended`. I found nothing wrong with `WIDTH` itself. I didn't wait for a
lecture to expire.

### Bugs, worst first

**1. A `FIX` and then a `JUMP` make a correction that denies a word which was said.**
- Input: a student reads `settled width=20 pace=300 settle=1`, and Ann says
  `In this lab do not mix these two acids`. As soon as they have `In this lab do not`, the captioner
  sends `FIX 4-6 please do not mix`. A tenth of a second later, the student sends `JUMP`.
- Right: a correction that keeps "not", since the captioner only added "please". NOTES.md says that
  if a `FIX` covers both skipped words and words that the student has, the correction quotes the
  skipped ones. With the `JUMP` just before the `FIX`, it does:
  `[Correction: Ann said "this lab please do not mix", not "this lab do not mix"]`.
- Got: `[Gap: 5 words skipped]`, and then
  `[Correction: Ann said "this lab please do", not "this lab do not"]`. Nothing takes that back
  before `[End of lecture]`. With `live rows=1`, the "not" that they had is edited away, and the
  display ends as `In this lab please`, `do` and the gap's marker.

**2. A recap panics on an invisible word, and the student loses their connection.**
- Input: Ann says `Every cell has a membrane. <U+200B>`, where the last word is one zero-width
  space, as pasted text can have. It gets `OK 1-6`. Bob says `Why is that?` A student then reads
  `live width=26`, and sends `RECAP`.
- Right: the rest of the recap, with Bob's words and `[End of recap]` (rules 9 and 11). A student
  who reads the same words as speech gets them all.
- Got: `LINE 4 recap Every cell has a membrane.`, and then a reset, with no marker and no `BYE`. The
  log has `Page.add_note: require not text.is_blank()`. It happens to each student whose recap has
  such a word alone on a line, also with `RECAP later`, and with U+200C, U+200D, U+2060 or U+FEFF.

**3. A one-word correction quotes a whole sentence as its "neighboring words".**
- Input: a student reads `settled width=500 pace=1000 settle=1`, and has Ann's
  `Take the sell apart`. The captioner puts in a missed passage with `FIX 2 w1 … w40`, forty words.
  Once the student has that correction, she sends `FIX 3 cell`.
- Right: `[Correction: Ann said "w39 w40 cell", not "w39 w40 sell"]`. NOTES.md says that a
  correction "quotes up to two neighboring words".
- Got: `[Correction: Ann said "Take w1 … w40 cell", not the 42 words from "Take w1 w2 w3" to
  "w38 w39 w40 sell"]`, with all forty written out. That's about 60 words to read in place of 10,
  and `JUMP` doesn't cut a note short.

**4. The largest `ASSIGN` drops the captioner, if the names are long.**
- Input: `SPEAKER Professor Annabel Smith`, 250 `SAY`s of `word` 800 times, and then
  `ASSIGN 1-200000 Professor Robert Okafor`.
- Right: `OK`, since it's within README.md's limits, or at worst `ERR full`. Sent as two halves, it
  gets `OK` twice.
- Got: a reset with no reply, and `task stopped: Memory` in the log. The words keep their old
  speaker, and students get `[Gap: captioner disconnected]`. It starts at about 173,000 words, or
  143,000 with names of 100 bytes, so few real lectures would meet it.

### For the owner to decide

The documents allow each of these, but it could hurt a user.

- **`JUMP` and `WHERE` wait for all that a `FIX` put under one number.** With 100 words there, at
  `width=20 pace=300`, the jump came 19 seconds after its `OK`. One `FIX` can hold several hundred
  words, which is minutes at a braille reader's pace.
- **A repeated `CAPTION` after `END` hides the lecture.** A captioner who missed the `OK` for `END`
  may sign in and send it again. That starts and ends an empty lecture, so a student who then reads
  with `back=all` gets only `[End of lecture]`, with no marker.
- **A student who reconnects isn't told of corrections to what they read.** One read `do mix these`,
  lost their connection, and missed `FIX 1 do not`. They then got only `[Gap: 4 words skipped]`.
  You've settled this, but bug 2 forces such a reconnection.
- **The open question in NOTES.md** works as it says. After `WIDTH 16` and `WIDTH 40`, a correction
  to a line of 36 columns that was still in view came labeled. Nothing was lost.
