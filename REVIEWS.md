# Reviews

## 2027-01-08, at c5a3bc6

All on the built broker, over TCP. I tried the ticket's commands, replies and timings for `WIDTH`,
the edges of options and ranges, commands sent together or cut short, a stranger, a repeat, a full
hall with half-sent greetings, a shutdown, and 300 students in a lecture of 190,000 words. About
3,000 students also read random lectures with odd Unicode, while they changed width, jumped and
recapped. I checked their lines' numbers, labels and edits, the width of plain and Chinese text, and
that each reached `BYE ended`. I found nothing wrong with `WIDTH` itself. I didn't wait for a
lecture to expire.

### Bugs, worst first

**1. A `FIX` and then a `JUMP` make a correction that denies a word which was said.**
- Input: a student reads `settled width=20 pace=300 settle=1`, and Ann says
  `In this lab do not mix these two acids`. As soon as they have `In this lab do not`, the captioner
  sends `FIX 4-6 please do not mix`. A tenth of a second later, the student sends `JUMP`.
- Right: a correction that keeps "not", since the captioner only added "please". NOTES.md says that
  if a `FIX` covers both skipped words and words that the student has, the correction quotes the
  skipped ones. With the `JUMP` just before the `FIX`, it does:
  `[Correction: Ann said "this lab please do not mix", not "this lab do not mix"]`.
- Got: `[Gap: 5 words skipped]`, and then
  `[Correction: Ann said "this lab please do", not "this lab do not"]`. Nothing takes that back
  before `[End of lecture]`. With `live rows=1`, the "not" that they had is edited away, and the
  display ends as `In this lab please`, `do` and the gap's marker.

**2. A recap panics on an invisible word, and the student loses their connection.**
- Input: Ann says `Every cell has a membrane. <U+200B>`, where the last word is one zero-width
  space, as pasted text can have. It gets `OK 1-6`. Bob says `Why is that?` A student then reads
  `live width=26`, and sends `RECAP`.
- Right: the rest of the recap, with Bob's words and `[End of recap]` (rules 9 and 11). A student
  who reads the same words as speech gets them all.
- Got: `LINE 4 recap Every cell has a membrane.`, and then a reset, with no marker and no `BYE`. The
  log has `Page.add_note: require not text.is_blank()`. It happens to each student whose recap has
  such a word alone on a line, also with `RECAP later`, and with U+200C, U+200D, U+2060 or U+FEFF.

**3. A one-word correction quotes a whole sentence as its "neighboring words".**
- Input: a student reads `settled width=500 pace=1000 settle=1`, and has Ann's
  `Take the sell apart`. The captioner puts in a missed passage with `FIX 2 w1 … w40`, forty words.
  Once the student has that correction, she sends `FIX 3 cell`.
- Right: `[Correction: Ann said "w39 w40 cell", not "w39 w40 sell"]`. NOTES.md says that a
  correction "quotes up to two neighboring words".
- Got: `[Correction: Ann said "Take w1 … w40 cell", not the 42 words from "Take w1 w2 w3" to
  "w38 w39 w40 sell"]`, with all forty written out. That's about 60 words to read in place of 10,
  and `JUMP` doesn't cut a note short.

**4. The largest `ASSIGN` drops the captioner, if the names are long.**
- Input: `SPEAKER Professor Annabel Smith`, 250 `SAY`s of `word` 800 times, and then
  `ASSIGN 1-200000 Professor Robert Okafor`.
- Right: `OK`, since it's within README.md's limits, or at worst `ERR full`. Sent as two halves, it
  gets `OK` twice.
- Got: a reset with no reply, and `task stopped: Memory` in the log. The words keep their old
  speaker, and students get `[Gap: captioner disconnected]`. It starts at about 173,000 words, or
  143,000 with names of 100 bytes, so few real lectures would meet it.

### For the owner to decide

The documents allow each of these, but it could hurt a user.

- **`JUMP` and `WHERE` wait for all that a `FIX` put under one number.** With 100 words there, at
  `width=20 pace=300`, the jump came 19 seconds after its `OK`. One `FIX` can hold several hundred
  words, which is minutes at a braille reader's pace.
- **A repeated `CAPTION` after `END` hides the lecture.** A captioner who missed the `OK` for `END`
  may sign in and send it again. That starts and ends an empty lecture, so a student who then reads
  with `back=all` gets only `[End of lecture]`, with no marker.
- **A student who reconnects isn't told of corrections to what they read.** One read `do mix these`,
  lost their connection, and missed `FIX 1 do not`. They then got only `[Gap: 4 words skipped]`.
  You've settled this, but bug 2 forces such a reconnection.
- **The open question in NOTES.md** works as it says. After `WIDTH 16` and `WIDTH 40`, a correction
  to a line of 36 columns that was still in view came labeled. Nothing was lost.

## 2027-01-08, at b880a0a

A second look, also on the built broker over TCP. The code hasn't changed, so the four bugs above
are still open. I tried a `FIX` that shifts words across each kind of boundary, corrections and
commands while a settled line is held back, many corrections at once, and ranges with two speakers.

These were all fine: widths and letters in speech and recaps for eight scripts and for flags, at
five widths, measured by the C library; lectures of 200,000 words with long names or long words,
said and fixed while students jumped; eight students flooding commands without reading; the largest
values of `back`; and a greeting typed over 90 seconds. I didn't try expiry or public addresses.

### Bugs, worst first

**5. A `FIX` across an interruption tells students that a word which was said wasn't.**
- Input: a student reads `settled width=80 pace=1000 settle=1`, and Ann says `Take it um with`. The
  captioner reconnects, names Ann again and sends `SAY food`. Once the student has that, she takes
  out "um" with `FIX 1-5 Take it with food`.
- Right: a correction that removes only "um". With no interruption, the student gets just
  `[Correction: Ann said "Take it with food", not "Take it um with food"]`.
- Got: `[Correction: Ann said "Take it with food", not "Take it um with"]`, and then
  `[Correction: Ann did not say "food"]`, which is the last that they hear of it. Unlike bug 1, it
  needs no `JUMP` and no timing. It's the same after a refused `SAY`, and for `live` once the words
  have scrolled away. With `Please um do`, a reconnection, `not mix these acids` and
  `FIX 2-4 do not`, the last note is `[Correction: Ann said "mix these", not "not mix these"]`.

**6. A `FIX` that reaches into a gap makes a false correction, if a skipped word is repeated.**
- Input: Ann says `Use um no no`. Two seconds later, a student reads
  `settled width=80 pace=1000 settle=1`, and gets the gap's marker. Ann says `solvents here`. Once
  the student has that, the captioner takes out "um" with `FIX 1-6 Use no no solvents here`.
- Right: a correction that keeps the "no" before "solvents". NOTES.md says that a correction for
  such a `FIX` quotes the skipped words.
- Got: `[Correction: Ann said "no", not "um"]`, and then
  `[Correction: Ann said "solvents here", not "no solvents here"]`. That reverses what Ann said, and
  nothing takes it back.

**7. A labeled correction waits for an unrelated word to settle, even a deleted one.**
- Input: a student reads `settled width=80 settle=60`. Ann says `Do mix these`, and Bob says `Okey`.
  As soon as the student has `>> Bob:`, the captioner sends `FIX 1 Never` and `DELETE 4`, the
  student sends `JUMP`, and the captioner sends `END`.
- Right: the correction within a second or two. NOTES.md says that it "goes ahead of the student's
  unread words, and doesn't wait to settle", and only for rows whose words haven't changed.
- Got: nothing for 60 seconds, though no speech was left to send. Then came `[Up to date]`, and only
  then `[Correction: Ann said "Never mix these", not "Do mix these"]`. The wait is the settling
  time. With `settle=20`, no `JUMP` or `END`, and `FIX 4 Okay` in place of the `DELETE`, the
  correction came after 20 seconds, and after `Okay`.

**8. `DELETE` is refused if its range has two speakers.**
- Input: Ann says `one two`, Bob says `three`, and the captioner sends `DELETE 1-3`.
- Right: `OK`. README.md says that `DELETE` "removes words", and gives the rule of one speaker, and
  `mixed_speakers`, only for `FIX`. A deletion gives no words to anyone.
- Got: `ERR mixed_speakers`, so an exchange can only be removed a turn at a time. The captioner is
  told, and nothing is lost. If that's wanted, README.md should say so.

### For the owner to decide

- **`JUMP` doesn't reach the present while corrections are owed.** The captioner fixed one misspelt
  word in 30 places, and a student at `pace=150` got no speech for 134 seconds. Told
  `JUMP to catch up`, they jumped, lost 60 words, and still waited 104 seconds. All 30 notes read
  the same.
- **Retyping a sentence to add one word gives notes that mislead until the last has been read.**
  Putting "So" before 25 words took three notes, of about 70 words in all. The first ended
  `…you should", not "…you should never"`. The second put "never" back, but quoted as the old text
  `you should add water to the acid…`, which was never said or sent.
- **A correction of speaker doesn't say where it belongs.** After
  `Is it safe? Yes. Can I drink it? Yes.` and `ASSIGN 9 Bob`, the student gets only
  `[Correction: Bob, not Ann, said "Yes."]`, and can't tell which.
- **`PACE` doesn't shorten the wait for the line that's being read.** At `width=200 pace=30`, a
  student who sent `PACE 600` and `WHERE` got nothing for 104 seconds. Only `JUMP` ends the wait,
  and that skips words.
- **After `END`, `WHERE` tells a settled reader `[Up to date]` with words still ready to read.**
  With `settle=60`, there were 138, which took another 44 seconds.
- **A `FIX` of over 2,000 words can deny words that it keeps,** which is the limit that NOTES.md
  names. A student who had skipped 2,500 words and read `do not mix` was told
  `[Correction: Ann did not say "do not mix"]` after `FIX 1-2503 do not mix`.
- **One right-to-left mark (U+200F) gets a whole `SAY` refused,** as README.md says. Hebrew and
  Arabic text often has these, and the captioner can't see them.
