// What it means for a reader that a fix has moved words between numbers. Their note is for all of
// those numbers, whether the reader has them for good, can still have them edited, skipped them or
// hasn't reached them.
part of corrections

// Returns the number after the last that has a word from the reader's page, once the new revisions
// have been made. That's `next_word` unless a fix has pushed some past it.
pub fn Corrections.pushed_end(
  self,
  transcript: Transcript,
  first_editable: Int,
  next_word: Int,
) -> Int {
  var end = next_word
  for index in @seen_moves..transcript.move_count() {
    Move { range, reach } = transcript.move(index)
    for number in max(range.first, first_editable)..min(range.last + 1, end) {
      if not @was_skipped(number) { end = max(end, reach[number - range.first] + 1) }
    }
  }

  end
}

fn Corrections.find_due_words(
  edit self,
  transcript: Transcript,
  first_editable: Int,
  next_word: Int,
) {
  for index in @seen_count..transcript.revision_count() {
    number = transcript.revision(index).number
    if number >= first_editable and @recalled.has(number) and not @was_skipped(number) {
      _ = @due.put(number, ())
    }
  }

  // An edit in place can't show a word that has moved into a gap.
  for index in @seen_moves..transcript.move_count() {
    range = transcript.move(index).range
    if @has_skipped_any(range) and @has_any(range, next_word) { _ = @due.put(range.first, ()) }
  }
}

fn Corrections.track_moves(edit self, transcript: Transcript) {
  claim @keeps_joins(old self)
  claim every index in @seen_moves..transcript.move_count() { @joins(transcript.find_move(index)) }

  for index in @seen_moves..transcript.move_count() { @join(transcript.move(index).range) }

  var fixes = Set<WordRange>()
  for index in @seen_count..transcript.revision_count() {
    Revision { number, cause, .. } = transcript.revision(index)
    if cause is :fix(range) { fixes.add(range) }

    // A deletion or a change of speaker can cover a whole lecture, far more than a fix could move.
    if cause is not :fix(_) and @earlier.size >= max_fix_numbers and not @due.has(number) {
      continue
    }

    was_owed = @owed.get(number) is some(since) and since <= index
    if not was_owed and not @earlier.has(number) { @earlier[number] = index }
  }

  // For this reader, a fix also moves a word that it puts back under another number, if they
  // haven't yet been told that it was taken out.
  for fix in fixes {
    range = @with_joined_words(fix, max_fix_numbers)
    old_texts = List.filled_by(range.last - range.first + 1, offset => {
      copy @first_version(transcript, range.first + offset).text
    })

    if moves.find(range.first, old_texts, transcript.texts_in(range)) is some(move) {
      @join(move.range)
    }
  }
}

// Widens a range to take in the words that are joined to it, up to `most` on each side.
fn Corrections.with_joined_words(self, range: WordRange, most: Int) -> WordRange {
  var first = range.first, last = range.last
  while @joined.has(first) and range.first - first < most { first -= 1 }
  while @joined.has(last + 1) and last - range.last < most { last += 1 }
  WordRange { first, last }
}

fn Corrections.join(edit self, range: WordRange) {
  claim every number: Int {
    @joined.has(number) == ((old @joined).has(number) or range.first < number <= range.last)
  }

  for number in range.first + 1..range.last + 1 { @joined.add(number) }
}

fn Corrections.has_moved(self, number: Int) -> Bool {
  @joined.has(number) or @joined.has(number + 1)
}

// Returns whether this word's note could quote a word that a note below it has quoted.
pub fn Corrections.may_overlap_a_note(self, number: Int) -> Bool {
  @has_moved(number) or @recalled.has(number)
}

// Returns a word as its note has to quote it. Where words have moved, that's as it stood before
// they did, even if it has been edited in place since, so that the old text is one that stood
// together.
fn Corrections.old_word(self, transcript: Transcript, number: Int) -> read Word {
  require 1 <= number < transcript.next_number()
  claim @find_old_word(transcript, number) == result

  if @has_moved(number) or @due.has(number) { return @first_version(transcript, number) }
  transcript.revision(@owed.get(number) else return transcript.word(number)).was
}

fn Corrections.first_version(self, transcript: Transcript, number: Int) -> read Word {
  transcript.revision(
    @earlier.get(number) else @owed.get(number) else return transcript.word(number)
  ).was
}

// Returns whether a move can have left the reader without this number's words, though its passage
// reads as it did. That's so if they didn't have all of the number for good, or were shown it
// between two changes.
fn Corrections.may_lack(self, number: Int, has_new_text: Bool, scope: Scope?) -> Bool {
  if not (@has_moved(number) or @due.has(number)) { return false }
  if @was_skipped(number) { return true }
  if @earlier.has(number) {
    has_new_text or @owed.has(number)
  } else {
    has_new_text and number == scope?.unfinished
  }
}

// A number can be edited in place, scroll away and change again, all before its note. Returns the
// runs of such numbers, as they scrolled away, that have a word which the note wouldn't quote.
fn Corrections.interim_texts(
  self,
  transcript: Transcript,
  range: WordRange,
  was: [Word],
  now: [Word],
) -> List<Text> {
  var texts = List<Text>(), last = range.first - 2
  for number in range.first..=range.last {
    index = @owed.get(number) else continue
    text = transcript.revision(index).was.text
    if @was_skipped(number) or text == @old_word(transcript, number).text { continue }
    if text.words().all(word => has_word(was, word) or has_word(now, word)) { continue }
    if number == last + 1 { add_words(edit texts[texts.size - 1], text) } else { texts.push(text) }
    last = number
  }

  texts
}

fn has_word(turns: [Word], word: Str) -> Bool { turns.any(turn => turn.text.words().has(word)) }

// Counts the words at the start of a passage that haven't changed, up to as many as would be quoted
// before it anyway.
fn Corrections.unchanged_count(self, range: WordRange) -> Int {
  for count in 0..context_words {
    if @owed.has(range.first + count) or @earlier.has(range.first + count) { return count }
  }

  context_words
}

fn Corrections.has_skipped_any(self, range: WordRange) -> Bool {
  @gaps.get(@gaps.partition_point(gap => gap.last < range.first)) is some(gap)
    and gap.first <= range.last
}
