// Quotes a range of numbers for a note, as they were and as they are.
part of corrections

// Returns a word as its note has to quote it. Where words have moved, that's as it stood before
// they did, even if it has been edited in place since, so that the old text is one that stood
// together.
fn Corrections.old_word(self, transcript: Transcript, number: Int) -> read Word {
  require 1 <= number < transcript.next_number()
  claim @find_old_word(transcript, number) == result

  if @quotes_first_version(number) { return @first_version(transcript, number) }
  transcript.revision(@outdated_by(number) else return transcript.word(number)).was
}

fn Corrections.quotes_first_version(self, number: Int) -> Bool {
  @history.has_moved(number) or @owed.get(number)?.is_beyond_editing == true
}

fn Corrections.first_version(self, transcript: Transcript, number: Int) -> read Word {
  transcript.revision(
    @history.first_revisions.get(number)
      else @outdated_by(number)
      else return transcript.word(number)
  ).was
}

// Returns whether a move can have left the reader without this number's words, though its passage
// reads as it did. That's so if they didn't have all of the number for good, or were shown it
// between two changes.
fn Corrections.may_lack(self, number: Int, has_new_text: Bool, scope: Scope?) -> Bool {
  if not (@quotes_first_version(number)) { return false }
  if @was_skipped(number) { return true }
  if @history.first_revisions.has(number) {
    has_new_text or @is_outdated(number)
  } else {
    has_new_text and number == scope?.unfinished
  }
}

// A number can be edited in place, scroll away and change again, all before its note. Returns the
// runs of such numbers, as they scrolled away, that have a word which the note wouldn't quote.
fn Corrections.interim_texts(
  self,
  transcript: Transcript,
  range: WordRange,
  was: [Word],
  now: [Word],
) -> List<Text> {
  var texts = List<Text>(), last = range.first - 2
  for number in range.first..=range.last {
    index = @outdated_by(number) else continue
    text = transcript.revision(index).was.text
    if @was_skipped(number) or text == @old_word(transcript, number).text { continue }
    if text.words().all(word => has_word(was, word) or has_word(now, word)) { continue }
    if number == last + 1 { add_words(edit texts[texts.size - 1], text) } else { texts.push(text) }
    last = number
  }

  texts
}

fn has_word(turns: [Word], word: Str) -> Bool { turns.any(turn => turn.text.words().has(word)) }

// Counts the words at the start of a passage that haven't changed, up to as many as would be quoted
// before it anyway.
fn Corrections.unchanged_count(self, range: WordRange) -> Int {
  for count in 0..context_words {
    if @is_outdated(range.first + count) or @history.first_revisions.has(range.first + count) {
      return count
    }
  }

  context_words
}

fn has_no_words(turns: [Word]) -> Bool {
  claim if result { text_of(turns) == [] and voices_of(turns) == [] }

  turns is [turn] and turn.text.is_empty()
}

// Only a passage that has no words has a turn with none.
fn add_to_turns(edit turns: List<Word>, word: Word) {
  claim text_of(turns) == with_word(text_of(old turns), word)
  claim voices_of(turns) == voices_of(old turns) + voices_in(word)

  edit turn = turns.last() else return turns.push(word)
  if word.text.is_empty() { return }
  if turn.text.is_empty() or turn.speaker == word.speaker {
    turn.speaker = word.speaker
    add_words(edit turn.text, word.text)
  } else {
    turns.push(word)
  }
}

// Returns the words on one side of `edge`, nearest first, as far as the reader knows them to be
// this speaker's, and no further than a gap.
fn Corrections.context(
  self,
  transcript: Transcript,
  speaker: Speaker,
  edge: Int,
  step: Int,
  count: Int,
  first_editable: Int,
) -> List<Text> {
  var texts = List<Text>()
  for distance in 1..=count {
    number = edge + step * distance
    was_sent = not @was_skipped(number) or @quoted.has(number)
    is_known = 1 <= number < first_editable and was_sent and not @owes(number)
    if not is_known or transcript.word(number).speaker != speaker { break }
    if transcript.interruption_before(max(number, number - step)) is not none { break }
    texts.push(transcript.word(number).text)
  }

  texts.filter(text => not text.is_empty())
}

fn surround(before: [Text], text: Str, after: [Text]) -> Text {
  claim result.bytes.contains(text.bytes)

  var phrase = before.join(" ")
  add_words(edit phrase, text)
  add_words(edit phrase, after.join(" "))
  phrase
}

fn add_words(edit phrase: Text, words: Str) {
  if not phrase.is_empty() and not words.is_empty() { phrase.push(' ') }
  phrase.add(words)
}

// ## Terms for the claims

// A word as it was before the changes that the reader has yet to be told of.
spec fn Corrections.find_old_word(self, transcript: Transcript, number: Int) -> Word? {
  if not (1 <= number < transcript.next_number()) { return none }
  is_beyond_editing = @owed.get(number)?.is_beyond_editing == true
  first = if @history.has_moved(number) or is_beyond_editing {
    @history.first_revisions.get(number)
  } else {
    none
  }

  index = (first else @outdated_by(number)) else return transcript.find_word(number)
  transcript.find_revision(index)?.was
}

spec fn Corrections.old_text(self, transcript: Transcript, first: Int, last: Int) -> [u8] {
  decreases last - first + 1

  if last < first { return [] }
  with_word(@old_text(transcript, first, last - 1), @find_old_word(transcript, last))
}

spec fn true_text(transcript: Transcript, first: Int, last: Int) -> [u8] {
  decreases last - first + 1

  if last < first { return [] }
  with_word(true_text(transcript, first, last - 1), transcript.find_word(last))
}

spec fn with_word(text: [u8], word: Word?) -> [u8] {
  added = word?.text else return text
  if text.size == 0 or added.size == 0 { text + added.bytes } else { text + [' '] + added.bytes }
}

spec fn text_of(turns: [Word]) -> [u8] {
  last = turns.last() else return []
  with_word(text_of(turns[..turns.size - 1]), last)
}

// Who said each letter.
spec fn voices_in(word: Word?) -> [Speaker] {
  known = word else return []
  wrap.letters(known.text).map(_ => known.speaker)
}

spec fn voices_of(turns: [Word]) -> [Speaker] {
  last = turns.last() else return []
  voices_of(turns[..turns.size - 1]) + voices_in(last)
}

spec fn Corrections.old_voices(self, transcript: Transcript, first: Int, last: Int) -> [Speaker] {
  decreases last - first + 1

  if last < first { return [] }
  @old_voices(transcript, first, last - 1) + voices_in(@find_old_word(transcript, last))
}

spec fn true_voices(transcript: Transcript, first: Int, last: Int) -> [Speaker] {
  decreases last - first + 1

  if last < first { return [] }
  true_voices(transcript, first, last - 1) + voices_in(transcript.find_word(last))
}

// Whether a correction is just these words, as they were and as they now are, with the speaker of
// each.
spec fn Corrections.is_quoted(
  self,
  transcript: Transcript,
  range: WordRange,
  correction: Correction,
) -> Bool {
  WordRange { first, last } = range
  text_of(correction.was) == @old_text(transcript, first, last)
    and text_of(correction.now) == true_text(transcript, first, last)
    and voices_of(correction.was) == @old_voices(transcript, first, last)
    and voices_of(correction.now) == true_voices(transcript, first, last)
}

// The same, though it may have more of one speaker's words around them.
spec fn Corrections.is_reported(
  self,
  transcript: Transcript,
  range: WordRange,
  correction: Correction,
) -> Bool {
  WordRange { first, last } = range
  @is_quoted(transcript, range, correction)
    or surrounds(
      correction.was,
      @old_text(transcript, first, last),
      @old_voices(transcript, first, last),
    )
      and surrounds(
        correction.now,
        true_text(transcript, first, last),
        true_voices(transcript, first, last),
      )
}

spec fn surrounds(turns: [Word], text: [u8], voices: [Speaker]) -> Bool {
  turns.size == 1
    and turns[0].text.bytes.contains(text)
    and every voice in voices { voice == turns[0].speaker }
}

// Whether these words read just as they did, so there's nothing to report.
spec fn Corrections.is_unchanged(self, transcript: Transcript, range: WordRange) -> Bool {
  WordRange { first, last } = range
  true_text(transcript, first, last) == @old_text(transcript, first, last)
    and true_voices(transcript, first, last) == @old_voices(transcript, first, last)
}
