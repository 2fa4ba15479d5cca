// Quotes a range of numbers for a note, as they were and as they are.
part of corrections

// What a reader has of one number, or will have without a note.
type Holding =
  | old_text
  | part_of_old_text             // They're partway through it.
  | new_text                     // It changed before it had scrolled away, and not since.
  | interim_text(revision: Int)  // It changed both before and after it scrolled away.
  | nothing                      // They skipped it.

// Returns none if these words read as they did, and the reader has them all.
fn Corrections.correction_for(
  self,
  transcript: Transcript,
  range: WordRange,
  first_editable: Int,
  scope: Scope?,
) -> Correction? {
  require 1 <= range.first <= range.last < transcript.next_number()
  claim @accounts_for(transcript, range, result)

  correction = @quote(transcript, range, scope)
  if correction.says_nothing() { return none }
  if scope?.has_earlier_words == false { return correction }
  @with_neighbors(transcript, range, correction, first_editable)
}

fn Correction.says_nothing(self) -> Bool {
  is_blank = has_no_words(@was) and has_no_words(@now)
  @interim.is_empty() and (is_blank or @was == @now and not @is_in_full)
}

fn Corrections.quote(self, transcript: Transcript, range: WordRange, scope: Scope?) -> Correction {
  require 1 <= range.first <= range.last < transcript.next_number()
  claim @is_quoted(transcript, range, result)

  var was = List<Word>(), now = List<Word>(), interim = List<(Int, Str)>(), is_in_full = false
  for number in range.first..range.last + 1 {
    invariant text_of(was) == @old_text(transcript, range.first, number - 1)
    invariant text_of(now) == true_text(transcript, range.first, number - 1)
    invariant voices_of(was) == @old_voices(transcript, range.first, number - 1)
    invariant voices_of(now) == true_voices(transcript, range.first, number - 1)

    old_word = @old_word(transcript, number)
    word = transcript.word(number)
    add_to_turns(edit was, old_word)
    add_to_turns(edit now, word)
    if not @quotes_first_version(number) { continue }

    // A first version may not be what the reader has. Then they can lack words, though the passage
    // reads as it did.
    match @holding(number, scope) {
      :old_text => {}
      :part_of_old_text | :new_text => if word.text != old_word.text { is_in_full = true }
      :nothing => is_in_full = true
      :interim_text(revision) => {
        is_in_full = true
        text = transcript.revision(revision).was.text
        if text != old_word.text { interim.push((number, text)) }
      }
    }
  }

  wrong_texts = unquoted_runs(interim, was, now)
  Correction { was, now, interim: wrong_texts, is_in_full }
}

// Returns a word as its note has to quote it. Where words have moved, that's as it stood before
// they did, even if it has been edited in place since, so that the old text is one that stood
// together.
fn Corrections.old_word(self, transcript: Transcript, number: Int) -> read Word {
  require 1 <= number < transcript.next_number()
  claim @find_old_word(transcript, number) == result

  if @history.first_revisions.get(number) is some(index) and @quotes_first_version(number) {
    return transcript.revision(index).was
  }

  transcript.revision(@outdated_by(number) else return transcript.word(number)).was
}

fn Corrections.quotes_first_version(self, number: Int) -> Bool {
  @history.has_moved(number) or @owed.get(number)?.is_beyond_editing == true
}

fn Corrections.holding(self, number: Int, scope: Scope?) -> Holding {
  if @was_skipped(number) { return :nothing }
  if @history.first_revisions.has(number) {
    if @outdated_by(number) is some(index) { :interim_text(index) } else { :new_text }
  } else if number == scope?.unfinished {
    :part_of_old_text
  } else {
    :old_text
  }
}

// Returns the runs of interim texts that have a word which the note wouldn't otherwise quote.
fn unquoted_runs(interim: [(Int, Str)], was: [Word], now: [Word]) -> List<Text> {
  var texts = List<Text>(), next: Int? = none
  for (number, text) in interim {
    if text.words().all(word => has_word(was, word) or has_word(now, word)) { continue }
    if number == next { add_words(edit texts[texts.size - 1], text) } else { texts.push(text) }
    next = number + 1
  }

  texts
}

fn has_word(turns: [Word], word: Str) -> Bool { turns.any(turn => turn.text.words().has(word)) }

fn has_no_words(turns: [Word]) -> Bool {
  claim if result { text_of(turns) == [] and voices_of(turns) == [] }

  turns is [turn] and turn.text.is_empty()
}

// Only a passage that has no words has a turn with none.
fn add_to_turns(edit turns: List<Word>, word: Word) {
  claim text_of(turns) == with_word(text_of(old turns), word)
  claim voices_of(turns) == voices_of(old turns) + voices_in(word)

  edit turn = turns.last() else return turns.push(word)
  if word.text.is_empty() { return }
  if turn.text.is_empty() or turn.speaker == word.speaker {
    turn.speaker = word.speaker
    add_words(edit turn.text, word.text)
  } else {
    turns.push(word)
  }
}

fn surround(before: [Text], text: Str, after: [Text]) -> Text {
  claim result.bytes.contains(text.bytes)

  var phrase = before.join(" ")
  add_words(edit phrase, text)
  add_words(edit phrase, after.join(" "))
  phrase
}

fn add_words(edit phrase: Text, words: Str) {
  if not phrase.is_empty() and not words.is_empty() { phrase.push(' ') }
  phrase.add(words)
}

// ## Terms for the claims

// A word as it was before the changes that the reader has yet to be told of.
spec fn Corrections.find_old_word(self, transcript: Transcript, number: Int) -> Word? {
  if not (1 <= number < transcript.next_number()) { return none }
  is_beyond_editing = @owed.get(number)?.is_beyond_editing == true
  first = if @is_in_move(number) or is_beyond_editing {
    @history.first_revisions.get(number)
  } else {
    none
  }

  index = (first else @owed.get(number)?.outdated_by) else return transcript.find_word(number)
  transcript.find_revision(index)?.was
}

spec fn Corrections.old_text(self, transcript: Transcript, first: Int, last: Int) -> [u8] {
  decreases last - first + 1

  if last < first { return [] }
  with_word(@old_text(transcript, first, last - 1), @find_old_word(transcript, last))
}

spec fn true_text(transcript: Transcript, first: Int, last: Int) -> [u8] {
  decreases last - first + 1

  if last < first { return [] }
  with_word(true_text(transcript, first, last - 1), transcript.find_word(last))
}

spec fn with_word(text: [u8], word: Word?) -> [u8] {
  added = word?.text else return text
  if text.size == 0 or added.size == 0 { text + added.bytes } else { text + [' '] + added.bytes }
}

spec fn text_of(turns: [Word]) -> [u8] {
  last = turns.last() else return []
  with_word(text_of(turns[..turns.size - 1]), last)
}

// Who said each letter.
spec fn voices_in(word: Word?) -> [Speaker] {
  known = word else return []
  wrap.letters(known.text).map(_ => known.speaker)
}

spec fn voices_of(turns: [Word]) -> [Speaker] {
  last = turns.last() else return []
  voices_of(turns[..turns.size - 1]) + voices_in(last)
}

spec fn Corrections.old_voices(self, transcript: Transcript, first: Int, last: Int) -> [Speaker] {
  decreases last - first + 1

  if last < first { return [] }
  @old_voices(transcript, first, last - 1) + voices_in(@find_old_word(transcript, last))
}

spec fn true_voices(transcript: Transcript, first: Int, last: Int) -> [Speaker] {
  decreases last - first + 1

  if last < first { return [] }
  true_voices(transcript, first, last - 1) + voices_in(transcript.find_word(last))
}

// Whether a correction is just these words, as they were and as they now are, with the speaker of
// each.
spec fn Corrections.is_quoted(
  self,
  transcript: Transcript,
  range: WordRange,
  correction: Correction,
) -> Bool {
  WordRange { first, last } = range
  text_of(correction.was) == @old_text(transcript, first, last)
    and text_of(correction.now) == true_text(transcript, first, last)
    and voices_of(correction.was) == @old_voices(transcript, first, last)
    and voices_of(correction.now) == true_voices(transcript, first, last)
}

// The same, though it may have more of one speaker's words around them.
spec fn Corrections.is_reported(
  self,
  transcript: Transcript,
  range: WordRange,
  correction: Correction,
) -> Bool {
  WordRange { first, last } = range
  @is_quoted(transcript, range, correction)
    or surrounds(
      correction.was,
      @old_text(transcript, first, last),
      @old_voices(transcript, first, last),
    )
      and surrounds(
        correction.now,
        true_text(transcript, first, last),
        true_voices(transcript, first, last),
      )
}

spec fn surrounds(turns: [Word], text: [u8], voices: [Speaker]) -> Bool {
  turns.size == 1
    and turns[0].text.bytes.contains(text)
    and every voice in voices { voice == turns[0].speaker }
}

// Whether these words read just as they did, so there's nothing to report.
spec fn Corrections.is_unchanged(self, transcript: Transcript, range: WordRange) -> Bool {
  WordRange { first, last } = range
  true_text(transcript, first, last) == @old_text(transcript, first, last)
    and true_voices(transcript, first, last) == @old_voices(transcript, first, last)
}

// Whether these words need no correction, or else this one reports them.
spec fn Corrections.accounts_for(
  self,
  transcript: Transcript,
  range: WordRange,
  returned: Correction?,
) -> Bool {
  @is_unchanged(transcript, range)
    or returned is some(correction) and @is_reported(transcript, range, correction)
}
