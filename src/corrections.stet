// Works out what the transcript's revisions mean for one reader.
part proofs/corrections

import sorted { SortedMap }
import ./moves { Move }
import ./transcript { Revision, Speaker, Transcript, Word, WordRange, max_fix_numbers }

const max_rewritten_words = 12
const max_passage_size = 100_000  // In bytes. That's about two hours of speech.
const context_words = 2

// A passage as the reader was given it, and as it should have been. Each has a turn for each change
// of speaker, which only a passage whose words have moved can hold.
pub data Correction {
  was: List<Word>,
  now: List<Word>,
  interim: List<Text> = [],  // Other wrong words that the reader was shown there meanwhile.
  is_in_full: Bool = false,  // Whether the new text has to be given, even if it reads as it did.
}

// What a note may correct if it comes partway through a word: that one, and perhaps earlier ones.
pub data Scope { unfinished: Int, has_earlier_words: Bool }

pub type Corrections {
  pub readonly seen_count: Int,  // How many of the transcript's revisions have been looked at.
  seen_moves: Int,
  pub readonly gaps: List<WordRange> = [],  // What was skipped and not yet recapped, in order.

  // The words that notes quote, though they were skipped, unread or still editable. A note can't be
  // edited, so it takes another to correct them. The other skipped words need no correcting.
  recalled: Set<Int> = Set(),

  // Each word that changed after it scrolled away, with the revision that holds what the reader
  // was last told of it.
  owed: SortedMap<Int, Int> = SortedMap(),

  // The words that need a note though they haven't scrolled away, or haven't changed themselves.
  due: SortedMap<Int, ()> = SortedMap(),

  // These two are kept only while a correction is owed, since its note may have to take in other
  // words. A joined word shares a note with the one before it, because a fix has moved words past
  // that point. `earlier` has the first revision to each word that wasn't owed for it.
  joined: Set<Int> = Set(),
  earlier: Map<Int, Int> = Map(),
}
  claim @owed.is_valid() and @due.is_valid()
  claim every j, gap in @gaps {
    gap.first <= gap.last and every i in 0..j { @gaps[i].last < gap.first }
  }

pub fn Corrections.new(transcript: Transcript) -> Corrections {
  Corrections { seen_count: transcript.revision_count(), seen_moves: transcript.move_count() }
}

pub fn Corrections.add_gap(edit self, gap: WordRange) {
  proved require gap.first <= gap.last and @skips_only_before(gap.first)
  claim @gaps == old @gaps + [gap]
  claim every number: Int {
    @skips(number) == ((old self).skips(number) or gap.first <= number <= gap.last)
  }

  @gaps.push(gap)
}

// Takes the words from `first` up to `end` off the start of their gap, once a recap has passed
// them.
pub fn Corrections.shrink_gap(edit self, first: Int, end: Int) {
  // Each of these words was in a gap and now isn't, and the others are where they were.
  claim every number in first..end { (old self).skips(number) }
  claim every number: Int {
    @skips(number) == ((old self).skips(number) and not (first <= number < end))
  }

  claim every number: Int {
    not (old self).skips_only_before(number) or @skips_only_before(number)
  }

  if first == end { return }
  index = @gaps.partition_point(gap => gap.last < first)
  gap = @gaps[index]
  if not (gap.first == first and first < end <= gap.last + 1) {
    panic("a recap stays within its gap")
  }

  if end <= gap.last { @gaps[index].first = end } else { _ = @gaps.remove(index) }
}

// Returns the number after the last that has a word from the reader's page, once the new revisions
// have been made. That's `next_word` unless a fix has pushed some past it.
pub fn Corrections.pushed_end(
  self,
  transcript: Transcript,
  first_editable: Int,
  next_word: Int,
) -> Int {
  var end = next_word
  for index in @seen_moves..transcript.move_count() {
    Move { range, reach } = transcript.move(index)
    for number in max(range.first, first_editable)..min(range.last + 1, end) {
      if not @was_skipped(number) { end = max(end, reach[number - range.first] + 1) }
    }
  }

  end
}

// Looks at the new revisions, and returns the words to change on the reader's page, which has those
// from `first_editable` up to `next_word`. Earlier words are left for `take_next`, and later ones
// will be right by the time that they're laid out.
pub fn Corrections.catch_up(
  edit self,
  transcript: Transcript,
  first_editable: Int,
  next_word: Int,
) -> Map<Int, Word> {
  // No revision of a word that the reader has is overlooked.
  claim every index in old @seen_count..transcript.revision_count() {
    number = transcript.revision(index).number
    if number < next_word and not @skips(number) {
      if number >= first_editable { result.has(number) } else { @owed.has(number) }
    }
  }

  claim every number, word in result {
    first_editable <= number < next_word
      and not @skips(number)
      and word == transcript.find_word(number)
  }

  claim @seen_count == transcript.revision_count()

  // A word that's owed stays owed, with what the reader was last told of it.
  claim every number: Int {
    if (old self).owes(number) { @owed.get(number) == (old @owed).get(number) }
  }

  claim every number: Int {
    if not (old self).owes(number) and @owed.get(number) is some(index) {
      old @seen_count <= index
        and transcript.find_revision(index)?.number == number
        and (@skips(number) or every earlier in old @seen_count..index {
          transcript.find_revision(earlier)?.number != number
        })
    }
  }

  if not @owes_any() {
    @joined.clear()
    @earlier.clear()
  }

  var edits = Map<Int, Word>()
  for index in @seen_count..transcript.revision_count() {
    Revision { number, passage, .. } = transcript.revision(index)
    if number >= next_word { continue }

    was_skipped = @was_skipped(number)
    if was_skipped {
      if passage is some(range) and @has_any(range, next_word) { @recalled.add(number) }
      if not @recalled.has(number) { continue }
    }

    if number >= first_editable and not was_skipped {
      edits[number] = transcript.word(number)
    } else if not @owed.has(number) {
      _ = @owed.put(number, index)
    }
  }

  @find_due_words(transcript, first_editable, next_word)
  if @owes_any() { @note_moves(transcript) }

  @seen_count = transcript.revision_count()
  @seen_moves = transcript.move_count()
  edits
}

fn Corrections.find_due_words(
  edit self,
  transcript: Transcript,
  first_editable: Int,
  next_word: Int,
) {
  for index in @seen_count..transcript.revision_count() {
    number = transcript.revision(index).number
    if number >= first_editable and @recalled.has(number) and not @was_skipped(number) {
      _ = @due.put(number, ())
    }
  }

  // An edit in place can't show a word that has moved into a gap.
  for index in @seen_moves..transcript.move_count() {
    range = transcript.move(index).range
    if @has_skipped_any(range) and @has_any(range, next_word) { _ = @due.put(range.first, ()) }
  }
}

fn Corrections.note_moves(edit self, transcript: Transcript) {
  for index in @seen_moves..transcript.move_count() { @join(transcript.move(index).range) }

  var fixes = Set<WordRange>()
  for index in @seen_count..transcript.revision_count() {
    Revision { number, passage, .. } = transcript.revision(index)
    if passage is some(range) { fixes.add(range) }

    // A deletion or a change of speaker can cover a whole lecture, far more than a fix could move.
    if passage is none and @earlier.size >= max_fix_numbers and not @due.has(number) { continue }
    was_owed = @owed.get(number) is some(since) and since <= index
    if not was_owed and not @earlier.has(number) { @earlier[number] = index }
  }

  // For this reader, a fix also moves a word that it puts back under another number, if they
  // haven't yet been told that it was taken out.
  for fix in fixes {
    range = @with_joined_words(fix, max_fix_numbers)
    old_texts = List.filled_by(range.last - range.first + 1, offset => {
      copy @first_version(transcript, range.first + offset).text
    })

    if moves.find(range.first, old_texts, transcript.texts_in(range)) is some(move) {
      @join(move.range)
    }
  }
}

// Widens a range to take in the words that are joined to it, up to `most` on each side.
fn Corrections.with_joined_words(self, range: WordRange, most: Int) -> WordRange {
  var first = range.first, last = range.last
  while @joined.has(first) and range.first - first < most { first -= 1 }
  while @joined.has(last + 1) and last - range.last < most { last += 1 }
  WordRange { first, last }
}

fn Corrections.join(edit self, range: WordRange) {
  for number in range.first + 1..=range.last { @joined.add(number) }
}

pub fn Corrections.owes_any(self) -> Bool {
  claim result == not @owes_nothing()

  not (@owed.is_empty() and @due.is_empty())
}

// Returns what the reader was last told of a word, if they're owed a correction for it.
pub fn Corrections.outdated_word(self, transcript: Transcript, number: Int) -> Word? {
  claim (result is not none) == @owes(number)
  claim if 1 <= number < transcript.next_number() { result == @told(transcript, number) }

  transcript.revision(try @owed.get(number)).was
}

// Returns the earliest correction that the reader is owed, within `scope` if there is one. It's
// worded only now, so a word that was corrected twice needs one note, and one that was changed back
// needs none.
pub fn Corrections.take_next(
  edit self,
  transcript: Transcript,
  first_editable: Int,
  scope: Scope? = none,
) -> Correction? {
  // A word stays owed until a correction reports it, unless it reads as it did.
  claim every number: Int {
    if (old self).owes(number) and not @owes(number) {
      (old self).is_dealt_with(transcript, number, result)
    }
  }

  // Each call gets nearer to owing nothing.
  claim if result is none { @owes_nothing_at(scope) } else { @owed.size < old @owed.size }

  loop {
    (range, correction) = try @next_passage(transcript, scope)
    Correction { was, now, interim, is_in_full } = correction
    is_blank = was[0].text.is_empty() and now[0].text.is_empty()
    if interim.is_empty() and (is_blank or was == now and not is_in_full) {
      @forget(range)
      continue
    }

    repeat_count = @unchanged_count(range)
    @recall(range, first_editable)
    @forget(range)

    speaker = now[0].speaker
    has_one_speaker = was.size == 1 and now.size == 1 and was[0].speaker == speaker
    if not has_one_speaker or scope?.has_earlier_words == false { return correction }

    // A few words around a change show the reader where it belongs.
    count = context_words - repeat_count
    before = @context(transcript, speaker, range.first, -1, count, first_editable).reversed()
    after = if before.is_empty() and repeat_count == 0 {
      @context(transcript, speaker, range.last, 1, count, first_editable)
    } else {
      List<Text>()
    }

    return Correction {
      was: [Word { speaker, text: surround(before, was[0].text, after) }],
      now: [Word { speaker, text: surround(before, now[0].text, after) }],
      interim,
      is_in_full,
    }
  }
}

// Returns the first unbroken run of owed words that had one speaker, and have one now. A run can be
// long if it was only deleted or reassigned, since its note then needn't quote all of it. Nothing
// parts the words that are joined, whether or not they're owed.
fn Corrections.next_passage(
  self,
  transcript: Transcript,
  scope: Scope?,
) -> (WordRange, Correction)? {
  var first = try @first_to_correct(), end = transcript.next_number()
  if scope is some(Scope { unfinished, has_earlier_words }) {
    if not has_earlier_words and not @owed.has(unfinished) or first > unfinished { return none }
    if not has_earlier_words { first = unfinished }
    end = unfinished + 1
  }

  while @joined.has(first) { first -= 1 }

  var was = List<Word>(), now = List<Word>(), is_in_full = false
  var last = first - 1, has_same_text = true
  for number in first..transcript.next_number() {
    told = @old_word(transcript, number)
    word = transcript.word(number)
    if number > first and not @joined.has(number) {
      if number >= end or not @needs_note(number) { break }
      (old_turn, turn) = (was[was.size - 1], now[now.size - 1])
      if told.speaker != old_turn.speaker or word.speaker != turn.speaker { break }
      if transcript.interruption_before(number) is not none { break }

      is_rewritten = if has_same_text { word.text != told.text } else { not word.text.is_empty() }
      if (is_rewritten or @has_moved(number)) and number - first >= max_rewritten_words { break }
      if old_turn.text.size >= max_passage_size { break }

      // If an unfinished word's text has changed, only its note will give the rest. So it can't end
      // a passage that reads as it did, whose note would be shortened or left out.
      if number == scope?.unfinished and word.text != told.text {
        if surround([old_turn.text], told.text, []) == surround([turn.text], word.text, []) {
          break
        }
      }
    }

    add_to_turns(edit was, told)
    add_to_turns(edit now, word)
    has_same_text = has_same_text and word.text == told.text
    is_in_full = is_in_full or @may_lack(number, word.text != told.text, scope)
    last = number
  }

  range = WordRange { first, last }
  interim = @interim_texts(transcript, range, was, now)
  (range, Correction { was, now, interim, is_in_full })
}

// A number can be edited in place, scroll away and change again, all before its note. Returns the
// runs of such numbers, as they scrolled away, that have a word which the note wouldn't quote.
fn Corrections.interim_texts(
  self,
  transcript: Transcript,
  range: WordRange,
  was: [Word],
  now: [Word],
) -> List<Text> {
  var texts = List<Text>(), last = range.first - 2
  for number in range.first..=range.last {
    index = @owed.get(number) else continue
    text = transcript.revision(index).was.text
    if @was_skipped(number) or text == @old_word(transcript, number).text { continue }
    if text.words().all(word => has_word(was, word) or has_word(now, word)) { continue }
    if number == last + 1 { add_words(edit texts[texts.size - 1], text) } else { texts.push(text) }
    last = number
  }

  texts
}

fn has_word(turns: [Word], word: Str) -> Bool { turns.any(turn => turn.text.words().has(word)) }

fn Corrections.first_to_correct(self) -> Int? {
  owed = @owed.first()?.key else return @due.first()?.key
  min(owed, @due.first()?.key else owed)
}

fn Corrections.needs_note(self, number: Int) -> Bool { @owed.has(number) or @due.has(number) }

fn Corrections.has_moved(self, number: Int) -> Bool {
  @joined.has(number) or @joined.has(number + 1)
}

// Returns a word as its note has to quote it. Where words have moved, that's as it stood before
// they did, even if it has been edited in place since, so that the old text is one that stood
// together.
fn Corrections.old_word(self, transcript: Transcript, number: Int) -> read Word {
  if @has_moved(number) or @due.has(number) { return @first_version(transcript, number) }
  transcript.revision(@owed.get(number) else return transcript.word(number)).was
}

fn Corrections.first_version(self, transcript: Transcript, number: Int) -> read Word {
  transcript.revision(
    @earlier.get(number) else @owed.get(number) else return transcript.word(number)
  ).was
}

// Returns whether a move can have left the reader without this number's words, though its passage
// reads as it did. That's so if they didn't have all of the number for good, or were shown it
// between two changes.
fn Corrections.may_lack(self, number: Int, has_new_text: Bool, scope: Scope?) -> Bool {
  if not (@has_moved(number) or @due.has(number)) { return false }
  if @was_skipped(number) { return true }
  if @earlier.has(number) {
    has_new_text or @owed.has(number)
  } else {
    has_new_text and number == scope?.unfinished
  }
}

// Counts the words at the start of a passage that haven't changed, up to as many as would be quoted
// before it anyway.
fn Corrections.unchanged_count(self, range: WordRange) -> Int {
  for count in 0..context_words {
    if @owed.has(range.first + count) or @earlier.has(range.first + count) { return count }
  }

  context_words
}

fn Corrections.recall(edit self, range: WordRange, first_editable: Int) {
  for number in range.first..=range.last {
    if number >= first_editable or @was_skipped(number) { @recalled.add(number) }
  }
}

fn Corrections.forget(edit self, range: WordRange) {
  for number in range.first..range.last + 1 {
    _ = @owed.remove(number)
    _ = @due.remove(number)
    @joined.swap_remove(number)
    _ = @earlier.swap_remove(number)
  }
}

// Returns whether this word's note could quote a word that a note below it has quoted.
pub fn Corrections.may_overlap_a_note(self, number: Int) -> Bool {
  @has_moved(number) or @recalled.has(number)
}

// Only a passage that has no words has a turn with none.
fn add_to_turns(edit turns: List<Word>, word: Word) {
  edit turn = turns.last() else return turns.push(word)
  if word.text.is_empty() { return }
  if turn.text.is_empty() or turn.speaker == word.speaker {
    turn.speaker = word.speaker
    add_words(edit turn.text, word.text)
  } else {
    turns.push(word)
  }
}

// Returns the words on one side of `edge`, nearest first, as far as the reader knows them to be
// this speaker's, and no further than a gap.
fn Corrections.context(
  self,
  transcript: Transcript,
  speaker: Speaker,
  edge: Int,
  step: Int,
  count: Int,
  first_editable: Int,
) -> List<Text> {
  var texts = List<Text>()
  for distance in 1..=count {
    number = edge + step * distance
    was_sent = not @was_skipped(number) or @recalled.has(number)
    is_known = 1 <= number < first_editable and was_sent and not @needs_note(number)
    if not is_known or transcript.word(number).speaker != speaker { break }
    if transcript.interruption_before(max(number, number - step)) is not none { break }
    texts.push(transcript.word(number).text)
  }

  texts.filter(text => not text.is_empty())
}

fn surround(before: [Text], text: Str, after: [Text]) -> Text {
  claim result.bytes.contains(text.bytes)

  var phrase = before.join(" ")
  add_words(edit phrase, text)
  add_words(edit phrase, after.join(" "))
  phrase
}

fn add_words(edit phrase: Text, words: Str) {
  if not phrase.is_empty() and not words.is_empty() { phrase.push(' ') }
  phrase.add(words)
}

// Returns whether the reader has passed any of these words without skipping it.
fn Corrections.has_any(self, range: WordRange, next_word: Int) -> Bool {
  var number = range.first
  for gap in @gaps[@gaps.partition_point(each => each.last < range.first)..] {
    if gap.first > min(number, range.last) { break }
    number = gap.last + 1
  }

  number <= range.last and number < next_word
}

fn Corrections.has_skipped_any(self, range: WordRange) -> Bool {
  @gaps.get(@gaps.partition_point(gap => gap.last < range.first)) is some(gap)
    and gap.first <= range.last
}

fn Corrections.was_skipped(self, number: Int) -> Bool {
  claim result == @skips(number)

  @gaps.get(@gaps.partition_point(gap => gap.last < number)) is some(gap) and gap.first <= number
}

// ## Terms for the claims

pub spec fn Corrections.skips(self, number: Int) -> Bool {
  any gap in @gaps { gap.first <= number <= gap.last }
}

pub spec fn Corrections.skips_only_before(self, number: Int) -> Bool {
  every gap in @gaps { gap.last < number }
}

pub spec fn Corrections.owes(self, number: Int) -> Bool { @owed.has(number) }

pub spec fn Corrections.owes_nothing(self) -> Bool { @owed.entries().size == 0 and @due.is_empty() }

pub spec fn Corrections.owes_nothing_at(self, scope: Scope?) -> Bool {
  if scope is some(known) { not @owes(known.unfinished) } else { @owes_nothing() }
}

// Whether the word has a revision that hasn't been looked at yet.
pub spec fn Corrections.has_news(self, transcript: Transcript, number: Int) -> Bool {
  any index in @seen_count..transcript.revision_count() {
    transcript.find_revision(index)?.number == number
  }
}

// What the reader was last told of a word that they're owed a correction for.
pub spec fn Corrections.told(self, transcript: Transcript, number: Int) -> Word? {
  if not (1 <= number < transcript.next_number()) { return none }
  transcript.find_revision(try @owed.get(number))?.was
}

spec fn Corrections.told_text(self, transcript: Transcript, first: Int, last: Int) -> [u8] {
  decreases last - first + 1

  if last < first { return [] }
  with_word(@told_text(transcript, first, last - 1), @told(transcript, last))
}

spec fn true_text(transcript: Transcript, first: Int, last: Int) -> [u8] {
  decreases last - first + 1

  if last < first { return [] }
  with_word(true_text(transcript, first, last - 1), transcript.find_word(last))
}

spec fn with_word(text: [u8], word: Word?) -> [u8] {
  added = word?.text else return text
  if text.size == 0 or added.size == 0 { text + added.bytes } else { text + [' '] + added.bytes }
}

// Whether a correction quotes these words as the reader was told them and as they now are, and
// names the speaker of each.
spec fn Corrections.is_reported(
  self,
  transcript: Transcript,
  range: WordRange,
  correction: Correction,
) -> Bool {
  text_of(correction.was).contains(@told_text(transcript, range.first, range.last))
    and text_of(correction.now).contains(true_text(transcript, range.first, range.last))
    and @has_speakers(transcript, range, correction)
}

spec fn text_of(turns: [Word]) -> [u8] {
  last = turns.last() else return []
  with_word(text_of(turns[..turns.size - 1]), last)
}

spec fn Corrections.has_speakers(
  self,
  transcript: Transcript,
  range: WordRange,
  correction: Correction,
) -> Bool {
  every number in range.first..=range.last {
    is_in_its_turn(@told(transcript, number), correction.was)
      and is_in_its_turn(transcript.find_word(number), correction.now)
  }
}

spec fn is_in_its_turn(word: Word?, turns: [Word]) -> Bool {
  known = word else return false
  known.text.size == 0 or any turn in turns {
    turn.speaker == known.speaker and turn.text.bytes.contains(known.text.bytes)
  }
}

// Whether these words read just as the reader was told them, so there's nothing to report.
spec fn Corrections.is_unchanged(self, transcript: Transcript, range: WordRange) -> Bool {
  text = true_text(transcript, range.first, range.last)
  text == @told_text(transcript, range.first, range.last)
    and (text.size == 0 or every number in range.first..=range.last {
      @told(transcript, number)?.speaker == transcript.find_word(number)?.speaker
    })
}

// Whether a word that was owed has been dealt with, given the correction that was returned, if any.
pub spec fn Corrections.is_dealt_with(
  self,
  transcript: Transcript,
  number: Int,
  returned: Correction?,
) -> Bool {
  any range: WordRange {
    range.first <= number <= range.last
      and (@is_unchanged(transcript, range)
        or returned is some(correction) and @is_reported(transcript, range, correction))
  }
}
