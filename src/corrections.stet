// Works out what the transcript's revisions mean for one reader.
part moved_words, proofs/corrections

import sorted { SortedMap }
import ./moves { Move }
import ./transcript { Revision, Speaker, Transcript, Word, WordRange, max_fix_numbers }
import ./wrap

const max_rewritten_words = 12
const max_passage_size = 100_000  // In bytes. That's about two hours of speech.
const context_words = 2

// A passage as the reader was given it, and as it should have been. Each has a turn for each change
// of speaker, which only a passage whose words have moved can hold.
pub data Correction {
  was: List<Word>,
  now: List<Word>,
  interim: List<Text> = [],  // Other wrong words that the reader was shown there meanwhile.
  is_in_full: Bool = false,  // Whether the new text has to be given, even if it reads as it did.
}

// What a note may correct if it comes partway through a word: that one, and perhaps earlier ones.
pub data Scope { unfinished: Int, has_earlier_words: Bool }

pub type Corrections {
  pub readonly seen_count: Int,  // How many of the transcript's revisions have been looked at.
  seen_moves: Int,  // The same, for its moves.
  pub readonly gaps: List<WordRange> = [],  // What was skipped and not yet recapped, in order.

  // The words that notes quote, though they were skipped, unread or still editable. A note can't be
  // edited, so it takes another to correct them. The other skipped words need no correcting.
  recalled: Set<Int> = Set(),

  // Each word that changed after it scrolled away, with the revision that holds what the reader
  // was last told of it.
  owed: SortedMap<Int, Int> = SortedMap(),

  // The words that need a note though they haven't scrolled away, or haven't changed themselves.
  due: SortedMap<Int, ()> = SortedMap(),

  // These two are kept only while a correction is owed, since its note may have to take in other
  // words. A joined word shares a note with the one before it, because a fix has moved words past
  // that point. `earlier` has the first revision to each word that wasn't owed for it.
  joined: Set<Int> = Set(),
  earlier: Map<Int, Int> = Map(),
}
  claim @owed.is_valid() and @due.is_valid()
  claim every j, gap in @gaps {
    gap.first <= gap.last and every i in 0..j { @gaps[i].last < gap.first }
  }

pub fn Corrections.new(transcript: Transcript) -> Corrections {
  Corrections { seen_count: transcript.revision_count(), seen_moves: transcript.move_count() }
}

pub fn Corrections.add_gap(edit self, gap: WordRange) {
  proved require gap.first <= gap.last and @skips_only_before(gap.first)
  claim @gaps == old @gaps + [gap]
  claim every number: Int {
    @skips(number) == ((old self).skips(number) or gap.first <= number <= gap.last)
  }

  @gaps.push(gap)
}

// Takes the words from `first` up to `end` off the start of their gap, once a recap has passed
// them.
pub fn Corrections.shrink_gap(edit self, first: Int, end: Int) {
  // Each of these words was in a gap and now isn't, and the others are where they were.
  claim every number in first..end { (old self).skips(number) }
  claim every number: Int {
    @skips(number) == ((old self).skips(number) and not (first <= number < end))
  }

  claim every number: Int {
    not (old self).skips_only_before(number) or @skips_only_before(number)
  }

  if first == end { return }
  index = @gaps.partition_point(gap => gap.last < first)
  gap = @gaps[index]
  if not (gap.first == first and first < end <= gap.last + 1) {
    panic("a recap stays within its gap")
  }

  if end <= gap.last { @gaps[index].first = end } else { _ = @gaps.remove(index) }
}

// Looks at the new revisions, and returns the words to change on the reader's page, which has those
// from `first_editable` up to `next_word`. Earlier words are left for `take_next`, and later ones
// will be right by the time that they're laid out.
pub fn Corrections.catch_up(
  edit self,
  transcript: Transcript,
  first_editable: Int,
  next_word: Int,
) -> Map<Int, Word> {
  // No revision of a word that the reader has is overlooked.
  claim every index in old @seen_count..transcript.revision_count() {
    number = transcript.revision(index).number
    if number < next_word and not @skips(number) {
      if number >= first_editable { result.has(number) } else { @owed.has(number) }
    }
  }

  claim every number, word in result {
    first_editable <= number < next_word
      and not @skips(number)
      and word == transcript.find_word(number)
  }

  claim @seen_count == transcript.revision_count()

  // While anything is owed, the words of each move are kept together for one note.
  claim @seen_moves == transcript.move_count()
  claim @owes_nothing() or every index in old @seen_moves..transcript.move_count() {
    @joins(transcript.find_move(index))
  }

  claim (old self).owes_nothing() or @keeps_joins(old self)

  // A word that's owed stays owed, with what the reader was last told of it.
  claim every number: Int {
    if (old self).owes(number) { @owed.get(number) == (old @owed).get(number) }
  }

  claim every number: Int {
    if not (old self).owes(number) and @owed.get(number) is some(index) {
      old @seen_count <= index
        and transcript.find_revision(index)?.number == number
        and (@skips(number) or every earlier in old @seen_count..index {
          transcript.find_revision(earlier)?.number != number
        })
    }
  }

  if not @owes_any() {
    @joined.clear()
    @earlier.clear()
  }

  var edits = Map<Int, Word>()
  for index in @seen_count..transcript.revision_count() {
    Revision { number, cause, .. } = transcript.revision(index)
    if number >= next_word { continue }

    was_skipped = @was_skipped(number)
    if was_skipped {
      if cause is :fix(range) and @has_any(range, next_word) { @recalled.add(number) }
      if not @recalled.has(number) { continue }
    }

    if number >= first_editable and not was_skipped {
      edits[number] = transcript.word(number)
    } else if not @owed.has(number) {
      _ = @owed.put(number, index)
    }
  }

  @find_due_words(transcript, first_editable, next_word)
  if @owes_any() { @track_moves(transcript) }

  @seen_count = transcript.revision_count()
  @seen_moves = transcript.move_count()
  edits
}

pub fn Corrections.owes_any(self) -> Bool {
  claim result == not @owes_nothing()

  not (@owed.is_empty() and @due.is_empty())
}

// Returns what the reader was last told of a word, if they're owed a correction for it.
pub fn Corrections.outdated_word(self, transcript: Transcript, number: Int) -> Word? {
  claim (result is not none) == @owes(number)
  claim if 1 <= number < transcript.next_number() { result == @told(transcript, number) }

  transcript.revision(try @owed.get(number)).was
}

// Returns the earliest correction that the reader is owed, within `scope` if there is one. It's
// worded only now, so a word that was corrected twice needs one note, and one that was changed back
// needs none.
pub fn Corrections.take_next(
  edit self,
  transcript: Transcript,
  first_editable: Int,
  scope: Scope? = none,
) -> Correction? {
  // A word stays owed until a correction reports it, unless it reads as it did.
  claim every number: Int {
    if (old self).owes(number) and not @owes(number) {
      (old self).is_dealt_with(transcript, number, result)
    }
  }

  // Each call gets nearer to owing nothing.
  claim if result is none { @owes_nothing_at(scope) } else { @debt() < (old self).debt() }

  loop {
    invariant @debt() <= (old self).debt()
    invariant every number: Int { not @is_pending(number) or @agrees_at(old self, number) }
    invariant every number: Int {
      if (old self).owes(number) and not @owes(number) {
        (old self).is_dealt_with(transcript, number, none)
      }
    }

    (range, correction) = try @next_passage(transcript, scope)
    proof same_old_words(old self, self, transcript, range.first, range.last)
    prove (old self).is_whole(range) and (old self).is_quoted(transcript, range, correction)
    Correction { was, now, interim, is_in_full } = correction
    is_blank = has_no_words(was) and has_no_words(now)
    if interim.is_empty() and (is_blank or was == now and not is_in_full) {
      prove (old self).is_unchanged(transcript, range)
      @forget(range)
      continue
    }

    prove (old self).is_reported(transcript, range, correction)
    repeat_count = @unchanged_count(range)
    @recall(range, first_editable)
    @forget(range)

    speaker = now[0].speaker
    has_one_speaker = was.size == 1 and now.size == 1 and was[0].speaker == speaker
    if not has_one_speaker or scope?.has_earlier_words == false { return correction }

    // A few words around a change show the reader where it belongs.
    count = context_words - repeat_count
    before = @context(transcript, speaker, range.first, -1, count, first_editable).reversed()
    after = if before.is_empty() and repeat_count == 0 {
      @context(transcript, speaker, range.last, 1, count, first_editable)
    } else {
      List<Text>()
    }

    quoted = Correction {
      was: [Word { speaker, text: surround(before, was[0].text, after) }],
      now: [Word { speaker, text: surround(before, now[0].text, after) }],
      interim,
      is_in_full,
    }

    prove (old self).is_reported(transcript, range, quoted)
    return quoted
  }
}

// Returns the first unbroken run of owed words that had one speaker, and have one now. A run can be
// long if it was only deleted or reassigned, since its note then needn't quote all of it. Nothing
// parts the words that are joined, whether or not they're owed.
fn Corrections.next_passage(
  self,
  transcript: Transcript,
  scope: Scope?,
) -> (WordRange, Correction)? {
  claim if result is none { @owes_nothing_at(scope) }
  claim if result is some((range, correction)) {
    1 <= range.first
      and range.last < transcript.next_number()
      and @is_whole(range)
      and @is_quoted(transcript, range, correction)
      and every number in range.first..=range.last { @is_pending(number) }
      and any number in range.first..=range.last { @needs_note(number) }
  }

  var start = try @first_to_correct()
  if scope is some(Scope { unfinished, has_earlier_words }) {
    if not has_earlier_words { start = unfinished }
    if start > unfinished or not @needs_note(start) { return none }
  }

  var first = start
  while @joined.has(first) {
    invariant first <= start and every number in first + 1..=start { @joined.has(number) }

    first -= 1
  }

  var was = List<Word>(), now = List<Word>(), is_in_full = false
  var last = first - 1, has_same_text = true
  loop {
    invariant last < first or 1 <= first and last < transcript.next_number()
    invariant last >= first - 1 and every done in first..=last { @is_pending(done) }
    invariant text_of(was) == @old_text(transcript, first, last)
    invariant text_of(now) == true_text(transcript, first, last)
    invariant voices_of(was) == @old_voices(transcript, first, last)
    invariant voices_of(now) == true_voices(transcript, first, last)

    number = last + 1
    may_end = number > first and not @joined.has(number)
    if may_end and (not @needs_note(number) or number > (scope?.unfinished else number)) { break }

    told = @old_word(transcript, number)
    word = transcript.word(number)
    if may_end {
      (old_turn, turn) = (was[was.size - 1], now[now.size - 1])
      if told.speaker != old_turn.speaker or word.speaker != turn.speaker { break }
      if transcript.interruption_before(number) is not none { break }

      is_rewritten = if has_same_text { word.text != told.text } else { not word.text.is_empty() }
      if (is_rewritten or @has_moved(number)) and number - first >= max_rewritten_words { break }
      if old_turn.text.size >= max_passage_size { break }

      // If an unfinished word's text has changed, only its note will give the rest. So it can't end
      // a passage that reads as it did, whose note would be shortened or left out.
      if number == scope?.unfinished and word.text != told.text {
        if surround([old_turn.text], told.text, []) == surround([turn.text], word.text, []) {
          break
        }
      }
    }

    add_to_turns(edit was, told)
    add_to_turns(edit now, word)
    has_same_text = has_same_text and word.text == told.text
    is_in_full = is_in_full or @may_lack(number, word.text != told.text, scope)
    last = number
  }

  prove first <= start <= last and @needs_note(start)
  range = WordRange { first, last }
  interim = @interim_texts(transcript, range, was, now)
  (range, Correction { was, now, interim, is_in_full })
}

fn Corrections.first_to_correct(self) -> Int? {
  owed = @owed.first()?.key else return @due.first()?.key
  min(owed, @due.first()?.key else owed)
}

fn Corrections.needs_note(self, number: Int) -> Bool { @owed.has(number) or @due.has(number) }

fn Corrections.recall(edit self, range: WordRange, first_editable: Int) {
  for number in range.first..=range.last {
    if number >= first_editable or @was_skipped(number) { @recalled.add(number) }
  }
}

fn Corrections.forget(edit self, range: WordRange) {
  proved require @is_whole(range)
  claim every number: Int {
    if range.first <= number <= range.last {
      not @is_pending(number)
    } else {
      @agrees_at(old self, number)
    }
  }

  claim @debt() <= (old self).debt()
  claim if any number in range.first..=range.last { (old self).needs_note(number) } {
    @debt() < (old self).debt()
  }

  for number in range.first..range.last + 1 {
    invariant every other: Int {
      if range.first <= other < number {
        not (@owed.has(other) or @due.has(other) or @joined.has(other))
      } else {
        @owed.get(other) == (old @owed).get(other)
          and @due.has(other) == (old @due).has(other)
          and @joined.has(other) == (old @joined).has(other)
          and @earlier.get(other) == (old @earlier).get(other)
      }
    }

    invariant @debt() <= (old self).debt()
    invariant @debt() < (old self).debt()
      or every done in range.first..number { not (old self).needs_note(done) }

    _ = @owed.remove(number)
    _ = @due.remove(number)
    @joined.swap_remove(number)
    _ = @earlier.swap_remove(number)
  }
}

fn has_no_words(turns: [Word]) -> Bool {
  claim if result { text_of(turns) == [] and voices_of(turns) == [] }

  turns is [turn] and turn.text.is_empty()
}

// Only a passage that has no words has a turn with none.
fn add_to_turns(edit turns: List<Word>, word: Word) {
  claim text_of(turns) == with_word(text_of(old turns), word)
  claim voices_of(turns) == voices_of(old turns) + voices_in(word)

  edit turn = turns.last() else return turns.push(word)
  if word.text.is_empty() { return }
  if turn.text.is_empty() or turn.speaker == word.speaker {
    turn.speaker = word.speaker
    add_words(edit turn.text, word.text)
  } else {
    turns.push(word)
  }
}

// Returns the words on one side of `edge`, nearest first, as far as the reader knows them to be
// this speaker's, and no further than a gap.
fn Corrections.context(
  self,
  transcript: Transcript,
  speaker: Speaker,
  edge: Int,
  step: Int,
  count: Int,
  first_editable: Int,
) -> List<Text> {
  var texts = List<Text>()
  for distance in 1..=count {
    number = edge + step * distance
    was_sent = not @was_skipped(number) or @recalled.has(number)
    is_known = 1 <= number < first_editable and was_sent and not @needs_note(number)
    if not is_known or transcript.word(number).speaker != speaker { break }
    if transcript.interruption_before(max(number, number - step)) is not none { break }
    texts.push(transcript.word(number).text)
  }

  texts.filter(text => not text.is_empty())
}

fn surround(before: [Text], text: Str, after: [Text]) -> Text {
  claim result.bytes.contains(text.bytes)

  var phrase = before.join(" ")
  add_words(edit phrase, text)
  add_words(edit phrase, after.join(" "))
  phrase
}

fn add_words(edit phrase: Text, words: Str) {
  if not phrase.is_empty() and not words.is_empty() { phrase.push(' ') }
  phrase.add(words)
}

// Returns whether the reader has passed any of these words without skipping it.
fn Corrections.has_any(self, range: WordRange, next_word: Int) -> Bool {
  var number = range.first
  for gap in @gaps[@gaps.partition_point(each => each.last < range.first)..] {
    if gap.first > min(number, range.last) { break }
    number = gap.last + 1
  }

  number <= range.last and number < next_word
}

fn Corrections.was_skipped(self, number: Int) -> Bool {
  claim result == @skips(number)

  @gaps.get(@gaps.partition_point(gap => gap.last < number)) is some(gap) and gap.first <= number
}

// ## Terms for the claims

pub spec fn Corrections.skips(self, number: Int) -> Bool {
  any gap in @gaps { gap.first <= number <= gap.last }
}

pub spec fn Corrections.skips_only_before(self, number: Int) -> Bool {
  every gap in @gaps { gap.last < number }
}

pub spec fn Corrections.owes(self, number: Int) -> Bool { @owed.has(number) }

pub spec fn Corrections.owes_nothing(self) -> Bool { @debt() == 0 }

spec fn Corrections.debt(self) -> Int { @owed.entries().size + @due.entries().size }

pub spec fn Corrections.owes_nothing_at(self, scope: Scope?) -> Bool {
  if scope is some(known) { not @owes(known.unfinished) } else { @owes_nothing() }
}

// Whether the word has a revision that hasn't been looked at yet.
pub spec fn Corrections.has_news(self, transcript: Transcript, number: Int) -> Bool {
  any index in @seen_count..transcript.revision_count() {
    transcript.find_revision(index)?.number == number
  }
}

// What the reader was last told of a word that they're owed a correction for.
pub spec fn Corrections.told(self, transcript: Transcript, number: Int) -> Word? {
  if not (1 <= number < transcript.next_number()) { return none }
  transcript.find_revision(try @owed.get(number))?.was
}

// Whether a note may have to quote this word.
spec fn Corrections.is_pending(self, number: Int) -> Bool {
  @needs_note(number) or @has_moved(number)
}

spec fn Corrections.agrees_at(self, other: Corrections, number: Int) -> Bool {
  @owed.get(number) == other.owed.get(number)
    and @due.has(number) == other.due.has(number)
    and @earlier.get(number) == other.earlier.get(number)
    and @joined.has(number) == other.joined.has(number)
    and @joined.has(number + 1) == other.joined.has(number + 1)
}

spec fn Corrections.joins(self, move: Move?) -> Bool {
  range = move?.range else return false
  every number in range.first + 1..=range.last { @joined.has(number) }
}

spec fn Corrections.keeps_joins(self, before: Corrections) -> Bool {
  every number in before.joined { @joined.has(number) }
}

// Whether no word has moved into this range or out of it.
spec fn Corrections.is_whole(self, range: WordRange) -> Bool {
  range.first <= range.last and not @joined.has(range.first) and not @joined.has(range.last + 1)
}

// A word as it was before the changes that the reader has yet to be told of.
spec fn Corrections.find_old_word(self, transcript: Transcript, number: Int) -> Word? {
  if not (1 <= number < transcript.next_number()) { return none }
  first = if @has_moved(number) or @due.has(number) { @earlier.get(number) } else { none }
  index = (first else @owed.get(number)) else return transcript.find_word(number)
  transcript.find_revision(index)?.was
}

spec fn Corrections.old_text(self, transcript: Transcript, first: Int, last: Int) -> [u8] {
  decreases last - first + 1

  if last < first { return [] }
  with_word(@old_text(transcript, first, last - 1), @find_old_word(transcript, last))
}

spec fn true_text(transcript: Transcript, first: Int, last: Int) -> [u8] {
  decreases last - first + 1

  if last < first { return [] }
  with_word(true_text(transcript, first, last - 1), transcript.find_word(last))
}

spec fn with_word(text: [u8], word: Word?) -> [u8] {
  added = word?.text else return text
  if text.size == 0 or added.size == 0 { text + added.bytes } else { text + [' '] + added.bytes }
}

spec fn text_of(turns: [Word]) -> [u8] {
  last = turns.last() else return []
  with_word(text_of(turns[..turns.size - 1]), last)
}

// Who said each letter.
spec fn voices_in(word: Word?) -> [Speaker] {
  known = word else return []
  wrap.letters(known.text).map(_ => known.speaker)
}

spec fn voices_of(turns: [Word]) -> [Speaker] {
  last = turns.last() else return []
  voices_of(turns[..turns.size - 1]) + voices_in(last)
}

spec fn Corrections.old_voices(self, transcript: Transcript, first: Int, last: Int) -> [Speaker] {
  decreases last - first + 1

  if last < first { return [] }
  @old_voices(transcript, first, last - 1) + voices_in(@find_old_word(transcript, last))
}

spec fn true_voices(transcript: Transcript, first: Int, last: Int) -> [Speaker] {
  decreases last - first + 1

  if last < first { return [] }
  true_voices(transcript, first, last - 1) + voices_in(transcript.find_word(last))
}

// Whether a correction is just these words, as they were and as they now are, with the speaker of
// each.
spec fn Corrections.is_quoted(
  self,
  transcript: Transcript,
  range: WordRange,
  correction: Correction,
) -> Bool {
  WordRange { first, last } = range
  text_of(correction.was) == @old_text(transcript, first, last)
    and text_of(correction.now) == true_text(transcript, first, last)
    and voices_of(correction.was) == @old_voices(transcript, first, last)
    and voices_of(correction.now) == true_voices(transcript, first, last)
}

// The same, though it may have more of one speaker's words around them.
spec fn Corrections.is_reported(
  self,
  transcript: Transcript,
  range: WordRange,
  correction: Correction,
) -> Bool {
  WordRange { first, last } = range
  @is_quoted(transcript, range, correction)
    or surrounds(
      correction.was,
      @old_text(transcript, first, last),
      @old_voices(transcript, first, last),
    )
      and surrounds(
        correction.now,
        true_text(transcript, first, last),
        true_voices(transcript, first, last),
      )
}

spec fn surrounds(turns: [Word], text: [u8], voices: [Speaker]) -> Bool {
  turns.size == 1
    and turns[0].text.bytes.contains(text)
    and every voice in voices { voice == turns[0].speaker }
}

// Whether these words read just as they did, so there's nothing to report.
spec fn Corrections.is_unchanged(self, transcript: Transcript, range: WordRange) -> Bool {
  WordRange { first, last } = range
  true_text(transcript, first, last) == @old_text(transcript, first, last)
    and true_voices(transcript, first, last) == @old_voices(transcript, first, last)
}

// Whether a word that was owed has been dealt with, given the correction that was returned, if any.
pub spec fn Corrections.is_dealt_with(
  self,
  transcript: Transcript,
  number: Int,
  returned: Correction?,
) -> Bool {
  any range: WordRange {
    range.first <= number <= range.last
      and @is_whole(range)
      and (@is_unchanged(transcript, range)
        or returned is some(correction) and @is_reported(transcript, range, correction))
  }
}
