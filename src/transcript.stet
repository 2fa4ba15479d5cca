// What has been said in one lecture, and by whom. All of its readers share this one copy.
part proofs/transcript

import shared_state { Queue, Table, Visitor }
import ./moves { Move }
import ./refusal { Refusal }

const max_words = 200_000  // About twenty hours of speech.
const max_revisions = 200_000
const block_size = 256

// One note may have to quote all of a fix. A command has room for only about this many words.
const max_fix_numbers = 2_000

pub type Speaker = Text where 1 <= it.size <= 100

// A correction can leave a word's text empty, or put several words in it.
pub data Word { speaker: Speaker, text: Text }

// Both ends are included.
pub data WordRange { first: Int, last: Int }

// The command that changed a word. A fix's words belong together, so its whole range is kept.
pub type Cause = fix(WordRange) | deletion | assignment

// Records that a correction changed one word.
pub data Revision { number: Int, was: Word, cause: Cause }

// Why the transcript may lack some of what was said at one place.
pub type Interruption = disconnected | refused

data Entry { word: Word, said_at: MonotonicTime, changed_at: MonotonicTime }

// Words are numbered from 1, and a word's number never changes.
pub type Transcript {
  words: Queue<Entry> = Queue(),
  block_counts: Table<Int, Int> = Table(),  // The words in each block of numbers, to count quickly.
  revisions: Queue<Revision> = Queue(),
  moves: Queue<Move> = Queue(),                       // One for each fix that moved words.
  interruptions: Table<Int, Interruption> = Table(),  // By the number of the word that follows.
  pub readonly has_ended: Bool = false,
}
  // The queues have no holes.
  claim every index: Int {
    (@words.get(index) is not none) == (0 <= index < @words.size())
  }
  claim every index: Int {
    (@revisions.get(index) is not none) == (0 <= index < @revisions.size())
  }

  // The counts that are kept for speed are never out of date.
  claim every block: Int {
    (@block_counts.get(block) else 0) == block_total(@words, block)
  }

  // No word changes unless a revision records what it was, so a reader can't miss the change.
  claim every pub method { records_changes(old self, self) }

pub fn Transcript.new() -> Transcript { Transcript {} }

pub fn Transcript.visit_tables(edit self, edit visitor: Visitor) {
  @words.visit(edit visitor)
  @block_counts.visit(edit visitor)
  @revisions.visit(edit visitor)
  @moves.visit(edit visitor)
  @interruptions.visit(edit visitor)
  proof blocks_after_change(old @words, @words, 0)
}

// ## Reading

pub fn Transcript.next_number(self) -> Int { @words.size() + 1 }

pub fn Transcript.word(self, number: Int) -> read Word {
  require 1 <= number < @next_number()
  claim @find_word(number) == result

  @entry(number).word
}

pub fn Transcript.texts_in(self, range: WordRange) -> List<Text> {
  List.filled_by(range.last - range.first + 1, index => copy @word(range.first + index).text)
}

pub fn Transcript.said_at(self, number: Int) -> MonotonicTime { @entry(number).said_at }

pub fn Transcript.changed_at(self, number: Int) -> MonotonicTime {
  require 1 <= number < @next_number()
  claim @lookup(number)?.changed_at == result

  @entry(number).changed_at
}

pub fn Transcript.revision_count(self) -> Int { @revisions.size() }

pub fn Transcript.revision(self, index: Int) -> read Revision {
  require 0 <= index < @revision_count()
  claim @find_revision(index) == result

  @revisions.get(index) else panic("no revision has that index")
}

pub fn Transcript.move_count(self) -> Int { @moves.size() }

pub fn Transcript.move(self, index: Int) -> read Move {
  claim @find_move(index) == result

  @moves.get(index) else panic("no move has that index")
}

// Counts the words that a reader would see, from number `first` up to but not including `end`.
pub fn Transcript.count_words(self, first: Int, end: Int) -> Int {
  claim result == @words_between(first, end)

  var count = 0, number = first
  while number < end {
    invariant first <= number <= max(first, end) and count == total(@words, first, number)

    if number % block_size == 0 and end - number >= block_size {
      count += @block_counts.at(number / block_size)
      number += block_size
    } else {
      count += @words_at(number)
      number += 1
    }
  }

  count
}

fn Transcript.words_at(self, number: Int) -> Int {
  require 1 <= number < @next_number()
  claim result == total(@words, number, number + 1) and result == size_at(@words, number)

  words_in(@word(number).text)
}

fn words_in(text: Str) -> Int {
  claim result == text.word_list().size

  text.words().count()
}

// Returns the first number, from `first` on, that has any words.
pub fn Transcript.first_undeleted(self, first: Int) -> Int? {
  claim @words_between(first, result else @next_number()) == 0
  claim if result is some(number) { number >= first and @words_between(number, number + 1) > 0 }

  var number = first
  while number < @next_number() {
    invariant first <= number and total(@words, first, number) == 0

    proof totals_add_up(@words, first, number, number + block_size)
    if @words_at(number) > 0 { return number }
    is_empty_block = number % block_size == 0 and @block_counts.at(number / block_size) == 0
    number += if is_empty_block { block_size } else { 1 }
  }

  none
}

// Returns the number of the first word said after `time`, or else of the word to come.
pub fn Transcript.first_after(self, time: MonotonicTime) -> Int {
  claim 1 <= result <= @next_number()
  claim result == 1 or @said_at(result - 1) <= time
  claim result == @next_number() or @said_at(result) > time

  var low = 1, high = @next_number()
  while low < high {
    middle = low + (high - low) / 2
    if @said_at(middle) > time { high = middle } else { low = middle + 1 }
  }

  low
}

pub fn Transcript.interruption_before(self, number: Int) -> Interruption? {
  @interruptions.get(number)
}

fn Transcript.entry(self, number: Int) -> read Entry {
  @words.get(number - 1) else panic("no word has that number")
}

// ## Writing

// Returns the number of the first new word.
pub fn Transcript.say(edit self, speaker: Speaker, texts: [Text], now: MonotonicTime) -> Int {
  claim fails == ((old self).words.size() + texts.size > max_words)

  // The words go at the end, in order and as this speaker's. The earlier ones are left alone.
  claim if succeeds {
    result == (old self).next_number()
      and @next_number() == result + texts.size
      and every index, text in texts {
        @lookup(result + index)
          == Entry { word: Word { speaker, text }, said_at: now, changed_at: now }
      }
  }

  claim every number in 1..(old self).next_number() { @lookup(number) == (old self).lookup(number) }

  if @words.size() + texts.size > max_words { fail Refusal.full }
  first = @next_number()
  for index, text in texts {
    invariant @next_number() == first + index
    invariant every done in 0..index {
      @lookup(first + done)
        == Entry { word: Word { speaker, text: texts[done] }, said_at: now, changed_at: now }
    }

    @append(Entry { word: Word { speaker, text }, said_at: now, changed_at: now })
  }

  first
}

fn Transcript.append(edit self, take entry: Entry) {
  claim @words.size() == (old @words).size() + 1 and @lookup(@words.size()) == old entry
  claim every number in 1..@words.size() { @lookup(number) == (old self).lookup(number) }

  number = @next_number()
  @block_counts.get_or_insert(number / block_size, 0) += words_in(entry.word.text)
  @words.push_back(entry)
  proof blocks_after_change(old @words, @words, number)
}

// Gives each number in the range one of the new words. The last takes any that are left over, and
// if there are too few, the remaining numbers are emptied.
pub fn Transcript.fix(edit self, range: WordRange, texts: [Text], now: MonotonicTime) {
  require not texts.is_empty()

  // A fix changes the text in its range, and nobody's words become someone else's.
  claim if succeeds {
    every number in range.first..=range.last {
      became((old self).lookup(number), @lookup(number), none, share_of(texts, range, number), now)
    }
  }

  claim every number: Int {
    succeeds and range.first <= number <= range.last or @lookup(number) == (old self).lookup(number)
  }

  claim succeeds
    == ((old self).can_revise(range)
      and range.last - range.first + 1 <= 2_000
      and (old self).has_one_speaker(range))

  if range.last - range.first >= max_fix_numbers { fail Refusal.bad_range }
  @check_range(range)
  speaker = @only_speaker(range)
  old_texts = @texts_in(range)
  for number in range.first..range.last + 1 {
    invariant records_changes(old self, self)
    invariant every other: Int {
      range.first <= other < number or @lookup(other) == (old self).lookup(other)
    }

    invariant every done in range.first..number {
      became((old self).lookup(done), @lookup(done), none, share_of(texts, range, done), now)
    }

    rest = texts[min(number - range.first, texts.size)..]
    share = if number == range.last { rest } else { rest.first_items(1) }
    prove share.join(" ").bytes == share_of(texts, range, number)
    prove @lookup(number) == (old self).lookup(number) and @lookup(number)?.word.speaker == speaker
    @revise(number, Word { speaker, text: share.join(" ") }, :fix(range), now)
    prove became(
      (old self).lookup(number),
      @lookup(number),
      none,
      share_of(texts, range, number),
      now,
    )
  }

  if moves.find(range.first, old_texts, @texts_in(range)) is some(move) { @moves.push_back(move) }
}

spec fn share_of(texts: [Text], range: WordRange, number: Int) -> [u8] {
  index = number - range.first
  if not (0 <= index < texts.size) { return [] }
  if number < range.last { texts[index].bytes } else { texts[index..].join(" ") }
}

pub fn Transcript.delete(edit self, range: WordRange, now: MonotonicTime) {
  // The numbers in the range are emptied, and nothing else changes.
  claim if succeeds {
    every number in range.first..=range.last {
      became((old self).lookup(number), @lookup(number), none, "".bytes, now)
    }
  }

  claim every number: Int {
    succeeds and range.first <= number <= range.last or @lookup(number) == (old self).lookup(number)
  }

  claim succeeds == ((old self).can_revise(range) and (old self).has_one_speaker(range))

  @check_range(range)
  speaker = @only_speaker(range)
  for number in range.first..range.last + 1 {
    invariant records_changes(old self, self)
    invariant every other: Int {
      range.first <= other < number or @lookup(other) == (old self).lookup(other)
    }

    // Each number so far is empty, and still has its speaker.
    invariant every done in range.first..number {
      became((old self).lookup(done), @lookup(done), none, "".bytes, now)
    }

    prove @lookup(number) == (old self).lookup(number) and @lookup(number)?.word.speaker == speaker
    spec before = self
    @revise(number, Word { speaker, text: "" }, :deletion, now)
    proof one_more_change(old self, before, self, number)
  }
}

pub fn Transcript.assign(edit self, range: WordRange, speaker: Speaker, now: MonotonicTime) {
  // The words in the range become this speaker's, and nothing else changes.
  claim if succeeds {
    every number in range.first..=range.last {
      became((old self).lookup(number), @lookup(number), speaker, none, now)
    }
  }

  claim every number: Int {
    succeeds and range.first <= number <= range.last or @lookup(number) == (old self).lookup(number)
  }

  claim succeeds == (old self).can_revise(range)

  @check_range(range)
  for number in range.first..range.last + 1 {
    invariant records_changes(old self, self)
    invariant every other: Int {
      range.first <= other < number or @lookup(other) == (old self).lookup(other)
    }

    invariant every done in range.first..number {
      became((old self).lookup(done), @lookup(done), speaker, none, now)
    }

    @revise(number, Word { speaker, text: @word(number).text }, :assignment, now)
  }
}

spec fn Transcript.can_revise(self, range: WordRange) -> Bool {
  1 <= range.first <= range.last <= @words.size()
    and @revisions.size() + range.last - range.first < max_revisions
}

spec fn Transcript.has_one_speaker(self, range: WordRange) -> Bool {
  every number in range.first..=range.last {
    @find_word(number)?.speaker == @find_word(range.first)?.speaker
  }
}

fn Transcript.check_range(self, range: WordRange) {
  if not (1 <= range.first <= range.last < @next_number()) { fail Refusal.bad_range }
  size = range.last - range.first + 1
  if @revisions.size() + size > max_revisions { fail Refusal.full }
}

// Across a change of speaker, we could only guess who said each word that's put there.
fn Transcript.only_speaker(self, range: WordRange) -> Speaker {
  require 1 <= range.first <= range.last < @next_number()
  claim succeeds == @has_one_speaker(range)
  claim if succeeds {
    every number in range.first..=range.last { @lookup(number)?.word.speaker == result }
  }

  speaker = copy @word(range.first).speaker
  for number in range.first..=range.last {
    if @word(number).speaker != speaker { fail Refusal.mixed_speakers }
  }

  speaker
}

fn Transcript.revise(edit self, number: Int, take word: Word, cause: Cause, now: MonotonicTime) {
  proved require 1 <= number <= @words.size()
  claim became(
    (old self).lookup(number),
    @lookup(number),
    (old word).speaker,
    (old word).text.bytes,
    now,
  )
  claim every other: Int {
    other == number or @lookup(other) == (old self).lookup(other)
  }

  claim @words.size() == (old @words).size()
  claim every index in 0..(old @revisions).size() {
    @revisions.get(index) == (old @revisions).get(index)
  }

  claim if (old self).word(number) == old word {
    @revisions.size() == (old @revisions).size()
  } else {
    @revisions.size() == (old @revisions).size() + 1
      and @revisions.get((old @revisions).size())
        == Revision { number, was: (old self).word(number), cause }
  }

  edit entry = @words.get_to_edit(number - 1) else panic("no word has that number")
  if entry.word == word { return }
  @block_counts.at_to_edit(number / block_size) += words_in(word.text) - words_in(entry.word.text)
  entry.changed_at = now
  @revisions.push_back(Revision { number, was: replace(edit entry.word, word), cause })
  proof blocks_after_change(old @words, @words, number)
}

// Records that words may be missing before the next one. A disconnection accounts for any that are
// refused at the same place.
pub fn Transcript.interrupt(edit self, cause: Interruption) {
  number = @next_number()
  if cause is :disconnected or not @interruptions.has(number) { @interruptions.put(number, cause) }
}

pub fn Transcript.end(edit self) { @has_ended = true }

// ## Terms for the claims

// The word with this number, and its times.
spec fn Transcript.lookup(self, number: Int) -> Entry? {
  if 1 <= number <= @words.size() { @words.get(number - 1) } else { none }
}

// These are `word`, `revision` and `move` for claims, which need an answer for any number.
pub spec fn Transcript.find_word(self, number: Int) -> Word? { @lookup(number)?.word }

pub spec fn Transcript.find_revision(self, index: Int) -> Revision? {
  if 0 <= index < @revisions.size() { @revisions.get(index) } else { none }
}

pub spec fn Transcript.find_move(self, index: Int) -> Move? { @moves.get(index) }

// Whether the word has stood unchanged for this long by `time`.
pub spec fn Transcript.has_stood(
  self,
  number: Int,
  duration: Duration,
  time: MonotonicTime,
) -> Bool {
  @lookup(number) is some(entry) and entry.changed_at + duration <= time
}

// Whether every word was last changed by this time.
pub spec fn Transcript.is_as_of(self, time: MonotonicTime) -> Bool {
  every number in 1..@next_number() { @has_stood(number, 0s, time) }
}

// How many words a reader would see for the numbers from `first` up to but not including `end`.
pub spec fn Transcript.words_between(self, first: Int, end: Int) -> Int {
  total(@words, first, end)
}

spec fn block_total(words: Queue<Entry>, block: Int) -> Int {
  total(words, block * block_size, (block + 1) * block_size)
}

spec fn total(words: Queue<Entry>, first: Int, end: Int) -> Int {
  decreases end - first
  claim result >= 0

  if end <= first { 0 } else { total(words, first, end - 1) + size_at(words, end - 1) }
}

spec fn size_at(words: Queue<Entry>, number: Int) -> Int {
  claim result >= 0

  if 1 <= number <= words.size() and words.get(number - 1) is some(entry) {
    entry.word.text.word_list().size
  } else {
    0
  }
}

// Revisions are only ever added, and one has been added for each word that has changed.
pub spec fn records_changes(before: Transcript, after: Transcript) -> Bool {
  seen = before.revisions.size()
  after.words.size() >= before.words.size()
    and (after.has_ended or not before.has_ended)
    and after.revisions.size() >= seen
    and every index in 0..seen { after.revisions.get(index) == before.revisions.get(index) }
    and every number in 1..=before.words.size() {
      after.lookup(number) == before.lookup(number) or any index in seen..after.revisions.size() {
        after.revisions.get(index) is some(revision)
          and revision.number == number
          and before.lookup(number)?.word == revision.was
      }
    }
}

// Whether a word now has this speaker and this text, where none stands for what it had before. If
// that's a change, its time to settle has to start again.
spec fn became(
  before: Entry?,
  after: Entry?,
  speaker: Speaker?,
  text: [u8]?,
  now: MonotonicTime,
) -> Bool {
  was = before else return false
  entry = after else return false
  entry.word.speaker == (speaker else was.word.speaker)
    and entry.word.text.bytes == (text else was.word.text.bytes)
    and entry.said_at == was.said_at
    and entry.changed_at == if entry.word == was.word { was.changed_at } else { now }
}
