// Works out what the transcript's revisions mean for one reader.
//
// `catch_up` looks at each revision once. If an edit in place or the speech to come will put its
// word right, that's all. Otherwise the word is owed a note, and stays so until `take_next` makes
// one.
part corrections/gaps
part corrections/ranges
part corrections/quoting
part corrections/neighbors
part corrections/unfinished
part proofs/corrections

import sorted { SortedMap }
import ./change_history { Change, ChangeHistory }
import ./moves { Move }
import ./transcript { Revision, Speaker, Transcript, Word, WordRange }
import ./wrap

// A passage as the reader was given it, and as it should have been. Each has a turn for each change
// of speaker, which only a passage whose words have moved can hold.
pub data Correction {
  was: List<Word>,
  now: List<Word>,
  interim: List<Text> = [],  // Other wrong words that the reader was shown there meanwhile.
  is_in_full: Bool = false,  // Whether the new text has to be given, even if it reads as it did.
}

// Where a word is, for one reader.
type Standing = unread | editable | scrolled_away | skipped

// Why a word is owed a note. It can be for both reasons.
data Debt {
  // It changed when the reader had it for good. This revision holds what they were last told of it.
  outdated_by: Int? = none,

  // It has changed since a note quoted it, or it starts a move that reaches into a gap. So it needs
  // a note even if it's unread or can be edited.
  is_beyond_editing: Bool = false,
}

pub type Corrections {
  pub readonly seen_count: Int,  // How many of the transcript's revisions have been looked at.
  seen_moves: Int,  // The same, for its moves.
  pub readonly gaps: List<WordRange> = [],  // What was skipped and not yet recapped, in order.

  // The words that notes quote, though they were skipped, unread or still editable. A note can't be
  // edited, so it takes another to correct them. The other skipped words need no correcting.
  quoted: Set<Int> = Set(),

  owed: SortedMap<Int, Debt> = SortedMap(),  // Every word that needs a note.
  history: ChangeHistory = ChangeHistory(),  // It's used only while something is owed.
}
  claim @owed.is_valid() and @seen_count >= 0
  claim every j, gap in @gaps {
    gap.first <= gap.last and every i in 0..j { @gaps[i].last < gap.first }
  }

pub fn Corrections.new(transcript: Transcript) -> Corrections {
  Corrections { seen_count: transcript.revision_count(), seen_moves: transcript.move_count() }
}

// Looks at the new revisions, and returns the words to change on the reader's page, which has those
// from `first_editable` up to `next_word`. Earlier words are left for `take_next`, and later ones
// will be right by the time that they're laid out.
pub fn Corrections.catch_up(
  edit self,
  transcript: Transcript,
  first_editable: Int,
  next_word: Int,
) -> Map<Int, Word> {
  // No revision of a word that the reader has is overlooked.
  claim every index in old @seen_count..transcript.revision_count() {
    number = transcript.revision(index).number
    if number < next_word and not @skips(number) {
      if number >= first_editable { result.has(number) } else { @is_outdated(number) }
    }
  }

  claim every number, word in result {
    first_editable <= number < next_word
      and not @skips(number)
      and word == transcript.find_word(number)
  }

  claim @seen_count == transcript.revision_count()

  // While anything is owed, the words of each move are kept together for one note.
  claim @seen_moves == transcript.move_count()
  claim @owes_nothing() or every index in old @seen_moves..transcript.move_count() {
    @joins(transcript.find_move(index))
  }

  claim (old self).owes_nothing() or @keeps_joins(old self)

  // A word that's outdated stays so, with what the reader was last told of it.
  claim every number: Int {
    if (old self).is_outdated(number) { @outdated_by(number) == (old self).outdated_by(number) }
  }

  claim every number: Int {
    if not (old self).is_outdated(number) and @outdated_by(number) is some(index) {
      old @seen_count <= index
        and transcript.find_revision(index)?.number == number
        and (@skips(number) or every earlier in old @seen_count..index {
          transcript.find_revision(earlier)?.number != number
        })
    }
  }

  if not @owes_any() { @history.clear() }

  // An edit in place can't show a word that has moved into a gap.
  for index in @seen_moves..transcript.move_count() {
    invariant every number: Int { @outdated_by(number) == (old self).outdated_by(number) }

    range = transcript.move(index).range
    if @has_skipped_any(range) and @has_read_any(range, next_word) {
      @mark_beyond_editing(range.first)
    }
  }

  var edits = Map<Int, Word>(), changes = List<Change>(), fixes = List<WordRange>()
  for index in @seen_count..transcript.revision_count() {
    invariant every done in @seen_count..index {
      changed = transcript.find_revision(done)?.number else next_word
      if changed < next_word and not @skips(changed) {
        if changed >= first_editable { edits.has(changed) } else { @is_outdated(changed) }
      }
    }

    invariant every other: Int {
      if (old self).is_outdated(other) { @outdated_by(other) == (old self).outdated_by(other) }
    }

    invariant every other: Int {
      if not (old self).is_outdated(other) and @outdated_by(other) is some(since) {
        @seen_count <= since
          and transcript.find_revision(since)?.number == other
          and (@skips(other) or every earlier in @seen_count..since {
            transcript.find_revision(earlier)?.number != other
          })
      }
    }

    Revision { number, cause, .. } = transcript.revision(index)
    if cause is :fix(range) and fixes.last() != range { fixes.push(range) }

    match @standing(number, first_editable, next_word) {
      :unread => if @quoted.has(number) { @mark_beyond_editing(number) }
      :editable => {
        edits[number] = transcript.word(number)
        if @quoted.has(number) { @mark_beyond_editing(number) }
      }
      :scrolled_away => {
        @mark_outdated(number, index)
        continue
      }
      :skipped => {
        // A fix of words that the reader has is given whole, though they skipped the rest.
        if cause is :fix(range) and @has_read_any(range, next_word) { @quoted.add(number) }
        if @quoted.has(number) { @mark_outdated(number, index) }
      }
    }

    // A note may yet have to quote what this word was, if it's owed one or a move takes it in.
    debt = @owed.get(number)
    if debt?.outdated_by is none {
      changes.push(Change { number, index, must_keep: cause is :fix(_) or debt is not none })
    }
  }

  // Most changes need no note, and then they need no history.
  if @owes_any() {
    @history.add_changes(changes)
    @join_moves(transcript, Set.of(fixes))
  }

  @seen_count = transcript.revision_count()
  @seen_moves = transcript.move_count()
  edits
}

fn Corrections.standing(self, number: Int, first_editable: Int, next_word: Int) -> Standing {
  if number >= next_word { return :unread }
  if @was_skipped(number) { return :skipped }
  if number >= first_editable { :editable } else { :scrolled_away }
}

fn Corrections.mark_outdated(edit self, number: Int, index: Int) {
  claim @outdated_by(number) == ((old self).outdated_by(number) else index)
  claim every other: Int {
    other == number or @outdated_by(other) == (old self).outdated_by(other)
  }

  edit debt = @owed.get_or_insert(number, Debt {})
  if debt.outdated_by is none { debt.outdated_by = index }
}

fn Corrections.mark_beyond_editing(edit self, number: Int) {
  claim every other: Int { @outdated_by(other) == (old self).outdated_by(other) }

  @owed.get_or_insert(number, Debt {}).is_beyond_editing = true
}

// Joins the numbers of each new move, so that they share a note.
fn Corrections.join_moves(edit self, transcript: Transcript, fixes: Set<WordRange>) {
  claim @keeps_joins(old self)
  claim every index in @seen_moves..transcript.move_count() { @joins(transcript.find_move(index)) }

  for index in @seen_moves..transcript.move_count() { @history.join(transcript.move(index).range) }

  // For this reader, a fix also moves a word that it puts back under another number, if they
  // haven't yet been told that it was taken out.
  for fix in fixes {
    range = @history.widened(fix)
    old_texts = List.filled_by(range.last - range.first + 1, offset => {
      copy @first_version(transcript, range.first + offset).text
    })

    if moves.find(range.first, old_texts, transcript.texts_in(range)) is some(move) {
      @history.join(move.range)
    }
  }
}

// Returns a word as it was before any of the changes that the reader has yet to be told of.
fn Corrections.first_version(self, transcript: Transcript, number: Int) -> read Word {
  transcript.revision(
    @history.first_revisions.get(number)
      else @outdated_by(number)
      else return transcript.word(number)
  ).was
}

// Returns the number after the last that has a word from the reader's page, once the new revisions
// have been made. That's `next_word` unless a fix has pushed some past it.
pub fn Corrections.pushed_end(
  self,
  transcript: Transcript,
  first_editable: Int,
  next_word: Int,
) -> Int {
  var end = next_word
  for index in @seen_moves..transcript.move_count() {
    Move { range, reach } = transcript.move(index)
    for number in max(range.first, first_editable)..min(range.last + 1, end) {
      if not @was_skipped(number) { end = max(end, reach[number - range.first] + 1) }
    }
  }

  end
}

pub fn Corrections.owes_any(self) -> Bool {
  claim result == not @owes_nothing()

  not @owed.is_empty()
}

fn Corrections.owes(self, number: Int) -> Bool { @owed.has(number) }

fn Corrections.outdated_by(self, number: Int) -> Int? { try @owed.get(number)?.outdated_by }

// Returns what the reader was last told of a word, if it's outdated.
pub fn Corrections.outdated_word(self, transcript: Transcript, number: Int) -> Word? {
  claim (result is not none) == @is_outdated(number)
  claim if 1 <= number < transcript.next_number() { result == @told(transcript, number) }

  transcript.revision(try @outdated_by(number)).was
}

// Returns the earliest correction that the reader is owed, within `scope` if there is one. It's
// worded only now, so a word that was corrected twice needs one note, and one that was changed back
// needs none.
pub fn Corrections.take_next(
  edit self,
  transcript: Transcript,
  first_editable: Int,
  scope: Scope? = none,
) -> Correction? {
  // A word stays owed until a correction reports it, unless it reads as it did.
  claim every number: Int {
    if (old self).is_outdated(number) and not @is_outdated(number) {
      (old self).is_dealt_with(transcript, number, result)
    }
  }

  // Each call gets nearer to owing nothing.
  claim if result is none {
    @owes_nothing_at(scope)
  } else {
    @owed_count() < (old self).owed_count()
  }

  loop {
    invariant @owed_count() <= (old self).owed_count()
    invariant every number: Int { not @is_pending(number) or @agrees_at(old self, number) }
    invariant every number: Int {
      if (old self).is_outdated(number) and not @is_outdated(number) {
        (old self).is_dealt_with(transcript, number, none)
      }
    }

    range = try @next_range(transcript, scope)
    correction = @correction_for(transcript, range, first_editable, scope)
    proof same_old_words(old self, self, transcript, range.first, range.last)
    prove (old self).is_whole(range) and (old self).accounts_for(transcript, range, correction)
    @forget(range)
    if correction is none { continue }

    @mark_quoted(range, first_editable)
    return correction
  }
}

fn Corrections.mark_quoted(edit self, range: WordRange, first_editable: Int) {
  for number in range.first..=range.last {
    if number >= first_editable or @was_skipped(number) { @quoted.add(number) }
  }
}

fn Corrections.forget(edit self, range: WordRange) {
  proved require @is_whole(range)
  claim every number: Int {
    if range.first <= number <= range.last {
      not @is_pending(number)
    } else {
      @agrees_at(old self, number)
    }
  }

  claim @owed_count() <= (old self).owed_count()
  claim if any number in range.first..=range.last { (old self).owes(number) } {
    @owed_count() < (old self).owed_count()
  }

  for number in range.first..range.last + 1 {
    invariant every other: Int {
      if range.first <= other < number {
        not (@owed.has(other) or @history.joined.has(other))
      } else {
        @owed.get(other) == (old @owed).get(other)
          and @history.joined.has(other) == (old @history.joined).has(other)
          and @history.first_revisions.get(other) == (old @history.first_revisions).get(other)
      }
    }

    invariant @owed_count() <= (old self).owed_count()
    invariant @owed_count() < (old self).owed_count()
      or every done in range.first..number { not (old self).owes(done) }

    _ = @owed.remove(number)
    @history.forget(number)
  }
}

// ## Terms for the claims

pub spec fn Corrections.is_outdated(self, number: Int) -> Bool {
  @owed.get(number) is some(debt) and debt.outdated_by is not none
}

pub spec fn Corrections.owes_nothing(self) -> Bool { @owed_count() == 0 }

spec fn Corrections.owed_count(self) -> Int { @owed.entries().size }

pub spec fn Corrections.owes_nothing_at(self, scope: Scope?) -> Bool {
  if scope is some(known) { not @is_outdated(known.unfinished) } else { @owes_nothing() }
}

// Whether the word has a revision that hasn't been looked at yet.
pub spec fn Corrections.has_news(self, transcript: Transcript, number: Int) -> Bool {
  any index in @seen_count..transcript.revision_count() {
    transcript.find_revision(index)?.number == number
  }
}

// What the reader was last told of a word that's outdated.
pub spec fn Corrections.told(self, transcript: Transcript, number: Int) -> Word? {
  if not (1 <= number < transcript.next_number()) { return none }
  transcript.find_revision(try @owed.get(number)?.outdated_by)?.was
}

// Whether a note may have to quote this word.
spec fn Corrections.is_pending(self, number: Int) -> Bool {
  @owed.has(number) or @is_in_move(number)
}

spec fn Corrections.is_in_move(self, number: Int) -> Bool {
  @history.joined.has(number) or @history.joined.has(number + 1)
}

spec fn Corrections.agrees_at(self, other: Corrections, number: Int) -> Bool {
  @owed.get(number) == other.owed.get(number)
    and @history.first_revisions.get(number) == other.history.first_revisions.get(number)
    and @history.joined.has(number) == other.history.joined.has(number)
    and @history.joined.has(number + 1) == other.history.joined.has(number + 1)
}

spec fn Corrections.joins(self, move: Move?) -> Bool {
  range = move?.range else return false
  every number in range.first + 1..=range.last { @history.joined.has(number) }
}

spec fn Corrections.keeps_joins(self, before: Corrections) -> Bool {
  every number in before.history.joined { @history.joined.has(number) }
}

// Whether no word has moved into this range or out of it.
spec fn Corrections.is_whole(self, range: WordRange) -> Bool {
  range.first <= range.last
    and not @history.joined.has(range.first)
    and not @history.joined.has(range.last + 1)
}

// Whether a word that was owed has been dealt with, given the correction that was returned, if any.
pub spec fn Corrections.is_dealt_with(
  self,
  transcript: Transcript,
  number: Int,
  returned: Correction?,
) -> Bool {
  any range: WordRange {
    range.first <= number <= range.last
      and @is_whole(range)
      and @accounts_for(transcript, range, returned)
  }
}
