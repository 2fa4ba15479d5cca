// What a reader's notes need to know of the changes behind them: which numbers a fix has moved
// words among, and what each number held before it first changed. One note covers all the numbers
// of a move, whether the reader has them for good, can have them edited, skipped them or hasn't
// reached them.
import ./transcript { WordRange }

// A deletion or a change of speaker can cover a whole lecture, and every reader has a history. So
// once one has this many numbers, it takes only the changes that it must keep.
const max_size = 2_000

// This limits the text that's compared for each fix, however many moves overlap.
const max_widening = 2_000

// The revision at `index`, which changed the word with this number.
pub data Change { number: Int, index: Int, must_keep: Bool }

pub type ChangeHistory {
  // Each of these numbers shares a note with the one before it.
  pub readonly joined: Set<Int> = Set(),

  // For each number that changed before it had scrolled away, its first revision.
  pub readonly first_revisions: Map<Int, Int> = Map(),
}

pub fn ChangeHistory.new() -> ChangeHistory { ChangeHistory {} }

pub fn ChangeHistory.clear(edit self) {
  @joined.clear()
  @first_revisions.clear()
}

pub fn ChangeHistory.add_changes(edit self, changes: [Change]) {
  for change in changes {
    if change.must_keep or @first_revisions.size < max_size {
      _ = @first_revisions.get_or_insert(change.number, change.index)
    }
  }
}

pub fn ChangeHistory.join(edit self, range: WordRange) {
  claim every number: Int {
    @joined.has(number) == ((old @joined).has(number) or range.first < number <= range.last)
  }

  for number in range.first + 1..range.last + 1 { @joined.add(number) }
}

pub fn ChangeHistory.forget(edit self, number: Int) {
  @joined.swap_remove(number)
  _ = @first_revisions.swap_remove(number)
}

pub fn ChangeHistory.has_moved(self, number: Int) -> Bool {
  @joined.has(number) or @joined.has(number + 1)
}

// Widens a range to take in the numbers that are joined to it.
pub fn ChangeHistory.widened(self, range: WordRange) -> WordRange {
  var first = range.first, last = range.last
  while @joined.has(first) and range.first - first < max_widening { first -= 1 }
  while @joined.has(last + 1) and last - range.last < max_widening { last += 1 }
  WordRange { first, last }
}
