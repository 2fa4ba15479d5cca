// Lemmas about counting words and recording changes.
part of transcript

proof fn totals_add_up(words: Queue<Entry>, first: Int, middle: Int, end: Int) {
  require first <= middle <= end
  claim total(words, first, end) == total(words, first, middle) + total(words, middle, end)
  decreases end - middle

  if middle < end { totals_add_up(words, first, middle, end - 1) }
}

proof fn total_after_change(
  before: Queue<Entry>,
  after: Queue<Entry>,
  number: Int,
  first: Int,
  end: Int,
) {
  require every other in first..end {
    other == number or size_at(after, other) == size_at(before, other)
  }

  claim total(after, first, end)
    == total(before, first, end)
      + if first <= number < end { size_at(after, number) - size_at(before, number) } else { 0 }
  decreases end - first

  if first < end { total_after_change(before, after, number, first, end - 1) }
}

proof fn blocks_after_change(before: Queue<Entry>, after: Queue<Entry>, number: Int) {
  require every other: Int {
    other == number or size_at(after, other) == size_at(before, other)
  }

  claim every block: Int {
    block_total(after, block)
      == block_total(before, block)
        + if block == number.floor_div(block_size) {
          size_at(after, number) - size_at(before, number)
        } else {
          0
        }
  } by {
    total_after_change(before, after, number, block * block_size, (block + 1) * block_size)
  }
}

proof fn one_more_change(start: Transcript, before: Transcript, after: Transcript, number: Int) {
  require records_changes(start, before) and records_changes(before, after)
  require before.lookup(number) == start.lookup(number)
  require every other: Int {
    other == number or after.lookup(other) == before.lookup(other)
  }

  claim records_changes(start, after)
}
