// The words that a reader has skipped, and that no recap has passed yet.
part of corrections

pub fn Corrections.add_gap(edit self, gap: WordRange) {
  proved require gap.first <= gap.last and @skips_only_before(gap.first)
  claim @gaps == old @gaps + [gap]
  claim every number: Int {
    @skips(number) == ((old self).skips(number) or gap.first <= number <= gap.last)
  }

  @gaps.push(gap)
}

// Takes the words from `first` up to `end` off the start of their gap, once a recap has passed
// them.
pub fn Corrections.shrink_gap(edit self, first: Int, end: Int) {
  // Each of these words was in a gap and now isn't, and the others are where they were.
  claim every number in first..end { (old self).skips(number) }
  claim every number: Int {
    @skips(number) == ((old self).skips(number) and not (first <= number < end))
  }

  claim every number: Int {
    not (old self).skips_only_before(number) or @skips_only_before(number)
  }

  if first == end { return }
  index = @gaps.partition_point(gap => gap.last < first)
  gap = @gaps[index]
  if not (gap.first == first and first < end <= gap.last + 1) {
    panic("a recap stays within its gap")
  }

  if end <= gap.last { @gaps[index].first = end } else { _ = @gaps.remove(index) }
}

// Returns whether the reader has passed any of these words without skipping it.
fn Corrections.has_read_any(self, range: WordRange, next_word: Int) -> Bool {
  var number = range.first
  for gap in @gaps[@gaps.partition_point(each => each.last < range.first)..] {
    if gap.first > min(number, range.last) { break }
    number = gap.last + 1
  }

  number <= range.last and number < next_word
}

fn Corrections.was_skipped(self, number: Int) -> Bool {
  claim result == @skips(number)

  @gaps.get(@gaps.partition_point(gap => gap.last < number)) is some(gap) and gap.first <= number
}

fn Corrections.has_skipped_any(self, range: WordRange) -> Bool {
  @gaps.get(@gaps.partition_point(gap => gap.last < range.first)) is some(gap)
    and gap.first <= range.last
}

// ## Terms for the claims

pub spec fn Corrections.skips(self, number: Int) -> Bool {
  any gap in @gaps { gap.first <= number <= gap.last }
}

pub spec fn Corrections.skips_only_before(self, number: Int) -> Bool {
  every gap in @gaps { gap.last < number }
}
