// A lemma about the passages that a reader is owed.
part of corrections

proof fn same_told_text(
  a: Corrections,
  b: Corrections,
  transcript: Transcript,
  first: Int,
  last: Int,
) {
  require every number in first..=last { a.told(transcript, number) == b.told(transcript, number) }
  claim a.told_text(transcript, first, last) == b.told_text(transcript, first, last)
  decreases last - first + 1

  if first <= last { same_told_text(a, b, transcript, first, last - 1) }
}
