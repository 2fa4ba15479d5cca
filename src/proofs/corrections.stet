// A lemma about the passages that a reader is owed.
part of corrections

proof fn same_old_words(
  a: Corrections,
  b: Corrections,
  transcript: Transcript,
  first: Int,
  last: Int,
) {
  require 1 <= first and last < transcript.next_number()
  require every number in first..=last { b.agrees_at(a, number) }
  claim a.old_text(transcript, first, last) == b.old_text(transcript, first, last)
  claim a.old_voices(transcript, first, last) == b.old_voices(transcript, first, last)
  decreases last - first + 1

  if first < last { same_old_words(a, b, transcript, first, last - 1) }
}
