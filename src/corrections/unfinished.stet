// What happens when a word changes while the reader is partway through it, in speech or in a recap.
// Its correction goes ahead of the rest of it, after those to earlier words.
part of corrections

// What a note may correct if it comes partway through a word: that one, and perhaps earlier ones.
pub data Scope { unfinished: Int, has_earlier_words: Bool }

// What becomes of the part of the word that hasn't been sent.
pub type Rest =
  | waits          // The note is about earlier words, and the word's own is still to come.
  | kept(Speaker)  // Only its speaker has changed.
  | dropped        // Its text has changed, and the note gives all of that.

// A note that comes partway through a word.
pub data Break { correction: Correction, rest: Rest, comes_again: Bool }

// Returns the note that has to come before any more of this word, if there is one.
//
// A longer word can push a note off the display, and then this one has to pass it. The last word on
// a passage has to be the newest. So this note then leaves earlier words alone, and if it may still
// overlap the older one, it comes again after that.
pub fn Corrections.take_break(
  edit self,
  transcript: Transcript,
  number: Int,
  first_editable: Int,
  passes_a_note: Bool = false,
) -> Break? {
  claim every other: Int {
    if (old self).is_outdated(other) and not @is_outdated(other) {
      (old self).is_dealt_with(transcript, other, result?.correction)
    }
  }

  claim if result is none { not @is_outdated(number) }
  claim if result is some(found) {
    (old self).is_outdated(number) and (found.rest is :waits) == @is_outdated(number)
  }

  claim if result is some(found)
      and (old self).told(transcript, number) is some(was)
      and transcript.find_word(number) is some(current) {
    match found.rest {
      :waits => true
      :kept(speaker) => was.text == current.text and speaker == current.speaker
      :dropped => was.text != current.text
    }
  }

  told = try @outdated_word(transcript, number)
  comes_again = passes_a_note and (@history.has_moved(number) or @quoted.has(number))
  scope = Scope { unfinished: number, has_earlier_words: not passes_a_note }
  correction = try @take_next(transcript, first_editable, scope)
  if @outdated_by(number) is not none { return Break { correction, rest: :waits, comes_again } }

  word = transcript.word(number)
  rest: Rest = if word.text == told.text { :kept(word.speaker) } else { :dropped }
  Break { correction, rest, comes_again }
}
