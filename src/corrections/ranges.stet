// Chooses the numbers that the next note is about.
part of corrections

// Returns the first unbroken run of owed words that had one speaker, and have one now. A run can be
// long if it was only deleted or reassigned, since its note then needn't quote all of it. Nothing
// parts the words that are joined, whether or not they're owed.
fn Corrections.next_passage(
  self,
  transcript: Transcript,
  scope: Scope?,
) -> (WordRange, Correction)? {
  claim if result is none { @owes_nothing_at(scope) }
  claim if result is some((range, correction)) {
    1 <= range.first
      and range.last < transcript.next_number()
      and @is_whole(range)
      and @is_quoted(transcript, range, correction)
      and every number in range.first..=range.last { @is_pending(number) }
      and any number in range.first..=range.last { @owes(number) }
  }

  var start = try @owed.first()?.key
  if scope is some(Scope { unfinished, has_earlier_words }) {
    if not has_earlier_words { start = unfinished }
    if start > unfinished or not @owes(start) { return none }
  }

  var first = start
  while @history.joined.has(first) {
    invariant first <= start and every number in first + 1..=start { @history.joined.has(number) }

    first -= 1
  }

  var was = List<Word>(), now = List<Word>(), is_in_full = false
  var last = first - 1, has_same_text = true
  loop {
    invariant last < first or 1 <= first and last < transcript.next_number()
    invariant last >= first - 1 and every done in first..=last { @is_pending(done) }
    invariant text_of(was) == @old_text(transcript, first, last)
    invariant text_of(now) == true_text(transcript, first, last)
    invariant voices_of(was) == @old_voices(transcript, first, last)
    invariant voices_of(now) == true_voices(transcript, first, last)

    number = last + 1
    may_end = number > first and not @history.joined.has(number)
    if may_end and (not @owes(number) or number > (scope?.unfinished else number)) { break }

    told = @old_word(transcript, number)
    word = transcript.word(number)
    if may_end {
      (old_turn, turn) = (was[was.size - 1], now[now.size - 1])
      if told.speaker != old_turn.speaker or word.speaker != turn.speaker { break }
      if transcript.interruption_before(number) is not none { break }

      is_rewritten = if has_same_text { word.text != told.text } else { not word.text.is_empty() }
      if (is_rewritten or @history.has_moved(number)) and number - first >= max_rewritten_words {
        break
      }

      if old_turn.text.size >= max_passage_size { break }

      // If an unfinished word's text has changed, only its note will give the rest. So it can't end
      // a passage that reads as it did, whose note would be shortened or left out.
      if number == scope?.unfinished and word.text != told.text {
        if surround([old_turn.text], told.text, []) == surround([turn.text], word.text, []) {
          break
        }
      }
    }

    add_to_turns(edit was, told)
    add_to_turns(edit now, word)
    has_same_text = has_same_text and word.text == told.text
    is_in_full = is_in_full or @may_lack(number, word.text != told.text, scope)
    last = number
  }

  prove first <= start <= last and @owes(start)
  range = WordRange { first, last }
  interim = @interim_texts(transcript, range, was, now)
  (range, Correction { was, now, interim, is_in_full })
}
