// Chooses the numbers that the next note is about.
part of corrections

const max_rewritten_words = 12
const max_passage_size = 100_000  // In bytes. That's about two hours of speech.

// Who speaks last in a passage, and for how many bytes.
type LastTurn { speaker: Str, size: Int }

// The numbers that have been chosen so far, as they were and as they are.
type Run { range: WordRange, was: LastTurn, now: LastTurn, has_same_text: Bool }

// A note is about the first word that's owed, and the owed words after it that can share its note.
// Nothing parts the numbers that are joined, whether or not they're owed.
fn Corrections.next_range(self, transcript: Transcript, scope: Scope?) -> WordRange? {
  claim if result is none { @owes_nothing_at(scope) }
  claim if result is some(range) {
    1 <= range.first
      and range.last < transcript.next_number()
      and @is_whole(range)
      and every number in range.first..=range.last { @is_pending(number) }
      and any number in range.first..=range.last { @owes(number) }
  }

  start = if scope is some(known) and not known.has_earlier_words {
    known.unfinished
  } else {
    try @owed.first()?.key
  }

  if not @owes_within(scope, start) { return none }

  var first = start
  while @history.joined.has(first) { first -= 1 }

  var run = Run(first, @old_word(transcript, first), transcript.word(first))
  loop {
    invariant run.range.first == first and 1 <= first <= run.range.last < transcript.next_number()
    invariant every done in first..=run.range.last { @is_pending(done) }

    number = run.range.last + 1
    is_joined = @history.joined.has(number)
    if not is_joined and not @owes_within(scope, number) { break }

    was = @old_word(transcript, number)
    now = transcript.word(number)
    if not is_joined and @needs_own_note(transcript, run, was, now, scope) { break }
    run = run.then(was, now)
  }

  prove first <= start <= run.range.last and @owes(start)
  run.range
}

fn Corrections.owes_within(self, scope: Scope?, number: Int) -> Bool {
  @owes(number) and number <= (scope?.unfinished else number)
}

// Returns whether the word after a run can't share its note, given what that word was and now is.
fn Corrections.needs_own_note(
  self,
  transcript: Transcript,
  run: Run,
  was: Word,
  now: Word,
  scope: Scope?,
) -> Bool {
  number = run.range.last + 1
  run.changes_speaker(was, now)
    or transcript.interruption_before(number) is not none
    or run.is_too_long_for(was, now, @history.has_moved(number))
    or number == scope?.unfinished and @would_hide_new_text(transcript, run.range, was, now)
}

// If an unfinished word's text has changed, only its note will give the rest. So it can't end a
// passage that reads as it did, whose note would be shortened or left out.
fn Corrections.would_hide_new_text(
  self,
  transcript: Transcript,
  range: WordRange,
  was: Word,
  now: Word,
) -> Bool {
  if was.text == now.text { return false }
  passage = @quote(transcript, range, none)
  (old_turn, turn) = (passage.was[passage.was.size - 1], passage.now[passage.now.size - 1])
  surround([old_turn.text], was.text, []) == surround([turn.text], now.text, [])
}

fn Run.new(number: Int, was: read Word, now: read Word) -> Run {
  Run {
    range: WordRange { first: number, last: number },
    was: LastTurn { speaker: was.speaker, size: was.text.size },
    now: LastTurn { speaker: now.speaker, size: now.text.size },
    has_same_text: was.text == now.text,
  }
}

fn Run.then(self, was: read Word, now: read Word) -> Run {
  Run {
    range: WordRange { ..@range, last: @range.last + 1 },
    was: @was.then(was),
    now: @now.then(now),
    has_same_text: @has_same_text and was.text == now.text,
  }
}

fn Run.changes_speaker(self, was: Word, now: Word) -> Bool {
  was.speaker != @was.speaker or now.speaker != @now.speaker
}

// A run can be long if it's only deleted or reassigned, since its note needn't quote all of that.
fn Run.is_too_long_for(self, was: Word, now: Word, has_moved: Bool) -> Bool {
  is_rewritten = if @has_same_text { now.text != was.text } else { not now.text.is_empty() }
  count = @range.last - @range.first + 1
  (is_rewritten or has_moved) and count >= max_rewritten_words or @was.size >= max_passage_size
}

fn LastTurn.then(self, word: read Word) -> LastTurn {
  if word.text.is_empty() { return self }
  goes_on = @size > 0 and @speaker == word.speaker
  LastTurn { speaker: word.speaker, size: word.text.size + if goes_on { @size + 1 } else { 0 } }
}
