// How a reader goes back over its gaps. Its place in the lecture stays where it is meanwhile, and a
// recap's lines are laid out there as asides, which are never edited.
part of reader

// The recap begins once the rows that are already laid out have been sent.
pub fn Reader.ask_for_recap(edit self, extent: Extent) {
  // Asking doesn't move the reader, so all that's proved of a turn still holds for the next.
  claim identical(self, Reader { ..old self, wants_recap: @wants_recap })

  if @is_recapping() { fail Refusal.busy }
  @wants_recap = extent
}

// Asks for all gaps to be read back after the lecture's last word.
pub fn Reader.ask_for_recap_later(edit self) {
  claim identical(self, Reader { ..old self, wants_recap_later: true })

  @wants_recap_later = true
}

fn Reader.is_recapping(self) -> Bool { @wants_recap is not none or @recap is not none }

// Answers a request for a recap, or returns false if there's none.
fn Reader.begin_recap(edit self, transcript: Transcript, now: MonotonicTime) -> Bool {
  extent = @wants_recap.take() else return false
  if not @open_gap(extent, transcript, now) { @add_aside(:status, notes.nothing_to_recap) }
  true
}

// Returns false if no recap was left for the end, or no gap has words.
fn Reader.begin_last_recap(edit self, transcript: Transcript, now: MonotonicTime) -> Bool {
  replace(edit @wants_recap_later, false) and @open_gap(:all, transcript, now)
}

// Lays out the opening note for the next gap, or returns false if no gap has words.
fn Reader.open_gap(edit self, extent: Extent, transcript: Transcript, now: MonotonicTime) -> Bool {
  require @screen.waiting_rows() == 0
  claim @keeps_all_before(old self, @next_word)
  claim @screen.page.first_editable >= old @screen.page.first_editable
  claim if result {
    @ends_with_new_aside(old self) and not @was_told_of_end
  } else {
    identical(self, old self)
  }

  gap = recap.next_gap(@corrections.gaps, extent, transcript) else return false
  first = transcript.first_undeleted(gap.first) else panic("that gap has words")
  count = transcript.count_words(gap.first, gap.last + 1)

  // An edit above a recap could move its lines.
  @screen.page.freeze_words(@next_word)
  @screen.forget_sent_lines()
  @add_aside(:status, notes.recap(count, now - transcript.said_at(first)))
  @recap = Recap(gap, extent)
  @was_told_of_end = false
  true
}

// Any words that are left stay in their gaps.
fn Reader.close_recap(edit self, transcript: Transcript) {
  claim @keeps_all_before(old self, @next_word) and @ends_with_new_aside(old self)

  count = @running_recap().words_left(@corrections.gaps, transcript)
  if count == 0 {
    @add_aside(:status, notes.recap_ended)
  } else {
    @add_aside(:gap, notes.recap_stopped(count))
  }

  @recap = none
}

fn Reader.continue_recap(edit self, transcript: Transcript, now: MonotonicTime) {
  claim @stays_in_place(old self) and @skips_no_more_than(old self)
  claim @ends_with_new_aside(old self)
    or @is_waiting_in_recap(old self, now) and @corrections.owes_nothing()

  // No more of a word comes while a correction to it is owed.
  claim before Reader.add_recap_line(reader, _, _) {
    if reader.recap?.unfinished_word() is some(number) {
      not reader.corrections.is_outdated(number)
    }
  }

  if @running_recap().unfinished_word() is some(number) {
    if @break_into_recap(transcript, number) { return }
  }

  if @running_recap().unfinished_word() is none {
    if @wants_jump { return @close_recap(transcript) }
    if @add_urgent_note(transcript, now) { return }
  }

  if not @add_recap_line(transcript, now) { @prepare_recap_line(transcript, now) }
}

// This is `break_into_word` for a recap, which has laid out no more of the word than it has sent.
// Returns whether it has laid out a note.
fn Reader.break_into_recap(edit self, transcript: Transcript, number: Int) -> Bool {
  claim @keeps_all_before(old self, @next_word)
  claim if result {
    @ends_with_new_aside(old self)
  } else {
    not @corrections.is_outdated(number) and @screen.page.rows == old @screen.page.rows
  }

  claim @recap?.next_word == (old @recap)?.next_word
  claim @has_reported(old self, transcript)

  Break { correction, rest, .. } =
    @corrections.take_break(transcript, number, @screen.page.first_editable) else return false
  @add_aside(:correction, notes.correction(correction))

  // Words that are kept get their new speaker's label, as any in a recap do.
  if rest is :dropped and edit @recap is some(running) { running.drop_rest() }
  true
}

// Returns false if something else has to come before any more words.
fn Reader.add_recap_line(edit self, transcript: Transcript, now: MonotonicTime) -> Bool {
  claim @stays_in_place(old self) and @skips_no_more_than(old self)
  claim if result {
    @ends_with_new_aside(old self)
      or @is_waiting_in_recap(old self, now) and (old @recap)?.rest == []
  } else {
    @screen.page.rows == old @screen.page.rows and ((old @recap)?.rest == [] or @recap?.rest != [])
  }

  // The words that leave a gap are just those that the recap has passed. Each of them was skipped
  // and has settled, and none goes ahead of a correction.
  claim old @recap is some(start) and @recap is some(end) and every number: Int {
    if start.next_word <= number < end.next_word {
      (old @corrections).skips(number)
        and not @corrections.skips(number)
        and @is_settled(transcript, number, now)
        and @corrections.owes_nothing()
    } else {
      @corrections.skips(number) == (old @corrections).skips(number)
    }
  }

  // Their text is laid out directly below its speaker's label, or more of their recapped words.
  claim old @recap is some(start) and @recap is some(end) and any line: List<Text> {
    end.has_given(line, start, transcript, (old @screen.page).recap_speaker())
      and (line.size == 0
        or (old @screen.page).recap_speaker() is some(name)
          and @has_added(old self, :recap(name), recap.line_text(line)))
  }

  before = copy @running_recap()
  speaker = @screen.page.recap_speaker()

  // A note that has waited for the end of a word doesn't wait for the next one too.
  may_go_on = not @is_position_due(transcript, now) and not @corrections.owes_any()
  var after = copy before
  line = after.take_line(transcript, @screen.page.width, speaker, number => {
    may_go_on and @can_recap(transcript, number, now)
  })

  // As in the lecture, a line waits a while for a word that would fit, but has yet to settle.
  if not line.is_empty()
      and before.unfinished_word() is none
      and after.next_word_fits(transcript, line, @screen.page.width, speaker)
      and @unmarked_interruption(transcript, after.next_word) is none {
    due_at = max(@reading_until, @settles_at(transcript, before.next_word))
    @hold = :recap(min(@settles_at(transcript, after.next_word), due_at + max_hold))
    if now < @hold.end() { return true }
  }

  @corrections.shrink_gap(before.next_word, after.next_word)
  @recap = after
  if line.is_empty() { return false }
  @add_aside(
    :recap(speaker else panic("words are taken only below a label")),
    recap.line_text(line),
  )
  true
}

fn Reader.can_recap(self, transcript: Transcript, number: Int, now: MonotonicTime) -> Bool {
  claim if result { @is_settled(transcript, number, now) }

  1 <= number < transcript.next_number()
    and @unmarked_interruption(transcript, number) is none
    and @settles_at(transcript, number) <= now
}

// Lays out the note or the label that has to come next, unless a word has yet to settle.
fn Reader.prepare_recap_line(edit self, transcript: Transcript, now: MonotonicTime) {
  claim @stays_in_place(old self) and @corrections.gaps == old @corrections.gaps
  claim @ends_with_new_aside(old self)
    or @is_waiting_in_recap(old self, now) and (old @recap)?.rest == []

  running = copy @running_recap()
  number = running.next_word
  if running.unfinished_word() is some(unfinished) {
    return @add_recap_label(transcript.word(unfinished).speaker)
  }

  if number == running.end {
    if running.extent is :all and @open_gap(:all, transcript, now) { return }
    return @close_recap(transcript)
  }

  if @mark_interruption(transcript, number) { return }
  if @settles_at(transcript, number) > now {
    @hold = :recap(@settles_at(transcript, number))
  } else {
    @add_recap_label(transcript.word(number).speaker)
  }
}

fn Reader.add_recap_label(edit self, speaker: Speaker) {
  @add_aside(:recap_label(speaker), notes.recap_label(speaker))
}

fn Reader.running_recap(self) -> read Recap { @recap else panic("no recap has begun") }

// ## Terms for the claims

// Whether the reader is where it was in the lecture, and has all the words and asides that it had.
spec fn Reader.stays_in_place(self, before: Reader) -> Bool {
  @next_word == before.next_word
    and @keeps_all_before(before, @next_word)
    and @screen.page.first_editable >= before.screen.page.first_editable
    and (before.was_told_of_end or not @was_told_of_end)
}

spec fn Reader.skips_no_more_than(self, before: Reader) -> Bool {
  every number: Int {
    before.corrections.skips(number) or not @corrections.skips(number)
  }
}

spec fn Reader.is_waiting_in_recap(self, before: Reader, now: MonotonicTime) -> Bool {
  @is_held_in_recap(now) and @screen.waiting_rows() == before.screen.waiting_rows()
}

spec fn Reader.is_held_in_recap(self, now: MonotonicTime) -> Bool {
  @recap is not none and @hold is :recap(until) and now < until
}
