// One student's place in a lecture. It decides what to send next and when, and uses no port.
//
// A reader takes words from the shared transcript only as it needs them, so one who falls behind
// builds up no backlog.
part recapping, proofs/reader

import ./corrections { Break, Correction, Corrections }
import ./notes
import ./pace { Pace, reading_time, rereading_time }
import ./page { Aside, Voice }
import ./recap { Extent, Recap }
import ./refusal { Refusal }
import ./screen { Screen, Update }
import ./transcript { Interruption, Speaker, Transcript, WordRange }
import ./wrap { Width }

// How long a settled reader's line may wait for the words that would fill it.
const max_hold = 5s

const first_warning_lag = 15s
const max_warning_step = 2m

pub type Rows = Int where 1 <= it <= 50

// A live display can edit its last few lines. A settled one can't edit any, so it's only sent words
// that have stood unchanged for a while.
pub type Mode = live(rows: Rows) | settled(after: Duration)

pub data Profile {
  mode: Mode,
  width: Width = 40,
  pace: Pace = 200,
  back: Duration? = 0s,  // How long before the present to start, or none for the first word.
}

// Why the next line is kept back, though the reader has had time for the last.
type Hold =
  | speech(until: MonotonicTime)  // The last row waits for words that would fill it.
  | recap(until: MonotonicTime)   // A recap waits for a word to settle, to begin or fill a line.

fn Hold.end(self) -> MonotonicTime {
  match self {
    :speech(until) | :recap(until) => until
  }
}

pub type Reader {
  pub pace: Pace,
  mode: Mode,
  screen: Screen,
  pub readonly corrections: Corrections,
  next_word: Int = 1,
  told_interruptions: Map<Int, Interruption> = Map(),  // Those marked, by the word after each.
  was_told_of_end: Bool = false,
  warning_lag: Duration = first_warning_lag,
  wants_position: Bool = false,
  wants_jump: Bool = false,
  wants_recap: Extent? = none,
  wants_recap_later: Bool = false,
  recap: Recap? = none,            // The one that has begun.
  reading_until: MonotonicTime,    // No new line is sent before this.
  hold: Hold,                      // The latest, which may have run out.
  page_settles_at: MonotonicTime,  // When the last correction to the page will have settled.
}
  claim @next_word >= 1
  claim @screen.page.ends_before(@next_word) and @corrections.skips_only_before(@next_word)

  // No row scrolls away before it has been sent, and no edit is sent for a line that has.
  claim @screen.is_faithful()
  claim @screen.editable_rows == if @mode is :live(rows) { rows } else { 0 }

  // While a recap is being read, no word above it can be edited.
  claim @recap is none or @screen.page.first_editable >= @next_word

pub fn Reader.new(profile: Profile, transcript: Transcript, now: MonotonicTime) -> Reader {
  claim result.screen.page.width == profile.width and result.mode == profile.mode
  claim result.is_in_step(transcript)
  claim if profile.mode is :settled(after) and after >= 0s {
    result.waits_to_settle(transcript, now)
  }

  // A reader starts at the first word, or else below a marker that counts the words before them.
  claim result.corrections.gaps == [] and result.next_word == 1
    or profile.back is not none
      and result.corrections.gaps == [WordRange { first: 1, last: result.next_word - 1 }]
      and result.has_marker(transcript, result.corrections.gaps[0])

  claim result.screen.history == [] and result.screen.is_up_to_date()

  Profile { mode, width, pace, back } = profile
  editable_rows = if mode is :live(rows) { rows } else { 0 }
  var reader = Reader {
    pace,
    mode,
    screen: Screen(width, editable_rows),
    corrections: Corrections(transcript),
    reading_until: now,
    hold: :speech(now),
    page_settles_at: now,
  }

  if back is some(time) { _ = reader.skip_to(transcript, now - time) }

  reader
}

pub fn Reader.ask_position(edit self) {
  claim identical(self, Reader { ..old self, wants_position: true })

  @wants_position = true
}

pub fn Reader.set_width(edit self, width: Width) {
  claim @screen.page.width == width
  claim if width == old @screen.page.width { identical(self, old self) }

  // The reader keeps its place, its gaps, its recaps, its pace and the time that it has to wait.
  claim identical(self, Reader { ..old self, screen: @screen })

  // The display is sent nothing, and needs nothing. No word or aside loses a letter.
  claim @screen.history == old @screen.history
  claim if (old @screen).is_up_to_date() { @screen.is_up_to_date() }
  claim page.reads_as(@screen.page.laid_out(), (old @screen.page).laid_out())

  // All that's proved of a turn still holds for the next.
  claim every transcript: Transcript, now: MonotonicTime {
    (@is_in_step(transcript) or not (old self).is_in_step(transcript))
      and (@waits_to_settle(transcript, now) or not (old self).waits_to_settle(transcript, now))
  }

  if width != @screen.page.width { @screen.set_width(width) }
}

// The jump is made once the rows that are already laid out have been sent, and any recap has been
// stopped. One that hasn't begun is canceled.
pub fn Reader.ask_to_jump(edit self, now: MonotonicTime) {
  // Asking doesn't move the reader, so all that's proved of a turn still holds for the next.
  claim identical(self, Reader {
    ..old self,
    wants_jump: true,
    wants_recap: none,
    wants_position: @wants_position,
    reading_until: @reading_until,
  })

  @wants_jump = true
  @wants_recap = none
  @wants_position = true  // That's the answer if there's nothing to skip.
  @reading_until = now
}

// Returns what the display should be sent now, which includes at most one new line.
pub fn Reader.advance(edit self, transcript: Transcript, now: MonotonicTime) -> List<Update> {
  claim screen.all_fit(result, @screen.page.width)
  claim @screen.page.width == old @screen.page.width

  // The display is sent all that it needs to match the page, and a settled one only new lines.
  claim @screen.history == old @screen.history + result
  claim if (old @screen).is_up_to_date() { @screen.is_up_to_date() }
  claim if @mode is :settled(_) {
    every update in result { update is :line(_, _) }
  }

  // Each word that the reader has passed is laid out as it now stands, unless it was skipped or had
  // scrolled away. Only a jump skips any, and it leaves a marker with their count.
  claim if (old self).is_in_step(transcript) {
    @is_in_step(transcript) and @has_words(transcript, old @screen.page.first_editable)
  }

  claim @marks_any_gap(old self, transcript)
  claim old @wants_jump or not @wants_jump  // Only the student can ask for one.

  // What has scrolled away stays as it was, and no aside is lost. The last word to have begun
  // scrolling stays as it was too, unless the captioner has changed it.
  spec begun = min(old @screen.page.first_editable, old @next_word) - 1
  claim @keeps_all_before(old self, begun)
  claim @screen.page.parts(begun) == (old @screen.page).parts(begun)
    or (old @corrections).is_outdated(begun)
    or (old @corrections).has_news(transcript, begun)

  claim @corrections.seen_count == transcript.revision_count()

  // A reader with nothing to wait for is sent a line if anything is owed or laid out, and moves on
  // if a word is ready. The end comes after all of that.
  claim if (old @screen).is_up_to_date()
      and screen.new_lines(result).size == 0
      and @is_free_at(now) {
    @screen.waiting_rows() == 0 and @is_not_stuck(old self, transcript, now)
  }

  claim if @was_told_of_end and not old @was_told_of_end { @is_at_end(transcript, now) }

  // Only these three take words off the list of those that are owed.
  claim never uses Corrections.take_next except [
    Reader.add_correction,
    Reader.break_into_word,
    Reader.break_into_recap,
  ]

  // No word leaves a gap unless a recap gives it.
  claim never uses Corrections.shrink_gap except [Reader.add_recap_line]

  // No line is sent without a look for a word that has changed partway through.
  claim before Screen.send_next_row(_, _) { Reader.break_into_word(_, transcript) returned _ }

  // A settled display is sent a line only while every word on its page has settled.
  claim if @mode is :settled(_)
      and transcript.is_as_of(now)
      and (old self).waits_to_settle(transcript, now) {
    @waits_to_settle(transcript, now)
      and (result.is_empty() or @has_settled(transcript, old @screen.page.first_editable, now))
  }

  // No new line is sent while the last one is still being read.
  claim @reading_until >= old @reading_until
  claim screen.new_lines(result).size <= if now < old @reading_until { 0 } else { 1 }
  claim if screen.new_lines(result).last() is some(:line(_, sent)) {
    @reading_until == now + reading_time(sent.text, @pace)
  }

  var updates = List<Update>()
  @apply_revisions(transcript, now, edit updates)
  spec revised = self
  if @screen.waiting_rows() == 0 { @grow_last_line(transcript, now, edit updates) }
  prove @follows(revised, transcript) and @marks_any_gap(revised, transcript)

  if now < max(@reading_until, @page_settles_at) { return updates }
  @break_into_word(transcript)
  spec resumed = self
  @lay_out_next_row(transcript, now)
  prove @follows(resumed, transcript) and @marks_any_gap(resumed, transcript)
  if @screen.waiting_rows() > 0 and not @is_holding(transcript, now) {
    line = @screen.send_next_row(edit updates)
    @reading_until = now + reading_time(line.text, @pace)
  } else {
    @screen.redraw(edit updates)
  }

  updates
}

// Returns how long `advance` needn't be called for, unless the transcript changes.
pub fn Reader.idle_time(self, transcript: Transcript, now: MonotonicTime) -> Duration {
  // A reader never sleeps through the moment when there could be more to send.
  claim every time in [@reading_until, @hold.end(), @page_settles_at] {
    time <= now or result <= time - now
  }

  claim if @next_word_settles_at(transcript) is some(time) and time > now { result <= time - now }

  times = [
    @reading_until,
    @hold.end(),
    @page_settles_at,
    @next_word_settles_at(transcript) else now,
  ]
  (times.filter(time => time > now).min() else return forever) - now
}

pub fn Reader.has_finished(self) -> Bool {
  @was_told_of_end and @screen.waiting_rows() == 0 and not (@is_recapping() or @wants_recap_later)
}

// Returns the last lines for a reader who is cut off. They don't wait for the reader's pace, or for
// the end of a word or a note.
pub fn Reader.stop_marker(self) -> List<Update> {
  claim screen.all_fit(result, @screen.page.width)

  @screen.last_note(:gap, notes.stopped)
}

fn Reader.apply_revisions(
  edit self,
  transcript: Transcript,
  now: MonotonicTime,
  edit updates: List<Update>,
) {
  // A word that changed after it scrolled away is owed a correction, and one that was owed still
  // is.
  claim every number in 1..min(@screen.page.first_editable, @next_word) {
    if (old @corrections).is_outdated(number)
        or (old @corrections).has_news(transcript, number) and not @corrections.skips(number) {
      @corrections.is_outdated(number)
    }
  }

  claim every number: Int {
    if @corrections.is_outdated(number) {
      (old @corrections).is_outdated(number) or (old @corrections).has_news(transcript, number)
    }
  }

  claim screen.new_lines(updates) == screen.new_lines(old updates)
  claim @reading_until >= old @reading_until
  claim @screen.adds(old @screen, updates, old updates)
  claim if (old @screen).is_up_to_date() { @screen.is_up_to_date() }
  claim if @mode is :settled(_) { updates == old updates }
  claim if (old self).is_in_step(transcript) { @has_words(transcript, @screen.page.first_editable) }
  claim @keeps_all_before(old self, @screen.page.first_editable)
  claim if @mode is :settled(_)
      and transcript.is_as_of(now)
      and (old self).waits_to_settle(transcript, now) {
    @page_settles_at <= now + @settle_time()
      and @has_settled(transcript, @screen.page.first_editable, max(@page_settles_at, now))
  }

  claim @corrections.seen_count == transcript.revision_count()
  claim if screen.all_fit(old updates, @screen.page.width) {
    screen.all_fit(updates, @screen.page.width)
  }

  claim @screen.page.first_editable == old @screen.page.first_editable
    and @corrections.gaps == old @corrections.gaps

  // A live reader moves on past each word that an edit has pushed beyond their place.
  claim old @next_word <= @next_word <= max(old @next_word, transcript.next_number())
  claim if @mode is :settled(_) or @recap is not none { @next_word == old @next_word }

  end = @corrections.pushed_end(transcript, @screen.page.first_editable, @next_word)
  edits = @corrections.catch_up(transcript, @screen.page.first_editable, @next_word)
  if edits.is_empty() { return }

  before = @screen.text_in_view()
  @screen.page.revise(edits)
  prove @screen.page.first_editable < @next_word
    and @keeps_all_before(old self, @screen.page.first_editable)
  if @mode is :live(_) { @take_pushed_words(transcript, end) }
  @screen.redraw(edit updates)
  match @mode {
    :live(_) => {
      time = rereading_time(before, @screen.text_in_view(), max(@reading_until - now, 0s), @pace)
      @reading_until = max(@reading_until, now + time)
    }
    :settled(after) => @page_settles_at = now + after
  }
}

// An edit mustn't cost the reader a word that it has only pushed past their place. Those are laid
// out at once, and so aren't skipped by a jump.
fn Reader.take_pushed_words(edit self, transcript: Transcript, end: Int) {
  proved require @recap is none
  claim @follows(old self, transcript) and @next_word == max(old @next_word, end)

  while @next_word < end {
    invariant @follows(old self, transcript) and @next_word <= max(old @next_word, end)

    _ = @mark_interruption(transcript, @next_word)
    @take_word(transcript)
  }
}

// Words that join a line that's on display scroll nothing, so they needn't wait.
fn Reader.grow_last_line(
  edit self,
  transcript: Transcript,
  now: MonotonicTime,
  edit updates: List<Update>,
) {
  claim screen.new_lines(updates) == screen.new_lines(old updates)
  claim @reading_until >= old @reading_until
  claim @screen.adds(old @screen, updates, old updates)
  claim if (old @screen).is_up_to_date() { @screen.is_up_to_date() }
  claim if @mode is :settled(_) { updates == old updates }
  claim @follows(old self, transcript) and @corrections.gaps == old @corrections.gaps
  claim @has_settled(transcript, old @next_word, now)
  claim if @wants_jump { @next_word == old @next_word }
  claim if screen.all_fit(old updates, @screen.page.width) {
    screen.all_fit(updates, @screen.page.width)
  }

  if @screen.page.rows.is_empty() { return }
  last = @screen.page.rows.size - 1
  old_size = @screen.page.rows[last].line.text.size
  @fill_last_row(transcript, now)
  @screen.redraw(edit updates)

  added = @screen.page.rows[last].line.text[old_size..]
  @reading_until = max(@reading_until, now) + reading_time(added, @pace)
}

// If a word has changed since it began to scroll away, its correction goes ahead of the rest of it.
// Corrections to earlier words come first, one to a call.
fn Reader.break_into_word(edit self, transcript: Transcript) {
  spec begun = old @screen.page.first_editable - 1
  claim @keeps_all_but(old self, begun)

  // No more of a word comes next while a correction to it is owed.
  claim if @screen.unfinished_word() is some(number) { not @corrections.is_outdated(number) }

  // The rest of that word changes only with its correction. If its text has changed, it's removed,
  // and otherwise it's all kept, as its new speaker's.
  claim @screen.page.parts(begun) == (old @screen.page).parts(begun)
    or (old @corrections).is_outdated(begun) and not @corrections.is_outdated(begun)

  claim if @screen.page.parts(begun) != (old @screen.page).parts(begun)
      and (old @corrections).told(transcript, begun) is some(was)
      and transcript.find_word(begun) is some(current) {
    if was.text == current.text {
      @screen.page.texts_of(begun) == (old @screen.page).texts_of(begun)
        and every piece in @screen.page.rest_of(begun) { piece.voice == :speech(current.speaker) }
    } else {
      @screen.page.rest_of(begun) == []
    }
  }

  claim every number: Int {
    if (old @corrections).is_outdated(number) and not @corrections.is_outdated(number) {
      (old @corrections).is_dealt_with(transcript, number, none) or any correction: Correction {
        (old @corrections).is_dealt_with(transcript, number, correction)
          and @screen.page.asides(begun - 1)
            == (old @screen.page).asides(begun - 1) + page.aside_pieces(
              begun - 1,
              :correction,
              notes.correction(correction),
              @screen.page.width,
            )
      }
    }
  }

  claim if (old @screen).is_up_to_date() { @screen.is_up_to_date() }

  number = @screen.unfinished_word() else return
  if @corrections.outdated_word(transcript, number) is none { return }

  passes_a_note = @screen.page.has_correction_after(number)
  Break { correction, rest, comes_again } = @corrections.take_break(
    transcript, number, @screen.page.first_editable, passes_a_note,
  ) else return

  prove number == begun and number < @next_word
  @screen.forget_sent_lines()
  @screen.page.insert_correction(number, notes.correction(correction))
  if comes_again { @add_aside(:correction, notes.correction(correction)) }

  match rest {
    :waits => {}
    :kept(speaker) => @screen.page.reassign_rest(number, speaker)
    :dropped => @screen.page.reassign_rest(number, none)
  }
}

fn Reader.lay_out_next_row(edit self, transcript: Transcript, now: MonotonicTime) {
  claim @follows(old self, transcript) and @marks_any_gap(old self, transcript)
  claim @has_settled(transcript, old @next_word, now)
  claim if (old @screen).waiting_rows() >= 0 {
    @screen.waiting_rows() > 0
      or @screen.waiting_rows() == 0 and @is_not_stuck(old self, transcript, now)
  }

  claim if @was_told_of_end and not old @was_told_of_end { @is_at_end(transcript, now) }

  if @screen.waiting_rows() == 0 {
    if @recap is none { @start_row(transcript, now) } else { @continue_recap(transcript, now) }
  }

  if @screen.waiting_rows() == 1 { @fill_last_row(transcript, now) }
}

// Lays out the first of these that's due: a jump's marker, the reader's position, a correction, a
// recap, an interruption's marker, the next word, the recap that was left for later, and the end.
fn Reader.start_row(edit self, transcript: Transcript, now: MonotonicTime) {
  proved require @recap is none

  // Only an aside goes ahead of a correction that's owed, or of a word that's ready.
  claim @ends_with_new_aside(old self) or @is_not_stuck(old self, transcript, now)

  claim @follows(old self, transcript) and @marks_any_gap(old self, transcript)
  claim @has_settled(transcript, old @next_word, now)
  claim @screen.waiting_rows() >= (old @screen).waiting_rows()
  claim if @was_told_of_end and not old @was_told_of_end { @is_at_end(transcript, now) }

  if @make_jump(transcript, now) { return }

  @fill_last_row(transcript, now)  // This passes over deleted words, which can't start a row.
  if @add_urgent_note(transcript, now) { return }
  if @begin_recap(transcript, now) { return }
  if @mark_interruption(transcript, @next_word) { return }
  if @begin_speech(transcript, now) { return }
  if not transcript.has_ended { return }
  if @begin_last_recap(transcript, now) { return }
  @announce_end()
}

// Returns false if no jump was asked for, or there's nothing to skip.
fn Reader.make_jump(edit self, transcript: Transcript, now: MonotonicTime) -> Bool {
  proved require @recap is none

  if not @wants_jump { return false }
  @wants_jump = false
  if not @skip_to(transcript, now) { return false }
  @wants_position = false
  true
}

// Returns false if the next word isn't ready.
fn Reader.begin_speech(edit self, transcript: Transcript, now: MonotonicTime) -> Bool {
  proved require @recap is none

  if not @is_next_word_ready(transcript, now) { return false }
  @take_word(transcript)
  if @mode is :settled(_) { @hold = :speech(now + max_hold) }
  true
}

fn Reader.announce_end(edit self) {
  if not @was_told_of_end { @add_aside(:status, notes.ended) }
  @was_told_of_end = true
}

// Lays out the reader's position or a correction, or returns false if neither is due.
fn Reader.add_urgent_note(edit self, transcript: Transcript, now: MonotonicTime) -> Bool {
  claim @keeps_all_before(old self, @next_word)
  claim if result {
    @ends_with_new_aside(old self)
  } else {
    @corrections.owes_nothing() and @screen.page.rows == old @screen.page.rows
  }

  @warning_lag = min(@warning_lag, next_warning_lag(@lag(transcript, now)))
  if not @is_position_due(transcript, now) { return @add_correction(transcript) }
  @report_position(transcript, now)
  true
}

// Returns false if no correction is owed.
fn Reader.add_correction(edit self, transcript: Transcript) -> Bool {
  claim @has_reported(old self, transcript)
  claim if result {
    @ends_with_new_aside(old self)
  } else {
    @corrections.owes_nothing() and @screen.page.rows == old @screen.page.rows
  }

  claim @keeps_all_before(old self, @next_word)

  correction = @corrections.take_next(transcript, @screen.page.first_editable) else return false
  @add_aside(:correction, notes.correction(correction))
  true
}

fn Reader.add_aside(edit self, kind: Aside, text: Str) {
  claim @keeps_all_before(old self, @next_word)
  claim @has_added(old self, kind, text) and @ends_with_new_aside(old self)
  claim @screen.page.asides(@next_word - 1)
    == (old @screen.page).asides(@next_word - 1)
      + page.aside_pieces(@next_word - 1, kind, text, @screen.page.width)

  claim every number: Int {
    @screen.page.parts(number) == (old @screen.page).parts(number)
      and (number == @next_word - 1
        or @screen.page.asides(number) == (old @screen.page).asides(number))
  }

  @screen.page.add_aside(@next_word - 1, kind, text)
}

fn Reader.unmarked_interruption(self, transcript: Transcript, number: Int) -> Interruption? {
  cause = try transcript.interruption_before(number)
  if @told_interruptions.get(number) == cause { none } else { cause }
}

// Returns false if there's no interruption before this word that still needs a marker.
fn Reader.mark_interruption(edit self, transcript: Transcript, number: Int) -> Bool {
  cause = @unmarked_interruption(transcript, number) else return false
  @add_aside(:gap, notes.interrupted(cause))
  @told_interruptions[number] = cause
  true
}

// Without this, a settled reader who keeps up would get one word on each line.
fn Reader.is_holding(self, transcript: Transcript, now: MonotonicTime) -> Bool {
  @screen.waiting_rows() == 1
    and @screen.page.ends_with_speech()
    and @hold is :speech(until)
    and now < until
    and @next_word_fits(transcript)
}

// A correction's words are taken together, so the last that this takes may run on to a new row.
fn Reader.fill_last_row(edit self, transcript: Transcript, now: MonotonicTime) {
  claim @follows(old self, transcript) and @screen.page.rows.size >= old @screen.page.rows.size
  claim @has_settled(transcript, old @next_word, now)
  claim if @wants_jump or @is_recapping() or not (old self).is_next_word_ready(transcript, now) {
    @next_word == old @next_word
  }

  waiting = @screen.waiting_rows()
  while @is_next_word_ready(transcript, now) and @next_word_fits(transcript) {
    invariant @follows(old self, transcript)
      and @screen.page.rows.size >= old @screen.page.rows.size

    @take_word(transcript)
    if @screen.waiting_rows() > waiting { break }
  }
}

fn Reader.is_next_word_ready(self, transcript: Transcript, now: MonotonicTime) -> Bool {
  claim if result { @is_settled(transcript, @next_word, now) }
  claim if transcript.has_stood(@next_word, 0s, now) and @is_settled(transcript, @next_word, now) {
    result
  }

  @next_word_settles_at(transcript) is some(time) and time <= now
}

// Returns none if the next word hasn't been said yet.
fn Reader.next_word_settles_at(self, transcript: Transcript) -> MonotonicTime? {
  if @next_word < transcript.next_number() { @settles_at(transcript, @next_word) } else { none }
}

fn Reader.settles_at(self, transcript: Transcript, number: Int) -> MonotonicTime {
  transcript.changed_at(number) + if transcript.has_ended { 0s } else { @settle_time() }
}

fn Reader.settle_time(self) -> Duration {
  if @mode is :settled(after) { after } else { 0s }
}

fn Reader.next_word_fits(self, transcript: Transcript) -> Bool {
  @next_word < transcript.next_number()
    and not @wants_jump
    and not @is_recapping()
    and @unmarked_interruption(transcript, @next_word) is none
    and @screen.page.has_room_for(@next_word, transcript.word(@next_word))
}

fn Reader.take_word(edit self, transcript: Transcript) {
  proved require @recap is none
  claim @next_word == old @next_word + 1 and @follows(old self, transcript)
  claim @screen.page.rows.size >= old @screen.page.rows.size

  @screen.page.add_word(@next_word, transcript.word(@next_word))
  @next_word += 1
}

// ## Falling behind

// How long the oldest unread word has been waiting. Its time to settle doesn't count.
fn Reader.lag(self, transcript: Transcript, now: MonotonicTime) -> Duration {
  oldest = transcript.first_undeleted(@next_word) else return 0s
  max(now - transcript.said_at(oldest) - @settle_time(), 0s)
}

// A warning takes time to read too, so another is sent only once the lag has grown a good deal.
fn next_warning_lag(lag: Duration) -> Duration {
  max(first_warning_lag, lag + min(lag, max_warning_step))
}

fn Reader.is_position_due(self, transcript: Transcript, now: MonotonicTime) -> Bool {
  @wants_position or @lag(transcript, now) >= @warning_lag
}

fn Reader.report_position(edit self, transcript: Transcript, now: MonotonicTime) {
  claim @keeps_all_before(old self, @next_word) and @ends_with_new_aside(old self)

  lag = @lag(transcript, now)
  note = if lag == 0s {
    copy notes.up_to_date
  } else {
    notes.behind(lag + @settle_time(), transcript.count_words(@next_word, transcript.next_number()))
  }

  @add_aside(:status, note)
  @wants_position = false

  // Reading this note mustn't be what brings on the next one.
  @warning_lag = next_warning_lag(lag) + reading_time(note, @pace)
}

// Leaves a marker in place of the words that were due by `time`, or returns false if there are
// none. This and `take_word` are the only ways for a reader to move on.
fn Reader.skip_to(edit self, transcript: Transcript, time: MonotonicTime) -> Bool {
  proved require @recap is none

  // Words are never skipped without a marker.
  claim if @next_word != old @next_word {
    @screen.page.rows.size > old @screen.page.rows.size
      and @screen.page.rows.last()?.line.voice == Voice.aside(:gap)
  }

  claim @follows(old self, transcript)
  claim every number in old @next_word..@next_word { @corrections.skips(number) }
  claim if result {
    @ends_with_new_aside(old self)
  } else {
    @screen.page.rows == old @screen.page.rows
  }

  claim if result {
    gap = WordRange { first: old @next_word, last: @next_word - 1 }
    @corrections.gaps == old @corrections.gaps + [gap] and @has_marker(transcript, gap)
  } else {
    @corrections.gaps == old @corrections.gaps and @next_word == old @next_word
  }

  target = transcript.first_after(time - @settle_time())
  count = transcript.count_words(@next_word, target)
  if count == 0 { return false }

  @corrections.add_gap(WordRange { first: @next_word, last: target - 1 })
  @next_word = target
  @add_aside(:gap, notes.skipped(count))
  true
}

// ## Terms for the claims

// Whether each word from `first` that the reader has passed is laid out as it now stands, or was
// skipped.
spec fn Reader.has_words(self, transcript: Transcript, first: Int) -> Bool {
  every number in first..@next_word {
    @corrections.skips(number) or @screen.page.has_word(number, transcript.find_word(number))
  }
}

// Whether the page is right, but for revisions that the reader hasn't looked at yet. A turn relies
// on this, and leaves it true.
pub spec fn Reader.is_in_step(self, transcript: Transcript) -> Bool {
  @next_word <= transcript.next_number()
    and 0 <= @corrections.seen_count <= transcript.revision_count()
    and every number in @screen.page.first_editable..@next_word {
      @corrections.skips(number)
        or @corrections.has_news(transcript, number)
        or @screen.page.has_word(number, transcript.find_word(number))
    }
}

// The end of a lecture settles all of its words.
spec fn Reader.is_settled(self, transcript: Transcript, number: Int, time: MonotonicTime) -> Bool {
  wait = if @mode is :settled(after) { after } else { 0s }
  transcript.has_ended or transcript.has_stood(number, wait, time)
}

// Whether each word from `first` that the reader has passed has settled by `time`, or was skipped.
spec fn Reader.has_settled(self, transcript: Transcript, first: Int, time: MonotonicTime) -> Bool {
  every number in first..@next_word {
    @corrections.skips(number) or @is_settled(transcript, number, time)
  }
}

// Whether the page is held back until its words have settled, but for revisions that the reader
// hasn't looked at yet. A settled reader's turn relies on this, and leaves it true.
pub spec fn Reader.waits_to_settle(self, transcript: Transcript, now: MonotonicTime) -> Bool {
  @page_settles_at <= now + @settle_time()
    and every number in @screen.page.first_editable..@next_word {
      @corrections.skips(number)
        or @corrections.has_news(transcript, number)
        or @is_settled(transcript, number, max(@page_settles_at, now))
    }
}

// Whether the reader still has every aside that it had, and every word before `end`.
spec fn Reader.keeps_all_before(self, before: Reader, end: Int) -> Bool {
  every number: Int {
    before.screen.page.asides(number).is_prefix_of(@screen.page.asides(number))
      and (number >= end or @screen.page.parts(number) == before.screen.page.parts(number))
  }
}

// Whether the reader still has every aside that it had, and every word but this one.
spec fn Reader.keeps_all_but(self, before: Reader, changed: Int) -> Bool {
  every number: Int {
    before.screen.page.asides(number).is_prefix_of(@screen.page.asides(number))
      and (number == changed or @screen.page.parts(number) == before.screen.page.parts(number))
  }
}

// Whether the reader has only moved on, and has laid out each word that it didn't skip.
spec fn Reader.follows(self, before: Reader, transcript: Transcript) -> Bool {
  before.next_word <= @next_word <= max(before.next_word, transcript.next_number())
    and @corrections.seen_count == before.corrections.seen_count
    and (before.corrections.gaps.is_prefix_of(@corrections.gaps) or before.recap is not none)
    and @screen.page.width == before.screen.page.width
    and @screen.page.first_editable >= before.screen.page.first_editable
    and @keeps_all_before(before, before.next_word)
    and @has_words(transcript, before.next_word)
}

// Whether this aside is all that the reader has laid out since.
spec fn Reader.has_added(self, before: Reader, kind: Aside, text: Str) -> Bool {
  @screen.page.laid_out()
    == before.screen.page.laid_out()
      + page.aside_pieces(@next_word - 1, kind, text, @screen.page.width)
}

// Whether each word that has stopped being outdated reads as it did, or is in the note just added.
spec fn Reader.has_reported(self, before: Reader, transcript: Transcript) -> Bool {
  every number: Int {
    if before.corrections.is_outdated(number) and not @corrections.is_outdated(number) {
      before.corrections.is_dealt_with(transcript, number, none) or any correction: Correction {
        before.corrections.is_dealt_with(transcript, number, correction)
          and @has_added(before, :correction, notes.correction(correction))
      }
    }
  }
}

spec fn Reader.ends_with_new_aside(self, before: Reader) -> Bool {
  rows = @screen.page.rows
  @screen.waiting_rows() > before.screen.waiting_rows()
    and rows.size > 0
    and rows[rows.size - 1].line.voice is :aside(_)
}

// Whether no correction is owed, and the reader has moved on, has no word that it could take or is
// in a recap that's waiting for one to settle.
spec fn Reader.is_not_stuck(
  self,
  before: Reader,
  transcript: Transcript,
  now: MonotonicTime,
) -> Bool {
  @corrections.owes_nothing()
    and (@next_word > before.next_word
      or not @is_next_word_ready(transcript, now)
      or @is_held_in_recap(now))
}

// Whether the lecture has ended, and has no word or correction left for the reader.
spec fn Reader.is_at_end(self, transcript: Transcript, now: MonotonicTime) -> Bool {
  transcript.has_ended
    and @corrections.owes_nothing()
    and if transcript.is_as_of(now) { @next_word >= transcript.next_number() }
}

// Whether the reader has no reading time, settling time or hold to wait for.
spec fn Reader.is_free_at(self, now: MonotonicTime) -> Bool {
  now >= @reading_until and now >= @page_settles_at and now >= @hold.end()
}

// Whether the first aside after a gap gives the number of words in it.
spec fn Reader.has_marker(self, transcript: Transcript, gap: WordRange) -> Bool {
  count = transcript.words_between(gap.first, gap.last + 1)
  count <= Int.max_value()
    and page.aside_pieces(gap.last, :gap, notes.skipped(count), @screen.page.width)
      .is_prefix_of(@screen.page.asides(gap.last))
}

spec fn Reader.marks_any_gap(self, before: Reader, transcript: Transcript) -> Bool {
  if @corrections.gaps == before.corrections.gaps { return true }
  if before.recap is not none { return @skips_no_more_than(before) }
  gap = @corrections.gaps.last() else return false
  before.wants_jump
    and @corrections.gaps == before.corrections.gaps + [gap]
    and gap.first >= before.next_word
    and @has_marker(transcript, gap)
}
