// One student's place in a lecture. It decides what to send next and when, and uses no port.
//
// A reader takes words from the shared transcript only as it needs them, so one who falls behind
// builds up no backlog.
import ./pace { Pace, reading_time }
import ./screen { Screen, Update }
import ./transcript { Transcript }
import ./wrap { Width }

pub type Rows = Int where 1 <= it <= 50

pub data Profile { rows: Rows = 3, width: Width = 40, pace: Pace = 200 }

pub type Reader {
  pub pace: Pace,
  screen: Screen,
  next_word: Int = 1,
  reading_until: MonotonicTime,  // No new line is sent before this.
}

pub fn Reader.new(profile: Profile, now: MonotonicTime) -> Reader {
  Reader { pace: profile.pace, screen: Screen(profile.width, profile.rows), reading_until: now }
}

// Returns what the display should be sent now, which includes at most one new line.
pub fn Reader.advance(edit self, transcript: Transcript, now: MonotonicTime) -> List<Update> {
  var updates = List<Update>()
  if @screen.waiting_rows() == 0 {
    // Words that join a line that's on display scroll nothing, so they needn't wait.
    @allow_time_for(@fill_last_row(transcript), now)
    @screen.redraw(edit updates)
  }

  if now < @reading_until { return updates }
  if @screen.waiting_rows() == 0 { @start_row(transcript) }
  if @screen.waiting_rows() == 1 { _ = @fill_last_row(transcript) }
  if @screen.waiting_rows() > 0 {
    line = @screen.send_next_row(edit updates)
    @allow_time_for(line.text, now)
  }

  updates
}

// Returns how long `advance` needn't be called for, unless the transcript changes.
pub fn Reader.idle_time(self, now: MonotonicTime) -> Duration {
  if now < @reading_until { @reading_until - now } else { forever }
}

fn Reader.allow_time_for(edit self, text: Str, now: MonotonicTime) {
  @reading_until = max(@reading_until, now) + reading_time(text, @pace)
}

fn Reader.start_row(edit self, transcript: Transcript) {
  if @next_word < transcript.next_number() { @take_word(transcript) }
}

// Returns the text that it added.
fn Reader.fill_last_row(edit self, transcript: Transcript) -> Text {
  var added = ""
  while @next_word_fits(transcript) {
    added.add(" {transcript.word(@next_word).text}")
    @take_word(transcript)
  }

  added
}

fn Reader.next_word_fits(self, transcript: Transcript) -> Bool {
  @next_word < transcript.next_number() and @screen.page.has_room_for(transcript.word(@next_word))
}

fn Reader.take_word(edit self, transcript: Transcript) {
  @screen.page.add_word(@next_word, transcript.word(@next_word))
  @next_word += 1
}
