// A lecture with one reader, on a clock that the test moves. Every test of a reader runs in one.
import ./display { Display }
import ./reader { Profile, Reader, Rows }
import ./screen { Update }
import ./transcript { Transcript, WordRange }
import ./wrap { Width }

pub type Hall {
  pub transcript: Transcript,
  pub now: MonotonicTime,
  pub reader: Reader,
  pub display: Display,
  idle_time: Duration = 0s,  // How long the reader has asked to sleep, during a wait.
}

pub fn Hall.new(profile: Profile) -> Hall { joining(profile, Transcript(), Clock.monotonic()) }

// The student starts again with a blank display, as one who joins late does.
pub fn Hall.rejoin(edit self, profile: Profile) { self = joining(profile, @transcript, @now) }

fn joining(profile: Profile, transcript: Transcript, now: MonotonicTime) -> Hall {
  rows = if profile.mode is :live(count) { count } else { 0 }
  Hall {
    transcript,
    now,
    reader: Reader(profile, transcript, now),
    display: Display(profile.width, rows),
  }
}

// At this pace, a word takes a second and a label takes two.
pub fn live(rows: Rows, width: Width) -> Hall {
  Hall(Profile { mode: :live(rows), width, pace: 60 })
}

pub fn settled(width: Width) -> Hall { Hall(Profile { mode: :settled(3s), width, pace: 60 }) }

// ## The clock

// Moves the clock on to the reader's next turn, and returns its updates for the caller to put on
// the display. The reader is woken as a wait begins, and then only when it asks to be. Returns none
// once the clock has reached `end`.
pub fn Hall.next_turn(edit self, end: MonotonicTime) -> List<Update>? {
  if @idle_time > end - @now {
    @now = end
    @idle_time = 0s
    return none
  }

  @now += @idle_time
  updates = @reader.advance(@transcript, @now)
  @idle_time = @reader.idle_time(@transcript, @now)
  updates
}

pub fn Hall.wait(edit self, time: Duration) {
  end = @now + time
  while @next_turn(end) is some(updates) {
    for update in updates { @display.apply(update) }
  }
}

// ## What the captioner does

pub fn Hall.say(edit self, speaker: Str, text: Str) {
  _ = @transcript.say(speaker, words_of(text), @now)
}

// Ann says a word each second, and the display is returned a second after her last.
pub fn Hall.dictate(edit self, text: Str) -> Text {
  for word in text.words() {
    @say("Ann", word)
    @wait(1s)
  }

  @after(0s)
}

pub fn Hall.fix(edit self, first: Int, last: Int, text: Str) {
  @transcript.fix(WordRange { first, last }, words_of(text), @now)
}

pub fn Hall.delete(edit self, first: Int, last: Int) {
  @transcript.delete(WordRange { first, last }, @now)
}

// Fixes a range, or deletes it if there are no words.
pub fn Hall.replace(edit self, range: WordRange, words: [Text]) {
  if words.is_empty() {
    @transcript.delete(range, @now)
  } else {
    @transcript.fix(range, words, @now)
  }
}

pub fn Hall.assign(edit self, first: Int, last: Int, speaker: Str) {
  @transcript.assign(WordRange { first, last }, speaker, @now)
}

pub fn Hall.correct(edit self, command: Str, first: Int, last: Int) {
  match command {
    "ASSIGN" => @assign(first, last, "Bob")
    "DELETE" => @delete(first, last)
    else => @fix(first, last, "(music)")
  }
}

fn words_of(text: Str) -> List<Text> { text.words().map(word => copy word) }

pub fn numbered(first: Int, last: Int) -> Text {
  List.filled_by(last - first + 1, index => "w{first + index}").join(" ")
}

// ## What the student does

// Skips all that has been said, and waits until the marker has been read.
pub fn Hall.skip(edit self) {
  @now += 5s
  @reader.ask_to_jump(@now)
  @wait(20s)
}

pub fn Hall.set_width(edit self, width: Width) {
  @reader.set_width(width)
  @display.width = width
}

// ## What the student reads

// Lets time pass, and returns all of the display's lines.
pub fn Hall.after(edit self, time: Duration) -> Text {
  @wait(time)
  @display.lines.map(line => line.text).join("|")
}

pub fn Hall.read_until(edit self, text: Str) {
  for _ in 0..1_000 {
    if @after(100ms).ends_with(text) { return }
  }

  panic("that line never came")
}

// Returns what comes after the lines that the display has now, with their breaks.
pub fn Hall.next_lines(edit self) -> Text {
  count = @display.lines.size
  @wait(1h)
  @display.lines[count..].map(line => line.text).join("|")
}

// The same, without the breaks, and without any warnings.
pub fn Hall.rest(edit self) -> Text {
  count = @display.lines.size
  @wait(1h)
  @display.lines[count..]
    .filter(line => line.voice != :aside(:status))
    .map(line => copy line.text)
    .join(" ")
}

pub fn Hall.asides(self) -> List<Text> {
  @display.lines.filter(line => line.voice is :aside(_)).map(line => copy line.text)
}
