// What has been said in one lecture, and by whom. All of its readers share this one copy.
import shared_state { Queue, Table, Visitor }
import ./refusal { Refusal }

pub const max_words = 200_000  // About twenty hours of speech.

pub type Speaker = Text where 1 <= it.size <= 100

pub data Word { speaker: Speaker, text: Text }

data Entry { word: Word, said_at: MonotonicTime }

// Words are numbered from 1, and a word's number never changes.
pub type Transcript {
  words: Queue<Entry> = Queue(),
  interruptions: Table<Int, ()> = Table(),  // The next word's number, each time the captioner left.
  pub readonly has_ended: Bool = false,
}

pub fn Transcript.new() -> Transcript { Transcript {} }

pub fn Transcript.visit_tables(edit self, edit visitor: Visitor) {
  @words.visit(edit visitor)
  @interruptions.visit(edit visitor)
}

// ## Reading

pub fn Transcript.next_number(self) -> Int { @words.size() + 1 }

pub fn Transcript.word(self, number: Int) -> read Word { @entry(number).word }

pub fn Transcript.said_at(self, number: Int) -> MonotonicTime { @entry(number).said_at }

// Counts from `first` up to, but not including, `end`.
pub fn Transcript.count_words(self, first: Int, end: Int) -> Int { end - first }

// Returns the number of the first word said after `time`, or else of the word to come.
pub fn Transcript.first_after(self, time: MonotonicTime) -> Int {
  var low = 1, high = @next_number()
  while low < high {
    middle = low + (high - low) / 2
    if @said_at(middle) > time { high = middle } else { low = middle + 1 }
  }

  low
}

pub fn Transcript.is_interrupted_before(self, number: Int) -> Bool { @interruptions.has(number) }

fn Transcript.entry(self, number: Int) -> read Entry {
  @words.get(number - 1) else panic("no word has that number")
}

// ## Writing

// Returns the number of the first new word.
pub fn Transcript.say(edit self, speaker: Speaker, texts: [Text], now: MonotonicTime) -> Int {
  if @words.size() + texts.size > max_words { fail Refusal.full }
  first = @next_number()
  for text in texts {
    @words.push_back(Entry { word: Word { speaker, text }, said_at: now })
  }

  first
}

// Records that what's said from now on may go uncaptioned.
pub fn Transcript.interrupt(edit self) { @interruptions.put(@next_number(), ()) }

pub fn Transcript.end(edit self) { @has_ended = true }
