// Plays random lectures in which the captioner retypes passages, so that words move between
// numbers. A student knows nothing of those, so the checks are about words alone.
//
// Every word is unique, and looks like `x12ww.`, so it can be recognized however it was cut.
import random
import ./hall { Hall }
import ./reader { Mode, Profile }
import ./transcript { Speaker, Word, WordRange }

const names: List<Text> = ["Ann", "Bob", "Cy"]
const max_words = 18  // With so few, a note seldom has to shorten its old text.

// The words of the lecture at one time, each with its speaker, and those that were said later.
data Version { words: List<Word>, later: List<Text> = [] }

type Play {
  rng: random.Rng,
  hall: Hall,
  is_live: Bool,
  speaker: Text = "Ann",
  serial: Int = 0,
  undo: (WordRange, List<Text>)? = none,  // The last fix's range, and the words that it had.
  versions: List<Version> = [Version { words: [] }],
  removed: Set<Text> = Set(),      // The words that were ever taken out.
  shown: Set<Text> = Set(),        // Those that were ever on display as speech.
  sent_at: Map<Int, Int> = Map(),  // The version when each line was last written.
}

fn Play.new(seed: u64, mode: Mode, width: Int) -> Play {
  Play {
    rng: random.new(seed),
    hall: Hall(Profile { mode, width, pace: 300 }),
    is_live: mode is :live(_),
  }
}

fn Play.step(edit self) {
  match @rng.below(24) {
    0..=3 => @say()
    4..=10 => @retype()
    11 => if @undo is some((range, words)) { @fix(range, words) }
    12 => if @range(3) is some(range) { @fix(range, []) }
    13 => if @range(6) is some(range) {
      @hall.transcript.assign(range, names[@rng.below(3)], @hall.now)
    }
    14 => @hall.transcript.interrupt(:disconnected)
    15..=16 => @hall.reader.ask_to_jump(@hall.now)
    17 => @hall.reader.ask_for_recap(:latest) catch _ {}
    18 => if @rng.below(3) == 0 { @hall.set_width(8 + 7 * @rng.below(4)) }
    else => @wait(Duration.from_ms(100 << @rng.below(9)))
  }

  @add_version()
  if @rng.below(3) > 0 { @wait(0s) }
}

fn Play.word_count(self) -> Int {
  @hall.transcript.count_words(1, @hall.transcript.next_number())
}

fn Play.new_words(edit self, most: Int) -> List<Text> {
  var words = List<Text>()
  for _ in 0..min(1 + @rng.below(most), max_words - @word_count()) {
    @serial += 1
    words.push("x{@serial}{if @rng.below(6) == 0 { "w".repeat(20) } else { "" }}.")
  }

  words
}

fn Play.say(edit self) {
  if @rng.below(5) == 0 { @speaker = names[@rng.below(3)] }
  words = @new_words(8)
  _ = @hall.transcript.say(@speaker, words, @hall.now)
  for edit version in @versions { version.later.extend(words) }
}

fn Play.range(edit self, most: Int) -> WordRange? {
  count = @hall.transcript.next_number() - 1
  if count == 0 { return none }
  first = 1 + @rng.below(count)
  WordRange { first, last: min(first + @rng.below(most), count) }
}

fn Play.words_in(self, range: WordRange) -> List<Text> {
  var words = List<Text>()
  for number in range.first..=range.last {
    for word in @hall.transcript.word(number).text.words() { words.push(word) }
  }

  words
}

// Types a passage again, with a few words put in, left out or swapped, or with none.
fn Play.retype(edit self) {
  range = @range(max_words) else return
  var words = @words_in(range)
  if @rng.below(2) == 0 and not words.is_empty() { _ = words.remove(@rng.below(words.size)) }
  if @rng.below(2) == 0 {
    for word in @new_words(3) { words.insert(@rng.below(words.size + 1), word) }
  }

  if @rng.below(6) == 0 and not words.is_empty() {
    words.swap(@rng.below(words.size), @rng.below(words.size))
  }

  if @rng.below(4) == 0 { @hall.transcript.assign(range, @speaker, @hall.now) }
  @add_version()
  @fix(range, words)
}

fn Play.fix(edit self, range: WordRange, words: [Text]) {
  before = @words_in(range)
  if @word_count() - before.size + words.size > max_words { return }
  @hall.replace(range, words) catch :mixed_speakers { return }
  @undo = (range, before)
  @removed.extend(before.filter(word => not words.has(word)))
}

fn Play.latest(self) -> read Version { @versions[@versions.size - 1] }

fn Play.add_version(edit self) {
  var words = List<Word>()
  for number in 1..@hall.transcript.next_number() {
    Word { speaker, text: all } = @hall.transcript.word(number)
    for text in all.words() { words.push(Word { speaker, text }) }
  }

  if words != @latest().words { @versions.push(Version { words }) }
}

fn Play.wait(edit self, time: Duration) {
  end = @hall.now + time
  while @hall.next_turn(end) is some(updates) {
    for update in updates {
      @hall.display.apply(update)
      if update is :line(number, line) | :change(number, line) {
        @sent_at[number] = @versions.size - 1
        if line.voice is :speech(_) { @shown.extend(line.text.words().map(word => copy word)) }
      }
    }
  }
}

// ## The student

// What a correction says was said, and what it says wasn't.
data Note { now: List<Word>, was: List<List<Text>>, is_shortened: Bool }

fn split_words(text: Str) -> List<Text> {
  text.split('.').filter(word => not word.is_empty()).map(word => "{word}.")
}

// Reads a correction that has had its spaces taken out.
fn parse_note(text: Str) -> Note {
  var note = Note { now: [], was: [], is_shortened: text.contains("wordsfrom") }
  parts = text.trim_prefix("[Correction:").trim_prefix("[Correction").split('"').list()
  for index in 1..parts.size by 2 {
    lead = parts[index - 1].trim_prefix(",then")
    words = split_words(parts[index])
    if lead.ends_with("said") {
      speaker = names.first_where(name => lead.starts_with(name)) else panic("no speaker")
      note.now.extend(words.map(word => Word { speaker, text: word }))
    } else {
      note.was.push(words)
    }
  }

  note
}

fn has_run<T: Equal>(items: [T], run: [T]) -> Bool {
  List.filled_by(items.size + 1, start => start).any(start => items[start..].starts_with(run))
}

fn Version.texts(self) -> List<Text> { @words.map(word => copy word.text) + @later }

fn Play.check_note(self, note: Note, line_number: Int) {
  // It denies only words that the captioner took out, and its old text once stood together.
  for texts in note.was {
    expect texts.all(text => @removed.has(text) or note.now.any(word => word.text == text))
    expect note.is_shortened or @stood_together(texts)
  }

  // Its new text is true as it's sent. But an edit can push a note off a live display, which is
  // then sent it again as it was.
  sent_at = @sent_at[line_number]
  versions = if @is_live { @versions[..] } else { @versions[sent_at..sent_at + 1] }
  expect versions.any(version => has_run(version.words, note.now))
}

// A student's own captions can mix versions, since each correction reaches them in its own time.
// Even then, they don't leave out or repeat a word that was said and never taken out.
fn Play.stood_together(self, texts: [Text]) -> Bool {
  steady = @versions[0].later.filter(text => not @removed.has(text))
  run = texts.filter(text => steady.has(text)).sorted()
  @versions.any(version => {
    all = version.texts().filter(text => steady.has(text))
    List.filled_by(all.size + 1, start => all[start..].first_items(run.size).sorted()).has(run)
  })
}

// Returns who the student believes said each word, once they've read all of their display.
fn Play.read_display(self) -> Map<Text, Speaker> {
  var beliefs = Map<Text, Speaker>(), word = "", note_text = "", note_start = 0
  for index, line in @hall.display.lines {
    match line.voice {
      :speech(speaker) | :aside(:recap(speaker)) => for part in line.text.words() {
        word = if part.starts_with("x") { copy part } else { word + part }
        if word.ends_with(".") { beliefs[word] = speaker }
      }
      :aside(:correction) => {
        if note_text.is_empty() { note_start = index + 1 }
        note_text.add(line.text.replace(" ", ""))
        if not note_text.ends_with("]") { continue }
        note = parse_note(replace(edit note_text, ""))
        @check_note(note, note_start)
        for text in note.was.flat_map(texts => texts) {
          // An edit can put a word back above the note that denied it.
          is_back = @is_live and @removed.has(text) and @latest().texts().has(text)
          if not is_back { _ = beliefs.swap_remove(text) }
        }

        // A shortened note is taken to deny whatever is wrong.
        if note.is_shortened { beliefs.retain((text, _) => @latest().texts().has(text)) }
        for said in note.now { beliefs[said.text] = said.speaker }
      }
      else => {}
    }
  }

  beliefs
}

// ## The rules

fn check_lecture(seed: u64, mode: Mode, width: Int) {
  var play = Play(seed, mode, width)
  for _ in 0..40 { play.step() }

  // The student still has each word that they were shown, unless the captioner took it out.
  play.wait(1h)
  beliefs = play.read_display()
  for text in play.latest().texts() {
    if play.shown.has(text) and not play.removed.has(text) { expect beliefs.has(text) }
  }

  // Once they've recapped their gaps, the student has just what was said, and by whom.
  play.hall.reader.ask_for_recap_later()
  play.hall.transcript.end()
  play.wait(1h)
  expect play.hall.reader.has_finished()
  said = play.latest().words
  expect play.read_display() == Map.of(said, word => (copy word.text, copy word.speaker))
}

test "no note denies a word that a fix has kept, and the student ends up with them all" (
  seed: u64,
) {
  mode = each(Mode.live(1), Mode.live(3), Mode.live(50), Mode.settled(1s))
  check_lecture(seed, mode, each(8, 22))
}
