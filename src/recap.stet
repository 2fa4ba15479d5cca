// Reads back the words of one gap. A recap's lines are never edited, so each is put together only
// when it's due, from the words as they then stand.
import ./transcript { Speaker, Transcript, WordRange }
import ./wrap { Width }

// Which of the gaps that have words are read back.
pub type Extent = latest | all

pub type Recap {
  pub readonly extent: Extent,
  pub readonly next_word: Int,
  pub readonly end: Int,  // The number after the gap's last.
  // The parts of the last word taken that are still to be sent.
  pub readonly rest: List<Text> = [],
}

pub fn Recap.new(gap: WordRange, extent: Extent) -> Recap {
  Recap { extent, next_word: gap.first, end: gap.last + 1 }
}

// Returns the gap to read back next, or none if no gap has words.
pub fn next_gap(gaps: [WordRange], extent: Extent, transcript: Transcript) -> WordRange? {
  match extent {
    :latest => gaps.last_where(gap => words_in(gap, transcript) > 0)
    :all => gaps.first_where(gap => words_in(gap, transcript) > 0)
  }
}

fn words_in(gap: WordRange, transcript: Transcript) -> Int {
  transcript.count_words(gap.first, gap.last + 1)
}

// Returns the word that has been partly given, if there is one.
pub fn Recap.unfinished_word(self) -> Int? {
  if @rest.is_empty() { none } else { @next_word - 1 }
}

// Counts the words that this recap has yet to begin, given the reader's gaps.
pub fn Recap.words_left(self, gaps: [WordRange], transcript: Transcript) -> Int {
  match @extent {
    :latest => transcript.count_words(@next_word, @end)
    :all => gaps.sum(gap => words_in(gap, transcript))
  }
}

pub fn Recap.drop_rest(edit self) { @rest.clear() }

// Returns the parts of the next line, which goes below the label of `speaker`. It's empty if
// someone else's words are next. Deleted words are passed whatever the label, or if there's none.
pub fn Recap.take_line(
  edit self,
  transcript: Transcript,
  width: Width,
  speaker: Speaker?,
  can_take: fn(Int) -> Bool,
) -> List<Text> {
  var line = List<Text>()
  if @unfinished_word() is some(number) and transcript.word(number).speaker != speaker {
    return line
  }

  loop {
    if @rest.first() is some(part) {
      if not fits_after(line, part, width) { return line }
      line.push(@rest.remove(0))
    } else {
      if not (@next_word_fits(transcript, line, width, speaker) and can_take(@next_word)) {
        return line
      }

      @rest = wrap.parts(transcript.word(@next_word).text, width)
      @next_word += 1
    }
  }
}

// Returns whether the gap has another word that can begin on this line. A deleted one needs no
// room.
pub fn Recap.next_word_fits(
  self,
  transcript: Transcript,
  line: [Text],
  width: Width,
  speaker: Speaker?,
) -> Bool {
  if not @rest.is_empty() or @next_word == @end { return false }
  word = transcript.word(@next_word)
  parts = wrap.parts(word.text, width)
  parts.is_empty() or word.speaker == speaker and fits_after(line, parts[0], width)
}

fn fits_after(line: [Text], part: Str, width: Width) -> Bool {
  wrap.fits(if line.is_empty() { part } else { "{line.join(" ")} {part}" }, width)
}
