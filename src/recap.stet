// Reads back the words of one gap. A recap's lines are never edited, so each is put together only
// when it's due, from the words as they then stand.
part proofs/recap

import ./transcript { Speaker, Transcript, WordRange }
import ./wrap { Width }

// Which of the gaps that have words are read back.
pub type Extent = latest | all

pub type Recap {
  pub readonly extent: Extent,
  pub readonly next_word: Int,
  pub readonly end: Int,               // The number after the gap's last.
  pub readonly rest: List<Text> = [],  // What's unsent of the last word taken, split at its spaces.
}

pub fn Recap.new(gap: WordRange, extent: Extent) -> Recap {
  Recap { extent, next_word: gap.first, end: gap.last + 1 }
}

// Returns the gap to read back next, or none if no gap has words.
pub fn next_gap(gaps: [WordRange], extent: Extent, transcript: Transcript) -> WordRange? {
  claim (result is none) == every gap in gaps { not has_words(gap, transcript) }
  claim if result is some(gap) { gaps.has(gap) and has_words(gap, transcript) }

  match extent {
    :latest => gaps.last_where(gap => words_in(gap, transcript) > 0)
    :all => gaps.first_where(gap => words_in(gap, transcript) > 0)
  }
}

fn words_in(gap: WordRange, transcript: Transcript) -> Int {
  transcript.count_words(gap.first, gap.last + 1)
}

// Returns the word that has been partly given, if there is one.
pub fn Recap.unfinished_word(self) -> Int? {
  if @rest.is_empty() { none } else { @next_word - 1 }
}

// Counts the words that this recap has yet to begin, given the reader's gaps.
pub fn Recap.words_left(self, gaps: [WordRange], transcript: Transcript) -> Int {
  match @extent {
    :latest => transcript.count_words(@next_word, @end)
    :all => gaps.sum(gap => words_in(gap, transcript))
  }
}

pub fn Recap.drop_rest(edit self) { @rest.clear() }

// Returns the parts of the next line, which goes below the label of `speaker`. It's empty if
// someone else's words are next. Deleted words are passed whatever the label, or if there's none.
pub fn Recap.take_line(
  edit self,
  transcript: Transcript,
  width: Width,
  speaker: Speaker?,
  can_take: fn(Int) -> Bool,
) -> List<Text> {
  // Words are given in order, once each and as they now stand, and only under their own label.
  claim @has_given(result, old self, transcript, speaker)
  claim every number in old @next_word..@next_word {
    1 <= number < transcript.next_number() and can_take(number)
  }

  claim if result.is_empty() and not (old @rest).is_empty() { @rest == old @rest }

  var line = List<Text>()
  if @unfinished_word() is some(number) and transcript.word(number).speaker != speaker {
    return line
  }

  loop {
    invariant @has_given(line, old self, transcript, speaker)
    invariant every number in old @next_word..@next_word {
      1 <= number < transcript.next_number() and can_take(number)
    }

    invariant if line.is_empty() and not (old @rest).is_empty() { @rest == old @rest }
    invariant @rest.is_empty() or transcript.find_word(@next_word - 1)?.speaker == speaker

    if @rest.first() is some(text) {
      part = wrap.first_part(text, width)
      if not fits_after(line, part, width) { return line }
      spec before = @rest
      if part.size == text.size { _ = @rest.remove(0) } else { @rest[0] = text[part.size..] }
      proof part_is_moved(line, part, before, @rest)
      line.push(part)
    } else {
      if not (@next_word_fits(transcript, line, width, speaker) and can_take(@next_word)) {
        return line
      }

      @rest = wrap.words(transcript.word(@next_word).text)
      proof strung_adds_up(line, @rest)
      @next_word += 1
    }
  }
}

// Returns whether the gap has another word that can begin on this line. A deleted one needs no
// room.
pub fn Recap.next_word_fits(
  self,
  transcript: Transcript,
  line: [Text],
  width: Width,
  speaker: Speaker?,
) -> Bool {
  if not @rest.is_empty() or @next_word == @end { return false }
  word = transcript.word(@next_word)
  parts = wrap.parts(word.text, width)
  parts.is_empty() or word.speaker == speaker and fits_after(line, parts[0], width)
}

pub fn line_text(line: [Text]) -> Text {
  claim result.bytes == line.join(" ")

  line.join(" ")
}

fn fits_after(line: [Text], part: Str, width: Width) -> Bool {
  wrap.fits(if line.is_empty() { part } else { "{line_text(line)} {part}" }, width)
}

// ## Terms for the claims

spec fn has_words(gap: WordRange, transcript: Transcript) -> Bool {
  transcript.words_between(gap.first, gap.last + 1) > 0
}

// Whether `line` is all that has left the recap since `before`, and is all this speaker's.
pub spec fn Recap.has_given(
  self,
  line: [Text],
  before: Recap,
  transcript: Transcript,
  speaker: Speaker?,
) -> Bool {
  @extent == before.extent
    and @end == before.end
    and before.next_word <= @next_word
    and wrap.strung(line + @rest, "")
      == wrap.strung(before.rest, "") + letters_between(transcript, before.next_word, @next_word)
    and (line.size == 0
      or before.rest.size == 0
      or transcript.find_word(before.next_word - 1)?.speaker == speaker)
    and every number in before.next_word..@next_word {
      letters_of(transcript, number).size == 0 or transcript.find_word(number)?.speaker == speaker
    }
}

spec fn letters_between(transcript: Transcript, first: Int, end: Int) -> [u8] {
  decreases end - first

  if end <= first { return [] }
  letters_between(transcript, first, end - 1) + letters_of(transcript, end - 1)
}

spec fn letters_of(transcript: Transcript, number: Int) -> [u8] {
  word = transcript.find_word(number) else return []
  word.text.word_list().flat_map(each => each)
}
