// Works out what the transcript's revisions mean for one reader.
import sorted { SortedMap }
import ./transcript { Speaker, Transcript, Word, WordRange }

const max_quoted_words = 12
const context_words = 2

// A passage as the reader was given it, and as it should have been.
pub data Correction { was: Word, now: Word }

pub type Corrections {
  seen_count: Int,             // How many of the transcript's revisions have been looked at.
  gaps: List<WordRange> = [],  // What the reader skipped, in order. It needs no correcting.

  // Each word that changed after it scrolled away, with the revision that holds what the reader
  // was last told of it.
  owed: SortedMap<Int, Int> = SortedMap(),
}
  claim @owed.is_valid()

pub fn Corrections.new(transcript: Transcript) -> Corrections {
  Corrections { seen_count: transcript.revision_count() }
}

pub fn Corrections.add_gap(edit self, gap: WordRange) { @gaps.push(gap) }

// Looks at the new revisions, and returns the words to change on the reader's page, which has those
// from `first_editable` up to `next_word`. Earlier words are left for `take_next`, and later ones
// will be right by the time that they're laid out.
pub fn Corrections.catch_up(
  edit self,
  transcript: Transcript,
  first_editable: Int,
  next_word: Int,
) -> Map<Int, Word> {
  // No revision of a word that the reader has is overlooked.
  claim every index in old @seen_count..transcript.revision_count() {
    number = transcript.revision(index).number
    if number < next_word and not (old self).was_skipped(number) {
      if number >= first_editable { result.has(number) } else { @owed.has(number) }
    }
  }

  claim every number, word in result {
    first_editable <= number < next_word and word == transcript.word(number)
  }

  var edits = Map<Int, Word>()
  for index in @seen_count..transcript.revision_count() {
    number = transcript.revision(index).number
    if number >= next_word or @was_skipped(number) { continue }
    if number >= first_editable {
      edits[number] = transcript.word(number)
    } else if not @owed.has(number) {
      _ = @owed.put(number, index)
    }
  }

  @seen_count = transcript.revision_count()
  edits
}

// Returns the earliest correction that the reader is owed. It's worded only now, so a word that was
// corrected twice needs one note, and one that was changed back needs none.
pub fn Corrections.take_next(
  edit self,
  transcript: Transcript,
  first_editable: Int,
) -> Correction? {
  loop {
    (range, correction) = try @take_passage(transcript)
    Correction { was, now } = correction
    if was.text == now.text and (was.speaker == now.speaker or now.text.is_empty()) { continue }
    if was.speaker != now.speaker { return correction }

    // A few words around a change show the reader where it belongs.
    before = @context(transcript, now.speaker, range.first, -1, first_editable).reversed()
    after = if before.is_empty() {
      @context(transcript, now.speaker, range.last, 1, first_editable)
    } else {
      List<Text>()
    }

    return Correction {
      was: Word { ..was, text: phrase(before + [was.text] + after) },
      now: Word { ..now, text: phrase(before + [now.text] + after) },
    }
  }
}

// Removes the first run of owed words that had one speaker, and have one now.
fn Corrections.take_passage(edit self, transcript: Transcript) -> (WordRange, Correction)? {
  start = try @owed.pop_first()
  var was = copy transcript.revision(start.value).was, now = copy transcript.word(start.key)
  var last = start.key
  for number in start.key + 1..start.key + max_quoted_words {
    told = transcript.revision(@owed.get(number) else break).was
    word = transcript.word(number)
    if told.speaker != was.speaker or word.speaker != now.speaker { break }

    _ = @owed.remove(number)
    was.text = phrase([was.text, told.text])
    now.text = phrase([now.text, word.text])
    last = number
  }

  (WordRange { first: start.key, last }, Correction { was, now })
}

// Returns the words on one side of `edge`, nearest first, as far as the reader knows them to be
// this speaker's.
fn Corrections.context(
  self,
  transcript: Transcript,
  speaker: Speaker,
  edge: Int,
  step: Int,
  first_editable: Int,
) -> List<Text> {
  var texts = List<Text>()
  for distance in 1..=context_words {
    number = edge + step * distance
    is_known = 1 <= number < first_editable and not @was_skipped(number) and not @owed.has(number)
    if not is_known or transcript.word(number).speaker != speaker { break }
    texts.push(transcript.word(number).text)
  }

  texts.filter(text => not text.is_empty())
}

fn phrase(texts: [Text]) -> Text { texts.filter(text => not text.is_empty()).join(" ") }

fn Corrections.was_skipped(self, number: Int) -> Bool {
  @gaps.get(@gaps.partition_point(gap => gap.last < number)) is some(gap) and gap.first <= number
}
