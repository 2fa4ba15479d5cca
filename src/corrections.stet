// Works out what the transcript's revisions mean for one reader.
import ./transcript { Transcript, Word, WordRange }

pub type Corrections {
  seen_count: Int,             // How many of the transcript's revisions have been looked at.
  gaps: List<WordRange> = [],  // What the reader skipped, in order. It needs no correcting.
}

pub fn Corrections.new(transcript: Transcript) -> Corrections {
  Corrections { seen_count: transcript.revision_count() }
}

pub fn Corrections.add_gap(edit self, gap: WordRange) { @gaps.push(gap) }

// Looks at the new revisions, and returns the words to change on the reader's page, which has those
// from `first_editable` up to `next_word`. Later words will be right by the time they're taken.
pub fn Corrections.catch_up(
  edit self,
  transcript: Transcript,
  first_editable: Int,
  next_word: Int,
) -> Map<Int, Word> {
  var edits = Map<Int, Word>()
  for index in @seen_count..transcript.revision_count() {
    number = transcript.revision(index).number
    if number >= next_word or @was_skipped(number) { continue }
    if number >= first_editable { edits[number] = transcript.word(number) }
  }

  @seen_count = transcript.revision_count()
  edits
}

fn Corrections.was_skipped(self, number: Int) -> Bool {
  @gaps.get(@gaps.partition_point(gap => gap.last < number)) is some(gap) and gap.first <= number
}
