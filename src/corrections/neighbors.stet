// Quotes a few words around a change, which show the reader where it belongs.
part of corrections

const neighbor_count = 2  // In numbers, each of which may hold many words.

// The neighbors are the numbers before the first that changed, or failing those, the numbers after
// the range. A passage that has several speakers, or has changed speaker, gets none.
fn Corrections.with_neighbors(
  self,
  transcript: Transcript,
  range: WordRange,
  take correction: Correction,
  first_editable: Int,
) -> Correction {
  proved require @is_quoted(transcript, range, correction)
  claim @is_reported(transcript, range, result)

  ([was], [now]) = (correction.was[..], correction.now[..]) else return correction
  if was.speaker != now.speaker { return correction }

  speaker = now.speaker
  first_change = @first_change_in(range)
  start = min(first_change - neighbor_count, range.first)
  before = @known_texts(transcript, speaker, range.first, start, first_editable).reversed()
  after = if before.is_empty() and first_change == range.first {
    @known_texts(transcript, speaker, range.last, range.last + neighbor_count, first_editable)
  } else {
    List<Text>()
  }

  Correction {
    ..correction,
    was: [Word { speaker, text: surround(before, was.text, after) }],
    now: [Word { speaker, text: surround(before, now.text, after) }],
  }
}

// A move's range can begin with numbers that haven't changed.
fn Corrections.first_change_in(self, range: WordRange) -> Int {
  for number in range.first..=range.last {
    if @outdated_by(number) is not none or @history.first_revisions.has(number) { return number }
  }

  range.last + 1
}

// Returns the texts beyond `edge` as far as `furthest`, nearest first. It stops where the reader
// doesn't know them to be this speaker's, and at a gap.
fn Corrections.known_texts(
  self,
  transcript: Transcript,
  speaker: Speaker,
  edge: Int,
  furthest: Int,
  first_editable: Int,
) -> List<Text> {
  var texts = List<Text>()
  step = (furthest - edge).sign()
  for distance in 1..=(furthest - edge).abs() {
    number = edge + step * distance
    was_sent = not @was_skipped(number) or @quoted.has(number)
    is_known = 1 <= number < first_editable and was_sent and not @owes(number)
    if not is_known or transcript.word(number).speaker != speaker { break }
    if transcript.interruption_before(max(number, number - step)) is not none { break }
    texts.push(transcript.word(number).text)
  }

  texts.filter(text => not text.is_empty())
}
