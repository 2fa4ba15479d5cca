// Why what one turn leaves true is still true when the next begins.
part of reader

pub proof fn stays_in_step(reader: Reader, before: Transcript, after: Transcript) {
  require reader.is_in_step(before) and transcript.records_changes(before, after)
  claim reader.is_in_step(after)
}

pub proof fn keeps_waiting(
  reader: Reader,
  before: Transcript,
  after: Transcript,
  earlier: MonotonicTime,
  later: MonotonicTime,
) {
  require reader.is_in_step(before) and transcript.records_changes(before, after)
  require reader.waits_to_settle(before, earlier) and earlier <= later
  claim reader.waits_to_settle(after, later)
}
