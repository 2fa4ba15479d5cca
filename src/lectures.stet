// The state that all connections share: each lecture, and who may publish in it.
import shared_state { SharedState, Table, Tx, Visitor }
import tasks
import ./refusal { Refusal }
import ./transcript { Transcript }

const max_lectures_per_captioner = 100
const lecture_changed = tasks.Notify.new()

pub shared port Campus = SharedState<Lectures>

pub type LectureName = Text
  where 1 <= it.size <= 64 and it.bytes.all(byte => byte is 'a'..='z' | '0'..='9' | '-' | '_')

pub type LectureId = distinct Int

type Lecture {
  captioner: Text,
  transcript: Transcript = Transcript(),
  version: Int = 0,  // This goes up whenever the transcript changes.
}

pub type Lectures {
  by_id: Table<LectureId, Lecture> = Table(),
  ids: Table<Text, LectureId> = Table(),
  opened_count: Int = 0,
}

// One connection's right to publish in a lecture, which only `Lectures.open` gives out.
pub type Seat {
  pub readonly lecture: LectureId,
  pub readonly first_number: Int,  // The number that this connection's first word gets.
}

pub fn new() -> SharedState<Lectures> { shared_state.new(Lectures {}, Lectures.visit_tables) }

fn Lectures.visit_tables(edit self, edit visitor: Visitor) {
  @by_id.visit_with_rows(edit visitor, Lecture.visit_tables)
  @ids.visit(edit visitor)
}

fn Lecture.visit_tables(edit self, edit visitor: Visitor) { @transcript.visit_tables(edit visitor) }

// ## Publishing

// Starts a lecture, or resumes the one of that name if it's this captioner's.
pub fn Lectures.open(edit self, name: LectureName, captioner: Str) -> Seat {
  id = @find(name) else @create(name, captioner)
  lecture = @by_id.at(id)
  if lecture.captioner != captioner { fail Refusal.name_taken }
  Seat { lecture: id, first_number: lecture.transcript.next_number() }
}

fn Lectures.create(edit self, name: LectureName, captioner: Str) -> LectureId {
  held = @by_id.count((_, lecture) => lecture.captioner == captioner)
  if held >= max_lectures_per_captioner { fail Refusal.full }

  @opened_count += 1
  id = LectureId(@opened_count)
  @by_id.put(id, Lecture { captioner })
  @ids.put(name, id)
  id
}

// Readers are woken once the edit has been committed.
pub fn Lectures.transcript_to_edit(edit self, edit tx: Tx, seat: Seat) -> edit Transcript {
  edit lecture = @by_id.at_to_edit(seat.lecture)
  lecture.version += 1
  tx.wake_all(news(seat.lecture))
  lecture.transcript
}

// ## Reading

// This is woken when the lecture's version changes.
pub fn news(id: LectureId) -> tasks.Notify { lecture_changed.derive(Int(id)) }

pub fn Lectures.find(self, name: LectureName) -> LectureId? { @ids.get(name) }

pub fn Lectures.transcript(self, id: LectureId) -> read Transcript { @by_id.at(id).transcript }

pub fn Lectures.version(self, id: LectureId) -> Int { @by_id.at(id).version }
