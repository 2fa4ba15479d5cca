// The state that all connections share: each lecture, and who may publish in it.
import shared_state { SharedState, Table, Tx, Visitor }
import tasks
import ./refusal { Refusal }
import ./transcript { Transcript }

const max_lectures_per_captioner = 100
const retention = 2h  // How long a lecture is kept after its captioner has left.
const lecture_changed = tasks.Notify.new()

pub shared port Campus = SharedState<Lectures>

pub type LectureName = Text
  where 1 <= it.size <= 64 and it.bytes.all(byte => byte is 'a'..='z' | '0'..='9' | '-' | '_')

// A name can be used again once its lecture has ended, while slow readers finish the old one.
pub type LectureId = distinct Int

type Status = captioned(seat: Int) | unattended(since: MonotonicTime)

type Lecture {
  captioner: Text,
  status: Status,
  transcript: Transcript = Transcript(),
  version: Int = 0,  // This goes up whenever the transcript changes.
}

pub type Lectures {
  by_id: Table<LectureId, Lecture> = Table(),
  ids: Table<Text, LectureId> = Table(),
  seat_count: Int = 0,
}
  // A lecture's id is its first seat's number, so no id is used twice.
  claim every id: LectureId { Int(id) <= @seat_count or not @by_id.has(id) }

  // A connection that has lost its seat never gets it back. Those excepted are only helpers.
  claim every method except [start, resume, lecture_to_edit] {
    every seat: Seat {
      if (old self).has_lost(seat) { @has_lost(seat) }
    }
  }

// Whether this seat has been given out, and has since been replaced or left.
spec fn Lectures.has_lost(self, seat: Seat) -> Bool {
  seat.number <= @seat_count and not @is_current(seat)
}

// One connection's right to publish in a lecture, which only `Lectures.open` gives out.
pub type Seat {
  pub readonly lecture: LectureId,
  pub readonly first_number: Int,  // The number that this connection's first word gets.
  number: Int,
}

pub fn new() -> SharedState<Lectures> { shared_state.new(Lectures {}, Lectures.visit_tables) }

fn Lectures.visit_tables(edit self, edit visitor: Visitor) {
  @by_id.visit_with_rows(edit visitor, Lecture.visit_tables)
  @ids.visit(edit visitor)
}

fn Lecture.visit_tables(edit self, edit visitor: Visitor) { @transcript.visit_tables(edit visitor) }

// ## Publishing

// Starts a lecture, or resumes the one of that name if it's this captioner's. Her earlier
// connection loses its seat, since it may be dead without our knowing.
pub fn Lectures.open(edit self, edit tx: Tx, name: LectureName, captioner: Str) -> Seat {
  // The new seat is in a lecture of hers, and every earlier seat in that lecture is lost.
  claim if succeeds {
    @is_current(result)
      and result.number == @seat_count
      and @by_id.get(result.lecture)?.captioner == captioner
  }

  claim if succeeds {
    every seat: Seat {
      if seat.lecture == result.lecture and seat.number <= old @seat_count { @has_lost(seat) }
    }
  }

  // Other captioners' lectures are left alone.
  claim every id: LectureId {
    if (old @by_id).get(id) is some(lecture) and lecture.captioner != captioner {
      identical(@by_id.at(id), lecture)
    }
  }

  @seat_count += 1
  if @find(name) is some(id) and not @by_id.at(id).transcript.has_ended {
    @resume(edit tx, id, captioner, @seat_count)
  } else {
    @start(name, captioner, @seat_count)
  }
}

fn Lectures.start(edit self, name: LectureName, captioner: Str, seat_number: Int) -> Seat {
  proved require seat_number <= @seat_count

  held = @by_id.count((_, lecture) => lecture.captioner == captioner)
  if held >= max_lectures_per_captioner { fail Refusal.full }

  id = LectureId(seat_number)
  @by_id.put(id, Lecture { captioner, status: :captioned(seat_number) })
  @ids.put(name, id)
  Seat { lecture: id, first_number: 1, number: seat_number }
}

fn Lectures.resume(
  edit self,
  edit tx: Tx,
  id: LectureId,
  captioner: Str,
  seat_number: Int,
) -> Seat {
  claim if succeeds {
    (old @by_id).get(id) is some(lecture) and lecture.captioner == captioner
  }

  edit lecture = @by_id.at_to_edit(id)
  if lecture.captioner != captioner { fail Refusal.name_taken }
  lecture.status = :captioned(seat_number)

  seat = Seat { lecture: id, first_number: lecture.transcript.next_number(), number: seat_number }
  @lecture_to_edit(edit tx, id).transcript.interrupt(:disconnected)
  seat
}

pub fn Lectures.leave(edit self, edit tx: Tx, seat: Seat, now: MonotonicTime) {
  claim not @is_current(seat)
  claim if not (old self).is_current(seat) { identical(self, old self) }

  if not @is_current(seat) { return }
  edit lecture = @lecture_to_edit(edit tx, seat.lecture)
  lecture.status = :unattended(now)
  if not lecture.transcript.has_ended { lecture.transcript.interrupt(:disconnected) }
}

// This is the only way for another module to change a transcript.
pub fn Lectures.publish<T>(
  edit self,
  edit tx: Tx,
  seat: Seat,
  change: pure fn(edit Transcript) -> T fails Refusal uses nothing,
) -> T {
  // A connection can change only its own lecture, and only until it's replaced.
  claim if not (old self).is_current(seat) { fails and identical(self, old self) }
  claim every id: LectureId {
    id == seat.lecture or identical(@by_id.get(id), (old @by_id).get(id))
  }

  if not @is_current(seat) { fail Refusal.replaced }
  change(edit @lecture_to_edit(edit tx, seat.lecture).transcript)
}

fn Lectures.is_current(self, seat: Seat) -> Bool {
  claim result == (@by_id.get(seat.lecture)?.status == Status.captioned(seat.number))

  @by_id.get(seat.lecture) is some(lecture) and lecture.status == :captioned(seat.number)
}

// Readers are woken once the edit has been committed.
fn Lectures.lecture_to_edit(edit self, edit tx: Tx, id: LectureId) -> edit Lecture {
  tx.wake_all(news(id))
  edit lecture = @by_id.at_to_edit(id)
  lecture.version += 1
  lecture
}

// ## Reading

// This is woken when the lecture's version changes.
pub fn news(id: LectureId) -> tasks.Notify { lecture_changed.derive(Int(id)) }

pub fn Lectures.find(self, name: LectureName) -> LectureId? { @ids.get(name) }

// Returns the transcript and its version, or none if the lecture has expired. The copy shares its
// words, and mustn't be held across a wait, or the next change would have to copy them all.
pub fn Lectures.snapshot(self, id: LectureId) -> (Transcript, Int)? {
  lecture = try @by_id.get(id)
  (lecture.transcript, lecture.version)
}

pub fn Lectures.version(self, id: LectureId) -> Int? { @by_id.get(id)?.version }

// ## Expiry

pub fn expire_in_background() {
  while tasks.sleep(1m) is :woke {
    now = Clock.monotonic()
    shared_state.change(Campus, (campus, tx) => campus.expire(edit tx, now))
  }
}

fn Lectures.expire(edit self, edit tx: Tx, now: MonotonicTime) {
  expired = @by_id.keys_where((_, lecture) => lecture.has_expired(now))
  @ids.retain((_, id) => not expired.has(id))
  for id in expired {
    @by_id.remove(id)
    tx.wake_all(news(id))
  }
}

fn Lecture.has_expired(self, now: MonotonicTime) -> Bool {
  @status is :unattended(since) and now - since >= retention
}
