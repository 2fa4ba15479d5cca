// A student's connection. It owns its Reader, so a slow or stalled student holds up nobody else.
import shared_state
import tasks
import server/listener
import ./lectures { Campus, LectureId, LectureName }
import ./places { Places }
import ./protocol
import ./reader { Profile, Reader }
import ./refusal { Refusal }
import ./screen { Update }

// How long a stalled student is given to take the marker, when their connection is ending.
const stop_marker_timeout = 1s

// What to send, and when to look again: at `wake_at`, or once the lecture is past `version`.
data Turn { updates: List<Update>, wake_at: MonotonicTime, version: Int }

pub fn serve(edit connection: listener.Connection, lecture: LectureName, profile: Profile) {
  claim never uses shared_state.change  // A student only reads.

  (id, joined) = join(lecture, profile) else return connection.send(Refusal.no_lecture.reply())
  _place = Places.reserve() else return connection.send(Refusal.full.reply())
  var student = joined
  follow(edit connection, edit student, id) catch reason {
    // If this fails, the connection is reset, so no `BYE` comes without the marker.
    tasks.limit_waits(stop_marker_timeout, () => {
      connection.send(format(student.stop_marker()))
      connection.flush()
    })

    connection.mark_idle()
    fail reason
  }
}

fn follow(edit connection: listener.Connection, edit student: Reader, id: LectureId) {
  connection.send("OK\n")
  loop {
    turn = advance(edit student, id)
      else return connection.send("{format(student.stop_marker())}BYE expired\n")

    connection.send(format(turn.updates))
    if student.has_finished() { return connection.send("BYE ended\n") }

    connection.mark_idle()
    line = wait_for_line(edit connection, id, turn) else continue
    connection.send(run_command(edit student, line) catch refusal { refusal.reply() })
  }
}

fn format(updates: [Update]) -> Text {
  updates.map(update => protocol.format_update(update)).join("")
}

fn join(lecture: LectureName, profile: Profile) -> (LectureId, Reader)? {
  id = try shared_state.read(Campus, campus => campus.find(lecture))
  (transcript, _) = try shared_state.read(Campus, campus => campus.snapshot(id))
  (id, Reader(profile, transcript, Clock.monotonic()))
}

fn advance(edit student: Reader, id: LectureId) -> Turn? {
  (transcript, version) = try shared_state.read(Campus, campus => campus.snapshot(id))
  now = Clock.monotonic()
  updates = student.advance(transcript, now)
  Turn { updates, wake_at: now + student.idle_time(transcript, now), version }
}

// Returns none if it's time for another turn before a whole line has arrived.
fn wait_for_line(edit connection: listener.Connection, id: LectureId, turn: Turn) -> List<u8>? {
  event = connection.wait_for_more_input_or(
    lectures.news(id),
    max(turn.wake_at - Clock.monotonic(), 0s),
    () => shared_state.read(Campus, campus => campus.version(id) != turn.version),
  )
  if event is not :input { return none }

  // read_line would wait for the rest of a partial line, and captions would stop meanwhile.
  is_too_long = connection.buffered_size() > protocol.max_line_size + 1
  if not connection.buffered().has('\n') and not is_too_long { return none }
  connection.read_line(protocol.max_line_size)
}

fn run_command(edit student: Reader, line: [u8]) -> Text {
  match protocol.parse_student_command(line) {
    :pace(pace) => student.pace = pace
    :width(width) => student.set_width(width)
    :position => student.ask_position()
    :jump => student.ask_to_jump(Clock.monotonic())
    :recap(extent) => student.ask_for_recap(extent)
    :recap_later => student.ask_for_recap_later()
  }

  "OK\n"
}
