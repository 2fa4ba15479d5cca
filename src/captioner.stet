// A captioner's connection. Each command gets one reply, and never waits for a student.
import net
import shared_state
import server/auth_throttle
import server/config
import server/listener
import ./lectures { Campus, LectureName, Seat }
import ./protocol { CaptionerCommand }
import ./refusal { Refusal }
import ./transcript { Speaker, Transcript }

// The speaker belongs to the connection, since someone else may be talking by the time that a
// captioner has reconnected.
type Session { seat: Seat, speaker: Speaker? = none }

pub fn serve(
  edit connection: listener.Connection,
  lecture: LectureName,
  token: Str,
  tokens: config.Tokens,
) {
  var session = sign_in(connection.socket, lecture, token, tokens) catch refusal {
    return connection.send(refusal.reply())
  }

  connection.send("OK {session.seat.first_number}\n")
  loop {
    connection.mark_idle()
    line = connection.read_line(protocol.max_line_size)
    reply = session.run(protocol.parse_captioner_command(line)) catch refusal {
      // Either line may have been meant to change the speaker, so the words that follow it mustn't
      // go out under the last one's name.
      if refusal is :unknown_command { return connection.send(refusal.reply()) }
      if refusal is :bad_speaker { session.speaker = none }
      refusal.reply()
    }

    connection.send(reply)
  }
}

fn sign_in(socket: net.Conn, lecture: LectureName, token: Str, tokens: config.Tokens) -> Session {
  captioner = match auth_throttle.verify_token_text(socket, token, tokens) {
    :valid(name) => name
    :invalid => fail Refusal.bad_token
    :try_later => fail Refusal.try_later
  }

  Session { seat: shared_state.change(Campus, (campus, _) => campus.open(lecture, captioner)) }
}

fn Session.run(edit self, command: CaptionerCommand) -> Text {
  now = Clock.monotonic()
  match command {
    :speaker(name) => @speaker = name
    :say(words) => {
      speaker = @speaker else fail Refusal.no_speaker
      first = publish(@seat, transcript => transcript.say(speaker, words, now))
      return "OK {first}-{first + words.size - 1}\n"
    }
  }

  "OK\n"
}

fn publish<T: Owned>(
  seat: Seat,
  change: pure fn(edit Transcript) -> T fails Refusal uses nothing,
) -> T {
  if not config.has_memory_for_growth() { fail Refusal.full }
  shared_state.change(Campus, (campus, tx) => change(edit campus.transcript_to_edit(edit tx, seat)))
}
