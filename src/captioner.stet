// A captioner's connection. Each command gets one reply, and never waits for a student.
import net
import shared_state
import server/auth_throttle
import server/config
import server/listener
import ./lectures { Campus, LectureName, Seat }
import ./protocol { CaptionerCommand }
import ./refusal { Refusal }
import ./transcript { Speaker, Transcript }

// The speaker belongs to the connection, since someone else may be talking by the time that a
// captioner has reconnected.
unique type Session { seat: Seat, speaker: Speaker? = none, is_over: Bool = false }
  cleanup leave(seat)

pub fn serve(
  edit connection: listener.Connection,
  lecture: LectureName,
  token: Str,
  tokens: config.Tokens,
) {
  var session = sign_in(connection.socket, lecture, token, tokens) catch refusal {
    return connection.send(refusal.reply())
  }

  connection.send("OK {session.seat.first_number}\n")
  while not session.is_over {
    connection.mark_idle()
    line = connection.read_line(protocol.max_line_size)
    connection.send(session.respond(line))
  }
}

fn sign_in(socket: net.Conn, lecture: LectureName, token: Str, tokens: config.Tokens) -> Session {
  // A seat is asked for only in the name that the token belongs to.
  claim before lectures.Lectures.open(captioner: asked) {
    last auth_throttle.verify_token_text(_, token, tokens) returned :valid(name) and name == asked
  }

  captioner = match auth_throttle.verify_token_text(socket, token, tokens) {
    :valid(name) => name
    :invalid => fail Refusal.bad_token
    :try_later => fail Refusal.try_later
  }

  Session {
    seat: shared_state.change(Campus, (campus, tx) => campus.open(edit tx, lecture, captioner)),
  }
}

fn leave(seat: Seat) {
  now = Clock.monotonic()
  shared_state.change(Campus, (campus, tx) => campus.leave(edit tx, seat, now))
}

fn Session.respond(edit self, line: [u8]) -> Text {
  @run(protocol.parse_captioner_command(line)) catch refusal {
    // A refused `SPEAKER` or an unknown command may have been meant to change the speaker, so the
    // words that follow it mustn't go out under the last one's name.
    if protocol.is_speaker_command(line) { @speaker = none }
    if protocol.has_speech(line) { mark_refused_words(@seat) }
    if refusal is :unknown_command | :replaced { @is_over = true }
    refusal.reply()
  }
}

fn mark_refused_words(seat: Seat) {
  // A connection that was replaced got its marker then.
  publish(seat, transcript => transcript.interrupt(:refused)) catch _ {}
}

fn Session.run(edit self, command: CaptionerCommand) -> Text {
  // Only `SPEAKER` changes who speaks, and each command hands the transcript just what it names.
  claim @speaker == if command is :speaker(name) { name } else { old @speaker }
  claim before Transcript.say(_, given, texts, _) {
    old @speaker == given and command is :say(words) and texts == words
  }

  claim before Transcript.fix(_, given, texts, _) {
    command is :fix(range, words) and given == range and texts == words
  }

  claim before Transcript.delete(_, given, _) { command == :delete(given) }
  claim before Transcript.assign(_, given, speaker, _) { command == :assign(given, speaker) }

  adds_data = command is not :speaker(_) | :end
  if adds_data and not config.has_memory_for_growth() { fail Refusal.full }

  now = Clock.monotonic()
  match command {
    :speaker(name) => @speaker = name
    :say(words) => {
      speaker = @speaker else fail Refusal.no_speaker
      first = publish(@seat, transcript => transcript.say(speaker, words, now))
      return "OK {first}-{first + words.size - 1}\n"
    }
    :fix(range, words) => publish(@seat, transcript => transcript.fix(range, words, now))
    :delete(range) => publish(@seat, transcript => transcript.delete(range, now))
    :assign(range, name) => publish(@seat, transcript => transcript.assign(range, name, now))
    :end => {
      publish(@seat, transcript => transcript.end())
      @is_over = true
    }
  }

  "OK\n"
}

fn publish<T: Owned>(
  seat: Seat,
  change: pure fn(edit Transcript) -> T fails Refusal uses nothing,
) -> T {
  shared_state.change(Campus, (campus, tx) => campus.publish(edit tx, seat, change))
}
