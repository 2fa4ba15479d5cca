// These tests run the real main on a simulated network and clock.
import tasks
import server/scenarios { checkpoint, send_sigterm, wait, write_bytes, write_bytes_until }
import ./display { Display }
import ./hall { numbered }
import ./page { Line, Voice }
import ./screen { Update }
import ./wrap

with scenarios

const cora = "coras-token-0123456789"
const dev = "devs-token-9876543210"

fn with_server(scenario: fn()) {
  scenarios.run(
    main,
    settings: ["--listen", "127.0.0.1:8090", "CAPTIONERS=cora:{cora},dev:{dev}"],
    scenario,
  )
}

// Sends lines on the named connection, which stays open, and returns what arrives until a pause.
fn send(connection: Str, lines: Str) -> Text {
  write_bytes(connection, "{lines}\n", 1s).bytes().utf8_lossy().trim_end()
}

// Like `send`, for lines after which the server has to close the connection.
fn send_last(connection: Str, lines: Str) -> Text {
  reply = write_bytes(connection, "{lines}\n", 1s)
  expect reply.is_closed()
  reply.bytes().utf8_lossy().trim_end()
}

// Returns the lines that have arrived, and those that do in the given time.
fn receive(connection: Str, time: Duration) -> List<Text> {
  text = write_bytes_until(connection, "", time, _ => false).bytes().utf8_lossy()
  text.lines().map(line => copy line)
}

// ## Captioners

test "a captioner's words are numbered within her lecture" {
  with_server(() => {
    expect send("cora", "CAPTION bio {cora}\nSPEAKER Ann\nSAY the cell") == "OK 1\nOK\nOK 1-2"
    expect send("dev", "CAPTION law {dev}\nSPEAKER Bob\nSAY torts") == "OK 1\nOK\nOK 1-1"
    expect send("cora", "SAY divides") == "OK 3-3"
  })
}

test "only a lecture's own captioner can publish in it" {
  with_server(() => {
    expect send("cora", "CAPTION bio {cora}") == "OK 1"
    expect send_last("guest", "CAPTION bio guess\nSPEAKER Ann\nSAY no exam") == "ERR bad_token"
    expect send_last("blank", "CAPTION bio\nSPEAKER Ann\nSAY no exam") == "ERR bad_token"
    expect send_last("dev", "CAPTION bio {dev}\nSPEAKER Ann\nSAY no exam") == "ERR name_taken"
    expect send_last("rude", "SAY no exam") == "ERR unknown_command"
    expect send("cora", "SPEAKER Ann\nSAY hello") == "OK\nOK 1-1"
  })
}

test "when two captioners ask for one name at once, one of them gets it" {
  with_server(() => {
    replies =
      simulate(only: [], () => tasks.map([cora, dev], token => send(token, "CAPTION bio {token}")))
    expect replies.sorted() == ["ERR name_taken", "OK 1"]
  })
}

test "words that follow a failed change of speaker aren't given to the last speaker" {
  with_server(() => {
    expect send("cora", "CAPTION bio {cora}\nSAY hello") == "OK 1\nERR no_speaker"
    expect send("cora", "SPEAKER Ann\nSPEAKER\nSAY why") == "OK\nERR bad_speaker\nERR no_speaker"
    expect send_last("cora", "SPEAKER Ann\nSPEKER Bob\nSAY why") == "OK\nERR unknown_command"
    expect send("again", "CAPTION bio {cora}\nSAY why") == "OK 1\nERR no_speaker"
  })
}

test "a refused ASSIGN doesn't change who speaks next" {
  with_server(() => {
    expect send("cora", "CAPTION bio {cora}\nSPEAKER Ann\nSAY so") == "OK 1\nOK\nOK 1-1"
    expect send("cora", "ASSIGN 1\nSAY why") == "ERR bad_speaker\nOK 2-2"
  })
}

test "a line that's too long ends the connection" {
  with_server(() => {
    expect send("cora", "CAPTION bio {cora}\nSPEAKER Ann") == "OK 1\nOK"
    expect send("cora", "SAY {"a".repeat(4_092)}") == "OK 1-1"
    expect send_last("cora", "SAY {"a".repeat(4_093)}") == "BYE too_long"
  })
}

test "a shutdown says goodbye, and doesn't wait for idle clients" {
  with_server(() => {
    expect send("cora", "CAPTION bio {cora}") == "OK 1"
    since = checkpoint()
    send_sigterm()
    expect since.exit_codes() == [0]
    expect checkpoint().at - since.at < 1000
    expect receive("cora", 1s) == ["BYE shutdown"]
  })
}

// ## Students

// Cora is captioning `bio`, where Ann is the speaker.
fn with_lecture(scenario: fn()) {
  with_server(() => {
    expect send("cora", "CAPTION bio {cora}\nSPEAKER Ann") == "OK 1\nOK"
    scenario()
  })
}

test "each student gets the words at their own width and pace" {
  with_lecture(() => {
    expect send("laptop", "READ bio live width=80 pace=600") == "OK"
    expect send("phone", "READ bio live width=12 pace=60") == "OK"
    expect send("cora", "SAY a cell is the unit") == "OK 1-5"
    expect receive("laptop", 1s) == ["LINE 1 speaker >> Ann:", "LINE 2 speech a cell is the unit"]
    expect receive("phone", 2s) == ["LINE 1 speaker >> Ann:", "LINE 2 speech a cell is"]

    expect send("cora", "SAY of life") == "OK 6-7"
    expect receive("laptop", 100ms) == ["EDIT 2 speech a cell is the unit of life"]
    expect receive("phone", 3s) == ["LINE 3 speech the unit of"]
  })
}

test "a student gets only the lecture that they asked for, and can't publish in it" {
  with_lecture(() => {
    expect send_last("lost", "READ law live") == "ERR no_lecture"
    expect send("sam", "READ bio live") == "OK"
    expect send("dev", "CAPTION law {dev}\nSPEAKER Bob\nSAY torts") == "OK 1\nOK\nOK 1-1"
    expect send("sam", "SAY no exam") == "ERR unknown_command"
    expect receive("sam", 5s) == []
  })
}

test "a student can change pace, and captions go on while the command is half typed" {
  with_lecture(() => {
    expect send("sam", "READ bio live width=8 pace=30") == "OK"
    _ = write_bytes("sam", "PACE 10", 100ms)
    expect send("cora", "SAY cells divide often enough") == "OK 1-4"
    expect receive("sam", 5s) == ["LINE 1 speaker >> Ann:", "LINE 2 speech cells"]
    expect send("sam", "00") == "OK"
    expect receive("sam", 2s).size == 3
    expect send("sam", "PACE 0") == "ERR bad_option"
  })
}

test "a stray key doesn't end a student's captions" {
  with_lecture(() => {
    expect send("sam", "READ bio live") == "OK"
    _ = write_bytes("sam", "J", 100ms)
    wait(2m, jumps: 10)
    expect send("cora", "SAY cells") == "OK 1-1"
    expect receive("sam", 2s) == ["LINE 1 speaker >> Ann:", "LINE 2 speech cells"]
  })
}

test "a client can pause anywhere in a command, but not in its first line" {
  with_lecture(() => {
    expect send("sam", "READ bio live") == "OK"
    (client, command) = each(("sam", "PACE 100"), ("cora", "SPEAKER Bo"))
    at = each(0..=command.size)
    _ = write_bytes(client, command[..at], 100ms)
    _ = write_bytes("stranger", "READ", 100ms)
    wait(1h, jumps: 10)
    expect send(client, command[at..]) == "OK"
    expect receive("stranger", 1s) == ["BYE idle"]
  })
}

test "a student's endless line ends the connection" {
  with_lecture(() => {
    expect send("sam", "READ bio live") == "OK"
    expect write_bytes("sam", "a".repeat(4_098), 1s).bytes()
      == "LINE 1 gap [Gap: captions stopped]\nBYE too_long\n"
  })
}

test "a braille display gets whole lines, once they've settled" {
  with_lecture(() => {
    expect send("braille", "READ bio settled width=14 settle=5") == "OK"
    expect send("cora", "SAY a cell") == "OK 1-2"
    expect send("cora", "SAY is the unit") == "OK 3-5"
    expect receive("braille", 4s) == []
    expect receive("braille", 4s)
      == ["LINE 1 speaker >> Ann:", "LINE 2 speech a cell is the", "LINE 3 speech unit"]
  })
}

test "a student who falls behind is told how far" {
  with_lecture(() => {
    expect send("sam", "READ bio live width=49 pace=60\nWHERE")
      == "OK\nOK\nLINE 1 status [Up to date]"
    expect send("cora", "SAY {"cell ".repeat(100)}") == "OK 1-100"
    expect receive("sam", 26s).last() == "LINE 5 status [Behind: 24s, 80 words. JUMP to catch up]"
  })
}

test "a student can jump to the present" {
  with_lecture(() => {
    expect send("sam", "READ bio live width=24 pace=60") == "OK"
    expect send("cora", "SAY {"cell ".repeat(100)}") == "OK 1-100"
    expect receive("sam", 3s).size == 2
    expect send("sam", "JUMP") == "OK\nLINE 3 gap [Gap: 95 words skipped]"
  })
}

test "a student who joins late is told what they missed, and can start further back" {
  with_lecture(() => {
    expect send("cora", "SAY one two") == "OK 1-2"
    wait(5s)
    expect send("cora", "SAY three") == "OK 3-3"

    expect send("now", "READ bio live") == "OK\nLINE 1 gap [Gap: 3 words skipped]"
    expect send("back", "READ bio live back=2") == "OK\nLINE 1 gap [Gap: 2 words skipped]"
    back = each("all", "9223372036854775807")
    expect send("all", "READ bio live back={back}") == "OK\nLINE 1 speaker >> Ann:"

    expect receive("now", 3s) == []
    expect receive("back", 1s) == ["LINE 2 speaker >> Ann:", "LINE 3 speech three"]
    expect receive("all", 1s) == ["LINE 2 speech one two three"]
  })
}

test "a student who stops reading holds up nobody, and has lost nothing when they go on" {
  with_lecture(() => {
    for student in ["stalled", "sam"] {
      expect send(student, "READ bio live width=8 pace=1000") == "OK"
    }

    // Each word fills a line and takes 4 KB, so these are more than a socket can hold.
    word = "cells" + "\u{301}".repeat(2_000)
    expect send("cora", "SAY {word}\n".repeat(30).trim_end()).ends_with("OK 30-30")
    lines = receive("sam", 5s)
    expect lines[1..] == List.filled_by(30, i => "LINE {i + 2} speech {word}")
    expect receive("stalled", 5s) == lines
  })
}

// ## Corrections

test "one correction is an edit, a labeled correction or unseen, as each display needs" {
  with_lecture(() => {
    expect send("laptop", "READ bio live width=80") == "OK"
    expect send("braille", "READ bio settled width=80 settle=1") == "OK"
    expect send("patient", "READ bio settled width=80 settle=10") == "OK"
    expect send("cora", "SAY the sell wall") == "OK 1-3"
    for student in ["laptop", "braille"] {
      expect receive(student, 2s) == ["LINE 1 speaker >> Ann:", "LINE 2 speech the sell wall"]
    }

    expect send("cora", "FIX 2 cell") == "OK"
    expect receive("laptop", 1s) == ["EDIT 2 speech the cell wall"]
    expect receive("braille", 1s)
      == [`LINE 3 correction [Correction: Ann said "the cell", not "the sell"]`]
    expect receive("patient", 10s) == ["LINE 1 speaker >> Ann:", "LINE 2 speech the cell wall"]
  })
}

test "a captioner can reassign and delete words, and a refused correction changes nothing" {
  with_lecture(() => {
    expect send("sam", "READ bio live rows=9") == "OK"
    expect send("cora", "SAY so\nSPEAKER Bob\nSAY why") == "OK 1-1\nOK\nOK 2-2"
    expect receive("sam", 3s).size == 4
    expect send("cora", "FIX 1-2 no\nFIX 3 no") == "ERR mixed_speakers\nERR bad_range"
    expect send("cora", "DELETE 1-2") == "ERR mixed_speakers"
    expect receive("sam", 1s) == []

    expect send("cora", "ASSIGN 2 Ann") == "OK"
    expect receive("sam", 1s) == ["DROP 4", "DROP 3", "EDIT 2 speech so why"]
    expect send("cora", "DELETE 1") == "OK"
    expect receive("sam", 1s) == ["EDIT 2 speech why"]
  })
}

test "a fix can't cover more than 2,000 numbers, and a deletion can" {
  with_lecture(() => {
    expect send("cora", "SAY{" um".repeat(1_250)}\n".repeat(2).trim_end())
      == "OK 1-1250\nOK 1251-2500"
    wait(2s)
    _ = ask("READ bio settled width=80 pace=1000 settle=1", "[Gap: 2,500 words skipped]")
    expect send("cora", "SAY do not mix") == "OK 2501-2503"
    _ = read_until("do not mix")
    expect send("cora", "FIX 1-2503 do not mix\nFIX 503-2503 do not mix")
      == "ERR bad_range\nERR bad_range"
    expect receive("sam", 10s) == []

    expect send("cora", "FIX 504-2503 do not mix") == "OK"
    expect unwrapped(read_until("]"))[0]
      .starts_with(`correction [Correction: Ann said "do not mix", not the`)
    expect send("cora", "DELETE 1-2503") == "OK"
  })
}

test "a fix across a reconnection or refused words denies only the word that it took out" {
  with_lecture(() => {
    expect send("sam", "READ bio settled width=80 pace=1000 settle=1") == "OK"
    expect send("cora", "SAY Take it um with") == "OK 1-4"
    (captioner, commands, replies) = each(
      ("again", "CAPTION bio {cora}\nSPEAKER Ann", "OK 5\nOK"),
      ("cora", "SAY \u{7}", "ERR bad_text"),
    )
    expect send(captioner, "{commands}\nSAY food") == "{replies}\nOK 5-5"
    _ = read_until("food")
    expect send(captioner, "FIX 1-5 Take it with food\nEND") == "OK\nOK"
    expect read_until("BYE ended") == [
      `correction [Correction: Ann said "Take it with food", not "Take it um with food"]`,
      "status [End of lecture]",
      "BYE ended",
    ]
  })
}

test "a student who jumps just after a fix keeps the word that it pushed along" {
  with_lecture(() => {
    (mode, lines) = each(
      (
        "settled settle=1",
        `gap [Gap: 5 words skipped] correction [Correction: Ann said "this lab please do not mix", not "this lab do not mix"]`,
      ),
      ("live rows=3", "speech do not mix gap [Gap: 3 words skipped]"),
    )
    expect send("sam", "READ bio {mode} width=20 pace=300") == "OK"
    _ = write_bytes("cora", "SAY In this lab do not mix these two acids\n", 1ms)
    _ = read_until("In this lab do not")
    _ = write_bytes_until("cora", "FIX 4-6 please do not mix\n", 100ms, _ => false)
    _ = write_bytes("cora", "END\n", 1ms)
    expect ask("JUMP", "BYE ended")
      .join(" ")
      .ends_with("OK {lines} status [End of lecture] BYE ended")
  })
}

// Sam's display can't be edited, and has all of what Ann has said.
fn after_reading(speech: Str, scenario: fn()) {
  with_lecture(() => {
    expect send("sam", "READ bio settled width=80 pace=1000 settle=1") == "OK"
    expect send("cora", "SAY {speech}") == "OK 1-{speech.words().count()}"
    _ = receive("sam", 10s)
    scenario()
  })
}

// Returns the text of all that Sam is sent for these commands, which has to be corrections.
fn notes_for(commands: Str) -> Text {
  expect send("cora", commands).lines() == commands.lines().map(_ => "OK")
  lines = receive("sam", 1m)
  expect lines.all(line => line.words().get(2) == "correction")
  lines.map(line => line.words().list()[3..].join(" ")).join(" ")
}

test "a fix that reorders words, or changes their case and punctuation, gets one note" {
  (speech, command, change) = each(
    (
      "so add water to acid now",
      "FIX 3-5 acid to water",
      `"so add acid to water", not "so add water to acid"`,
    ),
    (
      "we never mix these",
      "FIX 1-3 Never, ever mix",
      `"Never, ever mix these", not "we never mix these"`,
    ),
  )
  after_reading(speech, () => {
    expect notes_for(command) == "[Correction: Ann said {change}]"
  })
}

test "a change of speaker after a move quotes the words as they now stand" {
  after_reading("do not mix these", () => {
    expect notes_for("FIX 1-3 please do not mix")
      == `[Correction: Ann said "please do not mix these", not "do not mix these"]`
    expect notes_for("ASSIGN 1-4 Bob")
      == `[Correction: Bob, not Ann, said "please do not mix these"]`
  })
}

test "a deletion's note writes out twenty words, and gives the ends of more" {
  after_reading(numbered(1, 20), () => {
    expect notes_for("DELETE 1-20") == "[Correction: Ann did not say \"{numbered(1, 20)}\"]"
    expect send("cora", "SAY {numbered(21, 41)}") == "OK 21-41"
    _ = read_until("w41")
    expect notes_for("DELETE 21-41")
      == `[Correction: Ann did not say the 21 words from "w21 w22 w23 w24" to "w38 w39 w40 w41"]`
  })
}

test "two speakers' words are deleted separately, and each gets a note" {
  after_reading("one two", () => {
    expect send("cora", "SPEAKER Bob\nSAY three") == "OK\nOK 3-3"
    _ = read_until("three")
    expect send("cora", "DELETE 1-3") == "ERR mixed_speakers"
    expect receive("sam", 1m) == []
    expect notes_for("DELETE 1-2\nDELETE 3")
      == `[Correction: Ann did not say "one two"] [Correction: Bob did not say "three"]`
  })
}

test "a recap leaves out the word that an edit pushed ahead of the jump" {
  with_lecture(() => {
    expect send("sam", "READ bio live width=20 pace=300 rows=3") == "OK"
    _ = write_bytes("cora", "SAY In this lab do not mix these two acids\n", 1ms)
    _ = read_until("In this lab do not")
    _ = write_bytes_until("cora", "FIX 4-6 please do not mix\n", 100ms, _ => false)
    expect ask("JUMP", "skipped]") == [
      "EDIT 2 speech In this lab please",
      "OK",
      "speech do not mix",
      "gap [Gap: 3 words skipped]",
    ]
    expect ask("RECAP", "recap]") == ok + recap_by_ann("these two acids") + end_of_recap
  })
}

const forty_words = numbered(1, 40)

test "a student who is partway through a word hears of its new speaker before any more of it" {
  with_lecture(() => {
    expect send("sam", "READ bio settled width=20 pace=120 settle=1") == "OK"
    expect send("cora", "SAY x\nFIX 1 {forty_words}") == "OK 1-1\nOK"
    expect receive("sam", 3s) == ["LINE 1 speaker >> Ann:", "LINE 2 speech w1 w2 w3 w4 w5 w6 w7"]
    expect send("cora", "ASSIGN 1 Bob") == "OK"
    expect receive("sam", 1s) == []

    lines = receive("sam", 1m)
    expect lines[0] == "LINE 3 correction [Correction: Bob,"
    expect lines[5..7] == ["LINE 8 speaker >> Bob:", "LINE 9 speech w8 w9 w10 w11 w12"]
  })
}

test "students who join while words are said and corrected all end up with the correction" {
  with_lecture(() => {
    clients = [
      ("cora", "SAY sell\nFIX 1 cell"),
      ("sam", "READ bio live back=all"),
      ("sue", "READ bio live back=all"),
    ]
    replies = simulate(only: [], () => tasks.map(clients, ((name, lines)) => send(name, lines)))
    expect replies[0] == "OK 1-1\nOK"
    for i in 1..3 {
      expect "{replies[i]}\n{receive(clients[i].0, 5s).join("\n")}"
        == "OK\nLINE 1 speaker >> Ann:\nLINE 2 speech cell"
    }
  })
}

// ## Interruptions and the end

test "a captioner who reconnects carries on, and students see where she was away" {
  with_lecture(() => {
    expect send("sam", "READ bio live pace=1000") == "OK"
    expect send("cora", "SAY before") == "OK 1-1"
    was_closed = each(true, false)
    if was_closed { scenarios.close("cora") }

    expect send("again", "CAPTION bio {cora}\nSPEAKER Bob\nSAY after") == "OK 2\nOK\nOK 2-2"
    if not was_closed { expect send_last("cora", "SAY stale") == "ERR replaced" }
    expect receive("sam", 2s) == [
      "LINE 1 speaker >> Ann:",
      "LINE 2 speech before",
      "LINE 3 gap [Gap: captioner disconnected]",
      "LINE 4 speaker >> Bob:",
      "LINE 5 speech after",
    ]
  })
}

// Returns the text of each line that a new student is sent of the whole lecture.
fn read_from_start() -> List<Text> {
  reply = write_bytes_until("sam", "READ bio live pace=1000 back=all\n", 5s, _ => false)
  reply.bytes().utf8_lossy().lines()[1..].map(line => line.words().list()[3..].join(" "))
}

test "a replaced connection can't change the lecture, or interrupt it by closing" {
  with_lecture(() => {
    expect send("cora", "SAY before") == "OK 1-1"
    expect send("again", "CAPTION bio {cora}\nSPEAKER Ann\nSAY after") == "OK 2\nOK\nOK 2-2"
    stale = each("SAY stale", "FIX 1 stale", "DELETE 1", "ASSIGN 1 Bob", "END")
    expect send_last("cora", stale) == "ERR replaced"
    expect send("again", "SAY all") == "OK 3-3"

    expect read_from_start()
      == [">> Ann:", "before", "[Gap: captioner disconnected]", ">> Ann:", "after all"]
  })
}

test "words sent as a connection is replaced come before the gap, or are refused" {
  with_lecture(() => {
    clients = [("cora", "SAY old"), ("again", "CAPTION bio {cora}\nSPEAKER Bob\nSAY new")]
    replies = simulate(only: [], () => tasks.map(clients, ((name, lines)) => send(name, lines)))
    texts = read_from_start()
    after: List<Text> = ["[Gap: captioner disconnected]", ">> Bob:", "new"]
    if replies[0] == "OK 1-1" {
      expect replies[1] == "OK 2\nOK\nOK 2-2" and texts == [">> Ann:", "old"] + after
    } else {
      expect replies == ["ERR replaced", "OK 1\nOK\nOK 1-1"] and texts == after
    }
  })
}

test "students see a gap where words were refused" {
  with_lecture(() => {
    expect send("cora", "SAY do\nSAY not\u{200e}\nSAY mix them") == "OK 1-1\nERR bad_text\nOK 2-3"
    expect read_from_start()
      == [">> Ann:", "do", "[Gap: words may be missing]", ">> Ann:", "mix them"]
  })
}

test "the marker for refused words stays when they're sent again" {
  with_lecture(() => {
    expect send("sam", "READ bio settled width=80 pace=1000 settle=1") == "OK"
    expect send("cora", "SAY שלום\u{200F}") == "ERR bad_text"
    expect send("cora", "SAY שלום") == "OK 1-1"
    expect receive("sam", 10s)
      == ["LINE 1 gap [Gap: words may be missing]", "LINE 2 speaker >> Ann:", "LINE 3 speech שלום"]
  })
}

type Attempt = say | say_unsafe_text | say_nothing | name_speaker | name_nobody | fix_nothing
type Attempts = List<Attempt> where it.size <= 12

test "each word that's sent is shown or leaves a gap, and nothing else does" (attempts: Attempts) {
  var lines = "", expected = List<Text>(), has_speaker = true
  for index, attempt in attempts {
    lines.add(match attempt {
      :say => "SAY w{index}\n"
      :say_unsafe_text => "SAY w{index}\u{1b}\n"
      :say_nothing => "SAY \u{a0}\n"
      :name_speaker => "SPEAKER Ann\n"
      :name_nobody => "SPEAKER\n"
      :fix_nothing => "FIX 0 w\n"
    })

    if attempt is :name_speaker | :name_nobody { has_speaker = attempt is :name_speaker }
    if attempt is :say | :say_unsafe_text {
      expected.push(if attempt is :say and has_speaker { "w{index}" } else { "gap" })
    }
  }

  expected.dedup()
  with_lecture(() => {
    _ = write_bytes("cora", lines, 1s)
    shown = read_from_start()
      .filter(text => text != ">> Ann:")
      .map(text => if text.starts_with("[Gap:") { "gap" } else { copy text })
    expect shown.join(" ") == expected.join(" ")
  })
}

test "a slow student finishes an ended lecture, though another has taken its name" {
  with_lecture(() => {
    expect send("sam", "READ bio live pace=30") == "OK"
    expect send_last("cora", "SAY good night\nEND\nSAY more") == "OK 1-2\nOK"
    expect send("dev", "CAPTION bio {dev}\nSPEAKER Bob\nSAY good morning all") == "OK 1\nOK\nOK 1-3"
    expect receive("sam", 10s) == [
      "LINE 1 speaker >> Ann:",
      "LINE 2 speech good night",
      "LINE 3 status [End of lecture]",
      "BYE ended",
    ]
  })
}

test "a lecture is forgotten two hours after its captioner leaves, and not while she's there" {
  with_lecture(() => {
    expect send("sam", "READ bio live") == "OK"
    wait(3h, jumps: 10)
    scenarios.close("cora")
    wait(119m, jumps: 10)
    expect receive("sam", 1s) == ["LINE 1 gap [Gap: captioner disconnected]"]

    expect receive("sam", 3m) == ["LINE 2 gap [Gap: captions stopped]", "BYE expired"]
    expect send_last("late", "READ bio live") == "ERR no_lecture"
    expect send("dev", "CAPTION bio {dev}") == "OK 1"
  })
}

test "a student whose captions are cut short is told so at once, on their display" {
  with_lecture(() => {
    expect send("sam", "READ bio live width=20 pace=60") == "OK"
    expect send("cora", "SAY {forty_words}") == "OK 1-40"
    expect receive("sam", 3s).last() == "LINE 2 speech w1 w2 w3 w4 w5 w6 w7"

    marker = "LINE 3 gap [Gap: captions\nLINE 4 gap stopped]"
    if each(true, false) {
      send_sigterm()
      expect receive("sam", 100ms).join("\n") == "{marker}\nBYE shutdown"
    } else {
      expect send_last("sam", "a".repeat(5_000)) == "{marker}\nBYE too_long"
    }
  })
}

test "captions that expire stop with a marker, and those that end don't" {
  with_lecture(() => {
    expect send("sam", "READ bio live width=40") == "OK"
    expect send("cora", "SAY hello") == "OK 1-1"
    expect receive("sam", 2s) == ["LINE 1 speaker >> Ann:", "LINE 2 speech hello"]
    if each(true, false) {
      expect send_last("cora", "END") == "OK"
      expect receive("sam", 2s) == ["LINE 3 status [End of lecture]", "BYE ended"]
    } else {
      scenarios.close("cora")
      expect receive("sam", 2s) == ["LINE 3 gap [Gap: captioner disconnected]"]
      wait(2h, jumps: 10)
      expect receive("sam", 3m) == ["LINE 4 gap [Gap: captions stopped]", "BYE expired"]
    }
  })
}

test "a student who has stopped reading doesn't hold up a shutdown" {
  with_lecture(() => {
    expect send("stalled", "READ bio live width=8 pace=1000") == "OK"

    // These leave the socket room for the marker and the BYE, for just a BYE, for neither, or not
    // even for the last word. Each limit, in milliseconds, is what the listener itself may take.
    (marks, limit) = each((500, 2_100), (570, 2_100), (580, 1_400), (600, 3_500))
    word = "cells" + "\u{301}".repeat(2_000)
    last = "cell" + "\u{301}".repeat(marks)
    expect send("cora", "{"SAY {word}\n".repeat(16)}SAY {last}").ends_with("OK 17-17")
    wait(3s)
    since = checkpoint()
    send_sigterm()
    expect since.exit_codes() == [0]
    expect checkpoint().at - since.at < limit

    lines = receive("stalled", 1s)
    expect lines.has("BYE shutdown") == (marks == 500)
    expect lines.has("LINE 21 gap stopped]") == (marks == 500)
  })
}

// A message doesn't say whose line it is, so every speaker here is "Someone".
table voice_of(kind: Str) -> Voice {
  "speaker"    => :label("Someone")
  "speech"     => :speech("Someone")
  "recap"      => :aside(:recap("Someone"))
  "correction" => :aside(:correction)
  "gap"        => :aside(:gap)
  "status"     => :aside(:status)
  else         => panic("that isn't a kind of line")
}

fn parse_update(message: Str) -> Update {
  fields = message.words().list()
  number = fields[1].to_int() else panic("a message has no number")
  if fields is ["DROP", _] { return :drop(number) }

  line = Line { voice: voice_of(fields[2]), text: fields[3..].join(" ") }
  expect fields[0] is "LINE" | "EDIT"
  if fields[0] == "LINE" { :line(number, line) } else { :change(number, line) }
}

table Ending | goodbye: Str {
  shutdown   | "BYE shutdown"
  too_long   | "BYE too_long"
  expiry     | "BYE expired"
}

type NarrowWidth = Int where 8 <= it <= 30
type Seconds = Int where 0 <= it <= 15

test "wherever captions are cut short, the display ends with a marker that fits it" (
  width: NarrowWidth,
  is_live: Bool,
  pause: Seconds,
  is_typing: Bool,
) {
  ending = each(Ending.all)
  correction = each("FIX 1 {forty_words}", "DELETE 2-40", "ASSIGN 1-40 Bob")
  with_lecture(() => {
    (mode, rows) = if is_live { ("live", 3) } else { ("settled", 0) }
    expect send("sam", "READ bio {mode} width={width}") == "OK"
    expect send("cora", "SAY {forty_words}") == "OK 1-40"
    wait(Duration.from_seconds(pause))
    expect send("cora", correction) == "OK"
    var received = write_bytes("sam", if is_typing { "WHERE\nJU" } else { "" }, 1s).bytes()
    if ending is :shutdown { send_sigterm() }
    if ending is :expiry {
      scenarios.close("cora")
      wait(123m, jumps: 4)
    }

    last_input = if ending is :too_long { "a".repeat(5_000) } else { "" }
    received += write_bytes_until("sam", last_input, 2m, _ => false).bytes()
    var messages = received.utf8_lossy().lines().map(line => copy line)
    expect messages.pop() == ending.goodbye

    var display = Display(width, rows)
    for message in messages {
      if message != "OK" { display.apply(parse_update(message)) }
    }

    lines = display.lines
    marker = lines[lines.find_last_where(line => line.text.starts_with("[")) else 0..]
    expect marker.map(line => line.text).join(" ") == "[Gap: captions stopped]"
    expect marker.all(line => line.voice == :aside(:gap) and line.text.size <= width)
  })
}

test "one captioner can't hold more than a hundred lectures" {
  with_server(() => {
    for i in 0..100 {
      expect send_last("cora-{i}", "CAPTION bio {cora}\nEND") == "OK 1\nOK"
    }

    expect send_last("cora", "CAPTION bio {cora}") == "ERR full"
    expect send("dev", "CAPTION bio {dev}") == "OK 1"
  })
}

// ## Recaps

// Sends a student's commands, and returns what they get up to the line that ends with `last`. Lines
// come without `LINE` and their numbers.
fn read_until(last: Str, commands: Str = "") -> List<Text> {
  reply = write_bytes_until("sam", commands, 1m, so_far => so_far.bytes().ends_with("{last}\n"))
  reply.bytes().utf8_lossy().lines().map(line => {
    if line.starts_with("LINE") { line.words().list()[2..].join(" ") } else { copy line }
  })
}

// Joins the lines that follow one another with the same kind, and puts `T` for a recap's age.
fn unwrapped(lines: [Text]) -> List<Text> {
  lines.chunks_by(line => copy line.cut(' ').0).map(run => {
    texts = run[1..].map(line => " {line.cut(' ').1 else ""}")
    text = run[0] + texts.join("")
    if text.ends_with(" ago]") { "{text.cut_last(',').0}, T ago]" } else { text }
  })
}

fn ask(command: Str, last: Str) -> List<Text> { unwrapped(read_until(last, "{command}\n")) }

// Sam has missed five words by Ann and Bob, and has then read one.
fn with_late_start(scenario: fn()) {
  with_lecture(() => {
    expect send("cora", "SAY one two three\nSPEAKER Bob\nSAY four five") == "OK 1-3\nOK\nOK 4-5"
    expect ask("READ bio live width=40 pace=300 rows=50", "]")
      == ["OK", "gap [Gap: 5 words skipped]"]
    expect send("cora", "SAY six") == "OK 6-6"
    expect read_until("six") == ["speaker >> Bob:", "speech six"]
    scenario()
  })
}

const five_words_recapped: List<Text> = [
  "speaker >> Ann (earlier):",
  "recap one two three",
  "speaker >> Bob (earlier):",
  "recap four five",
  "status [End of recap]",
]

test "a student reads back what they missed, once, and then goes on with the lecture" {
  with_late_start(() => {
    expect ask("RECAP", "ago]") == ["OK", "status [Recap: 5 words, T ago]"]
    expect send("cora", "SAY seven") == "OK 7-7"
    expect read_until("seven") == five_words_recapped + ["speaker >> Bob:", "speech seven"]
    expect ask(each("RECAP", "RECAP all"), "]") == ["OK", "status [Nothing to recap]"]
  })
}

test "a recap gives words as they stand, and later corrections to them or above them are labeled" {
  with_late_start(() => {
    expect send("cora", "FIX 2 too\nASSIGN 3 Cy\nDELETE 4") == "OK\nOK\nOK"
    expect receive("sam", 5s) == []
    expect ask("RECAP", "recap]") == [
      "OK",
      "status [Recap: 4 words, T ago]",
      "speaker >> Ann (earlier):",
      "recap one too",
      "speaker >> Cy (earlier):",
      "recap three",
      "speaker >> Bob (earlier):",
      "recap five",
      "status [End of recap]",
    ]

    for (command, change) in [
      ("FIX 1 won", `Ann said "won too", not "one too"`),
      ("FIX 4 four", `Bob said "four five six", not "five six"`),
      ("FIX 6 sticks", `Bob said "four five sticks", not "four five six"`),
    ] {
      expect send("cora", command) == "OK"
      expect unwrapped(read_until("]")) == ["correction [Correction: {change}]"]
    }
  })
}

test "a recap that's left for later comes before the end, if there's anything to recap" {
  with_late_start(() => {
    expect send("sue", "READ bio live pace=1000 back=all\nRECAP later").count("OK") == 2
    expect send("sam", "RECAP later") == "OK"
    expect receive("sam", 5s) == []
    expect receive("sue", 1s).last() == "LINE 4 speech four five six"
    expect send_last("cora", "SAY seven\nEND") == "OK 7-7\nOK"

    opening: List<Text> = ["EDIT 3 speech six seven", "status [Recap: 5 words, T ago]"]
    lines = read_until("BYE ended")
    expect unwrapped(lines[..2]) == opening
    expect lines[2..] == five_words_recapped + ["status [End of lecture]", "BYE ended"]
    expect receive("sue", 1s)
      == ["EDIT 4 speech four five six seven", "LINE 5 status [End of lecture]", "BYE ended"]
  })
}

// Sam has missed "one two three", has read up to "w7", and has jumped over the rest of forty words.
fn with_two_gaps(scenario: fn()) {
  with_lecture(() => {
    expect send("cora", "SAY one two three") == "OK 1-3"
    expect ask("READ bio live width=20 pace=120", "]") == ["OK", "gap [Gap: 3 words skipped]"]
    expect send("cora", "SAY {forty_words}") == "OK 4-43"
    expect read_until("w7") == ["speaker >> Ann:", "speech w1 w2 w3 w4 w5 w6 w7"]
    expect ask("JUMP", "]") == ["OK", "gap [Gap: 33 words skipped]"]
    scenario()
  })
}

fn words_from(first: Int) -> Text { forty_words.words().list()[first - 1..].join(" ") }

fn recap_by_ann(words: Str) -> List<Text> {
  count = words.words().count()
  ["status [Recap: {count} words, T ago]", "speaker >> Ann (earlier):", "recap {words}"]
}

const ok: List<Text> = ["OK"]
const end_of_recap: List<Text> = ["status [End of recap]"]

test "a recap is of the latest gap, or of all of them from the earliest" {
  with_two_gaps(() => {
    (earlier, later) = (recap_by_ann("one two three"), recap_by_ann(words_from(8)))
    if each(true, false) {
      expect ask("RECAP", "recap]") == ok + later + end_of_recap
      expect ask("RECAP", "recap]") == ok + earlier + end_of_recap
    } else {
      expect ask("RECAP all", "recap]") == ok + earlier + later + end_of_recap
    }
  })
}

test "a jump stops a recap, and what's left can be recapped again" {
  with_two_gaps(() => {
    (command, last, first_left) = each(("RECAP", "w12", 13), ("RECAP all", "three", 8))
    _ = ask(command, last)
    expect ask("JUMP", "date]")
      == ["OK", "gap [Recap stopped: {41 - first_left} words left]", "status [Up to date]"]
    expect ask("RECAP", "recap]") == ok + recap_by_ann(words_from(first_left)) + end_of_recap
  })
}

test "a correction during a recap covers only the words that it has given" {
  with_two_gaps(() => {
    expect read_until("w12", "RECAP\n").last() == "recap w8 w9 w10 w11 w12"
    expect send("cora", "ASSIGN 11-43 Bob") == "OK"
    expect unwrapped(read_until("recap]")) == [
      `correction [Correction: Bob, not Ann, said "w8 w9 w10 w11 w12"]`,
      "speaker >> Bob (earlier):",
      "recap {words_from(13)}",
      "status [End of recap]",
    ]
    expect receive("sam", 1m) == []
  })
}

test "a recap shows where the captioner was away" {
  with_lecture(() => {
    expect send("cora", "SAY one two") == "OK 1-2"
    expect send("again", "CAPTION bio {cora}\nSPEAKER Ann\nSAY three") == "OK 3\nOK\nOK 3-3"
    wait(2s)
    expect ask("READ bio settled width=40 settle=1\nRECAP", "recap]").filter(line => line != "OK")
      == [
        "gap [Gap: 3 words skipped]",
        "status [Recap: 3 words, T ago]",
        "speaker >> Ann (earlier):",
        "recap one two",
        "gap [Gap: captioner disconnected]",
        "speaker >> Ann (earlier):",
        "recap three",
        "status [End of recap]",
      ]
  })
}

test "a recap gives an invisible word that falls alone on a line, and goes on" {
  with_lecture(() => {
    word = each("\u{200B}", "\u{200C}", "\u{200D}", "\u{2060}", "\u{FEFF}")
    expect send("cora", "SAY Every cell has a membrane. {word}\nSPEAKER Bob\nSAY Why is that?")
      == "OK 1-6\nOK\nOK 7-9"
    expect ask("READ bio live width=26 pace=600", "]") == ["OK", "gap [Gap: 9 words skipped]"]
    is_later = each(false, true)
    expect ask(if is_later { "RECAP later" } else { "RECAP" }, "OK") == ["OK"]
    if is_later { _ = write_bytes("cora", "END\n", 10ms) }

    expect read_until("[End of recap]")[1..] == [
      "speaker >> Ann (earlier):",
      "recap Every cell has a membrane.",
      "recap {word}",
      "speaker >> Bob (earlier):",
      "recap Why is that?",
      "status [End of recap]",
    ]
    if not is_later { expect ask("WHERE", "]") == ["OK", "status [Up to date]"] }
  })
}

test "a student's other commands are answered during a recap, which then goes on" {
  with_two_gaps(() => {
    expect ask("RECAP 3", "bad_option") == ["ERR bad_option"]
    expect read_until("w12", "RECAP\n").last() == "recap w8 w9 w10 w11 w12"
    expect ask(each("RECAP", "RECAP all"), "busy") == ["ERR busy"]
    expect ask("RECAP later", "OK") == ok
    expect ask("WHERE", "recap]") == [
      "OK",
      "status [Up to date]",
      "speaker >> Ann (earlier):",
      "recap {words_from(13)}",
      "status [End of recap]",
    ]
  })
}

// ## Changing width

const sixteen_words = "w1 w2 w3 w4 w5 w6 w7 w8 w9 w10 w11 w12 w13 w14 w15 w16"

test "a student's captions go on at their new width, and nobody else's change" {
  with_lecture(() => {
    students = ["sam", "sue"]
    for name in students {
      expect send(name, "READ bio live width=40 pace=300 rows=2") == "OK"
    }

    expect send("cora", "SAY Every cell has a membrane around it.") == "OK 1-7"
    for name in students {
      expect receive(name, 3s)
        == ["LINE 1 speaker >> Ann:", "LINE 2 speech Every cell has a membrane around it."]
    }

    expect send("sam", "WIDTH 16") == "OK"
    expect receive("sam", 5s) == [] and receive("sue", 1s) == []
    expect send("cora", "SAY It keeps the inside in.") == "OK 8-12"
    expect receive("sam", 3s) == ["LINE 3 speech It keeps the", "LINE 4 speech inside in."]
    expect receive("sue", 1s) == [
      "EDIT 2 speech Every cell has a membrane around it. It",
      "LINE 3 speech keeps the inside in.",
    ]

    expect send("cora", "FIX 11 outside") == "OK"
    expect receive("sam", 3s) == ["EDIT 4 speech outside in."]
  })
}

test "the next word starts a new line, unless the width is the same" {
  with_lecture(() => {
    expect send("sam", "READ bio live width=16 pace=300") == "OK"
    expect send("cora", "SAY Every cell has a membrane.") == "OK 1-5"
    expect receive("sam", 3s)[1..] == ["LINE 2 speech Every cell has a", "LINE 3 speech membrane."]

    width = each(40, 16)
    expect send("sam", "WIDTH {width}") == "OK"
    expect send("cora", "SAY It keeps the inside in.") == "OK 6-10"
    expect receive("sam", 5s).join("|")
      == if width == 40 {
        "LINE 4 speech It keeps the inside in."
      } else {
        "EDIT 3 speech membrane. It|LINE 4 speech keeps the inside|LINE 5 speech in."
      }
  })
}

test "a new width leaves the time to read the last line as it was" {
  with_lecture(() => {
    expect send("sam", "READ bio live width=20 pace=120") == "OK"
    expect send("cora", "SAY {sixteen_words}") == "OK 1-16"
    expect read_until("w7").last() == "speech w1 w2 w3 w4 w5 w6 w7"
    since = checkpoint()
    wait(each(0s, 2s))
    expect read_until("w10", "WIDTH 12\n") == ["OK", "speech w8 w9 w10"]

    // A scene's own reads are a millisecond out, with or without a `WIDTH`. src/reader.tests has
    // the exact time.
    expect (checkpoint().at - since.at - 3_500).abs() <= 1
    expect read_until("w16") == ["speech w11 w12 w13", "speech w14 w15 w16"]
  })
}

test "a student who changes width keeps their gap, and the recap that they left for later" {
  with_lecture(() => {
    expect send("cora", "SAY one two three four five") == "OK 1-5"
    wait(2s)
    expect ask("READ bio settled width=40 settle=1", "]") == ["OK", "gap [Gap: 5 words skipped]"]
    expect send("sam", "RECAP later\nWIDTH 20") == "OK\nOK"
    expect send_last("cora", "END") == "OK"
    lines = read_until("BYE ended")
    expect unwrapped(lines[..2]) == ["status [Recap: 5 words, T ago]"]
    expect lines[2..] == [
      "speaker >> Ann (earlier):",
      "recap one two three four",
      "recap five",
      "status [End of recap]",
      "status [End of lecture]",
      "BYE ended",
    ]
  })
}

test "a width has to be one number from 8 to 500, and come from a student" {
  with_lecture(() => {
    expect send("sam", "READ bio live width=20") == "OK"
    for command in ["WIDTH", "WIDTH 7", "WIDTH 501", "WIDTH wide", "WIDTH 12 3"] {
      expect send("sam", command) == "ERR bad_option"
    }

    expect send("cora", "SAY {sixteen_words}") == "OK 1-16"
    expect receive("sam", 10s)[1] == "LINE 2 speech w1 w2 w3 w4 w5 w6 w7"
    expect send("sam", "WIDTH 8\nWIDTH 500") == "OK\nOK"
    expect send_last("cora", "WIDTH 20") == "ERR unknown_command"
  })
}

test "students who change width at once, while the captioner speaks, each get their own" {
  with_lecture(() => {
    students = [("sam", 8), ("sue", 20), ("sid", 500)]
    for (name, _) in students {
      expect send(name, "READ bio settled width=20 settle=5") == "OK"
    }

    commands = [("sam", "WIDTH 8"), ("cora", "SAY {sixteen_words}"), ("sid", "WIDTH 500")]
    replies = simulate(only: [], () => tasks.map(commands, ((name, line)) => send(name, line)))
    expect replies == ["OK", "OK 1-16", "OK"]
    for (name, width) in students {
      texts = receive(name, 20s)[1..].map(line => line.words().list()[3..].join(" "))
      expect texts == wrap.lines(sixteen_words, width)
    }
  })
}

test "the marker for captions that are cut short fits the new width" {
  with_lecture(() => {
    expect send("sam", "READ bio live width=40\nWIDTH 10") == "OK\nOK"
    expect send_last("sam", "a".repeat(5_000))
      == "LINE 1 gap [Gap:\nLINE 2 gap captions\nLINE 3 gap stopped]\nBYE too_long"
  })
}

// ## Room for captioners

fn with_room_for(connections: Int, scenario: fn()) {
  scenarios.run(
    () => {
      serve(listener.Options { ..talk.options, max_connections: connections }) catch _ { return 1 }
      0
    },
    settings: ["--listen", "127.0.0.1:8090", "CAPTIONERS=cora:{cora},dev:{dev}"],
    scenario,
  )
}

test "students leave room for captioners" {
  with_room_for(160, () => {
    expect send("cora", "CAPTION bio {cora}") == "OK 1"
    for i in 0..144 { expect send("sam-{i}", "READ bio live") == "OK" }

    expect send_last("late", "READ bio live") == "ERR full"
    expect send("again", "CAPTION bio {cora}") == "OK 1"
    expect send("dev", "CAPTION chem {dev}") == "OK 1"
    for i in 0..144 { expect send("sam-{i}", "PACE 100").ends_with("OK") }

    expect send_last("later", "READ chem live") == "ERR full"
    scenarios.close("sam-0")
    expect send("last", "READ chem live") == "OK"
  })
}

type Room = Int where 2 <= it <= 32
type Visit = join | join_ended | join_nothing | hang_up | send_too_much
type Visits = List<Visit> where it.size <= 8

test "students get nine tenths of the room, however they come and go" (room: Room, visits: Visits) {
  with_room_for(room, () => {
    expect send_last("cora", "CAPTION bio {cora}\nquit") == "OK 1\nERR unknown_command"
    expect send_last("dev", "CAPTION law {dev}\nEND") == "OK 1\nOK"

    var reading = List<Text>()
    for index, visit in List.filled(room, Visit.join) + visits + [:join, :join] {
      student = "sam-{index}"
      has_place = 10 * (reading.size + 1) <= 9 * room
      match visit {
        :join if has_place => {
          expect send(student, "READ bio live").starts_with("OK")
          reading.push(student)
        }
        :join_ended if has_place =>
          expect send_last(student, "READ law live").ends_with("BYE ended")
        :join => expect send_last(student, "READ bio live") == "ERR full"
        :join_ended => expect send_last(student, "READ law live") == "ERR full"
        :join_nothing => expect send_last(student, "READ art live") == "ERR no_lecture"
        :hang_up => if reading.pop() is some(leaver) { scenarios.close(leaver) }
        :send_too_much => if reading.pop() is some(leaver) {
          expect send_last(leaver, "a".repeat(5_000)).ends_with("BYE too_long")
        }
      }
    }

    expect send("again", "CAPTION bio {cora}") == "OK 1"
    for student in reading { expect send(student, "PACE 100").ends_with("OK") }
  })
}

test "students whose lecture expires give up their places" {
  with_room_for(2, () => {
    expect send_last("cora", "CAPTION bio {cora}\nquit") == "OK 1\nERR unknown_command"
    expect send("sam", "READ bio live").starts_with("OK")
    wait(2h, jumps: 10)
    expect receive("sam", 3m).last() == "BYE expired"
    expect send("again", "CAPTION bio {cora}") == "OK 1"
    expect send("sue", "READ bio live") == "OK"
  })
}

test "when students ask for the last place at once, one of them gets it" {
  with_room_for(30, () => {
    expect send("cora", "CAPTION bio {cora}") == "OK 1"
    for i in 0..26 { expect send("sam-{i}", "READ bio live") == "OK" }

    replies =
      simulate(only: [], () => tasks.map(["ada", "ben", "cy"], name => send(name, "READ bio live")))
    expect replies.sorted() == ["ERR full", "ERR full", "OK"]
  })
}

// ## What README.md shows and admits

test "the lecture in README.md runs as shown" {
  with_server(() => {
    expect send("cora", "CAPTION bio101 {cora}") == "OK 1"
    expect send("phone", "READ bio101 live width=24") == "OK"
    expect send("braille", "READ bio101 settled width=20") == "OK"
    expect send("cora", "SPEAKER Ann\nSAY Every sell has a membrane around it.") == "OK\nOK 1-7"
    for student in ["phone", "braille"] {
      expect receive(student, 10s) == [
        "LINE 1 speaker >> Ann:",
        "LINE 2 speech Every sell has a",
        "LINE 3 speech membrane around it.",
      ]
    }

    expect send("cora", "FIX 2 cell") == "OK"
    expect receive("phone", 10s) == ["EDIT 2 speech Every cell has a"]
    expect receive("braille", 1s) == [
      "LINE 4 correction [Correction: Ann",
      `LINE 5 correction said "Every cell",`,
      `LINE 6 correction not "Every sell"]`,
    ]

    expect send_last("cora", "END") == "OK"
    expect receive("phone", 10s) == ["LINE 4 status [End of lecture]", "BYE ended"]
    expect receive("braille", 1s) == ["LINE 7 status [End of lecture]", "BYE ended"]
  })
}

test "a labeled correction waits for a line that has changed since its label was sent" {
  with_lecture(() => {
    expect send("sam", "READ bio settled width=80 settle=20") == "OK"
    expect send("cora", "SAY Do mix these\nSPEAKER Bob\nSAY Okey") == "OK 1-3\nOK\nOK 4-4"
    _ = read_until(">> Bob:")
    _ = write_bytes("cora", "FIX 1 Never\nFIX 4 Okay\n", 1ms)
    expect receive("sam", 19.9s) == []
    expect receive("sam", 1s) == [
      "LINE 4 speech Okay",
      `LINE 5 correction [Correction: Ann said "Never mix these", not "Do mix these"]`,
    ]
  })
}

test "a note's neighbors can hold a whole passage that a fix put in" {
  after_reading("Take the sell apart", () => {
    _ = notes_for("FIX 2 {forty_words}")
    was = `the 42 words from "Take w1 w2 w3" to "w38 w39 w40 sell"`
    expect notes_for("FIX 3 cell")
      == "[Correction: Ann said \"Take {forty_words} cell\", not {was}]"
  })
}

test "a word that's moved by separate commands is denied by one note and given by another" {
  after_reading("never add water to acid", () => {
    expect notes_for("DELETE 1\nFIX 4 never to")
      == [
        `[Correction: Ann said "add water", not "never add water"]`,
        `[Correction: Ann said "add water never to", not "add water to"]`,
      ].join(" ")
  })
}

test "after the end, a settled student is up to date though recent words are unread" {
  with_lecture(() => {
    expect send("sam", "READ bio settled width=20 settle=60") == "OK"
    expect send_last("cora", "SAY {forty_words}\nEND") == "OK 1-40\nOK"
    _ = read_until("w7")
    expect read_until("w12", "WHERE\n")
      == ["OK", "status [Up to date]", "speaker >> Ann:", "speech w8 w9 w10 w11 w12"]
  })
}

test "a captioner who signs in again after the end hides her old lecture from new readers" {
  with_lecture(() => {
    expect send_last("cora", "SAY good night\nEND") == "OK 1-2\nOK"
    expect send("again", "CAPTION bio {cora}") == "OK 1"
    expect read_from_start() == []
  })
}
