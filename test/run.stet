// Runs the built broker on real sockets, with a full lecture hall, the longest lecture allowed and
// more students than there's room for. PROGRAM is the broker's path, and PORT is a free port.
import exec
import net
import settings
import server/listener

const student_count = 300

unique type Client { socket: net.Conn, connection: listener.Connection }

fn Client.new(port: net.Port, greeting: Str) -> Client {
  socket = net.connect("127.0.0.1", port)
  connection = listener.wrap_outgoing(socket.id(), 60s)
  var client = Client { socket, connection }
  client.send(greeting)
  client
}

fn Client.send(edit self, line: Str) {
  @connection.send("{line}\n")
  @connection.flush()
}

fn Client.receive(edit self) -> Text { @connection.read_line(10_000).utf8_lossy() }

fn Client.must_receive(edit self, wanted: Str) {
  line = @receive()
  if line != wanted { panic("expected {wanted}, but got {line}") }
}

fn Client.ask(edit self, command: Str, reply: Str) {
  @send(command)
  @must_receive(reply)
}

fn open_lecture(port: net.Port, name: Str) -> Client {
  var captioner = Client(port, "CAPTION {name} a-token-for-this-test")
  captioner.must_receive("OK 1")
  captioner.ask("SPEAKER Ann", "OK")
  captioner
}

fn fill_a_hall(port: net.Port) {
  var captioner = open_lecture(port, "hall"), students = List<Client>()
  for _ in 0..student_count { students.push(Client(port, "READ hall live pace=1000")) }
  for edit student in students { student.must_receive("OK") }

  captioner.ask("SAY the sell", "OK 1-2")
  for edit student in students {
    student.must_receive("LINE 1 speaker >> Ann:")
    student.must_receive("LINE 2 speech the sell")
  }

  captioner.ask("FIX 2 cell", "OK")
  captioner.ask("END", "OK")
  for edit student in students {
    student.must_receive("EDIT 2 speech the cell")
    student.must_receive("LINE 3 status [End of lecture]")
    student.must_receive("BYE ended")
  }
}

fn give_the_longest_lecture(port: net.Port) {
  var captioner = open_lecture(port, "long")
  for i in 0..100 {
    captioner.ask("SAY{" a".repeat(2_000)}", "OK {i * 2_000 + 1}-{(i + 1) * 2_000}")
  }

  captioner.ask("SAY a", "ERR full")
  recap_the_longest_lecture(port)

  var student = Client(port, "READ long live width=500 rows=50 pace=1000 back=all")
  student.must_receive("OK")
  student.must_receive("LINE 1 speaker >> Ann:")
  student.must_receive("LINE 2 speech{" a".repeat(250)}")

  captioner.ask("ASSIGN 1-200000 Bob", "OK")
  student.must_receive("EDIT 1 speaker >> Bob:")
  student.must_receive("EDIT 2 speech{" a".repeat(250)}")
  student.ask("JUMP", "OK")
  student.must_receive("LINE 3 gap [Gap: 199,750 words skipped]")
  student.ask("WIDTH 8", "OK")
  student.ask("RECAP", "OK")
  student.must_read("words,", "[Recap: 199,750 words,")
}

// Passes over replies and lines up to the one that ends with `last`, and returns the lines' texts.
fn Client.read_narrow_lines(edit self, last: Str) -> Text {
  var texts = List<Text>()
  loop {
    line = @receive()
    if line.starts_with("LINE") { texts.push(line.words().list()[3..].join(" ")) }
    if texts.any(text => text.size > 8) { panic("{line} is too wide") }
    if line.ends_with(last) { return texts.join(" ") }
  }
}

fn Client.must_read(edit self, last: Str, wanted: Str) {
  text = @read_narrow_lines(last)
  if not text.ends_with(wanted) { panic("expected {wanted}, but got {text}") }
}

fn recap_the_longest_lecture(port: net.Port) {
  var student = Client(port, "READ long live width=8 pace=1000")
  student.must_read("skipped]", "[Gap: 200,000 words skipped]")
  student.ask("RECAP 3", "ERR bad_option")
  asked_at = Clock.monotonic()
  student.ask("RECAP all", "OK")
  student.must_read("words,", "[Recap: 200,000 words,")
  student.must_read("recap a a a a", "ago] >> Ann (earlier ): a a a a")
  if Clock.monotonic() - asked_at > 5s { panic("the recap was slow to begin") }

  student.send("RECAP\nRECAP later\nWHERE")
  student.must_read("ERR busy", "")
  student.must_read("date]", "[Up to date]")
  student.must_read("recap a a a a", ">> Ann (earlier ): a a a a")
  student.send("JUMP")
  student.must_read("left]", "words left]")
}

// Fixes leave the student 24,000 words to read, which each change of width has to lay out again.
fn turn_a_phone(port: net.Port) {
  var captioner = open_lecture(port, "turn")
  captioner.ask("SAY{" a".repeat(12)}", "OK 1-12")
  var student = Client(port, "READ turn live width=500 rows=50 pace=1000 back=all")
  student.must_receive("OK")
  student.must_receive("LINE 1 speaker >> Ann:")
  student.must_receive("LINE 2 speech{" a".repeat(12)}")
  student.ask("PACE 30", "OK")
  for number in 1..=12 { captioner.ask("FIX {number}{" b".repeat(2_000)}", "OK") }

  student.must_receive("EDIT 2 speech{" b".repeat(250)}")
  started_at = Clock.monotonic()
  for _ in 0..100 {
    student.ask("WIDTH 8", "OK")
    student.ask("WIDTH 500", "OK")
  }

  if Clock.monotonic() - started_at > 20s { panic("changing width was slow") }

  student.send("WIDTH 8\nPACE 1000\nJUMP")
  for _ in 0..3 { student.must_receive("OK") }

  student.must_receive("LINE 3 speech b b b b")
}

// The largest fix moves 2,000 words, of which a full hall has had only the last.
fn retype_the_longest_passage(port: net.Port) {
  var captioner = open_lecture(port, "retype"), students = List<Client>()
  captioner.ask("SAY um{" a b".repeat(999)}", "OK 1-1999")
  for _ in 0..student_count {
    students.push(Client(port, "READ retype live width=8 pace=1000"))
  }

  for edit student in students { student.must_read("skipped]", "[Gap: 1,999 words skipped]") }

  captioner.ask("SAY no", "OK 2000-2000")
  for edit student in students { student.must_read("speech no", ">> Ann: no") }

  captioner.ask("SAY so", "OK 2001-2001")
  captioner.ask("FIX 1-2001 no", "ERR bad_range")
  captioner.ask("FIX 1-2000{" a b".repeat(999)} no", "OK")
  for edit student in students { student.must_read(`"a`, `[Correct ion: Ann said "a`) }
}

fn reassign_with_the_longest_names(port: net.Port) {
  var captioner = open_lecture(port, "names")
  captioner.ask("SPEAKER {"A".repeat(100)}", "OK")
  for i in 0..1_000 {
    captioner.ask("SAY{" mitochondrion".repeat(200)}", "OK {i * 200 + 1}-{(i + 1) * 200}")
  }

  captioner.ask("ASSIGN 1-200000 {"B".repeat(100)}", "OK")
}

// With 256 files, the broker has room for 160 connections. Returns the students who got a place.
fn crowd_a_small_broker(port: net.Port) -> List<Client> {
  _captioner = open_lecture(port, "bio")
  var students = List<Client>()
  for _ in 0..144 { students.push(Client(port, "READ bio live")) }
  for edit student in students { student.must_receive("OK") }

  var late = Client(port, "READ bio live")
  late.must_receive("ERR full")
  _other = open_lecture(port, "chem")
  students
}

// Starts the broker from a shell, which first runs `setup`.
fn start_broker(port: net.Port, setup: Str) -> exec.Child {
  program = Env.get("PROGRAM") else panic("PROGRAM isn't set")
  script = "{setup} && exec \"$0\" --listen 127.0.0.1:{port}"
  command = exec.any_program("/bin/sh", ["-c", script, copy Str(program)])
  tokens = exec.EnvVar { name: "CAPTIONERS", value: "cora:a-token-for-this-test" }
  :started(server) = exec.start(command, exec.Start {
    output: :pipe,
    error: :inherit,
    settings: [tokens],
  }) else panic("the broker didn't start")

  if Exec.stream(server, :output)?.next() is none { panic("the broker didn't start") }
  server
}

fn stop_broker(take server: exec.Child) {
  if exec.stop(server, :term, 10s) is not :exited(0) { panic("the broker didn't stop cleanly") }
}

fn main() {
  port = settings.port("PORT") else panic("PORT isn't set")
  server = start_broker(port, "true")
  fill_a_hall(port)
  give_the_longest_lecture(port)
  reassign_with_the_longest_names(port)
  turn_a_phone(port)
  retype_the_longest_passage(port)
  stop_broker(server)

  small_server = start_broker(port, "ulimit -n 256")
  var students = crowd_a_small_broker(port)
  for edit student in students {
    student.must_receive("LINE 1 gap [Gap: captioner disconnected]")
  }

  stop_broker(small_server)
  for edit student in students {
    student.must_receive("LINE 2 gap [Gap: captions stopped]")
    student.must_receive("BYE shutdown")
  }
}
