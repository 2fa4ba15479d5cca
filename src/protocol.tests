test "a lecture's name ignores case, and is limited to a few characters" {
  expect parse_greeting("CAPTION Bio-101 secret") == :caption("bio-101", "secret")
  expect parse_greeting("CAPTION {"a".repeat(64)} secret") is :caption(_, _)
  expect parse_greeting("CAPTION {"a".repeat(65)} secret") fails :bad_lecture
  expect parse_greeting(each("CAPTION", "CAPTION bio/101 secret")) fails :bad_lecture
}

test "words are split at any kind of space" {
  expect parse_captioner_command("SAY  the\tcell\u{a0}wall ") == :say(["the", "cell", "wall"])
  expect parse_captioner_command("SPEAKER  Dr.  Okafor") == :speaker("Dr. Okafor")
}

test "text that a display can't safely show is refused" {
  text = each("", "a\u{1b}[2J", "a\u{202e}b", "a\u{0}")
  expect parse_captioner_command("SAY {text}") fails :bad_text
  expect parse_captioner_command("SPEAKER {text}") fails :bad_speaker
}

test "bytes that aren't UTF-8 are refused" {
  stray: List<u8> = [0xff]
  expect parse_captioner_command(concat(["SAY a", stray])) fails :bad_text
  expect parse_captioner_command(concat(["SPEAKER a", stray])) fails :bad_speaker
}

test "a student's options have defaults and ranges" {
  expect parse_greeting("READ bio live")
    == :read("bio", Profile { mode: :live(3), width: 40, pace: 200 })
  expect parse_greeting("READ bio live pace=30 rows=50 width=8")
    == :read("bio", Profile { mode: :live(50), width: 8, pace: 30 })

  option =
    each("width=7", "width=501", "width", "pace=29", "pace=1001", "rows=0", "rows=51", "size=1")
  expect parse_greeting("READ bio live {option}") fails :bad_option
}

test "a student has to name a mode, and can't give it the other's option" {
  expect parse_greeting("READ bio settled") == :read("bio", Profile { mode: :settled(3s) })
  expect parse_greeting("READ bio settled settle=60")
    == :read("bio", Profile { mode: :settled(1m) })

  rest =
    each("", "width=40", "live settle=3", "settled rows=3", "settled settle=0", "settled settle=61")
  expect parse_greeting("READ bio {rest}") fails :bad_option
}

test "a student can start some seconds back, or at the beginning" {
  expect parse_greeting("READ bio live back=90")
    == :read("bio", Profile { mode: :live(3), back: 90s })
  expect parse_greeting("READ bio live back=all")
    == :read("bio", Profile { mode: :live(3), back: none })
  expect parse_greeting("READ bio live back=-1") fails :bad_option
}

test "a correction names one word or a range" {
  expect parse_captioner_command("FIX 3 a b") == :fix(WordRange { first: 3, last: 3 }, ["a", "b"])
  expect parse_captioner_command("DELETE 3-5") == :delete(WordRange { first: 3, last: 5 })
  expect parse_captioner_command("FIX 3") fails :bad_text

  range = each("", "-3", "3-", "3-4-5", "3 4", "99999999999999999999")
  expect parse_captioner_command("DELETE {range}") fails :bad_range
}

test "a recap has one option at most" {
  expect parse_student_command("RECAP") == :recap(:latest)
  expect parse_student_command("RECAP  all ") == :recap(:all)
  expect parse_student_command("RECAP later") == :recap_later
  expect parse_student_command("RECAP {each("3", "ALL", "all later", "latest")}") fails :bad_option
}

test "no line makes a parser panic" (rest: List<u8>) {
  line = concat([
    each("", "READ bio live ", "CAPTION ", "FIX ", "ASSIGN 1 ", "PACE ", "RECAP ", "WIDTH "),
    rest,
  ])
  _ = parse_greeting(line) catch _ {}
  _ = parse_captioner_command(line) catch _ {}
  _ = parse_student_command(line) catch _ {}
}
