// What a reader is sent when they ask for a recap.
import unicode
import ./hall { Hall, live, numbered, settled }
import ./page { Voice }
import ./protocol
import ./reader { Profile }
import ./recap { Extent }
import ./situations { after_a_gap, after_two_gaps, all_forty, partway_in_a_recap }
import ./wrap { Width }

test "a word that changes when it's partly recapped is broken off" {
  var hall = partway_in_a_recap()
  (command, change, rest) = each(
    ("ASSIGN", "Bob, not Ann, said {all_forty}", " >> Bob (earlier): {numbered(7, 40)}"),
    ("DELETE", `Ann said "so", not the 41 words from "so w1 w2 w3" to "w37 w38 w39 w40"`, ""),
    ("FIX", `Ann said "so (music)", not the 41 words from "so w1 w2 w3" to "w37 w38 w39 w40"`, ""),
  )
  hall.correct(command, 2, 2)
  expect hall.rest() == "[Correction: {change}]{rest} >> Ann (earlier): then"
}

test "a partly recapped word that's changed back goes on as it was" {
  var hall = partway_in_a_recap()
  hall.correct(each("ASSIGN", "DELETE", "FIX"), 2, 2)
  hall.wait(1s)
  hall.assign(2, 2, "Ann")
  hall.fix(2, 2, numbered(1, 40))
  expect hall.rest() == "{numbered(7, 40)} then"
}

test "a correction to an earlier word waits for the end of a recapped word, and no longer" {
  var hall = partway_in_a_recap()
  hall.assign(1, 1, "Bob")
  expect hall.rest()
    == "{numbered(7, 40)} [Correction: Bob, not Ann, said \"so\"] >> Ann (earlier): then"
}

test "a recapped word that changes after its label is given as it stands, with no correction" {
  var hall = if each(true, false) { live(50, 40) } else { settled(40) }
  hall.say("Ann", "sell")
  hall.skip()
  hall.reader.ask_for_recap(:latest)
  hall.read_until(">> Ann (earlier):")
  (command, rest) = each(("ASSIGN", ">> Bob (earlier): sell"), ("DELETE", ""), ("FIX", "(music)"))
  hall.correct(command, 1, 1)
  expect hall.rest() == rest
}

test "a recap gives the words that a correction has quoted" {
  var hall = after_a_gap()
  hall.fix(2, 3, "you must")
  expect hall.rest() == `[Correction: Ann said "you must not mix", not "er do not mix"]`
  hall.reader.ask_for_recap(:latest)
  expect hall.rest() == ">> Ann (earlier): um you"
}

// A recap of "a b c" has just sent its label, which takes three seconds to read.
fn settling_recap(settle_time: Duration) -> Hall {
  var hall = Hall(Profile { mode: :settled(settle_time), width: 40, pace: 60 })
  hall.say("Ann", "a b c")
  hall.now += settle_time
  hall.skip()
  hall.reader.ask_for_recap(:latest)
  hall.read_until(">> Ann (earlier):")
  hall
}

test "a recapped word waits to settle, and its line waits for it" {
  var hall = settling_recap(6s)
  (number, line) = each((1, "x b c"), (3, "a b x"))
  hall.fix(number, number, "x")
  expect hall.after(5999ms).ends_with("(earlier):")
  expect hall.after(1ms).ends_with("(earlier):|{line}")
}

test "a recap's line waits no more than five seconds to be filled" {
  var hall = settling_recap(1m)
  hall.fix(3, 3, "x")
  expect hall.after(7999ms).ends_with("(earlier):")
  expect hall.after(1ms).ends_with("(earlier):|a b")
  expect hall.after(51999ms).ends_with("|a b")
  expect hall.after(1ms).ends_with("|a b|x")
}

test "the end of the lecture settles a recap's words" {
  var hall = settling_recap(1m)
  hall.fix(1, 1, "x")
  hall.transcript.end()
  expect hall.after(3s).ends_with("(earlier):|x b c")
}

test "a jump stops a recap at once, and counts all that it had still to give" {
  var hall = after_two_gaps()
  (extent, last, marker) = each(
    (Extent.all, "ago]", "[Recap stopped: 5 words left]"),
    (Extent.all, "(earlier):", "[Recap stopped: 5 words left]"),
    (Extent.latest, "(earlier):", "[Recap stopped: 3 words left]"),
    (Extent.latest, "c d e", "[End of recap]"),
  )
  hall.say("Bob", "so why")
  hall.reader.ask_for_recap(extent)
  hall.read_until(last)
  hall.reader.ask_to_jump(hall.now)
  expect hall.after(0s).ends_with("{last}|{marker}")
  expect hall.next_lines() == "[Gap: 2 words skipped]"
}

test "a jump lets a recap finish the word that it has begun, but not begin another" {
  var hall = partway_in_a_recap()
  hall.reader.ask_to_jump(hall.now)
  expect hall.reader.ask_for_recap(:latest) fails :busy
  expect hall.rest() == "{numbered(7, 40)} [Recap stopped: 1 word left]"
}

test "a jump cancels a recap that hasn't begun, and goes ahead of one that's asked for after it" {
  var hall = after_two_gaps()
  hall.say("Bob", "why")
  hall.now += 5s
  hall.reader.ask_for_recap(:all)
  expect hall.reader.ask_for_recap(:latest) fails :busy
  hall.reader.ask_to_jump(hall.now)
  if each(true, false) {
    expect hall.next_lines() == "[Gap: 1 word skipped]"
  } else {
    hall.reader.ask_for_recap(:latest)
    expect hall.next_lines()
      == "[Gap: 1 word skipped]|[Recap: 1 word, 9s ago]|>> Bob (earlier):|why|[End of recap]"
  }
}

test "a recap passes over a gap whose words are deleted, and dates one by its first word left" {
  var hall = live(50, 40)
  hall.say("Ann", "a")
  hall.now += 1m
  for text in ["b", "c"] {
    hall.say("Ann", text)
    hall.skip()
  }

  for number in [1, 3] { hall.delete(number, number) }

  hall.reader.ask_for_recap(each(Extent.all, Extent.latest))
  expect hall.next_lines() == "[Recap: 1 word, 50s ago]|>> Ann (earlier):|b|[End of recap]"

  // Only the word that the recap passed is corrected.
  for number in [1, 3] { hall.fix(number, number, "x") }

  expect hall.next_lines() == `[Correction: Ann said "x b", not "b"]`
  hall.reader.ask_for_recap(:latest)
  expect hall.rest() == ">> Ann (earlier): x"
}

test "a marker at the edge of a gap is given once" {
  var hall = live(50, 40)
  marker = "[Gap: captioner disconnected]"
  hall.transcript.interrupt(:disconnected)
  was_read = each(true, false)
  if was_read { expect hall.next_lines() == marker }

  hall.say("Ann", "a")
  hall.transcript.interrupt(:refused)
  hall.reader.ask_to_jump(hall.now)
  expect hall.next_lines() == "[Gap: 1 word skipped]|[Gap: words may be missing]"
  hall.reader.ask_for_recap(:latest)
  expect hall.rest() == (if was_read { "" } else { "{marker} " }) + ">> Ann (earlier): a"
}

test "a live display edits the words below a recap in place, and leaves the recap alone" {
  var hall = live(50, 40)
  hall.say("Ann", "a")
  hall.skip()
  hall.reader.ask_for_recap(:latest)
  hall.say("Ann", "sell")
  expect hall.next_lines().ends_with("|a|[End of recap]|>> Ann:|sell")
  hall.fix(2, 2, "cell")
  expect hall.after(1m).ends_with("|a|[End of recap]|>> Ann:|cell")
}

test "a recap that's left for later stands, unless it's the one that a jump stops" {
  var hall = after_two_gaps()
  hall.reader.ask_for_recap_later()
  is_its_own = each(true, false)
  if not is_its_own { hall.reader.ask_for_recap(:all) }

  hall.transcript.end()
  hall.read_until("a b")
  hall.reader.ask_to_jump(hall.now)
  lines = hall.next_lines()
  expect lines.starts_with("[Recap stopped: 3 words left]|[Up to date]|")
  expect lines.ends_with(
    if is_its_own {
      "[Up to date]|[End of lecture]"
    } else {
      "ago]|>> Ann (earlier):|c d e|[End of recap]|[End of lecture]"
    }
  )
  expect hall.reader.has_finished()
}

test "a recap that's asked for while the end is being announced is still given" {
  var hall = live(3, 8)
  has_gap = each(true, false)
  hall.say("Ann", "cells")
  if has_gap { hall.skip() }

  hall.transcript.end()
  hall.read_until("[End of")
  is_later = each(true, false)
  if is_later { hall.reader.ask_for_recap_later() } else { hall.reader.ask_for_recap(:latest) }

  hall.read_until("lecture]")
  expect not hall.reader.has_finished()
  lines = hall.next_lines()
  if has_gap {
    expect lines.ends_with("|cells|[End of|recap]|[End of|lecture]")
  } else {
    expect lines == if is_later { "" } else { "[Nothing|to|recap]" }
  }

  expect hall.reader.has_finished()
}

test "warnings during a recap measure from the reader's place in the lecture" {
  var hall = live(3, 49)  // A line holds ten of these words.
  hall.say("Ann", "cell ".repeat(20))
  hall.skip()
  hall.reader.ask_for_recap(:latest)
  hall.say("Bob", "why")
  line = "cell ".repeat(10).trim_end()
  expect hall.next_lines().split('|').list() == [
    "[Recap: 20 words, 25s ago]",
    ">> Ann (earlier):",
    line,
    "[Behind: 18s, 1 word. JUMP to catch up]",
    ">> Ann (earlier):",
    line,
    "[End of recap]",
    ">> Bob:",
    "why",
  ]
}

// If the broker accepts this as speech, it's recapped in the same parts that it's read in.
fn check_recap_of(text: Str, width: Width) {
  command = protocol.parse_captioner_command("SAY {text}") catch _ { return }
  :say(words) = command else panic("that's a SAY")
  var reading = settled(width), recapping = settled(width)
  _ = reading.transcript.say("Ann", words, reading.now)
  _ = recapping.transcript.say("Ann", words, recapping.now)
  reading.wait(100h)
  recapping.skip()
  recapping.reader.ask_for_recap(:latest)
  expect recapping.after(100h).replace("|", " ").ends_with("[End of recap]")
  expect recapping.text_in(:aside(:recap("Ann"))) == reading.text_in(:speech("Ann"))
}

fn Hall.text_in(self, voice: Voice) -> Text {
  @display.lines.filter(line => line.voice == voice).map(line => copy line.text).join(" ")
}

// The characters that take no columns, are spaces, or may be drawn as nothing.
fn invisible_chars() -> List<Char> {
  List.filled_by(0x110000, code => u32(code)).filter_map(code => Char.of(code)).filter(char => {
    unicode.char_width(char) == 0 or char.is_space() or unicode.is_default_ignorable(char)
  })
}

test "each invisible character can be recapped, alone on a line" {
  for char in invisible_chars() { check_recap_of("membrane {char} membrane {char}{char}", 8) }
}

type Oddity = Int where 0 <= it <= 11

const oddities: List<Text> = [
  " ",
  " ",
  "\u{A0}",
  "\u{200B}",
  "\u{200D}",
  "\u{FEFF}",
  "\u{301}",
  "👩",
  "\u{FE0F}",
  "细",
  "membrane",
  "\u{2060}".repeat(1_300),
]

test "any text that the broker accepts can be recapped to its end" (
  parts: List<Oddity>,
  more: Text,
) {
  text = parts.map(part => oddities[part]).join("")
  check_recap_of(each(text, "{text} {more}"), each(8, 9, 26))
}
