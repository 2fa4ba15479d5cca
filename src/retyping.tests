// What a reader is sent when a fix moves words between numbers.
import ./hall { Hall, live, numbered, settled }
import ./reader { Mode, Profile }
import ./situations { after_scrolling }
import ./transcript { Interruption }

const warning = "when you dilute it in the lab next week you should never add water to the acid "
  + "because it will boil and splash on you"

fn after_the_warning() -> Hall {
  var hall = if each(true, false) { settled(80) } else { live(2, 58) }
  hall.reader.pace = 1_000
  hall.say("Ann", warning)
  expect hall.after(1m).ends_with("you")
  hall
}

test "a sentence that's retyped with one more word gets one note, which keeps the others" {
  var hall = after_the_warning()
  hall.fix(1, 25, "So {warning}")
  was = `the 25 words from "when you dilute it" to "and splash on you"`
  expect hall.rest() == "[Correction: Ann said \"So {warning}\", not {was}]"
}

test "a sentence that's retyped without moving a word gets a note for each change" {
  var hall = settled(80)
  hall.say("Ann", warning)
  hall.wait(1m)
  hall.fix(1, 25, warning.replace("dilute", "mix").replace("boil", "spit"))
  hall.wait(1m)
  expect hall.asides().filter(note => not note.starts_with("[Behind")) == [
    `[Correction: Ann said "when you mix", not "when you dilute"]`,
    `[Correction: Ann said "it will spit", not "it will boil"]`,
  ]
}

test "a fix that moves words across an interruption gets one note" {
  var hall = settled(80)
  (first, second, start, end, text, change) = each(
    (
      "Take it um with",
      "food",
      1,
      5,
      "Take it with food",
      `"Take it with food", not "Take it um with food"`,
    ),
    (
      "Please um do",
      "not mix these acids",
      2,
      4,
      "do not",
      `"Please do not", not "Please um do not"`,
    ),
    ("do not mix", "do not mix", 1, 6, "do not mix", `"do not mix", not "do not mix do not mix"`),
    ("um", "food", 1, 2, "Food.", `"Food.", not "um food"`),
  )
  hall.say("Ann", first)
  hall.transcript.interrupt(each(Interruption.disconnected, Interruption.refused))
  hall.say("Ann", second)
  hall.wait(1m)
  hall.fix(start, end, text)
  expect hall.rest() == "[Correction: Ann said {change}]"
}

// The reader has just been sent "In this lab do not", and the captioner has put in a word.
fn after_a_push(mode: Mode) -> Hall {
  var hall = Hall(Profile { mode, width: 20, pace: 300 })
  hall.say("Ann", "In this lab do not mix these two acids")
  hall.read_until("In this lab do not")
  hall.fix(4, 6, "please do not mix")
  hall
}

test "a note keeps a word that a fix has moved past the reader's place, whenever they jump" {
  var hall = after_a_push(:settled(1s))
  delay: Duration? = each(some(0s), some(100ms), some(1.2s), none)
  if delay is some(time) {
    hall.wait(time)
    hall.reader.ask_to_jump(hall.now)
  }

  lines = hall.after(1m).replace("|", " ")
  expect lines.count("[Correction") == 1
  expect lines.contains(
    `[Correction: Ann said "this lab please do not mix", not "this lab do not mix"]`
  )
}

test "a recap gives just what its marker counted, though a note has quoted some of it" {
  var hall = after_a_push(:settled(1s))
  hall.wait(100ms)
  hall.reader.ask_to_jump(hall.now)
  expect hall.rest().starts_with("[Gap: 5 words skipped]")
  hall.reader.ask_for_recap(:latest)
  expect hall.rest() == ">> Ann (earlier): not mix these two acids"
}

test "a fix that reaches into a gap keeps a word that's repeated there" {
  var hall = settled(80)
  (skipped, had, text, change) = each(
    (
      "Use um no no",
      "solvents here",
      "Use no no solvents here",
      `"no no solvents here", not "um no no solvents here"`,
    ),
    ("no", "no solvents here", "no solvents here", `"no solvents here", not "no no solvents here"`),
  )
  hall.say("Ann", skipped)
  hall.skip()
  hall.say("Ann", had)
  hall.wait(1m)
  hall.fix(1, hall.transcript.next_number() - 1, text)
  expect hall.rest() == "[Correction: Ann said {change}]"
}

test "a repeated word that a reader has is quoted as often as it stood" {
  var hall = settled(80)
  hall.say("Ann", "Use um no no solvents here")
  hall.wait(1m)
  hall.fix(1, 6, "Use no no solvents here")
  expect hall.rest()
    == `[Correction: Ann said "Use no no solvents here", not "Use um no no solvents here"]`
}

test "a word that's said twice can be taken out with the usual note" {
  var hall = settled(80)
  hall.say("Ann", "so it is the the cell")
  hall.wait(1m)
  hall.fix(4, 5, "the")
  expect hall.rest() == `[Correction: Ann said "is the", not "is the the"]`
}

test "moves that overlap get one note, whose old text is from before them all" {
  var hall = after_a_push(:settled(1s))
  hall.fix(8, 8, "three")
  hall.fix(6, 9, "not ever mix these three acids")
  change =
    `"this lab please do not ever mix these three acids", not "this lab do not mix these two acids"`
  expect hall.rest().starts_with("[Correction: Ann said {change}]")
}

test "a move that's undone before its note needs none" {
  var hall = after_a_push(:settled(1s))
  hall.fix(4, 6, "do not mix")
  expect hall.rest() == "mix these two acids"
}

test "a word that moves to a number that the reader has passed is given, though no text changes" {
  var hall = Hall(Profile { mode: :settled(1s), width: 12, pace: 300 })
  hall.say("Ann", "um you must never mix")
  hall.delete(1, 1)
  hall.read_until("you must")
  hall.fix(1, 5, "you must never mix")
  expect hall.rest() == `[Correction: Ann said "you must never mix"] >> Ann: mix`
}

test "a note for a move names each speaker, if some of its words have changed speaker" {
  var hall = after_scrolling()
  if each(true, false) {
    hall.fix(4, 5, "um wall breaks")
    hall.assign(5, 5, "Bob")
    expect hall.rest()
      == `[Correction: Ann said "um", then Bob said "wall breaks", not "wall breaks"]`
  } else {
    hall.assign(6, 6, "Ann")
    hall.fix(5, 6, "um breaks why")
    expect hall.rest() == `[Correction: Ann, not Bob, said "um breaks why", not "breaks why"]`
  }
}

test "a word that a note has quoted ahead of its speech is corrected by another" {
  var hall = after_a_push(:settled(1s))
  hall.read_until(`"]`)
  if each(true, false) { hall.reader.ask_to_jump(hall.now) }

  hall.fix(6, 6, "not drink")
  expect hall.rest()
    .contains(`[Correction: Ann said "please do not drink", not "please do not mix"]`)
}

test "a word that's edited away is given in a note, if it may have moved into a gap" {
  var hall = live(9, 80)
  hall.say("Ann", "no")
  hall.skip()
  hall.say("Ann", "no")
  hall.wait(1m)
  hall.fix(1, 2, "no")
  expect hall.after(1m) == `[Gap: 1 word skipped]|[Correction: Ann said "no", not "no no"]`
}

test "a move isn't undone by an older note that had been pushed off the display" {
  var hall = live(3, 500)
  hall.say("Ann", "ten")
  for _ in 0..3 {
    hall.transcript.interrupt(:refused)
    hall.say("Ann", "so")
  }

  hall.wait(1m)
  hall.fix(1, 1, "two")
  hall.read_until(`not "ten"]`)
  hall.set_width(60)
  hall.fix(4, 4, numbered(1, 100))
  hall.read_until("w62")
  hall.fix(1, 4, "um two so so")
  hall.wait(1h)
  notes = hall.asides().join(" ")
  (_, some(after)) = notes.cut_text(`not "ten"]`) else panic("the older note was lost")
  expect after.contains(`said "um two so so", not the 103 words`)
}

test "a word that scrolls away between two edits is denied by the move's note" {
  var hall = live(1, 12)
  hall.say("Ann", "so the cell walls break")
  hall.wait(1m)
  hall.fix(1, 5, "so cell walls break bends")
  expect hall.after(0s).ends_with("|break bends")
  hall.set_width(8)
  hall.delete(5, 5)
  expect hall.rest().replace(" ", "")
    == `[Correction:Annsaid"socellwallsbreak",not"sothecellwallsbreak"or"bends"]`
}

test "a passage that's deleted and typed again before its note loses no word" {
  var hall = settled(80)
  hall.say("Ann", "Take it um with")
  hall.transcript.interrupt(:disconnected)
  hall.say("Ann", "food")
  hall.wait(1m)
  hall.delete(1, 5)
  hall.fix(1, 5, "Take it with food")
  expect hall.rest() == `[Correction: Ann said "Take it with food", not "Take it um with food"]`
}

test "a jump doesn't skip a word that an edit has pushed past the reader's place" {
  var hall = after_a_push(:live(each(1, 3)))
  hall.wait(each(0s, 100ms))
  hall.reader.ask_to_jump(hall.now)
  expect hall.after(1m) == ">> Ann:|In this lab please|do not mix|[Gap: 3 words|skipped]"
}

test "a word that's pushed past an interruption comes after its marker, before any jump" {
  var hall = Hall(Profile { mode: :live(3), width: 30, pace: 300 })
  hall.say("Ann", "do not")
  hall.transcript.interrupt(:refused)
  hall.say("Ann", "mix these")
  hall.read_until("do not")
  hall.fix(1, 3, "please do not mix")
  hall.reader.ask_to_jump(hall.now)
  expect hall.after(1m)
    == ">> Ann:|please do|[Gap: words may be missing]|>> Ann:|not mix|[Gap: 1 word skipped]"
}

test "a jump doesn't wait for the words of a fix that the reader never had" {
  var hall = Hall(Profile { mode: :live(3), width: 26, pace: 300 })
  hall.say("Ann", warning)
  hall.read_until("when you dilute it in the")
  (text, rest) = each(
    ("So {warning}", "So when you dilute it in|the|[Gap: 19 words skipped]"),
    (warning.replace("when ", ""), "you dilute it in the lab|[Gap: 18 words skipped]"),
  )
  hall.fix(1, 25, text)
  hall.reader.ask_to_jump(hall.now)
  expect hall.after(1m) == ">> Ann:|{rest}"
}

test "a word that an edit brings out of a gap is given again, if another puts it back" {
  var hall = live(9, 80)
  hall.say("Ann", "um")
  hall.wait(1m)
  hall.say("Ann", "never")
  hall.skip()
  hall.fix(1, 2, "never")
  expect hall.after(0s) == ">> Ann:|never|[Gap: 1 word skipped]"
  hall.fix(1, 2, "um never")
  expect hall.rest() == `[Correction: Ann said "um never"]`
}

test "a word that's moved, deleted and put back before its note isn't denied" {
  var hall = settled(80)
  hall.say("Ann", "so um")
  hall.transcript.interrupt(:refused)
  hall.say("Ann", "er never")
  hall.wait(1m)
  hall.fix(3, 4, "never")
  hall.delete(1, 3)
  hall.fix(1, 3, "never")
  expect hall.rest() == `[Correction: Ann said "never", not "so um er never"]`
}
