import unicode
import ./hall { Hall, live, numbered, settled }
import ./protocol

// ## Pacing

test "each line waits until the one before it has been read" {
  var hall = live(3, 12)
  hall.say("Ann", "a cell is the unit of life")
  expect hall.after(1999ms) == ">> Ann:"
  expect hall.after(1ms) == ">> Ann:|a cell is"
  expect hall.after(2999ms) == ">> Ann:|a cell is"
  expect hall.after(1ms) == ">> Ann:|a cell is|the unit of"
  expect hall.after(3s) == ">> Ann:|a cell is|the unit of|life"
}

test "a live line grows at once, and its new words get time to be read" {
  var hall = live(3, 12)
  hall.say("Ann", "a")
  expect hall.after(2s) == ">> Ann:|a"
  hall.say("Ann", "cell is the")
  expect hall.after(0s) == ">> Ann:|a cell is"
  expect hall.after(2999ms) == ">> Ann:|a cell is"
  expect hall.after(1ms) == ">> Ann:|a cell is|the"
}

test "a silence doesn't save up time for a burst of lines" {
  var hall = live(1, 8)
  hall.say("Ann", "listen")
  expect hall.after(1h) == ">> Ann:|listen"
  hall.say("Ann", "cells divide often")
  expect hall.after(999ms) == ">> Ann:|listen|cells"
}

// ## Settled text

test "a settled reader waits for each word, and a line that it was sent never grows" {
  var hall = settled(20)
  hall.say("Ann", "a cell")
  expect hall.after(2999ms) == ""
  expect hall.after(1ms) == ">> Ann:"
  expect hall.after(1m) == ">> Ann:|a cell"
  hall.say("Ann", "is")
  expect hall.after(2999ms) == ">> Ann:|a cell"
  expect hall.after(1ms) == ">> Ann:|a cell|is"
}

test "a settled line waits for the words that will fill it" {
  var hall = settled(8)
  expect hall.dictate("a b c d e f g h i j k") == ">> Ann:|a b c d|e f g h"
}

test "a wide settled line waits no more than five seconds to be filled" {
  var hall = settled(80)
  expect hall.dictate("a b c d e f g") == ">> Ann:"
  expect hall.dictate("h") == ">> Ann:|a b c d e f"
}

// ## Interruptions and the end

test "an interruption is marked where it happened, even for a reader who gets there later" {
  var hall = if each(true, false) { live(3, 40) } else { settled(40) }
  hall.say("Ann", "you must")
  hall.transcript.interrupt(:disconnected)
  hall.say("Ann", "mix them")
  expect hall.after(14s) == ">> Ann:|you must|[Gap: captioner disconnected]|>> Ann:|mix them"
}

test "refused words don't hide a disconnection at the same place, or mark it twice" {
  var hall = live(3, 40)
  for cause in [Interruption.refused, :refused, :disconnected, :refused] {
    hall.transcript.interrupt(cause)
    hall.wait(1m)
  }

  expect hall.notes() == ["[Gap: words may be missing]", "[Gap: captioner disconnected]"]
}

test "the end settles every word, and comes after them" {
  var hall = settled(12)
  hall.say("Ann", "good night")
  hall.transcript.end()
  expect hall.after(4s) == ">> Ann:|good night|[End of"
  expect not hall.reader.has_finished()
  expect hall.after(1m) == ">> Ann:|good night|[End of|lecture]"
  expect hall.reader.has_finished()
}

// ## Falling behind

test "a reader is told how far behind they are, and again as that grows" {
  var hall = live(3, 49)  // A line holds ten of these words.
  hall.say("Ann", "cell ".repeat(100))
  hall.wait(10m)
  expect hall.notes() == [
    "[Behind: 22s, 80 words. JUMP to catch up]",
    "[Behind: 52s, 60 words. JUMP to catch up]",
    "[Behind: 1m 52s, 10 words. JUMP to catch up]",
  ]

  // Having caught up, they're warned as early as they were the first time.
  hall.say("Ann", "cell ".repeat(30))
  hall.wait(10m)
  expect hall.notes()[3..] == ["[Behind: 20s, 10 words. JUMP to catch up]"]
}

test "warnings don't crowd out the words, even for the slowest reader on the narrowest display" {
  var hall = Hall(Profile { mode: :live(1), width: 8, pace: 30 })
  hall.say("Ann", "cell ".repeat(100))
  expect hall.after(5m).count("cell") == 100
}

test "a reader can ask how far behind they are" {
  var hall = settled(49)
  hall.say("Ann", "cell ".repeat(30))
  hall.reader.ask_position()
  hall.wait(6s)
  hall.reader.ask_position()
  hall.wait(10s)
  expect hall.notes() == ["[Up to date]", "[Behind: 15s, 20 words. JUMP to catch up]"]
}

// ## Gaps

test "a jump marks the gap at once, and names the speaker again after it" {
  var hall = live(3, 24)
  hall.say("Ann", "cell ".repeat(30))
  hall.wait(3s)
  hall.reader.ask_to_jump(hall.now)
  before = ">> Ann:|cell cell cell cell cell|[Gap: 25 words skipped]"
  expect hall.after(0s) == before

  hall.say("Ann", "next")
  expect hall.after(1m) == "{before}|>> Ann:|next"
}

test "a jump finishes a word that's partly shown" {
  var hall = live(1, 8)
  hall.say("Ann", "mitochondrion is it")
  expect hall.after(2s) == ">> Ann:|mitochon"
  hall.reader.ask_to_jump(hall.now)
  expect hall.after(1m) == ">> Ann:|mitochon|drion|[Gap: 2|words|skipped]"
}

test "a jump with nothing to skip says so" {
  var hall = live(3, 24)
  hall.reader.ask_to_jump(hall.now)
  expect hall.after(1m) == "[Up to date]"
}

test "a settled reader's jump keeps the words that are still settling" {
  var hall = settled(24)
  hall.say("Ann", "cell ".repeat(30))
  hall.wait(6s)
  hall.say("Bob", "why")
  hall.reader.ask_to_jump(hall.now)
  expect hall.after(1m) == ">> Ann:|cell cell cell cell cell|[Gap: 25 words skipped]|>> Bob:|why"
}

// ## Corrections in place

test "a shorter correction wraps the lines again, and drops one that's left over" {
  var hall = live(3, 16)
  hall.say("Ann", "the might a chondria")
  expect hall.after(10s) == ">> Ann:|the might a|chondria"
  hall.fix(2, 4, "mitochondria")
  expect hall.after(0s) == ">> Ann:|the mitochondria"
}

test "a longer correction doesn't scroll itself away before it can be read" {
  var hall = live(1, 12)
  hall.say("Ann", "the sell is")
  expect hall.after(10s) == ">> Ann:|the sell is"
  hall.fix(2, 2, "nucleus")
  expect hall.after(4999ms) == ">> Ann:|the nucleus"
  expect hall.after(1ms) == ">> Ann:|the nucleus|is"
}

test "words that a correction puts on display get time to be read" {
  var hall = live(1, 99)
  hall.say("Ann", "(inaudible)")
  hall.wait(10s)
  hall.fix(1, 1, "cell ".repeat(20))
  hall.wait(10s)
  hall.say("Ann", "next")
  expect hall.after(9999ms).ends_with("cell")
  expect hall.after(1ms).ends_with("|next")
}

test "labels come and go as words on display change speaker" {
  var hall = live(9, 20)
  hall.say("Ann", "so why well")
  hall.wait(5s)
  hall.assign(2, 2, "Bob")
  expect hall.after(0s) == ">> Ann:|so"
  expect hall.after(1m) == ">> Ann:|so|>> Bob:|why|>> Ann:|well"
  hall.assign(2, 2, "Ann")
  expect hall.after(0s) == ">> Ann:|so why well"
}

test "a deleted word can be put back, on its own side of a note" {
  var hall = live(9, 40)
  hall.say("Ann", "no")
  hall.transcript.interrupt(:disconnected)
  hall.wait(1m)
  hall.fix(1, 1, "")
  expect hall.after(0s) == "[Gap: captioner disconnected]"
  hall.fix(1, 1, "yes")
  expect hall.after(1m) == ">> Ann:|yes|[Gap: captioner disconnected]"
}

test "a label that has partly scrolled away is left whole" {
  var hall = live(2, 8)
  hall.say("Okafor", "why")
  expect hall.after(10s) == ">>|Okafor:|why"
  hall.assign(1, 1, "Bob")
  expect hall.after(1m) == ">>|Okafor:|>> Bob:|why"
}

test "a correction starts a word's time to settle again" {
  var hall = settled(20)
  hall.say("Ann", "sell")
  hall.wait(2s)
  hall.fix(1, 1, "cell")
  expect hall.after(2999ms) == ""
  expect hall.after(1ms) == ">> Ann:"

  // By now the word is laid out, and is waiting for the label to be read.
  hall.fix(1, 1, "cells")
  expect hall.after(2999ms) == ">> Ann:"
  expect hall.after(1ms) == ">> Ann:|cells"
}

test "a correction doesn't bring back words that were skipped" {
  var hall = live(9, 40)
  hall.say("Ann", "the sell")
  hall.reader.ask_to_jump(hall.now)
  hall.wait(0s)
  hall.fix(2, 2, "cell")
  expect hall.after(1m) == "[Gap: 2 words skipped]"
}

test "several words under one number can finish a line and run on to the next" {
  var hall = live(1, 8)
  hall.say("Ann", "so")
  hall.wait(1m)
  hall.say("Ann", "acell")
  hall.fix(2, 2, "a cell")
  expect hall.after(0s) == ">> Ann:|so a"
  expect hall.after(1s) == ">> Ann:|so a|cell"
}

test "words that were deleted before a reader reached them cause no delay" {
  var hall = if each(true, false) { live(3, 20) } else { settled(20) }
  hall.say("Ann", "um er cells")
  hall.fix(1, 2, "")
  expect hall.after(5s) == ">> Ann:|cells"
}

test "a gap marker doesn't wait for a deleted word to settle" {
  var hall = settled(24)
  hall.say("Ann", "mitochondria photosynthesis")
  hall.wait(4s)
  hall.say("Ann", "um")
  hall.fix(3, 3, "")
  hall.reader.ask_to_jump(hall.now)
  expect hall.after(1s) == ">> Ann:|mitochondria|[Gap: 1 word skipped]"
}

test "a deleted word doesn't make a reader seem further behind" {
  var hall = live(3, 49)
  hall.transcript.interrupt(:disconnected)
  hall.say("Ann", "um")
  hall.fix(1, 1, "")
  hall.now += 1m
  hall.say("Ann", "cells")
  hall.now += 5s
  asks = each(true, false)
  if asks { hall.reader.ask_position() }

  expect hall.after(0s).starts_with(if asks { "[Behind: 5s, 1 word." } else { "[Gap: captioner" })
}

// ## Labeled corrections

// Words 1 to 5 are Ann's and word 6 is Bob's, and they have all scrolled away.
fn after_scrolling() -> Hall {
  var hall = if each(true, false) { live(1, 100) } else { settled(100) }
  hall.say("Ann", "so the sell wall breaks")
  hall.say("Bob", "why")
  hall.say("Cy", "well")
  expect hall.after(1m) == ">> Ann:|so the sell wall breaks|>> Bob:|why|>> Cy:|well"
  hall
}

test "a correction to words that have scrolled away is labeled, and names their speaker" {
  var hall = after_scrolling()
  hall.fix(3, 3, "cell")
  hall.wait(1m)
  hall.say("Cy", "then")
  expect hall.after(1m)
    .ends_with(`|well|[Correction: Ann said "so the cell", not "so the sell"]|>> Cy:|then`)
}

test "a labeled correction shows where words were added or removed" {
  var hall = after_scrolling()
  hall.fix(1, 1, "")
  hall.fix(5, 5, "never breaks")
  hall.fix(6, 6, "")
  hall.wait(1m)
  hall.fix(6, 6, "how")
  hall.wait(1m)
  expect hall.notes() == [
    `[Correction: Ann said "the sell", not "so the sell"]`,
    `[Correction: Ann said "sell wall never breaks", not "sell wall breaks"]`,
    `[Correction: Bob did not say "why"]`,
    `[Correction: Bob also said "how"]`,
  ]
}

test "a labeled correction says who really spoke" {
  var hall = after_scrolling()
  hall.assign(4, 6, "Di")
  hall.fix(6, 6, "how")
  hall.wait(1m)
  expect hall.notes() == [
    `[Correction: Di, not Ann, said "wall breaks"]`,
    `[Correction: Di, not Bob, said "how", not "why"]`,
  ]
}

test "a correction doesn't quote words from both sides of a gap as one phrase" {
  var hall = settled(100)
  hall.say("Ann", "you must")
  hall.transcript.interrupt(:disconnected)
  hall.say("Ann", "fix them")
  hall.wait(1m)
  hall.fix(3, 3, "mix")
  expect hall.after(1m).ends_with(`|fix them|[Correction: Ann said "mix them", not "fix them"]`)
}

// The reader skipped words 1 and 2, and words 3 to 5 have scrolled away.
fn after_a_gap() -> Hall {
  var hall = settled(100)
  hall.say("Ann", "um er")
  hall.now += 5s
  hall.reader.ask_to_jump(hall.now)
  hall.say("Ann", "do not mix")
  expect hall.after(1m) == "[Gap: 2 words skipped]|>> Ann:|do not mix"
  hall
}

test "a fix that moves words into a reader's gap doesn't deny that they were said" {
  var hall = after_a_gap()
  hall.fix(1, 5, "do not mix")
  hall.wait(1m)
  expect hall.notes()[1..] == [`[Correction: Ann said "do not mix", not "um er do not mix"]`]
}

test "a skipped word is corrected only once a note has quoted it" {
  var hall = after_a_gap()
  hall.fix(1, 2, "so now")
  hall.fix(2, 3, "you must")
  hall.wait(1m)
  hall.assign(1, 2, "Bob")
  hall.wait(1m)
  expect hall.notes()[1..] == [
    `[Correction: Ann said "you must not mix", not "now do not mix"]`,
    `[Correction: Bob, not Ann, said "you"]`,
  ]
}

test "no command recalls more than 2,000 skipped words" {
  var hall = live(3, 100)
  count = each(2_000, 2_001, 10_000)
  hall.say("Ann", "um ".repeat(count - 1))
  hall.reader.ask_to_jump(hall.now)
  hall.wait(1m)
  hall.say("Ann", "so")
  hall.wait(1m)
  command = each("ASSIGN", "DELETE", "FIX")
  if command == "FIX" and count > 2_000 {
    expect hall.correct(command, 1, count) fails :bad_range
  } else {
    hall.correct(command, 1, count)
  }

  expect hall.after(1m).contains("[Correction") == (command == "FIX" and count <= 2_000)
}

test "a fix within two gaps that touch isn't sent" {
  var hall = live(1, 100)
  for text in ["um", "er"] {
    hall.say("Ann", text)
    hall.reader.ask_to_jump(hall.now)
    hall.wait(1m)
  }

  hall.say("Ann", "sells")
  hall.fix(1, 3, "so the cells")
  expect hall.after(1m) == "[Gap: 1 word skipped]|[Gap: 1 word skipped]|>> Ann:|cells"
}

test "corrections that a reader hasn't been sent yet are merged" {
  var hall = after_scrolling()
  for text in ["shell", "sell"] { hall.fix(3, 3, text) }
  for text in ["who", "how"] { hall.fix(6, 6, text) }

  hall.wait(1m)
  expect hall.notes() == [`[Correction: Bob said "how", not "why"]`]
}

test "a word that has partly scrolled away is corrected before the end" {
  var hall = settled(12)
  hall.say("Ann", "mitochondrion")
  expect hall.after(5s) == ">> Ann:|mitochondrio"
  hall.fix(1, 1, "cell")
  hall.transcript.end()
  expect hall.after(1m)
    == `>> Ann:|mitochondrio|[Correction:|Ann said|"cell", not|"mitochondri|on"]|[End of|lecture]`
}

// Ann has said "w1 w2 w3" and so on, and it has all scrolled away.
fn after_reading(word_count: Int) -> Hall {
  var hall = settled(500)
  hall.say("Ann", numbered(1, word_count))
  expect hall.after(100h).ends_with("w{word_count}")
  hall
}

test "a reader can still get to the present after a long passage changes speaker" {
  var hall = after_reading(3_000)
  hall.assign(1, 3_000, "Anne")
  hall.reader.ask_to_jump(hall.now)
  hall.wait(1s)
  hall.say("Anne", "now")
  hall.wait(1m)
  expect hall.display.lines.last()?.text == "now"

  passage = `the 3,000 words from "w1 w2 w3 w4" to "w2997 w2998 w2999 w3000"`
  expect hall.notes().has("[Correction: Anne, not Ann, said {passage}]")
}

test "a fix within a long passage that changes speaker gets a note of its own" {
  var hall = after_reading(32)
  hall.assign(1, 32, "Bob")
  hall.fix(31, 31, "new")
  hall.wait(1h)
  expect hall.notes() == [
    `[Correction: Bob, not Ann, said the 30 words from "w1 w2 w3 w4" to "w27 w28 w29 w30"]`,
    `[Correction: Bob, not Ann, said "new w32", not "w31 w32"]`,
  ]
}

test "a short command makes a short correction, however many words it covers" (a: u8, b: u8) {
  var hall = after_reading(1_100)
  old_count = hall.notes().size
  (first, last) = (Int(a) + 1, Int(a) + 1 + 3 * Int(b))
  hall.correct(each("ASSIGN", "DELETE", "FIX"), first, last)
  hall.wait(100h)
  told = hall.notes()[old_count..].join(" ").replace(`"`, " ")
  expect told.words().count() <= 40
  expect told.words().has("w{first}") and told.words().has("w{last}")
}

// ## Fixes that move words

const warning = "when you dilute it in the lab next week you should never add water to the acid "
  + "because it will boil and splash on you"

fn after_the_warning() -> Hall {
  var hall = if each(true, false) { settled(80) } else { live(2, 58) }
  hall.reader.pace = 1_000
  hall.say("Ann", warning)
  expect hall.after(1m).ends_with("you")
  hall
}

test "a sentence that's retyped with one more word gets one note, which keeps the others" {
  var hall = after_the_warning()
  hall.fix(1, 25, "So {warning}")
  was = `the 25 words from "when you dilute it" to "and splash on you"`
  expect hall.rest() == "[Correction: Ann said \"So {warning}\", not {was}]"
}

test "a sentence that's retyped without moving a word gets a note for each change" {
  var hall = settled(80)
  hall.say("Ann", warning)
  hall.wait(1m)
  hall.fix(1, 25, warning.replace("dilute", "mix").replace("boil", "spit"))
  hall.wait(1m)
  expect hall.notes().filter(note => not note.starts_with("[Behind")) == [
    `[Correction: Ann said "when you mix", not "when you dilute"]`,
    `[Correction: Ann said "it will spit", not "it will boil"]`,
  ]
}

test "a fix that moves words across an interruption gets one note" {
  var hall = settled(80)
  (first, second, start, end, text, change) = each(
    (
      "Take it um with",
      "food",
      1,
      5,
      "Take it with food",
      `"Take it with food", not "Take it um with food"`,
    ),
    (
      "Please um do",
      "not mix these acids",
      2,
      4,
      "do not",
      `"Please do not", not "Please um do not"`,
    ),
    ("do not mix", "do not mix", 1, 6, "do not mix", `"do not mix", not "do not mix do not mix"`),
    ("um", "food", 1, 2, "Food.", `"Food.", not "um food"`),
  )
  hall.say("Ann", first)
  hall.transcript.interrupt(each(Interruption.disconnected, Interruption.refused))
  hall.say("Ann", second)
  hall.wait(1m)
  hall.fix(start, end, text)
  expect hall.rest() == "[Correction: Ann said {change}]"
}

// The reader has just been sent "In this lab do not", and the captioner has put in a word.
fn after_a_push(mode: Mode) -> Hall {
  var hall = Hall(Profile { mode, width: 20, pace: 300 })
  hall.say("Ann", "In this lab do not mix these two acids")
  hall.read_until("In this lab do not")
  hall.fix(4, 6, "please do not mix")
  hall
}

test "a note keeps a word that a fix has moved past the reader's place, whenever they jump" {
  var hall = after_a_push(:settled(1s))
  delay: Duration? = each(some(0s), some(100ms), some(1.2s), none)
  if delay is some(time) {
    hall.wait(time)
    hall.reader.ask_to_jump(hall.now)
  }

  lines = hall.after(1m).replace("|", " ")
  expect lines.count("[Correction") == 1
  expect lines.contains(
    `[Correction: Ann said "this lab please do not mix", not "this lab do not mix"]`
  )
}

test "a recap gives just what its marker counted, though a note has quoted some of it" {
  var hall = after_a_push(:settled(1s))
  hall.wait(100ms)
  hall.reader.ask_to_jump(hall.now)
  expect hall.rest().starts_with("[Gap: 5 words skipped]")
  hall.reader.ask_for_recap(:latest)
  expect hall.rest() == ">> Ann (earlier): not mix these two acids"
}

test "a fix that reaches into a gap keeps a word that's repeated there" {
  var hall = settled(80)
  (skipped, had, text, change) = each(
    (
      "Use um no no",
      "solvents here",
      "Use no no solvents here",
      `"no no solvents here", not "um no no solvents here"`,
    ),
    ("no", "no solvents here", "no solvents here", `"no solvents here", not "no no solvents here"`),
  )
  hall.say("Ann", skipped)
  hall.skip()
  hall.say("Ann", had)
  hall.wait(1m)
  hall.fix(1, hall.transcript.next_number() - 1, text)
  expect hall.rest() == "[Correction: Ann said {change}]"
}

test "a repeated word that a reader has is quoted as often as it stood" {
  var hall = settled(80)
  hall.say("Ann", "Use um no no solvents here")
  hall.wait(1m)
  hall.fix(1, 6, "Use no no solvents here")
  expect hall.rest()
    == `[Correction: Ann said "Use no no solvents here", not "Use um no no solvents here"]`
}

test "a word that's said twice can be taken out with the usual note" {
  var hall = settled(80)
  hall.say("Ann", "so it is the the cell")
  hall.wait(1m)
  hall.fix(4, 5, "the")
  expect hall.rest() == `[Correction: Ann said "is the", not "is the the"]`
}

test "moves that overlap get one note, whose old text is from before them all" {
  var hall = after_a_push(:settled(1s))
  hall.fix(8, 8, "three")
  hall.fix(6, 9, "not ever mix these three acids")
  change =
    `"this lab please do not ever mix these three acids", not "this lab do not mix these two acids"`
  expect hall.rest().starts_with("[Correction: Ann said {change}]")
}

test "a move that's undone before its note needs none" {
  var hall = after_a_push(:settled(1s))
  hall.fix(4, 6, "do not mix")
  expect hall.rest() == "mix these two acids"
}

test "a word that moves to a number that the reader has passed is given, though no text changes" {
  var hall = Hall(Profile { mode: :settled(1s), width: 12, pace: 300 })
  hall.say("Ann", "um you must never mix")
  hall.fix(1, 1, "")
  hall.read_until("you must")
  hall.fix(1, 5, "you must never mix")
  expect hall.rest() == `[Correction: Ann said "you must never mix"] >> Ann: mix`
}

test "a note for a move names each speaker, if some of its words have changed speaker" {
  var hall = after_scrolling()
  if each(true, false) {
    hall.fix(4, 5, "um wall breaks")
    hall.assign(5, 5, "Bob")
    expect hall.rest()
      == `[Correction: Ann said "um", then Bob said "wall breaks", not "wall breaks"]`
  } else {
    hall.assign(6, 6, "Ann")
    hall.fix(5, 6, "um breaks why")
    expect hall.rest() == `[Correction: Ann, not Bob, said "um breaks why", not "breaks why"]`
  }
}

test "a word that a note has quoted ahead of its speech is corrected by another" {
  var hall = after_a_push(:settled(1s))
  hall.read_until(`"]`)
  if each(true, false) { hall.reader.ask_to_jump(hall.now) }

  hall.fix(6, 6, "not drink")
  expect hall.rest()
    .contains(`[Correction: Ann said "please do not drink", not "please do not mix"]`)
}

test "a word that's edited away is given in a note, if it may have moved into a gap" {
  var hall = live(9, 80)
  hall.say("Ann", "no")
  hall.skip()
  hall.say("Ann", "no")
  hall.wait(1m)
  hall.fix(1, 2, "no")
  expect hall.after(1m) == `[Gap: 1 word skipped]|[Correction: Ann said "no", not "no no"]`
}

test "a move isn't undone by an older note that had been pushed off the display" {
  var hall = live(3, 500)
  hall.say("Ann", "ten")
  for _ in 0..3 {
    hall.transcript.interrupt(:refused)
    hall.say("Ann", "so")
  }

  hall.wait(1m)
  hall.fix(1, 1, "two")
  hall.read_until(`not "ten"]`)
  hall.set_width(60)
  hall.fix(4, 4, numbered(1, 100))
  hall.read_until("w62")
  hall.fix(1, 4, "um two so so")
  hall.wait(1h)
  notes = hall.notes().join(" ")
  (_, some(after)) = notes.cut_text(`not "ten"]`) else panic("the older note was lost")
  expect after.contains(`said "um two so so", not the 103 words`)
}

test "a word that scrolls away between two edits is denied by the move's note" {
  var hall = live(1, 12)
  hall.say("Ann", "so the cell walls break")
  hall.wait(1m)
  hall.fix(1, 5, "so cell walls break bends")
  expect hall.after(0s).ends_with("|break bends")
  hall.set_width(8)
  hall.fix(5, 5, "")
  expect hall.rest().replace(" ", "")
    == `[Correction:Annsaid"socellwallsbreak",not"sothecellwallsbreak"or"bends"]`
}

test "a passage that's deleted and typed again before its note loses no word" {
  var hall = settled(80)
  hall.say("Ann", "Take it um with")
  hall.transcript.interrupt(:disconnected)
  hall.say("Ann", "food")
  hall.wait(1m)
  hall.fix(1, 5, "")
  hall.fix(1, 5, "Take it with food")
  expect hall.rest() == `[Correction: Ann said "Take it with food", not "Take it um with food"]`
}

test "a jump doesn't skip a word that an edit has pushed past the reader's place" {
  var hall = after_a_push(:live(each(1, 3)))
  hall.wait(each(0s, 100ms))
  hall.reader.ask_to_jump(hall.now)
  expect hall.after(1m) == ">> Ann:|In this lab please|do not mix|[Gap: 3 words|skipped]"
}

test "a word that's pushed past an interruption comes after its marker, before any jump" {
  var hall = Hall(Profile { mode: :live(3), width: 30, pace: 300 })
  hall.say("Ann", "do not")
  hall.transcript.interrupt(:refused)
  hall.say("Ann", "mix these")
  hall.read_until("do not")
  hall.fix(1, 3, "please do not mix")
  hall.reader.ask_to_jump(hall.now)
  expect hall.after(1m)
    == ">> Ann:|please do|[Gap: words may be missing]|>> Ann:|not mix|[Gap: 1 word skipped]"
}

test "a jump doesn't wait for the words of a fix that the reader never had" {
  var hall = Hall(Profile { mode: :live(3), width: 26, pace: 300 })
  hall.say("Ann", warning)
  hall.read_until("when you dilute it in the")
  (text, rest) = each(
    ("So {warning}", "So when you dilute it in|the|[Gap: 19 words skipped]"),
    (warning.replace("when ", ""), "you dilute it in the lab|[Gap: 18 words skipped]"),
  )
  hall.fix(1, 25, text)
  hall.reader.ask_to_jump(hall.now)
  expect hall.after(1m) == ">> Ann:|{rest}"
}

test "a word that an edit brings out of a gap is given again, if another puts it back" {
  var hall = live(9, 80)
  hall.say("Ann", "um")
  hall.wait(1m)
  hall.say("Ann", "never")
  hall.skip()
  hall.fix(1, 2, "never")
  expect hall.after(0s) == ">> Ann:|never|[Gap: 1 word skipped]"
  hall.fix(1, 2, "um never")
  expect hall.rest() == `[Correction: Ann said "um never"]`
}

test "a word that's moved, deleted and put back before its note isn't denied" {
  var hall = settled(80)
  hall.say("Ann", "so um")
  hall.transcript.interrupt(:refused)
  hall.say("Ann", "er never")
  hall.wait(1m)
  hall.fix(3, 4, "never")
  hall.fix(1, 3, "")
  hall.fix(1, 3, "never")
  expect hall.rest() == `[Correction: Ann said "never", not "so um er never"]`
}

// ## Words that change partway through

const all_forty = `the 40 words from "w1 w2 w3 w4" to "w37 w38 w39 w40"`

// Ann's first word has become forty, and the reader has just been sent those up to `last`.
fn partway(mode: Mode, last: Str) -> Hall {
  var hall = Hall(Profile { mode, width: 20, pace: 120 })
  hall.say("Ann", "x")
  hall.fix(1, 1, numbered(1, 40))
  hall.read_until(last)
  hall
}

test "the rest of a word that changes speaker follows the correction, under the new name" {
  (mode, count) = each((Mode.settled(1s), 7), (Mode.live(2), 17))
  var hall = partway(mode, "w{count}")
  before = copy hall.display.lines
  hall.assign(1, 1, "Bob")
  expect hall.rest()
    == "[Correction: Bob, not Ann, said {all_forty}] >> Bob: {numbered(count + 1, 40)}"
  expect hall.display.lines[..before.size] == before
}

test "a sentence without spaces changes speaker partway too" {
  var hall = Hall(Profile { mode: :settled(1s), width: 20, pace: 60 })
  hall.say("Ann", "今天我们来看细胞如何制造能量线粒体从糖酵解得到丙酮酸")
  hall.read_until("今天我们来看细胞如何")
  hall.assign(1, 1, "Bob")
  expect hall.rest().starts_with("[Correction: Bob, not Ann, said")
  expect hall.after(0s).ends_with(`"]|>> Bob:|制造能量线粒体从糖酵|解得到丙酮酸`)
}

test "the rest of a word that's fixed or deleted is never sent" {
  var hall = partway(:settled(1s), "w7")
  (text, change) = each(("", "did not say"), ("do not mix", `said "do not mix", not`))
  hall.fix(1, 1, text)
  expect hall.rest() == "[Correction: Ann {change} {all_forty}]"
}

test "a word that's changed back before its next line is due goes on as it was" {
  var hall = partway(:settled(1s), "w7")
  hall.correct(each("ASSIGN", "DELETE", "FIX"), 1, 1)
  hall.wait(1s)
  hall.assign(1, 1, "Ann")
  hall.fix(1, 1, numbered(1, 40))
  expect hall.rest() == numbered(8, 40)
}

test "a note that has begun is finished, though its word changes again" {
  var hall = partway(each(Mode.settled(1s), Mode.live(1)), "w12")
  hall.assign(1, 1, "Bob")
  hall.read_until("[Correction: Bob,")
  (command, change) = each(
    ("ASSIGN", "Cy, not Bob, said {all_forty}] >> Cy: {numbered(13, 40)}"),
    ("DELETE", "Bob did not say {all_forty}]"),
  )
  if command == "ASSIGN" { hall.assign(1, 1, "Cy") } else { hall.fix(1, 1, "") }

  expect hall.rest() == "not Ann, said {all_forty}] [Correction: {change}"
}

test "a jump doesn't finish a word as it was before it changed" {
  var hall = partway(:settled(1s), "w7")
  hall.say("Cy", "so why")
  hall.wait(2s)
  hall.reader.ask_to_jump(hall.now)
  (command, change) = each(
    ("ASSIGN", "Bob, not Ann, said {all_forty}] >> Bob: {numbered(8, 40)}"),
    ("DELETE", "Ann did not say {all_forty}]"),
  )
  hall.correct(command, 1, 1)
  expect hall.rest() == "[Correction: {change} [Gap: 2 words skipped]"
}

// Ann has said "so" and then forty words under one number, which the reader has just begun.
fn partway_after_a_word() -> Hall {
  var hall = Hall(Profile { mode: :settled(1s), width: 20, pace: 120 })
  hall.say("Ann", "so x")
  hall.fix(2, 2, numbered(1, 40))
  hall.read_until("so w1 w2 w3 w4 w5 w6")
  hall
}

test "one note corrects a passage that ends in an unfinished word" {
  var hall = partway_after_a_word()
  hall.fix(1, 2, "do not mix")
  expect hall.rest()
    == `[Correction: Ann said "do not mix", not the 41 words from "so w1 w2 w3" to "w37 w38 w39 w40"]`
}

test "a word that hasn't changed is finished before an earlier one is corrected" {
  var hall = partway_after_a_word()
  hall.assign(1, 1, "Bob")
  expect hall.rest() == "{numbered(7, 40)} [Correction: Bob, not Ann, said \"so\"]"
}

test "an unfinished word's new text is given, though its passage reads as it did" {
  var hall = partway_after_a_word()
  hall.fix(1, 1, "so w1")
  hall.fix(2, 2, numbered(2, 40))
  if each(false, true) { hall.assign(1, 2, "Bob") }

  expect hall.rest().contains("{numbered(2, 40)}\", not the")
}

test "corrections to one word stay in order, when a later word has pushed one off the display" {
  var hall = live(3, 60)
  hall.say("Bob", "ten")
  for speaker in ["Cy", "Di", "Ann"] { hall.say(speaker, "so") }

  hall.wait(1m)
  hall.fix(1, 1, "two")
  hall.read_until(`|>> Ann:|so|[Correction: Bob said "two", not "ten"]`)
  hall.fix(4, 4, numbered(1, 100))
  hall.read_until("w62")
  hall.fix(1, 1, "six")
  hall.fix(4, 4, "no")
  hall.wait(1h)
  expect hall.notes()[0].starts_with(`[Correction: Ann said "no", not the 100 words`)
  expect hall.notes()[2..]
    == [`[Correction: Bob said "two", not "ten"]`, `[Correction: Bob said "six", not "two"]`]
}

// ## Recaps

// Ann has said "so", forty words under one number and "then", and a recap has got as far as "w6".
fn partway_in_a_recap() -> Hall {
  var hall = Hall(Profile { mode: each(Mode.settled(1s), Mode.live(50)), width: 20, pace: 120 })
  hall.say("Ann", "so x then")
  hall.fix(2, 2, numbered(1, 40))
  hall.skip()
  hall.reader.ask_for_recap(:latest)
  hall.read_until("so w1 w2 w3 w4 w5 w6")
  hall
}

test "a word that changes when it's partly recapped is broken off" {
  var hall = partway_in_a_recap()
  (command, change, rest) = each(
    ("ASSIGN", "Bob, not Ann, said {all_forty}", " >> Bob (earlier): {numbered(7, 40)}"),
    ("DELETE", `Ann said "so", not the 41 words from "so w1 w2 w3" to "w37 w38 w39 w40"`, ""),
    ("FIX", `Ann said "so (music)", not the 41 words from "so w1 w2 w3" to "w37 w38 w39 w40"`, ""),
  )
  hall.correct(command, 2, 2)
  expect hall.rest() == "[Correction: {change}]{rest} >> Ann (earlier): then"
}

test "a partly recapped word that's changed back goes on as it was" {
  var hall = partway_in_a_recap()
  hall.correct(each("ASSIGN", "DELETE", "FIX"), 2, 2)
  hall.wait(1s)
  hall.assign(2, 2, "Ann")
  hall.fix(2, 2, numbered(1, 40))
  expect hall.rest() == "{numbered(7, 40)} then"
}

test "a correction to an earlier word waits for the end of a recapped word, and no longer" {
  var hall = partway_in_a_recap()
  hall.assign(1, 1, "Bob")
  expect hall.rest()
    == "{numbered(7, 40)} [Correction: Bob, not Ann, said \"so\"] >> Ann (earlier): then"
}

test "a recapped word that changes after its label is given as it stands, with no correction" {
  var hall = if each(true, false) { live(50, 40) } else { settled(40) }
  hall.say("Ann", "sell")
  hall.skip()
  hall.reader.ask_for_recap(:latest)
  hall.read_until(">> Ann (earlier):")
  (command, rest) = each(("ASSIGN", ">> Bob (earlier): sell"), ("DELETE", ""), ("FIX", "(music)"))
  hall.correct(command, 1, 1)
  expect hall.rest() == rest
}

test "a recap gives the words that a correction has quoted" {
  var hall = after_a_gap()
  hall.fix(2, 3, "you must")
  expect hall.rest() == `[Correction: Ann said "you must not mix", not "er do not mix"]`
  hall.reader.ask_for_recap(:latest)
  expect hall.rest() == ">> Ann (earlier): um you"
}

// A recap of "a b c" has just sent its label, which takes three seconds to read.
fn settling_recap(settle_time: Duration) -> Hall {
  var hall = Hall(Profile { mode: :settled(settle_time), width: 40, pace: 60 })
  hall.say("Ann", "a b c")
  hall.now += settle_time
  hall.skip()
  hall.reader.ask_for_recap(:latest)
  hall.read_until(">> Ann (earlier):")
  hall
}

test "a recapped word waits to settle, and its line waits for it" {
  var hall = settling_recap(6s)
  (number, line) = each((1, "x b c"), (3, "a b x"))
  hall.fix(number, number, "x")
  expect hall.after(5999ms).ends_with("(earlier):")
  expect hall.after(1ms).ends_with("(earlier):|{line}")
}

test "a recap's line waits no more than five seconds to be filled" {
  var hall = settling_recap(1m)
  hall.fix(3, 3, "x")
  expect hall.after(7999ms).ends_with("(earlier):")
  expect hall.after(1ms).ends_with("(earlier):|a b")
  expect hall.after(51999ms).ends_with("|a b")
  expect hall.after(1ms).ends_with("|a b|x")
}

test "the end of the lecture settles a recap's words" {
  var hall = settling_recap(1m)
  hall.fix(1, 1, "x")
  hall.transcript.end()
  expect hall.after(3s).ends_with("(earlier):|x b c")
}

// The reader has skipped "a b", and then "c d e".
fn after_two_gaps() -> Hall {
  var hall = if each(true, false) { live(50, 40) } else { settled(40) }
  for text in ["a b", "c d e"] {
    hall.say("Ann", text)
    hall.skip()
  }

  hall
}

test "a jump stops a recap at once, and counts all that it had still to give" {
  var hall = after_two_gaps()
  (extent, last, marker) = each(
    (Extent.all, "ago]", "[Recap stopped: 5 words left]"),
    (Extent.all, "(earlier):", "[Recap stopped: 5 words left]"),
    (Extent.latest, "(earlier):", "[Recap stopped: 3 words left]"),
    (Extent.latest, "c d e", "[End of recap]"),
  )
  hall.say("Bob", "so why")
  hall.reader.ask_for_recap(extent)
  hall.read_until(last)
  hall.reader.ask_to_jump(hall.now)
  expect hall.after(0s).ends_with("{last}|{marker}")
  expect hall.next_lines() == "[Gap: 2 words skipped]"
}

test "a jump lets a recap finish the word that it has begun, but not begin another" {
  var hall = partway_in_a_recap()
  hall.reader.ask_to_jump(hall.now)
  expect hall.reader.ask_for_recap(:latest) fails :busy
  expect hall.rest() == "{numbered(7, 40)} [Recap stopped: 1 word left]"
}

test "a jump cancels a recap that hasn't begun, and goes ahead of one that's asked for after it" {
  var hall = after_two_gaps()
  hall.say("Bob", "why")
  hall.now += 5s
  hall.reader.ask_for_recap(:all)
  expect hall.reader.ask_for_recap(:latest) fails :busy
  hall.reader.ask_to_jump(hall.now)
  if each(true, false) {
    expect hall.next_lines() == "[Gap: 1 word skipped]"
  } else {
    hall.reader.ask_for_recap(:latest)
    expect hall.next_lines()
      == "[Gap: 1 word skipped]|[Recap: 1 word, 9s ago]|>> Bob (earlier):|why|[End of recap]"
  }
}

test "a recap passes over a gap whose words are deleted, and dates one by its first word left" {
  var hall = live(50, 40)
  hall.say("Ann", "a")
  hall.now += 1m
  for text in ["b", "c"] {
    hall.say("Ann", text)
    hall.skip()
  }

  for number in [1, 3] { hall.fix(number, number, "") }

  hall.reader.ask_for_recap(each(Extent.all, Extent.latest))
  expect hall.next_lines() == "[Recap: 1 word, 50s ago]|>> Ann (earlier):|b|[End of recap]"

  // Only the word that the recap passed is corrected.
  for number in [1, 3] { hall.fix(number, number, "x") }

  expect hall.next_lines() == `[Correction: Ann said "x b", not "b"]`
  hall.reader.ask_for_recap(:latest)
  expect hall.rest() == ">> Ann (earlier): x"
}

test "a marker at the edge of a gap is given once" {
  var hall = live(50, 40)
  marker = "[Gap: captioner disconnected]"
  hall.transcript.interrupt(:disconnected)
  was_read = each(true, false)
  if was_read { expect hall.next_lines() == marker }

  hall.say("Ann", "a")
  hall.transcript.interrupt(:refused)
  hall.reader.ask_to_jump(hall.now)
  expect hall.next_lines() == "[Gap: 1 word skipped]|[Gap: words may be missing]"
  hall.reader.ask_for_recap(:latest)
  expect hall.rest() == (if was_read { "" } else { "{marker} " }) + ">> Ann (earlier): a"
}

test "a live display edits the words below a recap in place, and leaves the recap alone" {
  var hall = live(50, 40)
  hall.say("Ann", "a")
  hall.skip()
  hall.reader.ask_for_recap(:latest)
  hall.say("Ann", "sell")
  expect hall.next_lines().ends_with("|a|[End of recap]|>> Ann:|sell")
  hall.fix(2, 2, "cell")
  expect hall.after(1m).ends_with("|a|[End of recap]|>> Ann:|cell")
}

test "a recap that's left for later stands, unless it's the one that a jump stops" {
  var hall = after_two_gaps()
  hall.reader.ask_for_recap_later()
  is_its_own = each(true, false)
  if not is_its_own { hall.reader.ask_for_recap(:all) }

  hall.transcript.end()
  hall.read_until("a b")
  hall.reader.ask_to_jump(hall.now)
  lines = hall.next_lines()
  expect lines.starts_with("[Recap stopped: 3 words left]|[Up to date]|")
  expect lines.ends_with(
    if is_its_own {
      "[Up to date]|[End of lecture]"
    } else {
      "ago]|>> Ann (earlier):|c d e|[End of recap]|[End of lecture]"
    }
  )
  expect hall.reader.has_finished()
}

test "a recap that's asked for while the end is being announced is still given" {
  var hall = live(3, 8)
  has_gap = each(true, false)
  hall.say("Ann", "cells")
  if has_gap { hall.skip() }

  hall.transcript.end()
  hall.read_until("[End of")
  is_later = each(true, false)
  if is_later { hall.reader.ask_for_recap_later() } else { hall.reader.ask_for_recap(:latest) }

  hall.read_until("lecture]")
  expect not hall.reader.has_finished()
  lines = hall.next_lines()
  if has_gap {
    expect lines.ends_with("|cells|[End of|recap]|[End of|lecture]")
  } else {
    expect lines == if is_later { "" } else { "[Nothing|to|recap]" }
  }

  expect hall.reader.has_finished()
}

test "warnings during a recap measure from the reader's place in the lecture" {
  var hall = live(3, 49)  // A line holds ten of these words.
  hall.say("Ann", "cell ".repeat(20))
  hall.skip()
  hall.reader.ask_for_recap(:latest)
  hall.say("Bob", "why")
  line = "cell ".repeat(10).trim_end()
  expect hall.next_lines().split('|').list() == [
    "[Recap: 20 words, 25s ago]",
    ">> Ann (earlier):",
    line,
    "[Behind: 18s, 1 word. JUMP to catch up]",
    ">> Ann (earlier):",
    line,
    "[End of recap]",
    ">> Bob:",
    "why",
  ]
}

// If the broker accepts this as speech, it's recapped in the same parts that it's read in.
fn check_recap_of(text: Str, width: Width) {
  command = protocol.parse_captioner_command("SAY {text}") catch _ { return }
  :say(words) = command else panic("that's a SAY")
  var reading = settled(width), recapping = settled(width)
  _ = reading.transcript.say("Ann", words, reading.now)
  _ = recapping.transcript.say("Ann", words, recapping.now)
  reading.wait(100h)
  recapping.skip()
  recapping.reader.ask_for_recap(:latest)
  expect recapping.after(100h).replace("|", " ").ends_with("[End of recap]")
  expect recapping.text_in(:note(:recap("Ann"))) == reading.text_in(:speech("Ann"))
}

fn Hall.text_in(self, voice: Voice) -> Text {
  @display.lines.filter(line => line.voice == voice).map(line => copy line.text).join(" ")
}

// The characters that take no columns, are spaces, or may be drawn as nothing.
fn invisible_chars() -> List<Char> {
  List.filled_by(0x110000, code => u32(code)).filter_map(code => Char.of(code)).filter(char => {
    unicode.char_width(char) == 0 or char.is_space() or unicode.is_default_ignorable(char)
  })
}

test "each invisible character can be recapped, alone on a line" {
  for char in invisible_chars() { check_recap_of("membrane {char} membrane {char}{char}", 8) }
}

type Oddity = Int where 0 <= it <= 11

const oddities: List<Text> = [
  " ",
  " ",
  "\u{A0}",
  "\u{200B}",
  "\u{200D}",
  "\u{FEFF}",
  "\u{301}",
  "👩",
  "\u{FE0F}",
  "细",
  "membrane",
  "\u{2060}".repeat(1_300),
]

test "any text that the broker accepts can be recapped to its end" (
  parts: List<Oddity>,
  more: Text,
) {
  text = parts.map(part => oddities[part]).join("")
  check_recap_of(each(text, "{text} {more}"), each(8, 9, 26))
}

// ## Changing width

test "a new width neither shortens nor restarts a line's reading time" {
  var hall = Hall(Profile { mode: each(Mode.live(3), Mode.settled(1s)), width: 20, pace: 120 })
  hall.say("Ann", numbered(1, 16))
  hall.read_until("w7")
  hall.wait(1s)
  hall.set_width(12)
  expect hall.after(2499ms).ends_with("w7")
  expect hall.after(1ms).ends_with("w7|w8 w9 w10")
}

test "a settled line that's waiting to be filled is sent at the new width" {
  var hall = settled(80)
  expect hall.dictate("a b c d e f g") == ">> Ann:"
  hall.set_width(8)
  expect hall.next_lines() == "a b c d|e f g"
}

test "a new width doesn't change when a word settles" {
  var hall = settled(20)
  hall.say("Ann", "a cell")
  hall.wait(1s)
  hall.set_width(8)
  expect hall.after(1999ms) == ""
  expect hall.after(1ms) == ">> Ann:"
}

test "a line from before a new width is corrected in place, if it fits" {
  var hall = live(3, 20)
  hall.say("Ann", "every sell has a membrane")
  hall.wait(1m)
  hall.set_width(each(16, 40))
  hall.fix(2, 2, "cell")
  hall.say("Ann", "too")
  expect hall.after(1m) == ">> Ann:|every cell has a|membrane|too"
}

test "a line that's now too wide gets a labeled correction, and those below it don't" {
  var hall = live(3, 20)
  hall.say("Ann", "every sell has a membrain")
  hall.wait(1m)
  hall.set_width(15)
  hall.fix(5, 5, "membrane")
  expect hall.after(1m) == ">> Ann:|every sell has a|membrane"
  hall.fix(2, 2, "cell")
  expect hall.rest() == `[Correction: Ann said "every cell", not "every sell"]`
}

test "a correction's words get their time, while a line that's now too wide is being reread" {
  var hall = live(3, 40)
  hall.say("Ann", "{"word ".repeat(8)}sell")
  hall.wait(1m)
  hall.fix(1, 8, "aaaa bbbb cccc dddd eeee ffff gggg hhhh")
  hall.wait(0s)
  hall.set_width(20)
  hall.fix(9, 9, "cell")
  hall.say("Bob", "why")
  expect hall.after(8999ms).ends_with("hhhh|cell")
  expect hall.after(1ms).ends_with("hhhh|cell|>> Bob:")
}

test "a correction that a reader hasn't yet seen survives a new width" {
  var hall = live(3, 20)
  hall.say("Ann", "every sell has a")
  hall.wait(1m)
  hall.assign(1, 4, "Bob")
  hall.set_width(15)
  expect hall.rest() == `[Correction: Bob, not Ann, said "every sell has a"]`
}

test "a word that changes partway is still broken off after a new width" {
  var hall = partway(each(Mode.settled(1s), Mode.live(2)), "w17")
  hall.set_width(12)
  hall.assign(1, 1, "Bob")
  expect hall.rest() == "[Correction: Bob, not Ann, said {all_forty}] >> Bob: {numbered(18, 40)}"
}

test "after a wider width, a later word's correction doesn't bring a changed one into view" {
  var hall = live(3, 8)
  hall.say("Ann", "x sell")
  hall.read_until("sell")
  hall.fix(1, 1, numbered(1, 20))
  hall.read_until("w12 w13")
  hall.set_width(40)
  before = hall.after(0s)
  hall.assign(1, 1, "Bob")
  hall.fix(2, 2, "cell")
  expect hall.after(0s) == before
}

test "a recap goes on at the new width, from partway through a word" {
  var hall = partway_in_a_recap()
  width = each(8, 50)
  hall.set_width(width)
  expect hall.next_lines()
    == (wrap.lines("{numbered(7, 40)} then", width) + wrap.lines("[End of recap]", width)).join("|")
}

test "a new width keeps the gaps, and a recap that has been asked for" {
  var hall = after_two_gaps()
  hall.reader.ask_for_recap(:all)
  hall.set_width(each(8, 500))
  expect hall.rest().replace(" ", "") == ">>Ann(earlier):ab>>Ann(earlier):cde"
}
