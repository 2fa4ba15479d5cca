import ./hall { Hall, live, settled }

// ## Pacing

test "each line waits until the one before it has been read" {
  var hall = live(3, 12)
  hall.say("Ann", "a cell is the unit of life")
  expect hall.after(1999ms) == ">> Ann:"
  expect hall.after(1ms) == ">> Ann:|a cell is"
  expect hall.after(2999ms) == ">> Ann:|a cell is"
  expect hall.after(1ms) == ">> Ann:|a cell is|the unit of"
  expect hall.after(3s) == ">> Ann:|a cell is|the unit of|life"
}

test "a live line grows at once, and its new words get time to be read" {
  var hall = live(3, 12)
  hall.say("Ann", "a")
  expect hall.after(2s) == ">> Ann:|a"
  hall.say("Ann", "cell is the")
  expect hall.after(0s) == ">> Ann:|a cell is"
  expect hall.after(2999ms) == ">> Ann:|a cell is"
  expect hall.after(1ms) == ">> Ann:|a cell is|the"
}

test "a silence doesn't save up time for a burst of lines" {
  var hall = live(1, 8)
  hall.say("Ann", "listen")
  expect hall.after(1h) == ">> Ann:|listen"
  hall.say("Ann", "cells divide often")
  expect hall.after(999ms) == ">> Ann:|listen|cells"
}

// ## Settled text

test "a settled reader waits for each word, and a line that it was sent never grows" {
  var hall = settled(20)
  hall.say("Ann", "a cell")
  expect hall.after(2999ms) == ""
  expect hall.after(1ms) == ">> Ann:"
  expect hall.after(1m) == ">> Ann:|a cell"
  hall.say("Ann", "is")
  expect hall.after(2999ms) == ">> Ann:|a cell"
  expect hall.after(1ms) == ">> Ann:|a cell|is"
}

test "a settled line waits for the words that will fill it" {
  var hall = settled(8)
  expect hall.dictate("a b c d e f g h i j k") == ">> Ann:|a b c d|e f g h"
}

test "a wide settled line waits no more than five seconds to be filled" {
  var hall = settled(80)
  expect hall.dictate("a b c d e f g") == ">> Ann:"
  expect hall.dictate("h") == ">> Ann:|a b c d e f"
}

// ## Interruptions and the end

test "an interruption is marked where it happened, even for a reader who gets there later" {
  var hall = if each(true, false) { live(3, 40) } else { settled(40) }
  hall.say("Ann", "you must")
  hall.transcript.interrupt(:disconnected)
  hall.say("Ann", "mix them")
  expect hall.after(14s) == ">> Ann:|you must|[Gap: captioner disconnected]|>> Ann:|mix them"
}

test "refused words don't hide a disconnection at the same place, or mark it twice" {
  var hall = live(3, 40)
  for cause in [Interruption.refused, :refused, :disconnected, :refused] {
    hall.transcript.interrupt(cause)
    hall.wait(1m)
  }

  expect hall.asides() == ["[Gap: words may be missing]", "[Gap: captioner disconnected]"]
}

test "the end settles every word, and comes after them" {
  var hall = settled(12)
  hall.say("Ann", "good night")
  hall.transcript.end()
  expect hall.after(4s) == ">> Ann:|good night|[End of"
  expect not hall.reader.has_finished()
  expect hall.after(1m) == ">> Ann:|good night|[End of|lecture]"
  expect hall.reader.has_finished()
}

// ## Falling behind

test "a reader is told how far behind they are, and again as that grows" {
  var hall = live(3, 49)  // A line holds ten of these words.
  hall.say("Ann", "cell ".repeat(100))
  hall.wait(10m)
  expect hall.asides() == [
    "[Behind: 22s, 80 words. JUMP to catch up]",
    "[Behind: 52s, 60 words. JUMP to catch up]",
    "[Behind: 1m 52s, 10 words. JUMP to catch up]",
  ]

  // Having caught up, they're warned as early as they were the first time.
  hall.say("Ann", "cell ".repeat(30))
  hall.wait(10m)
  expect hall.asides()[3..] == ["[Behind: 20s, 10 words. JUMP to catch up]"]
}

test "warnings don't crowd out the words, even for the slowest reader on the narrowest display" {
  var hall = Hall(Profile { mode: :live(1), width: 8, pace: 30 })
  hall.say("Ann", "cell ".repeat(100))
  expect hall.after(5m).count("cell") == 100
}

test "a reader can ask how far behind they are" {
  var hall = settled(49)
  hall.say("Ann", "cell ".repeat(30))
  hall.reader.ask_position()
  hall.wait(6s)
  hall.reader.ask_position()
  hall.wait(10s)
  expect hall.asides() == ["[Up to date]", "[Behind: 15s, 20 words. JUMP to catch up]"]
}

// ## Gaps

test "a jump marks the gap at once, and names the speaker again after it" {
  var hall = live(3, 24)
  hall.say("Ann", "cell ".repeat(30))
  hall.wait(3s)
  hall.reader.ask_to_jump(hall.now)
  before = ">> Ann:|cell cell cell cell cell|[Gap: 25 words skipped]"
  expect hall.after(0s) == before

  hall.say("Ann", "next")
  expect hall.after(1m) == "{before}|>> Ann:|next"
}

test "a jump finishes a word that's partly shown" {
  var hall = live(1, 8)
  hall.say("Ann", "mitochondrion is it")
  expect hall.after(2s) == ">> Ann:|mitochon"
  hall.reader.ask_to_jump(hall.now)
  expect hall.after(1m) == ">> Ann:|mitochon|drion|[Gap: 2|words|skipped]"
}

test "a jump with nothing to skip says so" {
  var hall = live(3, 24)
  hall.reader.ask_to_jump(hall.now)
  expect hall.after(1m) == "[Up to date]"
}

test "a settled reader's jump keeps the words that are still settling" {
  var hall = settled(24)
  hall.say("Ann", "cell ".repeat(30))
  hall.wait(6s)
  hall.say("Bob", "why")
  hall.reader.ask_to_jump(hall.now)
  expect hall.after(1m) == ">> Ann:|cell cell cell cell cell|[Gap: 25 words skipped]|>> Bob:|why"
}

// ## Corrections in place

test "a shorter correction wraps the lines again, and drops one that's left over" {
  var hall = live(3, 16)
  hall.say("Ann", "the might a chondria")
  expect hall.after(10s) == ">> Ann:|the might a|chondria"
  hall.fix(2, 4, "mitochondria")
  expect hall.after(0s) == ">> Ann:|the mitochondria"
}

test "a longer correction doesn't scroll itself away before it can be read" {
  var hall = live(1, 12)
  hall.say("Ann", "the sell is")
  expect hall.after(10s) == ">> Ann:|the sell is"
  hall.fix(2, 2, "nucleus")
  expect hall.after(4999ms) == ">> Ann:|the nucleus"
  expect hall.after(1ms) == ">> Ann:|the nucleus|is"
}

test "words that a correction puts on display get time to be read" {
  var hall = live(1, 99)
  hall.say("Ann", "(inaudible)")
  hall.wait(10s)
  hall.fix(1, 1, "cell ".repeat(20))
  hall.wait(10s)
  hall.say("Ann", "next")
  expect hall.after(9999ms).ends_with("cell")
  expect hall.after(1ms).ends_with("|next")
}

test "labels come and go as words on display change speaker" {
  var hall = live(9, 20)
  hall.say("Ann", "so why well")
  hall.wait(5s)
  hall.assign(2, 2, "Bob")
  expect hall.after(0s) == ">> Ann:|so"
  expect hall.after(1m) == ">> Ann:|so|>> Bob:|why|>> Ann:|well"
  hall.assign(2, 2, "Ann")
  expect hall.after(0s) == ">> Ann:|so why well"
}

test "a deleted word can be put back, on its own side of a note" {
  var hall = live(9, 40)
  hall.say("Ann", "no")
  hall.transcript.interrupt(:disconnected)
  hall.wait(1m)
  hall.delete(1, 1)
  expect hall.after(0s) == "[Gap: captioner disconnected]"
  hall.fix(1, 1, "yes")
  expect hall.after(1m) == ">> Ann:|yes|[Gap: captioner disconnected]"
}

test "a label that has partly scrolled away is left whole" {
  var hall = live(2, 8)
  hall.say("Okafor", "why")
  expect hall.after(10s) == ">>|Okafor:|why"
  hall.assign(1, 1, "Bob")
  expect hall.after(1m) == ">>|Okafor:|>> Bob:|why"
}

test "a correction starts a word's time to settle again" {
  var hall = settled(20)
  hall.say("Ann", "sell")
  hall.wait(2s)
  hall.fix(1, 1, "cell")
  expect hall.after(2999ms) == ""
  expect hall.after(1ms) == ">> Ann:"

  // By now the word is laid out, and is waiting for the label to be read.
  hall.fix(1, 1, "cells")
  expect hall.after(2999ms) == ">> Ann:"
  expect hall.after(1ms) == ">> Ann:|cells"
}

test "a correction doesn't bring back words that were skipped" {
  var hall = live(9, 40)
  hall.say("Ann", "the sell")
  hall.reader.ask_to_jump(hall.now)
  hall.wait(0s)
  hall.fix(2, 2, "cell")
  expect hall.after(1m) == "[Gap: 2 words skipped]"
}

test "several words under one number can finish a line and run on to the next" {
  var hall = live(1, 8)
  hall.say("Ann", "so")
  hall.wait(1m)
  hall.say("Ann", "acell")
  hall.fix(2, 2, "a cell")
  expect hall.after(0s) == ">> Ann:|so a"
  expect hall.after(1s) == ">> Ann:|so a|cell"
}

test "words that were deleted before a reader reached them cause no delay" {
  var hall = if each(true, false) { live(3, 20) } else { settled(20) }
  hall.say("Ann", "um er cells")
  hall.delete(1, 2)
  expect hall.after(5s) == ">> Ann:|cells"
}

test "a gap marker doesn't wait for a deleted word to settle" {
  var hall = settled(24)
  hall.say("Ann", "mitochondria photosynthesis")
  hall.wait(4s)
  hall.say("Ann", "um")
  hall.delete(3, 3)
  hall.reader.ask_to_jump(hall.now)
  expect hall.after(1s) == ">> Ann:|mitochondria|[Gap: 1 word skipped]"
}

test "a deleted word doesn't make a reader seem further behind" {
  var hall = live(3, 49)
  hall.transcript.interrupt(:disconnected)
  hall.say("Ann", "um")
  hall.delete(1, 1)
  hall.now += 1m
  hall.say("Ann", "cells")
  hall.now += 5s
  asks = each(true, false)
  if asks { hall.reader.ask_position() }

  expect hall.after(0s).starts_with(if asks { "[Behind: 5s, 1 word." } else { "[Gap: captioner" })
}
