// The labeled corrections that a reader is sent.
import ./hall { Hall, live, numbered, settled }
import ./situations { after_a_gap, after_scrolling }

test "a correction to words that have scrolled away is labeled, and names their speaker" {
  var hall = after_scrolling()
  hall.fix(3, 3, "cell")
  hall.wait(1m)
  hall.say("Cy", "then")
  expect hall.after(1m)
    .ends_with(`|well|[Correction: Ann said "so the cell", not "so the sell"]|>> Cy:|then`)
}

test "a labeled correction shows where words were added or removed" {
  var hall = after_scrolling()
  hall.delete(1, 1)
  hall.fix(5, 5, "never breaks")
  hall.delete(6, 6)
  hall.wait(1m)
  hall.fix(6, 6, "how")
  hall.wait(1m)
  expect hall.asides() == [
    `[Correction: Ann said "the sell", not "so the sell"]`,
    `[Correction: Ann said "sell wall never breaks", not "sell wall breaks"]`,
    `[Correction: Bob did not say "why"]`,
    `[Correction: Bob also said "how"]`,
  ]
}

test "a labeled correction says who really spoke" {
  var hall = after_scrolling()
  hall.assign(4, 6, "Di")
  hall.fix(6, 6, "how")
  hall.wait(1m)
  expect hall.asides() == [
    `[Correction: Di, not Ann, said "wall breaks"]`,
    `[Correction: Di, not Bob, said "how", not "why"]`,
  ]
}

test "a correction doesn't quote words from both sides of a gap as one phrase" {
  var hall = settled(100)
  hall.say("Ann", "you must")
  hall.transcript.interrupt(:disconnected)
  hall.say("Ann", "fix them")
  hall.wait(1m)
  hall.fix(3, 3, "mix")
  expect hall.after(1m).ends_with(`|fix them|[Correction: Ann said "mix them", not "fix them"]`)
}

test "a fix that moves words into a reader's gap doesn't deny that they were said" {
  var hall = after_a_gap()
  hall.fix(1, 5, "do not mix")
  hall.wait(1m)
  expect hall.asides()[1..] == [`[Correction: Ann said "do not mix", not "um er do not mix"]`]
}

test "a skipped word is corrected only once a note has quoted it" {
  var hall = after_a_gap()
  hall.fix(1, 2, "so now")
  hall.fix(2, 3, "you must")
  hall.wait(1m)
  hall.assign(1, 2, "Bob")
  hall.wait(1m)
  expect hall.asides()[1..] == [
    `[Correction: Ann said "you must not mix", not "now do not mix"]`,
    `[Correction: Bob, not Ann, said "you"]`,
  ]
}

test "no command recalls more than 2,000 skipped words" {
  var hall = live(3, 100)
  count = each(2_000, 2_001, 10_000)
  hall.say("Ann", "um ".repeat(count - 1))
  hall.reader.ask_to_jump(hall.now)
  hall.wait(1m)
  hall.say("Ann", "so")
  hall.wait(1m)
  command = each("ASSIGN", "DELETE", "FIX")
  if command == "FIX" and count > 2_000 {
    expect hall.correct(command, 1, count) fails :bad_range
  } else {
    hall.correct(command, 1, count)
  }

  expect hall.after(1m).contains("[Correction") == (command == "FIX" and count <= 2_000)
}

test "a fix within two gaps that touch isn't sent" {
  var hall = live(1, 100)
  for text in ["um", "er"] {
    hall.say("Ann", text)
    hall.reader.ask_to_jump(hall.now)
    hall.wait(1m)
  }

  hall.say("Ann", "sells")
  hall.fix(1, 3, "so the cells")
  expect hall.after(1m) == "[Gap: 1 word skipped]|[Gap: 1 word skipped]|>> Ann:|cells"
}

test "corrections that a reader hasn't been sent yet are merged" {
  var hall = after_scrolling()
  for text in ["shell", "sell"] { hall.fix(3, 3, text) }
  for text in ["who", "how"] { hall.fix(6, 6, text) }

  hall.wait(1m)
  expect hall.asides() == [`[Correction: Bob said "how", not "why"]`]
}

test "a word that has partly scrolled away is corrected before the end" {
  var hall = settled(12)
  hall.say("Ann", "mitochondrion")
  expect hall.after(5s) == ">> Ann:|mitochondrio"
  hall.fix(1, 1, "cell")
  hall.transcript.end()
  expect hall.after(1m)
    == `>> Ann:|mitochondrio|[Correction:|Ann said|"cell", not|"mitochondri|on"]|[End of|lecture]`
}

// Ann has said "w1 w2 w3" and so on, and it has all scrolled away.
fn after_reading(word_count: Int) -> Hall {
  var hall = settled(500)
  hall.say("Ann", numbered(1, word_count))
  expect hall.after(100h).ends_with("w{word_count}")
  hall
}

test "a reader can still get to the present after a long passage changes speaker" {
  var hall = after_reading(3_000)
  hall.assign(1, 3_000, "Anne")
  hall.reader.ask_to_jump(hall.now)
  hall.wait(1s)
  hall.say("Anne", "now")
  hall.wait(1m)
  expect hall.display.lines.last()?.text == "now"

  passage = `the 3,000 words from "w1 w2 w3 w4" to "w2997 w2998 w2999 w3000"`
  expect hall.asides().has("[Correction: Anne, not Ann, said {passage}]")
}

test "a fix within a long passage that changes speaker gets a note of its own" {
  var hall = after_reading(32)
  hall.assign(1, 32, "Bob")
  hall.fix(31, 31, "new")
  hall.wait(1h)
  expect hall.asides() == [
    `[Correction: Bob, not Ann, said the 30 words from "w1 w2 w3 w4" to "w27 w28 w29 w30"]`,
    `[Correction: Bob, not Ann, said "new w32", not "w31 w32"]`,
  ]
}

test "a short command makes a short correction, however many words it covers" (a: u8, b: u8) {
  var hall = after_reading(1_100)
  old_count = hall.asides().size
  (first, last) = (Int(a) + 1, Int(a) + 1 + 3 * Int(b))
  hall.correct(each("ASSIGN", "DELETE", "FIX"), first, last)
  hall.wait(100h)
  told = hall.asides()[old_count..].join(" ").replace(`"`, " ")
  expect told.words().count() <= 40
  expect told.words().has("w{first}") and told.words().has("w{last}")
}
