// What a reader is sent when a word changes while they're partway through it.
import ./hall { Hall, live, numbered }
import ./reader { Mode, Profile }
import ./situations { all_forty, partway }

test "the rest of a word that changes speaker follows the correction, under the new name" {
  (mode, count) = each((Mode.settled(1s), 7), (Mode.live(2), 17))
  var hall = partway(mode, "w{count}")
  before = copy hall.display.lines
  hall.assign(1, 1, "Bob")
  expect hall.rest()
    == "[Correction: Bob, not Ann, said {all_forty}] >> Bob: {numbered(count + 1, 40)}"
  expect hall.display.lines[..before.size] == before
}

test "a sentence without spaces changes speaker partway too" {
  var hall = Hall(Profile { mode: :settled(1s), width: 20, pace: 60 })
  hall.say("Ann", "今天我们来看细胞如何制造能量线粒体从糖酵解得到丙酮酸")
  hall.read_until("今天我们来看细胞如何")
  hall.assign(1, 1, "Bob")
  expect hall.rest().starts_with("[Correction: Bob, not Ann, said")
  expect hall.after(0s).ends_with(`"]|>> Bob:|制造能量线粒体从糖酵|解得到丙酮酸`)
}

test "the rest of a word that's fixed or deleted is never sent" {
  var hall = partway(:settled(1s), "w7")
  is_deleted = each(true, false)
  if is_deleted { hall.delete(1, 1) } else { hall.fix(1, 1, "do not mix") }

  change = if is_deleted { "did not say" } else { `said "do not mix", not` }
  expect hall.rest() == "[Correction: Ann {change} {all_forty}]"
}

test "a word that's changed back before its next line is due goes on as it was" {
  var hall = partway(:settled(1s), "w7")
  hall.correct(each("ASSIGN", "DELETE", "FIX"), 1, 1)
  hall.wait(1s)
  hall.assign(1, 1, "Ann")
  hall.fix(1, 1, numbered(1, 40))
  expect hall.rest() == numbered(8, 40)
}

test "a note that has begun is finished, though its word changes again" {
  var hall = partway(each(Mode.settled(1s), Mode.live(1)), "w12")
  hall.assign(1, 1, "Bob")
  hall.read_until("[Correction: Bob,")
  (command, change) = each(
    ("ASSIGN", "Cy, not Bob, said {all_forty}] >> Cy: {numbered(13, 40)}"),
    ("DELETE", "Bob did not say {all_forty}]"),
  )
  if command == "ASSIGN" { hall.assign(1, 1, "Cy") } else { hall.delete(1, 1) }

  expect hall.rest() == "not Ann, said {all_forty}] [Correction: {change}"
}

test "a jump doesn't finish a word as it was before it changed" {
  var hall = partway(:settled(1s), "w7")
  hall.say("Cy", "so why")
  hall.wait(2s)
  hall.reader.ask_to_jump(hall.now)
  (command, change) = each(
    ("ASSIGN", "Bob, not Ann, said {all_forty}] >> Bob: {numbered(8, 40)}"),
    ("DELETE", "Ann did not say {all_forty}]"),
  )
  hall.correct(command, 1, 1)
  expect hall.rest() == "[Correction: {change} [Gap: 2 words skipped]"
}

// Ann has said "so" and then forty words under one number, which the reader has just begun.
fn partway_after_a_word() -> Hall {
  var hall = Hall(Profile { mode: :settled(1s), width: 20, pace: 120 })
  hall.say("Ann", "so x")
  hall.fix(2, 2, numbered(1, 40))
  hall.read_until("so w1 w2 w3 w4 w5 w6")
  hall
}

test "one note corrects a passage that ends in an unfinished word" {
  var hall = partway_after_a_word()
  hall.fix(1, 2, "do not mix")
  expect hall.rest()
    == `[Correction: Ann said "do not mix", not the 41 words from "so w1 w2 w3" to "w37 w38 w39 w40"]`
}

test "a word that hasn't changed is finished before an earlier one is corrected" {
  var hall = partway_after_a_word()
  hall.assign(1, 1, "Bob")
  expect hall.rest() == "{numbered(7, 40)} [Correction: Bob, not Ann, said \"so\"]"
}

test "an unfinished word's new text is given, though its passage reads as it did" {
  var hall = partway_after_a_word()
  hall.fix(1, 1, "so w1")
  hall.fix(2, 2, numbered(2, 40))
  if each(false, true) { hall.assign(1, 2, "Bob") }

  expect hall.rest().contains("{numbered(2, 40)}\", not the")
}

test "corrections to one word stay in order, when a later word has pushed one off the display" {
  var hall = live(3, 60)
  hall.say("Bob", "ten")
  for speaker in ["Cy", "Di", "Ann"] { hall.say(speaker, "so") }

  hall.wait(1m)
  hall.fix(1, 1, "two")
  hall.read_until(`|>> Ann:|so|[Correction: Bob said "two", not "ten"]`)
  hall.fix(4, 4, numbered(1, 100))
  hall.read_until("w62")
  hall.fix(1, 1, "six")
  hall.fix(4, 4, "no")
  hall.wait(1h)
  expect hall.asides()[0].starts_with(`[Correction: Ann said "no", not the 100 words`)
  expect hall.asides()[2..]
    == [`[Correction: Bob said "two", not "ten"]`, `[Correction: Bob said "six", not "two"]`]
}
