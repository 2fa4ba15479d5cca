// What a reader is sent after a change of width.
import ./hall { Hall, live, numbered, settled }
import ./reader { Mode, Profile }
import ./situations { after_two_gaps, all_forty, partway, partway_in_a_recap }
import ./wrap

test "a new width neither shortens nor restarts a line's reading time" {
  var hall = Hall(Profile { mode: each(Mode.live(3), Mode.settled(1s)), width: 20, pace: 120 })
  hall.say("Ann", numbered(1, 16))
  hall.read_until("w7")
  hall.wait(1s)
  hall.set_width(12)
  expect hall.after(2499ms).ends_with("w7")
  expect hall.after(1ms).ends_with("w7|w8 w9 w10")
}

test "a settled line that's waiting to be filled is sent at the new width" {
  var hall = settled(80)
  expect hall.dictate("a b c d e f g") == ">> Ann:"
  hall.set_width(8)
  expect hall.next_lines() == "a b c d|e f g"
}

test "a new width doesn't change when a word settles" {
  var hall = settled(20)
  hall.say("Ann", "a cell")
  hall.wait(1s)
  hall.set_width(8)
  expect hall.after(1999ms) == ""
  expect hall.after(1ms) == ">> Ann:"
}

test "a line from before a new width is corrected in place, if it fits" {
  var hall = live(3, 20)
  hall.say("Ann", "every sell has a membrane")
  hall.wait(1m)
  hall.set_width(each(16, 40))
  hall.fix(2, 2, "cell")
  hall.say("Ann", "too")
  expect hall.after(1m) == ">> Ann:|every cell has a|membrane|too"
}

test "a line that's now too wide gets a labeled correction, and those below it don't" {
  var hall = live(3, 20)
  hall.say("Ann", "every sell has a membrain")
  hall.wait(1m)
  hall.set_width(15)
  hall.fix(5, 5, "membrane")
  expect hall.after(1m) == ">> Ann:|every sell has a|membrane"
  hall.fix(2, 2, "cell")
  expect hall.rest() == `[Correction: Ann said "every cell", not "every sell"]`
}

test "a correction's words get their time, while a line that's now too wide is being reread" {
  var hall = live(3, 40)
  hall.say("Ann", "{"word ".repeat(8)}sell")
  hall.wait(1m)
  hall.fix(1, 8, "aaaa bbbb cccc dddd eeee ffff gggg hhhh")
  hall.wait(0s)
  hall.set_width(20)
  hall.fix(9, 9, "cell")
  hall.say("Bob", "why")
  expect hall.after(8999ms).ends_with("hhhh|cell")
  expect hall.after(1ms).ends_with("hhhh|cell|>> Bob:")
}

test "a correction that a reader hasn't yet seen survives a new width" {
  var hall = live(3, 20)
  hall.say("Ann", "every sell has a")
  hall.wait(1m)
  hall.assign(1, 4, "Bob")
  hall.set_width(15)
  expect hall.rest() == `[Correction: Bob, not Ann, said "every sell has a"]`
}

test "a word that changes partway is still broken off after a new width" {
  var hall = partway(each(Mode.settled(1s), Mode.live(2)), "w17")
  hall.set_width(12)
  hall.assign(1, 1, "Bob")
  expect hall.rest() == "[Correction: Bob, not Ann, said {all_forty}] >> Bob: {numbered(18, 40)}"
}

test "after a wider width, a later word's correction doesn't bring a changed one into view" {
  var hall = live(3, 8)
  hall.say("Ann", "x sell")
  hall.read_until("sell")
  hall.fix(1, 1, numbered(1, 20))
  hall.read_until("w12 w13")
  hall.set_width(40)
  before = hall.after(0s)
  hall.assign(1, 1, "Bob")
  hall.fix(2, 2, "cell")
  expect hall.after(0s) == before
}

test "a recap goes on at the new width, from partway through a word" {
  var hall = partway_in_a_recap()
  width = each(8, 50)
  hall.set_width(width)
  expect hall.next_lines()
    == (wrap.lines("{numbered(7, 40)} then", width) + wrap.lines("[End of recap]", width)).join("|")
}

test "a new width keeps the gaps, and a recap that has been asked for" {
  var hall = after_two_gaps()
  hall.reader.ask_for_recap(:all)
  hall.set_width(each(8, 500))
  expect hall.rest().replace(" ", "") == ">>Ann(earlier):ab>>Ann(earlier):cde"
}
