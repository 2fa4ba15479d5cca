// The situations that tests in several files start from.
import ./hall { Hall, live, numbered, settled }
import ./reader { Mode, Profile }

// Words 1 to 5 are Ann's and word 6 is Bob's, and they have all scrolled away.
pub fn after_scrolling() -> Hall {
  var hall = if each(true, false) { live(1, 100) } else { settled(100) }
  hall.say("Ann", "so the sell wall breaks")
  hall.say("Bob", "why")
  hall.say("Cy", "well")
  expect hall.after(1m) == ">> Ann:|so the sell wall breaks|>> Bob:|why|>> Cy:|well"
  hall
}

// The reader skipped words 1 and 2, and words 3 to 5 have scrolled away.
pub fn after_a_gap() -> Hall {
  var hall = settled(100)
  hall.say("Ann", "um er")
  hall.now += 5s
  hall.reader.ask_to_jump(hall.now)
  hall.say("Ann", "do not mix")
  expect hall.after(1m) == "[Gap: 2 words skipped]|>> Ann:|do not mix"
  hall
}

pub const all_forty = `the 40 words from "w1 w2 w3 w4" to "w37 w38 w39 w40"`

// Ann's first word has become forty, and the reader has just been sent those up to `last`.
pub fn partway(mode: Mode, last: Str) -> Hall {
  var hall = Hall(Profile { mode, width: 20, pace: 120 })
  hall.say("Ann", "x")
  hall.fix(1, 1, numbered(1, 40))
  hall.read_until(last)
  hall
}

// Ann has said "so", forty words under one number and "then", and a recap has got as far as "w6".
pub fn partway_in_a_recap() -> Hall {
  var hall = Hall(Profile { mode: each(Mode.settled(1s), Mode.live(50)), width: 20, pace: 120 })
  hall.say("Ann", "so x then")
  hall.fix(2, 2, numbered(1, 40))
  hall.skip()
  hall.reader.ask_for_recap(:latest)
  hall.read_until("so w1 w2 w3 w4 w5 w6")
  hall
}

// The reader has skipped "a b", and then "c d e".
pub fn after_two_gaps() -> Hall {
  var hall = if each(true, false) { live(50, 40) } else { settled(40) }
  for text in ["a b", "c d e"] {
    hall.say("Ann", text)
    hall.skip()
  }

  hall
}
