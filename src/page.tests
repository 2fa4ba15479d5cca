fn Page.texts(self) -> List<Text> { @rows.map(row => row.line.text) }

fn page_of(width: Width, turns: [(Str, Str)]) -> Page {
  var page = Page(width), number = 0
  for (speaker, speech) in turns {
    for text in speech.words() {
      number += 1
      page.add_word(number, Word { speaker, text })
    }
  }

  page
}

test "each change of speaker starts with a label" {
  page = page_of(12, [("Ann", "the cell wall is"), ("Bob", "why"), ("Ann", "well")])
  expect page.texts() == [">> Ann:", "the cell", "wall is", ">> Bob:", "why", ">> Ann:", "well"]
}

test "a long name is wrapped, since two could be the same if they were cut short" {
  expect page_of(8, [("Student 12", "why")]).texts() == [">>", "Student", "12:", "why"]
}

test "a speaker is named again after a note, but not after scrolling" {
  var page = page_of(8, [("Ann", "cells")])
  page.scroll()
  page.scroll()
  page.add_word(2, Word { speaker: "Ann", text: "do" })
  page.add_aside(2, :status, "[a long note]")
  page.add_word(3, Word { speaker: "Ann", text: "it" })
  expect page.texts() == ["do", "[a long", "note]", ">> Ann:", "it"]
}

test "a row has room only for its own speaker's words" {
  page = page_of(8, [("Ann", "cells")])
  expect page.has_room_for(2, Word { speaker: "Ann", text: "do" })
  expect not page.has_room_for(2, Word { speaker: "Ann", text: "die" })
  expect not page.has_room_for(2, Word { speaker: "Bob", text: "do" })
}

test "words that take no columns don't all go on one row" {
  word = "\u{301}".repeat(1_000)
  expect page_of(500, [("Ann", "{word} ".repeat(4))]).rows.map(row => row.pieces.size) == [1, 2, 2]
}

// ## Changing width

test "a new width leaves the rows that were sent, and starts a new one with no label" {
  var page = page_of(12, [("Ann", "the cell wall is very thin")])
  page.set_width(40, 2)
  expect page.texts() == [">> Ann:", "the cell", "wall is very thin"]

  page.set_width(30, 3)
  expect not page.has_room_for(7, Word { speaker: "Ann", text: "too" })
  page.add_word(7, Word { speaker: "Ann", text: "too" })
  page.add_word(8, Word { speaker: "Ann", text: "often" })
  expect page.texts() == [">> Ann:", "the cell", "wall is very thin", "too often"]
}

test "the rest of a long word is cut for the new width, and gains no space" {
  var page = page_of(8, [("Ann", "abcdefghijklmnopqrstuvwxyz so")])
  (width, rest) = each((10, "ijklmnopqr|stuvwxyz|so"), (40, "ijklmnopqrstuvwxyz so"))
  page.set_width(width, 2)
  expect page.texts().join("|") == ">> Ann:|abcdefgh|{rest}"
}

test "several words under one number start a new line too" {
  var page = Page(8)
  page.add_word(1, Word { speaker: "Ann", text: "a b c d e f g h i" })
  page.set_width(40, 2)
  page.add_word(2, Word { speaker: "Ann", text: "j" })
  expect page.texts() == [">> Ann:", "a b c d", "e f g h i j"]
}

test "a label that has begun is finished at the new width" {
  var page = page_of(8, [("Professor Okafor", "why")])
  (sent_count, texts) = each(
    (0, ">> Professor Okafor:|why"),
    (1, ">>|Professor Okafor:|why"),
    (2, ">>|Professo|r Okafor:|why"),
    (4, ">>|Professo|r|Okafor:|why"),
  )
  page.set_width(40, sent_count)
  expect page.texts().join("|") == texts
}

test "notes are wrapped again, and stay apart" {
  var page = Page(8)
  page.add_aside(0, :gap, "[Gap: captioner disconnected]")
  page.add_aside(0, :gap, "[Gap: 1 word skipped]")
  page.set_width(60, 1)
  expect page.texts() == ["[Gap:", "captioner disconnected]", "[Gap: 1 word skipped]"]
}

test "a correction doesn't join the rows that were sent at another width" {
  var page = page_of(12, [("Ann", "the sell wall is")])
  page.set_width(40, 3)
  page.add_word(5, Word { speaker: "Ann", text: "thin" })
  (number, text, texts) = each(
    (2, "cell", "the cell|wall is|thin"),
    (4, "", "the sell|wall|thin"),
    (5, "thick", "the sell|wall is|thick"),
  )
  page.revise(Map.of_pairs([(number, Word { speaker: "Ann", text })]))
  expect page.texts().join("|") == ">> Ann:|{texts}"
}

test "a correction leaves the rows above it as they were sent" {
  var page = Page(8)
  page.add_word(1, Word { speaker: "Student 12", text: "a b c d e f g h" })
  page.set_width(40, 5)
  page.add_word(2, Word { speaker: "Student 12", text: "the" })
  page.add_word(3, Word { speaker: "Student 12", text: "sell" })
  page.revise(Map.of_pairs([(each(2, 3), Word { speaker: "Student 12", text: "x" })]))
  expect page.texts()[..5] == [">>", "Student", "12:", "a b c d", "e f g h"]
}

type Sample = Int where 0 <= it <= 5
type Narrow = Int where 8 <= it <= 40

const samples: List<Text> = ["", "a", "cell", "so it is", "a mitochondrion", "细胞如何制造能量 é"]

fn sample_page(choices: [Sample], width: Width) -> Page {
  var page = Page(width)
  for index, choice in choices {
    speaker = if index % 5 < 3 { "Ann" } else { "Professor Okafor" }
    page.add_word(index + 1, Word { speaker, text: samples[choice] })
    if index % 4 == 3 { page.add_aside(index + 1, :gap, "[{samples[choice]}]") }
  }

  page
}

test "what's unsent is laid out as if the last width had been the only one" (
  choices: List<Sample>,
  first: Narrow,
  widths: List<Narrow>,
) {
  var page = sample_page(choices, first)
  for width in widths {
    page.set_width(width, 0)
    expect page.texts() == sample_page(choices, width).texts()
  }
}
