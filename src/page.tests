fn Page.texts(self) -> List<Text> { @rows.map(row => row.line.text) }

fn page_of(width: Width, turns: [(Str, Str)]) -> Page {
  var page = Page(width), number = 0
  for (speaker, speech) in turns {
    for text in speech.words() {
      number += 1
      page.add_word(number, Word { speaker, text })
    }
  }

  page
}

test "each change of speaker starts with a label" {
  page = page_of(12, [("Ann", "the cell wall is"), ("Bob", "why"), ("Ann", "well")])
  expect page.texts() == [">> Ann:", "the cell", "wall is", ">> Bob:", "why", ">> Ann:", "well"]
}

test "a long name is wrapped, since two could be the same if they were cut short" {
  expect page_of(8, [("Student 12", "why")]).texts() == [">>", "Student", "12:", "why"]
}

test "a speaker is named again after a note, but not after scrolling" {
  var page = page_of(8, [("Ann", "cells")])
  page.scroll()
  page.scroll()
  page.add_word(2, Word { speaker: "Ann", text: "do" })
  page.add_note(2, :status, "[a long note]")
  page.add_word(3, Word { speaker: "Ann", text: "it" })
  expect page.texts() == ["do", "[a long", "note]", ">> Ann:", "it"]
}

test "a row has room only for its own speaker's words" {
  page = page_of(8, [("Ann", "cells")])
  expect page.has_room_for(Word { speaker: "Ann", text: "do" })
  expect not page.has_room_for(Word { speaker: "Ann", text: "die" })
  expect not page.has_room_for(Word { speaker: "Bob", text: "do" })
}

test "words that take no columns don't all go on one row" {
  word = "\u{301}".repeat(1_000)
  expect page_of(500, [("Ann", "{word} ".repeat(4))]).rows.map(row => row.pieces.size) == [1, 2, 2]
}
