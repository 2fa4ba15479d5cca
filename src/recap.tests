import ./page { Page }

fn transcript_of(turns: [(Str, List<Text>)]) -> Transcript {
  var transcript = Transcript()
  for (speaker, texts) in turns { _ = transcript.say(speaker, texts, Clock.monotonic()) }

  transcript
}

fn Recap.line_for(edit self, transcript: Transcript, speaker: Speaker?) -> Text {
  @take_line(transcript, 8, speaker, _ => true).join(" ")
}

test "a line has only the words of the speaker whose label is above it" {
  transcript = transcript_of([("Ann", ["", "mitochondrion"]), ("Bob", ["", "so"])])
  var recap = Recap(WordRange { first: 1, last: 4 }, :latest)
  expect recap.line_for(transcript, none) == "" and recap.next_word == 2
  expect recap.line_for(transcript, "Ann") == "mitochon" and recap.unfinished_word() == 2
  expect recap.line_for(transcript, each(none, some("Bob"))) == ""
  expect recap.line_for(transcript, "Ann") == "drion" and recap.next_word == 4
  expect recap.line_for(transcript, "Bob") == "so"
}

test "a line stops at the end of its gap, and at a word that can't be taken yet" {
  transcript = transcript_of([("Ann", ["a", "b", "c", "d"])])
  var recap = Recap(WordRange { first: 2, last: 3 }, :latest)
  expect recap.take_line(transcript, 8, "Ann", number => number != 3) == ["b"]
  expect recap.line_for(transcript, "Ann") == "c"
  expect recap.line_for(transcript, "Ann") == ""
}

test "each line cuts a long word for its own width" {
  transcript = transcript_of([("Ann", ["abcdefghijklmnopqrstuvwxyz0123456789 so", "it"])])
  var recap = Recap(WordRange { first: 1, last: 2 }, :latest)
  expect recap.take_line(transcript, 12, "Ann", _ => true) == ["abcdefghijkl"]
  expect recap.take_line(transcript, 8, "Ann", _ => true) == ["mnopqrst"]
  expect recap.take_line(transcript, 40, "Ann", _ => true) == ["uvwxyz0123456789", "so", "it"]
}

type Sample = Int where 0 <= it <= 5

const samples: List<Text> = ["", "a", "cell", "so it is", "mitochondrion", "细胞如何制造能量"]

test "a recap is wrapped as any speech is" (choices: List<Sample>) {
  width = each(8, 9, 20)
  transcript = transcript_of([("Ann", choices.map(choice => samples[choice]))])
  var page = Page(width), recap = Recap(WordRange { first: 1, last: choices.size }, :latest)
  for number in 1..=choices.size { page.add_word(number, transcript.word(number)) }

  for row in page.rows.filter(row => row.line.voice is :speech(_)) {
    expect recap.take_line(transcript, width, "Ann", _ => true).join(" ") == row.line.text
  }

  expect recap.take_line(transcript, width, "Ann", _ => true).is_empty()
  expect recap.next_word == recap.end
}
