// Ann says words 1 to 4, and Bob says word 5.
fn sample() -> Transcript {
  var transcript = Transcript()
  _ = transcript.say("Ann", ["the", "might", "a", "chondria"], Clock.monotonic())
  _ = transcript.say("Bob", ["why"], Clock.monotonic())
  transcript
}

fn span(first: Int, last: Int) -> WordRange { WordRange { first, last } }

fn Transcript.all_words(self) -> List<Word> {
  List.filled_by(@words.size(), index => copy @word(index + 1))
}

fn Transcript.texts(self) -> List<Text> { @all_words().map(word => copy word.text) }

test "a fix can have fewer or more words than it replaces, and no number moves" {
  var transcript = sample()
  transcript.fix(span(2, 4), ["mitochondria"], Clock.monotonic())
  expect transcript.texts() == ["the", "mitochondria", "", "", "why"]
  expect transcript.count_words(1, 6) == 3

  transcript.fix(span(3, 4), ["make", "the", "energy"], Clock.monotonic())
  expect transcript.texts() == ["the", "mitochondria", "make", "the energy", "why"]
  expect transcript.count_words(1, 6) == 6
}

test "only the words that a correction changes are recorded" {
  var transcript = sample()
  transcript.assign(span(4, 5), "Bob", Clock.monotonic())
  expect transcript.all_words().map(word => copy word.speaker)
    == ["Ann", "Ann", "Ann", "Bob", "Bob"]
  expect transcript.texts() == sample().texts()
  expect transcript.revision_count() == 1
  expect transcript.revision(0)
    == Revision { number: 4, was: Word { speaker: "Ann", text: "chondria" }, cause: :assignment }
}

test "a fix or a deletion can't span two speakers" {
  var transcript = sample()
  expect transcript.fix(span(4, 5), ["so", "what"], Clock.monotonic()) fails :mixed_speakers
  expect transcript.delete(span(4, 5), Clock.monotonic()) fails :mixed_speakers
  expect transcript.all_words() == sample().all_words()
}

test "only words that have been said can be corrected" {
  var transcript = sample()
  range = each(span(0, 1), span(5, 6), span(3, 2), span(1, Int.max_value()))
  expect transcript.fix(range, ["so"], Clock.monotonic()) fails :bad_range
  expect transcript.delete(range, Clock.monotonic()) fails :bad_range
  expect transcript.assign(range, "Cy", Clock.monotonic()) fails :bad_range
}

test "a transcript has room for 200,000 words, and as many revisions" {
  var transcript = Transcript()
  now = Clock.monotonic()
  _ = transcript.say("Ann", List<Text>.filled(200_000, "a"), now)
  expect transcript.say("Ann", ["a"], now) fails :full

  transcript.assign(span(1, 200_000), "Bob", now)
  expect transcript.fix(span(1, 1), ["b"], now) fails :full
  expect transcript.delete(span(1, 1), now) fails :full
}

test "counting by blocks agrees with counting every word" (fixes: List<(u16, u8)>, a: u16, b: u16) {
  var transcript = Transcript()
  now = Clock.monotonic()
  _ = transcript.say("Ann", List<Text>.filled(800, "a"), now)
  for (place, count) in fixes {
    first = Int(place) % 798 + 1
    (range, texts) = (span(first, first + 2), List<Text>.filled(count % 6, "b"))
    if texts.is_empty() { transcript.delete(range, now) } else { transcript.fix(range, texts, now) }
  }

  (first, end) = each((1, 801), (255, 768), (Int(a) % 400 + 1, Int(b) % 400 + 401))
  texts = transcript.texts()
  expect transcript.count_words(first, end) == texts[first - 1..end - 1].join(" ").words().count()
}

test "the next word that wasn't deleted is found, even several blocks away" {
  var transcript = Transcript()
  now = Clock.monotonic()
  _ = transcript.say("Ann", List<Text>.filled(800, "a"), now)
  last = each(2, 254, 255, 256, 511, 512, 799, 800)
  transcript.delete(span(2, last), now)
  expect transcript.first_undeleted(1) == 1
  expect transcript.first_undeleted(2) == if last < 800 { last + 1 } else { none }
}
