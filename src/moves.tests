import ./transcript { Transcript }

// Fixes all of a transcript, whose numbers' texts are separated by commas.
fn move_for(old_texts: Str, words: Str) -> Move? {
  var transcript = Transcript()
  now = Clock.monotonic()
  _ = transcript.say("Ann", old_texts.split(',').map(text => copy text), now)
  range = WordRange { first: 1, last: transcript.next_number() - 1 }
  transcript.fix(range, words.words().map(word => copy word), now)
  if transcript.move_count() == 0 { none } else { transcript.move(0) }
}

fn moved_range(old_texts: Str, words: Str) -> (Int, Int)? {
  move_for(old_texts, words).map(move => (move.range.first, move.range.last))
}

test moved_range {
  // Words that are replaced, or are added or left out at the end, move nothing.
  "the,sell,is", "the cell is"                    => none
  "the,sell,of,the,plant", "a cell of the plants" => none
  "the,cell", "the cell wall"                     => none
  "the,cell,and,the,cell,wall,too", "the cell"    => none
  "the,cell", "The cell."                         => none
  "no no,more", "no more"                         => none

  // A move covers all that the fix changed, and no more.
  "do,not,mix", "please do not mix"               => (1, 3)
  "take,it,um,with,food", "take it with food"     => (3, 5)
  "a,b,c,d,e,f", "a c b d x f"                    => (2, 5)
  "a b,,c", "a b c"                               => (1, 2)
  "no no,more", "no no more"                      => (1, 2)
  "Never,mix", "Please, never!"                   => (1, 2)

  // Either copy of a repeated word may be the one that's left.
  "use,no,no", "use no"                           => (2, 3)
  "use,no,no,solvants", "use no solvents"         => (2, 4)
  "do,not,mix,do,not,mix", "do not mix"           => (1, 6)
  "no,no,solvents,no,fire", "no solvents no fire" => (1, 5)
}

fn reach_of(old_texts: Str, words: Str) -> List<Int>? { move_for(old_texts, words)?.reach }

test reach_of {
  "do,not,mix,it", "please do not mix it"     => [2, 3, 4, 4]
  "um,the,cell,the,wall", "the cell the wall" => [1, 2, 3, 4, 5]
  "no,no,more,now", "so no no more now"       => [2, 3, 4, 4]
  "do,not,mix,it", "not ever do not mix it"   => [3, 4, 4, 4]
  "a,b,c", "c b a"                            => [3, 2, 3]
}

type Choice = Int where 0 <= it <= 3

// With so few words, most are repeated.
fn words_for(choices: [Choice]) -> List<Text> {
  choices.map(choice => copy ["no", "do", "mix", "um"][choice])
}

test "a move's note keeps each word that's still there" (
  before: List<Choice>,
  after: List<Choice>,
) {
  if before.is_empty() or after.is_empty() { return }
  (old_words, new_words) = (words_for(before), words_for(after))
  new_texts = List.filled_by(old_words.size, index => {
    new_words[min(index, new_words.size)..].first_items(
      if index + 1 < old_words.size { 1 } else { new_words.size }
    )
  })

  changed = List
    .filled_by(old_words.size, index => index)
    .filter(index => new_texts[index] != [old_words[index]])
  Move { range, .. } = move_for(old_words.join(","), new_words.join(" ")) else {
    // No word that left its number has turned up under another that changed.
    for lost in changed.filter(index => not new_texts[index].has(old_words[index])) {
      expect changed.all(
        index => old_words[index] == old_words[lost] or not new_texts[index].has(old_words[lost])
      )
    }

    return
  }

  expect changed.all(index => range.first <= index + 1 <= range.last)
  quoted = new_texts[range.first - 1..range.last].flat_map(texts => texts)
  expect old_words[range.first - 1..range.last].all(
    word => quoted.has(word) or not new_words.has(word)
  )
}
