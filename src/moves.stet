// Works out whether a fix has moved words from one number to another. If so, what it did to one
// number says nothing true by itself: that number may have lost a word that the next one now has.
import unicode
import ./transcript { WordRange }

// The numbers that a fix has moved words among, which include all that it changed.
pub data Move { range: WordRange }

// `old_texts` are those of the fix's numbers, from `first` on, and `words` are its new words.
pub fn find(first: Int, old_texts: [Text], words: [Text]) -> Move? {
  keys = words.map(word => key_of(word))
  if not has_move(old_texts, keys) { return none }

  var places = Map<Text, List<Int>>()  // The numbers that each word is now under, in order.
  for index, key in keys {
    places.get_or_insert(key, []).push(first + min(index, old_texts.size - 1))
  }

  var changed = List<Int>(), old_counts = Map<Text, Int>()
  for index, text in old_texts {
    if text != share_of(words, index, old_texts.size).join(" ") { changed.push(first + index) }
    for word in text.words() {
      key = key_of(word)
      if places.has(key) { old_counts.increment(key) }
    }
  }

  // If a repeated word was taken out, the one that's left has to be quoted too, or it would seem
  // that neither was said.
  (start, end) = (changed[0], changed[changed.size - 1])
  var range = WordRange { first: start, last: end }
  for key, old_count in old_counts {
    numbers = places[key]
    if old_count <= numbers.size { continue }
    range.first = min(range.first, numbers.last_where(number => number < start) else start)
    range.last = max(range.last, numbers.first_where(number => number > end) else end)
  }

  if range.first == range.last { none } else { Move { range } }
}

// Returns whether one number has lost a word that another has gained. If one of two copies of a
// word has gone, we can't tell which. That counts too, if the other is as far from the end as it
// was.
fn has_move(old_texts: [Text], keys: [Text]) -> Bool {
  kept = Set.of(keys)
  var lost = Set<Text>(), gained = Set<Text>()
  var from_end = old_texts.sum(text => text.words().count())
  for index, text in old_texts {
    var spare = Map<Text, Int>()
    for key in share_of(keys, index, old_texts.size) { spare.increment(key) }
    for word in text.words() {
      key = key_of(word)
      if (spare.get(key) else 0) > 0 {
        spare[key] -= 1
      } else if kept.has(key) {
        if keys.get(keys.size - from_end) == key { return true }
        lost.add(key)
      }

      from_end -= 1
    }

    for key, count in spare {
      if count > 0 { gained.add(key) }
    }
  }

  lost.has_any(gained)
}

// Returns the new words that go under the number at `index`, if a fix has `count` numbers.
fn share_of(words: [Text], index: Int, count: Int) -> [Text] {
  rest = words[min(index, words.size)..]
  if index == count - 1 { rest } else { rest.first_items(1) }
}

// A word that moves to the start or the end of a sentence is still the same word.
fn key_of(word: Str) -> Text {
  bare = unicode.trim_where(word, char => unicode.is_punctuation_or_symbol(char))
  unicode.fold_simple(if bare.is_empty() { word } else { bare })
}
