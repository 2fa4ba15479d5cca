// Works out whether a fix has moved words from one number to another. If so, what it did to one
// number says nothing true by itself: that number may have lost a word that the next one now has.
import unicode
import ./transcript { WordRange }

pub data Move {
  range: WordRange,  // The numbers that words have moved among, which include all that changed.
  reach: List<Int>,  // For each of those, the last number that its words can have gone to.
}

// Compares the texts of a fix's numbers, from `first` on, before and after it.
pub fn find(first: Int, old_texts: [Text], new_texts: [Text]) -> Move? {
  if not has_move(old_texts, new_texts) { return none }

  var places = Map<Text, List<Int>>()  // The numbers that each word is now under, in order.
  for index, text in new_texts {
    for key in keys_of(text) { places.get_or_insert(key, []).push(first + index) }
  }

  var changed = List<Int>(), old_counts = Map<Text, Int>()
  for index, text in old_texts {
    if text != new_texts[index] { changed.push(first + index) }
    for key in keys_of(text) {
      if places.has(key) { old_counts.increment(key) }
    }
  }

  // If a repeated word was taken out, the one that's left has to be quoted too, or it would seem
  // that neither was said.
  (start, end) = (changed[0], changed[changed.size - 1])
  var range = WordRange { first: start, last: end }
  for key, old_count in old_counts {
    numbers = places[key]
    if old_count <= numbers.size { continue }
    range.first = min(range.first, numbers.last_where(number => number < start) else start)
    range.last = max(range.last, numbers.first_where(number => number > end) else end)
  }

  if range.first == range.last { return none }

  // Copies of a word keep their order, and any that were put in may have come first.
  var reach = List<Int>(), seen = Map<Text, Int>()
  for index, text in old_texts {
    var last = first + index
    for key in keys_of(text) {
      numbers = places.get(key) else continue
      seen.increment(key)
      added = max(numbers.size - old_counts[key], 0)
      last = max(last, numbers[min(seen[key] + added, numbers.size) - 1])
    }

    if range.first <= first + index <= range.last { reach.push(min(last, range.last)) }
  }

  Move { range, reach }
}

// Returns whether one number has lost a word that another has gained. If one of two copies of a
// word has gone, we can't tell which. That counts too, if the other is as far from the end as it
// was.
fn has_move(old_texts: [Text], new_texts: [Text]) -> Bool {
  keys = new_texts.flat_map(text => keys_of(text))
  kept = Set.of(keys)
  var lost = Set<Text>(), gained = Set<Text>()
  var from_end = old_texts.sum(text => text.words().count())
  for index, text in old_texts {
    var spare = Map<Text, Int>()
    for key in keys_of(new_texts[index]) { spare.increment(key) }
    for key in keys_of(text) {
      if (spare.get(key) else 0) > 0 {
        spare[key] -= 1
      } else if kept.has(key) {
        if keys.get(keys.size - from_end) == key { return true }
        lost.add(key)
      }

      from_end -= 1
    }

    for key, count in spare {
      if count > 0 { gained.add(key) }
    }
  }

  lost.has_any(gained)
}

fn keys_of(text: Str) -> List<Text> { text.words().map(word => key_of(word)) }

// A word that moves to the start or the end of a sentence is still the same word.
fn key_of(word: Str) -> Text {
  bare = unicode.trim_where(word, char => unicode.is_punctuation_or_symbol(char))
  unicode.fold_simple(if bare.is_empty() { word } else { bare })
}
