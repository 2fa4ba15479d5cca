// Fits text to a display's width, which is measured in terminal columns.
part proofs/wrap

import unicode

// In bytes. Some characters take no columns, so a width alone doesn't limit a line.
const max_line_size = 4_096

pub type Width = Int where 8 <= it <= 500

pub fn fits(text: Str, width: Width) -> Bool {
  text.size <= max_line_size and unicode.display_width(text) <= width
}

// Returns the words of `text`, with any that's wider than the display cut into parts. No hyphen is
// added, since it would change a formula or an address.
pub fn parts(text: Str, width: Width) -> List<Text> {
  claim every part in result { fits(part, width) }

  // The parts have all of the words' letters, in order.
  claim strung(result, "") == text.word_list().flat_map(word => word)
  claim result.flat_map(part => letters(part)) == letters(text)

  var found = List<Text>()
  for word in text.words() {
    invariant strung(found, "") + _rest.remaining().flat_map(each => each)
      == text.word_list().flat_map(each => each)

    found.append(cut(word, width))
  }

  proof words_have_letters(text)
  proof strung_has_letters(found, "")
  found
}

pub fn words(text: Str) -> List<Text> {
  claim strung(result, "") == text.word_list().flat_map(word => word)
  claim result.size == text.word_list().size

  var found = List<Text>()
  for word in text.words() { found.push(word) }

  found
}

// Returns the first of a word's parts, without the work of cutting the rest.
pub fn first_part(word: Str, width: Width) -> Text {
  claim result.bytes.is_prefix_of(word.bytes)

  if fits(word, width) { return word }

  var end = 0
  for grapheme in unicode.graphemes(word) {
    if fits(grapheme, width) {
      if not fits(word[..end + grapheme.size], width) { break }
      end += grapheme.size
    } else {
      for char in grapheme.chars {
        if not fits(word[..end + char.utf8_size()], width) { return word[..end] }
        end += char.utf8_size()
      }
    }
  }

  word[..end]
}

// Returns `text` as lines that are each as full as they can be.
pub fn lines(text: Str, width: Width) -> List<Text> {
  claim every line in result { fits(line, width) }
  claim strung(result, " ") == strung(parts(text, width), " ")
  claim result.flat_map(line => letters(line)) == letters(text)

  found = parts(text, width)
  packed = pack(found, " ", width)
  proof strung_has_letters(found, " ")
  proof strung_has_letters(packed, " ")
  packed
}

// The texts one after another, with `separator` before each.
pub spec fn strung(texts: [Text], separator: [u8]) -> [u8] {
  last = texts.last() else return []
  strung(texts[..texts.size - 1], separator) + separator + last.bytes
}

// All of a text but its spaces.
pub spec fn letters(text: [u8]) -> [u8] { text.filter(byte => not byte.is_space()) }

fn cut(word: Str, width: Width) -> List<Text> {
  claim every part in result { fits(part, width) }
  claim strung(result, "") == word.bytes
  claim if fits(word, width) { result == [word] }

  if fits(word, width) { return [word] }

  var units = List<Text>(), graphemes = unicode.graphemes(word)
  while not graphemes.rest.is_empty() {
    invariant strung(units, "") + graphemes.rest.bytes == word.bytes

    grapheme = graphemes.next() else panic("any text starts with a grapheme")
    if fits(grapheme, width) {
      units.push(grapheme)
    } else {
      // Combining characters can make one grapheme as wide as they like.
      spec before = units
      for char in grapheme.chars {
        invariant strung(units, "") + _rest.bytes == strung(before, "") + grapheme.bytes

        units.push("{char}")
      }
    }
  }

  pack(units, "", width)
}

fn pack(units: [Text], separator: Str, width: Width) -> List<Text> {
  require units.all(unit => fits(unit, width))
  claim every text in result { fits(text, width) }
  claim strung(result, separator) == strung(units, separator)

  var packed = List<Text>()
  for unit in units {
    if packed.last() is some(last) {
      joined = last + separator + unit
      if fits(joined, width) {
        packed[packed.size - 1] = joined
        continue
      }
    }

    packed.push(unit)
  }

  packed
}
