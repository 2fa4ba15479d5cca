// The pieces that a page's text is made of, and what's done to lists of them. Nothing here depends
// on which row a piece is in.
part of page

// An aside is text that's laid out between the lecture's words, and is never edited. It's a note
// from the broker, or else a recap's label or its speech.
pub type Aside = correction | gap | status | recap_label(Speaker) | recap(Speaker)

// Whose text a row is. A row never mixes two voices.
pub type Voice = label(Speaker) | speech(Speaker) | aside(Aside)

// How a piece follows the one before it: after a space, as more of a word that was cut, or as the
// start of a line however the page is wrapped.
pub type Lead = space | cut | new_line

// Text that's never split between rows. `number` is the word that it's part of, or in a label or an
// aside, the last whole word that it follows.
pub data Piece { number: Int, voice: Voice, lead: Lead, text: Text }

fn is_same_text(a: Piece, b: Piece) -> Bool { a.number == b.number and a.voice == b.voice }

// ## Cutting text into pieces

pub fn aside_pieces(after_word: Int, kind: Aside, text: Str, width: Width) -> List<Piece> {
  claim every piece in result {
    piece.voice == :aside(kind) and piece.number == after_word and wrap.fits(piece.text, width)
  }

  split(Piece { number: after_word, voice: :aside(kind), lead: :new_line, text }, width)
}

pub fn pieces_of(number: Int, word: Word, width: Width) -> List<Piece> {
  claim all_fit(result, width) and letters_of(result) == wrap.letters(word.text)
  claim every piece in result {
    piece.voice == :speech(word.speaker) and piece.number == number
  }

  split(Piece { number, voice: :speech(word.speaker), lead: :space, text: word.text }, width)
}

// Splits speech into parts that can share a row, and a label or an aside into whole rows.
fn split(whole: Piece, width: Width) -> List<Piece> {
  claim all_fit(result, width) and letters_of(result) == wrap.letters(whole.text)
  claim every piece in result { piece.number == whole.number and piece.voice == whole.voice }

  Piece { number, voice, text: all, .. } = whole
  texts = if voice is :speech(_) { wrap.parts(all, width) } else { wrap.lines(all, width) }
  var pieces = List<Piece>(), lead = whole.lead, rest = all.bytes
  spec given = texts
  for index, text in take texts {
    invariant letters_of(pieces) == given[..index].flat_map(each => wrap.letters(each))

    rest = rest.trim_start()[text.size..]
    pieces.push(Piece { number, voice, lead, text })
    lead = if rest.starts_with(" ") { :space } else { :cut }
  }

  pieces
}

// ## Changing a list of pieces

fn remove_words(edit pieces: List<Piece>, words: Map<Int, Word>) {
  claim if is_in_order(old pieces) { is_in_order(pieces) }
  claim every piece in pieces { (old pieces).has(piece) }
  claim every number: Int {
    asides_after(pieces, number) == asides_after(old pieces, number)
  }

  claim every number: Int {
    parts_of(pieces, number) == if words.has(number) { [] } else { parts_of(old pieces, number) }
  }

  pieces.retain(piece => not (piece.voice is :speech(_) and words.has(piece.number)))
  proof words_are_removed(old pieces, pieces, words)
}

fn reassigned(pieces: [Piece], number: Int, speaker: Speaker?) -> List<Piece> {
  claim if is_in_order(pieces) { is_in_order(result) }
  claim every piece in result {
    pieces.has(piece)
      or piece.number == number
        and piece.voice is :speech(_)
        and any was in pieces { was.text == piece.text and was.number == number }
  }

  claim reassigns(result, pieces, number, speaker)

  var kept = List<Piece>()
  for index, piece in pieces {
    invariant reassigns(kept, pieces[..index], number, speaker)
    invariant if is_in_order(pieces) {
      is_in_order(kept)
        and every done in kept { index > 0 and rank_of(done) <= rank_of(pieces[index - 1]) }
    }

    if piece.number != number or piece.voice is not :speech(_) {
      kept.push(piece)
    } else if speaker is some(name) {
      kept.push(Piece { ..piece, voice: :speech(name) })
    }
  }

  kept
}

fn pieces_of_all(words: Map<Int, Word>, width: Width) -> List<Piece> {
  claim is_in_order(result) and all_fit(result, width)
  claim every piece in result { piece.voice is :speech(_) and words.has(piece.number) }
  claim every number: Int { asides_after(result, number) == [] }
  claim every number: Int { words.has(number) or parts_of(result, number) == [] }
  claim every number, word in words { parts_of(result, number) == pieces_of(number, word, width) }
  claim every number, word in words { spells(parts_of(result, number), word) }

  var pieces = List<Piece>()
  numbers = words.keys().sorted()
  for index, number in numbers {
    invariant every piece in pieces {
      piece.voice is :speech(_)
        and words.has(piece.number)
        and index > 0
        and piece.number <= numbers[index - 1]
    }

    invariant every done in numbers[..index] {
      parts_of(pieces, done) == pieces_of(done, words[done], width)
    }

    invariant every done in numbers[..index] { spells(parts_of(pieces, done), words[done]) }

    pieces.append(pieces_of(number, words[number], width))
  }

  pieces
}

fn merge(left: [Piece], right: [Piece]) -> List<Piece> {
  proved require is_in_order(left) and is_in_order(right)
  claim is_in_order(result)
  claim every piece in result { left.has(piece) or right.has(piece) }
  claim combines(result, left, right)

  var merged = List<Piece>(), i = 0, j = 0
  while i < left.size or j < right.size {
    invariant i == left.size or every piece in right[..j] { rank_of(piece) < rank_of(left[i]) }
    invariant combines(merged, left[..i], right[..j])

    if i == left.size or j < right.size and comes_before(right[j], left[i]) {
      merged.push(right[j])
      j += 1
    } else {
      merged.push(left[i])
      i += 1
    }
  }

  merged
}

fn comes_before(a: Piece, b: Piece) -> Bool {
  claim result == (rank_of(a) < rank_of(b))

  (a.number, a.voice is not :speech(_)) < (b.number, b.voice is not :speech(_))
}

// ## Terms for the claims

spec fn all_fit(pieces: [Piece], width: Width) -> Bool {
  every piece in pieces { wrap.fits(piece.text, width) }
}

spec fn spaced(pieces: [Piece]) -> [u8] {
  last = pieces.last() else return []
  spaced(pieces[..pieces.size - 1]) + [' '] + last.text.bytes
}

// A word comes first, then the asides that follow it, and then the next word.
spec fn rank_of(piece: Piece) -> Int {
  2 * piece.number + if piece.voice is :speech(_) { 0 } else { 1 }
}

spec fn is_in_order(pieces: [Piece]) -> Bool {
  every j in 0..pieces.size {
    every i in 0..j { rank_of(pieces[i]) <= rank_of(pieces[j]) }
  }
}

spec fn found_at(pieces: [Piece], number: Int, is_speech: Bool) -> [Piece] {
  pieces.filter(piece => piece.number == number and (piece.voice is :speech(_)) == is_speech)
}

spec fn parts_of(pieces: [Piece], number: Int) -> [Piece] { found_at(pieces, number, true) }

spec fn asides_after(pieces: [Piece], number: Int) -> [Piece] { found_at(pieces, number, false) }

pub spec fn letters_of(pieces: [Piece]) -> [u8] {
  pieces.flat_map(piece => wrap.letters(piece.text))
}

// Whether `after` has the same words and asides as `before`, however they're cut.
pub spec fn reads_as(after: [Piece], before: [Piece]) -> Bool {
  (every piece in after {
    any was in before { is_same_text(piece, was) }
  })
    and every number: Int {
      letters_of(parts_of(after, number)) == letters_of(parts_of(before, number))
        and letters_of(asides_after(after, number)) == letters_of(asides_after(before, number))
    }
}

// Whether each word and each run of asides is made of its pieces in `left`, and then in `right`.
spec fn combines(merged: [Piece], left: [Piece], right: [Piece]) -> Bool {
  every number: Int {
    parts_of(merged, number) == parts_of(left, number) + parts_of(right, number)
      and asides_after(merged, number) == asides_after(left, number) + asides_after(right, number)
  }
}

// Whether `after` differs from `before` only in who has this word's parts, if anyone does.
spec fn reassigns(after: [Piece], before: [Piece], number: Int, speaker: Speaker?) -> Bool {
  parts_of(after, number) == given_to(speaker, parts_of(before, number)) and every other: Int {
    asides_after(after, other) == asides_after(before, other)
      and (other == number or parts_of(after, other) == parts_of(before, other))
  }
}

pub spec fn given_to(speaker: Speaker?, parts: [Piece]) -> [Piece] {
  name = speaker else return []
  parts.map(part => Piece { ..part, voice: :speech(name) })
}

spec fn spells(parts: [Piece], word: Word) -> Bool {
  letters_of(parts) == wrap.letters(word.text)
    and every part in parts { part.voice == :speech(word.speaker) }
}
