// Lays out one reader's text in rows. A page holds only the rows that haven't scrolled away.
part page/pieces, page/width, proofs/page

import ./notes
import ./transcript { Speaker, Word }
import ./wrap { Width }

pub data Line { voice: Voice, text: Text }
pub data Row { line: Line, pieces: List<Piece> }

pub type Page {
  pub readonly width: Width,
  pub readonly rows: List<Row> = [],
  pub readonly above: Voice? = none,  // The voice of the last row that scrolled away.
  pub readonly first_editable: Int = 1,  // Words before this have scrolled away, at least in part.
  pub readonly scrolled: ProofOnly<List<Row>> = proof_only([]),  // All that has scrolled away.

  // The words that ended the rows in view when the width last changed. No row runs on past one.
  line_ends: List<Int> = [],
}
  claim @above == @scrolled.last()?.line.voice and @first_editable >= 1
  claim every piece in content_of(@scrolled) { piece.number < @first_editable }

  // No row is wider than the display.
  claim every row in @rows { wrap.fits(row.line.text, @width) }
  claim all_fit(content_of(@rows), @width)

  // No row is costly to measure or to send, whatever characters it has.
  claim every row in @rows { row.line.text.size <= 4_096 }

  // Speech is always directly below its speaker's label, or below more of their speech.
  claim every index, row in @rows {
    may_follow(row.line.voice, if index == 0 { @above } else { @rows[index - 1].line.voice })
  }

  // A label spells its speaker's whole name, even if it has partly scrolled away.
  claim labels_are_whole(@scrolled + @rows)

  // Nobody's words are put in someone else's row.
  claim every row in @rows {
    every piece in row.pieces { piece.voice == row.line.voice }
  }

  // Words and asides are in the order of the lecture.
  claim is_in_order(content_of(@rows))

  // What a row shows is its pieces, with spaces between them.
  claim every row in @rows { spaced(row.pieces) == [' '] + row.line.text.bytes }

pub fn Page.new(width: Width) -> Page { Page { width } }

pub fn Page.add_word(edit self, number: Int, word: Word) {
  proved require @ends_before(number)

  // Laying out a word loses nothing, repeats nothing and moves nothing.
  claim @laid_out() == (old self).laid_out() + pieces_of(number, word, @width)
  claim @has_word(number, word) and @ends_before(number + 1) and @rows.size >= old @rows.size
  claim every other: Int { other == number or @parts(other) == (old self).parts(other) }
  claim every other: Int { @asides(other) == (old self).asides(other) }

  pieces = pieces_of(number, word, @width)
  for index, piece in pieces {
    invariant content_of(@rows) == content_of(old @rows) + pieces[..index]

    @place(piece)
  }

  // Without these steps, only the prover's longer search sees that the word is whole.
  prove (old self).parts(number) == [] and parts_of(pieces, number) == pieces
  prove @parts(number) == pieces
}

// The text has to have a word, though that may be an invisible one.
pub fn Page.add_aside(edit self, after_word: Int, kind: Aside, text: Str) {
  proved require @ends_before(after_word + 1)
  claim @laid_out() == (old self).laid_out() + aside_pieces(after_word, kind, text, @width)
  claim @asides(after_word)
    == (old self).asides(after_word) + aside_pieces(after_word, kind, text, @width)
  claim every other: Int {
    other == after_word or @asides(other) == (old self).asides(other)
  }

  claim every number: Int { @parts(number) == (old self).parts(number) }
  claim @rows.size > old @rows.size and @rows[@rows.size - 1].line.voice == :aside(kind)

  pieces = aside_pieces(after_word, kind, text, @width)
  if pieces.is_empty() { panic("an aside is never blank") }
  for index, piece in pieces {
    invariant content_of(@rows) == content_of(old @rows) + pieces[..index]

    @add_row(piece)
  }

  // Without this step, only the prover's longer search sees that no word has changed.
  prove every number: Int { parts_of(pieces, number) == [] }
}

// Returns whether a word fits on the last row. If it has become several, only the first has to.
pub fn Page.has_room_for(self, number: Int, word: Word) -> Bool {
  (first, _) = word.text.cut(' ')
  first.is_empty() or @last_row_with(number, word.speaker, first) is not none
}

pub fn Page.ends_with_speech(self) -> Bool { @last_voice() is some(:speech(_)) }

// Returns whose recapped words can come next without another label.
pub fn Page.recap_speaker(self) -> Speaker? {
  claim if result is some(name) {
    voice = (@scrolled + @rows).last()?.line.voice
    voice == Voice.aside(:recap_label(name)) or voice == Voice.aside(:recap(name))
  }

  if @last_voice() is some(:aside(:recap_label(speaker) | :recap(speaker))) {
    speaker
  } else {
    none
  }
}

// Returns the word that has partly scrolled away, if more of it is next after this many rows.
pub fn Page.unfinished_word(self, row_count: Int) -> Int? {
  require 0 <= row_count <= @rows.size
  claim if result is some(number) {
    number == @first_editable - 1 and not @ends_before(number) and @are_final(row_count)
  }

  claim if result is some(number) and row_count == 0 { content_of(@rows).first()?.number == number }

  index = row_count + try @rows[row_count..].find_where(row => row.line.voice is not :label(_))
  piece = @rows[index].pieces[0]
  proof piece_follows_rows(@rows, row_count, index)
  proof labels_have_no_content(@rows[..row_count], @rows[row_count..index])
  if piece.voice is :speech(_) and piece.number == @first_editable - 1 {
    piece.number
  } else {
    none
  }
}

pub fn Page.has_correction_after(self, number: Int) -> Bool {
  @rows.any(row => row.line.voice == :aside(:correction) and row.pieces[0].number >= number)
}

pub fn Page.scroll(edit self) {
  require not @rows.is_empty()
  claim @scrolled == old @scrolled + [(old @rows)[0]] and @rows == (old @rows)[1..]
  claim @laid_out() == (old self).laid_out() and @first_editable >= old @first_editable

  prove content_of(@rows) == content_of(@rows[..1]) + content_of(@rows[1..])
  prove content_of(@rows[..1])
    == if @rows[0].line.voice is :label(_) { [] } else { @rows[0].pieces }

  pieces = @rows[0].pieces
  @freeze_words(pieces[pieces.size - 1].number + 1)
  @remove_top_rows(1)
}

// The words before `end` are never edited from now on, as if they had scrolled away.
pub fn Page.freeze_words(edit self, end: Int) { @first_editable = max(@first_editable, end) }

// Takes the first rows off the page. Their words have to be frozen already.
pub fn Page.remove_top_rows(edit self, count: Int) {
  require 0 <= count <= @rows.size
  proved require @are_final(count)
  claim @scrolled == old @scrolled + (old @rows)[..count] and @rows == (old @rows)[count..]
  claim @laid_out() == (old self).laid_out()

  if count == 0 { return }
  proof content_adds_up(@rows[..count], @rows[count..])
  @scrolled = proof_only(@scrolled + @rows[..count])
  @above = @rows[count - 1].line.voice
  @rows.remove_range(0, count)
}

// Replaces words by their numbers, and wraps the page again.
pub fn Page.revise(edit self, edits: Map<Int, Word>) {
  proved require every number, _ in edits { number >= @first_editable }

  // Each correction is made, and every other word and every aside is kept in its place.
  claim every number, word in edits {
    @has_word(number, word) and @parts(number) == pieces_of(number, word, @width)
  }

  claim every number: Int {
    edits.has(number) or @parts(number) == (old self).parts(number)
  }

  claim every number: Int { @asides(number) == (old self).asides(number) }
  claim every piece in @laid_out() { edits.has(piece.number) or (old self).laid_out().has(piece) }

  var kept = @content()
  remove_words(edit kept, edits)
  pieces = merge(kept, pieces_of_all(edits, @width))
  @wrap_again(pieces)

  prove every number, _ in edits { parts_of(content_of(@scrolled), number) == [] }
  prove every number, word in edits {
    parts_of(content_of(@rows), number) == pieces_of(number, word, @width)
  }

  prove every number: Int {
    asides_after(content_of(@rows), number) == asides_after(content_of(old @rows), number)
  }
}

// Puts a correction ahead of what the page has of this word.
pub fn Page.insert_correction(edit self, number: Int, text: Str) {
  claim @asides(number - 1)
    == (old self).asides(number - 1) + aside_pieces(number - 1, :correction, text, @width)
  claim every other: Int {
    other == number - 1 or @asides(other) == (old self).asides(other)
  }

  claim every other: Int { @parts(other) == (old self).parts(other) }
  claim every piece in @laid_out() { piece.number < number or (old self).laid_out().has(piece) }
  claim content_of(@rows).size > 0 and content_of(@rows)[0].number < number

  note = aside_pieces(number - 1, :correction, text, @width)
  if note.is_empty() { panic("a note is never blank") }
  @wrap_again(merge(@content(), note))

  prove every other: Int { parts_of(note, other) == [] }
  prove every other: Int {
    asides_after(note, other) == if other == number - 1 { note } else { [] }
  }

  prove every other: Int {
    parts_of(content_of(@rows), other) == parts_of(content_of(old @rows), other)
      and asides_after(content_of(@rows), other)
        == asides_after(content_of(old @rows), other) + asides_after(note, other)
  }

  prove asides_after(content_of(@rows), number - 1).size > 0
  prove any piece in content_of(@rows) { piece.number == number - 1 }
}

// Gives what the page has of this word to `speaker`, or removes it if that's none.
pub fn Page.reassign_rest(edit self, number: Int, speaker: Speaker?) {
  claim @rest_of(number) == given_to(speaker, (old self).rest_of(number))
  claim speaker is none or @texts_of(number) == (old self).texts_of(number)
  claim every other: Int { other == number or @parts(other) == (old self).parts(other) }
  claim every other: Int { @asides(other) == (old self).asides(other) }
  claim every piece in @laid_out() { piece.number == number or (old self).laid_out().has(piece) }

  @wrap_again(reassigned(@content(), number, speaker))
}

fn Page.wrap_again(edit self, take pieces: List<Piece>) {
  proved require is_in_order(pieces) and all_fit(pieces, @width)
  proved require every piece in pieces { piece.voice is not :label(_) }
  claim content_of(@rows) == old pieces

  (row_count, piece_count) = @unchanged_start(pieces)
  @rows.truncate(row_count)
  @place_all(pieces.split_off(piece_count))
}

fn Page.place_all(edit self, take pieces: List<Piece>) {
  proved require is_in_order(content_of(@rows) + pieces) and all_fit(pieces, @width)
  proved require every piece in pieces { piece.voice is not :label(_) }
  claim content_of(@rows) == content_of(old @rows) + old pieces
  claim if (old pieces).first()?.lead != Lead.space { (old @rows).is_prefix_of(@rows) }

  for index, piece in take pieces {
    invariant content_of(@rows) == content_of(old @rows) + (old pieces)[..index]

    @place(piece)
  }
}

// Counts the first rows that `pieces` leave alone, and their pieces. If those were sent at a
// smaller width, wrapping them again would pull more of a word into view, though it may have
// changed.
fn Page.unchanged_start(self, pieces: [Piece]) -> (Int, Int) {
  claim splits_no_label(@scrolled + @rows, @scrolled.size + result.0)
  claim 0 <= result.0 <= @rows.size and 0 <= result.1 <= pieces.size
  claim content_of(@rows[..result.0]) == pieces[..result.1]

  // `place` makes labels afresh, but not the rest of one that's scrolling away.
  var counts = (@end_of_label(0), 0), at = 0
  for index, row in @rows {
    if row.line.voice is :label(_) { continue }
    if pieces.get(at) == row.pieces[0] { counts = (index, at) }
    if not pieces[at..].starts_with(row.pieces) { break }
    at += row.pieces.size
    counts = (index + 1, at)
  }

  counts
}

fn Page.content(self, start: Int = 0) -> List<Piece> {
  require 0 <= start <= @rows.size
  claim result == content_of(@rows[start..])
  claim every piece in result { piece.voice is not :label(_) }

  var pieces = List<Piece>()
  for row in @rows[start..] {
    if row.line.voice is not :label(_) { pieces.extend(row.pieces) }
  }

  pieces
}

// Returns the first row from `start` on that isn't the rest of a label that began above it.
fn Page.end_of_label(self, start: Int) -> Int {
  require 0 <= start <= @rows.size
  claim start <= result <= @rows.size and content_of(@rows[start..result]) == []
  claim splits_no_label(@scrolled + @rows, @scrolled.size + result)
  claim every row in @rows[start..result] {
    row.line.voice is :label(_)
      and row.line.voice == (@scrolled + @rows).get(@scrolled.size + start - 1)?.line.voice
  }

  voice = if start == 0 { @above } else { @rows[start - 1].line.voice }
  if voice is not some(:label(_)) { return start }
  start + (@rows[start..].find_where(row => row.line.voice != voice) else @rows.size - start)
}

fn Page.place(edit self, take piece: Piece) {
  proved require wrap.fits(piece.text, @width)
  proved require piece.voice is not :label(_) and is_in_order(content_of(@rows) + [piece])
  claim content_of(@rows) == content_of(old @rows) + [old piece] and @rows.size >= old @rows.size
  claim every index in 0..old @rows.size - 1 { @rows[index] == (old @rows)[index] }
  claim if (old piece).lead is not :space {
    (old @rows).is_prefix_of(@rows) and @rows.size > old @rows.size
  }

  if piece.voice is :speech(speaker) {
    if piece.lead is :space and @last_row_with(piece.number, speaker, piece.text) is some(text) {
      edit row = @rows[@rows.size - 1]
      row.line.text = text
      row.pieces.push(piece)
      return
    }

    // The label is repeated after an aside, which may have named someone else.
    voice = @last_voice()
    if voice != Voice.speech(speaker) and voice != Voice.label(speaker) {
      @add_label(piece.number - 1, speaker)
    }
  }

  @add_row(piece)
}

// Returns the last row's text with `text` added to it, if that's where it can go.
fn Page.last_row_with(self, number: Int, speaker: Speaker, text: Str) -> Text? {
  Row { line, pieces } = try @rows.last()
  if @line_ends.any(end => pieces[pieces.size - 1].number <= end < number) { return none }
  joined = line.text + " " + text
  if line.voice == :speech(speaker) and wrap.fits(joined, @width) { joined } else { none }
}

fn Page.last_voice(self) -> Voice? {
  if @rows.last() is some(row) { row.line.voice } else { @above }
}

fn Page.add_label(edit self, number: Int, speaker: Speaker) {
  claim @rows.size > old @rows.size and @last_voice() == Voice.label(speaker)
  claim content_of(@rows) == content_of(old @rows) and (old @rows).is_prefix_of(@rows)

  label = Piece { number, voice: :label(speaker), lead: :new_line, text: notes.label(speaker) }
  rows = rows_of(split(label, @width))
  if rows.is_empty() { panic("a label is never blank") }
  proof labels_have_no_content(old @rows, rows)
  proof label_is_added(@scrolled + @rows, rows, speaker)
  @rows.append(rows)
}

fn rows_of(pieces: [Piece]) -> List<Row> {
  claim result == pieces.map(piece => row_of(piece)) and letters_in(result) == letters_of(pieces)

  pieces.map(piece => row_of(piece))
}

fn row_of(take piece: Piece) -> Row {
  Row { line: Line { voice: piece.voice, text: piece.text }, pieces: [piece] }
}

fn Page.add_row(edit self, take piece: Piece) {
  proved require wrap.fits(piece.text, @width) and may_follow(piece.voice, @last_voice())
  proved require piece.voice is not :label(_) and is_in_order(content_of(@rows) + [piece])

  @rows.push(row_of(piece))
}

// ## Terms for the claims

spec fn may_follow(voice: Voice, above: Voice?) -> Bool {
  if voice is :speech(speaker) { above == Voice.label(speaker) or above == voice } else { true }
}

spec fn labels_are_whole(rows: [Row]) -> Bool {
  every index, row in rows {
    is_last_of_voice = index + 1 == rows.size or rows[index + 1].line.voice != row.line.voice
    if row.line.voice is :label(speaker) and is_last_of_voice {
      last_letters(rows[..index + 1], row.line.voice).ends_with(wrap.letters(notes.label(speaker)))
    }
  }
}

// Whether no label has rows on both sides of this point.
spec fn splits_no_label(rows: [Row], count: Int) -> Bool {
  voice = rows.get(count - 1)?.line.voice
  voice is not some(:label(_)) or rows.get(count)?.line.voice != voice
}

spec fn letters_in(rows: [Row]) -> [u8] { rows.flat_map(row => wrap.letters(row.line.text)) }

// The letters of the last rows, as far back as they have this voice.
spec fn last_letters(rows: [Row], voice: Voice) -> [u8] {
  last = rows.last() else return []
  if last.line.voice != voice { return [] }
  last_letters(rows[..rows.size - 1], voice) + wrap.letters(last.line.text)
}

// The speech and the asides in these rows, in the order that they're read.
spec fn content_of(rows: [Row]) -> [Piece] {
  last = rows.last() else return []
  content_of(rows[..rows.size - 1]) + if last.line.voice is :label(_) { [] } else { last.pieces }
}

// Whether none of the first rows has a word that can still be edited.
pub spec fn Page.are_final(self, count: Int) -> Bool {
  0 <= count <= @rows.size
    and every piece in content_of(@rows[..count]) { piece.number < @first_editable }
}

// All the speech and the asides that have been laid out, including what has scrolled away.
pub spec fn Page.laid_out(self) -> [Piece] { content_of(@scrolled) + content_of(@rows) }

pub spec fn Page.parts(self, number: Int) -> [Piece] { parts_of(@laid_out(), number) }

pub spec fn Page.texts_of(self, number: Int) -> [Text] { @parts(number).map(part => part.text) }

// The parts of a word that haven't scrolled away.
pub spec fn Page.rest_of(self, number: Int) -> [Piece] { parts_of(content_of(@rows), number) }

// The asides that come after the word with this number.
pub spec fn Page.asides(self, number: Int) -> [Piece] { asides_after(@laid_out(), number) }

// Whether what's laid out for this number spells this word, as its speaker's.
pub spec fn Page.has_word(self, number: Int, word: Word?) -> Bool {
  word is some(known) and spells(@parts(number), known)
}

// Whether nothing has been laid out for this number, or for a later one.
pub spec fn Page.ends_before(self, number: Int) -> Bool {
  every piece in @laid_out() { piece.number < number }
}
