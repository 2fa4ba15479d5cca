// Lays out one reader's text in rows. A page holds only the rows that haven't scrolled away.
part proofs/page

import ./notes
import ./transcript { Speaker, Word }
import ./wrap { Width }

// An aside is text that's laid out between the lecture's words, and is never edited. It's a note
// from the broker, or else a recap's label or its speech.
pub type Aside = correction | gap | status | recap_label(Speaker) | recap(Speaker)

// Whose text a row is. A row never mixes two voices.
pub type Voice = label(Speaker) | speech(Speaker) | aside(Aside)

// How a piece follows the one before it: after a space, as more of a word that was cut, or as the
// start of a line however the page is wrapped.
pub type Lead = space | cut | new_line

// Text that's never split between rows. `number` is the word that it's part of, or in a label or an
// aside, the last whole word that it follows.
pub data Piece { number: Int, voice: Voice, lead: Lead, text: Text }

pub data Line { voice: Voice, text: Text }
pub data Row { line: Line, pieces: List<Piece> }

pub type Page {
  pub readonly width: Width,
  pub readonly rows: List<Row> = [],
  pub readonly above: Voice? = none,  // The voice of the last row that scrolled away.
  pub readonly first_editable: Int = 1,  // Words before this have scrolled away, at least in part.
  pub readonly scrolled: ProofOnly<List<Row>> = proof_only([]),  // All that has scrolled away.

  // The words that ended the rows in view when the width last changed. No row runs on past one.
  line_ends: List<Int> = [],
}
  claim @above == @scrolled.last()?.line.voice and @first_editable >= 1
  claim every piece in content_of(@scrolled) { piece.number < @first_editable }

  // No row is wider than the display.
  claim every row in @rows { wrap.fits(row.line.text, @width) }
  claim all_fit(content_of(@rows), @width)

  // No row is costly to measure or to send, whatever characters it has.
  claim every row in @rows { row.line.text.size <= 4_096 }

  // Speech is always directly below its speaker's label, or below more of their speech.
  claim every index, row in @rows {
    may_follow(row.line.voice, if index == 0 { @above } else { @rows[index - 1].line.voice })
  }

  // A label spells its speaker's whole name, even if it has partly scrolled away.
  claim labels_are_whole(@scrolled + @rows)

  // Nobody's words are put in someone else's row.
  claim every row in @rows {
    every piece in row.pieces { piece.voice == row.line.voice }
  }

  // Words and asides are in the order of the lecture.
  claim is_in_order(content_of(@rows))

  // What a row shows is its pieces, with spaces between them.
  claim every row in @rows { spaced(row.pieces) == [' '] + row.line.text.bytes }

pub fn Page.new(width: Width) -> Page { Page { width } }

pub fn Page.add_word(edit self, number: Int, word: Word) {
  proved require @ends_before(number)

  // Laying out a word loses nothing, repeats nothing and moves nothing.
  claim @laid_out() == (old self).laid_out() + pieces_of(number, word, @width)
  claim @has_word(number, word) and @ends_before(number + 1) and @rows.size >= old @rows.size
  claim every other: Int { other == number or @parts(other) == (old self).parts(other) }
  claim every other: Int { @asides(other) == (old self).asides(other) }

  pieces = pieces_of(number, word, @width)
  for index, piece in pieces {
    invariant content_of(@rows) == content_of(old @rows) + pieces[..index]

    @place(piece)
  }

  // Without these steps, only the prover's longer search sees that the word is whole.
  prove (old self).parts(number) == [] and parts_of(pieces, number) == pieces
  prove @parts(number) == pieces
}

// The text has to have a word, though that may be an invisible one.
pub fn Page.add_aside(edit self, after_word: Int, kind: Aside, text: Str) {
  proved require @ends_before(after_word + 1)
  claim @laid_out() == (old self).laid_out() + aside_pieces(after_word, kind, text, @width)
  claim @asides(after_word)
    == (old self).asides(after_word) + aside_pieces(after_word, kind, text, @width)
  claim every other: Int {
    other == after_word or @asides(other) == (old self).asides(other)
  }

  claim every number: Int { @parts(number) == (old self).parts(number) }
  claim @rows.size > old @rows.size and @rows[@rows.size - 1].line.voice == :aside(kind)

  pieces = aside_pieces(after_word, kind, text, @width)
  if pieces.is_empty() { panic("an aside is never blank") }
  for index, piece in pieces {
    invariant content_of(@rows) == content_of(old @rows) + pieces[..index]

    @add_row(piece)
  }

  // Without this step, only the prover's longer search sees that no word has changed.
  prove every number: Int { parts_of(pieces, number) == [] }
}

// Returns whether a word fits on the last row. If it has become several, only the first has to.
pub fn Page.has_room_for(self, number: Int, word: Word) -> Bool {
  (first, _) = word.text.cut(' ')
  first.is_empty() or @last_row_with(number, word.speaker, first) is not none
}

pub fn Page.ends_with_speech(self) -> Bool { @last_voice() is some(:speech(_)) }

// Returns whose recapped words can come next without another label.
pub fn Page.recap_speaker(self) -> Speaker? {
  claim if result is some(name) {
    voice = (@scrolled + @rows).last()?.line.voice
    voice == Voice.aside(:recap_label(name)) or voice == Voice.aside(:recap(name))
  }

  if @last_voice() is some(:aside(:recap_label(speaker) | :recap(speaker))) {
    speaker
  } else {
    none
  }
}

// Returns the word that has partly scrolled away, if more of it is next after this many rows.
pub fn Page.unfinished_word(self, row_count: Int) -> Int? {
  require 0 <= row_count <= @rows.size
  claim if result is some(number) {
    number == @first_editable - 1 and not @ends_before(number) and @are_final(row_count)
  }

  claim if result is some(number) and row_count == 0 { content_of(@rows).first()?.number == number }

  index = row_count + try @rows[row_count..].find_where(row => row.line.voice is not :label(_))
  piece = @rows[index].pieces[0]
  proof piece_follows_rows(@rows, row_count, index)
  proof labels_have_no_content(@rows[..row_count], @rows[row_count..index])
  if piece.voice is :speech(_) and piece.number == @first_editable - 1 {
    piece.number
  } else {
    none
  }
}

pub fn Page.has_correction_after(self, number: Int) -> Bool {
  @rows.any(row => row.line.voice == :aside(:correction) and row.pieces[0].number >= number)
}

pub fn Page.scroll(edit self) {
  require not @rows.is_empty()
  claim @scrolled == old @scrolled + [(old @rows)[0]] and @rows == (old @rows)[1..]
  claim @laid_out() == (old self).laid_out() and @first_editable >= old @first_editable

  prove content_of(@rows) == content_of(@rows[..1]) + content_of(@rows[1..])
  prove content_of(@rows[..1])
    == if @rows[0].line.voice is :label(_) { [] } else { @rows[0].pieces }

  pieces = @rows[0].pieces
  @freeze_words(pieces[pieces.size - 1].number + 1)
  @remove_top_rows(1)
}

// The words before `end` are never edited from now on, as if they had scrolled away.
pub fn Page.freeze_words(edit self, end: Int) { @first_editable = max(@first_editable, end) }

// Takes the first rows off the page. Their words have to be frozen already.
pub fn Page.remove_top_rows(edit self, count: Int) {
  require 0 <= count <= @rows.size
  proved require @are_final(count)
  claim @scrolled == old @scrolled + (old @rows)[..count] and @rows == (old @rows)[count..]
  claim @laid_out() == (old self).laid_out()

  if count == 0 { return }
  proof content_adds_up(@rows[..count], @rows[count..])
  @scrolled = proof_only(@scrolled + @rows[..count])
  @above = @rows[count - 1].line.voice
  @rows.remove_range(0, count)
}

// Replaces words by their numbers, and wraps the page again.
pub fn Page.revise(edit self, edits: Map<Int, Word>) {
  proved require every number, _ in edits { number >= @first_editable }

  // Each correction is made, and every other word and every aside is kept in its place.
  claim every number, word in edits {
    @has_word(number, word) and @parts(number) == pieces_of(number, word, @width)
  }

  claim every number: Int {
    edits.has(number) or @parts(number) == (old self).parts(number)
  }

  claim every number: Int { @asides(number) == (old self).asides(number) }
  claim every piece in @laid_out() { edits.has(piece.number) or (old self).laid_out().has(piece) }

  var kept = @content()
  remove_words(edit kept, edits)
  pieces = merge(kept, pieces_of_all(edits, @width))
  @wrap_again(pieces)

  prove every number, _ in edits { parts_of(content_of(@scrolled), number) == [] }
  prove every number, word in edits {
    parts_of(content_of(@rows), number) == pieces_of(number, word, @width)
  }

  prove every number: Int {
    asides_after(content_of(@rows), number) == asides_after(content_of(old @rows), number)
  }
}

// Puts a correction ahead of what the page has of this word.
pub fn Page.insert_correction(edit self, number: Int, text: Str) {
  claim @asides(number - 1)
    == (old self).asides(number - 1) + aside_pieces(number - 1, :correction, text, @width)
  claim every other: Int {
    other == number - 1 or @asides(other) == (old self).asides(other)
  }

  claim every other: Int { @parts(other) == (old self).parts(other) }
  claim every piece in @laid_out() { piece.number < number or (old self).laid_out().has(piece) }
  claim content_of(@rows).size > 0 and content_of(@rows)[0].number < number

  note = aside_pieces(number - 1, :correction, text, @width)
  if note.is_empty() { panic("a note is never blank") }
  @wrap_again(merge(@content(), note))

  prove every other: Int { parts_of(note, other) == [] }
  prove every other: Int {
    asides_after(note, other) == if other == number - 1 { note } else { [] }
  }

  prove every other: Int {
    parts_of(content_of(@rows), other) == parts_of(content_of(old @rows), other)
      and asides_after(content_of(@rows), other)
        == asides_after(content_of(old @rows), other) + asides_after(note, other)
  }

  prove asides_after(content_of(@rows), number - 1).size > 0
  prove any piece in content_of(@rows) { piece.number == number - 1 }
}

// Gives what the page has of this word to `speaker`, or removes it if that's none.
pub fn Page.reassign_rest(edit self, number: Int, speaker: Speaker?) {
  claim @rest_of(number) == given_to(speaker, (old self).rest_of(number))
  claim speaker is none or @texts_of(number) == (old self).texts_of(number)
  claim every other: Int { other == number or @parts(other) == (old self).parts(other) }
  claim every other: Int { @asides(other) == (old self).asides(other) }
  claim every piece in @laid_out() { piece.number == number or (old self).laid_out().has(piece) }

  @wrap_again(reassigned(@content(), number, speaker))
}

// Lays out all but the first `sent_count` rows again, starting on a new line.
pub fn Page.set_width(edit self, width: Width, sent_count: Int) {
  require 0 <= sent_count <= @rows.size
  proved require every row in @rows[..sent_count] { row.fits(width) }
  claim @width == width and @rows.size >= sent_count
  claim @rows[..sent_count] == (old @rows)[..sent_count]

  // Each word and each aside keeps all of its letters, its place and its voice.
  claim reads_as(@laid_out(), (old self).laid_out())

  label_end = @end_of_label(sent_count)
  var unsent = refit(@content(label_end), width)
  proof content_adds_up(@rows[..label_end], @rows[label_end..])
  proof content_adds_up(@rows[..sent_count], @rows[sent_count..label_end])
  spec kept = content_of(@rows[..sent_count])
  spec rest = content_of(@rows[label_end..])
  spec refitted = unsent
  if unsent.first()?.lead == Lead.space { unsent[0].lead = :new_line }
  proof lead_is_not_read(refitted, unsent)
  proof reading_adds_up(content_of(@scrolled) + kept, content_of(@scrolled) + kept, unsent, rest)

  @line_ends = line_ends_of(@rows, sent_count)
  @keep_sent_rows(width, sent_count)
  @place_all(unsent)
}

// Takes off the rows that haven't been sent, but for the rest of a label, which is wrapped again.
fn Page.keep_sent_rows(edit self, width: Width, sent_count: Int) {
  require 0 <= sent_count <= @rows.size
  proved require every row in @rows[..sent_count] { row.fits(width) }
  claim @width == width and (old @rows)[..sent_count].is_prefix_of(@rows)
  claim content_of(@rows) == content_of((old @rows)[..sent_count])

  end = @end_of_label(sent_count)
  spec voice = (@scrolled + @rows).get(@scrolled.size + sent_count - 1)?.line.voice
  var pieces = List<Piece>()
  for index, row in @rows[sent_count..end] {
    invariant every piece in pieces { piece.voice == voice and index > 0 }
    invariant letters_of(pieces) == letters_in(@rows[sent_count..sent_count + index])

    proof row_spells_pieces(row.pieces)
    pieces.extend(row.pieces)
  }

  label = rows_of(refit(pieces, width))
  prove every row in label { row.line.voice == voice and sent_count < end }
  proof labels_have_no_content(@rows[..sent_count], label)
  proof content_adds_up(@rows[..sent_count], @rows[sent_count..])
  proof content_fits(@rows[..sent_count], width)
  proof label_is_finished(
    @scrolled + @rows,
    @scrolled.size + sent_count,
    @scrolled.size + end,
    label,
  )
  prove (@scrolled + @rows)[..@scrolled.size + sent_count] == @scrolled + @rows[..sent_count]
  @width = width
  @rows.truncate(sent_count)
  @rows.append(label)
}

pub fn Row.fits(self, width: Width) -> Bool {
  wrap.fits(@line.text, width) and @pieces.all(piece => wrap.fits(piece.text, width))
}

// Returns the words that end the first `count` rows, but for any that goes on in the next row.
fn line_ends_of(rows: [Row], count: Int) -> List<Int> {
  var ends = List<Int>()
  for index, row in rows[..count] {
    last = row.pieces[row.pieces.size - 1]
    goes_on = rows.get(index + 1) is some(next) and is_same_text(last, next.pieces[0])
    if last.voice is :speech(_) and not goes_on { ends.push(last.number) }
  }

  ends
}

// Puts each word, label or aside back together, and splits it for this width.
fn refit(pieces: [Piece], width: Width) -> List<Piece> {
  claim all_fit(result, width) and reads_as(result, pieces)
  claim letters_of(result) == letters_of(pieces)
  claim if is_in_order(pieces) { is_in_order(result) }

  wholes = rejoin(pieces)
  var parts = List<Piece>()
  for index, whole in wholes {
    more = split(whole, width)
    proof one_text_reads_as(more, [whole], whole)
    proof reading_adds_up(parts, wholes[..index], more, [whole])
    parts.append(more)
  }

  parts
}

fn rejoin(pieces: [Piece]) -> List<Piece> {
  claim reads_as(result, pieces) and letters_of(result) == letters_of(pieces)
  claim if is_in_order(pieces) { is_in_order(result) }

  var wholes = List<Piece>()
  for index, piece in pieces {
    invariant reads_as(wholes, pieces[..index])
      and letters_of(wholes) == letters_of(pieces[..index])

    spec before = wholes
    proof reading_adds_up(wholes, pieces[..index], [piece], [piece])
    if piece.lead is not :new_line and wholes.last() is some(last) and is_same_text(last, piece) {
      edit text = wholes[wholes.size - 1].text
      if piece.lead is :space { text.push(' ') }
      text.add(piece.text)
      proof joining_keeps_letters(before, piece, wholes)
    } else {
      wholes.push(piece)
    }
  }

  wholes
}

fn is_same_text(a: Piece, b: Piece) -> Bool { a.number == b.number and a.voice == b.voice }

fn Page.wrap_again(edit self, take pieces: List<Piece>) {
  proved require is_in_order(pieces) and all_fit(pieces, @width)
  proved require every piece in pieces { piece.voice is not :label(_) }
  claim content_of(@rows) == old pieces

  (row_count, piece_count) = @unchanged_start(pieces)
  @rows.truncate(row_count)
  @place_all(pieces.split_off(piece_count))
}

fn Page.place_all(edit self, take pieces: List<Piece>) {
  proved require is_in_order(content_of(@rows) + pieces) and all_fit(pieces, @width)
  proved require every piece in pieces { piece.voice is not :label(_) }
  claim content_of(@rows) == content_of(old @rows) + old pieces
  claim if (old pieces).first()?.lead != Lead.space { (old @rows).is_prefix_of(@rows) }

  for index, piece in take pieces {
    invariant content_of(@rows) == content_of(old @rows) + (old pieces)[..index]

    @place(piece)
  }
}

// Counts the first rows that `pieces` leave alone, and their pieces. If those were sent at a
// smaller width, wrapping them again would pull more of a word into view, though it may have
// changed.
fn Page.unchanged_start(self, pieces: [Piece]) -> (Int, Int) {
  claim splits_no_label(@scrolled + @rows, @scrolled.size + result.0)
  claim 0 <= result.0 <= @rows.size and 0 <= result.1 <= pieces.size
  claim content_of(@rows[..result.0]) == pieces[..result.1]

  // `place` makes labels afresh, but not the rest of one that's scrolling away.
  var counts = (@end_of_label(0), 0), at = 0
  for index, row in @rows {
    if row.line.voice is :label(_) { continue }
    if pieces.get(at) == row.pieces[0] { counts = (index, at) }
    if not pieces[at..].starts_with(row.pieces) { break }
    at += row.pieces.size
    counts = (index + 1, at)
  }

  counts
}

fn Page.content(self, start: Int = 0) -> List<Piece> {
  require 0 <= start <= @rows.size
  claim result == content_of(@rows[start..])
  claim every piece in result { piece.voice is not :label(_) }

  var pieces = List<Piece>()
  for row in @rows[start..] {
    if row.line.voice is not :label(_) { pieces.extend(row.pieces) }
  }

  pieces
}

// Returns the first row from `start` on that isn't the rest of a label that began above it.
fn Page.end_of_label(self, start: Int) -> Int {
  require 0 <= start <= @rows.size
  claim start <= result <= @rows.size and content_of(@rows[start..result]) == []
  claim splits_no_label(@scrolled + @rows, @scrolled.size + result)
  claim every row in @rows[start..result] {
    row.line.voice is :label(_)
      and row.line.voice == (@scrolled + @rows).get(@scrolled.size + start - 1)?.line.voice
  }

  voice = if start == 0 { @above } else { @rows[start - 1].line.voice }
  if voice is not some(:label(_)) { return start }
  start + (@rows[start..].find_where(row => row.line.voice != voice) else @rows.size - start)
}

fn remove_words(edit pieces: List<Piece>, words: Map<Int, Word>) {
  claim if is_in_order(old pieces) { is_in_order(pieces) }
  claim every piece in pieces { (old pieces).has(piece) }
  claim every number: Int {
    asides_after(pieces, number) == asides_after(old pieces, number)
  }

  claim every number: Int {
    parts_of(pieces, number) == if words.has(number) { [] } else { parts_of(old pieces, number) }
  }

  pieces.retain(piece => not (piece.voice is :speech(_) and words.has(piece.number)))
  proof words_are_removed(old pieces, pieces, words)
}

fn reassigned(pieces: [Piece], number: Int, speaker: Speaker?) -> List<Piece> {
  claim if is_in_order(pieces) { is_in_order(result) }
  claim every piece in result {
    pieces.has(piece)
      or piece.number == number
        and piece.voice is :speech(_)
        and any was in pieces { was.text == piece.text and was.number == number }
  }

  claim reassigns(result, pieces, number, speaker)

  var kept = List<Piece>()
  for index, piece in pieces {
    invariant reassigns(kept, pieces[..index], number, speaker)
    invariant if is_in_order(pieces) {
      is_in_order(kept)
        and every done in kept { index > 0 and rank_of(done) <= rank_of(pieces[index - 1]) }
    }

    if piece.number != number or piece.voice is not :speech(_) {
      kept.push(piece)
    } else if speaker is some(name) {
      kept.push(Piece { ..piece, voice: :speech(name) })
    }
  }

  kept
}

fn pieces_of_all(words: Map<Int, Word>, width: Width) -> List<Piece> {
  claim is_in_order(result) and all_fit(result, width)
  claim every piece in result { piece.voice is :speech(_) and words.has(piece.number) }
  claim every number: Int { asides_after(result, number) == [] }
  claim every number: Int { words.has(number) or parts_of(result, number) == [] }
  claim every number, word in words { parts_of(result, number) == pieces_of(number, word, width) }
  claim every number, word in words { spells(parts_of(result, number), word) }

  var pieces = List<Piece>()
  numbers = words.keys().sorted()
  for index, number in numbers {
    invariant every piece in pieces {
      piece.voice is :speech(_)
        and words.has(piece.number)
        and index > 0
        and piece.number <= numbers[index - 1]
    }

    invariant every done in numbers[..index] {
      parts_of(pieces, done) == pieces_of(done, words[done], width)
    }

    invariant every done in numbers[..index] { spells(parts_of(pieces, done), words[done]) }

    pieces.append(pieces_of(number, words[number], width))
  }

  pieces
}

fn merge(left: [Piece], right: [Piece]) -> List<Piece> {
  proved require is_in_order(left) and is_in_order(right)
  claim is_in_order(result)
  claim every piece in result { left.has(piece) or right.has(piece) }
  claim combines(result, left, right)

  var merged = List<Piece>(), i = 0, j = 0
  while i < left.size or j < right.size {
    invariant i == left.size or every piece in right[..j] { rank_of(piece) < rank_of(left[i]) }
    invariant combines(merged, left[..i], right[..j])

    if i == left.size or j < right.size and comes_before(right[j], left[i]) {
      merged.push(right[j])
      j += 1
    } else {
      merged.push(left[i])
      i += 1
    }
  }

  merged
}

fn comes_before(a: Piece, b: Piece) -> Bool {
  claim result == (rank_of(a) < rank_of(b))

  (a.number, a.voice is not :speech(_)) < (b.number, b.voice is not :speech(_))
}

pub fn aside_pieces(after_word: Int, kind: Aside, text: Str, width: Width) -> List<Piece> {
  claim every piece in result {
    piece.voice == :aside(kind) and piece.number == after_word and wrap.fits(piece.text, width)
  }

  split(Piece { number: after_word, voice: :aside(kind), lead: :new_line, text }, width)
}

pub fn pieces_of(number: Int, word: Word, width: Width) -> List<Piece> {
  claim all_fit(result, width) and letters_of(result) == wrap.letters(word.text)
  claim every piece in result {
    piece.voice == :speech(word.speaker) and piece.number == number
  }

  split(Piece { number, voice: :speech(word.speaker), lead: :space, text: word.text }, width)
}

// Splits speech into parts that can share a row, and a label or an aside into whole rows.
fn split(whole: Piece, width: Width) -> List<Piece> {
  claim all_fit(result, width) and letters_of(result) == wrap.letters(whole.text)
  claim every piece in result { piece.number == whole.number and piece.voice == whole.voice }

  Piece { number, voice, text: all, .. } = whole
  texts = if voice is :speech(_) { wrap.parts(all, width) } else { wrap.lines(all, width) }
  var pieces = List<Piece>(), lead = whole.lead, rest = all.bytes
  spec given = texts
  for index, text in take texts {
    invariant letters_of(pieces) == given[..index].flat_map(each => wrap.letters(each))

    rest = rest.trim_start()[text.size..]
    pieces.push(Piece { number, voice, lead, text })
    lead = if rest.starts_with(" ") { :space } else { :cut }
  }

  pieces
}

fn Page.place(edit self, take piece: Piece) {
  proved require wrap.fits(piece.text, @width)
  proved require piece.voice is not :label(_) and is_in_order(content_of(@rows) + [piece])
  claim content_of(@rows) == content_of(old @rows) + [old piece] and @rows.size >= old @rows.size
  claim every index in 0..old @rows.size - 1 { @rows[index] == (old @rows)[index] }
  claim if (old piece).lead is not :space {
    (old @rows).is_prefix_of(@rows) and @rows.size > old @rows.size
  }

  if piece.voice is :speech(speaker) {
    if piece.lead is :space and @last_row_with(piece.number, speaker, piece.text) is some(text) {
      edit row = @rows[@rows.size - 1]
      row.line.text = text
      row.pieces.push(piece)
      return
    }

    // The label is repeated after an aside, which may have named someone else.
    voice = @last_voice()
    if voice != Voice.speech(speaker) and voice != Voice.label(speaker) {
      @add_label(piece.number - 1, speaker)
    }
  }

  @add_row(piece)
}

// Returns the last row's text with `text` added to it, if that's where it can go.
fn Page.last_row_with(self, number: Int, speaker: Speaker, text: Str) -> Text? {
  Row { line, pieces } = try @rows.last()
  if @line_ends.any(end => pieces[pieces.size - 1].number <= end < number) { return none }
  joined = line.text + " " + text
  if line.voice == :speech(speaker) and wrap.fits(joined, @width) { joined } else { none }
}

fn Page.last_voice(self) -> Voice? {
  if @rows.last() is some(row) { row.line.voice } else { @above }
}

fn Page.add_label(edit self, number: Int, speaker: Speaker) {
  claim @rows.size > old @rows.size and @last_voice() == Voice.label(speaker)
  claim content_of(@rows) == content_of(old @rows) and (old @rows).is_prefix_of(@rows)

  label = Piece { number, voice: :label(speaker), lead: :new_line, text: notes.label(speaker) }
  rows = rows_of(split(label, @width))
  if rows.is_empty() { panic("a label is never blank") }
  proof labels_have_no_content(old @rows, rows)
  proof label_is_added(@scrolled + @rows, rows, speaker)
  @rows.append(rows)
}

fn rows_of(pieces: [Piece]) -> List<Row> {
  claim result == pieces.map(piece => row_of(piece)) and letters_in(result) == letters_of(pieces)

  pieces.map(piece => row_of(piece))
}

fn row_of(take piece: Piece) -> Row {
  Row { line: Line { voice: piece.voice, text: piece.text }, pieces: [piece] }
}

fn Page.add_row(edit self, take piece: Piece) {
  proved require wrap.fits(piece.text, @width) and may_follow(piece.voice, @last_voice())
  proved require piece.voice is not :label(_) and is_in_order(content_of(@rows) + [piece])

  @rows.push(row_of(piece))
}

// ## Terms for the claims

spec fn all_fit(pieces: [Piece], width: Width) -> Bool {
  every piece in pieces { wrap.fits(piece.text, width) }
}

spec fn spaced(pieces: [Piece]) -> [u8] {
  last = pieces.last() else return []
  spaced(pieces[..pieces.size - 1]) + [' '] + last.text.bytes
}

spec fn may_follow(voice: Voice, above: Voice?) -> Bool {
  if voice is :speech(speaker) { above == Voice.label(speaker) or above == voice } else { true }
}

spec fn labels_are_whole(rows: [Row]) -> Bool {
  every index, row in rows {
    is_last_of_voice = index + 1 == rows.size or rows[index + 1].line.voice != row.line.voice
    if row.line.voice is :label(speaker) and is_last_of_voice {
      last_letters(rows[..index + 1], row.line.voice).ends_with(wrap.letters(notes.label(speaker)))
    }
  }
}

// Whether no label has rows on both sides of this point.
spec fn splits_no_label(rows: [Row], count: Int) -> Bool {
  voice = rows.get(count - 1)?.line.voice
  voice is not some(:label(_)) or rows.get(count)?.line.voice != voice
}

spec fn letters_in(rows: [Row]) -> [u8] { rows.flat_map(row => wrap.letters(row.line.text)) }

// The letters of the last rows, as far back as they have this voice.
spec fn last_letters(rows: [Row], voice: Voice) -> [u8] {
  last = rows.last() else return []
  if last.line.voice != voice { return [] }
  last_letters(rows[..rows.size - 1], voice) + wrap.letters(last.line.text)
}

// The speech and the asides in these rows, in the order that they're read.
spec fn content_of(rows: [Row]) -> [Piece] {
  last = rows.last() else return []
  content_of(rows[..rows.size - 1]) + if last.line.voice is :label(_) { [] } else { last.pieces }
}

// A word comes first, then the asides that follow it, and then the next word.
spec fn rank_of(piece: Piece) -> Int {
  2 * piece.number + if piece.voice is :speech(_) { 0 } else { 1 }
}

spec fn is_in_order(pieces: [Piece]) -> Bool {
  every j in 0..pieces.size {
    every i in 0..j { rank_of(pieces[i]) <= rank_of(pieces[j]) }
  }
}

spec fn found_at(pieces: [Piece], number: Int, is_speech: Bool) -> [Piece] {
  pieces.filter(piece => piece.number == number and (piece.voice is :speech(_)) == is_speech)
}

spec fn parts_of(pieces: [Piece], number: Int) -> [Piece] { found_at(pieces, number, true) }

spec fn asides_after(pieces: [Piece], number: Int) -> [Piece] { found_at(pieces, number, false) }

pub spec fn letters_of(pieces: [Piece]) -> [u8] {
  pieces.flat_map(piece => wrap.letters(piece.text))
}

// Whether `after` has the same words and asides as `before`, however they're cut.
pub spec fn reads_as(after: [Piece], before: [Piece]) -> Bool {
  (every piece in after {
    any was in before { is_same_text(piece, was) }
  })
    and every number: Int {
      letters_of(parts_of(after, number)) == letters_of(parts_of(before, number))
        and letters_of(asides_after(after, number)) == letters_of(asides_after(before, number))
    }
}

// Whether each word and each run of asides is made of its pieces in `left`, and then in `right`.
spec fn combines(merged: [Piece], left: [Piece], right: [Piece]) -> Bool {
  every number: Int {
    parts_of(merged, number) == parts_of(left, number) + parts_of(right, number)
      and asides_after(merged, number) == asides_after(left, number) + asides_after(right, number)
  }
}

// Whether `after` differs from `before` only in who has this word's parts, if anyone does.
spec fn reassigns(after: [Piece], before: [Piece], number: Int, speaker: Speaker?) -> Bool {
  parts_of(after, number) == given_to(speaker, parts_of(before, number)) and every other: Int {
    asides_after(after, other) == asides_after(before, other)
      and (other == number or parts_of(after, other) == parts_of(before, other))
  }
}

// Whether none of the first rows has a word that can still be edited.
pub spec fn Page.are_final(self, count: Int) -> Bool {
  0 <= count <= @rows.size
    and every piece in content_of(@rows[..count]) { piece.number < @first_editable }
}

// All the speech and the asides that have been laid out, including what has scrolled away.
pub spec fn Page.laid_out(self) -> [Piece] { content_of(@scrolled) + content_of(@rows) }

pub spec fn Page.parts(self, number: Int) -> [Piece] { parts_of(@laid_out(), number) }

pub spec fn Page.texts_of(self, number: Int) -> [Text] { @parts(number).map(part => part.text) }

// The parts of a word that haven't scrolled away.
pub spec fn Page.rest_of(self, number: Int) -> [Piece] { parts_of(content_of(@rows), number) }

pub spec fn given_to(speaker: Speaker?, parts: [Piece]) -> [Piece] {
  name = speaker else return []
  parts.map(part => Piece { ..part, voice: :speech(name) })
}

// The asides that come after the word with this number.
pub spec fn Page.asides(self, number: Int) -> [Piece] { asides_after(@laid_out(), number) }

// Whether what's laid out for this number spells this word, as its speaker's.
pub spec fn Page.has_word(self, number: Int, word: Word?) -> Bool {
  word is some(known) and spells(@parts(number), known)
}

spec fn spells(parts: [Piece], word: Word) -> Bool {
  letters_of(parts) == wrap.letters(word.text)
    and every part in parts { part.voice == :speech(word.speaker) }
}

// Whether nothing has been laid out for this number, or for a later one.
pub spec fn Page.ends_before(self, number: Int) -> Bool {
  every piece in @laid_out() { piece.number < number }
}
