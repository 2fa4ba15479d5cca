// Lays out one reader's text in rows. A page holds only the rows that haven't scrolled away.
import ./transcript { Speaker, Word }
import ./wrap { Width }

pub type NoteKind = correction | gap | status

// Whose text a row is. A row never mixes two voices.
pub type Voice = label(Speaker) | speech(Speaker) | note(NoteKind)

// Text that's never split between rows. `number` is the word that it's part of, or in a label or a
// note, the word that it follows.
pub data Piece { number: Int, voice: Voice, text: Text }

pub data Line { voice: Voice, text: Text }
pub data Row { line: Line, pieces: List<Piece> }

pub type Page {
  pub readonly width: Width,
  pub readonly rows: List<Row> = [],
  pub readonly above: Voice? = none,     // The voice of the last row that scrolled away.
  pub readonly first_editable: Int = 1,  // Words before this have scrolled away, at least in part.
}
  // No row is wider than the display.
  claim every row in @rows { wrap.fits(row.line.text, @width) }

  // Speech is always directly below its speaker's label, or below more of their speech.
  claim every index, row in @rows {
    may_follow(row.line.voice, if index == 0 { @above } else { @rows[index - 1].line.voice })
  }

  // Nobody's words are put in someone else's row.
  claim every row in @rows {
    every piece in row.pieces { piece.voice == row.line.voice }
  }

  // What a row shows is its pieces, with spaces between them.
  claim every row in @rows { spaced(row.pieces) == [' '] + row.line.text.bytes }

spec fn spaced(pieces: [Piece]) -> [u8] {
  last = pieces.last() else return []
  spaced(pieces[..pieces.size - 1]) + [' '] + last.text.bytes
}

spec fn may_follow(voice: Voice, above: Voice?) -> Bool {
  if voice is :speech(speaker) { above == Voice.label(speaker) or above == voice } else { true }
}

// The speech in these rows, in the order that it's read.
spec fn speech_of(rows: [Row]) -> [Piece] {
  last = rows.last() else return []
  speech_of(rows[..rows.size - 1]) + if last.line.voice is :speech(_) { last.pieces } else { [] }
}

pub fn Page.new(width: Width) -> Page { Page { width } }

pub fn Page.add_word(edit self, number: Int, word: Word) {
  // Laying out a word loses nothing, repeats nothing and moves nothing.
  claim speech_of(@rows) == speech_of(old @rows) + pieces_of(number, word, @width)

  for piece in pieces_of(number, word, @width) { @place(piece) }
}

pub fn Page.add_note(edit self, after_word: Int, kind: NoteKind, text: Str) {
  require not text.is_blank()
  claim @rows.size > old @rows.size and @rows[@rows.size - 1].line.voice == :note(kind)

  @add_rows(after_word, :note(kind), text)
}

// Returns whether a word fits on the last row. If it has become several, only the first has to.
pub fn Page.has_room_for(self, word: Word) -> Bool {
  (first, _) = word.text.cut(' ')
  first.is_empty() or @last_row_with(word.speaker, first) is not none
}

pub fn Page.ends_with_speech(self) -> Bool { @last_voice() is some(:speech(_)) }

pub fn Page.scroll(edit self) {
  require not @rows.is_empty()

  row = @rows.remove(0)
  @above = row.line.voice
  @first_editable = row.pieces[row.pieces.size - 1].number + 1
}

// Replaces words by their numbers, and wraps the page again. Notes keep their places.
pub fn Page.revise(edit self, edits: Map<Int, Word>) {
  var pieces = @pieces_to_keep(edits)
  for number, word in edits { pieces.append(pieces_of(number, word, @width)) }

  pieces.sort_by(piece => (piece.number, piece.voice is not :speech(_)))
  @rows.clear()
  for piece in pieces { @place(piece) }
}

// `place` makes labels afresh, so all that's kept of them is the rest of one that's scrolling away.
fn Page.pieces_to_keep(self, edits: Map<Int, Word>) -> List<Piece> {
  var kept = List<Piece>(), continues_above = true
  for row in @rows {
    continues_above = continues_above and row.line.voice == @above
    kept.append(row.pieces.filter(piece => match piece.voice {
      :label(_) => continues_above
      :speech(_) => not edits.has(piece.number)
      :note(_) => true
    }))
  }

  kept
}

fn pieces_of(number: Int, word: Word, width: Width) -> List<Piece> {
  claim every piece in result {
    piece.voice == :speech(word.speaker) and piece.number == number
  }

  wrap.parts(word.text, width).map(text => Piece { number, voice: :speech(word.speaker), text })
}

fn Page.place(edit self, piece: Piece) {
  require wrap.fits(piece.text, @width)
  claim if piece.voice is :speech(_) { speech_of(@rows) == speech_of(old @rows) + [piece] }

  if piece.voice is :speech(speaker) {
    if @last_row_with(speaker, piece.text) is some(text) {
      edit row = @rows[@rows.size - 1]
      row.line.text = text
      row.pieces.push(piece)
      return
    }

    // The label is repeated after a note, which may have named someone else.
    voice = @last_voice()
    if voice != Voice.speech(speaker) and voice != Voice.label(speaker) {
      @add_rows(piece.number - 1, :label(speaker), ">> {speaker}:")
    }
  }

  @add_row(piece)
}

// Returns the last row's text with `text` added to it, if that's where it can go.
fn Page.last_row_with(self, speaker: Speaker, text: Str) -> Text? {
  last = (try @rows.last()).line
  joined = last.text + " " + text
  if last.voice == :speech(speaker) and wrap.fits(joined, @width) { joined } else { none }
}

fn Page.last_voice(self) -> Voice? {
  if @rows.last() is some(row) { row.line.voice } else { @above }
}

fn Page.add_rows(edit self, number: Int, voice: Voice, text: Str) {
  proved require voice is not :speech(_)
  claim @rows.size > old @rows.size and @last_voice() == voice
  claim speech_of(@rows) == speech_of(old @rows)

  lines = wrap.lines(text, @width)
  if lines.is_empty() { panic("a label or a note is never blank") }
  for index, line in lines {
    invariant @rows.size == old @rows.size + index

    @add_row(Piece { number, voice, text: line })
  }
}

fn Page.add_row(edit self, piece: Piece) {
  proved require wrap.fits(piece.text, @width) and may_follow(piece.voice, @last_voice())

  @rows.push(Row { line: Line { voice: piece.voice, text: piece.text }, pieces: [piece] })
}
