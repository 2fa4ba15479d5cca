// Lays out a page again when its width changes.
part of page

// Lays out all but the first `sent_count` rows again, starting on a new line.
pub fn Page.set_width(edit self, width: Width, sent_count: Int) {
  require 0 <= sent_count <= @rows.size
  proved require every row in @rows[..sent_count] { row.fits(width) }
  claim @width == width and @rows.size >= sent_count
  claim @rows[..sent_count] == (old @rows)[..sent_count]

  // Each word and each aside keeps all of its letters, its place and its voice.
  claim reads_as(@laid_out(), (old self).laid_out())

  label_end = @end_of_label(sent_count)
  var unsent = refit(@content(label_end), width)
  proof content_adds_up(@rows[..label_end], @rows[label_end..])
  proof content_adds_up(@rows[..sent_count], @rows[sent_count..label_end])
  spec kept = content_of(@rows[..sent_count])
  spec rest = content_of(@rows[label_end..])
  spec refitted = unsent
  if unsent.first()?.lead == Lead.space { unsent[0].lead = :new_line }
  proof lead_is_not_read(refitted, unsent)
  proof reading_adds_up(content_of(@scrolled) + kept, content_of(@scrolled) + kept, unsent, rest)

  @line_ends = line_ends_of(@rows, sent_count)
  @keep_sent_rows(width, sent_count)
  @place_all(unsent)
}

// Takes off the rows that haven't been sent, but for the rest of a label, which is wrapped again.
fn Page.keep_sent_rows(edit self, width: Width, sent_count: Int) {
  require 0 <= sent_count <= @rows.size
  proved require every row in @rows[..sent_count] { row.fits(width) }
  claim @width == width and (old @rows)[..sent_count].is_prefix_of(@rows)
  claim content_of(@rows) == content_of((old @rows)[..sent_count])

  end = @end_of_label(sent_count)
  spec voice = (@scrolled + @rows).get(@scrolled.size + sent_count - 1)?.line.voice
  var pieces = List<Piece>()
  for index, row in @rows[sent_count..end] {
    invariant every piece in pieces { piece.voice == voice and index > 0 }
    invariant letters_of(pieces) == letters_in(@rows[sent_count..sent_count + index])

    proof row_spells_pieces(row.pieces)
    pieces.extend(row.pieces)
  }

  label = rows_of(refit(pieces, width))
  prove every row in label { row.line.voice == voice and sent_count < end }
  proof labels_have_no_content(@rows[..sent_count], label)
  proof content_adds_up(@rows[..sent_count], @rows[sent_count..])
  proof content_fits(@rows[..sent_count], width)
  proof label_is_finished(
    @scrolled + @rows,
    @scrolled.size + sent_count,
    @scrolled.size + end,
    label,
  )
  prove (@scrolled + @rows)[..@scrolled.size + sent_count] == @scrolled + @rows[..sent_count]
  @width = width
  @rows.truncate(sent_count)
  @rows.append(label)
}

pub fn Row.fits(self, width: Width) -> Bool {
  wrap.fits(@line.text, width) and @pieces.all(piece => wrap.fits(piece.text, width))
}

// Returns the words that end the first `count` rows, but for any that goes on in the next row.
fn line_ends_of(rows: [Row], count: Int) -> List<Int> {
  var ends = List<Int>()
  for index, row in rows[..count] {
    last = row.pieces[row.pieces.size - 1]
    goes_on = rows.get(index + 1) is some(next) and is_same_text(last, next.pieces[0])
    if last.voice is :speech(_) and not goes_on { ends.push(last.number) }
  }

  ends
}

// Puts each word, label or aside back together, and splits it for this width.
fn refit(pieces: [Piece], width: Width) -> List<Piece> {
  claim all_fit(result, width) and reads_as(result, pieces)
  claim letters_of(result) == letters_of(pieces)
  claim if is_in_order(pieces) { is_in_order(result) }

  wholes = rejoin(pieces)
  var parts = List<Piece>()
  for index, whole in wholes {
    more = split(whole, width)
    proof one_text_reads_as(more, [whole], whole)
    proof reading_adds_up(parts, wholes[..index], more, [whole])
    parts.append(more)
  }

  parts
}

fn rejoin(pieces: [Piece]) -> List<Piece> {
  claim reads_as(result, pieces) and letters_of(result) == letters_of(pieces)
  claim if is_in_order(pieces) { is_in_order(result) }

  var wholes = List<Piece>()
  for index, piece in pieces {
    invariant reads_as(wholes, pieces[..index])
      and letters_of(wholes) == letters_of(pieces[..index])

    spec before = wholes
    proof reading_adds_up(wholes, pieces[..index], [piece], [piece])
    if piece.lead is not :new_line and wholes.last() is some(last) and is_same_text(last, piece) {
      edit text = wholes[wholes.size - 1].text
      if piece.lead is :space { text.push(' ') }
      text.add(piece.text)
      proof joining_keeps_letters(before, piece, wholes)
    } else {
      wholes.push(piece)
    }
  }

  wholes
}
