// Lemmas about a page's rows.
part of page

proof fn labels_have_no_content(rows: [Row], labels: [Row]) {
  require every row in labels { row.line.voice is :label(_) }
  claim content_of(rows + labels) == content_of(rows)
}

proof fn content_adds_up(first: [Row], second: [Row]) {
  claim content_of(first + second) == content_of(first) + content_of(second)
}

proof fn piece_follows_rows(rows: [Row], count: Int, index: Int) {
  require 0 <= count <= index < rows.size and is_in_order(content_of(rows))
  require rows[index].line.voice is not :label(_) and rows[index].pieces.size > 0
  claim content_of(rows).get(content_of(rows[..index]).size) == rows[index].pieces[0]
  claim every piece in content_of(rows[..count]) { piece.number <= rows[index].pieces[0].number }
}

proof fn words_are_removed(pieces: [Piece], kept: [Piece], words: Map<Int, Word>) {
  require identical(
    kept,
    pieces.filter(piece => not (piece.voice is :speech(_) and words.has(piece.number))),
  )
  claim every number: Int { asides_after(kept, number) == asides_after(pieces, number) }
  claim every number: Int {
    parts_of(kept, number) == if words.has(number) { [] } else { parts_of(pieces, number) }
  }
}

proof fn content_fits(rows: [Row], width: Width) {
  require every row in rows { all_fit(row.pieces, width) }
  claim all_fit(content_of(rows), width)
}

// ## Labels

proof fn row_spells_pieces(pieces: [Piece]) {
  claim wrap.letters(spaced(pieces)) == letters_of(pieces)
}

proof fn last_letters_add_up(rows: [Row], more: [Row], voice: Voice) {
  require every row in more { row.line.voice == voice }
  claim last_letters(rows + more, voice) == last_letters(rows, voice) + letters_in(more)
  decreases more.size

  if more.size > 0 { last_letters_add_up(rows, more[..more.size - 1], voice) }
}

proof fn label_is_added(rows: [Row], label: [Row], speaker: Speaker) {
  require labels_are_whole(rows) and letters_in(label) == wrap.letters(notes.label(speaker))
  require every row in label { row.line.voice == :label(speaker) }
  claim labels_are_whole(rows + label)

  last_letters_add_up(rows, label, :label(speaker))
}

// A label is still whole if its rows from `start` to `end` are wrapped another way.
proof fn label_is_finished(rows: [Row], start: Int, end: Int, rest: [Row]) {
  require 0 <= start <= end <= rows.size and labels_are_whole(rows) and splits_no_label(rows, end)
  require letters_in(rest) == letters_in(rows[start..end]) and (start < end or rest.size == 0)
  require every row in rows[start..end] { row.line.voice == rows.get(start - 1)?.line.voice }
  require every row in rest { row.line.voice == rows.get(start - 1)?.line.voice }
  claim labels_are_whole(rows[..start] + rest)

  if start < end {
    voice = rows[start - 1].line.voice
    last_letters_add_up(rows[..start], rows[start..end], voice)
    last_letters_add_up(rows[..start], rest, voice)
  }
}

// ## Cutting text another way

proof fn reading_adds_up(first: [Piece], first_was: [Piece], rest: [Piece], rest_was: [Piece]) {
  require reads_as(first, first_was) and reads_as(rest, rest_was)
  claim reads_as(first + rest, first_was + rest_was)
}

proof fn one_text_reads_as(after: [Piece], before: [Piece], whole: Piece) {
  require before.size > 0 and letters_of(after) == letters_of(before)
  require every piece in after { is_same_text(piece, whole) }
  require every piece in before { is_same_text(piece, whole) }
  claim reads_as(after, before)

  prove every number: Int, is_speech: Bool {
    is_here = whole.number == number and (whole.voice is :speech(_)) == is_speech
    found_at(after, number, is_speech) == (if is_here { after } else { [] })
      and found_at(before, number, is_speech) == (if is_here { before } else { [] })
  }
}

proof fn joining_keeps_letters(before: [Piece], piece: Piece, after: [Piece]) {
  require before.size > 0 and after.size == before.size
  require after[..after.size - 1] == before[..before.size - 1]
  require is_same_text(after[after.size - 1], piece)
    and is_same_text(before[before.size - 1], piece)
  require wrap.letters(after[after.size - 1].text)
    == wrap.letters(before[before.size - 1].text) + wrap.letters(piece.text)
  claim reads_as(after, before + [piece]) and letters_of(after) == letters_of(before + [piece])

  last = before.size - 1
  one_text_reads_as([after[last]], [before[last], piece], piece)
  reading_adds_up(after[..last], before[..last], [after[last]], [before[last], piece])
}

proof fn lead_is_not_read(before: [Piece], after: [Piece]) {
  require after.size == before.size and every index, piece in after {
    is_same_text(piece, before[index])
      and piece.text == before[index].text
      and (index == 0 or piece == before[index])
  }

  claim reads_as(after, before)

  if after.size > 0 {
    reading_adds_up([after[0]], [before[0]], after[1..], before[1..])
  }
}
