// Lemmas about a page's rows.
part of page

proof fn labels_have_no_content(rows: [Row], labels: [Row]) {
  require every row in labels { row.line.voice is :label(_) }
  claim content_of(rows + labels) == content_of(rows)
}

proof fn words_are_removed(pieces: [Piece], kept: [Piece], words: Map<Int, Word>) {
  require identical(
    kept,
    pieces.filter(piece => not (piece.voice is :speech(_) and words.has(piece.number))),
  )
  claim every number: Int { notes_after(kept, number) == notes_after(pieces, number) }
  claim every number: Int {
    parts_of(kept, number) == if words.has(number) { [] } else { parts_of(pieces, number) }
  }
}
