// Lemmas about a page's rows.
part of page

proof fn labels_have_no_content(rows: [Row], labels: [Row]) {
  require every row in labels { row.line.voice is :label(_) }
  claim content_of(rows + labels) == content_of(rows)
}

proof fn content_adds_up(first: [Row], second: [Row]) {
  claim content_of(first + second) == content_of(first) + content_of(second)
}

proof fn piece_follows_rows(rows: [Row], count: Int, index: Int) {
  require 0 <= count <= index < rows.size and is_in_order(content_of(rows))
  require rows[index].line.voice is not :label(_) and rows[index].pieces.size > 0
  claim content_of(rows).get(content_of(rows[..index]).size) == rows[index].pieces[0]
  claim every piece in content_of(rows[..count]) { piece.number <= rows[index].pieces[0].number }
}

proof fn words_are_removed(pieces: [Piece], kept: [Piece], words: Map<Int, Word>) {
  require identical(
    kept,
    pieces.filter(piece => not (piece.voice is :speech(_) and words.has(piece.number))),
  )
  claim every number: Int { notes_after(kept, number) == notes_after(pieces, number) }
  claim every number: Int {
    parts_of(kept, number) == if words.has(number) { [] } else { parts_of(pieces, number) }
  }
}
