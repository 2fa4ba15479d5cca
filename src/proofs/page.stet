// Lemmas about a page's rows.
part of page

proof fn labels_have_no_content(rows: [Row], labels: [Row]) {
  require every row in labels { row.line.voice is :label(_) }
  claim content_of(rows + labels) == content_of(rows)
}
