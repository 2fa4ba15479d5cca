// Lemmas about a page's rows.
part of page

proof fn labels_have_no_content(rows: [Row], labels: [Row]) {
  require every row in labels { row.line.voice is :label(_) }
  claim content_of(rows + labels) == content_of(rows)
}

proof fn label_added(rows: [Row], added: [Row], speaker: Speaker, width: Width) {
  require labels_are_whole(rows, width)
  require ends_with_lines(added, added.size, :label(speaker), label_lines(speaker, width))
  require added.size == label_lines(speaker, width).size
  claim labels_are_whole(rows + added, width)
}
