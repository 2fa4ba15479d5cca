// Lemmas about the letters of a text.
part of wrap

proof fn words_have_letters(text: [u8]) {
  claim letters(text.word_list().flat_map(word => word)) == letters(text)
  decreases text.size

  start = text.word_start(0)
  prove letters(text[..start]) == []
  if start < text.size {
    end = text.word_end(start + 1)
    words_have_letters(text[end..])
    prove text == text[..start] + text[start..end] + text[end..]
    prove text.word_list() == [text[start..end]] + text[end..].word_list()
  }
}

proof fn strung_has_letters(texts: [Text], separator: [u8]) {
  require letters(separator) == []
  claim letters(strung(texts, separator)) == texts.flat_map(text => letters(text))
}
