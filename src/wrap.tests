expect lines("the cell divides in two", 8) == ["the cell", "divides", "in two"]
expect lines("", 8) == []
expect parts("a mitochondrion", 8) == ["a", "mitochon", "drion"]

test "a wide character takes two columns, and an accent stays with its letter" {
  expect parts("細胞が分裂する", 9) == ["細胞が分", "裂する"]
  expect parts("e\u{301}".repeat(9), 8) == ["e\u{301}".repeat(8), "e\u{301}"]
}

test "a grapheme that's wider than the display is cut too" {
  expect parts("\u{1100}".repeat(5), 8) == ["\u{1100}".repeat(4), "\u{1100}"]
}

test "wrapping keeps every character, and no line is too wide" (text: Text, repeats: u8) {
  width: Width = each(8, 21)
  long = text.repeat(repeats % 8)
  wrapped = lines(long, width)
  expect wrapped.all(line => unicode.display_width(line) <= width)
  expect wrapped.join("").replace(" ", "") == long.words().list().join("")
}

test "a word is cut the same way a part at a time" (text: Text, repeats: u8) {
  width: Width = each(8, 21)
  start = each("", "a\u{1100}\u{1100}\u{1100}\u{1100}\u{1100}", "細胞e\u{301}")
  for word in words((start + text).repeat(repeats % 8)) {
    var rest = word[..]
    for part in parts(word, width) {
      expect first_part(rest, width) == part
      rest = rest[part.size..]
    }
  }
}
