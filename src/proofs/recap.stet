// A lemma about the parts of a line.
part of recap

proof fn strung_adds_up(first: [Text], second: [Text]) {
  claim wrap.strung(first + second, "") == wrap.strung(first, "") + wrap.strung(second, "")
  decreases second.size

  if second.size > 0 { strung_adds_up(first, second[..second.size - 1]) }
}
