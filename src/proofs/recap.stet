// Lemmas about the parts of a line.
part of recap

proof fn strung_adds_up(first: [Text], second: [Text]) {
  claim wrap.strung(first + second, "") == wrap.strung(first, "") + wrap.strung(second, "")
  decreases second.size

  if second.size > 0 { strung_adds_up(first, second[..second.size - 1]) }
}

// Nothing is lost when the first text of `before`, or the start of it, is moved to a line.
proof fn part_is_moved(line: [Text], part: Text, before: [Text], after: [Text]) {
  require before.size > 0
  require part == before[0] and after == before[1..]
    or after.size > 0
      and part.bytes + after[0].bytes == before[0].bytes
      and after[1..] == before[1..]
  claim wrap.strung(line + [part] + after, "") == wrap.strung(line + before, "")

  strung_adds_up([before[0]], before[1..])
  if after.size > 0 { strung_adds_up([after[0]], after[1..]) }
}
