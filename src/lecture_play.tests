// Plays random lectures to a reader, and then reads the display as a student would. What the
// student ends up believing has to match a plain list of what was said.
//
// Every word is unique, and looks like `12x40ww.`: its number in the transcript, a serial number,
// padding and a full stop. So it can be recognized however it was wrapped or cut.
import random
import unicode
import ./hall { Hall }
import ./pace { Pace }
import ./page { Line }
import ./reader { Mode, Profile }
import ./recap { Extent }
import ./screen { Update }
import ./transcript { WordRange }
import ./wrap { Width }

const names: List<Text> = ["Ann", "Bob", "Professor Okafor"]
const paddings: List<Text> = ["", "ww", "細胞細胞細胞", "wwwwwwwwwwwwwwwwwwww"]
const paces: List<Pace> = [30, 60, 120, 200, 700, 1_000]
const widths: List<Width> = [8, 9, 14, 30, 45, 500]

type Few = Int where 0 <= it <= 5
type Extra = Int where 0 <= it <= 40

// A correction starts `back` words from the latest, and covers `extra` more than one.
type Step =
  | say(speaker: Few, extra: Extra, padding: Few)
  | fix(back: u8, extra: Extra, count: Few, padding: Few)
  | assign(back: u8, extra: Extra, speaker: Few)
  | wait(seconds: Few)
  | jump
  | ask_position
  | recap(extent: Extent)
  | recap_later
  | interrupt
  | change_pace(choice: Few)
  | change_width(choice: Few)
  | rejoin(back_seconds: Few?)

data Said { speaker: Text, words: List<Text>, said_at: MonotonicTime, changed_at: MonotonicTime }

// The lecture as it stood when a marker or a status first appeared. `present` is where a jump would
// lead.
data Scene {
  said: List<Said>,
  now: MonotonicTime,
  present: MonotonicTime,
  needs_marker: Bool = false,
  recapping: Extent?,

  // A display can't show whether a deleted word at the start of a gap has been passed. So the
  // reader says where its gaps begin, and the student checks that against what they've read.
  gaps: List<WordRange>,
}

// A fix of words that the student had seen some of, and how many scenes there were by then.
data SeenFix { words: List<Text>, note_count: Int }

type Play {
  hall: Hall,
  said: List<Said> = [],
  interruptions: Set<Int> = Set(),  // The next word's number, each time that the captioner left.
  has_ended: Bool = false,
  serial: Int = 0,
  profile: Profile,
  settle_time: Duration,
  scenes: List<Scene> = [],             // One for each note but the corrections.
  shown: Map<Int, List<Text>> = Map(),  // Each number's words, when any were last shown as speech.
  seen_fixes: List<SeenFix> = [],
  last_begun: Int = 0,    // The last number of which a settled display has been sent any part.
  asked: Extent? = none,  // A recap that hasn't begun.
  recapping: Extent? = none,
  wants_recap_later: Bool = false,
  final_count: Int = 0,  // How many lines are in the last recap or above it.
  kept_count: Int = 0,  // How many came before the last change of width, until a correction.
  has_new_correction: Bool = false,  // Whether one has been made since the reader's last turn.
  had_wide_line: Bool = false,  // Whether a change of width has left a line too wide.
  next_line_at: MonotonicTime,  // The earliest time that the student's pace allows.
}

fn Play.new(mode: Mode, width: Int) -> Play {
  profile = Profile { mode, width, pace: 120 }
  hall = Hall(profile)
  Play {
    hall,
    profile,
    settle_time: if mode is :settled(after) { after } else { 0s },
    next_line_at: hall.now,
  }
}

fn Play.run(edit self, step: Step) {
  match step {
    :say(speaker, extra, padding) => for _ in 0..=extra {
      words: List<Text> = [@new_word(@said.size + 1, padding)]
      said = Said { speaker: names[speaker % 3], words, said_at: @hall.now, changed_at: @hall.now }
      _ = @hall.transcript.say(said.speaker, said.words, @hall.now)
      @said.push(said)
    }
    :fix(back, extra, count, padding) => @fix(@range(back, extra) else return, count, padding)
    :assign(back, extra, speaker) => {
      range = @range(back, extra) else return
      @hall.transcript.assign(range, names[speaker % 3], @hall.now)
      for number in range.first..=range.last {
        @correct(number, Said { ..@said[number - 1], speaker: names[speaker % 3] })
      }
    }
    :wait(seconds) => @wait(Duration.from_seconds(seconds * seconds))
    :jump => {
      @hall.reader.ask_to_jump(@hall.now)
      @next_line_at = @hall.now
      @asked = none
    }
    :ask_position => @hall.reader.ask_position()
    :recap(extent) => if @asked is none and @recapping is none {
      @hall.reader.ask_for_recap(extent)
      @asked = extent
    } else {
      expect @hall.reader.ask_for_recap(extent) fails :busy
    }
    :recap_later => {
      @hall.reader.ask_for_recap_later()
      @wants_recap_later = true
    }
    :interrupt => {
      @hall.transcript.interrupt(:disconnected)
      @interruptions.add(@said.size + 1)
    }
    :change_pace(choice) => {
      @profile.pace = paces[choice]
      @hall.reader.pace = paces[choice]
    }
    :change_width(choice) => @change_width(widths[choice])
    :rejoin(back) => {
      check_after_silence(self)
      @join(back.map(seconds => Duration.from_seconds(seconds * seconds)))
    }
  }
}

fn Play.change_width(edit self, width: Width) {
  if width != @profile.width { @kept_count = @hall.display.lines.size }
  if @hall.display.lines.any(line => unicode.display_width(line.text) > width) {
    @had_wide_line = true
  }

  @profile.width = width
  @hall.set_width(width)
}

fn Play.join(edit self, back: Duration?) {
  @profile.back = back
  @hall.rejoin(@profile)
  @scenes.clear()
  @seen_fixes.clear()
  @last_begun = 0
  @asked = none
  @recapping = none
  @wants_recap_later = false
  @final_count = 0
  @kept_count = 0
  @had_wide_line = false
  @next_line_at = @hall.now
  @wait(0s)

  // If they missed any words, their first line is the marker.
  start = @hall.now - @settle_time - (back else return)
  if @said.any(said => said.said_at <= start and not said.words.is_empty()) {
    @scenes[0].present = start
    @scenes[0].needs_marker = true
  }
}

fn Play.new_word(edit self, number: Int, padding: Few) -> Text {
  @serial += 1
  "{number}x{@serial}{paddings[padding % 4]}."
}

fn Play.range(self, back: u8, extra: Extra) -> WordRange? {
  if @said.is_empty() { return none }
  first = @said.size - back % @said.size
  WordRange { first, last: min(first + extra, @said.size) }
}

fn Play.fix(edit self, range: WordRange, count: Few, padding: Few) {
  var words = List<Text>()
  for i in 0..count {
    words.push(@new_word(min(range.first + i, range.last), padding))
  }

  passage = copy @said[range.first - 1..range.last]
  if passage.any(said => said.speaker != passage[0].speaker) {
    expect @hall.replace(range, words) fails :mixed_speakers
    return
  }

  shown = squeeze(@hall.display.lines.filter(is_speech).map(line => copy line.text).join(""))
  if passage.any(said => said.words.any(word => shown.contains(word))) {
    @seen_fixes.push(SeenFix { words, note_count: @scenes.size })
  }

  @hall.replace(range, words)
  for number in range.first..=range.last {
    share = words.filter(word => place_of(word).0 == number)
    @correct(number, Said { ..@said[number - 1], words: share })
  }
}

fn Play.correct(edit self, number: Int, take said: Said) {
  if said == @said[number - 1] { return }
  @said[number - 1] = Said { ..said, changed_at: @hall.now }
  @has_new_correction = true
}

fn Play.wait(edit self, time: Duration) {
  end = @hall.now + time
  while @hall.next_turn(end) is some(updates) { @watch_turn(updates) }
}

fn Play.watch_turn(edit self, updates: [Update]) {
  if replace(edit @has_new_correction, false) { @kept_count = 0 }

  var seen = @words_in_view()
  for update in updates {
    if update is :line(_, line) {
      @read_edits(seen)
      @hall.display.apply(update)
      @watch(line)
      @watch_speech(@hall.display.lines.size - 1, Set())
      seen = @words_in_view()
    } else {
      if update is :change(number, _) | :drop(number) {
        expect number > max(@final_count, @kept_count)
      }

      @hall.display.apply(update)
      if update is :change(number, _) { @watch_speech(number - 1, seen) }
    }
  }

  @read_edits(seen)
}

fn Play.words_in_view(self) -> Set<Text> {
  text = @hall.display.lines[@hall.display.scrolled_count..].map(line => line.text).join(" ")
  Set.of(text.words().map(word => copy word))
}

// Words that an edit brings take time to read too, but no more can be unread than is in view.
fn Play.read_edits(edit self, seen: Set<Text>) {
  in_view = @words_in_view()
  if in_view == seen { return }

  @next_line_at = min(
    max(@next_line_at, @hall.now) + @time_for(in_view.difference(seen).keys().join(" ")),
    @hall.now + @time_for(in_view.keys().join(" ")),
  )
}

fn Play.time_for(self, text: Str) -> Duration {
  1m * text.words().list().sum(word => unicode.display_width(word).ceil_div(12)) / @profile.pace
}

fn Play.watch(edit self, line: Line) {
  expect @hall.now >= @next_line_at
  @next_line_at = @hall.now + @time_for(line.text)

  if @settle_time > 0s and speaker_of(line) is some(speaker) { @watch_settled(speaker, line.text) }

  count = @hall.display.lines.size
  is_closing =
    @final_count == count - 1 > 0 and not @hall.display.lines[count - 2].text.ends_with("]")
  if @recapping is not none or is_closing or line.text.starts_with("[Recap") {
    @final_count = count
  }

  // A correction in place can push a note off the display, and then it's sent a second time.
  if needs_scene(line) and @hall.display.lines.count(needs_scene) > @scenes.size {
    @add_scene(line)
  }
}

fn Play.add_scene(edit self, line: Line) {
  is_opening = line.text.starts_with("[Recap:")
  if is_opening and @recapping is none {
    expect @asked is not none or @has_ended and @wants_recap_later
    @recapping = @asked.take() else :all
  }

  @scenes.push(Scene {
    said: @said,
    now: @hall.now,
    present: @hall.now - @settle_time,
    recapping: @recapping,
    gaps: @hall.reader.corrections.gaps,
  })

  if line.text.starts_with("[Nothing") { expect @asked.take() is not none }
  if line.text.starts_with("[End") or line.text.starts_with("[Recap") and not is_opening {
    @recapping = none
  }
}

// Whatever speech a line brings into view is true at that moment, down to the last part of a word.
fn Play.watch_speech(edit self, index: Int, seen: Set<Text>) {
  line = copy @hall.display.lines[index]
  speaker = speaker_of(line) else return
  for part in line.text.words() {
    so_far = with_earlier_parts(part, @hall.display.lines[..index])
    number = number_in(so_far.cut('x').0)
    said = @said[number - 1]
    is_current = said.words.any(word => word.starts_with(so_far))
    if is_current { @shown[number] = said.words }
    if seen.has(part) { continue }

    expect said.speaker == speaker
    expect is_current
  }
}

// Only the first part of a word that was cut has its `x`.
fn with_earlier_parts(part: Str, above: [Line]) -> Text {
  if part.has('x') { return part }
  index = above.find_last_where(is_speech) else panic("a word has no beginning")
  earlier = above[index].text.words().last() else panic("a line is blank")
  with_earlier_parts(earlier, above[..index]) + part
}

// A settled display is sent a word only as it now stands, and once it has stood for long enough.
fn Play.watch_settled(edit self, speaker: Str, text: Str) {
  for part in text.words() {
    (digits, rest) = part.cut('x')
    if rest is none or number_in(digits) == @last_begun { continue }
    @last_begun = number_in(digits)
    said = @said[@last_begun - 1]
    expect said.speaker == speaker and said.words[0].starts_with(part)
    expect @has_ended or @hall.now - said.changed_at >= @settle_time
  }
}

fn speaker_of(line: Line) -> Text? {
  if line.voice is :speech(speaker) | :aside(:recap(speaker)) { speaker } else { none }
}

fn is_speech(line: Line) -> Bool { speaker_of(line) is not none }

fn needs_scene(line: Line) -> Bool {
  line.text.starts_with("[") and line.voice != :aside(:correction)
}

// ## The student

// Returns a word's number and its serial number.
fn place_of(word: Str) -> (Int, Int) {
  (number, rest) = word.cut('x')
  serial = (rest else "").bytes.filter(byte => byte.is_digit())
  (number.to_int() else panic("not a word"), serial.to_int() else panic("not a word"))
}

fn squeeze(text: Str) -> Text { text.replace(" ", "") }

fn words_in(text: Str) -> List<Text> {
  expect text.ends_with(".")
  text.trim_suffix(".").split('.').map(word => "{word}.")
}

fn number_in(text: Str) -> Int {
  text.bytes.filter(byte => byte.is_digit()).to_int() else panic("no number")
}

// Returns the numbers from which `said` has exactly `count` words left. There are several if the
// first of those words comes after some that were deleted.
fn starts_of(said: [Said], count: Int) -> WordRange {
  var starts = List<Int>(), total = 0
  for index, each in reverse said {
    total += each.words.size
    if total == count { starts.push(index + 1) }
  }

  expect count > 0 and not starts.is_empty()
  WordRange { first: starts[starts.size - 1], last: starts[0] }
}

// What's left of the gap that a recap is reading, and the markers since its last word.
data OpenGap { unread: WordRange, has_begun: Bool = false, marker_count: Int = 0 }

type Student {
  scenes: List<Scene>,
  interruptions: Set<Int>,
  shown: Map<Int, List<Text>>,
  begun: Text = "",   // The first word under the number that they're reading.
  unread: Text = "",  // The rest of that number's text, without its spaces.
  note_count: Int = 0,
  unbroken_from: Int? = 0,            // The last word's number, unless a gap has been marked since.
  speakers: Map<Text, Text> = Map(),  // Who said each word.
  label: Text? = none,
  last_place: (Int, Int) = (0, 0),
  skipped: Map<Int, Int> = Map(),   // The numbers that a marker counted, and which note it was.
  maybe_skipped: Set<Int> = Set(),  // Those just before them that had no words to count.
  quoted: Set<Int> = Set(),         // The numbers that corrections have quoted.
  open_gap: OpenGap? = none,
}

fn Student.read(edit self, lines: [Line]) {
  for block in lines.chunks_by(line => copy line.voice) {
    text = squeeze(block.map(line => copy line.text).join(""))
    if text.starts_with("[") {
      @label = none
      for note in text.trim_suffix("]").split(']') { @read_note(note) }
    } else if text.starts_with(">>") {
      expect text.ends_with("(earlier):") == (@open_gap is not none)
      @label = text.trim_prefix(">>").trim_suffix(":").trim_suffix("(earlier)")
    } else {
      expect (block[0].voice is :aside(:recap(_))) == (@open_gap is not none)
      for line in block {
        for part in line.text.words() { @read_part(part) }
      }
    }
  }
}

// A correction can quote all of a number's words once they've begun, so the student is credited
// with them then. The rest has to follow, once and under the name that they've last been told,
// unless a correction withdraws it.
fn Student.read_part(edit self, part: Str) {
  if not @awaits_more() {
    number = number_in(part.cut('x').0)
    words = copy @shown[number]
    if @open_gap is none {
      for word in words { @read_word(word) }
    } else {
      @read_recapped(number, words)
    }

    @begun = words[0]
    @unread = words.join("")
  }

  expect @speakers.get(@begun) == @label and @unread.starts_with(part)
  @unread = copy @unread[part.size..]
}

fn Student.awaits_more(self) -> Bool { not @unread.is_empty() and @speakers.has(@begun) }

fn Student.read_word(edit self, word: Str) {
  place = place_of(word)
  expect place > @last_place
  @last_place = place
  @reach(place.0)
  @learn(@label else panic("a word has no label above it"), word)
}

// Words from either side of an interruption always have a marker between them.
fn Student.reach(edit self, number: Int) {
  if @unbroken_from is some(last) { expect not @interruptions.any(next => last < next <= number) }
  @unbroken_from = number
}

fn Student.read_note(edit self, note: Str) {
  if note.strip_prefix("[Correction:") is some(correction) { return @read_correction(correction) }

  expect not @awaits_more()
  scene = copy @scenes[@note_count]
  @note_count += 1
  if note.starts_with("[Gap:") {
    if edit @open_gap is some(gap) { gap.marker_count += 1 } else { @unbroken_from = none }
  }

  if note.lower_ascii().contains("recap") { @read_recap_note(note, scene) }
  if note.ends_with("skipped") or note == "[Endoflecture" { expect @open_gap is none }
  if scene.needs_marker { expect note.ends_with("skipped") }
  if note.ends_with("skipped") { @read_marker(number_in(note), scene) }
  if note.strip_prefix("[Behind:") is some(figures) { @read_warning(figures, scene) }
  if note == "[Uptodate" { @read_up_to_date(scene) }
}

// A marker stands for the last `count` words before the present, and for no others.
fn Student.read_marker(edit self, count: Int, scene: Scene) {
  last = scene.said.count(said => said.said_at <= scene.present)
  starts = starts_of(scene.said[..last], count)
  expect starts.last > @last_place.0
  for number in max(starts.first, @last_place.0 + 1)..starts.last { @maybe_skipped.add(number) }
  for number in starts.last..=last { @skipped[number] = @note_count }

  @last_place = (last, Int.max_value())
}

// A recap gives only what was skipped, once and in order, with a marker for each interruption.
fn Student.read_recapped(edit self, number: Int, words: [Text]) {
  OpenGap { unread, has_begun, marker_count } = @open_gap else panic("there's no recap")
  expect unread.first <= number <= unread.last
  count = @interruptions.count(next => unread.first <= next <= number)
  may_have_had_one = not has_begun and @interruptions.has(unread.first)
  expect marker_count == count or may_have_had_one and marker_count == count - 1

  @open_gap = OpenGap { unread: WordRange { ..unread, first: number + 1 }, has_begun: true }
  @unskip(passed => unread.first <= passed <= number)
  speaker = copy (@label else panic("a word has no label above it"))
  for word in words {
    if @quoted.has(number) and @speakers.has(word) { @forget(speaker, word) }
    @learn(speaker, word)
  }
}

// From now on, the student has to know these words as well as any others.
fn Student.unskip(edit self, is_passed: fn(Int) -> Bool) {
  @skipped.retain((number, _) => not is_passed(number))
  @maybe_skipped.retain(number => not is_passed(number))
}

fn Student.read_recap_note(edit self, note: Str, scene: Scene) {
  // The gaps are what the markers counted, less what a recap has passed.
  for gap in scene.gaps {
    for number in gap.first..=gap.last { expect @is_in_gap(number) }
  }

  open = @open_gap.take()?.unread
  for number, _ in @skipped {
    expect scene.is_in_gap(number) or open is some(gap) and gap.first <= number <= gap.last
  }

  @unskip(number => not scene.is_in_gap(number))

  with_words = scene.gaps.filter(gap => scene.count_words(gap) > 0)
  to_give = with_words.filter(gap => scene.recapping != :latest or gap.last == open?.last)
  if note.strip_prefix("[Recap:") is some(figures) {
    expect open is none
      or scene.recapping == :all and not to_give.any(gap => gap.last == open?.last)
    gap = with_words[if scene.recapping == :all { 0 } else { with_words.size - 1 }]
    first = scene.said[gap.first - 1..].first_where(said => not said.words.is_empty())
    (count, age) = figures.cut_last(',')
    expect number_in(count) == scene.count_words(gap)
    expect seconds_in(age else "") == first.map(said => (scene.now - said.said_at).seconds())
    @open_gap = OpenGap { unread: gap }
  } else {
    expect (open is none) == (note == "[Nothingtorecap")
    left = if note.starts_with("[Recapstopped:") { number_in(note) } else { 0 }
    expect left == to_give.sum(gap => scene.count_words(gap))
  }
}

fn Scene.is_in_gap(self, number: Int) -> Bool { @gaps.any(gap => gap.first <= number <= gap.last) }

fn Scene.count_words(self, gap: WordRange) -> Int {
  @said[gap.first - 1..gap.last].sum(said => said.words.size)
}

// A warning counts all the words that come after it, and gives the age of the first of them.
fn Student.read_warning(edit self, figures: Str, scene: Scene) {
  (age, count) = figures.cut(',')
  starts = starts_of(scene.said, number_in(count else ""))
  expect starts.last > @last_place.0
  @last_place = max(@last_place, (starts.first - 1, Int.max_value()))
  expect seconds_in(age) == (scene.now - scene.said[starts.last - 1].said_at).seconds()
}

fn seconds_in(age: Str) -> Int {
  match age.cut('m') {
    (minutes, some(rest)) => 60 * number_in(minutes) + number_in(rest)
    (_, none) => number_in(age)
  }
}

// No word that was said before the present comes after this note.
fn Student.read_up_to_date(edit self, scene: Scene) {
  index = scene.said.find_last_where(said => {
    said.said_at < scene.present and not said.words.is_empty()
  })

  @last_place = max(@last_place, ((index else return) + 1, Int.max_value()))
}

fn Student.read_correction(edit self, correction: Str) {
  in_full = @spell_out(correction)
  parts = in_full.split('"').list()
  @believe(parts)
  for index in 1..parts.size by 2 { @read_quotation(parts[index]) }
}

// Replaces `the 30 words from "…" to "…"` with a quotation of the words that the student remembers.
fn Student.spell_out(self, correction: Str) -> Text {
  (opening, some(ends)) = correction.cut_text("wordsfrom") else return correction
  (start, some(count)) = opening.cut_text("the") else panic("a passage has no count")
  var words = words_in(ends.replace(`"to"`, "").replace(`"`, ""))
  (first, last) = (place_of(words[0]), place_of(words[words.size - 1]))
  for word, _ in @speakers {
    if first < place_of(word) < last { words.push_unique(word) }
  }

  has_gap = @skipped.any((number, _) => first.0 <= number <= last.0 and not @quoted.has(number))
  expect if has_gap { words.size <= number_in(count) } else { words.size == number_in(count) }
  "{start}\"{words.sorted_by(word => place_of(word)).join("")}\""
}

fn Student.believe(edit self, parts: [Str]) {
  if parts[0].strip_suffix("didnotsay") is some(speaker) { return @forget(speaker, parts[1]) }
  if parts[0].strip_suffix("alsosaid") is some(speaker) { return @learn(speaker, parts[1]) }

  (speaker, wrong_speaker) = parts[0].trim_suffix("said").trim_suffix(",").cut_text(",not")
  @forget(wrong_speaker else speaker, parts.get(3) else parts[1])
  @learn(speaker, parts[1])
}

// A quotation has no marker in it, so it can't span an interruption.
fn Student.read_quotation(edit self, quotation: Str) {
  numbers = words_in(quotation).map(word => place_of(word).0)
  expect not @interruptions.any(next => numbers[0] < next <= numbers[numbers.size - 1])
  @quoted.extend(numbers)
}

fn Student.learn(edit self, speaker: Str, text: Str) {
  for word in words_in(text) {
    expect not @speakers.has(word)
    @speakers[word] = speaker
  }
}

fn Student.forget(edit self, speaker: Str, text: Str) {
  for word in words_in(text) {
    (number, _) = place_of(word)
    believed = @speakers.swap_remove(word)
    expect believed == speaker
      or believed is none and @is_in_gap(number) and not @quoted.has(number)
  }
}

fn Student.is_in_gap(self, number: Int) -> Bool {
  @skipped.has(number) or @maybe_skipped.has(number)
}

// ## The rules

fn check_lecture(steps: [Step], mode: Mode, width: Int) {
  var play = Play(mode, width)
  for step in steps { play.run(step) }

  check_after_silence(play)
  play.hall.transcript.end()
  play.has_ended = true
  play.wait(100h)
  expect play.hall.reader.has_finished()
  check_student(play)
}

// Everything arrives in a silence, and doesn't need the end of the lecture to bring it.
fn check_after_silence(take play: Play) {
  play.wait(100h)
  expect not play.hall.reader.has_finished()
  check_student(play)
}

fn check_student(play: Play) {
  var student = Student {
    scenes: play.scenes,
    interruptions: play.interruptions,
    shown: play.shown,
  }

  student.read(play.hall.display.lines)
  expect not student.awaits_more() and student.open_gap is none and play.asked is none
  student.reach(play.said.size + 1)

  // A fix of words that they saw reaches them whole, even if they had skipped part of its range.
  for fix in play.seen_fixes {
    for number in fix.words.map(word => place_of(word).0) {
      if student.skipped.get(number) is some(note) and note <= fix.note_count {
        expect play.said[number - 1].words.all(word => student.speakers.has(word))
      }
    }
  }

  // The student has each word under its speaker's name, or a marker in its place.
  for index, said in play.said {
    has_any = said.words.any(word => student.speakers.has(word))
    has_all_gaps = play.has_ended and play.wants_recap_later
    if student.is_in_gap(index + 1) and not has_any and not has_all_gaps { continue }

    for word in said.words { student.forget(squeeze(said.speaker), word) }
  }

  // They believe nothing else.
  expect student.speakers.is_empty()

  // What a display can still edit is corrected in place, unless a recap has closed it.
  // A line that's too wide can't be edited.
  if play.hall.display.scrolled_count == 0 and play.final_count == 0 and not play.had_wide_line {
    expect student.quoted.all(number => student.is_in_gap(number))
  }
}

fn each_mode() -> Mode {
  each(Mode.live(1), Mode.live(3), Mode.live(50), Mode.settled(3s))
}

test "a student ends up with what was said, and by whom" (steps: List<Step>) {
  check_lecture(steps, each_mode(), each(8, 30))
}

test "a student ends up with what was said after a long speech" (steps: List<Step>) {
  set_time_limit(120s)
  speech: List<Step> = [:change_pace(5), :say(0, 40, 0), :wait(5)]
  correction = each(Step.assign(35, 30, 1), Step.fix(35, 30, 0, 0), Step.fix(35, 30, 2, 0))
  check_lecture(speech + [correction] + steps, each_mode(), 30)
}

// Generated lists are short, so few of them scroll far or correct a word several times.
fn long_lecture(seed: u64) -> List<Step> {
  var rng = random.new(seed), steps = List<Step>()
  for _ in 0..150 {
    back = u8(rng.below(if rng.below(3) == 0 { 256 } else { 8 }))
    steps.push(match rng.below(30) {
      0..=5 => :say(rng.below(6), rng.below(6), rng.below(6))
      6..=11 => :fix(back, rng.below(3), rng.below(4), rng.below(6))
      12..=14 => :assign(back, rng.below(6), rng.below(6))
      15 => :jump
      16 => :ask_position
      17 => :interrupt
      18 => :change_pace(rng.below(6))
      19 if rng.below(4) == 0 => :rejoin(if rng.below(4) == 0 { none } else { rng.below(6) })
      else => :wait(rng.below(6))
    })
  }

  steps
}

test "a student ends up with what was said in a long lecture" {
  check_lecture(long_lecture(u64(each(0..12))), each_mode(), each(8, 30))
}

test "a student ends up with what was said in any long lecture" (seed: u64) {
  check_lecture(long_lecture(seed), each_mode(), each(8, 30))
}

// Most numbers here hold several lines of words, so most corrections find one partly sent. Those
// that are made in place push words and notes off the display.
fn lecture_of_long_words(seed: u64) -> List<Step> {
  var rng = random.new(seed), steps = List<Step>()
  for _ in 0..80 {
    back = u8(rng.below(4))
    steps.push(match rng.below(20) {
      0..=1 => :say(rng.below(6), rng.below(2), 3)
      2..=5 => :fix(back, rng.below(2), 5, 2 + rng.below(2))
      6 => :fix(back, rng.below(3), rng.below(2), 0)
      7..=9 => :assign(back, rng.below(3), rng.below(6))
      10 => if rng.below(2) == 0 { :jump } else { :interrupt }
      else => :wait(rng.below(5))
    })
  }

  steps
}

test "a student ends up with what was said when words change partway through" (seed: u64) {
  check_lecture(lecture_of_long_words(seed), each_mode(), each(8, 30))
}

// Has the student fall behind, jump and ask for recaps all through a lecture.
fn with_recaps(lecture: [Step], seed: u64) -> List<Step> {
  var rng = random.new(~seed), steps = List<Step>()
  for step in lecture {
    steps.push(step)
    match rng.below(24) {
      0..=1 => steps += [:say(rng.below(6), rng.below(8), rng.below(6)), :wait(2), :jump, :wait(1)]
      2..=4 => steps.push(:recap(if rng.below(2) == 0 { :all } else { :latest }))
      5 if rng.below(8) == 0 => steps.push(:recap_later)
      else => {}
    }
  }

  steps
}

test "a student who asks for recaps ends up with what was said" (seed: u64) {
  lecture = if each(true, false) { long_lecture(seed) } else { lecture_of_long_words(seed) }
  check_lecture(with_recaps(lecture[..80], seed), each_mode(), each(8, 30))
}

// Has the student change width all through a lecture, and often partway through a line's time.
fn with_widths(lecture: [Step], seed: u64) -> List<Step> {
  var rng = random.new(seed +% 1), steps = List<Step>()
  for step in lecture {
    steps.push(step)
    match rng.below(8) {
      0 => steps.push(:change_width(rng.below(6)))
      1 => steps += [:wait(1), :change_width(rng.below(6)), :wait(rng.below(3))]
      else => {}
    }
  }

  steps
}

test "a student who changes width ends up with what was said" (seed: u64) {
  lecture = if each(true, false) { long_lecture(seed) } else { lecture_of_long_words(seed) }
  check_lecture(with_widths(with_recaps(lecture[..50], seed), seed), each_mode(), 30)
}
