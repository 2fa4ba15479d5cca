// The wording of the broker's notes and labels. It's brief, since it has to be read at the reader's
// pace, perhaps on a few braille cells.
import ./corrections { Correction }
import ./transcript { Interruption, Speaker, Word }

const max_repeated_words = 20
const end_words = 4

pub const ended = "[End of lecture]"
pub const nothing_to_recap = "[Nothing to recap]"
pub const recap_ended = "[End of recap]"
pub const stopped = "[Gap: captions stopped]"
pub const up_to_date = "[Up to date]"

pub table interrupted(cause: Interruption) -> Str {
  :disconnected => "[Gap: captioner disconnected]"
  :refused      => "[Gap: words may be missing]"
}

pub fn skipped(word_count: Int) -> Text { "[Gap: {words(word_count)} skipped]" }

pub fn behind(lag: Duration, word_count: Int) -> Text {
  "[Behind: {time(lag)}, {words(word_count)}. JUMP to catch up]"
}

pub fn recap(word_count: Int, age: Duration) -> Text {
  "[Recap: {words(word_count)}, {time(age)} ago]"
}

pub fn recap_stopped(word_count: Int) -> Text { "[Recap stopped: {words(word_count)} left]" }

pub fn label(speaker: Speaker) -> Text { ">> {speaker}:" }

pub fn recap_label(speaker: Speaker) -> Text { ">> {speaker} (earlier):" }

pub fn correction(passage: Correction) -> Text { "[Correction: {change(passage)}]" }

fn change(passage: Correction) -> Text {
  Correction { was, now, interim, is_in_full } = passage
  (old_text, new_text) = (text_of(was), text_of(now))
  var old_speakers = List<Text>(), wrong_texts = interim.map(text => repeated(text))
  for turn in was { old_speakers.push_unique(turn.speaker) }

  if not old_text.is_empty() and old_text != new_text { wrong_texts.insert(0, repeated(old_text)) }
  wrong = wrong_texts.join(" or ")
  if new_text.is_empty() { return "{old_speakers.join(" and ")} did not say {wrong}" }

  denial = if wrong.is_empty() { "" } else { ", not {wrong}" }
  [Word { speaker, .. }] = now
    else return now.map(turn => "{turn.speaker} said {quoted(turn.text)}").join(", then ") + denial

  if old_text.is_empty() { return "{speaker} also said {quoted(new_text)}{denial}" }

  others = old_speakers.filter(name => name != speaker)
  wrong_speaker = if others.is_empty() { "" } else { ", not {others.join(" or ")}," }
  said = if old_text == new_text and not is_in_full { repeated(new_text) } else { quoted(new_text) }
  "{speaker}{wrong_speaker} said {said}{denial}"
}

fn text_of(turns: [Word]) -> Text { turns.map(turn => turn.text[..]).join(" ") }

fn quoted(text: Str) -> Text { "\"{text}\"" }

// The ends of a long passage are enough to tell a reader which one is meant.
fn repeated(text: Str) -> Text {
  count = text.words().count()
  if count <= max_repeated_words { return quoted(text) }

  var start = List<Str>(), end = List<Str>(), index = 0
  for word in text.words() {
    if index < end_words { start.push(word) }
    if index >= count - end_words { end.push(word) }
    index += 1
  }

  "the {words(count)} from {quoted(start.join(" "))} to {quoted(end.join(" "))}"
}

fn words(count: Int) -> Text { count.with_noun("word", "words") }

fn time(duration: Duration) -> Text {
  seconds = duration.seconds()
  if seconds < 60 { "{seconds}s" } else { "{seconds / 60}m {seconds % 60}s" }
}

expect skipped(1) == "[Gap: 1 word skipped]"
expect behind(125.9s, 1_200) == "[Behind: 2m 5s, 1,200 words. JUMP to catch up]"
expect recap(44, 125s) == "[Recap: 44 words, 2m 5s ago]"
