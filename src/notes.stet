// The wording of what the broker itself tells a reader. It's brief, since it has to be read at the
// reader's pace, perhaps on a few braille cells.
import ./transcript { Interruption, Speaker, Word }

const max_repeated_words = 20
const end_words = 4

pub const ended = "[End of lecture]"
pub const nothing_to_recap = "[Nothing to recap]"
pub const recap_ended = "[End of recap]"
pub const stopped = "[Gap: captions stopped]"
pub const up_to_date = "[Up to date]"

pub table interrupted(cause: Interruption) -> Str {
  :disconnected => "[Gap: captioner disconnected]"
  :refused      => "[Gap: words may be missing]"
}

pub fn skipped(word_count: Int) -> Text { "[Gap: {words(word_count)} skipped]" }

pub fn behind(lag: Duration, word_count: Int) -> Text {
  "[Behind: {time(lag)}, {words(word_count)}. JUMP to catch up]"
}

pub fn recap(word_count: Int, age: Duration) -> Text {
  "[Recap: {words(word_count)}, {time(age)} ago]"
}

pub fn recap_stopped(word_count: Int) -> Text { "[Recap stopped: {words(word_count)} left]" }

pub fn recap_label(speaker: Speaker) -> Text { ">> {speaker} (earlier):" }

pub fn correction(was: Word, now: Word) -> Text {
  change = if now.text.is_empty() {
    "{was.speaker} did not say {repeated(was.text)}"
  } else if was.text.is_empty() {
    "{now.speaker} also said {quoted(now.text)}"
  } else {
    wrong_speaker = if was.speaker == now.speaker { "" } else { ", not {was.speaker}," }
    new_text = if was.text == now.text { "" } else { "{quoted(now.text)}, not " }
    "{now.speaker}{wrong_speaker} said {new_text}{repeated(was.text)}"
  }

  "[Correction: {change}]"
}

fn quoted(text: Str) -> Text { "\"{text}\"" }

// The ends of a long passage are enough to tell a reader which one is meant.
fn repeated(text: Str) -> Text {
  all = text.words().list()
  if all.size <= max_repeated_words { return quoted(text) }

  (start, end) = (all.first_items(end_words).join(" "), all.last_items(end_words).join(" "))
  "the {words(all.size)} from {quoted(start)} to {quoted(end)}"
}

fn words(count: Int) -> Text { count.with_noun("word", "words") }

fn time(duration: Duration) -> Text {
  seconds = duration.seconds()
  if seconds < 60 { "{seconds}s" } else { "{seconds / 60}m {seconds % 60}s" }
}

expect skipped(1) == "[Gap: 1 word skipped]"
expect behind(125.9s, 1_200) == "[Behind: 2m 5s, 1,200 words. JUMP to catch up]"
expect recap(44, 125s) == "[Recap: 44 words, 2m 5s ago]"
