// The wording of what the broker itself tells a reader. It's brief, since it has to be read at the
// reader's pace, perhaps on a few braille cells.
import ./transcript { Interruption, Word }

pub const ended = "[End of lecture]"
pub const up_to_date = "[Up to date]"

pub table interrupted(cause: Interruption) -> Str {
  :disconnected => "[Gap: captioner disconnected]"
  :refused      => "[Gap: words may be missing]"
}

pub fn skipped(word_count: Int) -> Text { "[Gap: {words(word_count)} skipped]" }

pub fn behind(lag: Duration, word_count: Int) -> Text {
  seconds = lag.seconds()
  time = if seconds < 60 { "{seconds}s" } else { "{seconds / 60}m {seconds % 60}s" }
  "[Behind: {time}, {words(word_count)}. JUMP to catch up]"
}

pub fn correction(was: Word, now: Word) -> Text {
  change = if now.text.is_empty() {
    "{was.speaker} did not say {quoted(was)}"
  } else if was.text.is_empty() {
    "{now.speaker} also said {quoted(now)}"
  } else {
    wrong_speaker = if was.speaker == now.speaker { "" } else { ", not {was.speaker}," }
    wrong_text = if was.text == now.text { "" } else { ", not {quoted(was)}" }
    "{now.speaker}{wrong_speaker} said {quoted(now)}{wrong_text}"
  }

  "[Correction: {change}]"
}

fn quoted(word: Word) -> Text { "\"{word.text}\"" }

fn words(count: Int) -> Text { count.with_noun("word", "words") }

expect skipped(1) == "[Gap: 1 word skipped]"
expect behind(125.9s, 1_200) == "[Behind: 2m 5s, 1,200 words. JUMP to catch up]"
