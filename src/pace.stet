// How long text takes to read.
import unicode

// A word counts again for each time that it's this wide, which paces text that has no spaces.
const columns_per_word = 12

// Noticing any correction and looking back at it takes as long as this many words.
const words_to_look_back = 5

pub type Pace = Int where 30 <= it <= 1_000  // Words a minute.

pub fn reading_time(text: Str, pace: Pace) -> Duration {
  claim result >= 0s

  words =
    text.words().list().sum(word => max(unicode.display_width(word).ceil_div(columns_per_word), 1))
  time_for(words, pace)
}

// How long a reader needs when the text in view is corrected, if they had `time_left` to go.
pub fn rereading_time(before: Str, after: Str, time_left: Duration, pace: Pace) -> Duration {
  needed = time_left + reading_time(new_words(before, after), pace)
  max(min(needed, reading_time(after, pace)), time_for(words_to_look_back, pace))
}

fn new_words(before: Str, after: Str) -> Text {
  var spare = Map<Text, Int>(), added = ""
  for word in before.words() { spare.increment(word) }
  for word in after.words() {
    edit count = spare.get_or_insert(word, 0)
    if count > 0 { count -= 1 } else { added.add("{word} ") }
  }

  added
}

fn time_for(words: Int, pace: Pace) -> Duration {
  Duration.from_ms((words * 60_000).ceil_div(pace))
}

expect reading_time("the cell divides", 120) == 1.5s
expect reading_time("mitochondria mitochondrion", 60) == 3s
expect reading_time("", 60) == 0s

test rereading_time {
  "the sell", "the cell", 0s, 60       => 5s
  "a b c d", "a b c d a b c d", 3s, 60 => 7s
  "a b c d e f", "u v w x y z", 6s, 60 => 6s
}
