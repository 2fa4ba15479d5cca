// How long text takes to read.
import unicode

// A word counts again for each time that it's this wide, which paces text that has no spaces.
const columns_per_word = 12

pub type Pace = Int where 30 <= it <= 1_000  // Words a minute.

pub fn reading_time(text: Str, pace: Pace) -> Duration {
  claim result >= 0s

  words =
    text.words().list().sum(word => max(unicode.display_width(word).ceil_div(columns_per_word), 1))
  time_for(words, pace)
}

// How long it takes to notice that a line has been corrected, and to look back at it.
pub fn rereading_time(pace: Pace) -> Duration { time_for(5, pace) }

fn time_for(words: Int, pace: Pace) -> Duration {
  Duration.from_ms((words * 60_000).ceil_div(pace))
}

expect reading_time("the cell divides", 120) == 1.5s
expect reading_time("mitochondria mitochondrion", 60) == 3s
expect reading_time("", 60) == 0s
