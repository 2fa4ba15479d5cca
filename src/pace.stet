// How long text takes to read.
import unicode

// A word counts again for each time that it's this wide, which paces text that has no spaces.
const columns_per_word = 12

pub type Pace = Int where 30 <= it <= 1_000  // Words a minute.

pub fn reading_time(text: Str, pace: Pace) -> Duration {
  words =
    text.words().list().sum(word => max(unicode.display_width(word).ceil_div(columns_per_word), 1))
  Duration.from_ms((words * 60_000).ceil_div(pace))
}

expect reading_time("the cell divides", 120) == 1.5s
expect reading_time("mitochondria mitochondrion", 60) == 3s
expect reading_time("", 60) == 0s
