// Parses what clients send, and formats what students are sent. README.md describes the protocol.
import unicode
import ./lectures { LectureName }
import ./pace { Pace }
import ./page { Voice }
import ./reader { Profile, Rows }
import ./recap { Extent }
import ./refusal { Refusal }
import ./screen { Update }
import ./transcript { Speaker, WordRange }
import ./wrap { Width }

pub const max_line_size = 4_096

const default_rows = 3
const default_settle_time = 3s

type SettleSeconds = Int where 1 <= it <= 60

// A connection's first line, which says who is calling.
pub type Greeting =
  | caption(lecture: LectureName, token: Text)
  | read(lecture: LectureName, profile: Profile)

pub type CaptionerCommand =
  | speaker(Speaker)
  | say(List<Text>)
  | fix(WordRange, List<Text>)
  | delete(WordRange)
  | assign(WordRange, Speaker)
  | end

pub type StudentCommand = pace(Pace) | width(Width) | position | jump | recap(Extent) | recap_later

pub fn parse_greeting(line: [u8]) -> Greeting {
  (verb, rest) = first_field(line)
  (lecture, details) = first_field(rest)
  match verb.utf8_lossy() {
    "CAPTION" => :caption(parse_lecture(lecture), details.utf8() else fail Refusal.bad_token)
    "READ" => :read(
      parse_lecture(lecture),
      parse_profile(details.utf8_lossy()) else fail Refusal.bad_option,
    )
    else => fail Refusal.unknown_command
  }
}

pub fn parse_captioner_command(line: [u8]) -> CaptionerCommand {
  (verb, rest) = first_field(line)
  (range, replacement) = first_field(rest)
  match verb.utf8_lossy() {
    "SPEAKER" => :speaker(parse_speaker(rest))
    "SAY" => :say(parse_speech(rest))
    "FIX" => :fix(parse_range(range), parse_speech(replacement))
    "DELETE" => :delete(parse_range(rest))
    "ASSIGN" => :assign(parse_range(range), parse_speaker(replacement))
    "END" if rest.is_empty() => :end
    else => fail Refusal.unknown_command
  }
}

// Returns whether a line is a `SPEAKER` command, even one that's refused.
pub fn is_speaker_command(line: [u8]) -> Bool { first_field(line).0 == "SPEAKER" }

// Returns whether a line is a `SAY` with any words, even ones that are refused.
pub fn has_speech(line: [u8]) -> Bool {
  (verb, rest) = first_field(line)
  verb == "SAY" and not unicode.words(rest.utf8_lossy()).is_empty()
}

pub fn parse_student_command(line: [u8]) -> StudentCommand {
  (verb, rest) = first_field(line)
  match verb.utf8_lossy() {
    "WHERE" if rest.is_empty() => :position
    "JUMP" if rest.is_empty() => :jump
    "RECAP" if rest.is_empty() => :recap(:latest)
    "RECAP" if rest == "all" => :recap(:all)
    "RECAP" if rest == "later" => :recap_later
    "RECAP" => fail Refusal.bad_option
    "PACE" => :pace(parse_pace(rest) else fail Refusal.bad_option)
    "WIDTH" => :width(parse_width(rest) else fail Refusal.bad_option)
    else => fail Refusal.unknown_command
  }
}

pub fn format_update(update: Update) -> Text {
  match update {
    :line(number, line) => "LINE {number} {kind(line.voice)} {line.text}\n"
    :change(number, line) => "EDIT {number} {kind(line.voice)} {line.text}\n"
    :drop(number) => "DROP {number}\n"
  }
}

fn kind(voice: Voice) -> Text {
  match voice {
    :label(_) | :aside(:recap_label(_)) => "speaker"
    :speech(_) => "speech"
    :aside(:recap(_)) => "recap"
    :aside(:correction) => "correction"
    :aside(:gap) => "gap"
    :aside(:status) => "status"
  }
}

// ## Fields

fn first_field(line: [u8]) -> ([u8], [u8]) {
  (field, rest) = line.trim().cut(' ')
  (field, (rest else []).trim())
}

fn parse_lecture(field: [u8]) -> LectureName {
  LectureName.of(field.utf8_lossy().lower_ascii()) else fail Refusal.bad_lecture
}

fn parse_profile(text: Str) -> Profile? {
  (mode, options) = text.cut(' ')
  var profile = match mode {
    "live" => Profile { mode: :live(default_rows) }
    "settled" => Profile { mode: :settled(default_settle_time) }
    else => return none
  }

  for option in (options else "").words() {
    match option.cut('=') {
      ("width", some(value)) => profile.width = try parse_width(value)
      ("pace", some(value)) => profile.pace = try parse_pace(value)
      ("back", some("all")) => profile.back = none
      ("back", some(value)) => profile.back = Duration.from_seconds(try value.parse_digits(10))
      ("rows", some(value)) if mode == "live" => {
        profile.mode = :live(try Rows.of(try value.parse_digits(10)))
      }
      ("settle", some(value)) if mode == "settled" => {
        seconds = try SettleSeconds.of(try value.parse_digits(10))
        profile.mode = :settled(Duration.from_seconds(seconds))
      }
      else => return none
    }
  }

  profile
}

fn parse_pace(field: [u8]) -> Pace? { Pace.of(try field.parse_digits(10)) }

fn parse_width(field: [u8]) -> Width? { Width.of(try field.parse_digits(10)) }

fn parse_range(field: [u8]) -> WordRange {
  (first, last) = field.cut('-')
  WordRange {
    first: first.parse_digits(10) else fail Refusal.bad_range,
    last: (last else first).parse_digits(10) else fail Refusal.bad_range,
  }
}

fn parse_speech(field: [u8]) -> List<Text> {
  words = parse_words(field) else fail Refusal.bad_text
  if words.is_empty() { fail Refusal.bad_text }
  words
}

fn parse_speaker(field: [u8]) -> Speaker {
  words = parse_words(field) else fail Refusal.bad_speaker
  Speaker.of(words.join(" ")) else fail Refusal.bad_speaker
}

// Returns none for text that could move a display's cursor or reorder its line.
fn parse_words(field: [u8]) -> List<Text>? {
  words: List<Text> = unicode.words(try field.utf8()).map(word => copy word)
  if words.any(word => word.chars.any(char => char.is_unsafe_to_print())) { return none }
  words
}
