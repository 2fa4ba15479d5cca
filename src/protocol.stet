// Parses the lines that clients send. README.md describes the protocol.
import unicode
import ./lectures { LectureName }
import ./refusal { Refusal }
import ./transcript { Speaker }

pub const max_line_size = 4_096

// A connection's first line, which says who is calling.
pub type Greeting = | caption(lecture: LectureName, token: Text)

pub type CaptionerCommand = speaker(Speaker) | say(List<Text>)

pub fn parse_greeting(line: [u8]) -> Greeting {
  (verb, rest) = first_field(line)
  (lecture, details) = first_field(rest)
  match verb.utf8_lossy() {
    "CAPTION" => :caption(parse_lecture(lecture), details.utf8() else fail Refusal.bad_token)
    else => fail Refusal.unknown_command
  }
}

pub fn parse_captioner_command(line: [u8]) -> CaptionerCommand {
  (verb, rest) = first_field(line)
  match verb.utf8_lossy() {
    "SPEAKER" => :speaker(parse_speaker(rest))
    "SAY" => {
      words = parse_words(rest) else fail Refusal.bad_text
      if words.is_empty() { fail Refusal.bad_text }
      :say(words)
    }
    else => fail Refusal.unknown_command
  }
}

fn first_field(line: [u8]) -> ([u8], [u8]) {
  (field, rest) = line.trim().cut(' ')
  (field, (rest else []).trim())
}

fn parse_lecture(field: [u8]) -> LectureName {
  LectureName.of(field.utf8_lossy().lower_ascii()) else fail Refusal.bad_lecture
}

fn parse_speaker(field: [u8]) -> Speaker {
  words = parse_words(field) else fail Refusal.bad_speaker
  Speaker.of(words.join(" ")) else fail Refusal.bad_speaker
}

// Returns none for text that could move a display's cursor or reorder its line.
fn parse_words(field: [u8]) -> List<Text>? {
  words: List<Text> = unicode.words(try field.utf8()).map(word => copy word)
  if words.any(word => word.chars.any(char => char.is_unsafe_to_print())) { return none }
  words
}
