// Why a command wasn't carried out. README.md explains each reason.
pub type Refusal =
  | unknown_command
  | bad_lecture
  | no_lecture
  | bad_option
  | bad_token
  | try_later
  | name_taken
  | replaced
  | bad_speaker
  | no_speaker
  | bad_text
  | bad_range
  | mixed_speakers
  | full
  | busy

pub fn Refusal.reply(self) -> Text { "ERR {@name}\n" }
