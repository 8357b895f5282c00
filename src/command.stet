// Reads what a player typed.
import ./refusal { Refusal }

pub type Command = nothing | quit

pub fn parse(bytes: [u8]) -> Command {
  line = bytes.utf8() else fail Refusal.unreadable
  if line.chars.any(char => char.is_unsafe_to_print()) { fail Refusal.unreadable }

  lowered = line.lower_ascii()
  match lowered.words().list() {
    [] => :nothing
    ["quit"] => :quit
    else => fail Refusal.unknown_command
  }
}
