// Reads what a player typed.
import ./name { Name }
import ./refusal { Refusal }

pub type Command = nothing | quit | join(house: Name) | leave | in_house(Request)

pub type Request = who | be_selkie

pub fn parse(bytes: [u8]) -> Command {
  line = bytes.utf8() else fail Refusal.unreadable
  if line.chars.any(char => char.is_unsafe_to_print()) { fail Refusal.unreadable }

  lowered = line.lower_ascii()
  match lowered.words().list() {
    [] => :nothing
    ["quit"] => :quit
    ["join", house] => :join(Name.of(house) else fail Refusal.bad_name)
    ["leave"] => :leave
    ["who"] => :in_house(:who)
    ["selkie"] => :in_house(:be_selkie)
    else => fail Refusal.unknown_command
  }
}
