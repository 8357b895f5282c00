// A group of players who play together. Each method returns what they are to be told.
import ./command { Request }
import ./name { Name }
import ./refusal { Refusal }
import ./game { max_spirits }

pub data Message { to: Name, text: Text }

// The first member is the selkie, and the rest are spirits.
pub type House { name: Name, members: List<Name> = [] }

pub fn House.new(name: Name) -> House { House { name } }

pub fn House.is_empty(self) -> Bool { @members.is_empty() }

pub fn House.join(edit self, player: Name) -> List<Message> {
  if @members.size > max_spirits { fail Refusal.house_full }
  @members.push(player)
  @to_all("{player} comes in. {@roll_call()}")
}

pub fn House.leave(edit self, player: Name) -> List<Message> {
  @members.retain(member => member != player)
  if @is_empty() { return [] }
  @to_all("{player} has left. {@roll_call()}")
}

pub fn House.answer(edit self, player: Name, request: Request) -> List<Message> {
  match request {
    :who => [Message { to: player, text: @roll_call() }]
    :be_selkie => @make_selkie(player)
  }
}

fn House.make_selkie(edit self, player: Name) -> List<Message> {
  @members.retain(member => member != player)
  @members.insert(0, player)
  @to_all(@roll_call())
}

fn House.roll_call(self) -> Text {
  spirits = if @members.size > 1 { @members[1..].join(", ") } else { "none yet" }
  "House {@name}: the selkie is {@members[0]}. Spirits: {spirits}."
}

fn House.to_all(self, text: Str) -> List<Message> { @members.map(to => Message { to, text }) }
