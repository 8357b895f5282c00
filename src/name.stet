// The name of a player or a house. Everyone sees it, so it mustn't be able to pass for a message.
pub type Name = Text
  where 1 <= it.size <= 20 and it.bytes.all(b => b is 'a'..='z' | '0'..='9' | '*')

// A name that a person may choose. Only a computer player's has a star.
pub type PlainName = Name where not it.has('*')

pub const rule = "A name is one word of up to 20 letters (a to z) and digits."

// In the order that a house hands them out.
pub const computers: List<Name> = ["*ailsa", "*bran", "*cora", "*dougal"]

pub fn is_computer(player: Str) -> Bool { player.has('*') }
