// The name of a player or a house. Everyone sees it, so it mustn't be able to pass for a message.
pub type Name = Text where 1 <= it.size <= 20 and it.bytes.all(b => b is 'a'..='z' | '0'..='9')

pub const rule = "A name is one word of up to 20 letters (a to z) and digits."

expect Name.of(each("ann", "r2d2", "a".repeat(20))) is not none
expect Name.of(each("", "mary ann", "ann:", "a\rb", "a".repeat(21))) is none
