// Breaks what a player says into lines that can't pass for the server's own words.
import ./name { Name }

// In bytes. No character is wider than its bytes, so an 80-column terminal never wraps a line.
const line_width = 72

pub type Verb = says | whispers

pub fn lines(speaker: Name, verb: Verb, text: Str) -> List<Text> {
  // Every line begins with its speaker's name, has at most 72 bytes, and is just one line.
  claim every line in result {
    line.starts_with("{speaker} {verb.name}: ") and line.size <= 72 and not line.has('\n')
  }

  prefix = "{speaker} {verb.name}: "
  wrap(text, line_width - prefix.size).map(line => prefix + line)
}

// Each line takes as many whole words as fit. A word that's too long for any line starts a fresh
// one, and is cut between characters.
fn wrap(text: Str, width: Int) -> List<Text> {
  proved require width >= 4  // Any one character fits.
  claim every line in result { line.size <= width and not line.has('\n') }

  var wrapped = List<Text>()
  for word in text.words() {
    if edit wrapped.last() is some(line) and line.size + 1 + word.size <= width {
      line.add(" {word}")
      continue
    }

    var rest = word
    while not rest.is_empty() {
      start = rest.first_bytes(width)
      wrapped.push(start)
      rest = rest[start.size..]
    }
  }

  wrapped
}
