// Reads what a player typed.
import ./game { Move }
import ./name { Name, PlainName }
import ./piece { Piece, Room }
import ./refusal { Refusal }

// In bytes, without the line's ending.
pub const max_line_size = 512

pub type Command = nothing | help | quit | join(house: Name) | leave | in_house(Request)

pub type Part = selkie | spirit

pub type Request =
  | who
  | be_selkie
  | summon(Part)
  | dismiss(starred_name: Text)
  | start
  | look
  | replay
  | play(Move)
  | say(Text)
  | whisper(Text)

// What a move's words stand for. Only a pack cares about those that aren't pieces.
type Term = piece(Piece) | into | filler

pub fn parse(bytes: [u8]) -> Command {
  claim (fails :too_long(512)) == (bytes.size > 512)

  if bytes.size > max_line_size { fail Refusal.too_long(max_line_size) }
  line = bytes.utf8() else fail Refusal.unreadable
  if line.chars.any(char => char.is_unsafe_to_print()) { fail Refusal.unreadable }

  lowered = line.lower_ascii()
  words = lowered.words().list()
  match words {
    [] => :nothing
    ["help" | "rules" | "?", ..] => :help
    ["quit"] => :quit
    ["join", house] => :join(PlainName.of(house) else fail Refusal.bad_name)
    ["join", ..] => fail Refusal.usage("join NAME")
    ["leave"] => :leave
    ["who"] => :in_house(:who)
    ["selkie"] => :in_house(:be_selkie)
    ["summon", "spirit"] => :in_house(:summon(:spirit))
    ["summon", "selkie"] => :in_house(:summon(:selkie))
    ["summon", ..] => fail Refusal.usage("summon spirit, or summon selkie")
    ["dismiss", player] => :in_house(:dismiss("*{player.trim_prefix("*")}"))
    ["dismiss", ..] => fail Refusal.usage("dismiss NAME")
    ["start"] => :in_house(:start)
    ["look"] => :in_house(:look)
    ["replay"] => :in_house(:replay)
    ["say", ..] => :in_house(:say(parse_speech("say", line)))
    ["whisper", ..] => :in_house(:whisper(parse_speech("whisper", line)))
    else => :in_house(:play(parse_move(words[0], words[1..])))
  }
}

fn parse_speech(verb: Str, line: Str) -> Text {
  (_, speech) = line.trim().cut(' ')
  (speech else fail Refusal.usage("{verb} hello")).trim()
}

fn parse_move(verb: Str, words: [Str]) -> Move {
  match verb {
    "pack" => parse_pack(words)
    "unpack" => {
      [piece] = parse_pieces(words) else fail Refusal.usage("unpack kilt")
      :trick(:unpack(piece))
    }
    "swap" => {
      [first, second] = parse_pieces(words) else fail Refusal.usage("swap skin with kilt")
      :trick(:swap(first, second))
    }
    "carry" => {
      [bundle] = parse_pieces(words) else fail Refusal.usage("carry willow")
      :trick(:carry(bundle))
    }
    "unwrap" => {
      [wrapper] = parse_pieces(words) else fail Refusal.usage("unwrap willow")
      :unwrap(wrapper)
    }
    "sniff" => :sniff(parse_room(words))
    "pass" if words.is_empty() => :trick(:pass)
    "wait" if words.is_empty() => :wait
    else => fail Refusal.unknown_command
  }
}

// Other forms could mean the reverse, as in "pack linen with kilt" or "pack into linen the kilt".
fn parse_pack(words: [Str]) -> Move {
  match parse_terms(words) {
    [:piece(piece), :piece(wrapper)] | [:piece(piece), :into, :piece(wrapper)] =>
      :trick(:pack(piece, wrapper))
    else => fail Refusal.usage("pack kilt in linen")
  }
}

// Reads "kilt linen" and "the kilt with the linen sheet" alike.
fn parse_pieces(words: [Str]) -> List<Piece> {
  parse_terms(words).filter_map(term => if term is :piece(piece) { piece } else { none })
}

fn parse_terms(words: [Str]) -> List<Term> {
  var terms = List<Term>(), last_named: Piece? = none
  for word in words {
    match word {
      "the" => {}
      "in" | "into" => terms.push(:into)
      "with" | "and" => terms.push(:filler)
      _ if last_named is some(piece) and word == piece.kind.name => {
        // "sack" is part of the name in "peat sack", but stands apart in "peat in sack".
        if terms.last() is not some(:piece(_)) { terms.push(:filler) }
      }
      else => {
        piece = piece_named(word) else fail refusal_for(word)
        terms.push(:piece(piece))
        last_named = piece
      }
    }
  }

  terms
}

fn piece_named(word: Str) -> Piece? {
  Piece.all.first_where(piece => word == piece.name or word == piece.title)
}

// The examples are the same in every game, so they tell the selkie nothing.
table refusal_for(word: Str) -> Refusal {
  "sheet"  => :which_wrapper(:linen)
  "sack"   => :which_wrapper(:flour)
  "basket" => :which_wrapper(:willow)
  else     => :unknown_piece(word)
}

fn parse_room(words: [Str]) -> Room {
  phrase = words.join(" ")
  match phrase.trim_prefix("the ") {
    "wash" | "washing" | "wash house" => :wash
    "dry" | "drying" | "green" | "drying green" => :dry
    "iron" | "ironing" | "ironing room" => :iron
    else => fail Refusal.unknown_room
  }
}
