fn move_in(line: Str) -> Move? {
  if parse(line) is :in_house(:play(move)) { move } else { none }
}

expect move_in(each("pack skin linen", " Pack the SEALSKIN into the linen sheet "))
  == :trick(:pack(:skin, :linen))

expect move_in("swap reed basket with meal sack") == :trick(:swap(:reed, :meal))
expect move_in(each("swap skin with kilt", "swap skin and kilt")) == :trick(:swap(:skin, :kilt))
expect move_in("unpack kilt") == :trick(:unpack(:kilt))
expect move_in("carry peat") == :trick(:carry(:peat))
expect move_in("pass") == :trick(:pass)
expect move_in("wait") == :wait

test "every piece and room can be typed as it's shown" {
  for piece in Piece.all { expect move_in("unwrap {piece.title}") == :unwrap(piece) }
  for room in Room.all { expect move_in("sniff the {room.title}") == :sniff(room) }
}

expect move_in(each("sniff wash", "sniff washing")) == :sniff(:wash)
expect move_in(each("sniff dry", "sniff drying", "sniff green")) == :sniff(:dry)
expect move_in(each("sniff iron", "sniff ironing")) == :sniff(:iron)

expect parse("unwrap basket") fails :which_wrapper(:willow)
expect parse("unwrap linen basket") fails :which_wrapper(:willow)
expect parse("unwrap clothing") fails :unknown_piece("clothing")
expect parse(each("pack kilt", "pack kilt and coat in linen")) fails :usage("pack kilt in linen")
expect parse(each("sniff", "sniff attic")) fails :unknown_room
expect parse(each("wait a moment", "pass the salt")) fails :unknown_command
expect parse(each("join croft!", "join *ailsa")) fails :bad_name
expect parse("Summon SELKIE") == :in_house(:summon(:selkie))

expect parse(each("summon", "summon kelpie", "summon spirit now")) fails :usage(
  "summon spirit, or summon selkie"
)

expect parse(each("dismiss bran", "DISMISS *Bran")) == :in_house(:dismiss("*bran"))
expect parse(each("dismiss", "dismiss bran cora")) fails :usage("dismiss NAME")
expect parse(each("look\rlook", "say a\tb", "unwrap \u{1b}[2J")) fails :unreadable
expect parse([0xff]) fails :unreadable

fn answer_to(line: Str) -> Text {
  _ = parse(line) catch refusal { return refusal.explanation() }
  "accepted"
}

// Each place in a move where a piece is named.
const gaps: List<Text> = [
  "unwrap _", "unpack the _", "carry _", "pack _ in kilt", "pack kilt in the _", "swap _ with kilt",
  "swap kilt and _",
]

test "in any move, each word of a piece's title names it, or is answered by asking which" {
  gap = each(gaps)
  for piece in Piece.all {
    for word in piece.title.words() {
      expected = match word {
        "sheet" => "Which sheet? Name it by its first word, as in linen."
        "sack" => "Which sack? Name it by its first word, as in flour."
        "basket" => "Which basket? Name it by its first word, as in willow."
        else => "accepted"
      }

      expect answer_to(gap.replace("_", word)) == expected
    }
  }
}

test "in any move, a word that's in no title is unknown" {
  word = each("sock", "baskets")
  expect answer_to(each(gaps).replace("_", word))
    == "There is no \"{word}\" here. Name a piece by its first word, as in linen or kilt."
}

const pack_words: List<Text> = [
  "the", "in", "into", "with", "and", "peat", "sack", "cotton", "sheet", "sock",
]

// Each way to say a pack of the peat sack and the cotton sheet, without "the", and what it means.
fn ways_to_pack() -> Map<Text, Move> {
  var ways = Map<Text, Move>()
  names: List<(Text, Piece)> = [
    ("peat", :peat),
    ("peat sack", :peat),
    ("cotton", :cotton),
    ("cotton sheet", :cotton),
  ]
  for (first, piece) in names {
    for (second, wrapper) in names {
      for link in [" ", " in ", " into "] {
        ways["{first}{link}{second}"] = :trick(:pack(piece, wrapper))
      }
    }
  }

  ways
}

fn refusal_of_pack(words: [Str]) -> Refusal {
  _ = parse_pieces(words) catch unknown_word { return unknown_word }
  :usage("pack kilt in linen")
}

// Tries these words after "pack", and each way to go on from them with up to `more` words.
fn try_packs(ways: Map<Text, Move>, words: [Str], more: Int) {
  line = "pack {words.join(" ")}"

  // As in any move, "the" may stand anywhere, and "peat sack sack" is the peat sack.
  var phrase = words.filter(word => word != "the").join(" ")
  for _ in words {
    phrase = phrase.replace("sack sack", "sack").replace("sheet sheet", "sheet")
  }

  if ways.get(phrase) is some(move) {
    expect move_in(line) == move
  } else {
    why = refusal_of_pack(words)
    expect parse(line) fails why
  }

  if more == 0 { return }
  for next in pack_words { try_packs(ways, words + [next[..]], more - 1) }
}

test "any run of up to five words packs as it says, or is refused, for an unknown word first" {
  try_packs(ways_to_pack(), [], 5)
}

test "no line makes the parser panic" (line: List<u8>) {
  _ = parse(line) catch _ { return }
}
