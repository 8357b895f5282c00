fn move_in(line: Str) -> Move? {
  if parse(line) is :in_house(:play(move)) { move } else { none }
}

expect move_in(each("pack skin linen", " Pack the SEALSKIN into the linen sheet "))
  == :trick(:pack(:skin, :linen))

expect move_in("swap reed basket with meal sack") == :trick(:swap(:reed, :meal))
expect move_in(each("swap skin with kilt", "swap skin and kilt")) == :trick(:swap(:skin, :kilt))
expect move_in("unpack kilt") == :trick(:unpack(:kilt))
expect move_in("carry peat") == :trick(:carry(:peat))
expect move_in("pass") == :trick(:pass)
expect move_in("wait") == :wait

test "every piece and room can be typed as it's shown" {
  for piece in Piece.all { expect move_in("unwrap {piece.title}") == :unwrap(piece) }
  for room in Room.all { expect move_in("sniff the {room.title}") == :sniff(room) }
}

expect move_in(each("sniff wash", "sniff washing")) == :sniff(:wash)
expect move_in(each("sniff dry", "sniff drying", "sniff green")) == :sniff(:dry)
expect move_in(each("sniff iron", "sniff ironing")) == :sniff(:iron)

expect parse("unwrap basket") fails :unknown_piece("basket")
expect parse("unwrap linen basket") fails :unknown_piece("basket")
expect parse(each("pack kilt", "pack kilt and coat in linen")) fails :usage("pack kilt in linen")
expect parse(each("sniff", "sniff attic")) fails :unknown_room
expect parse(each("wait a moment", "pass the salt")) fails :unknown_command
expect parse(each("join croft!", "join *ailsa")) fails :bad_name
expect parse("Summon SELKIE") == :in_house(:summon(:selkie))

expect parse(each("summon", "summon kelpie", "summon spirit now")) fails :usage(
  "summon spirit, or summon selkie"
)

expect parse(each("dismiss bran", "DISMISS *Bran")) == :in_house(:dismiss("*bran"))
expect parse(each("dismiss", "dismiss bran cora")) fails :usage("dismiss NAME")
expect parse(each("look\rlook", "say a\tb", "unwrap \u{1b}[2J")) fails :unreadable
expect parse([0xff]) fails :unreadable

test "no line makes the parser panic" (line: List<u8>) {
  _ = parse(line) catch _ { return }
}
