import ./command
import ./game { Event }
import ./piece { Piece, Room }
import ./samples { laundry_of }

// These two are the Mirror's. They're kept apart from `obey` and `see_off`, which it checks.
pub fn answer_then_play(edit house: House, player: Name, request: Request) -> List<Message> {
  messages = house.answer(player, request)
  messages + house.play_computers()
}

pub fn leave_then_play(edit house: House, player: Name) -> List<Message> {
  messages = house.leave(player)
  messages + house.play_computers()
}

fn house_of(players: [Name]) -> House {
  var house = House("croft")
  for player in players { _ = house.join(player) }
  house
}

// Everyone passes or waits until the game is over. Returns what the last move was answered with.
fn play_out(edit house: House) -> List<Message> {
  var told = List<Message>()
  while game_in(house).due() is some(player) {
    move: Move = if game_in(house).phase is :searching { :wait } else { :trick(:pass) }
    told = house.answer(player, :play(move))
  }

  told
}

test "nobody joins during a game, even where there's room" {
  players: List<Name> = ["sula", "bo", "cy", "di"]
  var house = house_of(players[..each(2..5)])
  _ = house.answer("bo", :start)
  expect house.join("spy") fails :game_under_way
}

test "the selkie's part changes hands, and the rest keep their order" {
  var house = house_of(["ann", "bo", "cy", "di"])
  _ = house.answer("cy", :be_selkie)
  expect house.members == ["cy", "ann", "bo", "di"]
  _ = house.leave("cy")
  expect house.members == ["ann", "bo", "di"]
}

test "a summoned selkie goes first, and her part passes on when she's dismissed" {
  var house = house_of(["ann", "bo"])
  for _ in 0..2 { _ = house.answer("bo", :summon(:selkie)) }
  expect house.members == ["*bran", "*ailsa", "ann", "bo"]
  _ = house.answer("ann", :dismiss("*bran"))
  expect house.members == ["*ailsa", "ann", "bo"]
}

test "a replay is sent once, and is kept until the next game, whoever comes and goes" {
  var house = house_of(["sula", "bo", "cy"])
  _ = house.answer("bo", :start)
  farewells = play_out(edit house)
  story = house.answer("bo", :replay)[0].text
  expect farewells.filter(message => message.text.ends_with(story)).map(message => message.to)
    == ["sula", "bo", "cy"]

  _ = house.leave("sula")
  expect house.leave("cy") == [
    Message { to: "bo", text: "cy has left. House croft: the selkie is bo. Spirits: none yet." },
  ]

  _ = house.join("di")
  expect house.answer("di", :replay) == [Message { to: "di", text: story }]
  _ = house.answer("di", :start)
  expect house.answer("di", :replay) fails :nothing_to_replay
}

test "the skin starts in each of the six bundles, in one house's games or in many houses'" {
  is_same_house = each(true, false)
  var house = house_of(["sula"]), starts = Set<(Room, Int)>()
  for _ in 0..120 {
    if not is_same_house { house = house_of(["sula"]) }
    _ = house.join("bo")
    _ = house.answer("bo", :start)
    laundry = game_in(house).laundry
    starts.add((laundry.room(:skin), laundry.layers(:skin)))
    _ = play_out(edit house)
    _ = house.leave("bo")
  }

  expect starts.size == 6
}

// One character, many times over.
data Run { char: Int, count: Int } where 0 <= char < 8 and 1 <= count <= 80
const run_chars: List<Text> = [" ", " ", " ", "x", "é", "\u{a0}", "\u{3000}", "🦭"]

type NameSize = Int where 1 <= it <= 20

test "every line of speech names its speaker and fits in 72 bytes, and only spaces are lost" (
  name_size: NameSize,
  runs: List<Run>,
  is_whisper: Bool,
) {
  speaker = Name("b".repeat(name_size))
  typed = "hm" + runs.map(run => run_chars[run.char].repeat(run.count)).join("")
  request: Request = if is_whisper { :whisper(typed) } else { :say(typed) }
  prefix = "{speaker} {if is_whisper { "whispers" } else { "says" }}: "
  var house = house_of(["sula", speaker, "cy"])
  messages = house.answer(speaker, request)

  // Each hearer gets it as one message, so nothing can come between its lines.
  expect messages.map(message => message.to) == house.members[if is_whisper { 1 } else { 0 }..]
  for message in messages {
    lines = message.text.split('\n').list()
    for line in lines { expect line.starts_with(prefix) and line.size <= 72 }
    expect lines.map(line => line[prefix.size..]).join("").replace(" ", "")
      == typed.replace(" ", "")
  }
}

// The player and the move behind an event, if it was a move.
fn move_behind(event: Event, selkie: Name) -> (Name, Move)? {
  match event {
    :tricked(spirit, trick) => (spirit, :trick(trick))
    :sniffed(room, _) => (selkie, :sniff(room))
    :unwrapped(wrapper, _) => (selkie, :unwrap(wrapper))
    :waited => (selkie, :wait)
    :dealt(_) | :bell_rang(_, _) => none
  }
}

test "computers move in turn, and are told and replayed just as if people had typed their moves" {
  var house = house_of(["ann"])
  for _ in 0..each(1..5) { _ = house.answer("ann", :summon(each(Part.all))) }
  _ = house.answer("ann", :start)
  while house.is_playing() {
    var typed = copy house, expected = List<Message>()
    told = house.play_computers()
    for event in game_in(house).events(game_in(typed).history.size) {
      (player, move) = move_behind(event, house.members[0]) else continue
      expect is_computer(player)
      expected += typed.answer(player, :play(move))
    }

    expect told == expected and house == typed
    if not house.is_playing() { break }
    _ = house.answer("ann", :play(if house.members[0] == "ann" { :wait } else { :trick(:pass) }))
  }
}

type Person = ann | bo | cy | di

type Step = join(Person) | leave(Person) | summon(Part) | dismiss(which: u8) | start | move

// The seats as the owner's words give them, after a step that's made in or out of a game.
fn reseat(edit seats: List<Text>, step: Step, is_playing: Bool) {
  names: List<Text> = ["*ailsa", "*bran", "*cora", "*dougal"]
  free = names.filter(each => not seats.has(each))
  has_room = not is_playing and seats.size < 5
  match step {
    :join(person) => if has_room { seats.push(person.name) }
    :summon(part) => if has_room {
      seats.insert(if part is :selkie { 0 } else { seats.size }, free[0])
    }
    :dismiss(which) => if not is_playing { seats.retain(each => each != names[which % 4]) }
    :leave(person) => {
      seat = seats.find(person.name) else return
      if is_playing and (seat == 0 or seats.size == 2) {
        seats[seat] = free.first() else ""
      } else {
        seats.remove(seat)
      }

      if not Person.all.any(each => seats.has(each.name)) { seats.clear() }
    }
    :start | :move => {}
  }
}

test "whoever comes and goes, the seats are right and no game waits on a computer" (
  steps: List<Step>,
) {
  var house = house_of(["ann", "bo"]), seats: List<Text> = ["ann", "bo"]
  for step in steps {
    asker = house.members.first_where(member => not is_computer(member))
    if step is :join(person) and seats.has(person.name) { continue }
    if asker is none and step is not :join(_) { continue }

    reseat(edit seats, step, house.is_playing())
    player: Name = house.game?.due() else asker else "ann"
    _ = match step {
      :join(person) => house.join(Name(person.name))
      :leave(person) => house.leave(Name(person.name))
      :summon(part) => house.answer(player, :summon(part))
      :dismiss(which) => house.answer(player, :dismiss(name.computers[which % 4]))
      :start => house.answer(player, :start)
      :move => house.answer(player, :play(if player == seats[0] { :wait } else { :trick(:pass) }))
    } catch _ {
      []
    }  // The seats show whether it should have been refused.

    _ = house.play_computers()
    expect house.members.join(" ") == seats.join(" ")
    expect not (house.game?.due() else "").starts_with("*")
  }
}

const known_deal: List<(Room, List<Piece>)> = [
  (:wash, [:cotton, :meal, :blanket]),
  (:wash, [:peat]),
  (:wash, [:willow, :coat]),
  (:wash, [:willow, :shawl]),
  (:dry, [:striped, :cloak]),
  (:dry, [:striped, :jersey]),
  (:dry, [:patched, :flannel, :quilt]),
  (:dry, [:hazel]),
  (:iron, [:linen, :kilt]),
  (:iron, [:linen, :apron]),
  (:iron, [:tartan, :flour, :skin]),
  (:iron, [:reed]),
]

// Ann is the selkie, and bob the only spirit.
fn house_at_known_deal() -> House {
  House { ..house_of(["ann", "bob"]), game: Game("ann", ["bob"], laundry_of(known_deal)) }
}

fn answer_line(edit house: House, player: Name, line: Str) -> List<Message> {
  :in_house(request) = command.parse(line) else panic("{line} isn't a request to a house")
  house.answer(player, request)
}

fn type_lines(edit house: House, player: Name, lines: [Str]) {
  for line in lines { _ = answer_line(edit house, player, line) }
}

fn told_to(hearer: Name, messages: [Message]) -> Text {
  messages.filter(message => message.to == hearer).map(message => message.text).join("\n")
}

// The player types each line. Returns what ann is told of the last.
fn ann_hears(edit house: House, player: Name, lines: [Str]) -> Text {
  last = lines.size - 1
  type_lines(edit house, player, lines[..last])
  told_to("ann", answer_line(edit house, player, lines[last]))
}

// The laundry in ann's look, without whose turn it is.
fn anns_list(edit house: House) -> Text {
  ann_hears(edit house, "ann", ["look"]).lines().filter(line => line.starts_with("  ")).join("\n")
}

// Each line that has a mark, after the first word of its room.
fn marks(text: Str) -> List<Text> {
  var found = List<Text>(), room = ""
  for line in text.lines() {
    if line.contains("(a sniff") { room = line.trim().cut(' ').0 }
    if line.contains("(was") { found.push("{room}: {line.trim_start()}") }
  }

  found
}

test "changed weights are marked at a bell, through a search, and afresh at the next bell" {
  var house = house_at_known_deal()
  at_deal = anns_list(edit house)
  expect marks(at_deal) == []
  type_lines(edit house, "bob", ["pack shawl in peat"])
  expect anns_list(edit house) == at_deal

  bell = ann_hears(edit house, "bob", ["carry hazel", "pass", "pass"])
  expect marks(bell).size == 2 and bell.contains("""
      DRYING GREEN (a sniff gets through 3 layers)
        cotton sheet   10 lb
        peat sack       5 lb (was 3 lb)
        willow basket   9 lb (was 11 lb)
      IRONING ROOM
    """)
  expect not house.answer("bob", :look)[0].text.contains("(was")

  type_lines(edit house, "ann", ["unwrap willow"])
  searched = anns_list(edit house)
  expect marks(searched)
    == ["DRYING: peat sack       5 lb (was 3 lb)", "DRYING: willow basket   4 lb (was 11 lb)"]
  expect searched.contains("coat            5 lb\n")
  type_lines(edit house, "ann", ["wait"])
  type_lines(edit house, "bob", ["pack coat in willow"])
  expect anns_list(edit house) == searched

  next_bell = ann_hears(edit house, "bob", ["pass", "pass", "pass"])
  expect marks(next_bell) == ["IRONING: willow basket   9 lb (was 4 lb)"]
  expect next_bell.contains("peat sack       5 lb\n")
}

test "unwrapping can take a mark off a wrapper, and show one on what it held" {
  var house = house_at_known_deal()
  bell = ann_hears(edit house, "bob", ["pack linen in reed", "unpack apron", "pass", "pass"])
  expect marks(bell) == ["WASH: reed basket    11 lb (was 4 lb)"]
  expect ann_hears(edit house, "ann", ["unwrap reed"])
    .starts_with("The selkie unwraps the reed basket: linen sheet (7 lb).\n")
  expect marks(anns_list(edit house)) == ["WASH: linen sheet     7 lb (was 8 lb)"]
}

test "a bundle that weighs what it did has no mark, whatever happened to it" {
  var house = house_at_known_deal()
  bell = ann_hears(edit house, "bob", [
    "swap skin with kilt",
    "pack shawl in peat",
    "pack shawl in willow",
    "carry striped",
  ])
  expect bell.contains("Bell 1") and marks(bell) == []
}

test "marks outlast the game, but aren't in its replay or the next game" {
  var house = house_at_known_deal()
  type_lines(edit house, "bob", ["swap skin with kilt", "pass", "pass", "pass"])
  ending = ann_hears(edit house, "ann", ["unwrap linen"])
  expect ending.contains("The selkie wins!") and ending.contains("The skin's journey")
  expect marks(ending) == []
  expect marks(anns_list(edit house)) == ["WASH: linen sheet     2 lb (was 8 lb)"]
  opening = ann_hears(edit house, "ann", ["start"])
  expect opening.contains("WASH HOUSE") and marks(opening) == []
}

test "a piece that was wrapped up at the deal has no mark, at the bell or when she unwraps it" {
  var house = house_at_known_deal()
  bell = ann_hears(edit house, "bob", ["unpack meal", "unpack blanket", "unpack quilt", "pass"])
  type_lines(edit house, "ann", ["unwrap patched"])
  expect marks(bell)
    == ["DRYING: cotton sheet    2 lb (was 10 lb)", "IRONING: patched sheet   4 lb (was 9 lb)"]
  expect marks(anns_list(edit house))
    == ["DRYING: cotton sheet    2 lb (was 10 lb)", "IRONING: patched sheet   2 lb (was 9 lb)"]
}

test "a pack that could be read the wrong way round is refused, and spends no trick" {
  var house = house_at_known_deal()
  line = each(
    "pack the peat sack with the cotton sheet",
    "pack peat with shawl",
    "pack peat and cotton",
    "pack into the peat the cotton",
    "pack peat cotton in",
    "pack peat in into cotton",
  )
  expect answer_line(edit house, "bob", line) fails :usage("pack kilt in linen")
  expect house == house_at_known_deal()
}

test "each form of pack puts the first piece in the second" {
  var house = house_at_known_deal()
  line = each("pack the cotton sheet into the peat sack", "PACK cotton IN peat", "pack cotton peat")
  told = answer_line(edit house, "bob", line)
  expect told_to("bob", told).starts_with("bob packs the cotton sheet in the peat sack.\n")
  expect game_in(house).laundry.is_inside(:cotton, :peat)
}

test "a basket can be unwrapped by its whole name" {
  var house = house_at_known_deal()
  type_lines(edit house, "bob", ["pass", "pass", "pass", "pass"])
  expect ann_hears(edit house, "ann", ["unwrap the willow basket"])
    .starts_with("The selkie unwraps the willow basket: coat (5 lb), shawl (2 lb).\n")
}
