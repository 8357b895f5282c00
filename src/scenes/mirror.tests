// Compares all that the server sends in random games with a house that's played beside it.
import random { Rng }
import server/scenarios { close, wait }
import /src/command
import /src/house { House, Message, answer_then_play, leave_then_play }
import /src/main { FixedSeed, with_seeded_server }
import /src/name { Name }
import /src/piece { Piece, Room }
import /src/refusal { Refusal }
import ./helpers { arrive, receive, send }

const villagers: List<Name> = ["sula", "bo", "cy", "di", "eve", "spy"]

// What the server has to send when there's one house: what that House says, to whom it says, and
// a refusal to nobody but the player who is refused.
type Mirror { house: House = House("croft"), seated: Set<Name> = Set() }

fn Mirror.answer(edit self, player: Name, line: Str) -> List<Message> {
  match command.parse(line) {
    :join(_) => {
      if @seated.has(player) { fail Refusal.already_in_house }
      messages = @house.join(player)
      @seated.add(player)
      messages
    }
    _ if not @seated.has(player) => fail Refusal.not_in_house
    :leave => @drop(player) + [Message { to: player, text: "You leave the house." }]
    :in_house(request) => answer_then_play(edit @house, player, request)
    :nothing | :help | :quit => panic("random_line has no such line")
  }
}

fn Mirror.drop(edit self, player: Name) -> List<Message> {
  if not @seated.swap_remove(player) { return [] }
  messages = leave_then_play(edit @house, player)
  if @seated.is_empty() { @house = House("croft") }
  messages
}

fn random_line(edit rng: Rng) -> Text {
  piece = Piece.all[rng.below(Piece.all.size)].name
  wrapper = Piece.all[rng.below(12)].name
  room = Room.all[rng.below(3)].name
  lines: List<Text> = [
    "pass",
    "pack {piece} in {wrapper}",
    "unpack {piece}",
    "unpack skin",
    "swap skin with {piece}",
    "carry {wrapper}",
    "wait",
    "sniff {room}",
    "unwrap {wrapper}",
    "look",
    "replay",
    "who",
    "say hi",
    "whisper psst",
    "start",
    "selkie",
    "summon spirit",
    "summon selkie",
    "dismiss ailsa",
    "join croft",
    "qiut",
  ]
  lines[rng.below(lines.size)]
}

fn play_beside_mirror(seed: u32) {
  var rng = random.new(seed), mirror = Mirror {}, due = villagers[0]
  for player in villagers { arrive(player) }
  opening = villagers[..2 + rng.below(4)]
  for step in 0..200 {
    player: Name = copy if step < opening.size {
      opening[step]
    } else if rng.chance(0.7) {
      due
    } else {
      villagers[rng.below(villagers.size)]
    }

    line = if step < opening.size {
      "join croft"
    } else if rng.chance(0.03) {
      "leave"
    } else {
      random_line(edit rng)
    }

    var messages = List<Message>(), reply = ""
    if line == "leave" and rng.chance(0.5) {
      messages = mirror.drop(player)
      close(player)
      wait(1s)
      arrive(player)
    } else {
      messages = mirror.answer(player, line) catch refusal {
        [Message { to: player, text: "! {refusal.explanation()}" }]
      }

      reply = send(player, line)
    }

    for to in villagers {
      expected =
        messages.filter(message => message.to == to).map(message => "{message.text}\n").join("")
      expect (if to == player { reply } else { receive(to) }) == expected
      if expected.contains("> Your") { due = to }
    }
  }
}

// What a House says to the selkie is proved to keep the secret. This shows that she gets no more.
test "each connection gets just what its house has for it, and its own refusals" (seed: u32)
    with scenarios {
  with_seeded_server(seed, () => with Random = FixedSeed { seed } { play_beside_mirror(seed) })
}
