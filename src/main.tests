// These tests run the real main on a simulated network and clock.
import random { Rng }
import tasks
import server/scenarios { checkpoint, close, wait, write_bytes, write_bytes_until }
import ./command
import ./house { House, Message }
import ./name { Name }
import ./piece { Piece, Room }
import ./refusal { Refusal }
import ./scenes/helpers {
  Stage, arrive, bring_bo_to, expect_first_trick_is_unplayed, gather, kinds_of_line, receive, send,
  start_game, too_long,
}

const settings: List<Text> = ["--listen", "127.0.0.1:8090"]

pub data FixedSeed { seed: Size }

pub FixedSeed is Random {
  fn below(self, n: Int) -> Int { @seed % max(n, 1) }
  forward bytes
}

pub fn with_server(scene: fn()) { scenarios.run(main, settings: settings, scene) }

// Each seed gives another deal, and other moves by the computer players.
pub fn with_seeded_server(seed: u32, scene: fn()) {
  scenarios.run(() => with Random = FixedSeed { seed } { main() }, settings: settings, scene)
}

test "a flood of lines is slowed down, and none is lost" with scenarios {
  with_server(() => {
    gather("croft", ["ann", "bo"])
    _ = write_bytes("ann", "{"\n".repeat(100)}say done\n", 1s)
    expect receive("bo") == ""
    wait(5s)
    expect receive("bo") == "ann says: done\n"
  })
}

test "the first 50 lines are read at once, and then 10 a second" with scenarios {
  with_server(() => {
    arrive("ann")
    since = checkpoint()
    count = each(1, 50, 51, 80)
    _ = write_bytes_until(
      "ann",
      "who\n".repeat(count),
      10s,
      reply => reply.bytes().utf8_lossy().count("\n") == count,
    )

    // This counts whole tenths of a second, as the simulated network adds part of one. The client
    // waits one more after the last reply.
    expect (checkpoint().at - since.at) / 100 == max(count - 50, 0) + 1
  })
}

test "ten blank lines that wait get ten back, while another player talks" with scenarios {
  with_server(() => {
    start_game()
    wait(10s)
    (heard, _) = tasks.all(
      () => write_bytes_until("ann", "\n".repeat(60), 3s, _ => false).bytes().utf8_lossy(),
      () => {
        for _ in 0..6 {
          _ = write_bytes_until("bob", "say hi\n".repeat(5), 30ms, _ => true)
        }
      },
    )
    expect heard.count("bob says: hi\n") == 30
    expect heard.replace("bob says: hi\n", "") == "\n".repeat(10)
  })
}

table WaitingLine | line: Text      | answer: Text {
  empty           | ""              | "\n"
  spaces          | " ".repeat(512) | "\n"
  too_many_spaces | " ".repeat(513) | too_long
  request         | "who"           | "House croft: the selkie is ann. Spirits: bob.\n"
  slip            | "join"          | "! Put it like this: join NAME\n"
}

test "each line that waits gets one answer, whenever others speak" (
  lines: [WaitingLine; 12],
  pauses: [u8; 12],
  is_crlf: Bool,
) with scenarios {
  ending = if is_crlf { "\r\n" } else { "\n" }
  input = ending.repeat(50) + lines.map(each => each.line + ending).join("")
  with_server(() => {
    gather("croft", ["ann", "bob"])
    (heard, _) = tasks.all(
      () => write_bytes_until("ann", input, 10s, _ => false).bytes().utf8_lossy(),
      () => for pause in pauses {
        _ = tasks.sleep(Duration.from_ms(pause))
        _ = send("bob", "say hi")
      },
    )
    expect heard.count("bob says: hi\n") == pauses.size
    expect heard.replace("bob says: hi\n", "") == lines.map(each => each.answer).join("")
  })
}

// These fill the longest line that can be typed. After the longest name, no two fit on one line.
const sprawling_words: List<Text> = List.filled_by(21, i => "x".repeat(if i < 5 { 24 } else { 23 }))

// After the lag, Sula sends the input and reads, while four others each say all that they can at
// once. Returns how many of their 200 speeches she hears whole, with nothing between the lines.
fn heard_in_uproar(input: Str, lag: Duration = 0s) -> Int {
  talkers = List.filled_by(4, i => "{i}".repeat(20))
  gather("croft", ["sula", talkers[0], talkers[1], talkers[2], talkers[3]])
  (heard, _) = tasks.all(
    () => {
      _ = tasks.sleep(lag)
      write_bytes_until("sula", input, 3s, _ => false).bytes().utf8_lossy()
    },
    () => tasks.map(talkers, talker => {
      _ = tasks.sleep(520ms)
      write_bytes(talker, "say {sprawling_words.join(" ")}\n".repeat(50), 1s)
    }),
  )
  speeches = talkers.map(talker => sprawling_words.map(word => "{talker} says: {word}\n").join(""))
  speeches.sum(speech => heard.count(speech))
}

test "a player whose reading lags a little isn't cut off by the others' talk" with scenarios {
  with_server(() => { expect heard_in_uproar("", lag: 1s) == 200 })
}

test "a player whose own lines are waiting isn't cut off by the others' talk" with scenarios {
  with_server(() => { expect heard_in_uproar("who\n".repeat(80)) == 200 })
}

test "a player who keeps reading hears all that's said, whatever she is sending" with scenarios {
  line = each(kinds_of_line.filter(kind => kind != "leave"))
  input = each(line, "{line}\n", "{line}\n".repeat(80))
  with_server(() => { expect heard_in_uproar(input) == 200 })
}

test "tries at a name that's taken are slowed down too" with scenarios {
  with_server(() => {
    arrive("ann")
    since = checkpoint()
    reply = write_bytes_until("other", "ann\n".repeat(68) + "bo\nquit\n", 10s, _ => false)
    expect reply.bytes().utf8_lossy().count("taken") == 68
    expect reply.bytes().ends_with("Fair winds.\n")
    expect (checkpoint().at - since.at) / 100 == 20
  })
}

test "lines are read at the same pace, whatever they are and whenever they come" with scenarios {
  stage = each(Stage.all)
  line = if stage is :unnamed { "sula" } else { each(kinds_of_line) }
  with_server(() => {
    bring_bo_to(stage)
    since = checkpoint()

    // The last line is too long, so the connection ends once the 80 before it have been read.
    _ = write_bytes_until("bo", "{line}\n".repeat(80) + "x".repeat(16_400), 10s, _ => false)
    expect (checkpoint().at - since.at) / 100 == 30
  })
}

test "too long a say is refused, and the spirit plays on" with scenarios {
  with_server(() => {
    start_game()
    expect send("bob", "say {"привет ".repeat(40)}") == too_long
    expect_first_trick_is_unplayed()
  })
}

test "a line may have 512 bytes, not counting its ending" with scenarios {
  ending = each("", "\r")
  with_server(() => {
    start_game()
    speech = "bob says: {"x".repeat(62)}\n".repeat(8) + "bob says: {"x".repeat(12)}\n"
    expect send("bob", "say {"x".repeat(508)}{ending}") == speech
    expect receive("ann") == speech
    expect send("bob", "say {"x".repeat(509)}{ending}") == too_long
    expect send("bob", "{" ".repeat(600)}quit{ending}") == too_long
    expect_first_trick_is_unplayed()
  })
}

test "a player hears others partway through a line of 16,384 bytes, and is dropped for one more"
    with scenarios {
  ending = each("", "\r")
  with_server(() => {
    start_game()
    expect write_bytes("bob", "x".repeat(16_384) + ending, 1s).bytes() == ""
    _ = send("ann", "say hello")
    expect receive("bob") == "ann says: hello\n"
    expect send("bob", "\nwho") == "{too_long}House croft: the selkie is ann. Spirits: bob.\n"

    reply = write_bytes("bob", "{"x".repeat(16_385)}{ending}\n", 1s)
    expect reply.bytes() == "That line is too long.\n" and reply.is_closed()
    expect receive("ann").contains("*ailsa stands in for bob.")
  })
}

type LongSize = Int where 513 <= it <= 16_384
type Filler = u8 where it != '\n'

test "any long line, however it arrives, is refused once and does nothing else" (
  size: LongSize,
  filler: Filler,
  seed: u32,
) with scenarios {
  var rng = random.new(seed)
  stage = [Stage.named, :seated, :playing][rng.below(3)]
  kinds = kinds_of_line + ["quit", "GET / HTTP/1.1"]
  words = " {kinds[rng.below(kinds.size)].first_bytes(size - 2)} "
  padding = List.filled(size - words.size, if rng.chance(0.5) { u8(' ') } else { u8(filler) })
  line = if rng.chance(0.5) { concat([words, padding]) } else { concat([padding, words]) }
  input = concat([line, if rng.chance(0.5) or line.ends_with("\r") { "\r\n" } else { "\n" }])
  pause_at = rng.below(input.size)
  with_server(() => {
    bring_bo_to(stage)
    as_it_was = send("bo", "who\nlook")
    expect write_bytes("bo", input[..pause_at], 1s).bytes() == ""
    expect write_bytes("bo", input[pause_at..], 1s).bytes() == too_long
    expect send("bo", "who\nlook") == as_it_was
    expect receive("sula") == ""
  })
}

test "a long line counts as one for the pace, and gets one answer even if it waits" with scenarios {
  line = each("x", " ").repeat(1100)
  with_server(() => {
    bring_bo_to(:playing)
    since = checkpoint()
    reply = write_bytes_until("bo", "{line}\n".repeat(59) + "quit\n", 10s, _ => false)
    expect reply.bytes() == too_long.repeat(59) + "Fair winds.\n"
    expect (checkpoint().at - since.at) / 100 == 10
  })
}

const villagers: List<Name> = ["sula", "bo", "cy", "di", "eve", "spy"]

// What the server has to send when there's one house: what that House says, to whom it says, and
// a refusal to nobody but the player who is refused.
type Mirror { house: House = House("croft"), seated: Set<Name> = Set() }

fn Mirror.answer(edit self, player: Name, line: Str) -> List<Message> {
  match command.parse(line) {
    :join(_) => {
      if @seated.has(player) { fail Refusal.already_in_house }
      messages = @house.join(player)
      @seated.add(player)
      messages
    }
    _ if not @seated.has(player) => fail Refusal.not_in_house
    :leave => @drop(player) + [Message { to: player, text: "You leave the house." }]
    :in_house(request) => {
      messages = @house.answer(player, request)
      messages + @house.play_computers()
    }
    :nothing | :help | :quit => panic("random_line has no such line")
  }
}

fn Mirror.drop(edit self, player: Name) -> List<Message> {
  if not @seated.swap_remove(player) { return [] }
  var messages = @house.leave(player)
  messages += @house.play_computers()
  if @seated.is_empty() { @house = House("croft") }
  messages
}

fn random_line(edit rng: Rng) -> Text {
  piece = Piece.all[rng.below(Piece.all.size)].name
  wrapper = Piece.all[rng.below(12)].name
  room = Room.all[rng.below(3)].name
  lines: List<Text> = [
    "pass",
    "pack {piece} in {wrapper}",
    "unpack {piece}",
    "unpack skin",
    "swap skin with {piece}",
    "carry {wrapper}",
    "wait",
    "sniff {room}",
    "unwrap {wrapper}",
    "look",
    "replay",
    "who",
    "say hi",
    "whisper psst",
    "start",
    "selkie",
    "summon spirit",
    "summon selkie",
    "dismiss ailsa",
    "join croft",
    "qiut",
  ]
  lines[rng.below(lines.size)]
}

// What a House says to the selkie is proved to keep the secret. This shows that she gets no more.
test "each connection gets just what its house has for it, and its own refusals" (seed: u32)
    with scenarios {
  with_seeded_server(seed, () => with Random = FixedSeed { seed } { play_beside_mirror(seed) })
}

fn play_beside_mirror(seed: u32) {
  var rng = random.new(seed), mirror = Mirror {}, due = villagers[0]
  for player in villagers { arrive(player) }
  opening = villagers[..2 + rng.below(4)]
  for step in 0..200 {
    player: Name = copy if step < opening.size {
      opening[step]
    } else if rng.chance(0.7) {
      due
    } else {
      villagers[rng.below(villagers.size)]
    }

    line = if step < opening.size {
      "join croft"
    } else if rng.chance(0.03) {
      "leave"
    } else {
      random_line(edit rng)
    }

    var messages = List<Message>(), reply = ""
    if line == "leave" and rng.chance(0.5) {
      messages = mirror.drop(player)
      close(player)
      wait(1s)
      arrive(player)
    } else {
      messages = mirror.answer(player, line) catch refusal {
        [Message { to: player, text: "! {refusal.explanation()}" }]
      }

      reply = send(player, line)
    }

    for to in villagers {
      expected =
        messages.filter(message => message.to == to).map(message => "{message.text}\n").join("")
      expect (if to == player { reply } else { receive(to) }) == expected
      if expected.contains("> Your") { due = to }
    }
  }
}
