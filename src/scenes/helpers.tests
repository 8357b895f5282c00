// What the scenes share: lines, the steps that clients take, and ways to read a view.
import server/scenarios { write_bytes }
import /src/piece { Piece, Room }

pub const greeting = "~~~ The Selkie's Washing Day ~~~\nWhat is your name?\n"
pub const rustle = "Something rustles in the laundry.\n"
pub const too_long = "! That line is too long. The most is 512 bytes.\n"

// Each kind of command but quit, and lines that aren't commands.
pub const kinds_of_line: List<Text> = [
  "", "  \r", "\t", "qiut", "help", "join croft", "leave", "who", "selkie", "start", "look",
  "replay", "pass", "wait", "say hi", "whisper psst", "summon", "dismiss ailsa",
] + ["x".repeat(513), " ".repeat(513)]

// Sends a line on the named connection, which stays open, and returns all that has arrived.
pub fn send(connection: Str, line: Str) -> Text {
  write_bytes(connection, "{line}\n", 1s).bytes().utf8_lossy()
}

pub fn receive(connection: Str) -> Text { write_bytes(connection, "", 1s).bytes().utf8_lossy() }

pub fn arrive(player: Str) {
  expect send(player, player).starts_with("{greeting}Welcome, {player}.")
}

// Seats the players in a house, with the first as its selkie, and reads all that they're sent.
pub fn gather(house: Str, players: [Str]) {
  for player in players {
    arrive(player)
    expect send(player, "join {house}").starts_with("{player} comes in.")
  }

  for player in players { _ = receive(player) }
}

// Ann is the selkie, and bob the only spirit.
pub fn start_game() {
  gather("croft", ["ann", "bob"])
  _ = send("ann", "start")
  _ = receive("bob")
}

// Bob passes, and that's all that ann has heard since the deal.
pub fn expect_first_trick_is_unplayed() {
  clock = "3 tricks before bell 1, and the selkie has 0 breaths saved.\n"
  expect send("bob", "pass").contains("{clock}> Your turn")
  expect receive("ann") == "{rustle}It's bob's turn. {clock}"
}

pub type Stage = unnamed | named | seated | playing

// Takes the client bo this far, beside sula in her house.
pub fn bring_bo_to(stage: Stage) {
  gather("croft", ["sula"])
  match stage {
    :unnamed => {}
    :named => arrive("bo")
    :seated | :playing => gather("croft", ["bo"])
  }

  if stage is :playing { _ = send("sula", "start") }
  for player in ["sula", "bo"] { _ = receive(player) }
}

// The part of a view that's under this room's heading.
pub fn room_in(view: Str, room: Room) -> Text {
  rest = view.cut_text(room.title.upper_ascii()).1 else panic("a view has every room")
  rest.cut_text(room.next().title.upper_ascii()).0
}

// Reads the wrappers around the skin, outermost first, from a spirit's view of a fresh deal.
pub fn wrappers_of_skin(view: Str) -> List<Text> {
  line = view.lines().first_where(each => each.contains("SEALSKIN")) else panic("no skin in view")
  words = line.words().map(word => word.trim_prefix("["))
  words
    .filter_map(word => Piece.from_name(word))
    .filter(piece => piece.is_wrapper())
    .map(piece => "{piece.name}")
}
