// Puts a game into words, for each side.
import ./game { Ending, Event, Game, last_bell, sniff_cost, unwrap_cost }
import ./laundry { Bundle, Laundry }
import ./name { Name }
import ./piece { Piece, Room }
import ./tricks { Trick }

// The laundry as this player knows it, and whose turn it is.
pub fn look(game: Game, player: Name) -> Text { "{view(game, player)}\n{status(game, player)}" }

// What to tell a player of the history from entry `since` on.
pub fn news(game: Game, player: Name, since: Size) -> Text {
  is_selkie = player == game.selkie
  events = if is_selkie { game.events_for_selkie(since) } else { game.events(since) }
  var lines = events.map(event => if is_selkie { overheard(event) } else { describe(event) })
  if events.any(event => event is :bell_rang(bell, _) and bell == last_bell) {
    lines.push("The seals are calling. The tide is about to turn!")
  }

  if game.phase is :hiding(_) and events.any(event => event is :sniffed(_, _) | :unwrapped(_, _)) {
    lines.push("Out of breath, she goes down to watch the tide.")
  }

  turn_begins = if is_selkie {
    events.any(event => event is :dealt(_) | :bell_rang(_, _))
  } else {
    game.phase is :hiding(_) and player == game.spirits[0]
  }

  lines.push(if turn_begins { look(game, player) } else { status(game, player) })
  lines.join("\n")
}

// To the selkie every trick sounds the same, even a pass.
fn overheard(event: Event) -> Text {
  claim if event is :tricked(_, _) { result == "Something rustles in the laundry." }

  match event {
    :tricked(_, _) => "Something rustles in the laundry."
    :dealt(_) | :bell_rang(_, _) | :sniffed(_, _) | :unwrapped(_, _) | :waited => describe(event)
  }
}

pub fn describe(event: Event) -> Text {
  match event {
    :dealt(_) => "Washing day begins, and the sealskin is somewhere in the laundry."
    :tricked(spirit, trick) => "{spirit} {describe_trick(trick)}."
    :bell_rang(bell, _) => "Bell {bell} of {last_bell} rings, and every bundle moves on a room."
    :sniffed(room, true) => "The selkie sniffs the {room.title}: salt and kelp. THE SEA!"
    :sniffed(room, false) => "The selkie sniffs the {room.title}: only {plain_smell(room)}."
    :unwrapped(wrapper, found) => {
      finds = found.map(bundle => "{label(bundle.outside)} ({bundle.weight} lb)").join(", ")
      "The selkie unwraps the {wrapper.title}: {finds}."
    }
    :waited => "The selkie saves her breath, and goes down to watch the tide."
  }
}

fn describe_trick(trick: Trick) -> Text {
  match trick {
    :pack(piece, wrapper) => "packs the {label(piece)} in the {wrapper.title}"
    :unpack(piece) => "takes out the {label(piece)}"
    :swap(first, second) => "swaps the {label(first)} with the {label(second)}"
    :carry(bundle) => "carries the {bundle.title} on to the next room"
    :pass => "rustles about, and touches nothing"
  }
}

table plain_smell(room: Room) -> Str {
  :wash => "soap and lye"
  :dry  => "grass and gorse"
  :iron => "starch and steam"
}

fn label(piece: Piece) -> Text {
  if piece is :skin { "SEALSKIN" } else { piece.title }
}

fn view(game: Game, player: Name) -> Text {
  claim if player == game.selkie { result == selkie_view(game.seen, game.seen_earlier) }

  if player == game.selkie {
    selkie_view(game.seen, game.seen_earlier)
  } else {
    spirit_view(game.laundry, bundle => game.carried_piece_in(bundle) is none)
  }
}

// This is given only the outsides of bundles, so it has no secret to let slip. That's why a piece
// that was wrapped up at the time of the earlier list has no mark: she never saw its weight.
fn selkie_view(bundles: [Bundle], earlier: [Bundle]) -> Text {
  list_rooms(bundles, room => sniff_note(room), bundle => weight_mark(bundle, earlier))
}

fn weight_mark(bundle: Bundle, earlier: [Bundle]) -> Text {
  if bundle.former_weight(earlier) is some(weight) { " (was {weight} lb)" } else { "" }
}

// The laundry moves on before the selkie's turn, so it's the next room that matters to a spirit.
fn spirit_view(laundry: Laundry, can_carry: fn(Piece) -> Bool) -> Text {
  list_rooms(
    laundry.outer_bundles(),
    room => "next the {room.next().title}, where {sniff_note(room.next())}",
    bundle => insides(laundry, bundle.outside)
      + if can_carry(bundle.outside) { "" } else { " (can't be carried)" },
  )
}

fn sniff_note(room: Room) -> Text {
  "a sniff gets through {room.sniff_depth.with_noun("layer", "layers")}"
}

fn insides(laundry: Laundry, wrapper: Piece) -> Text {
  contents = laundry.contents(wrapper)
  if contents.is_empty() { return "" }

  // allow(may-not-terminate): each call goes a layer deeper, and nothing is inside itself.
  parts = contents.map(piece => "{label(piece)} {laundry.weight(piece)}{insides(laundry, piece)}")
  " [{parts.join(", ")}]"
}

fn list_rooms(bundles: [Bundle], note: fn(Room) -> Text, detail: fn(Bundle) -> Text) -> Text {
  var lines = List<Text>()
  for room in Room.all {
    lines.push("  {room.title.upper_ascii()} ({note(room)})")
    here = bundles.filter(bundle => bundle.room == room)
    if here.is_empty() { lines.push("    nothing") }
    for bundle in here {
      weight = "{bundle.weight}".pad_start(2)
      lines.push("    {bundle.outside.title.pad_end(14)} {weight} lb{detail(bundle)}")
    }
  }

  lines.join("\n")
}

fn status(game: Game, player: Name) -> Text {
  breaths = game.breaths.with_noun("breath", "breaths")
  match game.phase {
    :hiding(tricks_left) => {
      tricks = tricks_left.with_noun("trick", "tricks")
      clock = "{tricks} before bell {game.bells + 1}, and the selkie has {breaths} saved."
      if player != game.spirits[0] { return "It's {game.spirits[0]}'s turn. {clock}" }
      "{clock}\n> Your turn: pack A in B, unpack A, swap A with B, carry A, or pass."
    }
    :searching => {
      if player != game.selkie { return "It's {game.selkie}'s turn, with {breaths}." }
      turn = if game.bells == last_bell { "last turn" } else { "turn" }
      "> Your {turn}, with {breaths}: sniff ROOM ({sniff_cost}), unwrap A ({unwrap_cost}), or wait."
    }
    :over(ending) => describe_ending(ending)
  }
}

table describe_ending(ending: Ending) -> Str {
  :skin_found  => "*** She pulls on her skin and slips into the waves. The selkie wins! ***"
  :tide_turned => "*** The tide turns, and the seals go out without her. The spirits win! ***"
}
