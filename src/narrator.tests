import random
import ./samples { pass_until_bell, play_all, sample_game, try_random_move }

test "the selkie sees outer bundles and their weights" {
  expect look(sample_game(["bo"]), "sula") == """
      WASH HOUSE (a sniff gets through 1 layer)
        cotton sheet    2 lb
        flour sack      8 lb
        willow basket  11 lb
        apron           1 lb
      DRYING GREEN (a sniff gets through 3 layers)
        tartan sheet    4 lb
        meal sack       8 lb
        reed basket    11 lb
      IRONING ROOM (a sniff gets through 2 layers)
        patched sheet   5 lb
        peat sack       8 lb
        hazel basket   11 lb
    It's bo's turn. 4 tricks before bell 1, and the selkie has 0 breaths saved.
    """
}

test "spirits see inside, and see each other's tricks" {
  var game = sample_game(["bo", "cy"])
  game.play("bo", :trick(:pack(:apron, :willow)))
  told = news(game, "cy", 1)
  expect told.starts_with("bo packs the apron in the willow basket.\n")
  expect told.contains("willow basket  12 lb [linen sheet 7 [SEALSKIN 5], apron 1]\n")
  expect told.contains("> Your turn") and not news(game, "bo", 1).contains("> Your turn")
}

test "unwrapping shows the next layer only" {
  var game = sample_game(["bo"])
  pass_until_bell(edit game)
  game.play("sula", :unwrap(:willow))
  expect news(game, "sula", game.history.size - 1) == """
    The selkie unwraps the willow basket: linen sheet (7 lb).
    > Your turn, with 1 breath: sniff ROOM (1), unwrap A (2), or wait.
    """
}

test "unwrapping shows all that the wrapper held" {
  var game = sample_game(["bo"])
  play_all(edit game, [:trick(:pack(:apron, :flour)), :trick(:pack(:cotton, :flour))])
  pass_until_bell(edit game)
  game.play("sula", :unwrap(:flour))
  expect news(game, each("sula", "bo"), game.history.size - 1).starts_with(
    "The selkie unwraps the flour sack: cotton sheet (2 lb), kilt (5 lb), apron (1 lb).\n"
  )
}

test "players hear why a search ended, and when the tide is near" {
  var game = sample_game(["bo"])
  for bell in 1..=4 {
    pass_until_bell(edit game)
    expect news(game, "sula", game.history.size - 1).contains("about to turn") == (bell == 4)
    for sniff in 1..=3 {
      game.play("sula", :sniff(:wash))
      told = news(game, "sula", game.history.size - 1)
      expect told.contains("Out of breath") == (sniff == 3 and bell < 4)
    }
  }
}

// All that the selkie is told during these tricks, if she looks after each one.
fn heard_during(tricks: [Trick]) -> Text {
  var game = sample_game(["bo", "cy"]), heard = ""
  for trick in tricks {
    since = game.history.size
    play_all(edit game, [:trick(trick)])
    heard.add(news(game, "sula", since) + look(game, "sula"))
  }

  heard
}

test "tricks that leave the outsides as they were sound just like passing" {
  busy = heard_during([
    :unpack(:linen),
    :swap(:skin, :kilt),
    :swap(:blanket, :quilt),
    :pack(:linen, :willow),
  ])
  expect busy == heard_during([:pass, :pass, :pass, :pass])
}

test "before the bell, any trick sounds like a pass" (trick: Trick) {
  heard = heard_during([trick]) catch _ { return }  // She isn't told of a trick that's refused.
  expect heard == heard_during([:pass])
}

test describe {
  :sniffed(:wash, true)          => "The selkie sniffs the wash house: salt and kelp. THE SEA!"
  :sniffed(:dry, true)           => "The selkie sniffs the drying green: salt and kelp. THE SEA!"
  :sniffed(:iron, true)          => "The selkie sniffs the ironing room: salt and kelp. THE SEA!"
  :sniffed(:wash, false)         => "The selkie sniffs the wash house: only soap and lye."
  :sniffed(:dry, false)          => "The selkie sniffs the drying green: only grass and gorse."
  :sniffed(:iron, false)         => "The selkie sniffs the ironing room: only starch and steam."
  :tricked("bo", :unpack(:kilt)) => "bo takes out the kilt."
}

test "a spirit sees to any depth, and how well the next room smells" {
  var laundry = Laundry()
  for (piece, wrapper) in [
    (Piece.skin, Piece.linen),
    (:linen, :cotton),
    (:cotton, :tartan),
    (:tartan, :flour),
  ] {
    laundry.put(piece, laundry.spot_inside(wrapper))
  }

  lines = spirit_view(laundry, _ => true).lines().map(line => "{line}")
  expect lines.has(
    "    flour sack     14 lb [tartan sheet 11 [cotton sheet 9 [linen sheet 7 [SEALSKIN 5]]]]"
  )
  expect lines[0] == "  WASH HOUSE (next the drying green, where a sniff gets through 3 layers)"
  expect lines.last_items(4).join("\n") == """
      DRYING GREEN (next the ironing room, where a sniff gets through 2 layers)
        nothing
      IRONING ROOM (next the wash house, where a sniff gets through 1 layer)
        nothing
    """
}

// Reads each piece that a view shows, with the room that it's listed under and its weight now.
fn read_view(text: Str) -> List<(Piece, Room, Int)> {
  var shown = List<(Piece, Room, Int)>(), room = Room.wash, piece = Piece.skin
  for line in text.lines() {
    if Room.all.first_where(each => line.contains(each.title.upper_ascii())) is some(heading) {
      room = heading
      continue
    }

    for word in line.cut_text(" (was ").0
        .replace("SEALSKIN", "skin")
        .words()
        .map(each => each.trim_chars(ascii_set("[],"))) {
      if Piece.from_name(word) is some(named) { piece = named }
      if word.to_int() is some(weight) { shown.push((piece, room, weight)) }
    }
  }

  shown.sorted_by(entry => Int(entry.0))
}

test "all through a game, each side's view has what it should, at its true weight" (seed: Int) {
  var rng = random.new(seed), game = sample_game(["bo"])
  while not game.is_over() {
    laundry = copy game.laundry
    everything = Piece.all.map(piece => (piece, laundry.room(piece), laundry.weight(piece)))
    expect read_view(view(game, "bo")) == everything
    if game.phase is :searching {
      expect read_view(view(game, "sula")) == everything.filter(entry => laundry.is_bare(entry.0))
    }

    try_random_move(edit rng, edit game)
  }
}

test "a spirit's view marks just the bundles whose carry would be refused" (seed: Int) {
  var rng = random.new(seed), game = sample_game(["bo"])
  while not game.is_over() {
    shown = view(game, "bo")
    marked = shown.lines().filter(line => line.ends_with(" (can't be carried)"))
    var refused = List<Piece?>()
    for bundle in game.laundry.outer_bundles().sorted_by(each => Int(each.room)) {
      var trial = copy game
      trial.play("bo", :trick(:carry(bundle.outside))) catch refusal {
        if refusal is :already_carried(_) { refused.push(bundle.outside) }
      }
    }

    expect marked.map(line => Piece.from_name(line.trim().cut(' ').0)) == refused
    expect not view(game, "sula").contains("carried")
    try_random_move(edit rng, edit game)
  }
}

// The marked lines that the selkie should see, worked out from the whole laundry at two moments.
fn marked_lines(then: Laundry, now: Laundry) -> List<Text> {
  var lines = List<Text>()
  for piece in Piece.all.sorted_by(each => Int(now.room(each))) {
    if now.is_bare(piece) and then.is_bare(piece) and now.weight(piece) != then.weight(piece) {
      weight = "{now.weight(piece)}".pad_start(2)
      lines.push("    {piece.title.pad_end(14)} {weight} lb (was {then.weight(piece)} lb)")
    }
  }

  lines
}

test "all through a game, the selkie's marks compare her list with her previous search" (
  seed: Int,
) {
  var rng = random.new(seed), game = sample_game(["bo"])
  var before_tricks = copy game.laundry, expected = List<Text>()
  while not game.is_over() {
    was_searching = game.phase is :searching
    try_random_move(edit rng, edit game)
    is_searching = game.phase is :searching
    if was_searching or is_searching { expected = marked_lines(before_tricks, game.laundry) }
    if was_searching and not is_searching { before_tricks = game.laundry }

    marked = look(game, "sula").lines().filter(line => line.contains("(was"))
    expect marked.join("\n") == expected.join("\n")
    expect not look(game, "bo").contains("(was")
  }
}

// In both games she sees the same outer bundles throughout. Only what the linen sheet held differs.
test "no mark tells the selkie the weight of a piece that was wrapped up" {
  var heard = List<Text>()
  for wrapper in [Piece.linen, :willow] {
    var game = sample_game(["bo"])
    game.play("bo", :trick(:pack(:apron, wrapper)))
    pass_until_bell(edit game)
    play_all(edit game, [:wait, :trick(:unpack(:apron)), :trick(:unpack(:linen))])
    pass_until_bell(edit game)
    heard.push(news(game, "sula", 0))
  }

  expect heard[0] == heard[1]
  expect heard[0].contains("linen sheet     7 lb\n")
  expect heard[0].contains("willow basket   4 lb (was 12 lb)\n")
}

test "the bundles in the selkie's events are just those that she was shown" (seed: Int) {
  var rng = random.new(seed), game = sample_game(["bo"]), since = 0
  while not game.is_over() {
    for event in game.events_for_selkie(since) {
      if event is :dealt(seen) | :bell_rang(_, seen) {
        expect news(game, "sula", since).contains(selkie_view(seen, game.seen_earlier))
      }
    }

    since = game.history.size
    try_random_move(edit rng, edit game)
  }
}
