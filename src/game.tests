import random
import ./samples { pass_until_bell, play_all, sample_game, try_random_move, whose_turn }

test "the spirits share four tricks a bell, and their order carries over" {
  var game = sample_game(["a", "b", "c"]), turns = List<Text>()
  for _ in 0..10 {
    turns.push(whose_turn(game))
    play_all(edit game, [if game.phase is :searching { :wait } else { :trick(:pass) }])
  }

  expect turns.join(" ") == "a b c a sula b c a b sula"
}

test "a selkie who only waits saves eight breaths, and loses to the tide" {
  var game = sample_game(["a"]), at_bells = List<(Int, Room)>()
  while not game.is_over() {
    pass_until_bell(edit game)
    at_bells.push((game.breaths, game.laundry.room(:skin)))
    game.play("sula", :wait)
  }

  expect at_bells == [(3, :dry), (6, :iron), (8, :wash), (8, :dry)]
  expect game.phase == :over(:tide_turned)
  expect game.play("sula", :sniff(:dry)) fails :no_game
}

test "she wins with her last breath at the last bell" {
  var game = sample_game(["a"])
  for _ in 0..2 {
    pass_until_bell(edit game)
    play_all(edit game, Room.all.map(room => Move.sniff(room)))
  }

  pass_until_bell(edit game)
  play_all(edit game, [:sniff(:wash), :sniff(:dry), :wait])
  pass_until_bell(edit game)
  play_all(edit game, [:unwrap(:willow), :unwrap(:linen)])
  expect game.bells == 4 and game.breaths == 0 and game.phase == :over(:skin_found)
}

test "moves out of turn, and pointless ones, are refused" {
  var game = sample_game(["a", "b"])
  expect game.play("b", :trick(:pass)) fails :not_your_turn("a")
  expect game.play("sula", :unwrap(:willow)) fails :not_your_turn("a")
  expect game.play("sula", :trick(:unpack(:skin))) fails :only_for_spirits
  expect game.play("a", :wait) fails :only_for_selkie

  pass_until_bell(edit game)
  expect game.play("a", :trick(:pass)) fails :not_your_turn("sula")
  expect game.play("sula", :unwrap(:linen)) fails :not_in_sight(:linen)
  expect game.play("sula", :unwrap(:apron)) fails :not_a_wrapper(:apron)
  expect game.play("sula", :unwrap(:cotton)) fails :empty(:cotton)
  game.play("sula", :unwrap(:willow))
  expect game.play("sula", :unwrap(:linen)) fails :out_of_breath
}

test "a wrapper that's out of sight is refused alike, full or empty" {
  var game = sample_game(["a"])
  play_all(edit game, [:trick(:pack(:cotton, :flour))])
  pass_until_bell(edit game)
  for wrapper in [Piece.cotton, :linen, :flannel] {
    expect game.play("sula", :unwrap(wrapper)) fails :not_in_sight(wrapper)
  }
}

test "a stand-in is needed only when a whole side would be gone" {
  var game = sample_game(["a", "b"])
  expect not game.needs_stand_in("a")
  game.withdraw("a")
  expect whose_turn(game) == "b" and game.phase == :hiding(4)
  expect game.needs_stand_in(each("b", "sula"))
}

test "a bundle can't be carried round to where the selkie last saw it" {
  var game = sample_game(["a"])
  game.play("a", :trick(:carry(:willow)))
  expect game.play("a", :trick(:carry(:willow))) fails :already_carried(:willow)
  pass_until_bell(edit game)
  expect game.laundry.room(:skin) == :iron
}

test "each search finds every piece in a different room from the one before" (seed: Int) {
  var rng = random.new(seed), game = sample_game(["a", "b"])
  var last_searched = copy game.laundry
  while not game.is_over() {
    bells = game.bells
    try_random_move(edit rng, edit game)
    if game.bells == bells { continue }
    for piece in Piece.all { expect game.laundry.room(piece) != last_searched.room(piece) }
    last_searched = game.laundry
  }
}

test "a carry counts for the pieces, wherever they are put afterward" {
  var game = sample_game(["a"])
  play_all(edit game, [:trick(:carry(:willow)), :trick(:swap(:skin, :quilt))])
  expect game.play("a", :trick(:carry(:meal))) fails :already_carried(:skin)
  expect game.play("a", :trick(:carry(:willow))) fails :already_carried(:willow)
  play_all(edit game, [:trick(:swap(:skin, :quilt)), :trick(:carry(:meal))])
  expect game.phase == :searching
  expect game.seen.has(Bundle { outside: :willow, room: :iron, weight: 11 })
  expect game.seen.has(Bundle { outside: :meal, room: :wash, weight: 8 })
}

test "a carried wrapper can be taken out or wrapped up, and still can't be carried" {
  var game = sample_game(["a"])
  play_all(edit game, [:trick(:carry(:willow)), :trick(:unpack(:linen))])
  expect game.play("a", :trick(:carry(:linen))) fails :already_carried(:linen)
  game.play("a", :trick(:pack(:willow, :tartan)))
  expect game.play("a", :trick(:carry(:tartan))) fails :already_carried(:willow)
}

test "one spirit's carry counts against the others" {
  var game = sample_game(["bob", "finn"])
  game.play("bob", :trick(:carry(:willow)))
  expect game.play("finn", :trick(:carry(:willow))) fails :already_carried(:willow)
  expect whose_turn(game) == "finn"
}
