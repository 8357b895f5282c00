import ./game { Move }
import ./samples { pass_until_bell, play_all, sample_game }

test "a replay follows the skin through a game" {
  var game = sample_game(["bo", "cy"])
  play_all(edit game, [
    :trick(:swap(:skin, :kilt)),
    :trick(:pack(:flour, :cotton)),
    :trick(:carry(:cotton)),
    :trick(:pack(:apron, :willow)),
    :sniff(:dry),
    :sniff(:iron),
    :wait,
  ])
  pass_until_bell(edit game)
  play_all(edit game, [:sniff(:wash), :unwrap(:cotton), :wait])
  pass_until_bell(edit game)
  play_all(edit game, [:unwrap(:flour)])

  expect journey(game) == """
    --- The skin's journey ---
    Washing day begins, and the sealskin is somewhere in the laundry.
      ~ wash house: willow basket > linen sheet > SEALSKIN
    bo swaps the SEALSKIN with the kilt.
      ~ wash house: flour sack > SEALSKIN
    cy packs the flour sack in the cotton sheet.
      ~ wash house: cotton sheet > flour sack > SEALSKIN
    bo carries the cotton sheet on to the next room.
      ~ drying green: cotton sheet > flour sack > SEALSKIN
    cy packs the apron in the willow basket.
    Bell 1 of 4 rings, and every bundle moves on a room.
      ~ ironing room: cotton sheet > flour sack > SEALSKIN
    The selkie sniffs the drying green: only grass and gorse.
    The selkie sniffs the ironing room: salt and kelp. THE SEA!
    Bell 2 of 4 rings, and every bundle moves on a room.
      ~ wash house: cotton sheet > flour sack > SEALSKIN
    The selkie sniffs the wash house: only soap and lye.
      ~ So close! It was there, under 2 layers.
    The selkie unwraps the cotton sheet: flour sack (8 lb).
      ~ wash house: flour sack > SEALSKIN
    Bell 3 of 4 rings, and every bundle moves on a room.
      ~ drying green: flour sack > SEALSKIN
    The selkie unwraps the flour sack: SEALSKIN (5 lb).
      ~ drying green: SEALSKIN
    --- Type start to play again, or selkie to take her part. ---
    """
}

test "a replay has each place that the skin was seen in, in order" (moves: List<Move>) {
  var game = sample_game(["bo"])
  var places: List<Text> = [whereabouts(game.laundry.spot(:skin))]
  for move in moves {
    if move is not :trick(_) { pass_until_bell(edit game) }
    play_all(edit game, [move]) catch _ {}  // Many random moves are refused.
    places.push(whereabouts(game.laundry.spot(:skin)))
  }

  game.withdraw("sula")
  places.dedup()
  var told = journey(game).lines().filter(line => line.ends_with("SEALSKIN")).map(line => "{line}")
  for place in places {
    told = told.split_off((told.find(place) else panic("a place is missing")) + 1)
  }

  expect told.is_empty()
}
