import random
import ./game { Move }
import ./samples { pass_until_bell, play_all, random_move, sample_game, whose_turn }
import ./tricks

test "a replay follows the skin through a game" {
  var game = sample_game(["bo", "cy"])
  play_all(edit game, [
    :trick(:swap(:skin, :kilt)),
    :trick(:pack(:flour, :cotton)),
    :trick(:carry(:cotton)),
    :trick(:pack(:apron, :willow)),
    :sniff(:dry),
    :sniff(:iron),
    :wait,
  ])
  pass_until_bell(edit game)
  play_all(edit game, [:sniff(:wash), :unwrap(:cotton), :wait])
  pass_until_bell(edit game)
  play_all(edit game, [:unwrap(:flour)])

  expect journey(game) == """
    --- The skin's journey ---
    Washing day begins, and the sealskin is somewhere in the laundry.
      ~ wash house: willow basket > linen sheet > SEALSKIN
    bo swaps the SEALSKIN with the kilt.
      ~ wash house: flour sack > SEALSKIN
    cy packs the flour sack in the cotton sheet.
      ~ wash house: cotton sheet > flour sack > SEALSKIN
    bo carries the cotton sheet on to the next room.
      ~ drying green: cotton sheet > flour sack > SEALSKIN
    cy packs the apron in the willow basket.
    Bell 1 of 4 rings, and every bundle moves on a room.
      ~ ironing room: cotton sheet > flour sack > SEALSKIN
    The selkie sniffs the drying green: only grass and gorse.
    The selkie sniffs the ironing room: salt and kelp. THE SEA!
    Bell 2 of 4 rings, and every bundle moves on a room.
      ~ wash house: cotton sheet > flour sack > SEALSKIN
    The selkie sniffs the wash house: only soap and lye.
      ~ So close! It was there, under 2 layers.
    The selkie unwraps the cotton sheet: flour sack (8 lb).
      ~ wash house: flour sack > SEALSKIN
    Bell 3 of 4 rings, and every bundle moves on a room.
      ~ drying green: flour sack > SEALSKIN
    The selkie unwraps the flour sack: SEALSKIN (5 lb).
      ~ drying green: SEALSKIN
    --- Type start to play again, or selkie to take her part. ---
    """
}

test "a replay has each place that the skin was seen in, in order" (moves: List<Move>) {
  var game = sample_game(["bo"])
  var places: List<Text> = [whereabouts(game.laundry.spot(:skin))]
  for move in moves + List.filled(4, Move.wait) {
    if move is not :trick(_) { pass_until_bell(edit game) }
    play_all(edit game, [move]) catch _ {}  // Many random moves are refused.
    places.push(whereabouts(game.laundry.spot(:skin)))
  }

  places.dedup()
  var told = journey(game).lines().filter(line => line.ends_with("SEALSKIN")).map(line => "{line}")
  for place in places {
    told = told.split_off((told.find(place) else panic("a place is missing")) + 1)
  }

  expect told.is_empty()
}

// Notes the skin's place as a replay would, if it has changed.
fn note_place(edit lines: List<Text>, was: Spot?, now: Spot) {
  if was == now { return }
  var line = "  ~ {now.room.title}: "
  for wrapper in now.wrappers { line.add("{wrapper.title} > ") }
  lines.push(line + "SEALSKIN")
}

// The story is written down by watching the laundry, and never from the game's own history.
test "a replay tells exactly what happened in a whole game" (seed: Int) {
  var rng = random.new(seed), game = sample_game(["bo", "cy", "di"])
  var story: List<Text> = [narrator.describe(:dealt(game.seen))]
  note_place(edit story, none, game.laundry.spot(:skin))
  while not game.is_over() {
    before = copy game
    was = before.laundry.spot(:skin)
    move = random_move(edit rng, game)
    game.play(whose_turn(before), move) catch _ { continue }
    match move {
      :trick(trick) => {
        if trick is not :pass {
          story.push(narrator.describe(:tricked(whose_turn(before), trick)))
        }

        hidden = copy tricks.played(before.laundry, trick).spot(:skin)
        note_place(edit story, was, hidden)
        if game.bells > before.bells {
          story.push(narrator.describe(:bell_rang(game.bells, game.seen)))
        }

        note_place(edit story, hidden, game.laundry.spot(:skin))
      }
      :sniff(room) => {
        is_too_deep = was.wrappers.size > [1, 3, 2][Int(room)]
        story.push(narrator.describe(:sniffed(room, was.room == room and not is_too_deep)))
        if was.room == room and is_too_deep {
          story.push("  ~ So close! It was there, under {was.wrappers.size} layers.")
        }
      }
      :unwrap(wrapper) => {
        found =
          game.laundry.outer_bundles().filter(bundle => not before.laundry.is_bare(bundle.outside))
        story.push(narrator.describe(:unwrapped(wrapper, found)))
        note_place(edit story, was, game.laundry.spot(:skin))
      }
      :wait => {}
    }
  }

  told = journey(game)
  lines = told.lines()
  expect lines[1..lines.size - 1].join("\n") == story.join("\n")
}
