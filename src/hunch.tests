import random
import ./deal { deal }
import ./game { Game }
import ./samples { pass_until_bell, play_all, sample_game, try_random_move }

fn likeliest(game: Game) -> (Piece, Int)? {
  held = guesses(game.events_for_selkie(0))
  held.max_by(guess => guess.odds).map(guess => (guess.bundle.outside, guess.layers))
}

test "she never rules out where the skin really is, and suspects only what she sees" (seed: Int) {
  var rng = random.new(seed), game = Game("sula", ["bo"], deal(seed))
  while not game.is_over() {
    if game.phase is :searching {
      held = guesses(game.events_for_selkie(0))
      wrappers = game.laundry.spot(:skin).wrappers
      expect held.any(
        guess => guess.bundle.outside == wrappers[0] and guess.layers == wrappers.size
      )
      expect held.all(guess => game.seen.has(guess.bundle) and guess.odds > 0.0)
      expect (held.sum(guess => guess.odds) - 1.0).abs() < 1e-9
    }

    try_random_move(edit rng, edit game)
  }
}

test "she remembers a sniff and an unwrapping at the next bell" {
  var game = sample_game(["bo"])
  pass_until_bell(edit game)
  play_all(edit game, [:sniff(:dry), :unwrap(:flour)])
  expect guesses(game.events_for_selkie(0)).all(guess => guess.bundle.outside == :willow)
  pass_until_bell(edit game)
  expect likeliest(game) == (:willow, 2)
}

test "she follows a bundle that's wrapped up and carried off" {
  var game = sample_game(["bo"])
  pass_until_bell(edit game)
  play_all(edit game, [:sniff(:dry), :unwrap(:flour)])
  play_all(edit game, [:trick(:pack(:willow, :cotton)), :trick(:carry(:cotton))])
  pass_until_bell(edit game)
  expect likeliest(game)?.0 == :cotton
}
