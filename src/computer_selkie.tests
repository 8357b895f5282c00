import ./deal { deal }
import ./game { Game }
import ./piece { Piece }
import ./samples { pass_until_bell, selkie_wins, try_random_move }
import ./tricks { Trick }

// Spirits with one simple habit, and how many of 1,000 deals she has to win against each. The first
// three are the owner's.
table Habit        | least_wins: Int {
  passes           | 800
  draws_any_trick  | 600
  buries_skin      | 400
  buries_and_stops | 500
  buries_decoy     | 500
  swaps_unseen     | 500
  carries_skin     | 500
}

// The tricks that name one of these pieces as a thing to move. Many would be refused.
fn tricks_moving(pieces: [Piece]) -> List<Trick> {
  var all = List<Trick>()
  for at, piece in pieces {
    all.extend([:unpack(piece), :carry(piece)])
    for other in Piece.all {
      all.push(:pack(piece, other))
      if not pieces[..at].has(other) { all.push(:swap(piece, other)) }
    }
  }

  all
}

const every_trick: List<Trick> = tricks_moving(Piece.all) + [Trick.pass]

fn draw_allowed(game: Game, seed: Int, take choices: List<Trick>) -> Trick {
  var rng = random.new(seed)
  while not choices.is_empty() {
    trick = choices.swap_remove(rng.below(choices.size))
    _ = game.laundry_after(trick) catch _ { continue }
    return trick
  }

  :pass
}

fn bury(game: Game, seed: Int, piece: Piece) -> Trick {
  var deepest = List<Trick>(), most = 0
  for trick in tricks_moving(game.laundry.spot(piece).wrappers + [piece]) {
    next = game.laundry_after(trick) catch _ { continue }
    if next.layers(piece) > most {
      most = next.layers(piece)
      deepest.clear()
    }

    if next.layers(piece) == most { deepest.push(trick) }
  }

  draw_allowed(game, seed, deepest)
}

fn Habit.trick(self, game: Game, seed: Int) -> Trick {
  wrappers = game.laundry.spot(:skin).wrappers
  match self {
    :passes => :pass
    :draws_any_trick => draw_allowed(game, seed, every_trick)
    :buries_skin => bury(game, seed, :skin)
    :buries_and_stops => if wrappers.size < 3 { bury(game, seed, :skin) } else { :pass }
    :buries_decoy => bury(game, seed, :kilt)
    :swaps_unseen => {
      doubles = Piece.all.filter(piece => piece.weight == 5)
      draw_allowed(game, seed, doubles.map(piece => Trick.swap(:skin, piece)))
    }
    :carries_skin => draw_allowed(game, seed, [:carry(wrappers[0])])
  }
}

test "the computer selkie wins enough of 1,000 deals against each simple habit" {
  set_time_limit(300s)
  habit = each(Habit.all)
  wins = selkie_wins(
    (game, seed) => choose(game.knowledge(), seed),
    (game, seed) => habit.trick(game, seed),
  )
  expect wins >= habit.least_wins
}

// Others' moves are mixed with hers, as when she stands in.
test "the rules allow each move that she proposes, however the game has gone" (seed: Int) {
  var rng = random.new(seed), game = Game("sula", ["bo"], deal(seed))
  while not game.is_over() {
    if game.phase is :searching and rng.chance(0.7) {
      move = propose(game.knowledge(), seed)
      expect choose(game.knowledge(), seed) == move
      game.play("sula", move)
    } else {
      try_random_move(edit rng, edit game)
    }
  }
}

// Her moves in a whole game against a spirit who passes.
fn searches(dealt: Int, seed: Int) -> List<Move> {
  var rng = random.new(seed), game = Game("sula", ["bo"], deal(dealt)), moves = List<Move>()
  while not game.is_over() {
    pass_until_bell(edit game)
    move = choose(game.knowledge(), rng.below(1000))
    game.play("sula", move)
    moves.push(move)
  }

  moves
}

test "no deal always goes the same way, even against a spirit who passes" {
  for dealt in 0..100 {
    first = searches(dealt, 0)
    expect List.filled_by(20, at => at + 1).any(seed => searches(dealt, seed) != first)
  }
}
