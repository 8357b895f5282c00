// A game whose layout is known, for the tests of several modules.
import ./game { Game, Move }
import ./laundry { Laundry, Spot }
import ./name { Name }
import ./piece { Piece, Room }

// Each list is a bundle, from the outside in.
const layout: List<(Room, List<Piece>)> = [
  (:wash, [:willow, :linen, :skin]),
  (:wash, [:flour, :kilt]),
  (:wash, [:cotton]),
  (:wash, [:apron]),
  (:dry, [:reed, :flannel, :blanket]),
  (:dry, [:meal, :quilt]),
  (:dry, [:tartan, :shawl]),
  (:iron, [:hazel, :striped, :cloak]),
  (:iron, [:peat, :coat]),
  (:iron, [:patched, :jersey]),
]

// The selkie is called sula.
pub fn sample_game(spirits: [Name]) -> Game {
  var laundry = Laundry()
  for (room, pieces) in layout {
    for depth, piece in pieces { laundry.put(piece, Spot { room, wrappers: pieces[..depth] }) }
  }

  Game("sula", spirits, laundry)
}

pub fn whose_turn(game: Game) -> Name {
  if game.phase is :searching { game.selkie } else { game.spirits[0] }
}

pub fn play_all(edit game: Game, moves: [Move]) {
  for move in moves { game.play(whose_turn(game), move) }
}

pub fn pass_until_bell(edit game: Game) {
  while game.phase is :hiding(_) { play_all(edit game, [:trick(:pass)]) }
}
