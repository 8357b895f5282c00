// Games whose layout is known, and ways to play them, for the tests of several modules.
import random { Rng }
import ./deal { deal }
import ./game { Game, Move }
import ./laundry { Laundry, Spot }
import ./name { Name }
import ./piece { Piece, Room }
import ./tricks { Trick }

const sample_layout: List<(Room, List<Piece>)> = [
  (:wash, [:willow, :linen, :skin]),
  (:wash, [:flour, :kilt]),
  (:wash, [:cotton]),
  (:wash, [:apron]),
  (:dry, [:reed, :flannel, :blanket]),
  (:dry, [:meal, :quilt]),
  (:dry, [:tartan, :shawl]),
  (:iron, [:hazel, :striped, :cloak]),
  (:iron, [:peat, :coat]),
  (:iron, [:patched, :jersey]),
]

// Each list of pieces goes from the outside in.
pub fn laundry_of(layout: [(Room, List<Piece>)]) -> Laundry {
  var laundry = Laundry()
  for (room, pieces) in layout {
    for depth, piece in pieces { laundry.put(piece, Spot { room, wrappers: pieces[..depth] }) }
  }

  laundry
}

// The selkie is called sula.
pub fn sample_game(spirits: [Name]) -> Game { Game("sula", spirits, laundry_of(sample_layout)) }

pub fn whose_turn(game: Game) -> Name {
  if game.phase is :searching { game.selkie } else { game.spirits[0] }
}

pub fn play_all(edit game: Game, moves: [Move]) {
  for move in moves { game.play(whose_turn(game), move) }
}

pub fn pass_until_bell(edit game: Game) {
  while game.phase is :hiding(_) { play_all(edit game, [:trick(:pass)]) }
}

// A move for whoever is due, which often has to do with the skin. It may be refused.
pub fn random_move(edit rng: Rng, game: Game) -> Move {
  skin = game.laundry.spot(:skin)
  nearby = Piece.all.filter(piece => game.laundry.room(piece) == skin.room)
  piece = nearby[rng.below(nearby.size)]
  other = Piece.all[rng.below(Piece.all.size)]
  layer = rng.choice(skin.wrappers) else :skin
  moves: List<Move> = if game.phase is :searching {
    [:sniff(skin.room), :sniff(game.laundry.room(other)), :unwrap(layer), :unwrap(other), :wait]
  } else {
    tricks: List<Trick> = [
      :pack(layer, piece),
      :pack(:skin, piece),
      :pack(other, piece),
      :swap(:skin, piece),
      :swap(layer, piece),
      :unpack(layer),
      :unpack(other),
      :carry(layer),
      :carry(other),
      :pass,
    ]
    tricks.map(trick => Move.trick(trick))
  }

  moves[rng.below(moves.size)]
}

pub fn try_random_move(edit rng: Rng, edit game: Game) {
  game.play(whose_turn(game), random_move(edit rng, game)) catch _ {}  // Many are refused.
}

// How many of 1,000 deals the selkie wins. Each side is given a seed for each move.
pub fn selkie_wins(selkie: fn(Game, Int) -> Move, spirit: fn(Game, Int) -> Trick) -> Int {
  var rng = random.new(1), wins = 0
  for _ in 0..1000 {
    var game = Game("sula", ["bo"], deal(rng.below(Int.max_value())))
    while not game.is_over() {
      seed = rng.below(Int.max_value())
      move: Move = if game.phase is :searching {
        selkie(game, seed)
      } else {
        :trick(spirit(game, seed))
      }

      game.play(whose_turn(game), move)
    }

    if game.phase is :over(:skin_found) { wins += 1 }
  }

  wins
}
