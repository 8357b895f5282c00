// Chooses a computer player's move, for whichever side is due.
import ./computer_selkie
import ./computer_spirit
import ./game { Game, Move }

pub fn choose(game: Game, seed: Int) -> Move {
  // The rules allow the move.
  claim if game.due() is some(player) { game.after(player, result) succeeds }
  claim terminates

  // The selkie goes by her knowledge and the seed alone.
  claim if game.phase is :searching { result == computer_selkie.choose(game.knowledge(), seed) }

  if game.phase is :hiding(_) {
    :trick(computer_spirit.choose(game, seed))
  } else {
    computer_selkie.choose(game.knowledge(), seed)
  }
}
