// Chooses a computer player's move, for whichever side is due.
import ./computer_selkie
import ./computer_spirit
import ./game { Game, Move }

pub fn choose(game: Game, seed: Int) -> Move {
  if game.phase is :hiding(_) {
    :trick(computer_spirit.choose(game, seed))
  } else {
    computer_selkie.choose(game.knowledge(), seed)
  }
}
