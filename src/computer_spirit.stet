// How the computer plays a spirit. It buries the skin, and builds decoys that look just as deep.
import random { Rng }
import ./game { Game }
import ./laundry { Laundry }
import ./piece { Piece }
import ./tricks { Trick }

// There are about 150 tricks to think of. Trying a sample of them varies the play, and keeps it
// quick, which matters because every house waits while a computer player thinks.
const tricks_tried = 60

// The most that chance adds to a trick's score.
const whim = 1.5

pub fn choose(game: Game, seed: Int) -> Trick {
  proved require game.phase is :hiding(_)

  // The rules allow the trick.
  claim game.laundry_after(result) succeeds
  claim terminates

  var rng = random.new(seed)
  var best = Trick.pass, best_score = safety(game.laundry) + whim * rng.float()
  for trick in rng.sample(ideas(game.laundry), tricks_tried) {
    next = game.laundry_after(trick) catch _ { continue }
    score = safety(next) + whim * rng.float()
    if score > best_score {
      best = trick
      best_score = score
    }
  }

  best
}

// Every trick that might be allowed, but for a pass.
fn ideas(laundry: Laundry) -> List<Trick> {
  var all = List<Trick>()
  for piece in Piece.all {
    all.push(if laundry.is_bare(piece) { :carry(piece) } else { :unpack(piece) })
    for other in Piece.all {
      if other == piece or laundry.room(other) != laundry.room(piece) { continue }
      if other.is_wrapper() { all.push(:pack(piece, other)) }
      if Int(piece) < Int(other) { all.push(:swap(piece, other)) }
    }
  }

  all
}

// How hard the skin would be to find after the next bell. The numbers were chosen by trial, so that
// the skin is often not in the heaviest bundle, nor in any other that a habit would pick.
fn safety(laundry: Laundry) -> F64 {
  room = laundry.room(:skin)
  layers = laundry.layers(:skin)
  var score = 3.0 * F64(layers)
  if layers > room.next().sniff_depth { score += 1.5 }

  // A layer around anything else of the skin's weight may cost her two breaths too.
  for piece in Piece.all {
    if piece is not :skin and piece.weight == Piece.skin.weight {
      score += F64(laundry.layers(piece))
    }
  }

  for decoy in laundry.outer_bundles() {
    if laundry.is_inside(:skin, decoy.outside) { continue }
    score += 0.6 * F64(decoy.most_layers())

    // No sniff can tell this one from the skin's bundle.
    if decoy.room == room and decoy.most_layers() >= 3 { score += 1.5 }
  }

  score
}
