// Lays out the laundry for a new game.
import random { Rng }
import ./laundry { Laundry, Spot }
import ./piece { Piece, Room }

// Each room gets two bundles that could hold the skin, and a spare wrapper. The skin is dealt like
// any other piece of its weight, so the layout says nothing about which bundle has it.
pub fn deal(seed: Int) -> Laundry {
  var rng = random.new(seed)
  wrappers = shuffled(edit rng, piece => piece.is_wrapper())
  heavy = shuffled(edit rng, piece => piece.weight == Piece.skin.weight)
  light = shuffled(edit rng, piece => not piece.is_wrapper() and piece.weight < Piece.skin.weight)
  lay_out(wrappers, heavy, light)
}

fn lay_out(wrappers: [Piece], heavy: [Piece], light: [Piece]) -> Laundry {
  var laundry = Laundry()
  for at, room in Room.all {
    share = wrappers[4 * at..4 * at + 4]
    for wrapper in share { laundry.put(wrapper, Spot { room }) }
    tuck(edit laundry, heavy[2 * at], share[0])
    tuck(edit laundry, light[at], share[0])
    tuck(edit laundry, heavy[2 * at + 1], share[1])
    tuck(edit laundry, share[1], share[2])
  }

  laundry
}

fn shuffled(edit rng: Rng, is_wanted: fn(Piece) -> Bool) -> List<Piece> {
  var pieces = Piece.all.filter(is_wanted)
  rng.shuffle(edit pieces)
  pieces
}

fn tuck(edit laundry: Laundry, piece: Piece, wrapper: Piece) {
  if not wrapper.is_wrapper() or laundry.is_part_of(wrapper, piece) {
    panic("a deal packs from the inside out, and only into wrappers")
  }

  laundry.put(piece, laundry.spot_inside(wrapper))
}
