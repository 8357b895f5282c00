part of tricks

proof fn outweighs_among(laundry: Laundry, inner: Piece, outer: Piece, pieces: [Piece]) {
  require laundry.is_inside(inner, outer)
  claim pieces.sum(piece => if laundry.is_part_of(piece, outer) { piece.weight } else { 0 })
    >= pieces.sum(piece => if laundry.is_part_of(piece, inner) { piece.weight } else { 0 })
      + if pieces.has(outer) { outer.weight } else { 0 }

  if pieces.last() is some(last) {
    outweighs_among(laundry, inner, outer, pieces[..pieces.size - 1])
  }
}

// The skin weighs 5 lb, and each layer around it adds at least 2.
proof fn layers_add_weight(laundry: Laundry, depth: Int) {
  require 0 <= depth < laundry.layers(:skin)
  decreases laundry.layers(:skin) - depth
  claim laundry.weight(laundry.spot(:skin).wrappers[depth])
    >= 5 + 2 * (laundry.layers(:skin) - depth)

  wrappers = laundry.spot(:skin).wrappers
  prove wrappers[depth].is_wrapper() and wrappers[depth].weight >= 2
  prove Piece.all.has(wrappers[depth])
  if depth + 1 < wrappers.size {
    layers_add_weight(laundry, depth + 1)
    prove laundry.spot(wrappers[depth + 1]).wrappers[depth] == wrappers[depth]
    outweighs_among(laundry, wrappers[depth + 1], wrappers[depth], Piece.all)
  } else {
    prove laundry.weight(:skin) >= 5
    outweighs_among(laundry, :skin, wrappers[depth], Piece.all)
  }
}
