part of laundry

proof fn weight_splits(laundry: Laundry, bundle: Piece, pieces: [Piece]) {
  claim pieces.sum(piece => if laundry.is_part_of(piece, bundle) { piece.weight } else { 0 })
    == pieces.count_of(bundle) * bundle.weight
      + pieces.filter(piece => laundry.is_inside(piece, bundle)).sum(piece => piece.weight)

  nothing_is_inside_itself(laundry, bundle)
  if pieces.size > 0 { weight_splits(laundry, bundle, pieces[..pieces.size - 1]) }
}

proof fn less_inside_weighs_less(less: Laundry, more: Laundry, bundle: Piece) {
  require every piece: Piece {
    not less.is_inside(piece, bundle) or more.is_inside(piece, bundle)
  }

  claim less.weight(bundle) <= more.weight(bundle)
}

// `after` has the piece where it ends up when the bundle is put at `to`.
spec fn follows(before: [Spot], after: [Spot], bundle: Piece, to: Spot, piece: Piece) -> Bool {
  if before.size != Piece.all.size or after.size != Piece.all.size { return false }
  was = before[Int(piece)]
  now = after[Int(piece)]
  depth = before[Int(bundle)].wrappers.size
  if piece != bundle and not was.wrappers.has(bundle) { return now == was }
  depth <= was.wrappers.size
    and now.room == to.room
    and now.wrappers == to.wrappers + was.wrappers[depth..]
}

proof fn stays_real(before: [Spot], after: [Spot], bundle: Piece, to: Spot, piece: Piece) {
  require before.size == Piece.all.size, after.size == Piece.all.size
  require every other: Piece { is_real(before, before[Int(other)]) }
  require is_real(before, to), not to.wrappers.has(bundle)
  require every other: Piece { follows(before, after, bundle, to, other) }
  claim is_real(after, after[Int(piece)])

  was = before[Int(piece)]
  now = after[Int(piece)]
  prove follows(before, after, bundle, to, piece) and is_real(before, was)
  prove every depth, wrapper in now.wrappers {
    wrapper.is_wrapper()
      and after[Int(wrapper)].room == now.room
      and after[Int(wrapper)].wrappers == now.wrappers[..depth]
  } by {
    prove follows(before, after, bundle, to, wrapper)
    if piece != bundle and not was.wrappers.has(bundle) {
      // The piece stayed, and so did its wrappers.
      prove wrapper != bundle and not before[Int(wrapper)].wrappers.has(bundle)
    } else if depth < to.wrappers.size {
      // This wrapper was already at `to`.
      prove wrapper == to.wrappers[depth]
    } else {
      // This wrapper came along with the bundle.
      prove wrapper == was.wrappers[depth - to.wrappers.size + before[Int(bundle)].wrappers.size]
    }
  }
}
