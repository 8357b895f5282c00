part of turns

// The piece is one room on from where it was searched if it has been carried, and else still there.
spec fn is_ahead_if_carried(searched: Laundry, game: Game, piece: Piece) -> Bool {
  was = searched.room(piece)
  game.laundry.room(piece) == if game.carried.has(piece) { was.next() } else { was }
}

spec fn keeps_moving(searched: Laundry, game: Game, next: Game, piece: Piece) -> Bool {
  if next.bells > game.bells {
    next.laundry.room(piece) != searched.room(piece)
  } else {
    is_ahead_if_carried(searched, next, piece)
  }
}

proof fn piece_keeps_moving(searched: Laundry, game: Game, player: Name, move: Move, piece: Piece) {
  require is_ahead_if_carried(searched, game, piece)
  claim if game.after(player, move) returns next { keeps_moving(searched, game, next, piece) }

  carry_counts_until_the_bell(game, player, move, piece)
  if move is :trick(trick) {
    trick_passes_the_turn(game, player, trick)
  } else {
    search_spends_breath(game, player, move)
  }

  if move is :unwrap(wrapper) { unwrapping_moves_nothing_else(game, player, wrapper, piece) }
  prove if game.after(player, move) succeeds and move is :trick(:carry(bundle)) {
    not (game.carried.has(piece) and game.laundry.is_part_of(piece, bundle))
  }

  prove if game.after(player, move) returns next and next.bells > game.bells {
    move is :trick(trick)
      and next.laundry.room(piece) == tricks.played(game.laundry, trick).room(piece).next()
  }
}
