// Proves how a game moves along. The server runs none of this, but the house's proofs use some of
// its lemmas. The numbers are written out, so that a slip in one of the game's constants doesn't
// change the rule too.
import ./game { Entry, Game, Move }
import ./laundry { Laundry }
import ./name { Name }
import ./piece { Piece, Room }
import ./tricks { Trick }

part proofs/turns

pub proof fn game_begins_with_four_tricks(selkie: Name, spirits: [Name], laundry: Laundry) {
  require 1 <= spirits.size <= 4 and not spirits.has(selkie)
  require tricks.can_be_lifted(laundry) and not laundry.is_bare(:skin)
  claim if Game(selkie, spirits, laundry) returns game {
    game.selkie == selkie
      and game.spirits == spirits
      and game.laundry == laundry
      and game.seen == laundry.outer_bundles()
      and game.phase == :hiding(4)
      and game.bells == 0
      and game.breaths == 0
      and game.history == [Entry { event: :dealt(game.seen), skin: laundry.spot(:skin) }]
  }
}

// So a game is never stuck.
pub proof fn whoever_is_due_can_move(game: Game) {
  claim if game.phase is :hiding(_) { game.after(game.spirits[0], :trick(:pass)) succeeds }
  claim if game.phase is :searching { game.after(game.selkie, :wait) succeeds }
}

// The spirit goes to the back of the line, and the fourth trick rings the bell.
pub proof fn trick_passes_the_turn(game: Game, player: Name, trick: Trick) {
  claim if game.after(player, :trick(trick)) returns next {
    next.selkie == game.selkie and next.spirits == game.spirits[1..] + [player]
  }

  claim if game.after(player, :trick(trick)) returns next and game.phase is :hiding(tricks_left) {
    if tricks_left == 1 {
      next.phase is :searching
        and next.bells == game.bells + 1
        and next.breaths == min(game.breaths + 3, 8)
        and has_moved_on(tricks.played(game.laundry, trick), next.laundry)
    } else {
      next.phase == :hiding(tricks_left - 1)
        and next.bells == game.bells
        and next.breaths == game.breaths
        and next.laundry == tricks.played(game.laundry, trick)
    }
  }
}

spec fn has_moved_on(before: Laundry, now: Laundry) -> Bool {
  every piece: Piece {
    now.spot(piece).wrappers == before.spot(piece).wrappers
      and (before.room(piece), now.room(piece)) is (:wash, :dry) | (:dry, :iron) | (:iron, :wash)
  }
}

// A carry counts for each piece that's in the bundle at that moment, until the bell rings.
pub proof fn carry_counts_until_the_bell(game: Game, player: Name, move: Move, piece: Piece) {
  spec is_carried = move is :trick(:carry(bundle)) and game.laundry.is_part_of(piece, bundle)
  claim if game.after(player, move) returns next {
    next.carried.has(piece)
      == (next.bells == game.bells and (game.carried.has(piece) or is_carried))
  }
}

// An outer bundle can be carried unless some piece in it has been, and the refusal names one.
pub proof fn no_piece_is_carried_twice(game: Game, bundle: Piece) {
  require game.phase is :hiding(_) and game.laundry.is_bare(bundle)
  claim if game.carried.any(piece => game.laundry.is_part_of(piece, bundle)) {
    game.after(game.spirits[0], :trick(:carry(bundle))) fails :already_carried(piece)
      and game.carried.has(piece)
      and game.laundry.is_part_of(piece, bundle)
  } else {
    game.after(game.spirits[0], :trick(:carry(bundle))) succeeds
  }

  tricks.outer_bundle_can_be_carried(game.laundry, bundle)
}

// A player makes a move, or with none, leaves. The stand-in takes the seat if it's needed.
pub data Action { player: Name, move: Move?, stand_in: Name }

// An action that isn't allowed leaves the game as it was.
fn Action.applied_to(self, game: Game) -> Game {
  var next = copy game
  if @move is some(move) {
    next = game.after(@player, move) catch _ { game }
  } else if game.can_hand_over(@player, @stand_in) {
    next.hand_over(@player, @stand_in)
  } else if not game.needs_stand_in(@player) {
    next.withdraw(@player)
  }

  next
}

// Whatever anyone tries after the deal or a search, the next search finds every piece in a
// different room.
pub fn laundry_keeps_moving(start: Game, actions: [Action]) -> Game {
  proved require start.phase is :hiding(4) | :searching
  claim if result.bells > start.bells {
    every piece: Piece { result.laundry.room(piece) != start.laundry.room(piece) }
  }

  var game = start
  for action in actions {
    invariant game.bells == start.bells

    // A piece is at most one room on, so the bell can't bring it full circle.
    invariant every piece: Piece { is_ahead_if_carried(start.laundry, game, piece) }

    next = action.applied_to(game)
    prove every piece: Piece { keeps_moving(start.laundry, game, next, piece) } by {
      if action.move is some(move) {
        piece_keeps_moving(start.laundry, game, action.player, move, piece)
      }
    }

    game = next
    if game.bells > start.bells { return game }
  }

  game
}

// Whatever anyone tries after the deal or a search, her list is marked against the laundry as it
// lay at that moment, from the next bell until the one after. This returns the game within that
// time, or before it.
pub fn marks_are_true(start: Game, actions: [Action]) -> Game {
  proved require start.phase is :hiding(4)
  claim if result.bells > start.bells {
    every bundle in result.seen {
      was = start.laundry.weight(bundle.outside)
      if start.laundry.is_bare(bundle.outside) and was != bundle.weight {
        bundle.former_weight(result.seen_earlier) == was
      } else {
        bundle.former_weight(result.seen_earlier) is none
      }
    }
  }

  var game = start
  for action in actions {
    invariant if game.bells == start.bells {
      game.phase is :hiding(_) and game.seen == start.seen
    } else {
      game.bells == start.bells + 1 and game.seen_earlier == start.seen
    }

    next = action.applied_to(game)
    if next.bells > start.bells + 1 { break }
    game = next
  }

  game
}

// Whatever is marked, the same moves are allowed, and they cost and do the same.
pub proof fn marks_change_no_move(a: Game, b: Game, player: Name, move: Move) {
  require is_same_but_for_marks(a, b)
  claim if a.after(player, move) fails why { b.after(player, move) fails why }
  claim if a.after(player, move) returns next_a and b.after(player, move) returns next_b {
    is_same_but_for_marks(next_a, next_b)
  }
}

spec fn is_same_but_for_marks(a: Game, b: Game) -> Bool {
  a.selkie == b.selkie
    and a.spirits == b.spirits
    and a.laundry == b.laundry
    and a.seen == b.seen
    and a.history == b.history
    and a.phase == b.phase
    and a.bells == b.bells
    and a.breaths == b.breaths
    and a.carried == b.carried
}

// She pays for each move, and searches until she wins, waits or has no breath left.
pub proof fn search_spends_breath(game: Game, player: Name, move: Move) {
  require move is not :trick(_)
  claim if game.after(player, move) returns next {
    next.selkie == game.selkie
      and next.spirits == game.spirits
      and next.bells == game.bells
      and next.breaths == game.breaths - cost(move)
      and (move is :unwrap(_) or next.laundry == game.laundry)
  }

  claim if game.after(player, move) returns next and not next.laundry.is_bare(:skin) {
    if move is not :wait and next.breaths > 0 {
      next.phase is :searching
    } else if game.bells == 4 {
      next.phase is :over(:tide_turned)
    } else {
      next.phase is :hiding(4)
    }
  }
}

spec fn cost(move: Move) -> Int {
  match move {
    :sniff(_) => 1
    :unwrap(_) => 2
    :wait | :trick(_) => 0
  }
}

// One layer comes off what the wrapper held, and nothing else is disturbed.
pub proof fn unwrapping_moves_nothing_else(game: Game, player: Name, wrapper: Piece, piece: Piece) {
  spec was = game.laundry.spot(piece)
  claim if game.after(player, :unwrap(wrapper)) returns next {
    now = next.laundry.spot(piece)
    now.room == was.room
      and if was.wrappers.first() == wrapper {
        now.wrappers == was.wrappers[1..]
      } else {
        now.wrappers == was.wrappers
      }
  }
}

// The replay is told from the history, which has each move and bell, and where it left the skin.
pub proof fn history_follows_the_skin(game: Game, player: Name, move: Move) {
  claim if game.after(player, move) returns next {
    added = next.history[game.history.size..]
    now = next.laundry.spot(:skin)
    if move is :trick(trick) {
      tricked = Entry {
        event: :tricked(player, trick),
        skin: tricks.played(game.laundry, trick).spot(:skin),
      }

      if next.bells == game.bells {
        added == [tricked]
      } else {
        rang = Entry { event: :bell_rang(next.bells, next.seen), skin: now }
        added == [tricked, rang]
      }
    } else {
      added.size == 1 and added[0].skin == now and (added[0].event is :waited) == (move is :wait)
    }
  }
}

// Whatever is played, a game is over within 52 moves.
pub proof fn game_ends(game: Game, player: Name, move: Move) {
  claim 0 <= most_moves_left(game) <= 52
  claim if game.after(player, move) returns next { most_moves_left(next) < most_moves_left(game) }
}

// Each bell allows four tricks, and a search of at most nine moves.
pub spec fn most_moves_left(game: Game) -> Int {
  match game.phase {
    :hiding(tricks_left) => tricks_left + 9 + 13 * (3 - game.bells)
    :searching => game.breaths + 1 + 13 * (4 - game.bells)
    :over(_) => 0
  }
}

// Given the breath, she can always take the outermost layer off her skin.
pub proof fn skin_can_be_unwrapped(game: Game, outermost: Piece) {
  require game.phase is :searching and game.breaths >= 2
  require game.laundry.spot(:skin).wrappers.first() == outermost
  claim game.after(game.selkie, :unwrap(outermost)) succeeds
  claim if game.after(game.selkie, :unwrap(outermost)) returns next {
    next.laundry.layers(:skin) == game.laundry.layers(:skin) - 1
  }

  prove outermost.is_wrapper() and game.laundry.is_bare(outermost)
  prove game.laundry.is_inside(:skin, outermost)
  prove game.laundry.weight(outermost) > outermost.weight

  laundry.weight_tells_if_empty(game.laundry, outermost)
}

// However the spirits have buried the skin, a selkie with full lungs who knows where it is can dig
// it out in one turn.
pub fn can_dig_out_skin(start: Game) -> Bool {
  proved require start.phase is :searching and start.breaths == 8
  claim succeeds and result
  claim terminates

  proof tricks.skin_is_never_deep(start.laundry)
  var game = start
  while game.laundry.spot(:skin).wrappers.first() is some(outermost) {
    invariant game.phase is :searching or game.laundry.is_bare(:skin)
    invariant game.breaths >= 2 * game.laundry.layers(:skin)
    decreases game.laundry.layers(:skin)

    proof skin_can_be_unwrapped(game, outermost)
    proof search_spends_breath(game, game.selkie, :unwrap(outermost))
    game = game.after(game.selkie, :unwrap(outermost))
  }

  game.phase is :over(:skin_found)
}
