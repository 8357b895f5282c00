// Proves that the computer selkie never peeks. Nothing calls this code.
//
// Take two games in which a person in her seat is shown the same outer bundles and smells the same,
// wherever the skin is and whatever tricks are played. She knows the same in both at the deal and
// after each change, and so with the same seed she makes the same move. Speech changes no game.
//
// A new way to change a Game needs a proof here.
part of house

import ./laundry { Laundry }

spec fn knows_alike(a: Game, b: Game) -> Bool {
  games_look_alike(a, b) and a.events_for_selkie(0) == b.events_for_selkie(0)
}

pub proof fn computer_selkie_never_peeks(a: Game, b: Game, seed: Int) {
  require knows_alike(a, b) and a.phase is :searching
  claim if computer.choose(a, seed) returns move_a and computer.choose(b, seed) returns move_b {
    move_a == move_b
  }
}

pub proof fn deals_teach_alike(selkie: Name, spirits: [Name], a: Laundry, b: Laundry) {
  require 1 <= spirits.size <= 4 and not spirits.has(selkie)
  require tricks.can_be_lifted(a) and not a.is_bare(:skin)
  require tricks.can_be_lifted(b) and not b.is_bare(:skin)
  require a.outer_bundles() == b.outer_bundles()
  claim knows_alike(Game(selkie, spirits, a), Game(selkie, spirits, b))
}

pub proof fn tricks_teach_alike(a: Game, b: Game, player: Name, trick_a: Trick, trick_b: Trick) {
  require knows_alike(a, b)
  claim if a.after(player, :trick(trick_a)) returns next_a
      and b.after(player, :trick(trick_b)) returns next_b {
    if next_a.phase is :hiding(_) or next_a.seen == next_b.seen { knows_alike(next_a, next_b) }
  }

  tricks_sound_alike(a, b, player, trick_a, trick_b)
  events_add_up(a, player, :trick(trick_a))
  events_add_up(b, player, :trick(trick_b))
}

pub proof fn searches_teach_alike(a: Game, b: Game, player: Name, move: Move) {
  require knows_alike(a, b) and move is not :trick(_)
  require if move is :sniff(room) {
    a.laundry.smells_of_sea(room) == b.laundry.smells_of_sea(room)
  }

  claim if a.after(player, move) returns next_a and b.after(player, move) returns next_b {
    if move is not :unwrap(_) or next_a.laundry.outer_bundles() == next_b.laundry.outer_bundles() {
      knows_alike(next_a, next_b)
    }
  }

  searches_go_alike(a, b, player, move)
  events_add_up(a, player, move)
  events_add_up(b, player, move)  // In each game, she knows what she did and the new events.
}

// So a stand-in knows no more than the selkie who left.
pub fn leaving_teaches_nothing(edit house: House, player: Name) -> ProofOnly<Bool> fails nothing {
  proved require house.game is not none
  claim result

  known = game_in(house).knowledge()
  _ = house.leave(player)
  proof_only(if house.game is some(game) { game.knowledge() == known } else { true })
}
