part of house

// When anyone but the first member leaves, the first stays first and the others stay behind her.
proof fn keeps_seats(members: [Name], leaver: Name) {
  spec left = members.filter(member => member != leaver)
  claim if members.size > 0 and members[0] != leaver {
    left.size > 0
      and left[0] == members[0]
      and every seat in 1..left.size { left[seat] != leaver and members[1..].has(left[seat]) }
  }
}

// When a spirit leaves a game, those who remain are its selkie and then its other spirits.
proof fn others_keep_their_seats(house: House, leaver: Name) {
  spec left = house.members.filter(member => member != leaver)
  claim if house.game is some(game) and not game.is_over() and leaver != game.selkie {
    spirits = game.spirits.filter(spirit => spirit != leaver)
    left.size > 0
      and left[0] == game.selkie
      and every seat in 1..left.size { spirits.has(left[seat]) }
      and every spirit in spirits { left.has(spirit) }
  }

  keeps_seats(house.members, leaver)
}

proof fn refusals_are_alike(a: Game, b: Game, move: Move) {
  require games_look_alike(a, b)
  claim if a.after(a.selkie, move) fails why { b.after(b.selkie, move) fails why }
}

proof fn tricks_sound_alike(a: Game, b: Game, player: Name, trick_a: Trick, trick_b: Trick) {
  require games_look_alike(a, b)
  claim if a.after(player, :trick(trick_a)) returns next_a
      and b.after(player, :trick(trick_b)) returns next_b {
    if next_a.phase is :hiding(_)
        or next_a.laundry.outer_bundles() == next_b.laundry.outer_bundles() {
      games_look_alike(next_a, next_b)
        and next_a.events_for_selkie(a.history.size) == next_b.events_for_selkie(a.history.size)
    }
  }
}

proof fn searches_go_alike(a: Game, b: Game, player: Name, move: Move) {
  require games_look_alike(a, b) and move is not :trick(_)
  require if move is :sniff(room) {
    a.laundry.smells_of_sea(room) == b.laundry.smells_of_sea(room)
  }

  claim if a.after(player, move) returns next_a and b.after(player, move) returns next_b {
    if move is not :unwrap(_) or next_a.laundry.outer_bundles() == next_b.laundry.outer_bundles() {
      games_look_alike(next_a, next_b)
        and next_a.events_for_selkie(a.history.size) == next_b.events_for_selkie(a.history.size)
    }
  }
}

proof fn news_is_alike(a: Game, b: Game, since: Size) {
  require games_look_alike(a, b) and since <= a.history.size
  require a.events_for_selkie(since) == b.events_for_selkie(since)
  claim narrator.news(a, a.selkie, since) == narrator.news(b, a.selkie, since)
}

proof fn events_add_up(game: Game, player: Name, move: Move) {
  claim if game.after(player, move) returns next {
    next.events_for_selkie(0)
      == game.events_for_selkie(0) + next.events_for_selkie(game.history.size)
  }
}
