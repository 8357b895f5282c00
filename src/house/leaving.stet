// Players give up their seats, and a computer player stands in where a game needs one.
part of house

fn House.leave(edit self, player: Name) -> List<Message> {
  // The last person takes the game and the computer players with her.
  claim if every member in old @members { member == player or is_computer(member) } {
    @members.is_empty() and @game is none
  } else if (old self).needs_stand_in(player) {
    has_stand_in(self, old self, player)
  } else {
    is_without(self, old self, player)
  }

  if @members.all(member => member == player or is_computer(member)) {
    self = House(@name)
    return []
  }

  var stand_in: Name? = none
  if @needs_stand_in(player) { stand_in = @hand_over(player) } else { @unseat(player) }
  @announce_leaving(player, stand_in)
}

fn House.dismiss(edit self, starred_name: Str) -> List<Message> {
  if @is_playing() { fail Refusal.game_under_way }
  player = @members.first_where(member => is_computer(member) and member == starred_name)
    else fail Refusal.no_such_computer
  @unseat(player)
  @announce_leaving(player)
}

fn House.needs_stand_in(self, player: Name) -> Bool {
  @game is some(game) and game.needs_stand_in(player)
}

// Returns the stand-in.
fn House.hand_over(edit self, player: Name) -> Name {
  proved require @needs_stand_in(player)
  claim has_stand_in(self, old self, player)

  stand_in = @free_computer()
  var game = @game else never
  game.hand_over(player, stand_in)
  @members = @members.map(member => if member == player { stand_in } else { member })
  @game = game
  stand_in
}

fn House.unseat(edit self, player: Name) {
  proved require not @needs_stand_in(player)
  claim is_without(self, old self, player)

  proof others_keep_their_seats(self, player)
  if edit @game is some(game) { game.withdraw(player) }
  @members.retain(member => member != player)
}

// Tells everyone who has left, and then whose turn it is, if a game is under way.
fn House.announce_leaving(self, player: Name, stand_in: Name? = none) -> List<Message> {
  postscript = if stand_in is some(other) { "\n{other} stands in for {player}." } else { "" }
  notices = @to_all("{player} has left. {@roll_call()}{postscript}")
  game = @game else return notices
  if game.is_over() { notices } else { notices + news(game, @members, game.history.size) }
}

// A computer player has this player's seat, and the game has changed only as Game.hand_over says.
spec fn has_stand_in(now: House, was: House, player: Name) -> Bool {
  var game = was.game else return false
  next = now.game else return false
  stand_in = if player == game.selkie { next.selkie } else { next.spirits[0] }
  if not game.can_hand_over(player, stand_in) { return false }
  game.hand_over(player, stand_in)
  next == game
    and is_computer(stand_in)
    and now.members == was.members.map(member => if member == player { stand_in } else { member })
}

// Just this player has gone, and the game has changed only as Game.withdraw says.
spec fn is_without(now: House, was: House, player: Name) -> Bool {
  if now.members != was.members.filter(member => member != player) { return false }
  var game = was.game else return now.game is none
  if game.needs_stand_in(player) { return false }
  game.withdraw(player)
  now.game == game
}
