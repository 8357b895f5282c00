// Computer players take their turns.
part of house

// Makes each move that's due from a computer player.
fn House.play_computers(edit self) -> List<Message> {
  // Play comes back to a person, or the game ends. Nobody moves for a person.
  claim not @is_computer_due() and @members == old @members
  claim if not (old self).is_computer_due() { self == old self and result.is_empty() }

  // Each move has a fresh seed, so it has nothing to do with the deal's or the other side's.
  claim before House.play_computer(_, seed) {
    last Random.below(choices) returned drawn
      and drawn == seed
      and choices >= 1 << 62
      and Random.below.calls.size == House.play_computer.calls.size + 1
  }

  var messages = List<Message>()
  while @is_computer_due() {
    decreases @most_moves_left()

    messages += @play_computer(Random.below(Int.max_value()))
  }

  messages
}

fn House.is_computer_due(self) -> Bool { @game?.due() is some(player) and is_computer(player) }

fn House.play_computer(edit self, seed: Int) -> List<Message> {
  proved require @is_computer_due()

  // The move is played and told just as a person's is.
  claim @name == old @name and @members == old @members
  claim old @game is some(game)
    and game.due() is some(player)
    and game.after(player, computer.choose(game, seed)) returns next
    and @game == next
    and result == news(next, @members, game.history.size)

  claim 0 <= @most_moves_left() < (old self).most_moves_left()

  game = @game else never
  player = game.due() else never
  move = computer.choose(game, seed)
  proof turns.game_ends(game, player, move)
  @play(player, move) catch _ { never }
}

spec fn House.most_moves_left(self) -> Int {
  if @game is some(game) { turns.most_moves_left(game) } else { 0 }
}
