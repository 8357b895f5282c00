// A group of players who play together. Each method returns what they are to be told.
import ./command { Part, Request }
import ./computer
import ./deal { deal }
import ./game { Game, Move, max_spirits }
import ./name { Name, is_computer }
import ./narrator
import ./refusal { Refusal }
import ./replay
import ./speech
import ./turns

part secrecy, fair_play, proofs/house

pub data Message { to: Name, text: Text }

// The first member is the selkie, and the rest are spirits. A game that's over is kept until the
// next one starts.
pub type House { name: Name, members: List<Name> = [], game: Game? = none }
  // During a game, the members are its players and nobody else, and the first is its selkie.
  claim if @game is some(game) and not game.is_over() {
    @members.size > 0
      and @members[0] == game.selkie
      and every seat in 1..@members.size { game.spirits.has(@members[seat]) }
      and every spirit in game.spirits { @members.has(spirit) }
  }

pub fn House.new(name: Name) -> House { House { name } }

pub fn House.is_empty(self) -> Bool { @members.is_empty() }

fn House.is_playing(self) -> Bool { @game is some(game) and not game.is_over() }

pub fn House.join(edit self, player: Name) -> List<Message> {
  // A newcomer would see inside the bundles, and might be the selkie on a second connection.
  claim if old @game is some(game) and not game.is_over() {
    fails :game_under_way and self == old self
  }

  claim @game == old @game

  @check_seat_is_free()
  @seat(player, :spirit)
}

fn House.summon(edit self, part: Part) -> List<Message> {
  @check_seat_is_free()
  @seat(@free_computer(), part)
}

fn House.check_seat_is_free(self) {
  if @is_playing() { fail Refusal.game_under_way }
  if @members.size > max_spirits { fail Refusal.house_full }
}

fn House.seat(edit self, player: Name, part: Part) -> List<Message> {
  proved require not @is_playing()

  match part {
    :selkie => @members.insert(0, player)
    :spirit => @members.push(player)
  }

  hint = if @members.size > 1 {
    "Type start when everyone is here."
  } else {
    "To play against the computer, type: summon spirit, or summon selkie"
  }

  @to_all("{player} comes in. {@roll_call()}\n{hint}")
}

fn House.free_computer(self) -> Name {
  name.computers.first_where(each => not @members.has(each))
    else panic("a person and the seat to be filled leave room for only three computer players")
}

// Just this player has gone, and the game has changed only as Game.withdraw says.
spec fn is_without(now: House, was: House, player: Name) -> Bool {
  if now.members != was.members.filter(member => member != player) { return false }
  var game = was.game else return now.game is none
  if game.needs_stand_in(player) { return false }
  game.withdraw(player)
  now.game == game
}

// A computer player has this player's seat, and the game has changed only as Game.hand_over says.
spec fn has_stand_in(now: House, was: House, player: Name) -> Bool {
  var game = was.game else return false
  next = now.game else return false
  stand_in = if player == game.selkie { next.selkie } else { next.spirits[0] }
  if not game.can_hand_over(player, stand_in) { return false }
  game.hand_over(player, stand_in)
  next == game
    and is_computer(stand_in)
    and now.members == was.members.map(member => if member == player { stand_in } else { member })
}

pub fn House.leave(edit self, player: Name) -> List<Message> {
  // The last person takes the game and the computer players with her.
  claim if every member in old @members { member == player or is_computer(member) } {
    @members.is_empty() and @game is none
  } else if (old self).needs_stand_in(player) {
    has_stand_in(self, old self, player)
  } else {
    is_without(self, old self, player)
  }

  if @members.all(member => member == player or is_computer(member)) {
    self = House(@name)
    return []
  }

  if @needs_stand_in(player) { @hand_over(player) } else { @unseat(player) }
}

fn House.needs_stand_in(self, player: Name) -> Bool {
  @game is some(game) and game.needs_stand_in(player)
}

fn House.hand_over(edit self, player: Name) -> List<Message> {
  proved require @needs_stand_in(player)
  claim has_stand_in(self, old self, player)

  stand_in = @free_computer()
  var game = @game else never
  game.hand_over(player, stand_in)
  @members = @members.map(member => if member == player { stand_in } else { member })
  @game = game
  notices = @to_all("{player} has left. {@roll_call()}\n{stand_in} stands in for {player}.")
  notices + news(game, @members, game.history.size)
}

fn House.unseat(edit self, player: Name) -> List<Message> {
  proved require not @needs_stand_in(player)
  claim is_without(self, old self, player)

  was_playing = @is_playing()
  spec seated = @members
  if edit @game is some(game) { game.withdraw(player) }
  proof keeps_seats(@members, player)
  prove if @game is some(game) and not game.is_over() {
    seated[0] != player
      and every member in seated[1..] { member == player or game.spirits.has(member) }
  }

  @members.retain(member => member != player)
  prove @members == seated.filter(member => member != player)
  prove if @game is some(game) and not game.is_over() {
    every seat in 1..@members.size { @members[seat] != player and seated[1..].has(@members[seat]) }
  }

  notices = @to_all("{player} has left. {@roll_call()}")
  if not was_playing { return notices }
  game = @game else return notices
  notices + news(game, @members, game.history.size)
}

fn House.dismiss(edit self, starred_name: Str) -> List<Message> {
  if @is_playing() { fail Refusal.game_under_way }
  player = @members.first_where(member => is_computer(member) and member == starred_name)
  @unseat(player else fail Refusal.no_such_computer)
}

pub fn House.answer(edit self, player: Name, request: Request) -> List<Message> {
  claim if fails { self == old self }

  // Only a move or a new deal changes the game, or does away with its replay.
  claim if request is not :play(_) and request is not :start { @game == old @game }

  // So what's proved of a Game's moves holds for a player's requests too.
  claim if request is :play(move) and old @game is some(game) {
    if game.after(player, move) returns next { succeeds and @game == next } else { fails }
  }

  match request {
    :who => [Message { to: player, text: @roll_call() }]
    :be_selkie => @make_selkie(player)
    :summon(part) => @summon(part)
    :dismiss(starred_name) => @dismiss(starred_name)
    :start => @start()
    :look => [Message { to: player, text: narrator.look(@game else fail Refusal.no_game, player) }]
    :replay => [Message { to: player, text: @last_journey() }]
    :play(move) => @play(player, move)
    :say(words) => @to_all(speech.lines(player, :says, words).join("\n"))
    :whisper(words) => @whisper(player, words)
  }
}

fn House.make_selkie(edit self, player: Name) -> List<Message> {
  if @is_playing() { fail Refusal.game_under_way }
  @members.retain(member => member != player)
  @members.insert(0, player)
  @to_all(@roll_call())
}

fn House.start(edit self) -> List<Message> {
  // Every game is dealt from a fresh seed, out of too many to guess or to search.
  claim before deal(seed) {
    last Random.below(choices) returned drawn and drawn == seed and choices >= 1 << 62
  }

  claim if succeeds {
    @game is some(game) and last deal returned laundry and game.laundry == laundry
  }

  if @is_playing() { fail Refusal.game_under_way }
  if @members.size < 2 { fail Refusal.no_spirits }
  game = Game(@members[0], @members[1..], deal(Random.below(Int.max_value())))
  messages = news(game, @members, 0)
  @game = game
  messages
}

fn House.play(edit self, player: Name, move: Move) -> List<Message> {
  // The move is the player's own, and the house is told its news and nothing more.
  claim @name == old @name and @members == old @members
  claim if old @game is some(game) {
    if game.after(player, move) returns next {
      succeeds and @game == next and result == news(next, @members, game.history.size)
    }
  }

  claim if old @game is some(game) and game.after(player, move) fails why {
    fails why and @game == game
  }

  edit game = @game else fail Refusal.no_game
  since = game.history.size
  game.play(player, move)
  news(game, @members, since)
}

// Makes each move that's due from a computer player. This has to follow every answer and leaving.
pub fn House.play_computers(edit self) -> List<Message> {
  // Play comes back to a person, or the game ends. Nobody moves for a person.
  claim not @is_computer_due() and @members == old @members
  claim if not (old self).is_computer_due() { self == old self and result.is_empty() }

  // Each move has a fresh seed, so it has nothing to do with the deal's or the other side's.
  claim before House.play_computer(_, seed) {
    last Random.below(choices) returned drawn
      and drawn == seed
      and choices >= 1 << 62
      and Random.below.calls.size == House.play_computer.calls.size + 1
  }

  var messages = List<Message>()
  while @is_computer_due() {
    decreases @most_moves_left()

    messages += @play_computer(Random.below(Int.max_value()))
  }

  messages
}

spec fn House.most_moves_left(self) -> Int {
  if @game is some(game) { turns.most_moves_left(game) } else { 0 }
}

fn House.is_computer_due(self) -> Bool { @game?.due() is some(player) and is_computer(player) }

fn House.play_computer(edit self, seed: Int) -> List<Message> {
  proved require @is_computer_due()

  // The move is played and told just as a person's is.
  claim @name == old @name and @members == old @members
  claim old @game is some(game)
    and game.due() is some(player)
    and game.after(player, computer.choose(game, seed)) returns next
    and @game == next
    and result == news(next, @members, game.history.size)

  claim 0 <= @most_moves_left() < (old self).most_moves_left()

  game = @game else never
  player = game.due() else never
  move = computer.choose(game, seed)
  proof turns.game_ends(game, player, move)
  @play(player, move) catch _ { never }
}

fn House.last_journey(self) -> Text {
  if @game is some(game) and game.is_over() { return replay.journey(game) }
  fail Refusal.nothing_to_replay
}

fn news(game: Game, members: [Name], since: Size) -> List<Message> {
  story = if game.is_over() { "\n{replay.journey(game)}" } else { "" }
  members.map(to => Message { to, text: narrator.news(game, to, since) + story })
}

fn House.whisper(self, player: Name, words: Str) -> List<Message> {
  // The selkie never hears one.
  claim if succeeds and @game is some(game) and not game.is_over() {
    every message in result { message.to != game.selkie }
  }

  if player == @members[0] { fail Refusal.selkie_whispers }
  text = speech.lines(player, :whispers, words).join("\n")
  @members[1..].map(to => Message { to, text })
}

fn House.roll_call(self) -> Text {
  spirits = if @members.size > 1 { @members[1..].join(", ") } else { "none yet" }
  "House {@name}: the selkie is {@members[0]}. Spirits: {spirits}."
}

fn House.to_all(self, text: Str) -> List<Message> { @members.map(to => Message { to, text }) }
