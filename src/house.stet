// A group of players who play together. Each public method that changes it returns what they are
// to be told. Requests are answered here, and the parts in house/ do the rest.
import ./command { Part, Request }
import ./computer
import ./deal { deal }
import ./game { Game, Move, max_spirits }
import ./name { Name, is_computer }
import ./narrator
import ./refusal { Refusal }
import ./replay
import ./speech
import ./turns

part house/seating, house/leaving, house/computer_turns, secrecy, fair_play, proofs/house

pub data Message { to: Name, text: Text }

// The first member is the selkie, and the rest are spirits. A game that's over is kept until the
// next one starts.
pub type House { name: Name, members: List<Name> = [], game: Game? = none }
  // During a game, the members are its players and nobody else, and the first is its selkie.
  claim if @game is some(game) and not game.is_over() {
    @members.size > 0
      and @members[0] == game.selkie
      and every seat in 1..@members.size { game.spirits.has(@members[seat]) }
      and every spirit in game.spirits { @members.has(spirit) }
  }

pub fn House.new(name: Name) -> House { House { name } }

pub fn House.is_empty(self) -> Bool { @members.is_empty() }

fn House.is_playing(self) -> Bool { @game is some(game) and not game.is_over() }

// A request or a leaving may bring a computer player's turn, so other modules can make one only
// through `obey` or `see_off`.
pub fn House.obey(edit self, player: Name, request: Request) -> List<Message> {
  claim after House.answer(_, _, _) returned _ { House.play_computers called }
  claim if succeeds { not @is_computer_due() } else { self == old self }

  messages = @answer(player, request)
  messages + @play_computers()
}

pub fn House.see_off(edit self, player: Name) -> List<Message> {
  claim after House.leave(_, _) returned _ { House.play_computers called }
  claim not @is_computer_due()

  messages = @leave(player)
  messages + @play_computers()
}

fn House.answer(edit self, player: Name, request: Request) -> List<Message> {
  claim if fails { self == old self }

  // Only a move or a new deal changes the game, or does away with its replay.
  claim if request is not :play(_) and request is not :start { @game == old @game }

  // So what's proved of a Game's moves holds for a player's requests too.
  claim if request is :play(move) and old @game is some(game) {
    if game.after(player, move) returns next { succeeds and @game == next } else { fails }
  }

  match request {
    :who => [Message { to: player, text: @roll_call() }]
    :be_selkie => @make_selkie(player)
    :summon(part) => @summon(part)
    :dismiss(starred_name) => @dismiss(starred_name)
    :start => @start()
    :look => [Message { to: player, text: narrator.look(@game else fail Refusal.no_game, player) }]
    :replay => [Message { to: player, text: @last_journey() }]
    :play(move) => @play(player, move)
    :say(words) => @to_all(speech.lines(player, :says, words).join("\n"))
    :whisper(words) => @whisper(player, words)
  }
}

fn House.start(edit self) -> List<Message> {
  // Every game is dealt from a fresh seed, out of too many to guess or to search.
  claim before deal(seed) {
    last Random.below(choices) returned drawn and drawn == seed and choices >= 1 << 62
  }

  claim if succeeds {
    @game is some(game) and last deal returned laundry and game.laundry == laundry
  }

  if @is_playing() { fail Refusal.game_under_way }
  if @members.size < 2 { fail Refusal.no_spirits }
  game = Game(@members[0], @members[1..], deal(Random.below(Int.max_value())))
  messages = news(game, @members, 0)
  @game = game
  messages
}

fn House.play(edit self, player: Name, move: Move) -> List<Message> {
  // The move is the player's own, and the house is told its news and nothing more.
  claim @name == old @name and @members == old @members
  claim if old @game is some(game) {
    if game.after(player, move) returns next {
      succeeds and @game == next and result == news(next, @members, game.history.size)
    }
  }

  claim if old @game is some(game) and game.after(player, move) fails why {
    fails why and @game == game
  }

  edit game = @game else fail Refusal.no_game
  since = game.history.size
  game.play(player, move)
  news(game, @members, since)
}

fn House.last_journey(self) -> Text {
  if @game is some(game) and game.is_over() { return replay.journey(game) }
  fail Refusal.nothing_to_replay
}

fn House.whisper(self, player: Name, words: Str) -> List<Message> {
  // The selkie never hears one.
  claim if succeeds and @game is some(game) and not game.is_over() {
    every message in result { message.to != game.selkie }
  }

  if player == @members[0] { fail Refusal.selkie_whispers }
  text = speech.lines(player, :whispers, words).join("\n")
  @members[1..].map(to => Message { to, text })
}

fn news(game: Game, members: [Name], since: Size) -> List<Message> {
  story = if game.is_over() { "\n{replay.journey(game)}" } else { "" }
  members.map(to => Message { to, text: narrator.news(game, to, since) + story })
}

fn House.roll_call(self) -> Text {
  spirits = if @members.size > 1 { @members[1..].join(", ") } else { "none yet" }
  "House {@name}: the selkie is {@members[0]}. Spirits: {spirits}."
}

fn House.to_all(self, text: Str) -> List<Message> { @members.map(to => Message { to, text }) }
