// Proves that what a house tells its selkie during a game doesn't depend on what's inside the
// bundles, or on what the spirits did or whispered. Nothing calls this code.
//
// Each proof takes two houses that look alike to her, however they differ inside, and has the same
// player act in both. She's told the same in both, and they still look alike afterward, so this
// holds for a whole game, a step at a time. Each `return excused()` is a case that's left out.
//
// A new way to change a House needs a proof here. A new Request is covered already.
part of house

import ./laundry { Bundle }
import ./tricks { Trick }

// Both have a game under way, and only its laundry, what has been carried and the details of its
// history may differ.
spec fn look_alike(a: House, b: House) -> Bool {
  a.name == b.name
    and a.members == b.members
    and a.game is some(game_a)
    and b.game is some(game_b)
    and game_a.phase is not :over(_)
    and games_look_alike(game_a, game_b)
}

spec fn games_look_alike(a: Game, b: Game) -> Bool {
  a.selkie == b.selkie
    and a.spirits == b.spirits
    and a.seen == b.seen
    and a.seen_earlier == b.seen_earlier
    and a.phase == b.phase
    and a.bells == b.bells
    and a.breaths == b.breaths
    and a.history.size == b.history.size
}

// The first member is the selkie, as House claims.
spec fn keeps_secret(a: House, b: House, told_a: [Message], told_b: [Message]) -> Bool {
  look_alike(a, b) and told_a.size == told_b.size and every at, message in told_a {
    message.to == told_b[at].to and (message.to != a.members[0] or message.text == told_b[at].text)
  }
}

// Any two deals with the same outer bundles are announced alike.
pub fn dealing_keeps_secret(edit a: House, edit b: House, player: Name) -> ProofOnly<Bool>
    fails nothing {
  proved require a.name == b.name and a.members == b.members
  claim result

  told_a = a.answer(player, :start) catch _ { return excused() }
  told_b = b.answer(player, :start) catch _ { return excused() }
  if outsides(a) != outsides(b) { return excused() }
  prove look_alike(a, b)
  proof news_is_alike(game_in(a), game_in(b), 0)
  proof_only(keeps_secret(a, b, told_a, told_b))
}

// Any two tricks sound alike. Only when the bell rings does she see the outer bundles again.
pub fn tricks_keep_secret(
  edit a: House,
  edit b: House,
  player: Name,
  trick_a: Trick,
  trick_b: Trick,
) -> ProofOnly<Bool> fails nothing {
  proved require look_alike(a, b)
  claim result

  before_a = copy game_in(a)
  before_b = copy game_in(b)
  told_a = a.answer(player, :play(:trick(trick_a))) catch _ { return excused() }
  told_b = b.answer(player, :play(:trick(trick_b))) catch _ { return excused() }
  if game_in(a).phase is :searching and outsides(a) != outsides(b) { return excused() }

  prove a.game == before_a.after(player, :trick(trick_a))
  prove b.game == before_b.after(player, :trick(trick_b))
  proof turns.trick_passes_the_turn(before_a, player, trick_a)
  prove game_in(a).phase is :hiding(_) | :searching
  proof tricks_sound_alike(before_a, before_b, player, trick_a, trick_b)
  prove games_look_alike(game_in(a), game_in(b))
  prove look_alike(a, b)  // A trick changes no seat.
  proof news_is_alike(game_in(a), game_in(b), before_a.history.size)
  proof_only(keeps_secret(a, b, told_a, told_b))
}

// A computer's move is told just as if it had been typed, so the proof above covers its tricks.
pub fn computers_keep_secret(edit house: House, seed: Int) -> ProofOnly<Bool> fails nothing {
  proved require house.is_computer_due()
  claim result

  var typed = copy house
  player = game_in(house).due() else return proof_only(false)
  move = computer.choose(game_in(house), seed)
  told_if_typed = typed.answer(player, :play(move)) catch _ { return proof_only(false) }
  told = house.play_computer(seed)
  proof_only(told == told_if_typed and house == typed)
}

// A sniff tells her only whether she smells the sea, and an unwrapping only the new outer bundles.
pub fn searching_keeps_secret(
  edit a: House,
  edit b: House,
  player: Name,
  move: Move,
) -> ProofOnly<Bool> fails nothing {
  proved require look_alike(a, b) and move is not :trick(_)
  claim result

  before_a = copy game_in(a)
  before_b = copy game_in(b)
  if move is :sniff(room)
      and before_a.laundry.smells_of_sea(room) != before_b.laundry.smells_of_sea(room) {
    return excused()
  }

  told_a = a.answer(player, :play(move)) catch _ { return excused() }
  told_b = b.answer(player, :play(move)) catch _ { return excused() }
  if move is :unwrap(_) and outsides(a) != outsides(b) { return excused() }
  if game_in(a).phase is :over(_) { return excused() }

  prove a.game == before_a.after(player, move)
  prove b.game == before_b.after(player, move)
  proof searches_go_alike(before_a, before_b, player, move)
  prove look_alike(a, b)
  proof news_is_alike(game_in(a), game_in(b), before_a.history.size)
  proof_only(keeps_secret(a, b, told_a, told_b))
}

// A move of hers that's refused in one house is refused in the other, for the same reason.
pub fn refusing_keeps_secret(edit a: House, edit b: House, move: Move) -> ProofOnly<Bool>
    fails nothing {
  proved require look_alike(a, b)
  claim result

  selkie = copy a.members[0]
  proof refusals_are_alike(game_in(a), game_in(b), move)
  proof refusals_are_alike(game_in(b), game_in(a), move)
  spec game_a = game_in(a)
  spec game_b = game_in(b)
  refusal_a = refusal_of(edit a, selkie, :play(move))
  refusal_b = refusal_of(edit b, selkie, :play(move))

  // Each house refuses a move only for the reason that its game does.
  prove if refusal_a is some(why) { game_a.after(selkie, move) fails why }
  prove if refusal_b is some(why) { game_b.after(selkie, move) fails why }
  proof_only(refusal_a == refusal_b)
}

// This covers every request but a move, and its refusal too. The whispers may differ.
pub fn asking_keeps_secret(
  edit a: House,
  edit b: House,
  player: Name,
  request_a: Request,
  request_b: Request,
) -> ProofOnly<Bool> fails nothing {
  proved require look_alike(a, b) and request_a is not :play(_)
  proved require request_a == request_b or (request_a is :whisper(_) and request_b is :whisper(_))
  claim result

  told_a = a.answer(player, request_a) catch refusal {
    refusal_b = refusal_of(edit b, player, request_b)
    return proof_only(refusal_b == refusal)
  }

  told_b = b.answer(player, request_b) catch _ { return proof_only(false) }
  proof_only(keeps_secret(a, b, told_a, told_b))
}

// This covers a stand-in's taking over too. When the last person leaves, nobody is told anything.
pub fn leaving_keeps_secret(edit a: House, edit b: House, player: Name) -> ProofOnly<Bool>
    fails nothing {
  proved require look_alike(a, b)
  claim result

  told_a = a.leave(player)
  told_b = b.leave(player)
  if a.is_empty() { return proof_only(told_a.is_empty() and told_b.is_empty()) }
  prove a.members == b.members
  prove look_alike(a, b)
  proof news_is_alike(game_in(a), game_in(b), game_in(a).history.size)
  spec news_a = news(game_in(a), a.members, game_in(a).history.size)
  spec news_b = news(game_in(b), b.members, game_in(b).history.size)
  prove keeps_secret(a, b, news_a, news_b)

  // Each member gets a notice, and then the news.
  spec seats = a.members.size
  prove told_a.size == 2 * seats and told_b.size == 2 * seats
  prove told_a[seats..] == news_a and told_b[seats..] == news_b
  prove told_a[..seats] == told_b[..seats]  // The notices say nothing of the laundry.
  proof_only(keeps_secret(a, b, told_a, told_b))
}

inline fn excused() -> ProofOnly<Bool> { proof_only(true) }

fn refusal_of(edit house: House, player: Name, request: Request) -> Refusal? {
  _ = house.answer(player, request) catch refusal { return refusal }
  none
}

fn outsides(house: House) -> List<Bundle> { game_in(house).laundry.outer_bundles() }

fn game_in(house: House) -> read Game { house.game else panic("the house has a game") }
