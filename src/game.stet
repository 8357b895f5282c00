// One washing day: whose turn it is, the bells, the selkie's breath, and what has happened.
import ./laundry { Bundle, Laundry, Spot }
import ./name { Name }
import ./piece { Piece, Room }
import ./refusal { Refusal }
import ./tricks { Trick }

pub const max_spirits = 4
pub const last_bell = 4

// The spirits share these, so the selkie's odds don't depend on how many she faces.
pub const tricks_per_bell = 4

pub const breaths_per_bell = 3
pub const max_breaths = 8
pub const sniff_cost = 1
pub const unwrap_cost = 2

pub type Move = trick(Trick) | sniff(Room) | unwrap(Piece) | wait
pub type Ending = skin_found | tide_turned
pub type Phase = hiding(tricks_left: Int) | searching | over(Ending)

// The deal and each bell show the selkie the outer bundles.
pub type Event =
  | dealt(seen: List<Bundle>)
  | tricked(spirit: Name, trick: Trick)
  | bell_rang(bell: Int, seen: List<Bundle>)
  | sniffed(room: Room, found_sea: Bool)
  | unwrapped(wrapper: Piece, found: List<Bundle>)
  | waited

// An event, and where the skin was just after it.
pub data Entry { event: Event, skin: Spot }

// What the selkie has been told of a game.
pub data Knowledge { events: List<Event>, seen: List<Bundle>, bells: Int, breaths: Int }

pub type Game {
  pub readonly selkie: Name,
  pub readonly spirits: List<Name>,  // in the order of their coming turns
  pub readonly laundry: Laundry,
  pub readonly seen: List<Bundle>,  // what the selkie saw when she was last in the laundry
  pub readonly seen_earlier: List<Bundle> = [],  // what `seen` was until the last bell rang
  pub readonly history: List<Entry>,
  pub readonly phase: Phase = :hiding(tricks_per_bell),
  pub readonly bells: Int = 0,  // how many have rung
  pub readonly breaths: Int = 0,
  pub readonly carried: List<Piece> = [],  // since the last bell, or the deal
}
  claim 1 <= @spirits.size <= 4 and not @spirits.has(@selkie)
  claim 0 <= @breaths <= max_breaths
  claim 0 <= @bells <= last_bell and if @phase is :hiding(_) { @bells < last_bell }
  claim if @phase is :hiding(tricks_left) { 1 <= tricks_left <= tricks_per_bell }
  claim if @phase is :searching { @bells >= 1 }
  claim tricks.can_be_lifted(@laundry)
  // The selkie has won exactly when her skin lies bare, and the tide never turns early.
  claim (@phase is :over(:skin_found)) == @laundry.is_bare(:skin)
  claim if @phase is :over(:tide_turned) { @bells == last_bell }
  // What she searches by is never out of date.
  claim if @phase is :searching { @seen == @laundry.outer_bundles() }
  // Until the spirits' first trick, it's still how the laundry lies.
  claim if @phase is :hiding(4) { @seen == @laundry.outer_bundles() }
  // Nothing is marked before the first bell.
  claim if @bells == 0 { @seen_earlier.is_empty() }
  // Every piece can be carried again after a bell.
  claim if @phase is :searching | :hiding(4) { @carried.is_empty() }
  // The history ends where the skin is.
  claim @history.size > 0 and @history[@history.size - 1].skin == @laundry.spot(:skin)

pub fn Game.new(selkie: Name, spirits: [Name], laundry: Laundry) -> Game {
  require 1 <= spirits.size <= max_spirits and not spirits.has(selkie)
  require tricks.can_be_lifted(laundry) and not laundry.is_bare(:skin)

  seen = laundry.outer_bundles()
  Game { selkie, spirits, laundry, seen, history: [entry(:dealt(seen), laundry)] }
}

fn entry(event: Event, laundry: Laundry) -> Entry { Entry { event, skin: laundry.spot(:skin) } }

pub fn Game.is_over(self) -> Bool { @phase is :over(_) }

// Whose turn it is.
pub fn Game.due(self) -> Name? {
  match @phase {
    :hiding(_) => @spirits[0]
    :searching => @selkie
    :over(_) => none
  }
}

// The outermost piece of the bundle that has been carried. While it has one, it can't be carried.
pub fn Game.carried_piece_in(self, bundle: Piece) -> Piece? {
  claim (result is none) == every piece in @carried { not @laundry.is_part_of(piece, bundle) }
  claim if result is some(piece) { @carried.has(piece) and @laundry.is_part_of(piece, bundle) }

  pieces = @carried.filter(piece => @laundry.is_part_of(piece, bundle))
  pieces.min_by(piece => @laundry.layers(piece))
}

// What has happened, from entry `since` on.
pub fn Game.events(self, since: Size) -> List<Event> { @history[since..].map(entry => entry.event) }

// The same, as the selkie knows it. She can't tell a trick from a pass.
pub fn Game.events_for_selkie(self, since: Size) -> List<Event> {
  @history[since..].map(entry => if entry.event is :tricked(spirit, _) {
    :tricked(spirit, :pass)
  } else {
    entry.event
  })
}

pub fn Game.knowledge(self) -> Knowledge {
  Knowledge { events: @events_for_selkie(0), seen: @seen, bells: @bells, breaths: @breaths }
}

// This looks at nothing that's hidden, so the selkie can't probe the laundry with moves out of
// turn.
fn Game.turn_refusal(self, player: Name, move: Move) -> Refusal? {
  due = @due() else return :no_game
  if move is :trick(_) and player == @selkie { return :only_for_spirits }
  if move is not :trick(_) and player != @selkie { return :only_for_selkie }
  if player != due { :not_your_turn(due) } else { none }
}

spec fn unwrap_refusal(seen: [Bundle], breaths: Int, wrapper: Piece) -> Refusal? {
  if not wrapper.is_wrapper() { return :not_a_wrapper(wrapper) }
  if not is_listed(seen, wrapper) { return :not_in_sight(wrapper) }
  if seen.any(bundle => bundle.outside == wrapper and bundle.weight == wrapper.weight) {
    return :empty(wrapper)
  }

  if breaths < 2 { :out_of_breath } else { none }
}

// The event tells of each thing that the wrapper held directly, with its weight, and of no other.
spec fn tells_contents(event: Event, laundry: Laundry, wrapper: Piece) -> Bool {
  :unwrapped(opened, found) = event else return false
  opened == wrapper
    and every piece: Piece {
      is_listed(found, piece) == laundry.contents(wrapper).has(piece)
    }
    and every bundle in found { bundle.weight == laundry.weight(bundle.outside) }
}

spec fn newly_seen(before: [Bundle], now: [Bundle]) -> [Bundle] {
  now.filter(bundle => not is_listed(before, bundle.outside))
}

spec fn is_listed(bundles: [Bundle], piece: Piece) -> Bool {
  bundles.any(bundle => bundle.outside == piece)
}

pub fn Game.play(edit self, player: Name, move: Move) {
  // A move that's refused costs nothing.
  claim if fails { self == old self }

  // Nobody changes sides, and a game that's over stays over.
  claim @selkie == old @selkie and is_permutation(@spirits, old @spirits)
  claim if old @phase is :over(_) { fails :no_game }

  // Nobody plays out of turn, or for the other side.
  claim if succeeds and move is :trick(_) { old @phase is :hiding(_) and player == old @spirits[0] }
  claim if succeeds and move is not :trick(_) { old @phase is :searching and player == old @selkie }

  // The selkie sees nothing of the spirits' work until the bell.
  claim if move is :trick(_) and @phase is :hiding(_) { @seen == old @seen }

  // Only a bell changes the list that hers is compared with.
  claim @seen_earlier == if @bells == old @bells { old @seen_earlier } else { old @seen }

  // Every move is recorded, and nothing that's recorded is changed.
  claim (old @history).is_prefix_of(@history)
  claim if succeeds { @history.size > old @history.size }
  claim if succeeds and move is :trick(trick) {
    @history[old @history.size].skin == tricks.played(old @laundry, trick).spot(:skin)
  }

  // She may sniff whenever she has the turn and the breath, and is told the truth.
  claim if move is :sniff(_) and player == old @selkie and old @phase is :searching {
    succeeds == (old @breaths > 0)
  }

  claim if succeeds and move is :sniff(room) {
    @history[@history.size - 1].event == :sniffed(room, (old @laundry).smells_of_sea(room))
  }

  // Whether she may unwrap a piece, and why not, follows from the outer bundles and her breath.
  claim if move is :unwrap(wrapper) and player == old @selkie and old @phase is :searching {
    if unwrap_refusal(old @seen, old @breaths, wrapper) is some(why) { fails why } else { succeeds }
  }

  // She's told all that it held, which is just what has come into sight.
  claim if succeeds and move is :unwrap(wrapper) {
    tells_contents(@history[@history.size - 1].event, old @laundry, wrapper)
  }

  claim if succeeds and move is :unwrap(_) {
    @history[@history.size - 1].event is :unwrapped(_, found)
      and found == newly_seen(old @seen, @seen)
  }

  if @turn_refusal(player, move) is some(refusal) { fail refusal }
  match move {
    :trick(trick) => @play_trick(trick)
    :sniff(room) => @sniff(room)
    :unwrap(wrapper) => @unwrap(wrapper)
    :wait => @history.push(entry(:waited, @laundry))
  }

  if @phase is :searching and (move is :wait or @breaths == 0) {
    @phase = if @bells == last_bell { :over(:tide_turned) } else { :hiding(tricks_per_bell) }
  }
}

// The game as the move would leave it. Claims use this, since they can't call `play`, which edits.
pub fn Game.after(self, player: Name, move: Move) -> Game {
  var next = copy self
  next.play(player, move)
  next
}

// The laundry as the trick would leave it. This fails if the rules don't allow the trick.
pub fn Game.laundry_after(self, trick: Trick) -> Laundry {
  next = tricks.played(@laundry, trick)

  // Two carries and the bell would bring a piece back to where the selkie last searched.
  if trick is :carry(bundle) and @carried_piece_in(bundle) is some(piece) {
    fail Refusal.already_carried(piece)
  }

  next
}

fn Game.play_trick(edit self, trick: Trick) {
  :hiding(tricks_left) = @phase else panic("a trick is only played in a spirit's turn")
  next = @laundry_after(trick)
  if trick is :carry(bundle) { @carried += @laundry.parts(bundle) }
  @laundry = next
  spirit = @spirits.remove(0)
  @spirits.push(spirit)
  @history.push(entry(:tricked(spirit, trick), @laundry))
  if tricks_left == 1 { @ring_bell() } else { @phase = :hiding(tricks_left - 1) }
}

fn Game.ring_bell(edit self) {
  proved require @phase is :hiding(_)

  // No piece stays where it was.
  claim every piece: Piece { @laundry.room(piece) == (old @laundry).room(piece).next() }

  @laundry.move_on()
  @carried = []
  @bells += 1
  @breaths = min(@breaths + breaths_per_bell, max_breaths)
  @phase = :searching
  @seen_earlier = @seen
  @seen = @laundry.outer_bundles()
  @history.push(entry(:bell_rang(@bells, @seen), @laundry))
}

fn Game.sniff(edit self, room: Room) {
  if @breaths < sniff_cost { fail Refusal.out_of_breath }
  @breaths -= sniff_cost
  @history.push(entry(:sniffed(room, @laundry.smells_of_sea(room)), @laundry))
}

fn Game.unwrap(edit self, wrapper: Piece) {
  proved require @phase is :searching
  claim if unwrap_refusal(old @seen, old @breaths, wrapper) is some(why) {
    fails why
  } else {
    succeeds
  }

  claim if succeeds {
    tells_contents(@history[@history.size - 1].event, old @laundry, wrapper)
  }

  claim if succeeds {
    @history[@history.size - 1].event is :unwrapped(_, found)
      and found == newly_seen(old @seen, @seen)
  }

  // She can tell each of these from what she sees, so a refusal gives nothing away.
  if not wrapper.is_wrapper() { fail Refusal.not_a_wrapper(wrapper) }
  if not @laundry.is_bare(wrapper) { fail Refusal.not_in_sight(wrapper) }
  contents = @laundry.contents(wrapper)
  proof laundry.weight_tells_if_empty(@laundry, wrapper)
  if contents.is_empty() { fail Refusal.empty(wrapper) }
  if @breaths < unwrap_cost { fail Refusal.out_of_breath }

  @breaths -= unwrap_cost
  spec seen_before = @seen
  @laundry.unwrap(wrapper)
  @seen = @laundry.outer_bundles()
  found = @seen.filter(bundle => contents.has(bundle.outside))
  prove every piece: Piece { is_listed(found, piece) == contents.has(piece) }
  proof filter_same(
    @seen,
    bundle => contents.has(bundle.outside),
    bundle => not is_listed(seen_before, bundle.outside),
  )
  @history.push(entry(:unwrapped(wrapper, found), @laundry))
  if @laundry.is_bare(:skin) { @phase = :over(:skin_found) }
}

// Whether the game would be left without a side if this player went.
pub fn Game.needs_stand_in(self, player: Name) -> Bool {
  spec is_last_spirit = every spirit in @spirits { spirit == player }
  claim result == (@phase is not :over(_) and (player == @selkie or is_last_spirit))

  not @is_over() and (player == @selkie or @spirits.all(spirit => spirit == player))
}

// The other spirits share out the turns of one who leaves.
pub fn Game.withdraw(edit self, player: Name) {
  proved require not @needs_stand_in(player)
  claim if old @phase is :over(_) {
    self == old self
  } else {
    self == Game { ..old self, spirits: (old @spirits).filter(spirit => spirit != player) }
  }

  if not @is_over() { @spirits = @spirits.filter(spirit => spirit != player) }
}

pub fn Game.can_hand_over(self, player: Name, stand_in: Name) -> Bool {
  @needs_stand_in(player) and stand_in != @selkie and not @spirits.has(stand_in)
}

pub fn Game.hand_over(edit self, player: Name, stand_in: Name) {
  proved require @can_hand_over(player, stand_in)

  // Nothing changes but who has the seat.
  claim if player == old @selkie {
    self == Game { ..old self, selkie: stand_in }
  } else {
    self == Game { ..old self, spirits: [stand_in] }
  }

  if player == @selkie { @selkie = stand_in } else { @spirits = [stand_in] }
}
