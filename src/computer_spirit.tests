import ./game { Event, Move }
import ./laundry { Bundle }
import ./piece { Room }
import ./samples { sample_game, selkie_wins, try_random_move }

// Selkies with one simple habit. The first three are the owner's.
type Habit =
  | unwraps_anything
  | digs_late
  | sniffs_and_digs
  | digs_lightest
  | digs_11_or_12_lb
  | digs_most_inside
  | digs_in_wash

// What has happened since the last bell.
fn this_search(game: Game) -> List<Event> {
  bell = game.history.find_last_where(entry => entry.event is :bell_rang(_, _))
  game.events((bell else panic("a search begins with a bell")) + 1)
}

fn Habit.waits_at(self, bell: Int) -> Bool {
  match self {
    :unwraps_anything => false
    :digs_late | :digs_lightest | :digs_in_wash => bell <= 2
    :sniffs_and_digs | :digs_11_or_12_lb | :digs_most_inside => bell is 1 | 3
  }
}

fn Habit.liking(self, bundle: Bundle) -> Int {
  match self {
    :unwraps_anything => 0
    :digs_late | :sniffs_and_digs => bundle.weight
    :digs_lightest => -bundle.weight
    :digs_11_or_12_lb => bundle.weight + if bundle.weight is 11 | 12 { 14 } else { 0 }
    :digs_most_inside => bundle.weight - bundle.outside.weight
    :digs_in_wash => bundle.weight + if bundle.room is :wash { 14 } else { 0 }
  }
}

// Keeps the wanted bundles, unless there are none.
fn prefer(edit bundles: List<Bundle>, is_wanted: fn(Bundle) -> Bool) {
  if bundles.any(is_wanted) { bundles.retain(is_wanted) }
}

fn Habit.move(self, game: Game, seed: Int) -> Move {
  if @waits_at(game.bells) { return :wait }
  search = this_search(game)
  var likely = game.seen.filter(bundle => bundle.weight - bundle.outside.weight >= 5)
  if self is :sniffs_and_digs {
    if search.is_empty() { return :sniff(:dry) }
    if search == [:sniffed(:dry, false)] { return :sniff(:iron) }
    room = Room.all.first_where(each => search.has(:sniffed(each, true))) else Room.wash
    prefer(edit likely, bundle => bundle.room == room)
  }

  if game.breaths < 2 { return :wait }
  if self is not :unwraps_anything and search.last() is some(:unwrapped(_, found)) {
    prefer(edit likely, bundle => found.has(bundle))
  }

  var rng = random.new(seed)
  rng.shuffle(edit likely)
  :unwrap((likely.max_by(bundle => @liking(bundle)) else return :wait).outside)
}

test "a computer spirit wins at least half of 1,000 deals against each simple habit" {
  set_time_limit(300s)
  habit = each(Habit.all)
  expect selkie_wins((game, seed) => habit.move(game, seed), choose) <= 500
}

test "the rules allow a computer spirit's trick, however the game has gone" (seed: Int) {
  var rng = random.new(seed), game = sample_game(["bo"])
  while not game.is_over() {
    if game.phase is :hiding(_) and rng.chance(0.5) {
      game.play("bo", :trick(choose(game, rng.below(1000))))
    } else {
      try_random_move(edit rng, edit game)
    }
  }
}

test "a computer spirit opens the same deal in many ways" {
  var openings = List<Trick>()
  for seed in 0..50 { openings.push_unique(choose(sample_game(["bo"]), seed)) }
  expect openings.size >= 5
}
