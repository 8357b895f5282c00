// How the computer plays the selkie. It's given her Knowledge and never the Game, so it can't peek.
import random
import ./game { Knowledge, Move, last_bell, sniff_cost, unwrap_cost }
import ./hunch { Guess }
import ./piece { Room }

// A way to spend some breaths: its first move, and its odds of baring the skin.
data Plan { first: Move = :wait, odds: F64 = 0.0 }

pub fn choose(known: Knowledge, seed: Int) -> Move {
  claim is_allowed(known, result)
  claim terminates

  move = propose(known, seed)
  if is_allowed(known, move) { move } else { :wait }
}

pub fn is_allowed(known: Knowledge, move: Move) -> Bool {
  match move {
    :sniff(_) => known.breaths >= sniff_cost
    :unwrap(wrapper) => known.breaths >= unwrap_cost
      and wrapper.is_wrapper()
      and known.seen.any(bundle => bundle.outside == wrapper and bundle.weight > wrapper.weight)
    :wait => true
    :trick(_) => false
  }
}

// She goes for the skin when her odds are good. Until then, she spends what she can spare on
// learning more.
fn propose(known: Knowledge, seed: Int) -> Move {
  var rng = random.new(seed), guesses = hunch.guesses(known.events)
  for edit guess in guesses { guess.odds *= 0.7 + 0.6 * rng.float() }

  all_out = best_plan(guesses, known.breaths)
  if known.bells == last_bell or all_out.odds >= good_odds(known.bells) { return all_out.first }

  spare = known.breaths - breaths_to_save(known.bells)
  if spare < sniff_cost { return :wait }
  modest = best_plan(guesses, spare)
  if modest.first is not :wait { return modest.first }
  :sniff(most_telling_room(guesses) else return :wait)
}

table good_odds(bell: Int) -> F64 {
  1 or 2 => 0.7
  else   => 0.5
}

// These leave her full lungs for the last search, which the deepest bundle takes.
table breaths_to_save(bell: Int) -> Int {
  1    => 2
  2    => 4
  else => 5
}

// The room where a sniff is nearest to an even chance, unless she knows what each would find.
fn most_telling_room(guesses: [Guess]) -> Room? {
  rooms_in_doubt(guesses).min_by(room => {
    odds_of_sea = guesses.filter(guess => guess.is_smelled_in(room)).sum(guess => guess.odds)
    (odds_of_sea - 0.5).abs()
  })
}

fn rooms_in_doubt(guesses: [Guess]) -> List<Room> {
  Room.all.filter(room => 0 < guesses.count(guess => guess.is_smelled_in(room)) < guesses.size)
}

// She may sniff some rooms first, and digs once she smells the sea.
fn best_plan(guesses: [Guess], breaths: Int) -> Plan {
  decreases max(breaths, 0)

  var best = best_dig(guesses, breaths)
  left = breaths - sniff_cost
  if left < unwrap_cost { return best }
  for room in rooms_in_doubt(guesses) {
    if_sea = best_dig(guesses.filter(guess => guess.is_smelled_in(room)), left)

    // allow(deep-input): each call spends one of her eight breaths.
    if_not = best_plan(guesses.filter(guess => not guess.is_smelled_in(room)), left)
    odds = if_sea.odds + if_not.odds
    if odds > best.odds { best = Plan { first: :sniff(room), odds } }
  }

  best
}

// Shares out her unwrappings among the bundles, as in the knapsack problem.
fn best_dig(guesses: [Guess], breaths: Int) -> Plan {
  most = breaths / unwrap_cost

  // For each number of unwrappings, the best plan among the bundles so far.
  var best = List.filled(most + 1, Plan {})
  for in_bundle in guesses.chunks_by(guess => guess.bundle.outside) {
    elsewhere = copy best
    var odds = 0.0
    for guess in in_bundle {
      odds += guess.odds
      for count in guess.layers..=most {
        rest = elsewhere[count - guess.layers]
        if odds + rest.odds <= best[count].odds { continue }
        first = if odds > rest.odds { Move.unwrap(guess.bundle.outside) } else { rest.first }
        best[count] = Plan { first, odds: odds + rest.odds }
      }
    }
  }

  best[most]
}
