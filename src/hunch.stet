// Where the computer selkie thinks her skin is, from what she has seen and smelled. She rules a
// place out only if the skin can't be there. The odds of the rest are rough, and were set by trial.
import ./game { Event }
import ./laundry { Bundle }
import ./piece { Piece, Room }

// The skin may be in this outer bundle, under this many layers.
pub data Guess { bundle: Bundle, layers: Int, odds: F64 }

pub fn Guess.is_smelled_in(self, room: Room) -> Bool {
  @bundle.room == room and @layers <= room.sniff_depth
}

// The odds add up to 1. Each bundle's guesses come together, shallowest first.
pub fn guesses(events: [Event]) -> List<Guess> {
  var held = List<Guess>(), in_sight = List<Bundle>()
  for event in events {
    match event {
      :dealt(seen) => {
        held = as_dealt(seen)
        in_sight = seen
      }
      :bell_rang(_, seen) => {
        held = after_tricks(held, in_sight, seen)
        in_sight = seen
      }
      :sniffed(room, found_sea) => held.retain(guess => guess.is_smelled_in(room) == found_sea)
      :unwrapped(wrapper, found) => {
        held = after_unwrapping(held, wrapper, found)
        in_sight = in_sight.filter(bundle => bundle.outside != wrapper) + found
      }
      :tricked(_, _) | :waited => {}
    }
  }

  total = held.sum(guess => guess.odds)
  held.map(guess => Guess { ..guess, odds: guess.odds / total })
}

// Every place that the weights allow, with its odds if the skin is in that bundle.
fn places_in(bundles: [Bundle]) -> List<Guess> {
  var places = List<Guess>()
  for bundle in bundles {
    for layers in 1..=bundle.most_layers() {
      places.push(Guess { bundle, layers, odds: odds_of_depth(bundle, layers) })
    }
  }

  places
}

// Spirits like the skin deep, so a depth's odds are in proportion to its layers.
fn odds_of_depth(bundle: Bundle, layers: Int) -> F64 {
  most = bundle.most_layers()
  F64(layers) / F64(most * (most + 1) / 2)
}

// A deal is as likely to put the skin in one bundle as in another, under one layer or two.
fn as_dealt(seen: [Bundle]) -> List<Guess> {
  places = places_in(seen).filter(place => place.layers <= 2)
  places.map(place => Guess { ..place, odds: 1.0 / F64(min(place.bundle.most_layers(), 2)) })
}

// The odds that were on the opened bundle go to what came out of it, a layer nearer.
fn after_unwrapping(held: [Guess], wrapper: Piece, found: [Bundle]) -> List<Guess> {
  opened = held.filter(guess => guess.bundle.outside == wrapper)
  heavy_finds = found.count(bundle => bundle.weight >= Piece.skin.weight)
  var next = held.filter(guess => guess.bundle.outside != wrapper)
  for place in places_in(found) {
    was = opened.first_where(guess => guess.layers == place.layers + 1) else continue
    suspicion = was.odds / odds_of_depth(was.bundle, was.layers)
    next.push(Guess { ..place, odds: place.odds * suspicion / F64(heavy_finds) })
  }

  next
}

// Each guess shares out its odds among the places that the spirits may have taken the skin to.
fn after_tricks(held: [Guess], before: [Bundle], now: [Bundle]) -> List<Guess> {
  places = places_in(now)
  changed = now.filter(bundle => not before.any(earlier => looks_same(earlier, bundle)))
  var next = places.map(place => Guess { ..place, odds: 0.0 })
  for was in held {
    pulls = places.map(place => pull(was, place, changed.has(place.bundle)))
    total = pulls.sum()
    for at, share in pulls {
      if share > 0.0 { next[at].odds += was.odds * share / total }
    }
  }

  next.filter(guess => guess.odds > 0.0)
}

fn looks_same(a: Bundle, b: Bundle) -> Bool { a.outside == b.outside and a.weight == b.weight }

// How readily she believes that the skin has gone from one place to another since her last search.
fn pull(was: Guess, place: Guess, has_changed: Bool) -> F64 {
  // No piece is in the same room at two searches running.
  if place.bundle.room == was.bundle.room { return 0.0 }

  by_looks = if looks_same(was.bundle, place.bundle) {
    if place.layers == was.layers { 4.0 } else { 0.4 * place.odds }
  } else if has_changed {
    place.odds
  } else {
    0.1 * place.odds  // A swap of equal weights doesn't show.
  }

  by_room = if place.bundle.room == was.bundle.room.next() { 1.0 } else { 0.5 }
  by_depth = if place.layers >= was.layers { 1.0 } else { 0.2 }
  by_looks * by_room * by_depth
}
