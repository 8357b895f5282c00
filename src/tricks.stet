// What a spirit may do to the laundry in one turn.
import ./laundry { Laundry, Spot }
import ./piece { Piece }
import ./refusal { Refusal }

part proofs/tricks

// The most that a spirit can lift, in pounds. It's what limits how deep the skin can be buried.
pub const stone = 14

pub type Trick =
  | pack(piece: Piece, wrapper: Piece)
  | unpack(Piece)
  | swap(Piece, Piece)
  | carry(Piece)
  | pass

pub fn can_be_lifted(laundry: Laundry) -> Bool {
  claim result == every piece: Piece { laundry.weight(piece) <= 14 }

  Piece.all.all(piece => laundry.weight(piece) <= stone)
}

// Returns the laundry as the trick leaves it.
pub fn played(laundry: Laundry, trick: Trick) -> Laundry {
  claim if succeeds { can_be_lifted(result) and not result.is_bare(:skin) }

  // So the replay loses nothing by leaving passes out.
  claim if succeeds and trick is :pass { result == laundry }

  // Only a carry takes a piece out of its room, and it takes the whole bundle to the next one.
  claim if succeeds and trick is not :carry(_) {
    every piece: Piece { result.room(piece) == laundry.room(piece) }
  }

  claim if succeeds and trick is :carry(bundle) {
    every piece: Piece {
      was = laundry.room(piece)
      result.room(piece) == if laundry.is_part_of(piece, bundle) { was.next() } else { was }
    }
  }

  var next = copy laundry
  match trick {
    :pack(piece, wrapper) => pack(edit next, piece, wrapper)
    :unpack(piece) => next.put(piece, Spot { room: laundry.room(piece) })
    :swap(first, second) => exchange(edit next, first, second)
    :carry(bundle) => carry(edit next, bundle)
    :pass => {}
  }

  if next == laundry and trick is not :pass { fail Refusal.changes_nothing }
  if next.is_bare(:skin) { fail Refusal.bares_skin }
  if not can_be_lifted(next) { fail Refusal.too_heavy(stone) }
  next
}

fn pack(edit laundry: Laundry, piece: Piece, wrapper: Piece) {
  claim if succeeds {
    every other: Piece { laundry.room(other) == (old laundry).room(other) }
  }

  if not wrapper.is_wrapper() { fail Refusal.not_a_wrapper(wrapper) }
  if laundry.room(piece) != laundry.room(wrapper) { fail Refusal.different_rooms }
  if laundry.is_part_of(wrapper, piece) { fail Refusal.inside_itself }
  laundry.put(piece, laundry.spot_inside(wrapper))
}

fn exchange(edit laundry: Laundry, first: Piece, second: Piece) {
  claim if succeeds {
    every other: Piece { laundry.room(other) == (old laundry).room(other) }
  }

  if first == second { fail Refusal.changes_nothing }
  if laundry.room(first) != laundry.room(second) { fail Refusal.different_rooms }
  if laundry.is_inside(first, second) or laundry.is_inside(second, first) {
    fail Refusal.inside_itself
  }

  vacated = copy laundry.spot(first)
  laundry.put(first, laundry.spot(second))
  laundry.put(second, vacated)
}

fn carry(edit laundry: Laundry, bundle: Piece) {
  claim every piece: Piece {
    laundry.spot(piece).wrappers == (old laundry).spot(piece).wrappers
  }

  claim every piece: Piece { laundry.weight(piece) == (old laundry).weight(piece) }

  if not laundry.is_bare(bundle) { fail Refusal.not_in_sight(bundle) }
  laundry.put(bundle, Spot { room: laundry.room(bundle).next() })
}

// Carrying changes no weight and bares nothing.
pub proof fn outer_bundle_can_be_carried(laundry: Laundry, bundle: Piece) {
  require can_be_lifted(laundry) and not laundry.is_bare(:skin) and laundry.is_bare(bundle)
  claim played(laundry, :carry(bundle)) succeeds
}

pub proof fn skin_is_never_deep(laundry: Laundry) {
  require can_be_lifted(laundry)
  claim laundry.layers(:skin) <= 4

  if not laundry.is_bare(:skin) { layers_add_weight(laundry, 0) }
}
