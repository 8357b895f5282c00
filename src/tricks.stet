// What a spirit may do to the laundry in one turn.
import ./laundry { Laundry, Spot }
import ./piece { Piece }
import ./refusal { Refusal }

part proofs/tricks

// The most that a spirit can lift, in pounds. It's what limits how deep the skin can be buried.
pub const stone = 14

pub type Trick =
  | pack(piece: Piece, wrapper: Piece)
  | unpack(Piece)
  | swap(Piece, Piece)
  | carry(Piece)
  | pass

pub fn can_be_lifted(laundry: Laundry) -> Bool {
  claim result == every piece: Piece { laundry.weight(piece) <= 14 }

  Piece.all.all(piece => laundry.weight(piece) <= stone)
}

// Returns the laundry as the trick leaves it.
pub fn played(laundry: Laundry, trick: Trick) -> Laundry {
  claim if succeeds { can_be_lifted(result) and not result.is_bare(:skin) }

  // So the replay loses nothing by leaving passes out.
  claim if succeeds and trick is :pass { result == laundry }

  var next = copy laundry
  match trick {
    :pack(piece, wrapper) => pack(edit next, piece, wrapper)
    :unpack(piece) => next.put(piece, Spot { room: laundry.room(piece) })
    :swap(first, second) => exchange(edit next, first, second)
    :carry(bundle) => carry(edit next, bundle)
    :pass => {}
  }

  if next == laundry and trick is not :pass { fail Refusal.changes_nothing }
  if next.is_bare(:skin) { fail Refusal.bares_skin }
  if not can_be_lifted(next) { fail Refusal.too_heavy }
  next
}

fn pack(edit laundry: Laundry, piece: Piece, wrapper: Piece) {
  if not wrapper.is_wrapper() { fail Refusal.not_a_wrapper(wrapper) }
  if laundry.room(piece) != laundry.room(wrapper) { fail Refusal.different_rooms }
  if laundry.is_part_of(wrapper, piece) { fail Refusal.inside_itself }
  laundry.put(piece, laundry.spot_inside(wrapper))
}

fn exchange(edit laundry: Laundry, first: Piece, second: Piece) {
  if first == second { fail Refusal.changes_nothing }
  if laundry.room(first) != laundry.room(second) { fail Refusal.different_rooms }
  if laundry.is_inside(first, second) or laundry.is_inside(second, first) {
    fail Refusal.inside_itself
  }

  vacated = copy laundry.spot(first)
  laundry.put(first, laundry.spot(second))
  laundry.put(second, vacated)
}

fn carry(edit laundry: Laundry, bundle: Piece) {
  if not laundry.is_bare(bundle) { fail Refusal.not_in_sight(bundle) }
  laundry.put(bundle, Spot { room: laundry.room(bundle).next() })
}

pub proof fn skin_is_never_deep(laundry: Laundry) {
  require can_be_lifted(laundry)
  claim laundry.layers(:skin) <= 4

  if not laundry.is_bare(:skin) { layers_add_weight(laundry, 0) }
}
