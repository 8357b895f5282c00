// Where every piece is, and what is inside what. This knows how bundles behave, and nothing of
// turns or players.
import ./piece { Piece, Room }

part proofs/laundry

// A room, and the wrappers around whatever lies at this spot, outermost first.
pub data Spot { room: Room, wrappers: List<Piece> = [] }

// All that can be told about a bundle without opening it.
pub data Bundle { outside: Piece, room: Room, weight: Int }

// The most layers that the skin could be under in this bundle, going by its weight, or 0 if the
// skin can't be in it. No wrapper is lighter than a sheet.
pub fn Bundle.most_layers(self) -> Int {
  spare = @weight - @outside.weight - Piece.skin.weight
  if @outside.is_wrapper() and spare >= 0 { 1 + spare / Piece.linen.weight } else { 0 }
}

// What this bundle weighed in an earlier list, if it was in that list and weighed something else.
pub fn Bundle.former_weight(self, earlier: [Bundle]) -> Int? {
  was = try earlier.first_where(bundle => bundle.outside == @outside)
  if was.weight != @weight { was.weight } else { none }
}

pub type Laundry { spots: List<Spot> }
  // Each piece is at exactly one spot.
  claim @spots.size == Piece.all.size
  claim every piece: Piece { is_real(@spots, @spots[Int(piece)]) }

// A spot is real if each of its wrappers is in that room, inside just the ones that come before it.
spec fn is_real(spots: [Spot], spot: Spot) -> Bool {
  spots.size == Piece.all.size and every depth, wrapper in spot.wrappers {
    wrapper.is_wrapper()
      and spots[Int(wrapper)].room == spot.room
      and spots[Int(wrapper)].wrappers == spot.wrappers[..depth]
  }
}

pub spec fn Laundry.has_spot(self, spot: Spot) -> Bool { is_real(@spots, spot) }

// Everything lies loose in the wash house.
pub fn Laundry.new() -> Laundry {
  Laundry { spots: List.filled(Piece.all.size, Spot { room: :wash }) }
}

pub fn Laundry.spot(self, piece: Piece) -> read Spot { @spots[Int(piece)] }

pub fn Laundry.room(self, piece: Piece) -> Room { @spot(piece).room }

pub fn Laundry.layers(self, piece: Piece) -> Size { @spot(piece).wrappers.size }

pub fn Laundry.is_bare(self, piece: Piece) -> Bool { @layers(piece) == 0 }

// Whether the piece is inside the wrapper, at any depth.
pub fn Laundry.is_inside(self, piece: Piece, wrapper: Piece) -> Bool {
  @spot(piece).wrappers.has(wrapper)
}

pub fn Laundry.is_part_of(self, piece: Piece, bundle: Piece) -> Bool {
  piece == bundle or @is_inside(piece, bundle)
}

// The bundle's outside, and all that's inside it at any depth.
pub fn Laundry.parts(self, bundle: Piece) -> List<Piece> {
  claim every piece: Piece { result.has(piece) == @is_part_of(piece, bundle) }

  Piece.all.filter(piece => @is_part_of(piece, bundle))
}

// The pieces that are directly inside the wrapper.
pub fn Laundry.contents(self, wrapper: Piece) -> List<Piece> {
  claim every piece: Piece {
    result.has(piece) == (@is_inside(piece, wrapper) and @layers(piece) == @layers(wrapper) + 1)
  }

  Piece.all.filter(piece => @spot(piece).wrappers.last() == wrapper)
}

pub fn Laundry.spot_inside(self, wrapper: Piece) -> Spot {
  proved require wrapper.is_wrapper()
  claim @has_spot(result)

  Spot { room: @room(wrapper), wrappers: @spot(wrapper).wrappers + [wrapper] }
}

pub fn Laundry.weight(self, bundle: Piece) -> Int {
  // A bundle weighs exactly as much as its wrapper and everything inside.
  claim result
    == bundle.weight
      + Piece.all.filter(piece => @is_inside(piece, bundle)).sum(piece => piece.weight)

  proof weight_splits(self, bundle, Piece.all)
  prove Piece.all.count_of(bundle) == 1
  Piece.all.sum(piece => if @is_part_of(piece, bundle) { piece.weight } else { 0 })
}

pub fn Laundry.outer_bundles(self) -> List<Bundle> {
  // Everything that's bare is listed, and nothing that's wrapped.
  claim every piece: Piece {
    result.any(bundle => bundle.outside == piece) == @is_bare(piece)
  }

  claim every bundle in result {
    bundle.room == @room(bundle.outside) and bundle.weight == @weight(bundle.outside)
  }

  // Each is listed once, in a fixed order, which says nothing about what was handled last.
  claim result.map(bundle => bundle.outside) == Piece.all.filter(piece => @is_bare(piece))

  bare = Piece.all.filter(piece => @is_bare(piece))
  bare.map(piece => Bundle { outside: piece, room: @room(piece), weight: @weight(piece) })
}

pub fn Laundry.smells_of_sea(self, room: Room) -> Bool {
  claim result
    == (@spot(:skin).room == room and match room {
      :wash => @spot(:skin).wrappers.size <= 1
      :dry => @spot(:skin).wrappers.size <= 3
      :iron => @spot(:skin).wrappers.size <= 2
    })

  @room(:skin) == room and @layers(:skin) <= room.sniff_depth
}

// Moves a piece, along with everything inside it.
pub fn Laundry.put(edit self, bundle: Piece, to: Spot) {
  proved require @has_spot(to) and not to.wrappers.has(bundle)
  claim @spot(bundle) == to
  claim every piece: Piece {
    @is_inside(piece, bundle) == (old self).is_inside(piece, bundle)
  }

  claim every piece: Piece {
    (old self).is_part_of(piece, bundle) or @spot(piece) == (old self).spot(piece)
  }

  claim every piece: Piece {
    @room(piece)
      == if (old self).is_part_of(piece, bundle) { to.room } else { (old self).room(piece) }
  }

  spec before = @spots
  depth = @layers(bundle)
  @spots = Piece.all.map(piece => if @is_part_of(piece, bundle) {
    Spot { room: to.room, wrappers: to.wrappers + @spot(piece).wrappers[depth..] }
  } else {
    @spot(piece)
  })

  prove every piece: Piece { is_real(@spots, @spots[Int(piece)]) } by {
    stays_real(before, @spots, bundle, to, piece)
  }
}

// Takes off an outer wrapper, and leaves it empty beside what it held.
pub fn Laundry.unwrap(edit self, wrapper: Piece) {
  proved require @is_bare(wrapper)
  claim every piece: Piece { @room(piece) == (old self).room(piece) }
  claim every piece: Piece {
    @layers(piece)
      == (old self).layers(piece) - if (old self).is_inside(piece, wrapper) { 1 } else { 0 }
  }

  claim every bundle: Piece { @weight(bundle) <= (old self).weight(bundle) }
  claim every bundle: Piece {
    bundle == wrapper or @weight(bundle) == (old self).weight(bundle)
  }

  spec before = self
  @spots = @spots.map(spot => if spot.wrappers.first() == wrapper {
    Spot { room: spot.room, wrappers: spot.wrappers[1..] }
  } else {
    spot
  })

  prove every bundle: Piece { @weight(bundle) <= before.weight(bundle) } by {
    less_inside_weighs_less(self, before, bundle)
  }

  prove every bundle: Piece {
    if bundle != wrapper { before.weight(bundle) <= @weight(bundle) }
  } by {
    less_inside_weighs_less(before, self, bundle)
  }
}

// Sends every bundle on to the next room.
pub fn Laundry.move_on(edit self) {
  claim every piece: Piece {
    @room(piece) == (old self).room(piece).next()
      and @spot(piece).wrappers == (old self).spot(piece).wrappers
  }

  claim every bundle: Piece { @weight(bundle) == (old self).weight(bundle) }

  @spots = @spots.map(spot => Spot { ..spot, room: spot.room.next() })
}

pub proof fn nothing_is_inside_itself(laundry: Laundry, piece: Piece) {
  claim not laundry.is_inside(piece, piece)
}

// With the lemma above, this rules out a loop of wrappers of any length.
pub proof fn inside_is_transitive(laundry: Laundry, inner: Piece, middle: Piece, outer: Piece) {
  require laundry.is_inside(inner, middle), laundry.is_inside(middle, outer)
  claim laundry.is_inside(inner, outer)
}

// So whether an outer wrapper is empty is no secret.
pub proof fn weight_tells_if_empty(laundry: Laundry, wrapper: Piece) {
  claim laundry.contents(wrapper).is_empty() == (laundry.weight(wrapper) == wrapper.weight)

  if Piece.all.first_where(piece => laundry.is_inside(piece, wrapper)) is some(piece) {
    // Something is inside, so either that or one of its wrappers is directly inside.
    depth = laundry.layers(wrapper) + 1
    outermost = laundry.spot(piece).wrappers.get(depth) else piece
    prove laundry.spot(piece).wrappers[depth - 1] == wrapper
    prove laundry.contents(wrapper).has(outermost)
    prove laundry.weight(wrapper) > wrapper.weight
  } else {
    filter_none(Piece.all, piece => laundry.is_inside(piece, wrapper))
    prove laundry.weight(wrapper) == wrapper.weight
  }
}
