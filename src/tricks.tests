import ./piece { Room }

// Everything is in the wash house, with the skin in the linen sheet.
fn after(tricks: [Trick]) -> Laundry {
  var laundry = played(Laundry(), :pack(:skin, :linen))
  for trick in tricks { laundry = played(laundry, trick) }
  laundry
}

test "nothing goes inside itself, however indirectly" {
  laundry = after([:pack(:linen, :cotton), :pack(:cotton, :flour)])
  expect played(
    laundry,
    :pack(:flour, each(Piece.flour, Piece.cotton, Piece.linen)),
  ) fails :inside_itself
  expect played(laundry, :swap(:flour, :linen)) fails :inside_itself
  expect played(laundry, :swap(:skin, :flour)) fails :inside_itself
}

test "a bundle may weigh a stone, and can't be made heavier from inside" {
  laundry = after([:pack(:linen, :flour), :pack(:flour, :willow)])
  expect laundry.weight(:willow) == 14
  expect played(laundry, :pack(:apron, :linen)) fails :too_heavy(14)
}

test "swapping equal weights doesn't show" {
  before = after([:pack(:kilt, :reed)])
  swapped = played(before, :swap(:skin, :kilt))
  expect swapped.contents(:reed) == [:skin] and swapped.contents(:linen) == [:kilt]
  expect swapped.outer_bundles() == before.outer_bundles()
}

expect after([:unpack(:skin)]) fails :bares_skin
expect after([:swap(:kilt, :skin)]) fails :bares_skin
expect after([:pack(:apron, :coat)]) fails :not_a_wrapper(:coat)
expect after([:carry(:skin)]) fails :not_in_sight(:skin)
expect after([:carry(:reed), :pack(:kilt, :reed)]) fails :different_rooms
expect after([:carry(:reed), :swap(:kilt, :reed)]) fails :different_rooms
expect after([:unpack(:linen)]) fails :changes_nothing

// A plain model, in which a piece knows only what's directly around it.
type Place = floor(Room) | within(Piece)
type Model { places: Map<Piece, Place> }

// Returns the piece's room and its number of layers, or none if it's caught in a loop.
fn Model.trace_out(self, piece: Piece) -> (Room, Int)? {
  var at = piece
  for layers in 0..Piece.all.size {
    match @places[at] {
      :floor(room) => return (room, layers)
      :within(wrapper) => at = wrapper
    }
  }

  none
}

fn Model.room(self, piece: Piece) -> Room { (@trace_out(piece) else panic("a loop")).0 }

fn Model.weight(self, bundle: Piece) -> Int {
  contents = Piece.all.filter(piece => @places[piece] == :within(bundle))
  bundle.weight + contents.sum(piece => @weight(piece))
}

fn Model.after(self, trick: Trick) -> Model? {
  var next = self
  match trick {
    :pack(piece, wrapper) => {
      if wrapper.kind is :clothing or @room(piece) != @room(wrapper) { return none }
      next.places[piece] = :within(wrapper)
    }
    :unpack(piece) => next.places[piece] = :floor(@room(piece))
    :swap(first, second) => {
      if @room(first) != @room(second) { return none }
      next.places[first] = @places[second]
      next.places[second] = @places[first]
    }
    :carry(bundle) => {
      :floor(room) = @places[bundle] else return none
      next.places[bundle] = :floor(Room.all[(Int(room) + 1) % 3])
    }
    :pass => {}
  }

  if next == self and trick is not :pass { return none }
  if Piece.all.any(piece => next.trace_out(piece) is none) { return none }
  if next.places[:skin] is :floor(_) or Piece.all.any(piece => next.weight(piece) > 14) {
    return none
  }

  next
}

fn Model.unwrap(edit self, wrapper: Piece) {
  for piece in Piece.all {
    if @places[piece] == :within(wrapper) { @places[piece] = @places[wrapper] }
  }
}

type Step = trick(Trick) | bury(Piece) | unwrap(Piece)

test "tricks and unwrapping agree with the model" (steps: List<Step>) {
  var laundry = after([])
  var model = Model { places: Map.of(Piece.all, piece => (piece, Place.floor(:wash))) }
  model.places[:skin] = :within(:linen)
  for step in steps {
    trick: Trick = match step {
      :trick(chosen) => chosen
      :bury(wrapper) => :pack(laundry.spot(:skin).wrappers.first() else :skin, wrapper)
      :unwrap(wrapper) => {
        if not laundry.is_bare(wrapper) { continue }
        laundry.unwrap(wrapper)
        model.unwrap(wrapper)
        :pass
      }
    }

    if model.after(trick) is some(next) {
      model = next
      laundry = played(laundry, trick)
    } else {
      expect played(laundry, trick) fails _
    }

    for piece in Piece.all {
      expect model.trace_out(piece) == (laundry.room(piece), Int(laundry.layers(piece)))
      expect model.weight(piece) == laundry.weight(piece)
      expect laundry.contents(piece)
        == Piece.all.filter(inner => model.places[inner] == :within(piece))
    }
  }
}
