import ./tricks

test "a deal hides the skin, in bundles that can be lifted" (seed: Int) {
  laundry = deal(seed)
  expect tricks.can_be_lifted(laundry) and not laundry.is_bare(:skin)
  for room in Room.all {
    bundles = laundry.outer_bundles().filter(bundle => bundle.room == room)
    expect bundles.size == 3
    expect bundles.count(bundle => bundle.weight >= bundle.outside.weight + 5) == 2
  }
}

test "the skin starts about as often in each of the six bundles" {
  var starts = Map<(Room, Int), Int>()
  for seed in 0..600 {
    laundry = deal(seed)
    starts.increment((laundry.room(:skin), laundry.layers(:skin)))
  }

  expect starts.size == 6 and starts.all((_, count) => 70 <= count <= 130)
}

test "the outer bundles look the same, whichever of them the skin is dealt to" (seed: Int) {
  var rng = random.new(seed)
  wrappers = shuffled(edit rng, piece => piece.is_wrapper())
  light: List<Piece> = [:jersey, :shawl, :apron]
  var heavy: List<Piece> = [:skin, :blanket, :quilt, :cloak, :coat, :kilt]
  outsides = lay_out(wrappers, heavy, light).outer_bundles()
  for at in 1..6 {
    heavy.swap(at - 1, at)
    expect lay_out(wrappers, heavy, light).outer_bundles() == outsides
  }
}

test "neither a wrapper nor a weight that she sees makes a bundle likelier to have the skin" {
  var shown = Map<(Piece, Int), Int>(), had_skin = Map<(Piece, Int), Int>()
  for seed in 0..6000 {
    laundry = deal(seed)
    for bundle in laundry.outer_bundles() {
      if bundle.weight == bundle.outside.weight { continue }
      shown.increment((bundle.outside, bundle.weight))
      if laundry.is_inside(:skin, bundle.outside) {
        had_skin.increment((bundle.outside, bundle.weight))
      }
    }
  }

  // Each of the twelve wrappers is seen at four weights, and has the skin one time in six.
  expect Set.of(shown.keys().map(key => key.0)).size == 12
  for key, count in shown { expect count / 10 <= had_skin[key] <= count / 4 }
}

test "every bit of the seed counts" (seed: u32) {
  for bit in 0..63 { expect deal(Int(seed) ^ (1 << bit)) != deal(seed) }
}

test "deals don't repeat" {
  var layouts = Set<List<Spot>>()
  for seed in 0..2000 {
    laundry = deal(seed)
    expect layouts.add(Piece.all.map(piece => laundry.spot(piece)))
  }
}
