import ./tricks

test "a deal hides the skin, in bundles that can be lifted" (seed: Int) {
  laundry = deal(seed)
  expect tricks.can_be_lifted(laundry) and not laundry.is_bare(:skin)
  for room in Room.all {
    bundles = laundry.outer_bundles().filter(bundle => bundle.room == room)
    expect bundles.size == 3
    expect bundles.count(bundle => bundle.weight >= bundle.outside.weight + 5) == 2
  }
}

test "the skin starts about as often in each of the six bundles" {
  var starts = Map<(Room, Int), Int>()
  for seed in 0..600 {
    laundry = deal(seed)
    starts.increment((laundry.room(:skin), laundry.layers(:skin)))
  }

  expect starts.size == 6 and starts.all((_, count) => 70 <= count <= 130)
}
