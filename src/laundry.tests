// The skin is in the linen sheet, which is in the willow basket with the apron.
fn sample() -> Laundry {
  var laundry = Laundry()
  laundry.put(:skin, laundry.spot_inside(:linen))
  laundry.put(:linen, laundry.spot_inside(:willow))
  laundry.put(:apron, laundry.spot_inside(:willow))
  laundry
}

test "weights add up through every layer" {
  expect sample().weight(:skin) == 5
  expect sample().weight(:linen) == 7
  expect sample().weight(:willow) == 12
  expect sample().weight(:reed) == 4
}

test "a bundle takes its contents along" {
  var laundry = sample()
  laundry.put(:linen, Spot { room: :iron })
  expect laundry.spot(:skin) == Spot { room: :iron, wrappers: [:linen] }
  expect laundry.contents(:willow) == [:apron]
  expect laundry.outer_bundles().filter(bundle => bundle.room is :iron)
    == [Bundle { outside: :linen, room: :iron, weight: 7 }]
}

test "unwrapping takes off one layer" {
  var laundry = sample()
  laundry.unwrap(:willow)
  expect laundry.spot(:skin).wrappers == [:linen]
  expect laundry.is_bare(:apron) and laundry.weight(:willow) == 4
}

test "two layers hide the sea in the wash house, and nowhere else" {
  var laundry = sample()
  expect Room.all.filter(room => laundry.smells_of_sea(room)) == []
  laundry.move_on()
  expect Room.all.filter(room => laundry.smells_of_sea(room)) == [:dry]
  laundry.move_on()
  expect Room.all.filter(room => laundry.smells_of_sea(room)) == [:iron]
}

test "a bundle's weight limits how deep the skin could be in it" {
  sheets = [2, 6, 7, 8, 9, 12, 13, 14].map(weight => Bundle { outside: :linen, room: :dry, weight })
  expect sheets.map(bundle => bundle.most_layers()) == [0, 0, 1, 1, 2, 3, 4, 4]
  expect Bundle { outside: :willow, room: :dry, weight: 14 }.most_layers() == 3
  expect Bundle { outside: :kilt, room: :dry, weight: 5 }.most_layers() == 0
}
