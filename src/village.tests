test "a player who never reads is cut off, and holds no more than a full outbox" {
  var village = Village {}, tx = Tx.for_test()
  expect village.arrive("ann")
  for _ in 0..300 { village.tell(edit tx, "ann", "x".repeat(999)) }
  text = "{"x".repeat(999)}\n".repeat(262) + "You fell too far behind.\n"
  expect village.take_outbox("ann") == Outbox { text, is_last: true }
}

test "nothing is kept once everyone has gone" {
  var village = Village {}, tx = Tx.for_test()
  expect village.arrive("ann")
  village.obey(edit tx, "ann", :join("croft"))
  for _ in 0..2 { village.depart(edit tx, "ann") }
  expect village.players.is_empty() and village.houses.is_empty()
}
