part of house

// When anyone but the first member leaves, the first stays first and the others stay behind her.
proof fn keeps_seats(members: [Name], leaver: Name) {
  spec left = members.filter(member => member != leaver)
  claim if members.size > 0 and members[0] != leaver {
    left.size > 0
      and left[0] == members[0]
      and every seat in 1..left.size { left[seat] != leaver and members[1..].has(left[seat]) }
  }

  if members.size > 0 and members[0] != leaver {
    prove members == members[..1] + members[1..]
    filter_join(members[..1], members[1..], member => member != leaver)
    prove left == [members[0]] + members[1..].filter(member => member != leaver)
  }
}
