// Games among people.
import tasks
import server/scenarios
import /src/main { with_server }
import /src/piece { Piece }
import ./helpers { gather, receive, room_in, send, start_game, wrappers_of_skin }

test "the selkie sniffs out her skin and unwraps it" with scenarios {
  with_server(() => {
    gather("croft", ["sula", "bo", "cy"])
    gather("manse", ["neighbor"])
    wrappers = wrappers_of_skin(send("bo", "start"))

    // In three bells the skin comes to the drying green just once.
    var seas = 0
    for bell in 1..=3 {
      for spirit in ["bo", "cy", "bo", "cy"] { _ = send(spirit, "pass") }
      heard = send("sula", "sniff dry")
      expect heard.contains("Bell {bell} of 4") and not heard.contains("SEALSKIN")
      seas += heard.count("THE SEA!")
      if bell < 3 { _ = send("sula", "wait") }
    }

    expect seas == 1
    for wrapper in wrappers { _ = send("sula", "unwrap {wrapper}") }
    expect receive("cy").contains("The selkie wins!")
    expect receive("neighbor") == ""
  })
}

test "the spirits win when the tide turns, and the house plays again" with scenarios {
  with_server(() => {
    gather("croft", ["sula", "bo"])
    _ = send("sula", "start")
    for _ in 0..4 {
      expect not send("bo", "pass\npass\npass\npass").contains("***")
      _ = send("sula", "wait")
    }

    story = send("sula", "replay")
    expect story.starts_with("--- The skin's journey ---") and story.count("SEALSKIN") == 5
    expect receive("bo").ends_with("The spirits win! ***\n{story}")
    expect not send("bo", "selkie\nstart\nlook").contains("SEALSKIN")
    expect receive("sula").contains("SEALSKIN")
  })
}

test "a selkie who only waits holds eight breaths, and is told of her last turn" with scenarios {
  with_server(() => {
    start_game()
    for (turn, breaths) in [("turn", 3), ("turn", 6), ("turn", 8), ("last turn", 8)] {
      expect send("bob", "pass\npass\npass\npass")
        .ends_with("\nIt's ann's turn, with {breaths} breaths.\n")
      expect receive("ann").ends_with(
        "\n> Your {turn}, with {breaths} breaths: sniff ROOM (1), unwrap A (2), or wait.\n"
      )
      expect send("ann", "wait")
        .starts_with("The selkie saves her breath, and goes down to watch the tide.\n")
    }
  })
}

test "once the tide has turned, a newcomer sees everything, and the selkie still doesn't"
    with scenarios {
  with_server(() => {
    start_game()
    for _ in 0..4 {
      _ = send("bob", "pass\npass\npass\npass")
      _ = send("ann", "wait")
    }

    gather("croft", ["cy"])
    _ = receive("ann")
    ending = "\n*** The tide turns, and the seals go out without her. The spirits win! ***\n"
    insides = send("cy", "look")
    expect Piece.all.all(piece => insides.lower_ascii().contains(piece.title))
    expect insides.contains("SEALSKIN") and insides.ends_with(ending)

    // As at the deal, there are nine outer bundles, and all the clothing is wrapped up.
    outsides = send("ann", "look")
    shown = Piece.all.filter(piece => outsides.lower_ascii().contains(piece.title))
    expect shown.size == 9 and shown.all(piece => piece.is_wrapper())
    expect not outsides.has('[') and outsides.ends_with(ending)
  })
}

test "a second carry is refused until the bell, and the selkie hears nothing of it" with scenarios {
  with_server(() => {
    gather("croft", ["ann", "bob"])
    wash_house = room_in(send("ann", "start"), :wash)
    bundle = wash_house.lines()[1].words().list()[..2].join(" ")
    _ = send("bob", "carry {bundle}")
    expect send("bob", "carry {bundle}")
      == "! The {bundle} has already been carried, and must wait for the bell.\n"
    clock = "3 tricks before bell 1, and the selkie has 0 breaths saved.\n"
    expect receive("ann") == "Something rustles in the laundry.\nIt's bob's turn. {clock}"

    view = send("bob", "look")
    marked = view.lines().filter(line => line.contains("(can't be carried)"))
    expect marked.size == 1 and marked[0].contains(bundle)
    expect view.contains("{clock}> Your turn")
    expect not send("ann", "look").contains("carried")

    _ = send("bob", "pass\npass\npass")
    expect room_in(send("ann", "wait"), :iron).contains(bundle)
    _ = receive("bob")
    expect room_in(send("bob", "carry {bundle}"), :wash).contains(bundle)
  })
}

test "spirits who all play at once still go in turn" with scenarios {
  with_server(() => {
    gather("croft", ["sula", "s0", "s1", "s2", "s3"])
    _ = send("sula", "start")
    replies = simulate(only: [], () => tasks.map_index(4, i => send("s{i}", "pass")))
    played = receive("sula").count("Something rustles")
    expect played >= 1
    for i, reply in replies {
      expect reply.contains("s{i} rustles about") == (i < played)
      expect reply.contains("! It's") == (i >= played)
    }
  })
}
