// Computer players, who are summoned, or stand in for someone who leaves.
import tasks
import server/scenarios { close }
import /src/main { with_seeded_server, with_server }
import /src/piece { Room }
import ./helpers { arrive, gather, receive, room_in, rustle, send, wrappers_of_skin }

// A text's lines, with each view of the laundry as one line that says so.
fn outline(text: Str) -> Text {
  var lines = text.lines().map(line => if line.starts_with("  ") { "(view)" } else { line })
  lines.dedup()
  lines.join("\n")
}

test "someone who is alone is told of summon, and plays against computer spirits" with scenarios {
  with_server(() => {
    arrive("ann")
    expect send("ann", "summon spirit").starts_with("! You aren't in a house.")
    expect send("ann", "join croft").ends_with("type: summon spirit, or summon selkie\n")
    expect send("ann", "start")
      == "! It takes at least one spirit. Have a friend join, or type: summon spirit\n"
    expect send("ann", "summon spirit\nsummon spirit").count("comes in.") == 2
    expect send("ann", "who") == "House croft: the selkie is ann. Spirits: *ailsa, *bran.\n"

    opening = send("ann", "start")
    expect outline(opening) == """
      Washing day begins, and the sealskin is somewhere in the laundry.
      (view)
      It's *ailsa's turn. 4 tricks before bell 1, and the selkie has 0 breaths saved.
      Something rustles in the laundry.
      It's *bran's turn. 3 tricks before bell 1, and the selkie has 0 breaths saved.
      Something rustles in the laundry.
      It's *ailsa's turn. 2 tricks before bell 1, and the selkie has 0 breaths saved.
      Something rustles in the laundry.
      It's *bran's turn. 1 trick before bell 1, and the selkie has 0 breaths saved.
      Something rustles in the laundry.
      Bell 1 of 4 rings, and every bundle moves on a room.
      (view)
      > Your turn, with 3 breaths: sniff ROOM (1), unwrap A (2), or wait.
      """
    expect send("ann", "summon spirit") == "! A game is under way in that house.\n"

    heard = opening + send("ann", "wait\nwait\nwait\nwait")
    (game, some(story)) = heard.cut_text("The spirits win!") else panic("the tide hasn't turned")
    expect game.count(rustle) == 16 and not game.contains("SEALSKIN") and not game.has('[')
    expect not game.lines().any(line => line.starts_with("*ailsa") or line.starts_with("*bran"))
    expect story.contains("\n*ailsa ") and story.contains("\n*bran ") and story.contains("SEALSKIN")
  })
}

test "the game in README.md goes as it's shown, on any deal" (seed: u32) with scenarios {
  moves = "breaths: sniff ROOM (1), unwrap A (2), or wait.\n"
  with_seeded_server(seed, () => {
    arrive("ann")
    expect send("ann", "join croft\nsummon spirit") == """
      ann comes in. House croft: the selkie is ann. Spirits: none yet.
      To play against the computer, type: summon spirit, or summon selkie
      *ailsa comes in. House croft: the selkie is ann. Spirits: *ailsa.
      Type start when everyone is here.\n
      """
    expect send("ann", "start").ends_with("> Your turn, with 3 {moves}")
    expect send("ann", "sniff dry").replace("only grass and gorse.", "salt and kelp. THE SEA!")
      == "The selkie sniffs the drying green: salt and kelp. THE SEA!\n> Your turn, with 2 {moves}"
    for turn in ["turn, with 5", "turn, with 8", "last turn, with 8"] {
      expect send("ann", "wait").ends_with("> Your {turn} {moves}")
    }

    ending = send("ann", "wait")
    expect ending.contains("The spirits win! ***\n--- The skin's journey ---\nWashing day begins")
    expect ending.ends_with("--- Type start to play again, or selkie to take her part. ---\n")
  })
}

test "a spirit plays against the computer selkie, and then takes her part" with scenarios {
  with_server(() => {
    gather("croft", ["bob"])
    expect send("bob", "summon selkie")
      .starts_with("*ailsa comes in. House croft: the selkie is *ailsa. Spirits: bob.\n")
    _ = send("bob", "start")
    for bell in 1..=4 {
      heard = send("bob", "pass\npass\npass\npass")
      search = heard.cut_text("Bell {bell} of 4 rings").1 else panic("no bell rang")
      expect search.count("It's *ailsa's turn") > 0
      if search.contains("***") { break }
      expect search.count("It's *ailsa's turn") == search.count("\nThe selkie ")
      expect search.ends_with("carry A, or pass.\n")
    }

    expect send("bob", "selkie") == "House croft: the selkie is bob. Spirits: *ailsa.\n"
    expect send("bob", "start").count(rustle) == 4
  })
}

test "computer players fill seats, and take the first name that's free in their house"
    with scenarios {
  with_server(() => {
    gather("croft", ["ailsa"])
    gather("manse", ["neighbor"])
    for player in ["bob", "cora"] { arrive(player) }
    expect send("neighbor", "summon spirit").starts_with("*ailsa comes in.")
    expect send("bob", "dismiss ailsa").starts_with("! You aren't in a house.")

    for each in ["*ailsa", "*bran", "*cora", "*dougal"] {
      expect send("ailsa", "summon spirit").starts_with("{each} comes in.")
    }

    full = "! That house has its selkie and four spirits already.\n"
    expect send("ailsa", "summon spirit\nsummon selkie") == full.repeat(2)
    expect send("bob", "join croft") == full

    roll = "House croft: the selkie is ailsa. Spirits:"
    expect send("ailsa", "dismiss BRAN") == "*bran has left. {roll} *ailsa, *cora, *dougal.\n"
    expect send("ailsa", "dismiss ailsa") == "*ailsa has left. {roll} *cora, *dougal.\n"
    expect send("ailsa", "dismiss ailsa\ndismiss **cora\ndismiss *\ndismiss {"x".repeat(30)}")
      == "! No computer player in this house has that name.\n".repeat(4)
    expect send("ailsa", "summon spirit").contains("{roll} *cora, *dougal, *ailsa.\n")
    expect send("ailsa", "summon\nsummon kelpie")
      == "! Put it like this: summon spirit, or summon selkie\n".repeat(2)
    expect send("ailsa", "dismiss") == "! Put it like this: dismiss NAME\n"

    _ = send("ailsa", "start")
    expect send("ailsa", "summon spirit\ndismiss *cora")
      == "! A game is under way in that house.\n".repeat(2)
    expect send("neighbor", "who") == "House manse: the selkie is neighbor. Spirits: *ailsa.\n"
    expect receive("cora") == ""
  })
}

test "of those who summon or join for the last seat at once, one gets it" with scenarios {
  with_server(() => {
    gather("croft", ["p0", "p1", "c", "d"])
    arrive("p2")
    lines = ["summon spirit", "summon selkie", "join croft"]
    replies = simulate(only: [], () => tasks.map_index(3, i => send("p{i}", lines[i])))
    expect replies.count(reply => reply.contains("four spirits already")) == 2
    expect receive("c").count("comes in") == 1
  })
}

test "a computer spirit takes the turns of one who leaves, and goes with the last person"
    with scenarios {
  with_server(() => {
    gather("croft", ["ann", "bob"])
    _ = send("ann", "summon spirit\nstart")
    _ = send("bob", "leave")
    heard = receive("ann")
    expect heard.starts_with("bob has left. House croft: the selkie is ann. Spirits: *ailsa.\nIt's")
    expect heard.count(rustle) == 4 and heard.contains("> Your turn, with 3 breaths")

    expect send("ann", "leave") == "You leave the house.\n"
    expect send("ann", "join croft").contains("the selkie is ann. Spirits: none yet.")
    expect send("ann", "look\nreplay")
      == "! No game is under way.\n! The skin's journey is only told once a game is over.\n"
  })
}

test "a stand-in for the last spirit can't carry what he carried" (seed: u32) with scenarios {
  with_seeded_server(seed, () => {
    gather("croft", ["ann", "bob"])
    view = send("bob", "start")
    room = Room.all.first_where(each => room_in(view, each).contains("SEALSKIN"))
      else panic("no skin in view")
    _ = send("bob", "carry {wrappers_of_skin(view)[0]}")
    _ = receive("ann")
    close("bob")
    expect outline(receive("ann")) == """
      bob has left. House croft: the selkie is ann. Spirits: *ailsa.
      *ailsa stands in for bob.
      It's *ailsa's turn. 3 tricks before bell 1, and the selkie has 0 breaths saved.
      Something rustles in the laundry.
      It's *ailsa's turn. 2 tricks before bell 1, and the selkie has 0 breaths saved.
      Something rustles in the laundry.
      It's *ailsa's turn. 1 trick before bell 1, and the selkie has 0 breaths saved.
      Something rustles in the laundry.
      Bell 1 of 4 rings, and every bundle moves on a room.
      (view)
      > Your turn, with 3 breaths: sniff ROOM (1), unwrap A (2), or wait.
      """

    arrive("bob")
    expect send("bob", "join croft") == "! A game is under way in that house.\n"
    story = send("ann", "wait\nwait\nwait\nwait").lines()
    expect receive("bob") == ""
    carry =
      story.find_where(line => line.starts_with("bob carries")) else panic("bob has no credit")
    expect story[carry - 2].starts_with("Washing day begins")
    bell = story.find_where(line => line.starts_with("Bell 1")) else panic("no bell rang")
    expect story[bell + 1].starts_with("  ~ {room.next().next().title}:")
    expect send("bob", "join croft").contains("Spirits: *ailsa, bob.")
  })
}

test "a stand-in for the selkie goes on with her search at once" with scenarios {
  way_out = each("quit", "leave")
  with_server(() => {
    gather("croft", ["ann", "bob", "finn"])
    _ = send("ann", "start")
    for move in ["wait", "sniff dry"] {
      for spirit in ["bob", "finn", "bob", "finn"] { _ = send(spirit, "pass") }
      _ = send("ann", move)
    }

    _ = receive("bob")
    _ = send("ann", way_out)
    expect receive("bob").starts_with("""
      ann has left. House croft: the selkie is *ailsa. Spirits: bob, finn.
      *ailsa stands in for ann.
      It's *ailsa's turn, with 5 breaths.
      The selkie
      """)
    expect receive("finn").contains("*ailsa stands in for ann.")
    for _ in 0..4 {
      for spirit in ["bob", "finn"] { _ = send(spirit, "pass") }
    }

    expect send("bob", "replay").ends_with("to take her part. ---\n")
    expect send("bob", "who") == "House croft: the selkie is *ailsa. Spirits: bob, finn.\n"
  })
}

test "a spirit keeps his turn when the selkie quits" with scenarios {
  with_server(() => {
    gather("croft", ["ann", "bob", "finn"])
    _ = send("bob", "start\npass")
    _ = send("ann", "quit")
    expect receive("bob").ends_with(
      "for ann.\nIt's finn's turn. 3 tricks before bell 1, and the selkie has 0 breaths saved.\n"
    )
  })
}

test "people who quit at once each get a stand-in only if their side needs one" with scenarios {
  stayer = each(0, 2)
  with_server(() => {
    gather("croft", ["p0", "p1", "p2"])
    _ = send("p{stayer}", "start")
    _ = simulate(only: [], () => tasks.map_index(2, i => send("p{(stayer + 1 + i) % 3}", "quit")))
    heard = receive("p{stayer}")
    expect heard.count("has left") == 2 and heard.count("stands in") == 1
    expect heard.contains("> Your turn")
  })
}
