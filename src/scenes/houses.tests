// Players gather in houses, and take and give up seats.
import tasks
import server/scenarios { close }
import /src/main { with_server }
import ./helpers { arrive, gather, greeting, receive, send }

test "nobody is steered to a particular house" with scenarios {
  with_server(() => {
    expect send("ann", "ann")
      == greeting
        + "Welcome, ann. Type help for the rules.\n"
        + "To play, agree on a house name that others won't guess, and type: join NAME\n"
    expect send("ann", "join") == "! Put it like this: join NAME\n"
  })
}

test "a player in no house is told how to join one" with scenarios {
  with_server(() => {
    arrive("ann")
    for line in ["leave", "say hello"] {
      expect send("ann", line)
        == "! You aren't in a house. Agree on a name with your friends, and type: join NAME\n"
    }
  })
}

test "a house's name may be typed in any case, and all in it hear each roll call" with scenarios {
  with_server(() => {
    gather("Croft", ["ann"])
    arrive("bob")
    roll = "House croft: the selkie is ann. Spirits: bob.\n"
    welcome = "bob comes in. {roll}Type start when everyone is here.\n"
    expect send("bob", "join CROFT") == welcome
    expect receive("ann") == welcome
    expect send("ann", "selkie") == roll
    expect receive("bob") == roll
  })
}

test "players gather in a house, choose a selkie, and leave" with scenarios {
  with_server(() => {
    gather("croft", ["ann", "bo", "cy"])
    expect send("cy", "who") == "House croft: the selkie is ann. Spirits: bo, cy.\n"
    expect send("cy", "join manse") == "! Leave this house first.\n"
    expect send("cy", "selkie") == "House croft: the selkie is cy. Spirits: ann, bo.\n"
    close("ann")
    expect receive("cy") == "ann has left. House croft: the selkie is cy. Spirits: bo.\n"
    expect send("cy", "leave") == "You leave the house.\n"
    expect send("cy", "who").starts_with("! You aren't in a house.")
    expect receive("bo").ends_with("the selkie is bo. Spirits: none yet.\n")
  })
}

test "of those who go for the last seat at once, one gets it" with scenarios {
  with_server(() => {
    gather("croft", ["a", "b", "c", "d"])
    for i in 0..3 { arrive("late{i}") }
    replies = simulate(only: [], () => tasks.map_index(3, i => send("late{i}", "join croft")))
    expect replies.count(reply => reply.contains("comes in")) == 1
    expect replies.count(reply => reply.contains("four spirits already")) == 2
  })
}

test "seats are fixed during a game, which outlasts a dropped spirit" with scenarios {
  with_server(() => {
    gather("croft", ["sula", "bo", "cy"])
    gather("manse", ["spy"])
    expect send("spy", "start").starts_with("! It takes at least one spirit.")
    expect send("spy", "look\npass") == "! No game is under way.\n".repeat(2)
    _ = send("sula", "start")

    under_way = "! A game is under way in that house.\n"
    expect send("spy", "leave\njoin croft") == "You leave the house.\n{under_way}"
    expect send("cy", "selkie\nstart").ends_with(under_way.repeat(2))
    expect send("sula", "replay") == "! The skin's journey is only told once a game is over.\n"
    close("bo")
    expect receive("cy").contains("> Your turn")
    _ = send("sula", "quit")
    expect receive("cy").contains("*ailsa stands in for sula.")
  })
}
