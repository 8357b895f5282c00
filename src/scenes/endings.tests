// How a connection ends, when a player quits or hangs up, or the server shuts down.
import server/scenarios { checkpoint, close, send_sigterm, wait, write_bytes }
import /src/main { with_server }
import ./helpers { Stage, arrive, bring_bo_to, gather, kinds_of_line, receive, send }

test "a player stays through a typo and a long silence, and then quits" with scenarios {
  with_server(() => {
    arrive("ann")
    expect send("ann", "qiut").starts_with("! That isn't a command.")
    expect send("ann", "") == ""
    wait(2h)
    reply = write_bytes("ann", "QUIT\r\n", 1s)
    expect reply.bytes() == "Fair winds.\n"
    expect reply.is_closed()
  })
}

test "a spirit who hangs up after many blank lines doesn't hold up the game" with scenarios {
  with_server(() => {
    gather("croft", ["sula", "bo", "cy"])
    _ = send("sula", "start")
    _ = send("bo", "\n".repeat(2000))
    close("bo")
    wait(1s)
    expect receive("cy").contains("> Your turn")
  })
}

test "whatever a player has sent, hanging up frees the name and seat in a second" with scenarios {
  stage = each(Stage.named, :seated, :playing)
  line = each(kinds_of_line)
  with_server(() => {
    bring_bo_to(stage)
    _ = write_bytes("bo", "{line}\n".repeat(500), 200ms)
    close("bo")
    wait(1s)
    arrive("bo")
    was_playing = stage is :playing or (stage is :seated and line == "start")
    spirits = if was_playing { "*ailsa" } else { "none yet" }
    expect send("sula", "who").ends_with("Spirits: {spirits}.\n")
  })
}

test "a shutdown says goodbye, and doesn't wait for an idle player" with scenarios {
  with_server(() => {
    arrive("ann")
    since = checkpoint()
    send_sigterm()
    expect since.exit_codes() == [0]
    expect checkpoint().at - since.at < 1000
    expect receive("ann") == "The server is shutting down.\n"
  })
}

test "a shutdown says goodbye to a client whose lines are waiting" with scenarios {
  stage = each(Stage.all)
  line = if stage is :unnamed { "sula" } else { each("", "who") }
  with_server(() => {
    bring_bo_to(stage)
    _ = write_bytes("bo", "{line}\n".repeat(500), 200ms)
    since = checkpoint()
    send_sigterm()
    expect since.exit_codes() == [0]
    expect checkpoint().at - since.at <= 4000
    expect receive("bo").ends_with("The server is shutting down.\n")
  })
}
