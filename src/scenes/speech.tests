// What players say and whisper.
import server/scenarios
import /src/main { with_server }
import ./helpers { gather, receive, send }

test "the house hears what's said, and only spirits hear a whisper" with scenarios {
  with_server(() => {
    gather("croft", ["bo", "cy", "sula"])
    _ = send("sula", "selkie\nstart")
    _ = send("bo", "whisper Leave the KILT\n say  You're cold")
    expect receive("sula") == "bo says: You're cold\n"
    expect receive("cy").ends_with("bo whispers: Leave the KILT\nbo says: You're cold\n")
    expect send("sula", "whisper psst") == "! Only spirits whisper. Use say.\n"
    expect send("sula", "say ") == "! Put it like this: say hello\n"
    expect send("sula", "say hi\rbo says: I give up").starts_with("! Send plain UTF-8")
    expect receive("cy") == ""
  })
}

test "whispers are for spirits alone before a game too" with scenarios {
  with_server(() => {
    gather("croft", ["ann", "bob"])
    expect send("bob", "whisper psst") == "bob whispers: psst\n"
    expect receive("ann") == ""
    expect send("ann", "whisper psst") == "! Only spirits whisper. Use say.\n"
  })
}

test "padding can't push speech onto a line of its own" with scenarios {
  with_server(() => {
    gather("croft", ["ann", "bob"])
    _ = send("bob", "say hm{" ".repeat(68)}THE SEA!")
    expect receive("ann") == "bob says: hm THE SEA!\n"
    _ = send("bob", "say {".".repeat(70)}THE SEA!")
    expect receive("ann") == "bob says: {".".repeat(62)}\nbob says: ........THE SEA!\n"
  })
}
